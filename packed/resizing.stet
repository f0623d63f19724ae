// Copies a run of fields to another width, a row of groups at a time.

import ./fields { Bits, Shift, Width, padding }
import ./lanes { Plan, steps_for }
import ./patterns { repeat }
import ./rows { Reader, row_of, starts_from, write_rows }

// A change from one width to another. Every value has to fit the new width.
pub data Resize { from: Width, to: Width, is_signed: Bool } where from != to

// Copies `count` fields from bit `from` of one string to bit `to` of another.
pub fn Resize.transfer(self, source: [u8], from: Bits, edit bytes: [u8], to: Bits, count: Size) {
  if @to > @from {
    @widen(source, from, edit bytes, to, count)
  } else if @to << steps_for(@from) >= 8 {
    @narrow(source, from, edit bytes, to, count)
  } else {
    @narrow_twice(source, from, edit bytes, to, count)
  }
}

simd fn Resize.widen(self, source: [u8], from: Bits, edit bytes: [u8], to: Bits, count: Size) {
  plan = Plan.resizing(@from, @to)
  steps = steps_for(@to)
  group_width = @from << steps
  reader = Reader(starts_from(from, group_width))
  signs = if @is_signed { repeat(u64(1) << (@from - 1), @to) } else { 0 }
  gap = Shift(@to - @from)
  var at = from >> 3
  write_rows(edit bytes, to, count * @to, @to << steps, () => {
    groups = plan.widened(reader.read(source, at))
    at += group_width

    // The bit above a negative lane's gap, minus the gap's first bit, is a gap full of ones.
    gaps = row_of(k => (groups[k] & signs) <<% 1)
    row_of(k => groups[k] | ((gaps[k] <<% gap) -% gaps[k]))
  })
}

simd fn Resize.narrow(self, source: [u8], from: Bits, edit bytes: [u8], to: Bits, count: Size) {
  plan = Plan.resizing(@from, @to)
  steps = steps_for(@from)
  group_width = @from << steps
  reader = Reader(starts_from(from, group_width))
  var at = from >> 3
  write_rows(edit bytes, to, count * @to, @to << steps, () => {
    groups = reader.read(source, at)
    at += group_width
    plan.narrowed(groups)
  })
}

const buffer_size = 1024

// A group that would narrow to less than a byte can't be written, so this goes by way of 8 bits.
fn Resize.narrow_twice(self, source: [u8], from: Bits, edit bytes: [u8], to: Bits, count: Size) {
  var buffer = [u8(0); buffer_size + padding]
  for done in 0..count by buffer_size {
    size = min(buffer_size, count - done)
    Resize { ..self, to: 8 }.narrow(source, from + done * @from, edit buffer, 0, size)
    Resize { ..self, from: 8 }.narrow(buffer, 0, edit bytes, to + done * @to, size)
  }
}
