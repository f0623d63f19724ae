// Copies a run of fields to another width, a row of groups at a time.

import ./fields { Bits, Run, Shift, Width, is_same_outside, padding }
import ./lanes { Plan, Steps, steps_for }
import ./patterns { repeat }
import ./rows { Reader, Row, row_of, write_rows }

// Copies a run to bit `to` of another string, at another width. Every value has to fit that.
pub fn copy_resized(run: Run, edit bytes: [u8], to: Bits, width: Width, is_signed: Bool) {
  require width != run.width
  proved require run.is_padded() and to + run.size * width <= 8 * bytes.size
  claim never panics
  claim is_same_outside(bytes, old bytes, to, to + run.size * width)

  if width > run.width {
    widen(run, edit bytes, to, width, is_signed)
  } else if width << steps_for(run.width) >= 8 {
    narrow(run, edit bytes, to, width)
  } else {
    narrow_twice(run, edit bytes, to, width)
  }
}

simd fn widen(run: Run, edit bytes: [u8], to: Bits, width: Width, is_signed: Bool) {
  proved require run.is_padded() and to + run.size * width <= 8 * bytes.size
  proved require width > run.width
  claim never panics
  claim is_same_outside(bytes, old bytes, to, to + run.size * width)

  plan = Plan.resizing(run.width, width)
  if not is_signed {
    return convert(run, edit bytes, to, width, groups => plan.widened(groups))
  }

  signs = repeat(u64(1) << (run.width - 1), width)
  gap = Shift(width - run.width)
  convert(run, edit bytes, to, width, groups => {
    // The bit above a negative lane's gap, minus the gap's first bit, is a gap full of ones.
    spread = plan.widened(groups)
    gaps = row_of(k => (spread[k] & signs) <<% 1)
    row_of(k => spread[k] | ((gaps[k] <<% gap) -% gaps[k]))
  })
}

simd fn narrow(run: Run, edit bytes: [u8], to: Bits, width: Width) {
  proved require run.is_padded() and to + run.size * width <= 8 * bytes.size
  proved require width < run.width and width << steps_for(run.width) >= 8
  claim never panics
  claim is_same_outside(bytes, old bytes, to, to + run.size * width)

  plan = Plan.resizing(run.width, width)
  convert(run, edit bytes, to, width, groups => plan.narrowed(groups))
}

const buffer_size = 1024

// A group that would narrow to less than a byte can't be written, so this goes by way of 8 bits.
fn narrow_twice(run: Run, edit bytes: [u8], to: Bits, width: Width) {
  proved require run.is_padded() and to + run.size * width <= 8 * bytes.size
  proved require width < 8 < run.width
  claim never panics
  claim is_same_outside(bytes, old bytes, to, to + run.size * width)

  var buffer = [u8(0); buffer_size + padding]
  for done in 0..run.size by buffer_size {
    size = min(buffer_size, run.size - done)
    narrow(run.slice(done, done + size), edit buffer, 0, 8)
    narrow(Run { bytes: buffer, start: 0, size, width: 8 }, edit bytes, to + done * width, width)
  }
}

// Passes each row of the run's groups through `change`, which gives their lanes the new width.
inline fn convert(run: Run, edit bytes: [u8], to: Bits, width: Width, change: fn(Row) -> Row) {
  proved require run.is_padded() and to + run.size * width <= 8 * bytes.size
  proved require width << steps_for(max(run.width, width)) >= 8
  claim is_same_outside(bytes, old bytes, to, to + run.size * width)

  ahead = run.start_prefetching()
  steps = steps_for(max(run.width, width))
  group_width = run.width << steps
  reader = Reader(run.start, group_width)
  write_rows(edit bytes, to, run.size * width, width << steps, number => {
    at = (run.start >> 3) + number * group_width
    proof rows_keep_pace(number, run.size, steps, run.width, width)
    run.bytes.prefetch(at + ahead)
    groups = reader.read(run.bytes, at)
    change(groups)
  })
}

// A row that's written at most a byte past the end is read at most eight past it.
proof fn rows_keep_pace(number: Size, size: Size, steps: Steps, from: Width, to: Width) {
  claim if to << steps >= 8
      and from << steps <= 64
      and 8 * (number * (to << steps)) <= size * to + 7 {
    8 * (number * (from << steps)) <= size * from + 56
  }
}
