// Rearranges long ranges of an array's own elements in rounds. Each round saves some of them in a
// buffer, the *stage*, and writes them from there to their new place. So no core reads what another
// is writing.

part of odd_widths

// A round has at most this many parts, which stay in the cores' caches between its two halves.
const parts_per_staged_round = 16

// Returns how many of `count` elements a round takes. A stage's memory is slow the first time that
// it's used, so there are several rounds unless the range is short.
fn staged_round_size<T: Element>(count: Size, width: Width) -> Size {
  claim never panics
  claim result > 0

  part = part_size<T>(width)
  part * (count / part / 8).clamp(1, parts_per_staged_round)
}

// Has room for some elements, with padding on both sides of them.
type Stage<T: Element> { bytes: List<u8>, size: Size, width: Width, room: ProofOnly<Size> }
  claim @size <= @room and @bytes.size == fields.padding + padded_size(@room * @width)

fn Stage.new(size: Size, width: Width) -> Stage<T> {
  claim never panics

  Stage {
    bytes: List.filled(fields.padding + bytes_for(size * width), u8(0)),
    size,
    width,
    room: proof_only(size),
  }
}

spec fn Stage.field(self, index: Int) -> u64 {
  field_in(@bytes, 8 * fields.padding + index * @width, @width)
}

fn Stage.save(edit self, source: PackedSlice<T>) {
  proved require source.size <= @room
  claim never panics
  claim if source.width == @width {
    every index in 0..@size { @field(index) == source.stored(index) }
  }

  claim @size == source.size

  split = Parts { start: 0, end: source.size, step: part_size<T>(@width) }
  split.write_each(edit @bytes[fields.padding..], @width, source, 0)
  proof writers.fields_of_slice(
    @bytes,
    fields.padding,
    @bytes.size,
    8 * fields.padding,
    0,
    source.size,
    @width,
  )
  @size = source.size
}

fn Stage.saved(self) -> Run {
  claim never panics
  claim result.is_padded()

  Run { bytes: @bytes, start: 8 * fields.padding, size: @size, width: @width }
}

// Copies `count` elements that are stored at `from_width` to index `to`, at `width`. Elements that
// widen can't move down, and those that narrow can't move up.
fn move_staged<T: Element>(
  edit segments: [List<u8>],
  from: Size,
  from_width: Width,
  to: Size,
  width: Width,
  count: Size,
) {
  proved require max(from, to) + count <= 1 << 56
  proved require has_room<T>(segments, from + count, from_width)
  proved require has_room<T>(segments, to + count, width)
  claim never panics
  claim differ_only_in<T>(segments, old segments, to, to + count, width)
  claim if width == from_width { is_copied<T>(segments, old segments, from, to, count, width) }

  step = staged_round_size<T>(count, max(width, from_width))
  rounds = Parts { start: to, end: to + count, step }
  var stage = Stage<T>.new(min(step, count), from_width)

  // Starting from the end that the elements move toward never overwrites one before it's saved.
  is_downward = to < from or width < from_width
  for round in 0..rounds.count() {
    spec low = if is_downward { 0 } else { rounds.cut(rounds.total() - round) }
    spec high = if is_downward { rounds.cut(round) } else { count }

    invariant stage.width == from_width and stage.room == min(step, count)
    invariant differ_only_in<T>(segments, old segments, to + low, to + high, width)
    invariant if width == from_width {
      is_copied<T>(segments, old segments, from + low, to + low, high - low, width)
    }

    number = if is_downward { round } else { rounds.count() - 1 - round }
    (start, end) = rounds.range(number)
    proof rounds.are_cut_at_steps(number)
    spec between = segments
    proof has_room_for_fewer<T>(segments, from + end, from + count, from_width)
    proof has_room_for_fewer<T>(segments, to + end, to + count, width)
    stage.move(edit segments, from + start, to + start, width, end - start)
    spec (done_low, done_high) = if is_downward { (0, start) } else { (end, count) }
    spec (new_low, new_high) = if is_downward { (0, end) } else { (start, count) }
    proof differ_in_more<T>(
      between,
      old segments,
      to + done_low,
      to + done_high,
      to + new_low,
      to + new_high,
      width,
    )
    proof differences_join<T>(
      segments,
      between,
      old segments,
      to + start,
      to + end,
      to + new_low,
      to + new_high,
      width,
    )
    prove every index in to + new_low..to + new_high {
      width != from_width
        or stored_in<T>(segments, index, width)
          == stored_in<T>(old segments, index - to + from, width)
    } by {
      is_kept<T>(segments, between, to + start, to + end, width, index)
      is_kept<T>(between, old segments, to + done_low, to + done_high, width, index - to + from)
    }
  }
}

// Does one round of move_staged.
inline fn Stage.move(
  edit self,
  edit segments: [List<u8>],
  from: Size,
  to: Size,
  width: Width,
  count: Size,
) {
  proved require count <= @room and max(from, to) + count <= 1 << 56
  proved require has_room<T>(segments, from + count, @width)
  proved require has_room<T>(segments, to + count, width)
  claim never panics
  claim @width == old @width and @room == old @room
  claim differ_only_in<T>(segments, old segments, to, to + count, width)
  claim if width == @width { is_copied<T>(segments, old segments, from, to, count, width) }

  @save(PackedSlice { segments, offset: from, width: @width, size: count })
  write_range<T, Copying<T>>(edit segments, width, to, to + count, Copying<T> { run: @saved() })
}

// Reverses start..end by swapping runs from its two ends.
fn PackedArray.reverse_long(edit self, start: Size, end: Size) {
  proved require start <= end <= @size
  claim never panics
  claim @keeps_all_but(old self, start, end)

  step = min(staged_round_size<T>((end - start) / 2, @width), (end - start).ceil_div(2))
  var front = Stage<T>.new(step, @width), back = Stage<T>.new(step, @width), low = start, high = end
  while high - low > 1 {
    decreases high - low
    invariant start <= low and high <= end and @keeps_all_but(old self, start, end)

    // The last two runs may share the middle element, and agree on what goes there.
    count = min(step, (high - low).ceil_div(2))
    front.save(@slice(low, low + count))
    back.save(@slice(high - count, high))
    @write_reversed(low, back.saved())
    @write_reversed(high - count, front.saved())
    (low, high) = (low + count, high - count)
  }
}

fn PackedArray.write_reversed(edit self, index: Size, run: Run) {
  proved require run.width == @width
  proved require index + run.size <= @size
  proved require run.is_padded() and run.start >= 8 * fields.padding
  claim never panics
  claim @keeps_all_but(old self, index, index + run.size)

  @write(index, index + run.size, Reversal { run })
}

data Reversal { run: Run }

Reversal is Writer {
  spec fn can_write(self, _first: Int, last: Int, width: Width) -> Bool {
    width == @run.width
      and last <= @run.size
      and @run.is_padded()
      and @run.start >= 8 * fields.padding
  }

  inline fn write(self, edit bytes: [u8], bit: Bits, first: Size, last: Size, _width: Width) {
    claim never panics

    reversing.copy_reversed(@run.slice(@run.size - last, @run.size - first), edit bytes, bit)
  }
}
