// Copies a range within an array, in whichever of three ways is fastest for its length and
// distance:
// - A short range is moved *directly*, on the caller's thread.
// - A long range that goes a short distance *slides*. Each core moves its own part in place.
// - Any other is *staged*. The cores copy it out to a buffer and back, as staging.stet does.

part of odd_widths

// Staging passes over the elements twice, so up to this many parts' worth, one core is faster.
const unstaged_parts = 64

// A slide saves up to 3 KiB for each part, so its rounds have at most this many.
const parts_per_slide_round = 1024

fn PackedArray.move(edit self, from: Size, to: Size, count: Size) {
  proved require max(from, to) + count <= @size
  claim never panics
  claim @has_copy(old self, from, to, count)
  claim @keeps_all_but(old self, to, to + count)

  can_slide = (to - from).abs() * @width <= T.part_bits / 64
  direct_parts = if can_slide { short_parts } else { unstaged_parts }
  if count * @width <= direct_parts * T.part_bits
      and in_one_segment<T>(from, count)
      and in_one_segment<T>(to, count) {
    @move_directly(from, to, count)
  } else if can_slide {
    @slide(from, to, count)
  } else {
    move_staged<T>(edit @segments, from, @width, to, @width, count)
    proof rest_is_kept<T>(@segments, old @segments, @size, to, to + count, @width)
  }
}

inline fn PackedArray.move_directly(edit self, from: Size, to: Size, count: Size) {
  proved require max(from, to) + count <= @size
  proved require in_one_segment<T>(from, count) and in_one_segment<T>(to, count)
  claim never panics
  claim @has_copy(old self, from, to, count)
  claim @keeps_all_but(old self, to, to + count)

  (source, target, width) = (segment_of<T>(from), segment_of<T>(to), @width)
  (from_bit, to_bit) = (place_of<T>(from) * width, place_of<T>(to) * width)
  proof run_has_room<T>(@segments, from, count, @size, width)
  proof run_has_room<T>(@segments, to, count, @size, width)
  if source == target {
    move_fields(edit @segments[target], from_bit, to_bit, count, width)
  } else {
    @segments.edit_two(source, target, (read, written) => {
      copy_run<T>(
        Run { bytes: read, start: from_bit, size: count, width },
        edit written,
        to_bit,
        width,
      )
    })
  }

  prove every index in to..to + count {
    stored_in<T>(@segments, index, width) == stored_in<T>(old @segments, index - to + from, width)
  }

  proof rest_is_kept<T>(@segments, old @segments, @size, to, to + count, @width)
}

fn PackedArray.slide(edit self, from: Size, to: Size, count: Size) {
  proved require max(from, to) + count <= @size
  proved require count > 0
  claim never panics
  claim @has_copy(old self, from, to, count)
  claim @keeps_all_but(old self, to, to + count)

  step = min(parts_per_slide_round * part_size<T>(@width), segment_size<T>())
  rounds = Parts { start: to, end: to + count, step }

  // Starting from the end that the elements move toward never overwrites one before it has moved.
  for round in 0..rounds.count() {
    spec low = if to < from { 0 } else { rounds.cut(rounds.total() - round) }
    spec high = if to < from { rounds.cut(round) } else { count }

    invariant @keeps_all_but(old self, to + low, to + high)
    invariant @has_copy(old self, from + low, to + low, high - low)

    number = if to < from { round } else { rounds.count() - 1 - round }
    (start, end) = rounds.range(number)
    @slide_round(from + start, to + start, end - start)
  }
}

// Over a short distance, most of a part's new elements come from the part itself, and its core
// moves them in place. Only the others, its *edge*, have to be saved first.
fn PackedArray.slide_round(edit self, from: Size, to: Size, count: Size) {
  proved require max(from, to) + count <= @size
  proved require count > 0
  claim never panics
  claim @has_copy(old self, from, to, count)
  claim @keeps_all_but(old self, to, to + count)

  split = Parts { start: to, end: to + count, step: part_size<T>(@width) }
  edges = parallel.filled_by(split.count(), number => @save_edge(split, number, from))
  sliding = Sliding { split, edges, from, before: proof_only(self) }
  prove every number in 0..split.total() {
    sliding.can_write(split.cut(number), split.cut(number + 1), @width)
  } by {
    split.start_in_themselves(number)
    prove @has_edge(sliding.edges[number], from, to, split.cut(number), split.cut(number + 1))
  }

  write_parts<T, Sliding<T>>(edit @segments, @width, split, sliding)

  proof rest_is_kept<T>(@segments, old @segments, @size, to, to + count, @width)
}

fn PackedArray.save_edge(self, split: Parts, number: Size, from: Size) -> PackedArray<T> {
  proved require split.start < split.end and number < split.total()
  proved require from + split.end - split.start <= @size
  claim never panics
  claim @has_edge(result, from, split.start, split.cut(number), split.cut(number + 1))

  (first, last) = split.range(number)

  // A part has no padding, so one that's too short to do without is all edge.
  distance = (split.start - from).abs()
  is_long = (last - first - distance) * @width >= unpadded_bits
  size = if is_long { distance } else { last - first }
  start = from + if split.start < from { last - size } else { first }
  @slice(start, start + size).to_array()
}

// Says whether this is the edge for the elements first..last of a move.
spec fn PackedArray.has_edge(
  self,
  edge: PackedArray<T>,
  from: Int,
  to: Int,
  first: Int,
  last: Int,
) -> Bool {
  kept = last - first - edge.size
  start = from + if to < from { first + kept } else { first }
  edge.width == @width
    and (kept == 0
      or (kept > 0 and kept * @width >= unpadded_bits and edge.size == max(to - from, from - to)))
    and every index in 0..edge.size { edge.stored(index) == @stored(start + index) }
}

type Sliding<T: Element> {
  split: Parts,
  edges: List<PackedArray<T>>,
  from: Size,
  before: ProofOnly<PackedArray<T>>,
}

Sliding<T: Element> is Writer {
  spec fn can_write(self, first: Int, last: Int, width: Width) -> Bool {
    number = (@split.start + first) / @split.step - @split.start / @split.step
    width == @before.width
      and @split.start + last <= @split.end
      and 0 <= number < @edges.size
      and @before.has_edge(@edges[number], @from, @split.start, first, last)
  }

  spec fn expects(self, index: Int, field: u64) -> Bool {
    field == @before.stored(@split.start + index)
  }

  spec fn leaves(self, index: Int, field: u64, _width: Width) -> Bool {
    field == @before.stored(@from + index)
  }

  inline fn write(self, edit bytes: [u8], bit: Bits, first: Size, last: Size, width: Width) {
    claim never panics

    edge = @edges[@split.number_of(first)]
    kept = last - first - edge.size
    (source, target, edge_at) = if @split.start < @from {
      (edge.size, 0, kept)
    } else {
      (0, edge.size, 0)
    }

    slide_part(
      edit bytes,
      bit,
      proof_only(first),
      source,
      target,
      kept,
      edge.as_slice(),
      edge_at,
      width,
    )
  }
}

// Moves `kept` of a part's elements from `source` to `target`, and puts its edge beside them. Those
// count from its `first` element, which starts at `bit`.
inline fn slide_part<T: Element>(
  edit bytes: [u8],
  bit: Bits,
  first: ProofOnly<Size>,
  source: Size,
  target: Size,
  kept: Size,
  edge: PackedSlice<T>,
  edge_at: Size,
  width: Width,
) {
  spec origin = bit - first * width
  proved require edge.width == width and bit + (kept + edge.size) * width <= 8 * bytes.size
  proved require kept == 0 or kept * width >= unpadded_bits
  proved require (source, target, edge_at) == (edge.size, 0, kept)
    or (source, target, edge_at) == (0, edge.size, 0)
  claim never panics
  claim is_same_outside(bytes, old bytes, bit, bit + (kept + edge.size) * width)
  claim every i in first + target..first + target + kept {
    field_in(bytes, origin + i * width, width)
      == field_in(old bytes, origin + (i - target + source) * width, width)
  }

  claim every i in first + edge_at..first + edge_at + edge.size {
    field_in(bytes, origin + i * width, width) == edge.stored(i - first - edge_at)
  }

  (from, to) = (bit + source * width, bit + target * width)
  move_fields(edit bytes, from, to, kept, width)
  spec moved = bytes
  edge.copy_to(edit bytes, bit + edge_at * width, width)
  prove every i in first + target..first + target + kept {
    field_in(bytes, origin + i * width, width)
      == field_in(old bytes, origin + (i - target + source) * width, width)
  } by {
    j = i - first - target
    fields.same_fields(bytes, origin + i * width, moved, to + j * width, width)
  }
}
