// Copies a range within an array, in whichever of three ways is fastest for its length and
// distance.

part of odd_widths

// Staging passes over the elements twice, so up to this many parts' worth, one core is faster.
const unstaged_parts = 64

fn PackedArray.move(edit self, from: Size, to: Size, count: Size) {
  proved require max(from, to) + count <= @size
  claim @keeps_all_but(old self, to, to + count)

  is_near = (to - from).abs() * @width <= T.part_bits / 64
  parts_in_one_go = if is_near { short_parts } else { unstaged_parts }
  if count * @width <= parts_in_one_go * T.part_bits
      and in_one_segment<T>(from, count)
      and in_one_segment<T>(to, count) {
    @move_in_one_go(from, to, count)
  } else if is_near {
    @move_within_parts(from, to, count)
  } else {
    move_staged<T>(edit @segments, from, @width, to, @width, count)
    proof rest_is_kept<T>(@segments, old @segments, @size, to, to + count, @width)
  }
}

inline fn PackedArray.move_in_one_go(edit self, from: Size, to: Size, count: Size) {
  proved require max(from, to) + count <= @size
  proved require in_one_segment<T>(from, count) and in_one_segment<T>(to, count)
  claim @keeps_all_but(old self, to, to + count)

  (source, target, width) = (segment_of<T>(from), segment_of<T>(to), @width)
  (from_bit, to_bit) = (place_of<T>(from) * width, place_of<T>(to) * width)
  if source == target {
    move_bits(edit @segments[target], from_bit, to_bit, count * width)
  } else {
    @segments.edit_two(source, target, (read, written) => {
      copy_bits(Run { bytes: read, start: from_bit, size: count, width }, edit written, to_bit)
    })
  }

  proof differ_in_segment<T>(@segments, old @segments, to, to + count, width)
  proof rest_is_kept<T>(@segments, old @segments, @size, to, to + count, @width)
}

// Over a short distance, most of a part's new elements come from the part itself, and its core
// moves them in place. Only the others, its *edge*, have to be saved first.
fn PackedArray.move_within_parts(edit self, from: Size, to: Size, count: Size) {
  proved require max(from, to) + count <= @size
  claim @keeps_all_but(old self, to, to + count)

  (width, distance, is_downward) = (@width, (to - from).abs(), to < from)
  split = Parts { start: to, end: to + count, step: part_size<T>(width) }
  edges = parallel.filled_by(split.count(), number => {
    (first, last) = split.range(number)

    // A part has no padding, so one that's too short to do without is all edge.
    has_room = (last - first - distance) * width >= unpadded_bits
    size = if has_room { distance } else { last - first }
    start = from + if is_downward { last - size } else { first }
    @slice(start, start + size).to_array()
  })

  write_parts<T, Slide<T>>(edit @segments, width, split, Slide { split, edges, is_downward })
  proof rest_is_kept<T>(@segments, old @segments, @size, to, to + count, @width)
}

type Slide<T: Element> { split: Parts, edges: List<PackedArray<T>>, is_downward: Bool }

Slide<T: Element> is Writer {
  inline fn write(self, edit bytes: [u8], bit: Bits, first: Size, last: Size, width: Width) {
    edge = @edges[@split.number_of(first)]
    (edge_bits, kept_bits) = (edge.size * width, (last - first - edge.size) * width)
    if @is_downward {
      move_bits(edit bytes, bit + edge_bits, bit, kept_bits)
      edge.as_slice().copy_to(edit bytes, bit + kept_bits, width)
    } else {
      move_bits(edit bytes, bit, bit + edge_bits, kept_bits)
      edge.as_slice().copy_to(edit bytes, bit, width)
    }
  }
}
