// Describes where the elements lie in the segments, for claims, and has the lemmas about that.

part of odd_widths

// Returns the bits that store an element.
spec fn stored_in<T: Element>(segments: [List<u8>], index: Int, width: Width) -> u64 {
  claim every k in width..64 { not has_bit(result, k) }

  number = index / segment_size<T>()
  if 0 <= number < segments.size {
    field_in(segments[number], index % segment_size<T>() * width, width)
  } else {
    0
  }
}

spec fn PackedSlice.stored(self, index: Int) -> u64 {
  stored_in<T>(@segments, @offset + index, @width)
}

// Returns how many of a segment's bits come before an index. That's negative in later segments.
spec fn bits_before<T: Element>(number: Int, index: Int, width: Width) -> Int {
  min(index - number * segment_size<T>(), segment_size<T>()) * width
}

// There's a segment for each index up to and including `size`. Each has just the bytes for its
// elements and its padding, and every bit after its last element is 0.
spec fn is_laid_out<T: Element>(segments: [List<u8>], size: Int, width: Width) -> Bool {
  segments.size == size / segment_size<T>() + 1 and every number in 0..segments.size {
    ends_at(segments[number], bits_before<T>(number, size, width))
  }
}

// Says whether there are at least the segments and the bytes for `size` elements.
spec fn has_room<T: Element>(segments: [List<u8>], size: Int, width: Width) -> Bool {
  0 <= size / segment_size<T>() < segments.size and every number in 0..=size / segment_size<T>() {
    segments[number].size >= padded_size(bits_before<T>(number, size, width))
  }
}

internal spec fn PackedArray.stored(self, index: Int) -> u64 {
  stored_in<T>(@segments, index, @width)
}

// Says that only the elements in start..end have changed.
spec fn PackedArray.keeps_all_but(self, before: PackedArray<T>, start: Int, end: Int) -> Bool {
  @size == before.size and @width == before.width and every index in 0..@size {
    start <= index < end or @stored(index) == before.stored(index)
  }
}

// Says that the `count` elements at `to` are those that were at `from`.
spec fn is_copied<T: Element>(
  segments: [List<u8>],
  before: [List<u8>],
  from: Int,
  to: Int,
  count: Int,
  width: Width,
) -> Bool {
  every index in to..to + count {
    stored_in<T>(segments, index, width) == stored_in<T>(before, index - to + from, width)
  }
}

spec fn PackedArray.has_copy(self, before: PackedArray<T>, from: Int, to: Int, count: Int) -> Bool {
  is_copied<T>(@segments, before.segments, from, to, count, @width)
}

// Says that the elements from index `to` on are the slice's.
spec fn PackedArray.has_slice(self, source: PackedSlice<T>, to: Int) -> Bool {
  every index in to..to + source.size { @stored(index) == source.stored(index - to) }
}

// Says that no bit has changed, apart from those of the elements in start..end.
spec fn differ_only_in<T: Element>(
  segments: [List<u8>],
  before: [List<u8>],
  start: Int,
  end: Int,
  width: Width,
) -> Bool {
  segments.size == before.size and every number in 0..segments.size {
    is_same_outside(
      segments[number],
      before[number],
      bits_before<T>(number, start, width),
      bits_before<T>(number, end, width),
    )
  }
}

// Says what `is_written` does, of a range that starts at index `start`.
spec fn are_written<T: Element, W: Writer>(
  writer: W,
  segments: [List<u8>],
  before: [List<u8>],
  start: Int,
  first: Int,
  last: Int,
  width: Width,
) -> Bool {
  differ_only_in<T>(segments, before, start + first, start + last, width)
    and if every i in first..last { writer.expects(i, stored_in<T>(before, start + i, width)) } {
      every i in first..last {
        writer.leaves(i, stored_in<T>(segments, start + i, width), width)
      }
    }
}

proof fn is_kept<T: Element>(
  segments: [List<u8>],
  before: [List<u8>],
  start: Int,
  end: Int,
  width: Width,
  index: Int,
) {
  require differ_only_in<T>(segments, before, start, end, width), index >= 0
  claim start <= index < end
    or stored_in<T>(segments, index, width) == stored_in<T>(before, index, width)

  size = segment_size<T>()
  (number, place) = (index / size, index % size)
  if number < segments.size and not (start <= index < end) {
    fields.same_fields(segments[number], place * width, before[number], place * width, width)
  }
}

proof fn differ_in_more<T: Element>(
  segments: [List<u8>],
  before: [List<u8>],
  start: Int,
  end: Int,
  low: Int,
  high: Int,
  width: Width,
) {
  require differ_only_in<T>(segments, before, start, end, width), low <= start, end <= high
  claim differ_only_in<T>(segments, before, low, high, width)
}

// A second change that's within the first one's range adds nothing to it.
proof fn differences_join<T: Element>(
  segments: [List<u8>],
  between: [List<u8>],
  before: [List<u8>],
  start: Int,
  end: Int,
  low: Int,
  high: Int,
  width: Width,
) {
  require differ_only_in<T>(between, before, low, high, width), low <= start, end <= high
  require differ_only_in<T>(segments, between, start, end, width)
  claim differ_only_in<T>(segments, before, low, high, width)
}

proof fn bits_before_grow<T: Element>(number: Int, low: Int, high: Int, width: Width) {
  require low <= high
  claim bits_before<T>(number, low, width) <= bits_before<T>(number, high, width)
}

proof fn written_in_segment<T: Element, W: Writer>(
  writer: W,
  segments: [List<u8>],
  before: [List<u8>],
  start: Int,
  first: Int,
  last: Int,
  width: Width,
) {
  spec size = segment_size<T>()
  spec (number, place) = ((start + first) / size, (start + first) % size)
  spec origin = (place - first) * width

  require 0 <= start, 0 <= first <= last, place + last - first <= size
  require segments.size == before.size, 0 <= number < segments.size
  require every other in 0..segments.size { other == number or segments[other] == before[other] }
  require is_written(writer, segments[number], before[number], origin, first, last, width)

  claim are_written<T, W>(writer, segments, before, start, first, last, width)
}

proof fn ranges_join<T: Element, W: Writer>(
  writer: W,
  segments: [List<u8>],
  between: [List<u8>],
  before: [List<u8>],
  start: Int,
  middle: Int,
  last: Int,
  width: Width,
) {
  require 0 <= start, 0 <= middle <= last
  require are_written<T, W>(writer, between, before, start, 0, middle, width)
  require are_written<T, W>(writer, segments, between, start, middle, last, width)
  claim are_written<T, W>(writer, segments, before, start, 0, last, width)

  differences_join<T>(
    segments,
    between,
    before,
    start + middle,
    start + last,
    start,
    start + last,
    width,
  )
  prove every i in 0..middle {
    stored_in<T>(segments, start + i, width) == stored_in<T>(between, start + i, width)
  } by {
    is_kept<T>(segments, between, start + middle, start + last, width, start + i)
  }

  prove every i in middle..last {
    stored_in<T>(between, start + i, width) == stored_in<T>(before, start + i, width)
  } by {
    is_kept<T>(between, before, start, start + middle, width, start + i)
  }
}

proof fn rest_is_kept<T: Element>(
  segments: [List<u8>],
  before: [List<u8>],
  size: Int,
  start: Int,
  end: Int,
  width: Width,
) {
  require is_laid_out<T>(before, size, width), end <= size
  require differ_only_in<T>(segments, before, start, end, width)
  claim is_laid_out<T>(segments, size, width)
  claim every index in 0..size {
    start <= index < end
      or stored_in<T>(segments, index, width) == stored_in<T>(before, index, width)
  } by {
    is_kept<T>(segments, before, start, end, width, index)
  }
}

proof fn same_bits_keep_elements<T: Element>(
  segments: [List<u8>],
  before: [List<u8>],
  count: Int,
  width: Width,
) {
  spec size = segment_size<T>()

  require count >= 0, count / size < min(segments.size, before.size)
  require every number in 0..=count / size, n in 0..bits_before<T>(number, count, width) {
    is_set(segments[number], n) == is_set(before[number], n)
  }

  claim every index in 0..count {
    stored_in<T>(segments, index, width) == stored_in<T>(before, index, width)
  } by {
    (number, bit) = (index / size, index % size * width)
    fields.same_fields(segments[number], bit, before[number], bit, width)
  }
}

// Two arrays are equal exactly when they have the same width and the same elements, however each
// came by them.
pub proof fn PackedArray.equal_by_elements(self, other: PackedArray<T>) {
  claim (self == other) == @keeps_all_but(other, 0, 0)

  if @keeps_all_but(other, 0, 0) {
    prove every number in 0..@segments.size { @segments[number] == other.segments[number] } by {
      same_elements_have_same_bits<T>(@segments, other.segments, @size, @width, number)
      fields.same_strings(@segments[number], other.segments[number])
    }
  }
}

proof fn same_elements_have_same_bits<T: Element>(
  a: [List<u8>],
  b: [List<u8>],
  count: Int,
  width: Width,
  number: Int,
) {
  spec size = segment_size<T>()

  require 0 <= number < a.size, a.size == b.size
  require every index in 0..count {
    stored_in<T>(a, index, width) == stored_in<T>(b, index, width)
  }

  claim every n in 0..bits_before<T>(number, count, width) {
    is_set(a[number], n) == is_set(b[number], n)
  } by {
    index_splits(number, n / width, size)
  }
}

proof fn has_room_for_fewer<T: Element>(segments: [List<u8>], fewer: Int, size: Int, width: Width) {
  require 0 <= fewer <= size, has_room<T>(segments, size, width)
  claim has_room<T>(segments, fewer, width)
}

proof fn run_has_room<T: Element>(
  segments: [List<u8>],
  start: Int,
  count: Int,
  end: Int,
  width: Width,
) {
  spec size = segment_size<T>()

  require 0 <= start, 0 <= count, start + count <= end, start % size + count <= size
  require has_room<T>(segments, end, width)

  claim 0 <= start / size < segments.size
  claim (start % size * width + count * width) / 8 + fields.padding <= segments[start / size].size
}

proof fn full_segments_add_up(segments: [List<u8>], full: Int) {
  require every bytes in segments { bytes.size == full + fields.padding }
  claim segments.sum(bytes => bytes.size - fields.padding) == segments.size * full
}
