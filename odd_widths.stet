// Arrays of integers that are from 1 to 64 bits wide, laid end to end in 64-bit words.
//
// A value that doesn't fit is refused with DoesNotFit, and the array is left as it was. An index or
// a range that's out of bounds is the caller's bug, and panics as it would on a List.
//
// DESIGN.md explains segments, parts, runs and rows, and says what's in each file.

pub module

part layout, slices, packing, copying, moving, searching, segments, splitting, staging, widths
part saved_form, saving, loading, output, uneven, progress

import crc
import parallel
import ./packed/copies { copy_bits, move_fields, unpadded_bits }
import ./packed/elements { Element, decode, fits, is_in_range, is_too_wide }
import ./packed/fields {
  Bits, Run, ends_at, field_in, is_same_outside, is_set, padded_size, low_mask, read_field,
  bytes_for, write_field,
}
import ./packed/lists
import ./packed/parts { Parts }
import ./packed/patterns
import ./packed/resizing
import ./packed/reversing
import ./packed/scans { Direction }
import ./packed/writers { Writer, is_written }

// The number of bits in each element, from 1 to 64.
pub type Width = fields.Width

// Holds values from 0 to 2^width - 1.
pub type UnsignedArray = PackedArray<u64>

// Holds values from -2^(width - 1) to 2^(width - 1) - 1.
pub type SignedArray = PackedArray<Int>

pub type PackedArray<T: Element> {
  segments: List<List<u8>>,
  pub readonly width: Width,
  pub readonly size: Size,
}
  claim is_laid_out<T>(@segments, @size, @width)
  claim every pub method except [
    set_width,
    append_saved_with,
    append_widening,
    append_widening_with,
  ] { @width == old @width }

// Two arrays are equal if they have the same width and the same values.
PackedArray is Equal

// `index` is where the value is in the array, or where it would have gone.
pub data DoesNotFit { index: Size, value: i128, width: Width }

DoesNotFit is Shown {
  fn text(self) -> Text {
    "the value {@value} at index {@index} doesn't fit in {@width} bits"
  }
}

// Returns an empty array.
pub fn PackedArray.new(width: Width) -> PackedArray<T> {
  claim never panics
  claim result.size == 0 and result.width == width

  PackedArray<T>.zeros(width, 0)
}

// Returns an array of `size` copies of `value`.
pub fn PackedArray.filled(width: Width, size: Size, value: T) -> PackedArray<T> fails DoesNotFit {
  claim never panics
  claim succeeds == is_in_range(value, width)
  claim if succeeds { result.size == size and result.width == width }

  check_fits(value, 0, width)
  var array = PackedArray<T>.zeros(width, size)
  if value.to_word() != 0 { array.fill(value) }
  array
}

pub fn PackedArray.is_empty(self) -> Bool {
  claim never panics

  @size == 0
}

// Returns the bytes that the elements take, apart from any room that's reserved for more.
pub fn PackedArray.byte_size(self) -> Int {
  claim result == @segments.sum(bytes => bytes.size - fields.padding) + 8 by {
    full_segments_add_up(@segments[..@segments.size - 1], segment_size<T>() / 8 * @width)
  }

  claim never panics

  (@size * @width).ceil_div(64) * 8 + 8
}

// Returns an element, or none if the index is out of bounds.
pub inline fn PackedArray.get(self, index: Int) -> T? {
  claim never panics
  claim (result is none) == (index < 0 or index >= @size)
  claim if result is some(value) { identical(value, @at(index)) }

  if 0 <= index < @size { @at(index) } else { none }
}

// Returns an element that's known to exist.
pub inline fn PackedArray.at(self, index: Int) -> T {
  require 0 <= index < @size
  claim never panics
  claim identical(result, decode<T>(@stored(index), @width))

  decode<T>(field_at<T>(@segments, index, @width), @width)
}

pub inline fn PackedArray.set(edit self, index: Int, value: T) fails DoesNotFit {
  require 0 <= index < @size
  claim never panics
  claim if fails { identical(self, old self) }
  claim @size == old @size
  claim if succeeds { @stored(index) == value.to_word() & low_mask(@width) }
  claim every other in 0..@size { other == index or @stored(other) == (old self).stored(other) }

  check_fits(value, index, @width)
  @store(index, value)
}

pub fn PackedArray.push(edit self, value: T) fails DoesNotFit {
  claim never panics except [as_size]
  claim if succeeds {
    @size == old @size + 1 and @stored(old @size) == value.to_word() & low_mask(@width)
  }

  claim @has_copy(old self, 0, 0, old @size)
  claim succeeds == is_in_range(value, @width)
  claim if fails { identical(self, old self) }

  check_fits(value, @size, @width)
  index = @size
  @grow(1)
  @store(index, value)
}

// Removes the last element and returns it, or returns none if the array is empty.
pub fn PackedArray.pop(edit self) -> ignorable T? {
  claim never panics
  claim identical(result, (old self).get(old @size - 1))
  claim @size == max(old @size - 1, 0) and @has_copy(old self, 0, 0, @size)

  last = try @get(@size - 1)
  @truncate(@size - 1)
  last
}

// Keeps at most the first `size` elements.
pub fn PackedArray.truncate(edit self, size: Size) {
  claim never panics
  claim @size == min(size, old @size)
  claim every index in 0..@size { @stored(index) == (old self).stored(index) }

  if size >= @size { return }
  @size = size
  truncate_segments<T>(edit @segments, size, @width)
  proof same_bits_keep_elements<T>(@segments, old @segments, size, @width)
}

// Adds copies of `value` until there are at least `size` elements.
pub fn PackedArray.grow_to(edit self, size: Size, value: T) fails DoesNotFit {
  claim if succeeds {
    @size == max(size, old @size) and @has_copy(old self, 0, 0, old @size)
  }

  claim never panics except [as_size]
  claim succeeds == is_in_range(value, @width)
  claim if fails { identical(self, old self) }

  check_fits(value, @size, @width)
  start = @size
  if size <= start { return }
  @grow(size - start)
  if value.to_word() != 0 { @fill_range(start, size, value) }
}

pub fn PackedArray.fill(edit self, value: T) fails DoesNotFit {
  claim never panics
  claim succeeds == is_in_range(value, @width)
  claim if fails { identical(self, old self) }
  claim @size == old @size

  @fill_range(0, @size, value)
}

// Sets each element in start..end to `value`.
pub fn PackedArray.fill_range(edit self, start: Int, end: Int, value: T) fails DoesNotFit {
  require 0 <= start <= end <= @size
  claim never panics
  claim @keeps_all_but(old self, start, end)
  claim succeeds == is_in_range(value, @width)
  claim if fails { identical(self, old self) }

  check_fits(value, start, @width)
  @write(start, end, Filling { field: value.to_word() })
}

data Filling { field: u64 }

Filling is Writer {
  inline fn write(self, edit bytes: [u8], bit: Bits, first: Size, last: Size, width: Width) {
    claim never panics

    patterns.fill(edit bytes, bit, (last - first) * width, @field, width)
  }
}

// Copies `count` elements from one index to another. If the two ranges overlap, the result is as if
// the source had been saved first.
pub fn PackedArray.copy_items(edit self, from: Int, to: Int, count: Int) {
  require 0 <= count, 0 <= from <= @size - count, 0 <= to <= @size - count
  claim never panics
  claim @has_copy(old self, from, to, count)
  claim @keeps_all_but(old self, to, to + count)

  if from != to { @move(from, to, count) }
}

// Puts a value at `index`, and moves the elements from there on up by one.
pub fn PackedArray.insert(edit self, index: Int, value: T) fails DoesNotFit {
  require 0 <= index <= @size
  claim never panics except [as_size]
  claim if succeeds {
    @size == old @size + 1 and @stored(index) == value.to_word() & low_mask(@width)
  }

  claim if succeeds {
    @has_copy(old self, 0, 0, index) and @has_copy(old self, index, index + 1, old @size - index)
  }

  claim succeeds == is_in_range(value, @width)
  claim if fails { identical(self, old self) }

  check_fits(value, index, @width)
  @open_gap(index, 1)
  @store(index, value)
}

// Removes an element and returns it. The later ones move down by one.
pub fn PackedArray.remove(edit self, index: Int) -> ignorable T {
  require 0 <= index < @size
  claim never panics
  claim identical(result, (old self).at(index))
  claim @has_copy(old self, 0, 0, index) and @has_copy(old self, index + 1, index, @size - index)
  claim @size == old @size - 1

  value = @at(index)
  @remove_range(index, index + 1)
  value
}

// Removes the elements in start..end.
pub fn PackedArray.remove_range(edit self, start: Int, end: Int) {
  require 0 <= start <= end <= @size
  claim never panics
  claim @has_copy(old self, 0, 0, start) and @has_copy(old self, end, start, @size - start)
  claim @size == old @size - (end - start)

  @copy_items(end, start, @size - end)
  @truncate(@size - (end - start))
}

pub fn PackedArray.reverse(edit self) {
  claim never panics
  claim @size == old @size

  @reverse_range(0, @size)
}

// Reverses the order of the elements in start..end.
pub fn PackedArray.reverse_range(edit self, start: Int, end: Int) {
  require 0 <= start <= end <= @size
  claim never panics
  claim @keeps_all_but(old self, start, end)

  count = end - start
  if count * @width > reversing.short_bits or not in_one_segment<T>(start, count) {
    return @reverse_long(start, end)
  }

  reversing.reverse_short(
    edit @segments[segment_of<T>(start)],
    place_of<T>(start) * @width,
    count,
    @width,
  )
  proof rest_is_kept<T>(@segments, old @segments, @size, start, end, @width)
}

// Makes room for `more` elements, so that adding them won't move those that are there. It won't
// allocate either, except once in each 2^27 elements.
pub fn PackedArray.reserve(edit self, more: Size) {
  claim never panics except [as_size]
  claim identical(self, old self)

  number = segment_of<T>(@size)
  edit bytes = @segments[number]
  bytes.reserve_exact(segment_bytes<T>(number, as_size(@size + more), @width) - bytes.size)
}

// Frees the memory that removals or narrowing have left spare, or that was reserved and not used.
// This moves the elements, and briefly holds two copies of up to 2^27 of them. The program can
// reuse that memory at once, but the system only gets it at once from a segment of about 32 MiB or
// more.
pub fn PackedArray.shrink_to_fit(edit self) {
  claim never panics
  claim self == old self

  for number in 0..@segments.size {
    invariant @segments == old @segments

    shrink_segment(edit @segments[number])
  }
}

// Adds `count` elements at `index`, which the caller has to overwrite.
fn PackedArray.open_gap(edit self, index: Size, count: Size) {
  proved require index <= @size
  claim never panics except [as_size]
  claim @has_copy(old self, 0, 0, index)
    and @has_copy(old self, index, index + count, old @size - index)
  claim @size == old @size + count

  moved = @size - index
  @grow(count)
  @copy_items(index, index + count, moved)
}

inline fn check_fits<T: Element>(value: T, index: Size, width: Width) fails DoesNotFit {
  if not fits(value, width) {
    fail DoesNotFit { index, value: elements.exact(value), width }
  }
}

// This is the package's only panic of its own. No machine has the memory to reach it by growing.
inline fn as_size(count: Int) -> Size {
  Size.of(count) else panic("an array can't have more than 2^56 elements")
}
