// Slices of an array, and loops over their values.

part of odd_widths

// A range of an array's elements, which borrows the array and copies nothing. Its indexes count
// from its own first element.
pub type PackedSlice<T: Element> {
  // These are all of the array's segments, and `offset` is the first element's index in the array.
  segments: [List<u8>],
  offset: Size,
  pub readonly width: Width,
  pub readonly size: Size,
}
  claim @offset + @size <= 1 << 56 and has_room<T>(@segments, @offset + @size, @width)

pub inline fn PackedArray.as_slice(self) -> PackedSlice<T> {
  claim never panics

  PackedSlice { segments: @segments, offset: 0, width: @width, size: @size }
}

// Returns the elements in start..end.
pub inline fn PackedArray.slice(self, start: Int, end: Int) -> PackedSlice<T> {
  require 0 <= start <= end <= @size
  claim result.size == end - start and result.width == @width
  claim every index in 0..result.size { result.stored(index) == @stored(start + index) }
  claim never panics

  @as_slice().slice(start, end)
}

// Returns the elements in start..end.
pub inline fn PackedSlice.slice(self, start: Int, end: Int) -> PackedSlice<T> {
  require 0 <= start <= end <= @size
  claim result.size == end - start and result.width == @width
  claim every index in 0..result.size { result.stored(index) == @stored(start + index) }
  claim never panics

  PackedSlice { ..self, offset: @offset + start, size: end - start }
}

pub fn PackedSlice.is_empty(self) -> Bool {
  claim never panics

  @size == 0
}

// Returns an element, or none if the index is out of bounds.
pub inline fn PackedSlice.get(self, index: Int) -> T? {
  claim never panics
  claim (result is none) == (index < 0 or index >= @size)
  claim if result is some(value) { identical(value, @at(index)) }

  if 0 <= index < @size { @at(index) } else { none }
}

// Returns an element that's known to exist.
pub inline fn PackedSlice.at(self, index: Int) -> T {
  require 0 <= index < @size
  claim never panics
  claim identical(result, decode<T>(@stored(index), @width))

  decode<T>(field_at<T>(@segments, @offset + index, @width), @width)
}

const buffer_size = 256

// Gives the elements in order, to a `for` loop. It unpacks many at a time into the end of
// `buffer`, and `at` is the next one's place there.
pub type Values<T: Element> {
  rest: PackedSlice<T>,
  buffer: [T; buffer_size],
  at: Int where 0 <= it <= buffer_size,
}

pub Values<T: Element> is Iterator {
  inline fn next(edit self) -> T? {
    claim never panics

    if @at == buffer_size {
      if @rest.is_empty() { return none }
      run = @rest.first_run()
      count = min(run.size, buffer_size)
      lists.unpack(run, edit @buffer[buffer_size - count..])
      @rest = @rest.slice(count, @rest.size)
      @at = buffer_size - count
    }

    @at += 1
    @buffer[@at - 1]
  }
}

pub inline fn PackedSlice.values(self) -> Values<T> {
  claim never panics

  Values { rest: self, buffer: [T.from_word(0); buffer_size], at: buffer_size }
}

pub inline fn PackedArray.values(self) -> Values<T> {
  claim never panics

  @as_slice().values()
}
