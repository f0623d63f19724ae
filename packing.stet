// Converts between packed elements and ordinary lists.

part of odd_widths

// Returns an array of these values.
pub fn PackedArray.of(width: Width, values: [T]) -> PackedArray<T> fails DoesNotFit {
  claim succeeds == every value in values { is_in_range(value, width) }
  claim never panics
  claim if succeeds { result.size == values.size and result.width == width }

  var array = PackedArray<T>.new(width)
  array.reserve(values.size)
  array.extend(values)
  array
}

// Adds values at the end. If any of them doesn't fit, none is added.
pub fn PackedArray.extend(edit self, values: [T]) fails DoesNotFit {
  claim if succeeds {
    @size == old @size + values.size and @has_copy(old self, 0, 0, old @size)
  }

  claim succeeds == every value in values { is_in_range(value, @width) }
  claim never panics except [as_size]
  claim if fails { identical(self, old self) }

  start = @size
  check_all_fit(values, start, @width)
  @grow(values.size)
  @pack(start, values)
}

// Overwrites the elements from `index` on. If any value doesn't fit, none is written.
pub fn PackedArray.pack_from(edit self, index: Int, values: [T]) fails DoesNotFit {
  require 0 <= index <= @size - values.size
  claim succeeds == every value in values { is_in_range(value, @width) }
  claim never panics
  claim @keeps_all_but(old self, index, index + values.size)
  claim if fails { identical(self, old self) }

  check_all_fit(values, index, @width)
  @pack(index, values)
}

// Copies the elements to a buffer of the same size. The fastest way to read a large array is to
// unpack a few thousand elements at a time into one buffer.
pub fn PackedSlice.unpack_into(self, edit values: [T]) {
  require values.size == @size
  claim never panics
  claim values.size == @size

  if @is_short() { return lists.unpack(@first_run(), edit values) }
  values.parallel_chunks(part_size<T>(@width), (first, edit chunk) => {
    @slice(first, first + chunk.size)
      .each_run((done, run) => { lists.unpack(run, edit chunk[done..done + run.size]) })
  })
}

pub fn PackedSlice.list(self) -> List<T> {
  claim never panics
  claim result.size == @size

  var values = List.filled(@size, T.from_word(0))
  @unpack_into(edit values)
  values
}

pub fn PackedArray.list(self) -> List<T> {
  claim never panics
  claim result.size == @size

  @as_slice().list()
}

// Every value has to fit.
fn PackedArray.pack(edit self, index: Size, values: [T]) {
  proved require index + values.size <= @size
  claim never panics
  claim @keeps_all_but(old self, index, index + values.size)

  @write(index, index + values.size, Packing { values })
}

data Packing<T: Element> { values: [T] }

Packing<T: Element> is Writer {
  spec fn can_write(self, _first: Int, last: Int, _width: Width) -> Bool { last <= @values.size }

  inline fn write(self, edit bytes: [u8], bit: Bits, first: Size, last: Size, width: Width) {
    claim never panics

    lists.pack(@values[first..last], edit bytes, bit, width)
  }
}

// `start` is the index that the first value would have.
fn check_all_fit<T: Element>(values: [T], start: Size, width: Width) fails DoesNotFit {
  claim succeeds == every value in values { is_in_range(value, width) }
  claim never panics except [as_size]

  if lists.all_fit(values, width) { return }
  for index, value in values { check_fits(value, as_size(start + index), width) }
}
