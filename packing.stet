// Converts between packed elements and ordinary lists, a block at a time.

part of odd_widths

// Returns an array of these values.
pub fn PackedArray.of(width: Width, values: [T]) -> PackedArray<T> fails DoesNotFit {
  var array = PackedArray<T>.new(width)
  array.reserve(values.size)
  array.extend(values)
  array
}

// Adds values at the end. If any of them doesn't fit, none is added.
pub fn PackedArray.extend(edit self, values: [T]) fails DoesNotFit {
  claim if fails { identical(self, old self) }

  start = @size
  check_all_fit(values, start, @width)
  @grow(values.size)
  pack_values(values, edit @bytes, start, @width)
}

// Overwrites the elements from `index` on. If any value doesn't fit, none is written.
pub fn PackedArray.pack_from(edit self, index: Int, values: [T]) fails DoesNotFit {
  require 0 <= index <= @size - values.size
  claim if fails { identical(self, old self) }

  check_all_fit(values, index, @width)
  pack_values(values, edit @bytes, index, @width)
}

// Copies the elements to a buffer of the same size. The fastest way to read a large array is to
// unpack a few thousand elements at a time into one buffer.
pub fn PackedSlice.unpack_into(self, edit values: [T]) {
  require values.size == @size

  unpack_values(@bytes, @offset, @width, edit values)
}

pub fn PackedSlice.list(self) -> List<T> {
  var values = List.filled(@size, T.from_word(0))
  @unpack_into(edit values)
  values
}

pub fn PackedArray.list(self) -> List<T> { @as_slice().list() }

// `start` is the index that the first value would have.
simd fn check_all_fit<T: Element>(values: [T], start: Size, width: Width) fails DoesNotFit {
  var excess = u64(0)
  for value in values { excess |= elements.excess(value, width) }
  if excess == 0 { return }
  for index, value in values { check_fits(value, start + index, width) }
}

// In these two, `start` is the index of the first element in `bytes`.

simd fn pack_values<T: Element>(values: [T], edit bytes: [u8], start: Size, width: Width) {
  var block: Block = [0; block_size], done: Size = 0
  while done < values.size {
    chunk = values[done..min(done + rest_of_block(start + done), values.size)]
    for k in 0..chunk.size { block[k] = chunk[k].to_word() & low_mask(width) }
    write_block(edit bytes, (start + done) * width, chunk.size * width, width, block)
    done += chunk.size
  }
}

simd fn unpack_values<T: Element>(bytes: [u8], start: Size, width: Width, edit values: [T]) {
  var block: Block = [0; block_size], done: Size = 0
  while done < values.size {
    edit chunk = values[done..min(done + rest_of_block(start + done), values.size)]
    read_block(bytes, (start + done) * width, chunk.size * width, width, edit block)
    for k in 0..chunk.size { chunk[k] = decode<T>(block[k], width) }
    done += chunk.size
  }
}

// A short first chunk makes all the others start at the edge of a word, where they're fastest.
inline fn rest_of_block(index: Size) -> Size { block_size - index % block_size }
