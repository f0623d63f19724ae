// What the programs in bench/ and checks/ have in common.

import odd_widths { LoadError, UnsignedArray, Width }

// This is README.md's figure, in elements.
pub const segment_size = 1 << 27

pub fn parse_number(arg: [u8]) -> Int { arg.to_int() else panic("give a number") }

// Returns an array that has these values over and over, and has never held more memory than it
// needs.
pub fn repeating(width: Width, size: Size, values: [u64]) -> UnsignedArray {
  var array = UnsignedArray.new(width)
  array.reserve(size)
  while array.size < size { array.extend(values.first_items(size - array.size)) }
  array
}

// An odd size keeps the pieces from ending in step with the words or the batches.
const piece_size = 65_537

// Hands as many whole pieces as are waiting to `add`, and leaves the rest.
pub fn give_whole_pieces(edit waiting: List<u8>, add: fn([u8]) fails LoadError) fails LoadError {
  while waiting.size >= piece_size {
    add(waiting[..piece_size])
    waiting.remove_range(0, piece_size)
  }
}
