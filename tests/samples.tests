// Test data, and the limits of each width, worked out with plain arithmetic.

import odd_widths { PackedArray, Width }
import random
import ../packed/elements { Element }

pub fn largest_unsigned(width: Width) -> u64 { u64((i128(1) << width) - 1) }
pub fn largest_signed(width: Width) -> Int { Int((i128(1) << (width - 1)) - 1) }
pub fn smallest_signed(width: Width) -> Int { -largest_signed(width) - 1 }

// Returns random values of this width, which are the same on every run.
pub fn unsigned_values(width: Width, size: Size) -> List<u64> {
  var rng = random.new(size * 64 + width)
  List.filled_by(size, _ => rng.next() >> (64 - width))
}

pub fn signed_values(width: Width, size: Size) -> List<Int> {
  unsigned_values(width, size).map(value => Int(i128(value) + smallest_signed(width)))
}

// Unsigned and signed values whose arrays split even short ranges into parts and segments.
pub data Tiny { value: u64 }
pub data SignedTiny { value: Int }

pub Tiny is Element {
  is_signed = false
  part_bits = 512
  segment_shift = 7

  fn to_word(self) -> u64 { @value }
  fn from_word(word: u64) -> Tiny { Tiny { value: word } }
}

pub SignedTiny is Element {
  is_signed = true
  part_bits = 512
  segment_shift = 7

  fn to_word(self) -> u64 { u64.wrap(@value) }
  fn from_word(word: u64) -> SignedTiny { SignedTiny { value: Int.wrap(word) } }
}

// The parts of this one's arrays are long enough for a move to happen inside them.
pub data Small { value: u64 }

pub Small is Element {
  is_signed = false
  part_bits = 1 << 13
  segment_shift = 12

  fn to_word(self) -> u64 { @value }
  fn from_word(word: u64) -> Small { Small { value: word } }
}

// These two go an element at a time, so that they can check the bulk operations.
pub fn pushed<T: Element>(width: Width, values: [T]) -> PackedArray<T> {
  var array = PackedArray<T>.new(width)
  for value in values { array.push(value) }
  array
}

pub fn values_of<T: Element>(array: PackedArray<T>) -> List<T> {
  List.filled_by(array.size, index => array.at(index))
}

// Returns a size at which an array of this width takes several rows of words.
pub fn size_of_several_rows(width: Width) -> Size { 64 * 36 / width + 3 }

// Returns ranges that are empty, short and long, and that start and end at many places in a word.
pub fn ranges(size: Size) -> List<(Size, Size)> {
  require size > 0

  var rng = random.new(size)
  var chosen: List<(Size, Size)> = [(0, size), (0, 0), (size, size), (1, size), (0, size - 1)]
  for longest in [2, 5, 70, size, size, size] {
    start = rng.below(size)
    chosen.push((start, start + rng.below(min(longest, size - start) + 1)))
  }

  chosen
}
