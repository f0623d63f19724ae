// Reads and writes one field in a string of bits. Bit n of the string is bit n % 8 of byte n / 8,
// and a field keeps its lowest bit first. That's the layout of little-endian words, but a word can
// be loaded from any byte, so one load gets a whole field unless it's wider than 57 bits.

pub type Width = Int where 1 <= it <= 64

// A position in a string of bits, or a number of them.
pub type Bits = Int where 0 <= it <= 1 << 62

// A position in a word.
pub type Shift = Int where 0 <= it < 64

pub type BitInByte = Int where 0 <= it < 8

// `size` fields, from bit `start` of a string on.
pub data Run { bytes: [u8], start: Bits, size: Size, width: Width }

pub inline fn Run.bits(self) -> Bits { @size * @width }

// Says whether the run is followed by its string's padding, or by that much of anything else.
pub spec fn Run.is_padded(self) -> Bool { (@start + @size * @width) / 8 + padding <= @bytes.size }

// Returns the fields whose numbers are in first..last.
pub inline fn Run.slice(self, first: Size, last: Size) -> Run {
  require first <= last <= @size
  proved require @is_padded()
  claim never panics
  claim result.is_padded()

  Run { ..self, start: @start + first * @width, size: last - first }
}

const cache_line = 64
pub const prefetch_distance = 4096

// Returns how many bytes ahead a loop over the run should prefetch. A short run is prefetched here,
// and then the answer is 0.
pub inline fn Run.start_prefetching(self) -> Size {
  prefetch_if_short(@bytes, @start, @bits())
  if @bits() > 8 * prefetch_distance { prefetch_distance } else { 0 }
}

// Asks for a short range of bits all at once, so that the work on it waits for memory just once.
pub inline fn prefetch_if_short(bytes: [u8], start: Bits, count: Bits) {
  if count > 8 * prefetch_distance { return }
  var at = start >> 3
  end = ((start + count) >> 3) + cache_line
  while at < end {
    bytes.prefetch(at)
    at += cache_line
  }
}

// A string is followed by this many bytes, so that a row may be loaded from a little way past its
// end.
pub const padding = 80

// Returns how many bytes a string of bits takes, in whole words and with its padding.
pub inline fn bytes_for(bits: Bits) -> Int { ((bits + 63) >> 6) * 8 + padding }

// Returns a word whose lowest `width` bits are set.
pub inline fn low_mask(width: Width) -> u64 { u64.max_value() >> (64 - width) }

// Says whether bit `n` of a string is set.
pub spec fn is_set(bytes: [u8], n: Int) -> Bool {
  0 <= n < bytes.size * 8 and has_bit(bytes[n / 8], n % 8)
}

pub spec fn padded_size(bits: Int) -> Int { (bits + 63) / 64 * 8 + padding }

// Says that a string has just the bytes for this many bits, and that every bit after those is 0.
pub spec fn ends_at(bytes: [u8], bits: Int) -> Bool {
  bytes.size == padded_size(bits) and every n in bits..bytes.size * 8 { not is_set(bytes, n) }
}

// Says that two strings differ only in bits start..end.
pub spec fn is_same_outside(bytes: [u8], before: [u8], start: Int, end: Int) -> Bool {
  bytes.size == before.size
    and every n in 0..bytes.size * 8 { start <= n < end or is_set(bytes, n) == is_set(before, n) }
}

// Returns the field that starts at bit `start`.
pub spec fn field_in(bytes: [u8], start: Int, width: Width) -> u64 {
  opaque

  decreases width
  claim every k in 0..64 {
    has_bit(result, k) == (k < width and is_set(bytes, start + k))
  }

  lower = if width == 1 { u64(0) } else { field_in(bytes, start, width - 1) }
  with_bit(lower, width - 1, is_set(bytes, start + width - 1))
}

spec fn with_bit(word: u64, k: Shift, is_one: Bool) -> u64 {
  claim every j in 0..64 {
    has_bit(result, j) == (has_bit(word, j) or (is_one and j == k))
  }

  word | (if is_one { u64(1) <<% k } else { 0 })
}

pub spec fn Run.field(self, number: Int) -> u64 {
  field_in(@bytes, @start + number * @width, @width)
}

pub inline fn read_field(bytes: [u8], start: Bits, width: Width) -> u64 {
  proved require start / 8 + 9 <= bytes.size
  claim never panics
  claim every k in 0..64 {
    has_bit(result, k) == (k < width and is_set(bytes, start + k))
  }

  claim result == field_in(bytes, start, width) by {
    same_bits_are_equal(result, field_in(bytes, start, width))
  }

  (at, shift) = (start >> 3, start & 7)
  word = word_at(bytes, at)

  // The compiler moves the first test out of a caller's loop, which it can't do with the second.
  if width <= 57 { return narrow_field(word, shift, width) }
  if shift <= 64 - width { return wide_field(word, shift, width) }
  spilling_field(word, bytes[at + 8], shift, width)
}

// Stores the lowest `width` bits of `value`. This keeps to aligned words, since a load that
// overlaps only part of the last store has to wait for it, which would slow a loop that writes in
// order.
pub inline fn write_field(edit bytes: [u8], start: Bits, width: Width, value: u64) {
  require 8 * (start >> 6) + 16 <= bytes.size  // A string's padding sees to this.
  claim every n in 0..bytes.size * 8 {
    is_set(bytes, n)
      == if start <= n < start + width { has_bit(value, n - start) } else { is_set(old bytes, n) }
  }

  (at, shift) = (8 * (start >> 6), start & 63)
  store_word(edit bytes, at, with_field(word_at(bytes, at), shift, width, value))
  if shift > 64 - width {
    store_word(edit bytes, at + 8, with_spill(word_at(bytes, at + 8), shift, width, value))
  }
}

pub inline fn word_at(bytes: [u8], at: Int) -> u64 {
  require 0 <= at, at + 8 <= bytes.size
  claim every k in 0..64 { has_bit(result, k) == is_set(bytes, 8 * at + k) }

  bytes.load_le64(at)
}

pub inline fn store_word(edit bytes: [u8], at: Int, word: u64) {
  require 0 <= at, at + 8 <= bytes.size
  claim every n in 0..bytes.size * 8 {
    is_set(bytes, n)
      == if 8 * at <= n < 8 * at + 64 { has_bit(word, n - 8 * at) } else { is_set(old bytes, n) }
  }

  bytes.store_le64(at, word)
}

// Masking this way takes one instruction, but it can't be written for 64 bits.
inline fn narrow_field(word: u64, shift: BitInByte, width: Width) -> u64 {
  require width <= 57
  claim every k in 0..64 {
    has_bit(result, k) == (k < width and has_bit(word, shift + k))
  }

  (word >> shift) & ((u64(1) << width) - 1)
}

inline fn wide_field(word: u64, shift: BitInByte, width: Width) -> u64 {
  claim every k in 0..64 {
    has_bit(result, k) == (k < width and has_bit(word, shift + k))
  }

  (word >> shift) & low_mask(width)
}

// `ninth` is the byte after the word.
inline fn spilling_field(word: u64, ninth: u8, shift: BitInByte, width: Width) -> u64 {
  claim every k in 0..64 {
    has_bit(result, k)
      == (k < width and (has_bit(word, shift + k) or has_bit(ninth, shift + k - 64)))
  }

  ((word >> shift) | ((u64(ninth) << 1) <<% (63 - shift))) & low_mask(width)
}

// Returns the word in which a field starts, with a new value for that field.
inline fn with_field(word: u64, shift: Shift, width: Width, value: u64) -> u64 {
  claim every k in 0..64 {
    has_bit(result, k)
      == if shift <= k < shift + width { has_bit(value, k - shift) } else { has_bit(word, k) }
  }

  blend(word, value <<% shift, low_mask(width) <<% shift)
}

// Returns the word after that one, for a field that runs into it.
inline fn with_spill(word: u64, shift: Shift, width: Width, value: u64) -> u64 {
  require shift > 0
  claim every k in 0..64 {
    has_bit(result, k)
      == if 64 + k < shift + width { has_bit(value, 64 + k - shift) } else { has_bit(word, k) }
  }

  blend(word, value >> (64 - shift), low_mask(width) >> (64 - shift))
}

// Returns `word`, but with the bits that `mask` selects taken from `other`.
pub inline fn blend(word: u64, other: u64, mask: u64) -> u64 { (word & ~mask) | (other & mask) }

// Returns a byte with the bits of `low` that are below `cut`, and the rest of `high`.
pub inline fn spliced(low: u8, high: u8, cut: Int) -> u8 {
  require 0 <= cut <= 8
  claim every k in 0..8 {
    has_bit(result, k) == has_bit(if k < cut { low } else { high }, k)
  }

  u8.wrap(blend(low, high, u64(0xff) << cut))
}

pub proof fn same_bits_are_equal(a: u64, b: u64) {
  claim if every k in 0..64 { has_bit(a, k) == has_bit(b, k) } { a == b }
}

pub proof fn low_bits_are_masked(field: u64, word: u64, width: Width) {
  require every k in 0..64 { has_bit(field, k) == (k < width and has_bit(word, k)) }
  claim field == word & low_mask(width)
}

pub proof fn same_fields(a: [u8], a_start: Int, b: [u8], b_start: Int, width: Width) {
  require every k in 0..width { is_set(a, a_start + k) == is_set(b, b_start + k) }
  claim field_in(a, a_start, width) == field_in(b, b_start, width)
}

pub proof fn bits_of_slice(bytes: [u8], low: Int, high: Int) {
  require 0 <= low <= high <= bytes.size
  claim every n in 8 * low..8 * high { is_set(bytes, n) == is_set(bytes[low..high], n - 8 * low) }
}

pub proof fn same_strings(a: [u8], b: [u8]) {
  require a.size == b.size, every n in 0..a.size * 8 { is_set(a, n) == is_set(b, n) }
  claim a == b

  prove every at in 0..a.size { a[at] == b[at] } by {
    prove every k in 0..8 { has_bit(a[at], k) == has_bit(b[at], k) }
  }
}
