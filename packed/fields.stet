// Reads and writes one field in a string of bits. Bit n of the string is bit n % 64 of word n / 64,
// and a field keeps its lowest bit first.
//
// Every module in this folder expects a spare word after the last one that's in use. With it, a
// field can always be treated as part of two words, with no branch on whether it straddles them.

pub type Width = Int where 1 <= it <= 64

// A position in a string of bits, or a number of them.
pub type Bits = Int where 0 <= it <= 1 << 62

// A position in a word.
pub type Shift = Int where 0 <= it < 64

// The hot loops work on this many words at a time, which the compiler keeps in vector registers.
pub const row_size = 8

pub type Row = [u64; row_size]

// Returns how many words a string of bits takes, including the spare one.
pub inline fn words_for(bits: Bits) -> Int { ((bits + 63) >> 6) + 1 }

// Returns a word whose lowest `width` bits are set.
pub inline fn low_mask(width: Width) -> u64 { u64.max_value() >> (64 - width) }

// Returns the 64 bits that begin at bit `shift` of `low`, and carry on into `high`.
pub inline fn funnel(low: u64, high: u64, shift: Shift) -> u64 {
  (low >> shift) | ((high <<% 1) <<% (63 - shift))
}

// Says whether bit `n` of a string is set.
pub spec fn is_set(words: [u64], n: Int) -> Bool {
  0 <= n < words.size * 64 and has_bit(words[n / 64], n % 64)
}

pub inline fn read_field(words: [u64], start: Bits, width: Width) -> u64 {
  claim every k in 0..64 {
    has_bit(result, k) == (k < width and is_set(words, start + k))
  }

  at = start >> 6
  field_in(words[at], words[at + 1], start & 63, width)
}

// Stores the lowest `width` bits of `value`.
pub inline fn write_field(edit words: [u64], start: Bits, width: Width, value: u64) {
  claim every n in 0..words.size * 64 {
    is_set(words, n)
      == if start <= n < start + width { has_bit(value, n - start) } else { is_set(old words, n) }
  }

  at = start >> 6
  words[at] = with_field(words[at], start & 63, width, value)
  words[at + 1] = with_spill(words[at + 1], start & 63, width, value)
}

inline fn field_in(low: u64, high: u64, shift: Shift, width: Width) -> u64 {
  claim every k in 0..64 {
    has_bit(result, k) == (k < width and (has_bit(low, shift + k) or has_bit(high, shift + k - 64)))
  }

  funnel(low, high, shift) & low_mask(width)
}

// Returns the word in which a field starts, with a new value for that field.
inline fn with_field(word: u64, shift: Shift, width: Width, value: u64) -> u64 {
  claim every k in 0..64 {
    has_bit(result, k)
      == if shift <= k < shift + width { has_bit(value, k - shift) } else { has_bit(word, k) }
  }

  (word & ~(low_mask(width) <<% shift)) | ((value & low_mask(width)) <<% shift)
}

// Returns the word after that one. It's unchanged unless the field straddles the two.
inline fn with_spill(word: u64, shift: Shift, width: Width, value: u64) -> u64 {
  claim every k in 0..64 {
    has_bit(result, k)
      == if 64 + k < shift + width { has_bit(value, 64 + k - shift) } else { has_bit(word, k) }
  }

  (word & ~spill(low_mask(width), shift)) | spill(value & low_mask(width), shift)
}

// Returns the bits that a left shift would push out of the word.
pub inline fn spill(word: u64, shift: Shift) -> u64 { (word >> 1) >> (63 - shift) }

// A run of bits, split into whole words and the parts of a word before and after them.
pub data Parts { head_bits: Shift, first_word: Size, word_count: Size, tail_bits: Shift }

pub inline fn split_at_words(start: Bits, count: Bits) -> Parts {
  head_bits = min(-start & 63, count)
  rest = count - head_bits
  Parts { head_bits, first_word: (start + 63) >> 6, word_count: rest >> 6, tail_bits: rest & 63 }
}

pub proof fn same_bits_are_equal(a: u64, b: u64) {
  claim if every k in 0..64 { has_bit(a, k) == has_bit(b, k) } { a == b }
}

pub proof fn elements_are_apart(a: Size, b: Size, width: Width) {
  claim a == b or a * width + width <= b * width or b * width + width <= a * width
}
