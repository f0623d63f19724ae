// Reads and writes one field in a string of bits. Bit n of the string is bit n % 64 of word n / 64,
// and a field keeps its lowest bit first.
//
// Every module in this folder expects a spare word after the last one that's in use. With it, a
// field can always be treated as part of two words, with no branch on whether it straddles them.

pub type Width = Int where 1 <= it <= 64

// A position in a string of bits, or a number of them.
pub type Bits = Int where 0 <= it <= 1 << 62

// A position in a word.
pub type Shift = Int where 0 <= it < 64

// The hot loops work on this many words at a time, which the compiler keeps in vector registers.
pub const row_size = 8

pub type Row = [u64; row_size]

// Returns how many words a string of bits takes, including the spare one.
pub inline fn words_for(bits: Bits) -> Int { ((bits + 63) >> 6) + 1 }

// Returns a word whose lowest `width` bits are set.
pub inline fn low_mask(width: Width) -> u64 { u64.max_value() >> (64 - width) }

// Returns the 64 bits that begin at bit `shift` of `low`, and carry on into `high`.
pub inline fn funnel(low: u64, high: u64, shift: Shift) -> u64 {
  (low >> shift) | ((high <<% 1) <<% (63 - shift))
}

pub inline fn read_field(words: [u64], start: Bits, width: Width) -> u64 {
  at = start >> 6
  funnel(words[at], words[at + 1], start & 63) & low_mask(width)
}

// Stores the lowest `width` bits of `value`.
pub inline fn write_field(edit words: [u64], start: Bits, width: Width, value: u64) {
  at = start >> 6
  shift = start & 63
  mask = low_mask(width)
  field = value & mask
  words[at] = (words[at] & ~(mask <<% shift)) | (field <<% shift)
  words[at + 1] = (words[at + 1] & ~spill(mask, shift)) | spill(field, shift)
}

// Returns the bits that a left shift would push out of the word.
pub inline fn spill(word: u64, shift: Shift) -> u64 { (word >> 1) >> (63 - shift) }

// A run of bits, split into whole words and the parts of a word before and after them.
pub data Parts { head_bits: Shift, first_word: Size, word_count: Size, tail_bits: Shift }

pub inline fn split_at_words(start: Bits, count: Bits) -> Parts {
  head_bits = min(-start & 63, count)
  rest = count - head_bits
  Parts { head_bits, first_word: (start + 63) >> 6, word_count: rest >> 6, tail_bits: rest & 63 }
}
