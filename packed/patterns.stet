// A pattern is an endless string of bits that repeats one field. Its period is at most 64, so any
// one word of it holds a whole period, and two shifts turn that word into any other. Filling and
// searching use this to handle whole words, without caring where the elements begin and end.

import ./fields { Bits, Shift, Width, low_mask, set_word, split_at_words, write_field }
import ./rows { Row, row_size }

// For each period from 1 to 64, the first word of the pattern that repeats the number 1.
const repeated_ones: List<u64> = List.filled_by(64, index => spaced_ones(index + 1))

fn spaced_ones(period: Width) -> u64 {
  var word = u64(0)
  for bit in 0..64 by period { word |= u64(1) << bit }
  word
}

// Returns the first word of the pattern that repeats the lowest `period` bits of `field`.
pub inline fn repeat(field: u64, period: Width) -> u64 {
  (field & low_mask(period)) *% repeated_ones[period - 1]
}

// Moves a fixed distance along any pattern of one period.
pub type Stride { right: Shift, left: Shift }

// `bits` is negative for a move toward the start.
pub inline fn Stride.new(bits: Int, period: Width) -> Stride {
  phase = bits.floor_mod(period)
  Stride { right: phase, left: if phase == 0 { 0 } else { period - phase } }
}

// The bits that the right shift leaves empty are copied from one period earlier. Where the two
// halves overlap, they agree.
pub inline fn Stride.advance(self, word: u64) -> u64 { (word >> @right) | (word <<% @left) }

// Returns the 64 bits that begin at bit `start` of the pattern whose first word is `pattern`.
pub inline fn word_at(pattern: u64, period: Width, start: Bits) -> u64 {
  Stride(start, period).advance(pattern)
}

// Returns the row that begins at bit `start`.
pub inline fn row_at(pattern: u64, period: Width, start: Bits) -> Row {
  next_word = Stride(64, period)
  var row = [word_at(pattern, period, start); row_size]
  for k in 1..row_size { row[k] = next_word.advance(row[k - 1]) }
  row
}

// Sets `count` bits from `start` on to the same bits of a pattern.
pub fn fill(edit bytes: [u8], start: Bits, count: Bits, pattern: u64, period: Width) {
  parts = split_at_words(start, count)
  if parts.head_bits > 0 {
    write_field(edit bytes, start, parts.head_bits, word_at(pattern, period, start))
  }

  if parts.word_count > 0 {
    first = word_at(pattern, period, parts.first_word * 64)
    fill_words(
      edit bytes[8 * parts.first_word..8 * (parts.first_word + parts.word_count)],
      first,
      period,
    )
  }

  if parts.tail_bits > 0 {
    tail = start + count - parts.tail_bits
    write_field(edit bytes, tail, parts.tail_bits, word_at(pattern, period, tail))
  }
}

simd fn fill_words(edit bytes: [u8], pattern: u64, period: Width) {
  next_row = Stride(64 * row_size, period)
  var row = row_at(pattern, period, 0), at: Size = 0
  while at + row_size <= bytes.size / 8 {
    for k in 0..row_size { set_word(edit bytes, at + k, row[k]) }
    for k in 0..row_size { row[k] = next_row.advance(row[k]) }
    at += row_size
  }

  rest = row
  for k in 0..bytes.size / 8 - at { set_word(edit bytes, at + k, rest[k]) }
}
