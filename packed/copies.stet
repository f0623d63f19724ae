// Copies runs of bits between any two positions. The destination's whole words are each made from
// two neighboring words of the source, and only its ragged ends are written as fields.

import ./fields {
  Bits, Parts, Shift, funnel, read_field, set_word, split_at_words, word_of, write_field,
}
import ./rows { Row, row_size }

// Copies `count` bits within one string. The two runs may overlap.
pub fn move_bits(edit bytes: [u8], from: Bits, to: Bits, count: Bits) {
  if from == to or count == 0 { return }

  // The ends are read first and written last, so only the order of the whole words matters.
  parts = split_at_words(to, count)
  ends = read_ends(bytes, from, count, parts)
  if parts.word_count > 0 {
    source = (from + parts.head_bits) >> 6
    shift = (from + parts.head_bits) & 63
    if shift == 0 {
      bytes.copy_items(8 * source, 8 * parts.first_word, 8 * parts.word_count)
    } else if to < from {
      shift_down(edit bytes, source, parts.first_word, parts.word_count, shift)
    } else {
      shift_up(edit bytes, source, parts.first_word, parts.word_count, shift)
    }
  }

  write_ends(edit bytes, to, count, parts, ends)
}

// Copies `count` bits from one string to another.
pub fn copy_bits(source: [u8], from: Bits, edit bytes: [u8], to: Bits, count: Bits) {
  parts = split_at_words(to, count)
  if parts.word_count > 0 {
    first = from + parts.head_bits
    copy_words(
      source[8 * (first >> 6)..],
      first & 63,
      edit bytes[8 * parts.first_word..8 * (parts.first_word + parts.word_count)],
    )
  }

  write_ends(edit bytes, to, count, parts, read_ends(source, from, count, parts))
}

// Fills `bytes` with the bits of `source` from bit `shift` on.
simd fn copy_words(source: [u8], shift: Shift, edit bytes: [u8]) {
  require bytes.size + 8 <= source.size

  for i in 0..bytes.size / 8 {
    set_word(edit bytes, i, funnel(word_of(source, i), word_of(source, i + 1), shift))
  }
}

// What goes in the parts of a word before and after the destination's whole words.
data Ends { head: u64, tail: u64 }

inline fn read_ends(bytes: [u8], from: Bits, count: Bits, parts: Parts) -> Ends {
  tail = from + count - parts.tail_bits
  Ends {
    head: if parts.head_bits > 0 { read_field(bytes, from, parts.head_bits) } else { 0 },
    tail: if parts.tail_bits > 0 { read_field(bytes, tail, parts.tail_bits) } else { 0 },
  }
}

inline fn write_ends(edit bytes: [u8], to: Bits, count: Bits, parts: Parts, ends: Ends) {
  tail = to + count - parts.tail_bits
  if parts.head_bits > 0 { write_field(edit bytes, to, parts.head_bits, ends.head) }
  if parts.tail_bits > 0 { write_field(edit bytes, tail, parts.tail_bits, ends.tail) }
}

// Goes from first to last, so that each word is read before it's overwritten.
simd fn shift_down(edit bytes: [u8], from: Size, to: Size, count: Size, shift: Shift) {
  require to <= from, from + count < bytes.size / 8, shift > 0

  var done: Size = 0
  while done + row_size <= count {
    row = shifted_row(bytes, from + done, shift)
    for k in 0..row_size { set_word(edit bytes, to + done + k, row[k]) }
    done += row_size
  }

  for i in done..count {
    set_word(
      edit bytes,
      to + i,
      funnel(word_of(bytes, from + i), word_of(bytes, from + i + 1), shift),
    )
  }
}

// Goes from last to first, for the same reason.
simd fn shift_up(edit bytes: [u8], from: Size, to: Size, count: Size, shift: Shift) {
  require from < to, to + count <= bytes.size / 8, shift > 0

  var left = count
  while left >= row_size {
    left -= row_size
    row = shifted_row(bytes, from + left, shift)
    for k in 0..row_size { set_word(edit bytes, to + left + k, row[k]) }
  }

  for i in reverse 0..left {
    set_word(
      edit bytes,
      to + i,
      funnel(word_of(bytes, from + i), word_of(bytes, from + i + 1), shift),
    )
  }
}

inline fn shifted_row(bytes: [u8], at: Size, shift: Shift) -> Row {
  require at + row_size < bytes.size / 8, shift > 0

  var row = [u64(0); row_size]
  for k in 0..row_size {
    row[k] = (word_of(bytes, at + k) >> shift) | (word_of(bytes, at + k + 1) <<% (64 - shift))
  }

  row
}
