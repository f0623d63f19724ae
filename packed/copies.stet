// Copies runs of bits between any two positions. The destination's whole words are each made from
// two neighboring words of the source, and only its ragged ends are written as fields.

import ./fields {
  Bits, Parts, Row, Shift, funnel, read_field, row_size, split_at_words, write_field,
}

// Copies `count` bits within one string. The two runs may overlap.
pub fn move_bits(edit words: [u64], from: Bits, to: Bits, count: Bits) {
  if from == to or count == 0 { return }

  // The ends are read first and written last, so only the order of the whole words matters.
  parts = split_at_words(to, count)
  ends = read_ends(words, from, count, parts)
  if parts.word_count > 0 {
    source = (from + parts.head_bits) >> 6
    shift = (from + parts.head_bits) & 63
    if shift == 0 {
      words.copy_items(source, parts.first_word, parts.word_count)
    } else if to < from {
      shift_down(edit words, source, parts.first_word, parts.word_count, shift)
    } else {
      shift_up(edit words, source, parts.first_word, parts.word_count, shift)
    }
  }

  write_ends(edit words, to, count, parts, ends)
}

// Copies `count` bits from one string to another.
pub fn copy_bits(source: [u64], from: Bits, edit words: [u64], to: Bits, count: Bits) {
  parts = split_at_words(to, count)
  if parts.word_count > 0 {
    first = from + parts.head_bits
    copy_words(
      source[first >> 6..],
      first & 63,
      edit words[parts.first_word..parts.first_word + parts.word_count],
    )
  }

  write_ends(edit words, to, count, parts, read_ends(source, from, count, parts))
}

// Fills `words` with the bits of `source` from bit `shift` on.
simd fn copy_words(source: [u64], shift: Shift, edit words: [u64]) {
  require words.size < source.size

  for i in 0..words.size { words[i] = funnel(source[i], source[i + 1], shift) }
}

// What goes in the parts of a word before and after the destination's whole words.
data Ends { head: u64, tail: u64 }

inline fn read_ends(words: [u64], from: Bits, count: Bits, parts: Parts) -> Ends {
  tail = from + count - parts.tail_bits
  Ends {
    head: if parts.head_bits > 0 { read_field(words, from, parts.head_bits) } else { 0 },
    tail: if parts.tail_bits > 0 { read_field(words, tail, parts.tail_bits) } else { 0 },
  }
}

inline fn write_ends(edit words: [u64], to: Bits, count: Bits, parts: Parts, ends: Ends) {
  tail = to + count - parts.tail_bits
  if parts.head_bits > 0 { write_field(edit words, to, parts.head_bits, ends.head) }
  if parts.tail_bits > 0 { write_field(edit words, tail, parts.tail_bits, ends.tail) }
}

// Goes from first to last, so that each word is read before it's overwritten.
simd fn shift_down(edit words: [u64], from: Size, to: Size, count: Size, shift: Shift) {
  require to <= from, from + count < words.size, shift > 0

  var done: Size = 0
  while done + row_size <= count {
    row = shifted_row(words, from + done, shift)
    for k in 0..row_size { words[to + done + k] = row[k] }
    done += row_size
  }

  for i in done..count {
    words[to + i] = funnel(words[from + i], words[from + i + 1], shift)
  }
}

// Goes from last to first, for the same reason.
simd fn shift_up(edit words: [u64], from: Size, to: Size, count: Size, shift: Shift) {
  require from < to, to + count <= words.size, shift > 0

  var left = count
  while left >= row_size {
    left -= row_size
    row = shifted_row(words, from + left, shift)
    for k in 0..row_size { words[to + left + k] = row[k] }
  }

  for i in reverse 0..left {
    words[to + i] = funnel(words[from + i], words[from + i + 1], shift)
  }
}

inline fn shifted_row(words: [u64], at: Size, shift: Shift) -> Row {
  require at + row_size < words.size, shift > 0

  var row = [u64(0); row_size]
  for k in 0..row_size {
    row[k] = (words[at + k] >> shift) | (words[at + k + 1] <<% (64 - shift))
  }

  row
}
