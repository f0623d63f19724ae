// Searches a run of fields without unpacking them. A word is tested against the matching word of a
// pattern, which marks a bit in each field that passes, however the fields lie across the words.
//
// A scan takes the words at the ends of its run one at a time, and those between them in rows.

import ./fields { Bits, Width, funnel, low_mask, word_of }
import ./rows { Row, row_size }
import ./patterns { Stride, repeat, row_at }

// The fields in bits start..end. Both are multiples of the width.
pub data Run { start: Bits, end: Bits, width: Width }

// Returns the number of the first field that equals `field`, counting from the start of `words`.
pub simd fn find_first(bytes: [u8], run: Run, field: u64) -> Size? {
  bit = try first_mark(bytes, run, Probe(field, run.width), mark_equal)
  bit / run.width
}

pub simd fn find_last(bytes: [u8], run: Run, field: u64) -> Size? {
  probe = Probe(field, run.width)
  first_row = min(run.start / 64 + 1, run.end / 64)
  var at = max(run.end / 64 - row_size, first_row)

  // The nearest words are tried singly, which finds a close match before any row is set up.
  if last_in_words(bytes, max(at * 64, run.start), run.end, probe) is some(bit) {
    return bit / run.width
  }

  if at - row_size >= first_row {
    back = Stride(-64 * row_size, run.width)
    var row = probe.row_at(at - row_size)
    while at - row_size >= first_row and not row.has_mark(bytes, at - row_size, mark_equal) {
      row.advance(back)
      at -= row_size
    }
  }

  bit = try last_in_words(bytes, run.start, at * 64, probe)
  bit / run.width
}

pub simd fn count_equal(bytes: [u8], run: Run, field: u64) -> Size {
  probe = Probe(field, run.width)
  first_row = run.start / 64 + 1
  if first_row + row_size > run.end / 64 { return count_in_words(bytes, run.start, run.end, probe) }

  forward = Stride(64 * row_size, run.width)
  var row = probe.row_at(first_row), at = first_row, total = 0
  while at + row_size <= run.end / 64 {
    marks = row.marks(bytes, at, mark_equal)
    for k in 0..row_size { total += marks[k].count_ones() }
    row.advance(forward)
    at += row_size
  }

  count_in_words(bytes, run.start, first_row * 64, probe)
    + total
    + count_in_words(bytes, at * 64, run.end, probe)
}

// Returns the number of the first field whose value needs more than `narrow` bits.
pub simd fn find_too_wide(bytes: [u8], run: Run, narrow: Width, is_signed: Bool) -> Size? {
  probe = Probe(~low_mask(narrow), run.width)
  found = if is_signed {
    first_mark(bytes, run, probe, mark_sign_changes)
  } else {
    first_mark(bytes, run, probe, mark_set_bits)
  }

  (try found) / run.width
}

// What one word is tested against: its part of a pattern, and the top bit of each field in it.
data Probe { pattern: u64, tops: u64, width: Width }

// Returns the probe for word 0.
inline fn Probe.new(field: u64, width: Width) -> Probe {
  Probe { pattern: repeat(field, width), tops: repeat(u64(1) << (width - 1), width), width }
}

inline fn Probe.advanced(self, stride: Stride) -> Probe {
  Probe { ..self, pattern: stride.advance(@pattern), tops: stride.advance(@tops) }
}

// Marks the top bit of each field that ends in `word` and equals the pattern's.
inline fn mark_equal(previous: u64, word: u64, probe: Probe) -> u64 {
  // The first field may have begun in the previous word. That word's last `width` bits line up with
  // the pattern's first ones, and those above the first top bit belong to this field.
  period = low_mask(probe.width)
  earlier_difference = ((previous >> (64 - probe.width)) ^ probe.pattern) & period
  carry = u64((earlier_difference >> 1) >= (probe.tops & period))

  // Adding ones to a field's lower bits carries into its top bit if any of them differs.
  difference = word ^ probe.pattern
  lows = ~probe.tops
  ~(((difference & lows) +% lows +% carry) | difference) & probe.tops
}

// In these two, the pattern has the bits that narrowing would drop. An unsigned value fits if
// they're all 0, and a signed one if each of them repeats the bit below it.

inline fn mark_set_bits(_previous: u64, word: u64, probe: Probe) -> u64 { word & probe.pattern }

inline fn mark_sign_changes(previous: u64, word: u64, probe: Probe) -> u64 {
  (word ^ funnel(previous, word, 63)) & probe.pattern
}

// The probes for a row of words.
data ProbeRow { patterns: Row, tops: Row, width: Width }

inline fn Probe.row_at(self, at: Size) -> ProbeRow {
  ProbeRow {
    patterns: row_at(@pattern, @width, at * 64),
    tops: row_at(@tops, @width, at * 64),
    width: @width,
  }
}

inline fn ProbeRow.advance(edit self, stride: Stride) {
  for k in 0..row_size {
    @patterns[k] = stride.advance(@patterns[k])
    @tops[k] = stride.advance(@tops[k])
  }
}

inline fn ProbeRow.marks(self, bytes: [u8], at: Size, mark: fn(u64, u64, Probe) -> u64) -> Row {
  require at > 0, at + row_size <= bytes.size / 8

  var marks = [u64(0); row_size]
  for k in 0..row_size {
    probe = Probe { pattern: @patterns[k], tops: @tops[k], width: @width }
    marks[k] = mark(word_of(bytes, at + k - 1), word_of(bytes, at + k), probe)
  }

  marks
}

inline fn ProbeRow.has_mark(self, bytes: [u8], at: Size, mark: fn(u64, u64, Probe) -> u64) -> Bool {
  marks = @marks(bytes, at, mark)
  var marked_words = u8(0)
  for k in 0..row_size {
    marked_words |= if marks[k] != 0 { u8(1) << k } else { 0 }
  }

  marked_words != 0
}

// Returns the position of the run's first marked bit.
inline fn first_mark(
  bytes: [u8],
  run: Run,
  probe: Probe,
  mark: fn(u64, u64, Probe) -> u64,
) -> Bits? {
  // The nearest words are tried singly, which finds a close match before any row is set up.
  var at = run.start / 64 + row_size
  if first_in_words(bytes, run.start, min(at * 64, run.end), probe, mark) is some(bit) {
    return bit
  }

  if at + row_size <= run.end / 64 {
    forward = Stride(64 * row_size, run.width)
    var row = probe.row_at(at)
    while at + row_size <= run.end / 64 and not row.has_mark(bytes, at, mark) {
      row.advance(forward)
      at += row_size
    }
  }

  first_in_words(bytes, at * 64, run.end, probe, mark)
}

// These three scan bits start..end a word at a time. They're given the probe for word 0.

inline fn first_in_words(
  bytes: [u8],
  start: Bits,
  end: Bits,
  origin: Probe,
  mark: fn(u64, u64, Probe) -> u64,
) -> Bits? {
  if start >= end { return none }
  forward = Stride(64, origin.width)
  var probe = origin.advanced(Stride(start / 64 * 64, origin.width))
  for at in start / 64..(end + 63) / 64 {
    marks = mark(word_before(bytes, at), word_of(bytes, at), probe) & mask_of(start, end, at)
    if marks != 0 { return at * 64 + marks.trailing_zeros() }
    probe = probe.advanced(forward)
  }

  none
}

inline fn last_in_words(bytes: [u8], start: Bits, end: Bits, origin: Probe) -> Bits? {
  if start >= end { return none }
  back = Stride(-64, origin.width)
  var probe = origin.advanced(Stride((end - 1) / 64 * 64, origin.width))
  for at in reverse start / 64..(end + 63) / 64 {
    marks = mark_equal(word_before(bytes, at), word_of(bytes, at), probe) & mask_of(start, end, at)
    if marks != 0 { return at * 64 + 63 - marks.leading_zeros() }
    probe = probe.advanced(back)
  }

  none
}

inline fn count_in_words(bytes: [u8], start: Bits, end: Bits, origin: Probe) -> Size {
  if start >= end { return 0 }
  forward = Stride(64, origin.width)
  var probe = origin.advanced(Stride(start / 64 * 64, origin.width)), total = 0
  for at in start / 64..(end + 63) / 64 {
    marks = mark_equal(word_before(bytes, at), word_of(bytes, at), probe) & mask_of(start, end, at)
    total += marks.count_ones()
    probe = probe.advanced(forward)
  }

  total
}

// No field begins before word 0, so any value will do there.
inline fn word_before(bytes: [u8], at: Size) -> u64 {
  if at == 0 { 0 } else { word_of(bytes, at - 1) }
}

// Returns the bits of word `at` that are in start..end. It has to have at least one.
inline fn mask_of(start: Bits, end: Bits, at: Size) -> u64 {
  (u64.max_value() <<% max(start - at * 64, 0)) & low_mask(min(end - at * 64, 64))
}
