// Converts between a run of fields and an ordinary list of values, a row at a time.

import ./elements { Element, decode, is_in_range }
import ./fields { Bits, Run, Width, is_same_outside, low_mask }
import ./rows { ByteWidth, Reader, Row, row_bytes, row_of, row_size, write_rows }

// Says whether every value fits the width.
pub simd fn all_fit<T: Element>(values: [T], width: Width) -> Bool {
  claim result == every value in values { is_in_range(value, width) }
  claim never panics

  var excess = [u64(0); row_size], done: Size = 0
  while done <= values.size - row_size {
    invariant done <= values.size
    invariant (every k in 0..row_size { excess[k] == 0 })
      == every i in 0..done { is_in_range(values[i], width) }

    excess = with_values(excess, values, done, width)
    done += row_size
  }

  excess = with_values(excess, values, done, width)
  is_zero(excess)
}

// Adds the excess of up to eight values, from `first` on.
inline fn with_values<T: Element>(excess: Row, values: [T], first: Size, width: Width) -> Row {
  claim (every k in 0..row_size { result[k] == 0 })
    == ((every k in 0..row_size { excess[k] == 0 })
      and every i in first..min(first + row_size, values.size) { is_in_range(values[i], width) })

  words = words_from(values, first)

  with_excess<T>(excess, words, width)
}

inline fn with_excess<T: Element>(excess: Row, words: Row, width: Width) -> Row {
  claim every k in 0..row_size {
    (result[k] == 0) == (excess[k] == 0 and is_in_range(T.from_word(words[k]), width))
  }

  row_of(k => excess[k] | elements.excess(T.from_word(words[k]), width))
}

inline fn is_zero(row: Row) -> Bool {
  claim result == every k in 0..row_size { row[k] == 0 }

  var any = u64(0)
  for k in 0..row_size { any |= row[k] }
  any == 0
}

// Fills `values` from a run's first fields.
pub simd fn unpack<T: Element>(run: Run, edit values: [T]) {
  require values.size <= run.size
  proved require run.is_padded()
  claim never panics

  (bytes, start, width) = (run.bytes, run.start, run.width)
  ahead = run.start_prefetching()
  reader = Reader(start, width)
  mask = if T.is_signed { u64.max_value() } else { low_mask(width) }
  var at: Size = start >> 3, done: Size = 0
  while done <= values.size - row_size {
    invariant done <= values.size and 8 * at == start / 8 * 8 + done * width

    bytes.prefetch(at + ahead)
    row = reader.read(bytes, at)
    for k in 0..row_size { values[done + k] = decode<T>(row[k] & mask, width) }
    (at, done) = (at + width, done + row_size)
  }

  row = reader.read(bytes, at)
  var last = [T.from_word(0); row_size]
  for k in 0..row_size { last[k] = decode<T>(row[k] & mask, width) }
  values[done..].copy_from(last[..values.size - done])
}

// Overwrites the fields that begin at bit `start`. Every value has to fit.
pub fn pack<T: Element>(values: [T], edit bytes: [u8], start: Bits, width: Width) {
  proved require start + values.size * width <= 8 * bytes.size
  claim never panics
  claim is_same_outside(bytes, old bytes, start, start + values.size * width)

  if width >= 8 {
    pack_wide(values, edit bytes, start, width)
  } else {
    pack_narrow(values, edit bytes, start, width)
  }
}

simd fn pack_wide<T: Element>(values: [T], edit bytes: [u8], start: Bits, width: ByteWidth) {
  proved require start + values.size * width <= 8 * bytes.size
  claim never panics
  claim is_same_outside(bytes, old bytes, start, start + values.size * width)

  mask = low_mask(width)
  write_rows(edit bytes, start, values.size * width, width, number => {
    words = words_from(values, number * row_size)
    if T.is_signed { row_of(k => words[k] & mask) } else { words }
  })
}

// Joins each eight values into one field.
simd fn pack_narrow<T: Element>(values: [T], edit bytes: [u8], start: Bits, width: Width) {
  require width < 8
  proved require start + values.size * width <= 8 * bytes.size
  claim never panics
  claim is_same_outside(bytes, old bytes, start, start + values.size * width)

  write_rows(edit bytes, start, values.size * width, 8 * width, number => {
    first = number * row_bytes
    var low_bytes = [u8(0); row_bytes]
    if first <= values.size - row_bytes {
      for k in 0..row_bytes { low_bytes[k] = u8.wrap(values[first + k].to_word()) }
    } else {
      var rest = [u8(0); row_bytes]
      for k in 0..values.size - first { rest[k] = u8.wrap(values[first + k].to_word()) }
      low_bytes = copy rest
    }

    words = rows.load_row(low_bytes, 0)
    row_of(k => close_gaps(words[k], width))
  })
}

// Lays the lowest `width` bits of a word's bytes end to end, by joining pairs three times.
inline fn close_gaps(word: u64, width: Width) -> u64 {
  require width < 8
  claim never panics

  ones = low_mask(width) *% 0x0001_0001_0001_0001
  twos = (word & ones) | ((word >> (8 - width)) & (ones <<% width))
  halves = u64(0x0000_ffff_0000_ffff)
  fours = (twos & halves) | ((twos & ~halves) >> (16 - 2 * width))
  (fours & 0xffff_ffff) | ((fours >> 32) <<% (4 * width))
}

// Returns the eight values from `first` on, with zeros in place of any past the end.
inline fn words_from<T: Element>(values: [T], first: Int) -> Row {
  require first >= 0
  claim every k in 0..row_size {
    result[k]
      == if first + k < values.size {
        values[first + k].to_word()
      } else {
        T.from_word(0).to_word()
      }
  }

  claim never panics

  if first <= values.size - row_size { return row_of(k => values[first + k].to_word()) }
  rest = values[min(first, values.size)..]
  var last = [T.from_word(0); row_size]
  last[..rest.size].copy_from(rest)
  row_of(k => last[k].to_word())
}
