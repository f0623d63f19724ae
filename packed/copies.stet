// Copies runs of bits between any two positions. The destination's first and last bytes are merged
// with what they held, and the bytes between them are shifted into place a row at a time.

import ./fields { Bits, Run, blend }
import ./rows { Row, load_row, row_bytes, row_of, store_first, store_row }

// Copies `count` bits within one string. The two runs may overlap.
pub simd fn move_bits(edit bytes: [u8], from: Bits, to: Bits, count: Bits) {
  if from == to or count == 0 { return }

  // The ends are read first and written last, so only the order of the rows matters. Those go in
  // the direction that reads each one before it's overwritten.
  move = Move(from, to, count)
  ends = move.ends(bytes, bytes)
  if to < from {
    for done in 0..move.rows_size by row_bytes {
      store_row(edit bytes, move.to + done, move.row(bytes, done))
    }

    move.store_rest(edit bytes, move.row(bytes, move.rows_size))
  } else {
    move.store_rest(edit bytes, move.row(bytes, move.rows_size))
    var left = move.rows_size
    while left >= row_bytes {
      left -= row_bytes
      store_row(edit bytes, move.to + left, move.row(bytes, left))
    }
  }

  move.store_ends(edit bytes, ends)
}

// Copies a run to bit `to` of another string, and touches no byte outside its new place.
pub simd fn copy_bits(run: Run, edit bytes: [u8], to: Bits) {
  if run.size == 0 { return }

  ahead = run.start_prefetching()
  move = Move(run.start, to, run.bits())
  ends = move.ends(run.bytes, bytes)
  for done in 0..move.rows_size by row_bytes {
    run.bytes.prefetch(move.from + done + ahead)
    store_row(edit bytes, move.to + done, move.row(run.bytes, done))
  }

  move.store_rest(edit bytes, move.row(run.bytes, move.rows_size))
  move.store_ends(edit bytes, ends)
}

type BitInByte = Int where 0 <= it < 8

// A copy of at least one bit. The bytes between its ends start at byte `to`, and come from bit
// `shift` of byte `from` on. They make whole rows for `rows_size` bytes, and `rest_size` are left.
data Move {
  source_start: Bits,
  start: Bits,
  last: Bits,
  from: Int,
  shift: BitInByte,
  to: Int,
  rows_size: Int,
  rest_size: Int where 0 <= it < row_bytes,
}

inline fn Move.new(from: Bits, to: Bits, count: Bits) -> Move {
  last = to + count - 1
  middle = from + 8 - (to & 7)
  size = max((last >> 3) - (to >> 3) - 1, 0)
  Move {
    source_start: from,
    start: to,
    last,
    from: middle >> 3,
    shift: middle & 7,
    to: (to >> 3) + 1,
    rows_size: size & -row_bytes,
    rest_size: size & (row_bytes - 1),
  }
}

// Returns the row that goes `done` bytes into the middle. The two loads agree where they overlap.
inline fn Move.row(self, source: [u8], done: Int) -> Row {
  (low, high) = (load_row(source, @from + done), load_row(source, @from + done + 1))
  row_of(k => (low[k] >> @shift) | (high[k] <<% (8 - @shift)))
}

inline fn Move.store_rest(self, edit bytes: [u8], row: Row) {
  store_first(edit bytes[@to + @rows_size..@to + @rows_size + @rest_size], row)
}

// What the destination's first and last bytes become.
data Ends { first: u8, last: u8 }

inline fn Move.ends(self, source: [u8], bytes: [u8]) -> Ends {
  head = bits_at(source, @source_start) <<% (@start & 7)
  first = blend(bytes[@start >> 3], head, u64(0xff) << (@start & 7))
  tail = if @last >> 3 == @start >> 3 {
    first
  } else {
    bits_at(source, @source_start + (@last & -8) - @start)
  }

  last = blend(tail, bytes[@last >> 3], u64(0xfe) << (@last & 7))
  Ends { first: u8.wrap(first), last: u8.wrap(last) }
}

// If both ends are in one byte, `last` has all of it.
inline fn Move.store_ends(self, edit bytes: [u8], ends: Ends) {
  bytes[@start >> 3] = ends.first
  bytes[@last >> 3] = ends.last
}

// Returns at least the 8 bits from `start` on.
inline fn bits_at(bytes: [u8], start: Int) -> u64 { bytes.load_le16(start >> 3) >> (start & 7) }
