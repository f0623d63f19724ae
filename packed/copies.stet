// Copies runs of bits between any two positions. The destination's first and last bytes are merged
// with what they held, and the bytes between them are shifted into place a row at a time.

import ./fields { BitInByte, Bits, Run, blend, prefetch_if_short }
import ./rows { Row, load_row, row_bytes, row_of, store_first, store_row }

// Copies `count` bits within one string. The two runs may overlap. From `unpadded_bits` up, the
// string needs no padding.
pub simd fn move_bits(edit bytes: [u8], from: Bits, to: Bits, count: Bits) {
  if from == to or count == 0 { return }
  prefetch_if_short(bytes, from, count)
  prefetch_if_short(bytes, to, count)

  // The ends and the last row are read first and written last, so only the order of the other rows
  // matters. Those go in the direction that reads each one before it's overwritten.
  move = Move(from, to, count)
  (ends, last_row) = (move.ends(bytes, bytes), move.last_row(bytes))
  var left = move.size & -row_bytes
  if to < from {
    for done in 0..left by row_bytes {
      store_row(edit bytes, move.to + done, move.row(bytes, done))
    }
  } else {
    while left >= row_bytes {
      left -= row_bytes
      store_row(edit bytes, move.to + left, move.row(bytes, left))
    }
  }

  move.finish(edit bytes, last_row, ends)
}

// A copy of this many bits has a whole row between its ends.
pub const unpadded_bits = 8 * (row_bytes + 2)

// Copies a run to bit `to` of another string, and touches no byte outside its new place.
pub simd fn copy_bits(run: Run, edit bytes: [u8], to: Bits) {
  if run.size == 0 { return }

  ahead = run.start_prefetching()
  move = Move(run.start, to, run.bits())
  ends = move.ends(run.bytes, bytes)
  for done in 0..move.size & -row_bytes by row_bytes {
    run.bytes.prefetch(move.from + done + ahead)
    store_row(edit bytes, move.to + done, move.row(run.bytes, done))
  }

  move.finish(edit bytes, move.last_row(run.bytes), ends)
}

// A copy of at least one bit. The `size` bytes between its ends start at byte `to`, and come from
// bit `shift` of byte `from` on.
data Move {
  source_start: Bits,
  start: Bits,
  last: Bits,
  from: Int,
  shift: BitInByte,
  to: Int,
  size: Size,
}

inline fn Move.new(from: Bits, to: Bits, count: Bits) -> Move {
  last = to + count - 1
  middle = from + 8 - (to & 7)
  size = max((last >> 3) - (to >> 3) - 1, 0)
  Move {
    source_start: from,
    start: to,
    last,
    from: middle >> 3,
    shift: middle & 7,
    to: (to >> 3) + 1,
    size,
  }
}

// Returns the row that goes `done` bytes into the middle. The two loads agree where they overlap.
inline fn Move.row(self, source: [u8], done: Int) -> Row {
  (low, high) = (load_row(source, @from + done), load_row(source, @from + done + 1))
  row_of(k => (low[k] >> @shift) | (high[k] <<% (8 - @shift)))
}

// Returns the row that ends where the middle does, or that starts with it if it's shorter.
inline fn Move.last_row(self, source: [u8]) -> Row { @row(source, max(@size - row_bytes, 0)) }

// What the destination's first and last bytes become.
data Ends { first: u8, last: u8 }

inline fn Move.ends(self, source: [u8], bytes: [u8]) -> Ends {
  head = bits_at(source, @source_start, @source_start + 7) <<% (@start & 7)
  first = blend(bytes[@start >> 3], head, u64(0xff) << (@start & 7))
  tail = if @last >> 3 == @start >> 3 {
    first
  } else {
    bits_at(source, @source_start + (@last & -8) - @start, @source_start + @last - @start)
  }

  last = blend(tail, bytes[@last >> 3], u64(0xfe) << (@last & 7))
  Ends { first: u8.wrap(first), last: u8.wrap(last) }
}

// If both ends are in one byte, `ends.last` has all of it.
inline fn Move.finish(self, edit bytes: [u8], last_row: Row, ends: Ends) {
  if @size >= row_bytes {
    store_row(edit bytes, @to + @size - row_bytes, last_row)
  } else {
    store_first(edit bytes[@to..@to + @size], last_row)
  }

  bytes[@start >> 3] = ends.first
  bytes[@last >> 3] = ends.last
}

// Returns a word that starts with bits first..=last, of which there are at most 8.
inline fn bits_at(bytes: [u8], first: Int, last: Int) -> u64 {
  (u64(bytes[first >> 3]) | (u64(bytes[last >> 3]) << 8)) >> (first & 7)
}
