// Copies runs of bits between any two positions. The destination's first and last bytes are merged
// with what they held, and the bytes between them are shifted into place a row at a time.

import ./fields {
  BitInByte, Bits, Run, Width, blend, field_in, is_same_outside, is_set, prefetch_if_short,
}
import ./rows { Row, load_row, row_bytes, row_has, row_of, store_first, store_row }

// Says that `bytes` is `before`, but with bits start..end taken from `offset` further on in
// `source`.
pub spec fn is_spliced(
  bytes: [u8],
  before: [u8],
  start: Int,
  end: Int,
  source: [u8],
  offset: Int,
) -> Bool {
  every n in 0..bytes.size * 8 {
    is_set(bytes, n)
      == if start <= n < end { is_set(source, n + offset) } else { is_set(before, n) }
  }
}

pub spec fn can_move(bytes: [u8], from: Int, to: Int, count: Int) -> Bool {
  max(from, to) + count <= 8 * bytes.size
    and (count == 0 or count >= unpadded_bits or (from + count) / 8 + fields.padding <= bytes.size)
}

// Copies `count` bits within one string. The two runs may overlap. From `unpadded_bits` up, the
// string needs no padding.
pub simd fn move_bits(edit bytes: [u8], from: Bits, to: Bits, count: Bits) {
  proved require can_move(bytes, from, to, count)
  claim never panics
  claim is_spliced(bytes, old bytes, to, to + count, old bytes, from - to)

  if from == to or count == 0 { return }
  prefetch_if_short(bytes, from, count)
  prefetch_if_short(bytes, to, count)

  // The ends and the last row are read first and written last, so only the order of the other rows
  // matters. Those go in the direction that reads each one before it's overwritten.
  move = Move(from, to, count)
  (ends, last_row) = (move.ends(bytes, bytes), move.last_row(bytes))
  var left = move.size & -row_bytes
  if to < from {
    var done = 0
    while done < left {
      invariant done % row_bytes == 0 and 0 <= done <= left
      invariant is_spliced(
        bytes,
        old bytes,
        8 * move.to,
        8 * (move.to + done),
        old bytes,
        from - to,
      )

      store_row(edit bytes, move.to + done, move.row(bytes, done))
      done += row_bytes
    }
  } else {
    while left >= row_bytes {
      spec end = move.to + move.size / row_bytes * row_bytes

      invariant left % row_bytes == 0 and 0 <= left <= move.size
      invariant is_spliced(bytes, old bytes, 8 * (move.to + left), 8 * end, old bytes, from - to)

      left -= row_bytes
      store_row(edit bytes, move.to + left, move.row(bytes, left))
    }
  }

  move.finish(edit bytes, last_row, ends, proof_only(old bytes), proof_only(old bytes))
}

// Does what move_bits does, for `count` fields.
pub inline fn move_fields(edit bytes: [u8], from: Bits, to: Bits, count: Size, width: Width) {
  proved require can_move(bytes, from, to, count * width)
  claim never panics
  claim is_same_outside(bytes, old bytes, to, to + count * width)
  claim every i in 0..count {
    field_in(bytes, to + i * width, width) == field_in(old bytes, from + i * width, width)
  } by {
    fields.same_fields(bytes, to + i * width, old bytes, from + i * width, width)
  }

  move_bits(edit bytes, from, to, count * width)
}

// A copy of this many bits has a whole row between its ends.
pub const unpadded_bits = 8 * (row_bytes + 2)

// Copies a run to bit `to` of another string, and touches no byte outside its new place.
pub simd fn copy_bits(run: Run, edit bytes: [u8], to: Bits) {
  proved require run.is_padded() and to + run.bits() <= 8 * bytes.size
  claim never panics
  claim is_spliced(bytes, old bytes, to, to + run.bits(), run.bytes, run.start - to)

  if run.size == 0 { return }

  ahead = run.start_prefetching()
  move = Move(run.start, to, run.bits())
  ends = move.ends(run.bytes, bytes)
  var done = 0
  while done <= move.size - row_bytes {
    invariant done % row_bytes == 0 and 0 <= done <= move.size

    // The rows so far are in place, and nothing else has changed.
    invariant is_spliced(
      bytes,
      old bytes,
      8 * move.to,
      8 * (move.to + done),
      run.bytes,
      run.start - to,
    )

    run.bytes.prefetch(move.from + done + ahead)
    store_row(edit bytes, move.to + done, move.row(run.bytes, done))
    done += row_bytes
  }

  move.finish(
    edit bytes,
    move.last_row(run.bytes),
    ends,
    proof_only(run.bytes),
    proof_only(old bytes),
  )
}

// A copy of at least one bit. The `size` bytes between its ends start at byte `to`, and come from
// bit `shift` of byte `from` on.
type Move {
  source_start: Bits,
  start: Bits,
  last: Bits,
  from: Int,
  shift: BitInByte,
  to: Int,
  size: Size,
}
  claim @start <= @last and @to == @start / 8 + 1 and @size == max(@last / 8 - @to, 0)
  claim 8 * (@from - @to) + @shift == @source_start - @start

spec fn Move.offset(self) -> Int { @source_start - @start }

inline fn Move.new(from: Bits, to: Bits, count: Bits) -> Move {
  proved require count > 0 and max(from, to) + count <= 1 << 59
  claim never panics

  last = to + count - 1
  middle = from + 8 - (to & 7)
  size = max((last >> 3) - (to >> 3) - 1, 0)
  Move {
    source_start: from,
    start: to,
    last,
    from: middle >> 3,
    shift: middle & 7,
    to: (to >> 3) + 1,
    size,
  }
}

// Returns the row that goes `done` bytes into the middle. The two loads agree where they overlap.
inline fn Move.row(self, source: [u8], done: Int) -> Row {
  proved require 0 <= @from + done < source.size - row_bytes
  claim never panics
  claim every n in 0..512 {
    row_has(result, n) == is_set(source, 8 * (@from + done) + @shift + n)
  }

  (low, high) = (load_row(source, @from + done), load_row(source, @from + done + 1))
  row_of(k => overlaid(low[k], high[k], @shift))
}

inline fn overlaid(low: u64, high: u64, shift: BitInByte) -> u64 {
  claim every k in 0..64 {
    has_bit(result, k) == (has_bit(low, k + shift) or has_bit(high, k + shift - 8))
  }

  (low >> shift) | (high <<% (8 - shift))
}

// Returns the row that ends where the middle does, or that starts with it if it's shorter.
inline fn Move.last_row(self, source: [u8]) -> Row {
  proved require 0 <= @from and @from + max(@size, row_bytes) < source.size
  claim never panics

  @row(source, max(@size - row_bytes, 0))
}

// What the destination's first and last bytes become.
data Ends { first: u8, last: u8 }

spec fn Move.are_ends(self, ends: Ends, source: [u8], before: [u8]) -> Bool {
  every n in 0..before.size * 8 {
    is_due = if @start <= n <= @last { is_set(source, n + @offset()) } else { is_set(before, n) }
    if n / 8 == @last / 8 {
      has_bit(ends.last, n % 8) == is_due
    } else {
      n / 8 != @start / 8 or has_bit(ends.first, n % 8) == is_due
    }
  }
}

inline fn Move.ends(self, source: [u8], bytes: [u8]) -> Ends {
  proved require @last < 8 * bytes.size and max(@last, @start + 7) + @offset() < 8 * source.size
  claim never panics
  claim @are_ends(result, source, bytes)

  head = bits_at(source, @source_start, @source_start + 7) <<% (@start & 7)
  first = blend(bytes[@start >> 3], head, u64(0xff) << (@start & 7))
  tail = if @last >> 3 == @start >> 3 {
    first
  } else {
    bits_at(source, @source_start + (@last & -8) - @start, @source_start + @last - @start)
  }

  last = blend(tail, bytes[@last >> 3], u64(0xfe) << (@last & 7))
  Ends { first: u8.wrap(first), last: u8.wrap(last) }
}

// If both ends are in one byte, `ends.last` has all of it.
inline fn Move.finish(
  self,
  edit bytes: [u8],
  last_row: Row,
  ends: Ends,
  source: ProofOnly<List<u8>>,
  before: ProofOnly<List<u8>>,
) {
  spec rows_end = 8 * (@to + @size / row_bytes * row_bytes)
  spec last_start = 8 * (@to + max(@size - row_bytes, 0))
  proved require @last < 8 * bytes.size
  proved require bytes.size == before.size and @are_ends(ends, source, before)
  proved require is_spliced(bytes, before, 8 * @to, rows_end, source, @offset())
  proved require every n in 0..512 {
    row_has(last_row, n) == is_set(source, last_start + n + @offset())
  }

  claim never panics
  claim is_spliced(bytes, before, @start, @last + 1, source, @offset())

  if @size >= row_bytes {
    store_row(edit bytes, @to + @size - row_bytes, last_row)
  } else {
    store_first(edit bytes[@to..@to + @size], last_row)
  }

  bytes[@start >> 3] = ends.first
  bytes[@last >> 3] = ends.last
}

// Returns a word that starts with bits first..=last, of which there are at most 8.
inline fn bits_at(bytes: [u8], first: Int, last: Int) -> u64 {
  proved require 0 <= first <= last < 8 * bytes.size
  claim never panics
  claim if last < first + 8 {
    every k in 0..=last - first { has_bit(result, k) == is_set(bytes, first + k) }
  }

  (u64(bytes[first >> 3]) | (u64(bytes[last >> 3]) << 8)) >> (first & 7)
}
