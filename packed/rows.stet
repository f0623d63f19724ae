// Moves fields between a string of bits and a *row*, which is a vector of eight words. Eight fields
// take a whole number of bytes, so all the rows of a run start at the same bit of a byte, and one
// shuffle and one shift, worked out beforehand, serve for every one of them.

import ./fields { BitInByte, Bits, Width, is_same_outside, is_set, store_word, word_at }

pub const row_size = 8
pub const row_bytes = 64

// The compiler keeps one of these in vector registers.
pub type Row = [u64; row_size]

// Says whether bit `n` of a row is set.
pub spec fn row_has(row: Row, n: Int) -> Bool { 0 <= n < 512 and has_bit(row[n / 64], n % 64) }

pub inline fn row_of(word: fn(Int) -> u64) -> Row {
  var row = [u64(0); row_size]
  for k in 0..row_size { row[k] = word(k) }
  row
}

// Returns the bits that either row has.
pub inline fn merged(a: Row, b: Row) -> Row {
  claim every k in 0..row_size, j in 0..64 {
    has_bit(result[k], j) == (has_bit(a[k], j) or has_bit(b[k], j))
  }

  row_of(k => a[k] | b[k])
}

// Returns the bits that any of a row's words has.
pub inline fn union(row: Row) -> u64 {
  claim every j in 0..64 {
    has_bit(result, j) == any k in 0..row_size { has_bit(row[k], j) }
  }

  var word = u64(0)
  for k in 0..row_size { word |= row[k] }
  word
}

pub inline fn load_row(bytes: [u8], at: Int) -> Row {
  require 0 <= at <= bytes.size - row_bytes
  claim every n in 0..512 { row_has(result, n) == is_set(bytes, 8 * at + n) }

  row_of(k => word_at(bytes, at + 8 * k))
}

pub inline fn store_row(edit bytes: [u8], at: Int, row: Row) {
  require 0 <= at <= bytes.size - row_bytes
  claim every n in 0..bytes.size * 8 {
    is_set(bytes, n)
      == if 8 * at <= n < 8 * at + 512 { row_has(row, n - 8 * at) } else { is_set(old bytes, n) }
  }

  for k in 0..row_size {
    invariant every n in 0..bytes.size * 8 {
      is_set(bytes, n)
        == if 0 <= n - 8 * at < 64 * k { row_has(row, n - 8 * at) } else { is_set(old bytes, n) }
    }

    store_word(edit bytes, at + 8 * k, row[k])
  }
}

// Fills `bytes` with the start of a row.
pub inline fn store_first(edit bytes: [u8], row: Row) {
  require bytes.size <= row_bytes
  claim every n in 0..bytes.size * 8 { is_set(bytes, n) == row_has(row, n) }

  all = bytes_of(row)
  bytes.copy_from(all[..bytes.size])
}

type RowBytes = [u8; row_bytes]

inline fn bytes_of(row: Row) -> RowBytes {
  claim every n in 0..512 { is_set(result, n) == row_has(row, n) }

  var bytes = [u8(0); row_bytes]
  store_row(edit bytes, 0, row)
  bytes
}

// These two shift by a count from a row, and return 0 if that's 64 or more, as the instructions do.

pub inline fn shifted_down(word: u64, count: u64) -> u64 {
  if count < 64 { word >> Int(count) } else { 0 }
}

pub inline fn shifted_up(word: u64, count: u64) -> u64 {
  if count < 64 { word <<% Int(count) } else { 0 }
}

// For each width, the positions at which eight fields start.
const field_starts: List<Row> = List.filled_by(65, width => row_of(k => u64(k * width)))

// Returns where eight fields start, counting from the byte that has bit `start`.
pub inline fn starts_from(start: Int, width: Width) -> Row {
  claim every k in 0..row_size { Int(result[k]) == k * width + (start & 7) }

  row_of(k => field_starts[width][k] +% u64(start & 7))
}

// A row's words, each as two halves. AVX2 can shuffle halves by indexes in a vector, but not words.
type Halves = [u32; 2 * row_size]

inline fn halves_at(bytes: [u8], at: Int) -> Halves {
  require 0 <= at <= bytes.size - row_bytes
  claim every n in 0..512 { has_bit(result[n / 32], n % 32) == is_set(bytes, 8 * at + n) }

  var halves = [u32(0); 2 * row_size]
  for k in 0..2 * row_size { halves[k] = half_at(bytes, at + 4 * k) }

  halves
}

inline fn half_at(bytes: [u8], at: Int) -> u32 {
  require 0 <= at <= bytes.size - 4
  claim every k in 0..32 { has_bit(result, k) == is_set(bytes, 8 * at + k) }

  bytes.load_le32(at)
}

// Picks eight fields out of the bytes at some position. `order` has the word that each starts in,
// and `spill` is the byte at which the word after the last of those begins.
pub type Reader {
  order: Halves,
  spill: Int where 0 <= it <= row_bytes,
  down: Row,
  up: Row,
  pub readonly shift: ProofOnly<BitInByte>,
  pub readonly width: ProofOnly<Width>,
}
  claim every k in 0..row_size {
    start = @shift + k * @width
    @order[2 * k] == 2 * (start / 64) and @order[2 * k + 1] == 2 * (start / 64) + 1
  }
  claim every k in 0..row_size {
    Int(@down[k]) == (@shift + k * @width) % 64 and @up[k] == 64 - @down[k]
  }
  claim @spill == 8 * ((@shift + 7 * @width) / 64 + 1)

pub inline fn Reader.new(start: Bits, width: Width) -> Reader {
  claim never panics
  claim result.shift == start % 8 and result.width == width

  starts = starts_from(start, width)
  order = halves_of_words(starts)
  down = row_of(k => starts[k] & 63)
  spill = ((((start & 7) + (row_size - 1) * width) >> 6) + 1) * 8
  Reader {
    order,
    spill,
    down,
    up: row_of(k => 64 - down[k]),
    shift: proof_only(start % 8),
    width: proof_only(width),
  }
}

// Returns the numbers of the two halves of the word that has each of these bits.
inline fn halves_of_words(bits: Row) -> Halves {
  proved require every k in 0..row_size { bits[k] < 512 }
  claim never panics
  claim every k in 0..row_size {
    result[2 * k] == 2 * (bits[k] / 64) and result[2 * k + 1] == 2 * (bits[k] / 64) + 1
  }

  low_halves = row_of(k => (bits[k] >> 6) <<% 1)
  halves_of(row_of(k => low_halves[k] | ((low_halves[k] | 1) <<% 32)))
}

inline fn halves_of(row: Row) -> Halves {
  claim every k in 0..row_size {
    result[2 * k] == row[k] & 0xffff_ffff and result[2 * k + 1] == row[k] >> 32
  } by {
    fields.same_bits_are_equal(result[2 * k], row[k] & 0xffff_ffff)
    fields.same_bits_are_equal(result[2 * k + 1], row[k] >> 32)
  }

  halves_at(bytes_of(row), 0)
}

// Returns a word that starts with each field. The bits above its width mean nothing.
pub inline fn Reader.read(self, bytes: [u8], at: Int) -> Row {
  require 0 <= at <= bytes.size - row_bytes - 8
  claim never panics
  claim every k in 0..row_size, j in 0..@width {
    has_bit(result[k], j) == is_set(bytes, 8 * at + @shift + k * @width + j)
  }

  // A field that runs out of its word ends in the one where the next field starts.
  (low, last) = (@shuffled(halves_at(bytes, at)), [word_at(bytes, at + @spill); row_size])
  high = row_of(k => if k == row_size - 1 { last[0] } else { low[k + 1] })
  prove every k in 0..row_size, j in 0..Int(@down[k]) + @width - 64 {
    has_bit(high[k], j) == is_set(bytes, 8 * at + (@shift + k * @width) / 64 * 64 + 64 + j)
  }

  row = row_of(k => straddled(low[k], high[k], @down[k], @up[k]))
  row
}

inline fn straddled(low: u64, high: u64, down: u64, up: u64) -> u64 {
  proved require down <= 64 and up <= 64
  claim never panics
  claim every j in 0..64 {
    has_bit(result, j) == (has_bit(low, j + Int(down)) or has_bit(high, j - Int(up)))
  }

  shifted_down(low, down) | shifted_up(high, up)
}

inline fn Reader.shuffled(self, halves: Halves) -> Row {
  claim every k in 0..row_size, j in 0..64 {
    n = (@shift + k * @width) / 64 * 64 + j
    has_bit(result[k], j) == has_bit(halves[n / 32], n % 32)
  }

  var picked = [u32(0); 2 * row_size]
  for k in 0..2 * row_size { picked[k] = halves[Int(@order[k] & 15)] }
  row_of_halves(picked)
}

inline fn row_of_halves(halves: Halves) -> Row {
  claim every k in 0..row_size, j in 0..64 {
    has_bit(result[k], j) == has_bit(halves[2 * k + j / 32], j % 32)
  }

  var bytes = [u8(0); row_bytes]
  for k in 0..2 * row_size {
    invariant every n in 0..32 * k { is_set(bytes, n) == has_bit(halves[n / 32], n % 32) }

    bytes.store_le32(4 * k, halves[k])
  }

  load_row(bytes, 0)
}

// A narrower field could share a byte with more than one other.
pub type ByteWidth = Int where 8 <= it <= 64

// For each width and each bit of a byte at which a row can start, where its bytes come from.
const byte_orders: List<RowBytes> = List.filled_by(65 * 8, n => byte_order(n / 8, n % 8))

// Each field supplies the byte in which it starts, and those up to where the next one does.
fn byte_order(width: Int, start: Int) -> RowBytes {
  require 0 <= width <= 64, 0 <= start < 8

  var order = [u8(0); row_bytes]
  for k in 0..row_size {
    first = (start + k * width) / 8
    for at in first..(start + (k + 1) * width) / 8 { order[at] = u8(8 * k + at - first) }
  }

  order
}

// Lays rows of fields end to end. `before` is the row that it was last given.
type Packer { order: RowBytes, up: Row, down: Row, before: Row }

inline fn Packer.new(start: Bits, width: ByteWidth) -> Packer {
  claim never panics

  starts = starts_from(start, width)
  up = row_of(k => starts[k] & 7)
  Packer {
    order: byte_orders[width * 8 + (start & 7)],
    up,
    down: row_of(k => u64(width) -% up[k]),
    before: [0; row_size],
  }
}

// Returns the row's `width` bytes, followed by others that mean nothing.
inline fn Packer.pack(edit self, fields: Row) -> RowBytes {
  claim never panics

  // A field that starts partway through a byte takes the last bits of the field before it along.
  earlier = row_of(k => if k == 0 { @before[row_size - 1] } else { fields[k - 1] })
  joined = row_of(k => shifted_up(fields[k], @up[k]) | shifted_down(earlier[k], @down[k]))
  @before = fields

  spaced = bytes_of(joined)
  var packed = [u8(0); row_bytes]
  for k in 0..row_bytes { packed[k] = spaced[Int(@order[k] & 63)] }
  packed
}

// Overwrites `count` bits from `start` on with fields, and touches no byte outside them.
// `next_row` is told how many rows are done, and gives the next eight fields, which mustn't have
// bits above their width. It may be asked for a row that starts up to 7 bits past the end.
pub inline fn write_rows(
  edit bytes: [u8],
  start: Bits,
  count: Bits,
  width: ByteWidth,
  next_row: fn(Size) -> Row,
) {
  proved require start + count <= 8 * bytes.size
  claim is_same_outside(bytes, old bytes, start, start + count)

  if count == 0 { return }
  var packer = Packer(start, width)
  store_packed(edit bytes, start, count, width, number => packer.pack(next_row(number)))
}

// Does what write_rows does, if every row is the same.
pub inline fn write_repeated(
  edit bytes: [u8],
  start: Bits,
  count: Bits,
  width: ByteWidth,
  row: Row,
) {
  proved require start + count <= 8 * bytes.size
  claim never panics
  claim is_same_outside(bytes, old bytes, start, start + count)

  if count == 0 { return }

  // Each row's bytes begin with the last bits of the row before it.
  var packer = Packer { ..Packer(start, width), before: row }
  packed = packer.pack(row)
  store_packed(edit bytes, start, count, width, _ => packed)
}

inline fn store_packed(
  edit bytes: [u8],
  start: Bits,
  count: Bits,
  width: ByteWidth,
  next_packed: fn(Size) -> RowBytes,
) {
  proved require count > 0
  proved require start + count <= 8 * bytes.size
  claim is_same_outside(bytes, old bytes, start, start + count)

  (first, last) = (start >> 3, (start + count - 1) >> 3)
  (first_byte, last_byte) = (bytes[first], bytes[last])
  stored_last = store_rows(edit bytes[first..last + 1], width, next_packed)
  bytes[last] = fields.spliced(stored_last, last_byte, ((start + count - 1) & 7) + 1)
  bytes[first] = fields.spliced(first_byte, bytes[first], start & 7)
}

// Returns the last byte, since loading that back would have to wait for the store that wrote it.
inline fn store_rows(edit target: [u8], width: ByteWidth, next_packed: fn(Size) -> RowBytes) -> u8 {
  // What a store puts after its row's bytes is overwritten by the next one.
  var at: Size = 0, number: Size = 0
  while at < target.size - row_bytes {
    invariant at == number * width

    packed = next_packed(number)
    for k in 0..row_bytes { target[at + k] = packed[k] }
    (at, number) = (at + width, number + 1)
  }

  var last = u8(0)
  while at < target.size {
    invariant at == number * width

    (packed, size) = (next_packed(number), min(target.size - at, row_bytes))
    target[at..at + size].copy_from(packed[..size])
    last = packed[size - 1]
    (at, number) = (at + width, number + 1)
  }

  last
}
