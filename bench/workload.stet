// Times the mixed workload that DESIGN.md describes, as an ordinary caller would. Each column's
// answers go to standard output, so that two builds can be compared, and the time of each phase
// goes to standard error.

import io
import odd_widths { DoesNotFit, PackedArray, Width }
import random { Rng }
import ../packed/elements { Element }
import ../support/values { value_of }

const usage =
  "usage: workload [DIVISOR [WIDTH]], which shrinks the work, and runs one width's column"

const buffer_size = 4000
const random_accesses = 20_000_000

// This many calls of each of the five kinds are made on short ranges.
const short_calls = 600_000

type Phase =
  | build
  | for_loop
  | unpack
  | random_reads
  | random_writes
  | search
  | insert_remove
  | long_copies
  | long_fills
  | long_reversals
  | long_conversions
  | short_copies
  | short_fills
  | short_reversals
  | short_searches
  | short_unpacking
  | change_width

// `digest` depends on every answer that a column has given, and in the end on all its values.
data Column<T: Element> { array: PackedArray<T>, rng: Rng, digest: u64 = 0 }

fn Column.note(edit self, answer: u64) {
  @digest = (@digest.rotate_left(29) ^ answer) *% 0x100_0000_01b3
}

// Returns a number below `limit`, more cheaply than Rng.below does.
inline fn below(edit rng: Rng, limit: Size) -> Size { Size(rng.next().mul_high(u64(limit))) }

// Returns a value of this width. Above 2 bits it's never odd and negative, nor odd and in the top
// half of an unsigned range, which leaves some values to be rare or absent.
inline fn any_value<T: Element>(edit rng: Rng, width: Width) -> T {
  word = rng.next()
  T.from_word(value_of<T>(word, width).to_word() & ~((word >> 63) & u64(width > 2)))
}

// Returns the nth of the values that any_value leaves out.
fn reserved_value<T: Element>(width: Width, n: Size) -> T {
  ones = if T.is_signed { u64.max_value() } else { u64.max_value() >> (64 - width) }
  T.from_word(if width > 2 { ones - u64(2 * n) } else { ones })
}

fn built<T: Element>(width: Width, size: Size, edit rng: Rng) -> PackedArray<T> {
  pool = List.filled_by(16 * buffer_size, _ => any_value<T>(edit rng, width))
  var array = PackedArray<T>.new(width)
  while array.size < size {
    count = min(buffer_size / 2 + below(edit rng, buffer_size), size - array.size)
    start = below(edit rng, pool.size - count)
    singles = start + count - count / 100
    array.extend(pool[start..singles])
    for value in pool[singles..start + count] { array.push(value) }
  }

  array
}

fn Column.read_by_loop(edit self) {
  var sum = u64(0)
  for value in @array.values() { sum = sum +% value.to_word() }
  @note(sum)
}

fn Column.read_by_unpacking(edit self) {
  var buffer = List.filled(buffer_size, T.from_word(0)), sum = u64(0)
  for start in 0..@array.size by buffer_size {
    count = min(buffer_size, @array.size - start)
    @array.slice(start, start + count).unpack_into(edit buffer[..count])
    for value in buffer[..count] { sum = sum +% value.to_word() }
  }

  @note(sum)
}

fn Column.read_at_random(edit self, count: Size) {
  var rng = copy @rng, sum = u64(0)
  for _ in 0..count {
    sum = sum +% @array.at(below(edit rng, @array.size)).to_word()
  }

  @rng = rng
  @note(sum)
}

fn Column.write_at_random(edit self, count: Size) {
  var rng = copy @rng
  for _ in 0..count {
    @array.set(below(edit rng, @array.size), any_value<T>(edit rng, @array.width))
  }

  @rng = rng
}

fn Column.search(edit self) {
  (common, rare) = (@array.at(@array.size / 2), reserved_value<T>(@array.width, 0))
  for tenths in [4, 7] { @array.set(@array.size * tenths / 10, rare) }
  for value in [common, rare, reserved_value<T>(@array.width, 1)] {
    @note(u64(@array.find(value) else @array.size))
    @note(u64(@array.find_last(value) else @array.size))
    @note(u64(@array.count(value)))
  }
}

// Returns the start and the end of a range that has from a quarter to a half of the elements.
fn Column.long_range(edit self) -> (Size, Size) {
  count = @array.size / 4 + below(edit @rng, @array.size / 4)
  start = below(edit @rng, @array.size - count)
  (start, start + count)
}

// A short range leaves room after it for a copy to overlap it.
inline fn Column.short_range(edit self) -> (Size, Size) {
  start = below(edit @rng, @array.size - 1000)
  (start, start + 4 + below(edit @rng, 497))
}

// Returns a place in `other` that has `count` elements.
inline fn Column.start_in(edit self, other: PackedArray<T>, count: Size) -> Size {
  below(edit @rng, other.size - count + 1)
}

fn Column.run(edit self, phase: Phase, other: PackedArray<T>, divisor: Size) {
  width = @array.width
  match phase {
    :build => {}
    :for_loop => @read_by_loop()
    :unpack => @read_by_unpacking()
    :random_reads => @read_at_random(random_accesses / divisor)
    :random_writes => @write_at_random(random_accesses / divisor)
    :search => @search()
    :insert_remove => for _ in 0..3 {
      @array.insert(below(edit @rng, @array.size), any_value<T>(edit @rng, width))
      @note(@array.remove(below(edit @rng, @array.size)).to_word())
    }
    :long_copies => for distance in [1, 1001, @array.size / 9] {
      (start, end) = @long_range()
      @array.copy_items(start, start + distance, end - start - distance)
      @array.copy_items(start + distance, start, end - start - distance)
    }
    :long_fills => for _ in 0..3 {
      (start, end) = @long_range()
      @array.fill_range(start, (start + end) / 2, any_value<T>(edit @rng, width))
    }
    :long_reversals => for _ in 0..3 {
      (start, end) = @long_range()
      @array.reverse_range(start, end)
    }
    :long_conversions => for _ in 0..3 {
      @array.copy_from(below(edit @rng, @array.size - other.size), other.slice(3, other.size))
    }
    :short_copies => for call in 0..short_calls / divisor {
      (start, end) = @short_range()
      match call % 4 {
        0 => @array.copy_items(start, start + below(edit @rng, 500), end - start)
        1 => @array.copy_items(start + below(edit @rng, 500), start, end - start)
        else => {
          from = @start_in(other, end - start)
          @array.copy_from(start, other.slice(from, from + end - start))
        }
      }
    }
    :short_fills => for _ in 0..short_calls / divisor {
      (start, end) = @short_range()
      @array.fill_range(start, end, any_value<T>(edit @rng, width))
    }
    :short_reversals => for _ in 0..short_calls / divisor {
      (start, end) = @short_range()
      @array.reverse_range(start, end)
    }
    :short_searches => for call in 0..short_calls / divisor {
      (start, end) = @short_range()
      value = any_value<T>(edit @rng, width)
      slice = @array.slice(start, end)
      answer = match call % 3 {
        0 => slice.find(value) else slice.size
        1 => slice.find_last(value) else slice.size
        else => slice.count(value)
      }

      @note(u64(answer))
    }
    :short_unpacking => {
      var buffer = List.filled(500, T.from_word(0))
      for _ in 0..short_calls / divisor {
        (start, end) = @short_range()
        @array.slice(start, end).unpack_into(edit buffer[..end - start])
        @note(buffer[0].to_word() +% buffer[end - start - 1].to_word())
      }
    }
    :change_width => {
      narrowest = @array.narrowest_width()
      @array.set_width(max(narrowest - 1, 1)) catch DoesNotFit { index, .. } { @note(u64(index)) }
      @array.set_width(min(width + 3, 64))
      @array.set_width(narrowest)
      @array.shrink_to_fit()
    }
  }
}

// Takes a column through every phase, adds its times to `totals`, and returns it.
fn exercised<T: Element>(
  width: Width,
  size: Size,
  divisor: Size,
  edit totals: [Duration],
) -> PackedArray<T> {
  var rng = random.new(width), start = Clock.monotonic(), report = ""

  // The column that's copied from has another width, and values that fit this one.
  var other = built<T>(max(width - 2, 1), size / 10, edit rng)
  if width == 1 or width == 12 { other.set_width(width + 4) }
  var column = Column { array: built<T>(width, size, edit rng), rng }
  for phase in Phase.all {
    column.run(phase, other, divisor)
    time = Clock.monotonic() - start
    totals[Int(phase)] += time
    report.add("{time.ms()}".pad_start(6))
    start += time
  }

  for index in 0..size { column.note(column.array.at(index).to_word()) }
  Console.print("{width} bits: {column.array.byte_size()} bytes, digest {column.digest.hex(16)}")
  io.print_error("{"{width}".pad_start(2)} bits, ms for each phase:{report}")
  take column.array
}

fn main() -> u8 {
  numbers = Env.args().map(text => text.to_int() else 0)
  (divisor, only) = (numbers.get(0) else 1, numbers.get(1))
  if not 1 <= divisor <= 10_000 or numbers.size > 2 or not 1 <= (only else 1) <= 64 {
    io.print_error(usage)
    return 2
  }

  // The columns stay in memory together, as the team's would.
  var totals = List.filled(Phase.all.size, 0s)
  var unsigned = List<PackedArray<u64>>(), signed = List<PackedArray<Int>>()
  widths: List<Int> = if only is some(width) { [width] } else { [1, 7, 12, 33, 60, 19] }
  for width in widths {
    size = (if width == 19 { 1_000_000_000 } else { 100_000_000 }) / divisor
    if width == 7 or width == 33 {
      signed.push(exercised<Int>(width, size, divisor, edit totals))
    } else {
      unsigned.push(exercised<u64>(width, size, divisor, edit totals))
    }
  }

  for phase in Phase.all {
    io.print_error("{phase.name.pad_end(18)}{totals[Int(phase)].ms()} ms")
  }

  io.print_error("{"all".pad_end(18)}{totals.sum(time => time.ms())} ms")
  Console.print("{unsigned.size + signed.size} columns")
  0
}
