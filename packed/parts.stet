// Splits a long run of elements into *parts*, which the cores work on at the same time. The parts
// are cut at multiples of a power of two that's at least 8, so no two of them share a byte.

import parallel
import ./fields { Width }
import ./writers { Writer }

// The elements start..end, cut at each multiple of `step`.
pub data Parts { start: Size, end: Size, step: Size where it > 0 }

// Returns where a part starts, or where the one before it ends, counting from the first's start.
pub spec fn Parts.cut(self, number: Int) -> Int {
  min(max((@start / @step + number) * @step, @start), @end) - @start
}

pub fn Parts.count(self) -> Size {
  claim @cut(result) == @end - @start

  @end.ceil_div(@step) - @start / @step
}

// Returns the start and the end of a part, counting from the first part's start.
pub fn Parts.range(self, number: Size) -> (Size, Size) {
  claim if number < @count() { result.0 == @cut(number) and result.1 == @cut(number + 1) } by {
    mul_monotonic(@start / @step + number + 1, @end.ceil_div(@step), @step)
  }

  cut = (@start / @step + number) * @step
  (max(cut, @start) - @start, min(cut + @step, @end) - @start)
}

// Returns the number of the part that has an element, counting from the first part's start.
pub fn Parts.number_of(self, index: Size) -> Size {
  claim if @start + index < @end {
    result < @count() and @cut(result) <= index < @cut(result + 1)
  }

  (@start + index) / @step - @start / @step
}

// Overwrites each part of a string. The first element is number `done` of the writer's range.
pub fn Parts.write_each<W: Writer>(self, edit bytes: [u8], width: Width, writer: W, done: Size) {
  (part_bytes, skipped) = (@step / 8 * width, @start % @step)
  edit covered = bytes[@start / @step * part_bytes..(@end * width).ceil_div(8)]
  parallel.each_index(@count(), number => {
    (first, last) = @range(number)
    bit = if number == 0 { skipped * width } else { 0 }
    writer.write(
      edit covered.chunk_up_to(number, part_bytes),
      bit,
      done + first,
      done + last,
      width,
    )
  })
}

// If `step` divides `block`, no part crosses a multiple of that.
pub proof fn Parts.stay_in_blocks(self, number: Size, block: Int) {
  require @start <= @end, block > 0, block % @step == 0
  claim (@start + @cut(number)) % block + @cut(number + 1) - @cut(number) <= block

  first = @start + @cut(number)
  whole = @start / @step + number
  limit = (first / block + 1) * (block / @step)
  prove limit * @step == (first / block + 1) * block
  if limit <= whole {
    mul_monotonic(limit, whole, @step)
  } else {
    mul_monotonic(whole + 1, limit, @step)
  }
}
