// Splits a long range of elements into *parts*, which the cores work on at the same time. The parts
// are cut at multiples of a power of two that's at least 8, so no two of them share a byte.

import parallel
import ./fields { Width }
import ./writers { Writer, is_written, writes_join, written_in_slice }

// The elements start..end, cut at each multiple of `step`.
pub data Parts { start: Size, end: Size, step: Size where it > 0 } where start <= end

// Returns where a part starts, or where the one before it ends, counting from the first's start.
pub spec fn Parts.cut(self, number: Int) -> Int {
  min(max((@start / @step + number) * @step, @start), @end) - @start
}

pub spec fn Parts.total(self) -> Int { @end.ceil_div(@step) - @start / @step }

pub fn Parts.count(self) -> Size {
  claim never panics
  claim result == @total() and @cut(result) == @end - @start

  @end.ceil_div(@step) - @start / @step
}

// Returns the start and the end of a part, counting from the first part's start.
pub fn Parts.range(self, number: Size) -> (Size, Size) {
  proved require number < @total()
  claim never panics
  claim if number < @total() { result.0 == @cut(number) and result.1 == @cut(number + 1) }

  cut = (@start / @step + number) * @step
  (max(cut, @start) - @start, min(cut + @step, @end) - @start)
}

pub proof fn Parts.start_in_themselves(self, number: Int) {
  require @start < @end, 0 <= number < @total()
  claim (@start + @cut(number)) / @step - @start / @step == number
}

// Returns the number of the part that has an element, counting from the first part's start.
pub fn Parts.number_of(self, index: Size) -> Size {
  proved require @start + index <= @end
  claim never panics
  claim if @start + index < @end {
    result < @count() and @cut(result) <= index < @cut(result + 1)
  }

  (@start + index) / @step - @start / @step
}

// Overwrites each part of a string. The first element is number `done` of the writer's range.
pub fn Parts.write_each<W: Writer>(self, edit bytes: [u8], width: Width, writer: W, done: Size) {
  proved require @start <= @end and @step % 8 == 0 and @suit(writer, done, width)
  proved require @end * width <= 8 * bytes.size
  proved require done + @end - @start <= 1 << 56 and @step <= 1 << 48
  claim never panics
  claim is_written(
    writer,
    bytes,
    old bytes,
    (@start - done) * width,
    done,
    done + @end - @start,
    width,
  )

  (low, high) = (@start / @step * (@step / 8 * width), (@end * width).ceil_div(8))
  @write_covered(edit bytes[low..high], width, writer, done)
  proof written_in_slice(
    writer,
    bytes,
    old bytes,
    low,
    high,
    (@start - done) * width,
    done,
    done + @end - @start,
    width,
  )
}

// Says whether the writer can take each part in one call.
pub spec fn Parts.suit<W: Writer>(self, writer: W, done: Int, width: Width) -> Bool {
  every number in 0..@total() {
    writer.can_write(done + @cut(number), done + @cut(number + 1), width)
  }
}

// `bytes` starts where the first part would if it were whole.
inline fn Parts.write_covered<W: Writer>(
  self,
  edit bytes: [u8],
  width: Width,
  writer: W,
  done: Size,
) {
  proved require done + @end - @start <= 1 << 56 and @step <= 1 << 48
  spec origin = (@start % @step - done) * width
  proved require @start <= @end and @step % 8 == 0 and @suit(writer, done, width)
  proved require (@start % @step + @end - @start) * width <= 8 * bytes.size
  claim never panics
  claim is_written(writer, bytes, old bytes, origin, done, done + @end - @start, width)

  (part_bytes, skipped) = (@step / 8 * width, @start % @step * width)

  parallel.each_index(@count(), number => {
    spec between = bytes
    spec (low, high) = (number * part_bytes, min((number + 1) * part_bytes, bytes.size))
    proof @lie_in_their_bytes(number, width)
    (first, last) = @range(number)
    bit = if number == 0 { skipped } else { 0 }
    prove bit - (done + first) * width == origin - 8 * low
    writer.write(edit bytes.chunk_up_to(number, part_bytes), bit, done + first, done + last, width)
    proof written_in_slice(
      writer,
      bytes,
      between,
      low,
      high,
      origin,
      done + first,
      done + last,
      width,
    )
    proof writes_join(
      writer,
      bytes,
      between,
      old bytes,
      origin,
      done,
      done + first,
      done + last,
      width,
    )
  })
}

proof fn Parts.lie_in_their_bytes(self, number: Int, width: Width) {
  spec (part_bytes, skipped) = (@step / 8 * width, @start % @step)

  require @start <= @end, @step % 8 == 0, 0 <= number < @total()

  claim 0 <= @cut(number) <= @cut(number + 1)
  claim (skipped + @cut(number)) * width
    == if number == 0 { skipped * width } else { 8 * (number * part_bytes) }
  claim (skipped + @cut(number + 1)) * width <= 8 * ((number + 1) * part_bytes)
  claim @cut(number) * width <= @cut(number + 1) * width <= (@end - @start) * width
}

pub proof fn Parts.are_cut_at_steps(self, number: Int) {
  require @start <= @end, 0 <= number < @total()
  claim @cut(number) == if number == 0 { 0 } else { number * @step - @start % @step }
  claim @cut(number + 1) == min((number + 1) * @step - @start % @step, @end - @start)
  claim 0 <= @cut(number) <= @cut(number + 1) <= @cut(number) + @step
  claim @start == @end or @cut(number) < @cut(number + 1)
}

// The parts of a subrange that starts and ends at cuts are some of the whole range's parts.
pub proof fn Parts.suit_subrange<W: Writer>(
  self,
  subrange: Parts,
  skipped: Int,
  writer: W,
  width: Width,
) {
  spec (start, end) = (subrange.start + skipped * @step, subrange.end + skipped * @step)

  require subrange.step == @step, skipped >= 0, @start <= start < end <= @end
  require start == @start or subrange.start == 0, end == @end or subrange.end % @step == 0
  require @suit(writer, 0, width)

  claim subrange.suit(writer, start - @start, width)

  prove every number in 0..subrange.total() {
    writer.can_write(
      start - @start + subrange.cut(number),
      start - @start + subrange.cut(number + 1),
      width,
    )
  } by {
    @include_part(subrange, skipped, number)
  }
}

proof fn Parts.include_part(self, subrange: Parts, skipped: Int, number: Int) {
  spec (start, end) = (subrange.start + skipped * @step, subrange.end + skipped * @step)
  spec own = subrange.start / @step + skipped + number - @start / @step

  require subrange.step == @step, skipped >= 0, @start <= start < end <= @end
  require start == @start or subrange.start == 0, end == @end or subrange.end % @step == 0
  require 0 <= number < subrange.total()

  claim 0 <= own < @total()
  claim @cut(own) == start - @start + subrange.cut(number)
  claim @cut(own + 1) == start - @start + subrange.cut(number + 1)

  whole = subrange.start / @step + number
  mul_monotonic(whole + 1, subrange.end.ceil_div(@step), @step)
}

// If `step` divides `block`, no part crosses a multiple of that.
pub proof fn Parts.stay_in_blocks(self, number: Size, block: Int) {
  require @start <= @end, block > 0, block % @step == 0
  claim (@start + @cut(number)) % block + @cut(number + 1) - @cut(number) <= block

  first = @start + @cut(number)
  whole = @start / @step + number
  limit = (first / block + 1) * (block / @step)
  prove limit * @step == (first / block + 1) * block
  if limit <= whole {
    mul_monotonic(limit, whole, @step)
  } else {
    mul_monotonic(whole + 1, limit, @step)
  }
}
