// Splits a long run of elements into *parts*, which the cores work on at the same time. The parts
// are cut at multiples of a power of two that's at least 8, so no two of them share a byte.

import ./fields { Bits, Width }

// The elements start..end, cut at each multiple of `step`.
pub data Parts { start: Size, end: Size, step: Size where it > 0 }

pub fn Parts.count(self) -> Size { @end.ceil_div(@step) - @start / @step }

// Returns the start and the end of a part, counting from the first part's start.
pub fn Parts.range(self, number: Size) -> (Size, Size) {
  cut = (@start / @step + number) * @step
  (max(cut, @start) - @start, min(cut + @step, @end) - @start)
}

// Returns the number of the part that has an element, counting from the first part's start.
pub fn Parts.number_of(self, index: Size) -> Size { (@start + index) / @step - @start / @step }

// Calls `write` to overwrite each part of a string. It's given bytes that may have no padding, the
// bit in them at which the part starts, and the part's range.
pub fn Parts.edit_each(
  self,
  edit bytes: [u8],
  width: Width,
  write: pure fn(edit [u8], Bits, Size, Size),
) {
  (part_bytes, skipped) = (@step * width / 8, @start % @step)
  edit covered = bytes[(@start - skipped) * width / 8..(@end * width).ceil_div(8)]
  covered.parallel_chunks(part_bytes, (at, edit part) => {
    (first, last) = @range(at / part_bytes)
    write(edit part, if at == 0 { skipped * width } else { 0 }, first, last)
  })
}
