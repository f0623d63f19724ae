// Splits a long run of elements into *parts*, which the cores work on at the same time. The parts
// are cut at multiples of a power of two that's at least 8, so no two of them share a byte.

import ./fields { Bits, Width }

// A run with up to this many parts' worth of bits isn't worth waking the other cores for.
const short_parts = 2

// Says whether a run is better done in one go. A part has at most `part_bits` bits.
pub inline fn is_short(count: Size, width: Width, part_bits: Size) -> Bool {
  count * width <= short_parts * part_bits
}

// Returns how many elements a whole part has. `part_bits` is a power of two, and at least 512.
pub inline fn part_size(width: Width, part_bits: Size) -> Size {
  part_bits >> u64(width - 1).bit_width()
}

// The elements start..end, cut at each multiple of `step`.
pub data Parts { start: Size, end: Size, step: Size where it > 0 }

pub fn Parts.count(self) -> Size { @end.ceil_div(@step) - @start / @step }

// Returns the start and the end of a part, counting from the first part's start.
pub fn Parts.range(self, number: Size) -> (Size, Size) {
  cut = (@start / @step + number) * @step
  (max(cut, @start) - @start, min(cut + @step, @end) - @start)
}

// Calls `write` to overwrite each part of the elements in start..end. It's given bytes that may
// have no padding, the bit in them at which the part starts, and the part's range.
pub fn edit_parts(
  edit bytes: [u8],
  start: Size,
  end: Size,
  width: Width,
  part_bits: Size,
  write: pure fn(edit [u8], Bits, Size, Size),
) {
  if is_short(end - start, width, part_bits) {
    return write(edit bytes, start * width, 0, end - start)
  }

  parts = Parts { start, end, step: part_size(width, part_bits) }
  (part_bytes, skipped) = (parts.step * width / 8, start % parts.step)
  edit covered = bytes[(start - skipped) * width / 8..(end * width).ceil_div(8)]
  covered.parallel_chunks(part_bytes, (at, edit part) => {
    (first, last) = parts.range(at / part_bytes)
    write(edit part, if at == 0 { skipped * width } else { 0 }, first, last)
  })
}
