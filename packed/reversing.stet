// Reverses runs of fields, a row of groups at a time.

import ./fields { Bits, Run, Width, is_same_outside, padding, prefetch_if_short }
import ./lanes { Plan, steps_for }
import ./rows { Reader, row_of, row_size, write_rows }

// Copies a run to bit `to`, last field first. Reading goes back past the run's start, so it needs
// `padding` bytes before it too.
pub simd fn copy_reversed(run: Run, edit bytes: [u8], to: Bits) {
  proved require run.is_padded() and run.start >= 8 * padding
  proved require to + run.bits() <= 8 * bytes.size
  claim never panics
  claim is_same_outside(bytes, old bytes, to, to + run.bits())

  (width, end) = (run.width, run.start + run.bits())
  plan = Plan.reversing(width)
  group_width = width << steps_for(width)
  reader = Reader(end, group_width)
  write_rows(edit bytes, to, run.bits(), group_width, number => {
    at = (end >> 3) - (number + 1) * group_width
    groups = reader.read(run.bytes, at)
    plan.reversed(row_of(k => groups[row_size - 1 - k]))
  })
}

// The most bits that reverse_short takes.
pub const short_bits = 8 * 4096

// Reverses `size` fields from bit `start` on, by way of a copy on the stack.
pub fn reverse_short(edit bytes: [u8], start: Bits, size: Size, width: Width) {
  require size * width <= short_bits
  proved require start + size * width <= 8 * bytes.size
  claim never panics
  claim is_same_outside(bytes, old bytes, start, start + size * width)

  prefetch_if_short(bytes, start, size * width)

  // Clearing the buffer takes time, so a shorter run gets a smaller one.
  if size * width <= 8 * 1024 {
    reverse_through<1024>(edit bytes, start, size, width)
  } else {
    reverse_through<4096>(edit bytes, start, size, width)
  }
}

inline fn reverse_through<n>(edit bytes: [u8], start: Bits, size: Size, width: Width) {
  proved require start + size * width <= 8 * bytes.size and size * width <= 8 * n
  claim never panics
  claim is_same_outside(bytes, old bytes, start, start + size * width)

  var buffer = [u8(0); n + 2 * padding]
  saved = bytes[start >> 3..(start + size * width + 7) >> 3]
  buffer[padding..padding + saved.size].copy_from(saved)
  run = Run { bytes: buffer, start: 8 * padding + (start & 7), size, width }
  copy_reversed(run, edit bytes, start)
}
