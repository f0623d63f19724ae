// Reverses runs of fields, a row of groups at a time.

import ./fields { Bits, Width, padding }
import ./lanes { Plan, steps_for }
import ./rows { Reader, row_of, row_size, starts_from, write_rows }

// Copies the `count` bits that end at bit `end` of `source`, last field first. Reading runs back
// past them, so they need `padding` bytes before them too.
pub simd fn copy_reversed(
  source: [u8],
  end: Bits,
  edit bytes: [u8],
  to: Bits,
  count: Bits,
  width: Width,
) {
  plan = Plan.reversing(width)
  group_width = width << steps_for(width)
  starts = starts_from(end, group_width)
  reader = Reader(row_of(k => starts[row_size - 1 - k]))
  var at = end >> 3
  write_rows(edit bytes, to, count, group_width, () => {
    at -= group_width
    plan.reversed(reader.read(source, at))
  })
}

// The most bits that reverse_short takes.
pub const short_bits = 8 * 4096

// Reverses the fields in `count` bits from `start` on, by way of a copy on the stack.
pub fn reverse_short(edit bytes: [u8], start: Bits, count: Bits, width: Width) {
  require count <= short_bits

  // Clearing the buffer takes time, so a shorter run gets a smaller one.
  if count <= 8 * 1024 {
    reverse_through<1024>(edit bytes, start, count, width)
  } else {
    reverse_through<4096>(edit bytes, start, count, width)
  }
}

inline fn reverse_through<n>(edit bytes: [u8], start: Bits, count: Bits, width: Width) {
  var buffer = [u8(0); n + 2 * padding]
  saved = bytes[start >> 3..(start + count + 7) >> 3]
  buffer[padding..padding + saved.size].copy_from(saved)
  copy_reversed(buffer, 8 * padding + (start & 7) + count, edit bytes, start, count, width)
}
