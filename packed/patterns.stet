// A *pattern* is a word that repeats one field. Filling and searching use it to handle a word's
// worth of fields at once.

import ./fields { Bits, Width, is_same_outside, low_mask, prefetch_if_short }
import ./rows { row_size, write_repeated }

const group_widths: List<Width> = List.filled_by(64, index => 64 - 64 % (index + 1))

// Returns how many bits of a word are taken by as many whole fields as fit in it.
pub inline fn group_width(width: Width) -> Width {
  claim result == 64 - 64 % width

  group_widths[width - 1]
}

// For each width, the pattern that repeats the number 1.
const repeated_ones: List<u64> = List.filled_by(64, index => spaced_ones(index + 1))

fn spaced_ones(width: Width) -> u64 {
  var word = u64(0)
  for bit in 0..=64 - width by width { word |= u64(1) << bit }
  word
}

// Returns the pattern with as many whole copies of the lowest `width` bits of `field` as fit.
pub inline fn repeat(field: u64, width: Width) -> u64 {
  claim every k in 0..64 {
    has_bit(result, k) == (k < 64 - 64 % width and has_bit(field, k % width))
  }

  (field & low_mask(width)) *% repeated_ones[width - 1]
}

// Overwrites `count` bits from `start` on with copies of a field.
pub simd fn fill(edit bytes: [u8], start: Bits, count: Bits, field: u64, width: Width) {
  proved require start + count <= 8 * bytes.size
  claim never panics
  claim is_same_outside(bytes, old bytes, start, start + count)

  prefetch_if_short(bytes, start, count)
  row = [repeat(field, width); row_size]
  write_repeated(edit bytes, start, count, group_width(width), row)
}
