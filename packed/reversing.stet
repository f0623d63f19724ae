// Reverses a run of elements, by swapping blocks of groups from its two ends.

import ./blocks { Block, block_size, read_block, write_block }
import ./fields { Bits, Width }
import ./lanes { Lanes, lanes_for, reverse_lanes }

// Reverses the elements whose indexes are in start..end.
pub fn reverse_elements(edit bytes: [u8], start: Size, end: Size, width: Width) {
  var front: Block = [0; block_size], back: Block = [0; block_size]
  var low = start, high = end, lanes = lanes_for(width)
  while high - low > 1 {
    decreases high - low

    // The last two blocks may overlap in the middle. That's harmless, since both are read before
    // either is written, and they agree on what goes there.
    while lanes > high - low { lanes /= 2 }
    groups = if high - low >= 2 * lanes * block_size {
      block_size
    } else {
      (high - low).ceil_div(2 * lanes)
    }

    count = groups * lanes

    read_reversed(bytes, low * width, groups, lanes, width, edit front)
    read_reversed(bytes, (high - count) * width, groups, lanes, width, edit back)
    write_block(edit bytes, low * width, count * width, lanes * width, back)
    write_block(edit bytes, (high - count) * width, count * width, lanes * width, front)
    low += count
    high -= count
  }
}

inline fn read_reversed(
  bytes: [u8],
  start: Bits,
  groups: Size,
  lanes: Lanes,
  width: Width,
  edit block: Block,
) {
  read_block(bytes, start, groups * lanes * width, lanes * width, edit block)
  reverse_groups(edit block, groups)
  if lanes > 1 { reverse_lanes(edit block, lanes, width) }
}

simd fn reverse_groups(edit block: Block, groups: Size) {
  if groups < block_size { return block[..groups].reverse() }

  // With a constant size, this compiles to vector shuffles.
  before = copy block
  for k in 0..block_size { block[k] = before[block_size - 1 - k] }
}
