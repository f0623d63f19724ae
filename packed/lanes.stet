// Rearranges several elements at once inside each field of a block. Such a field is a *group* of 1,
// 2, 4, 8, 16, 32 or 64 elements, and each of those is a *lane*. Every function here takes one step
// for each doubling, in which half of the lanes move by the same distance.

import ./blocks { Block, block_size }
import ./fields { Shift, Width, low_mask }
import ./patterns { repeat }

pub type Lanes = Int where 1 <= it <= 64

// Returns the most lanes of this width that a group can have.
pub inline fn lanes_for(width: Width) -> Lanes { 64 >> u64(width - 1).bit_width() }

// Drops the top bits of each lane, and closes the gaps.
pub simd fn narrow_lanes(edit block: Block, lanes: Lanes, wide: Width, narrow: Width) {
  require narrow < wide, lanes * wide <= 64

  if lanes == 1 {
    for k in 0..block_size { block[k] &= low_mask(narrow) }
  }

  // Each step joins neighboring runs of lanes that have no gaps left inside them.
  var run = 1
  while run < lanes {
    stay = repeat(low_mask(run * narrow), 2 * run * wide)
    moved = stay <<% (run * narrow)
    distance = Shift(run * (wide - narrow))
    for k in 0..block_size {
      block[k] = (block[k] & stay) | ((block[k] >> distance) & moved)
    }

    run *= 2
  }
}

// Spreads the lanes apart, and fills the gaps with zeros, or with the sign if they're signed.
pub simd fn widen_lanes(
  edit block: Block,
  lanes: Lanes,
  narrow: Width,
  wide: Width,
  is_signed: Bool,
) {
  require narrow < wide, lanes * wide <= 64

  // These are narrowing's steps, backward.
  var run = lanes / 2
  while run > 0 {
    stay = repeat(low_mask(run * narrow), 2 * run * wide)
    moved = stay <<% (run * narrow)
    distance = Shift(run * (wide - narrow))
    for k in 0..block_size {
      block[k] = (block[k] & stay) | ((block[k] & moved) <<% distance)
    }

    run /= 2
  }

  if not is_signed { return }
  signs = repeat(u64(1) << (narrow - 1), wide)
  for k in 0..block_size {
    // The bit above a negative lane's gap, minus the gap's first bit, is a gap full of ones.
    gaps = (block[k] & signs) <<% 1
    block[k] |= (gaps <<% (wide - narrow)) -% gaps
  }
}

// Reverses the order of the lanes in each group.
pub simd fn reverse_lanes(edit block: Block, lanes: Lanes, width: Width) {
  require lanes * width <= 64

  // Each step swaps neighboring runs of lanes.
  var run = 1
  while run < lanes {
    distance = Shift(run * width)
    lower = repeat(low_mask(distance), 2 * distance)
    for k in 0..block_size {
      block[k] = ((block[k] & lower) <<% distance) | ((block[k] >> distance) & lower)
    }

    run *= 2
  }
}
