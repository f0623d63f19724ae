// Rearranges several elements at once inside each field of a row. Such a field is a *group* of 1,
// 2, 4, 8, 16, 32 or 64 elements, and each of those is a *lane*. Every function here takes one step
// for each doubling, in which half of the lanes move by the same distance.

import ./fields { Shift, Width, low_mask }
import ./patterns { repeat }
import ./rows { Row, row_of }

const max_steps = 6

// A group has 2^steps lanes.
pub type Steps = Int where 0 <= it <= max_steps

// Returns the steps for the largest group of this width that fits in a word.
pub inline fn steps_for(width: Width) -> Steps {
  claim 32 < width << result <= 64

  max_steps - u64(width - 1).bit_width()
}

// For each step, the bits that it selects and how far lanes move. Step 0 has the shortest runs of
// lanes. `used` has the bits of a group that matter.
pub type Plan {
  steps: Steps,
  used: u64,
  masks: [u64; max_steps] = [0; max_steps],
  distances: [Shift; max_steps] = [0; max_steps],
}

// Returns the plan for `narrowed` or `widened`.
pub inline fn Plan.resizing(from: Width, to: Width) -> Plan {
  claim never panics

  (narrow, wide) = (min(from, to), max(from, to))
  steps = steps_for(wide)
  var plan = Plan { steps, used: repeat(low_mask(narrow), from) & low_mask(from << steps) }
  for step in 0..steps {
    plan.masks[step] = repeat(low_mask(narrow << step), (2 * wide) << step)
    plan.distances[step] = (wide - narrow) << step
  }

  plan
}

// Drops the top bits of each lane, and closes the gaps. Each step joins neighboring runs of lanes
// that have no gaps left inside them.
pub inline fn Plan.narrowed(self, groups: Row) -> Row {
  var row = row_of(k => groups[k] & @used)
  for step in 0..@steps {
    (stay, distance) = (@masks[step], @distances[step])
    row = row_of(k => (row[k] & stay) | ((row[k] & ~stay) >> distance))
  }

  row
}

// Spreads the lanes apart, and leaves zeros in the gaps. These are narrowing's steps, backward.
pub inline fn Plan.widened(self, groups: Row) -> Row {
  var row = row_of(k => groups[k] & @used)
  for step in reverse 0..@steps {
    (stay, distance) = (@masks[step], @distances[step])
    row = row_of(k => (row[k] & stay) | ((row[k] & ~stay) <<% distance))
  }

  row
}

// Returns the plan for `reversed`.
pub inline fn Plan.reversing(width: Width) -> Plan {
  claim never panics

  steps = steps_for(width)
  var plan = Plan { steps, used: low_mask(width << steps) }
  for step in 0..steps {
    plan.masks[step] = repeat(low_mask(width << step), (2 * width) << step)
    plan.distances[step] = width << step
  }

  plan
}

// Reverses the order of the lanes in each group. Each step swaps neighboring runs of lanes.
pub inline fn Plan.reversed(self, groups: Row) -> Row {
  var row = row_of(k => groups[k] & @used)
  for step in 0..@steps {
    (lower, distance) = (@masks[step], @distances[step])
    row = row_of(k => ((row[k] & lower) <<% distance) | ((row[k] & ~lower) >> distance))
  }

  row
}
