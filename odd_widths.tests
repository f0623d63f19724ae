// These need the module's private names. The other tests are in tests/.

import random

// A loop stops at its match. A search that shares its parts among the cores can't, so it only keeps
// ahead of the loop if what it reads past the match is in proportion to the way that it has come.
test "a search reads no part that's over twice as far as its match" (width: Width, seed: Int) {
  var rng = random.new(seed)
  part = part_size<u64>(width)
  array = UnsignedArray.zeros(width, 20 * part)
  for _ in 0..50 {
    // Each end is just short of a part's end, or anywhere in a part.
    start = part - rng.below(1 + (part >> rng.below(20)))
    end = 19 * part + rng.below(1 + (part >> rng.below(20)))
    distance = rng.below(1 + ((end - start - 1) >> rng.below(20)))
    for direction in Direction.all {
      wanted = if direction is :forward { start + distance } else { end - 1 - distance }
      found = array.slice(start, end).search(direction, run => {
        first = run.start / width
        passed = if direction is :forward { first - start } else { end - first - run.size }
        if passed > 2 * distance {
          panic("it read a part {passed} away, for a match {distance} away")
        }

        if first <= wanted < first + run.size { wanted - first } else { none }
      })

      expect found == wanted - start
    }
  }
}
