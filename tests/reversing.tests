import odd_widths { PackedArray }
import ./samples { Tiny, pushed, ranges, unsigned_values }

test "reversing a range changes just that range, at every width" {
  for width in 1..=64 {
    // This is many rows of groups.
    values = unsigned_values(width, 5 * 64 * (64 / width) + 3)
    original = pushed(width, values)
    for (start, end) in ranges(values.size) {
      var array = copy original, expected = copy values
      array.reverse_range(start, end)
      expected[start..end].reverse()
      expect array == pushed(width, expected)
    }
  }
}

// The two ends can meet anywhere in a group or a row.
test "reversing an array of each small size, at every width" {
  for width in 1..=64 {
    for size in 0..=260 {
      values = unsigned_values(width, size)
      var array = pushed(width, values)
      array.reverse()
      expect array == pushed(width, values.reversed())
    }
  }
}

// These are too long to be saved on the stack, and take several rounds.
test "reversing a long range" {
  for width in 1..=64 {
    for more in [0, 1] {
      var values = unsigned_values(width, 40_000 / width + more).map(value => Tiny { value })
      var array = PackedArray<Tiny>.of(width, values)
      array.reverse_range(3, values.size - 2)
      values[3..values.size - 2].reverse()
      expect array == pushed(width, values)
    }
  }
}
