import ./samples { pushed, ranges, unsigned_values }

test "reversing a range changes just that range, at every width" {
  for width in 1..=64 {
    // This is more than two blocks from each end.
    values = unsigned_values(width, 5 * 64 * (64 / width) + 3)
    original = pushed(width, values)
    for (start, end) in ranges(values.size) {
      var array = copy original, expected = copy values
      array.reverse_range(start, end)
      expected[start..end].reverse()
      expect array == pushed(width, expected)
    }
  }
}

// The two ends can meet anywhere in a group or a block.
test "reversing an array of each small size, at every width" {
  for width in 1..=64 {
    for size in 0..=260 {
      values = unsigned_values(width, size)
      var array = pushed(width, values)
      array.reverse()
      expect array == pushed(width, values.reversed())
    }
  }
}
