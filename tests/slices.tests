import ./samples { pushed, ranges, signed_values }

test "a slice reads its own elements and no others, at every width" {
  for width in 1..=64 {
    values = signed_values(width, 100)
    array = pushed(width, values)
    for (start, end) in ranges(values.size) {
      slice = array.slice(start, end)
      expect slice.width == width and slice.size == end - start
      expect slice.is_empty() == (start == end)
      expect slice.values().list() == values[start..end]
      for index in -1..=slice.size { expect slice.get(index) == values[start..end].get(index) }
    }
  }
}

test "a loop's values carry on each time that its buffer is refilled" {
  for width in 1..=64 {
    values = signed_values(width, 800)
    array = pushed(width, values)
    for size in [255, 256, 257, 512, 797] {
      expect array.slice(3, 3 + size).values().list() == values[3..3 + size]
    }
  }
}

test "a slice of a slice counts from the first one's start" {
  array = pushed(7, [10, 11, 12, 13, 14, 15])
  inner = array.slice(1, 5).slice(2, 4)
  expect inner.values().list() == [13, 14] and inner.at(0) == 13
}

test "a for loop visits each value" {
  array = pushed(7, [10, -11, 12])
  var seen = List<Int>()
  for value in array.values() { seen.push(value) }
  expect seen == [10, -11, 12]
}
