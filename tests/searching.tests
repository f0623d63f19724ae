import odd_widths { UnsignedArray }
import ./samples {
  largest_unsigned, pushed, ranges, signed_values, size_of_several_rows, unsigned_values,
}

test "searches of a slice agree with a List's, at every width" {
  for width in 1..=64 {
    values = signed_values(width, size_of_several_rows(width))
    array = pushed(width, values)
    for (start, end) in ranges(values.size) {
      slice = array.slice(start, end)
      plain = values[start..end]

      // These include the values just inside and just outside each end.
      for index in [start - 1, start, (start + end) / 2, end - 1, end] {
        value = values.get(index) else 0
        expect slice.find(value) == plain.find(value)
        expect slice.find_last(value) == plain.find_last(value)
        expect slice.count(value) == plain.count(other => other == value)
        expect slice.has(value) == plain.has(value)
      }
    }
  }
}

test "a lone match is found wherever it is" {
  for width in 1..=64 {
    var array = UnsignedArray.filled(width, size_of_several_rows(width), 1)
    for index in 0..array.size {
      array.set(index, 0)
      expect array.find(0) == index and array.find_last(0) == index and array.count(0) == 1
      expect array.count(1) == array.size - 1
      array.set(index, 1)
    }
  }
}

// A field that straddles two words has to match in both.
test "a value that differs in any one bit isn't a match" {
  for width in 1..=64 {
    for value in [0, largest_unsigned(width)] + unsigned_values(width, 1) {
      for bit in 0..width {
        array =
          UnsignedArray.filled(width, 64 + size_of_several_rows(width), value ^ (u64(1) << bit))
        expect array.find(value) is none and array.find_last(value) is none
        expect array.count(value) == 0
      }
    }
  }
}

test "bits from two neighbors aren't a match" {
  array = pushed(4, [u64(0b1100), 0b0011])
  expect not array.has(0b1111) and not array.has(0)
}

test "a value that doesn't fit isn't found, even if its low bits are there" {
  unsigned = pushed(4, [u64(1)])
  expect unsigned.find(17) is none and unsigned.find_last(17) is none and unsigned.count(17) == 0
  expect not pushed(4, [-1]).has(15)
}
