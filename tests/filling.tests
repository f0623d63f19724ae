import odd_widths { DoesNotFit, SignedArray, UnsignedArray, Width }
import ./samples { pushed, ranges, signed_values, size_of_several_rows }

test "filling a range changes just that range, at every width" {
  for width in 1..=64 {
    values = signed_values(width, size_of_several_rows(width))
    original = pushed(width, values)
    for (start, end) in ranges(values.size) {
      var array = copy original, expected = copy values
      array.fill_range(start, end, values[end / 2])
      expected[start..end].fill(values[end / 2])
      expect array == pushed(width, expected)
    }
  }
}

test "filled, fill and grow_to repeat a value" (width: Width, size: u8, more: u8) {
  for value in [0, -1] + signed_values(width, 1) {
    var array = SignedArray.filled(width, size, value)
    expect array == pushed(width, List.filled(size, value))

    array.fill(-1)
    array.grow_to(Int(size) + more, value)
    array.grow_to(0, value)
    expect array == pushed(width, List.filled(size, -1) + List.filled(more, value))
  }
}

test "filling with a value that doesn't fit changes nothing" {
  var array = pushed(3, [u64(1), 2, 3])
  expect array.fill(8) fails DoesNotFit { index: 0, value: 8, width: 3 }
  expect array.fill_range(1, 2, 8) fails DoesNotFit { index: 1, .. }
  expect array.grow_to(9, 8) fails DoesNotFit { index: 3, .. }
  expect array == pushed(3, [u64(1), 2, 3])
  expect UnsignedArray.filled(3, 5, 8) fails DoesNotFit { index: 0, .. }
}

test "a value that doesn't fit is refused even if no copy of it would be stored" {
  var array = UnsignedArray.of(3, [1, 2, 3]), messages = List<Text>()
  array.fill_range(1, 1, 8) catch e { messages.push("{e}") }
  array.grow_to(2, 8) catch e { messages.push("{e}") }
  _ = UnsignedArray.filled(3, 0, 8) catch e { messages.push("{e}") }
  expect messages == [1, 3, 0].map(index => "the value 8 at index {index} doesn't fit in 3 bits")
  expect array == UnsignedArray.of(3, [1, 2, 3])
}
