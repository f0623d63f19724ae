import odd_widths { DoesNotFit, PackedArray, SignedArray, UnsignedArray, Width }
import ./samples {
  SignedTiny, largest_signed, largest_unsigned, pushed, signed_values, smallest_signed,
  unsigned_values, values_of,
}

test "values read back as they were stored, at every width" {
  for width in 1..=64 {
    unsigned = unsigned_values(width, 130) + [0, largest_unsigned(width)]
    expect values_of(pushed(width, unsigned)) == unsigned

    signed = signed_values(width, 130) + [smallest_signed(width), -1, 0, largest_signed(width)]
    expect values_of(pushed(width, signed)) == signed
  }
}

// In 65 elements, a field starts at every position in a word that its width allows.
test "writing one element never disturbs another" {
  for width in 1..=64 {
    for (background, value) in [(0, -1), (-1, 0)] {
      var array = pushed(width, List.filled(65, background))
      for index in 0..65 {
        array.set(index, value)
        for other in 0..65 {
          expect array.at(other) == if other == index { value } else { background }
        }

        array.set(index, background)
      }
    }
  }
}

test "writing one element never disturbs another, across segments" {
  for width in 1..=64 {
    (zero, ones) = (SignedTiny { value: 0 }, SignedTiny { value: -1 })
    var array = pushed(width, List.filled(260, zero))
    for index in [0, 127, 128, 129, 255, 256, 259] {
      array.set(index, ones)
      expect values_of(array) == List.filled_by(260, k => if k == index { ones } else { zero })
      array.set(index, zero)
    }
  }
}

test "arrays with the same values are equal, however their segments came and went" {
  for width in 1..=64 {
    values = signed_values(width, 400).map(value => SignedTiny { value })
    var array = pushed(width, values)
    for size in [385, 384, 383, 128, 0] {
      array.truncate(size)
      expect array == pushed(width, values[..size])
      expect array == PackedArray<SignedTiny>.of(width, values[..size])

      array.reserve(300)
      array.grow_to(size + 300, SignedTiny { value: 0 })
      expect array.slice(size, size + 300).to_array()
        == PackedArray<SignedTiny>.filled(width, 300, SignedTiny { value: 0 })
    }
  }
}

test "a value just outside the width's range is refused, and nothing changes" {
  for width in 1..64 {
    var unsigned = pushed(width, [u64(1)])
    expect unsigned.set(0, largest_unsigned(width) + 1) fails DoesNotFit { index: 0, .. }
    expect unsigned.push(u64.max_value()) fails DoesNotFit { index: 1, .. }
    expect unsigned == pushed(width, [u64(1)])

    var signed = pushed(width, [-1])
    for value in [
      largest_signed(width) + 1,
      smallest_signed(width) - 1,
      Int.min_value(),
      Int.max_value(),
    ] {
      expect signed.set(0, value) fails DoesNotFit { index: 0, .. }
      expect signed.push(value) fails DoesNotFit { index: 1, .. }
    }

    expect signed == pushed(width, [-1])
  }
}

test "a refusal names the value, its index and the width" {
  var signed = SignedArray.new(4), unsigned = UnsignedArray.new(63), messages = List<Text>()
  signed.push(-9) catch e { messages.push("{e}") }
  unsigned.push(u64.max_value()) catch e { messages.push("{e}") }
  expect messages == [
    "the value -9 at index 0 doesn't fit in 4 bits",
    "the value 18446744073709551615 at index 0 doesn't fit in 63 bits",
  ]
}

test "get returns none outside the array" {
  array = pushed(5, [7, -7])
  expect array.get(0) == 7 and array.get(1) == -7
  expect array.get(each(-1, 2, Int.min_value(), Int.max_value())) is none
}

test "pop and truncate leave no trace of what they removed" (width: Width, size: u8) {
  var array = pushed(width, List.filled(Int(size) + 70, -1))
  array.truncate(1000)
  array.truncate(Int(size) + 1)
  expect array.pop() == -1
  array.shrink_to_fit()
  expect array == pushed(width, List.filled(size, -1))

  array.truncate(0)
  array.reserve(100)
  expect array.is_empty() and array.pop() is none and array == SignedArray.new(width)
}

test "an element costs its width in bits" {
  for width in 1..=64 {
    expect pushed(width, unsigned_values(width, 128)).byte_size() == 128 * width / 8 + 8
  }
}
