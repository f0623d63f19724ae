import odd_widths { DoesNotFit, PackedArray, SignedArray, Width, UnsignedArray }
import ../packed/elements { Element }
import ./samples {
  SignedTiny, largest_signed, largest_unsigned, pushed, signed_values, size_of_several_rows,
  smallest_signed, unsigned_values,
}

test "the narrowest width, worked by hand" {
  expect UnsignedArray.new(19).narrowest_width() == 1
  expect pushed(19, [u64(0), 0]).narrowest_width() == 1
  expect pushed(19, [u64(3), 255, 4]).narrowest_width() == 8
  expect pushed(19, [u64(3), 256, 4]).narrowest_width() == 9
  expect pushed(19, [0, -1]).narrowest_width() == 1
  expect pushed(19, [1]).narrowest_width() == 2
  expect pushed(19, [127, -128]).narrowest_width() == 8
  expect pushed(19, [128, -128]).narrowest_width() == 9
  expect pushed(19, [127, -129]).narrowest_width() == 9
}

test "the narrowest width of each width's extreme values" {
  for width in 1..=64 {
    var unsigned = UnsignedArray.new(width)
    var highs = SignedArray.new(width)
    var lows = SignedArray.new(width)
    for needed in 1..=width {
      unsigned.push(largest_unsigned(needed))
      highs.push(largest_signed(needed))
      lows.push(smallest_signed(needed))
      expect unsigned.narrowest_width() == needed
      expect highs.narrowest_width() == needed and lows.narrowest_width() == needed
    }
  }
}

test "one wide value counts wherever it is, unless it's outside the slice" {
  for width in 2..=64 {
    size = size_of_several_rows(width)
    var unsigned = UnsignedArray.filled(width, size, 1)
    var signed = SignedArray.filled(width, size, -1)
    for index in 0..size {
      needed = 2 + index % (width - 1)
      unsigned.set(index, largest_unsigned(needed - 1) + 1)
      signed.set(index, smallest_signed(needed))
      expect unsigned.narrowest_width() == needed and signed.narrowest_width() == needed
      for (start, end) in [(0, index), (index + 1, size)] {
        expect unsigned.slice(start, end).narrowest_width() == 1
        expect signed.slice(start, end).narrowest_width() == 1
      }

      unsigned.set(index, 1)
      signed.set(index, -1)
    }
  }
}

test "the narrowest width of values that grow" {
  for width in 1..=64 {
    values = List.filled_by(3000, index => smallest_signed(index * width / 3000 + 1))
    array = SignedArray.of(64, values)
    small = PackedArray<SignedTiny>.of(width, values.map(value => SignedTiny { value }))
    for end in [1, 1024, 1025, 2049, 3000] {
      needed = (end - 1) * width / 3000 + 1
      expect array.slice(0, end).narrowest_width() == needed
      expect small.slice(0, end).narrowest_width() == needed
    }
  }
}

test "one wide value counts on either side of a measured run's end" (width: Width) {
  for index in [1023, 1024, 1025, 2999] {
    var array = UnsignedArray.filled(width, 3000, 0)
    array.set(index, largest_unsigned(width))
    expect array.narrowest_width() == width and array.slice(0, index).narrowest_width() == 1
  }
}

fn expect_round_trip<T: Element>(values: [T], narrow: Width, wide: Width) {
  original = pushed(narrow, values)
  var array = copy original
  array.set_width(wide)
  expect array == pushed(wide, values)
  array.set_width(narrow)
  expect array == original
}

test "changing between any two widths keeps every value" {
  for wide in 1..=64 {
    // This is many rows, and ends partway through a group.
    size = 2 * 64 * (64 / wide) + 3
    for narrow in 1..=wide {
      expect_round_trip(unsigned_values(narrow, size), narrow, wide)
      expect_round_trip(signed_values(narrow, size), narrow, wide)
    }
  }
}

test "changing the width of an array that takes several rounds" {
  for wide in 2..=64 {
    for narrow in [1, wide / 2, wide - 1] {
      values = signed_values(narrow, 40_000 / wide).map(value => SignedTiny { value })
      expect_round_trip(values, narrow, wide)
    }
  }
}

test "changing the width of a short array" (first: Width, second: Width) {
  (narrow, wide) = (min(first, second), max(first, second))
  for size in [0, 1, 2, 63, 64, 65, 128] {
    expect_round_trip(signed_values(narrow, size), narrow, wide)
  }
}

fn expect_refusal<T: Element>(original: PackedArray<T>, index: Size, value: T, narrow: Width) {
  var array = copy original
  array.set(index, value)
  before = copy array
  expect array.set_width(narrow) fails DoesNotFit { .. }
  array.set_width(narrow) catch e { expect e.index == index and e.width == narrow }
  expect array == before
}

test "narrowing is refused, with the array untouched, if one value wouldn't fit" {
  for wide in 2..=64 {
    size = size_of_several_rows(wide)
    for narrow in 1..wide {
      unsigned = UnsignedArray.of(wide, unsigned_values(narrow, size))
      signed = SignedArray.of(wide, signed_values(narrow, size))
      for index in [0, size * narrow / wide, size - 1] {
        expect_refusal(unsigned, index, largest_unsigned(narrow) + 1, narrow)
        expect_refusal(unsigned, index, largest_unsigned(wide - 1) + 1, narrow)
        expect_refusal(signed, index, largest_signed(narrow) + 1, narrow)
        expect_refusal(signed, index, smallest_signed(narrow) - 1, narrow)
        expect_refusal(signed, index, smallest_signed(wide), narrow)
      }
    }
  }
}

test "a refusal to narrow names the first value that's in the way" {
  var array = pushed(19, [5, -300, 70_000])
  expect array.set_width(8) fails DoesNotFit { index: 1, value: -300, width: 8 }
}

test "a refusal names the first value that's in the way, whichever part or segment has it" {
  var array = PackedArray<SignedTiny>.filled(19, 600, SignedTiny { value: -128 })
  for index in reverse 0..array.size {
    array.set(index, SignedTiny { value: 128 + index })
    expect array.set_width(8) fails DoesNotFit { .. }
    array.set_width(8) catch e {
      expect e == DoesNotFit { index, value: 128 + index, width: 8 }
    }
  }
}
