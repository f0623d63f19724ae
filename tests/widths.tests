import odd_widths { SignedArray, UnsignedArray }
import ./samples { largest_signed, largest_unsigned, pushed, size_of_several_rows, smallest_signed }

test "the narrowest width, worked by hand" {
  expect UnsignedArray.new(19).narrowest_width() == 1
  expect pushed(19, [u64(0), 0]).narrowest_width() == 1
  expect pushed(19, [u64(3), 255, 4]).narrowest_width() == 8
  expect pushed(19, [u64(3), 256, 4]).narrowest_width() == 9
  expect pushed(19, [0, -1]).narrowest_width() == 1
  expect pushed(19, [1]).narrowest_width() == 2
  expect pushed(19, [127, -128]).narrowest_width() == 8
  expect pushed(19, [128, -128]).narrowest_width() == 9
  expect pushed(19, [127, -129]).narrowest_width() == 9
}

test "the narrowest width of each width's extreme values" {
  for width in 1..=64 {
    var unsigned = UnsignedArray.new(width)
    var highs = SignedArray.new(width)
    var lows = SignedArray.new(width)
    for needed in 1..=width {
      unsigned.push(largest_unsigned(needed))
      highs.push(largest_signed(needed))
      lows.push(smallest_signed(needed))
      expect unsigned.narrowest_width() == needed
      expect highs.narrowest_width() == needed and lows.narrowest_width() == needed
    }
  }
}

test "one wide value counts wherever it is, unless it's outside the slice" {
  for width in 2..=64 {
    size = size_of_several_rows(width)
    var unsigned = UnsignedArray.filled(width, size, 1)
    var signed = SignedArray.filled(width, size, -1)
    for index in 0..size {
      needed = 2 + index % (width - 1)
      unsigned.set(index, largest_unsigned(needed - 1) + 1)
      signed.set(index, smallest_signed(needed))
      expect unsigned.narrowest_width() == needed and signed.narrowest_width() == needed
      for (start, end) in [(0, index), (index + 1, size)] {
        expect unsigned.slice(start, end).narrowest_width() == 1
        expect signed.slice(start, end).narrowest_width() == 1
      }

      unsigned.set(index, 1)
      signed.set(index, -1)
    }
  }
}
