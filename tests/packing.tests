import odd_widths { DoesNotFit, SignedArray, UnsignedArray }
import ./samples {
  largest_signed, largest_unsigned, pushed, ranges, signed_values, unsigned_values,
}

test "a list is packed as its values would be one by one, at every width" {
  for width in 1..=64 {
    for size in [0, 1, 63, 64, 65, 200] {
      unsigned = unsigned_values(width, size)
      expect UnsignedArray.of(width, unsigned) == pushed(width, unsigned)
      expect pushed(width, unsigned).list() == unsigned

      signed = signed_values(width, size)
      expect SignedArray.of(width, signed) == pushed(width, signed)
      expect pushed(width, signed).list() == signed
    }
  }
}

test "any range can be unpacked, overwritten or appended, at every width" {
  for width in 1..=64 {
    values = signed_values(width, 300)
    others = signed_values(width, 301)
    original = pushed(width, values)
    for (start, end) in ranges(values.size) {
      expect original.slice(start, end).list() == values[start..end]

      var array = copy original
      array.pack_from(start, others[start..end])
      expect array == pushed(width, values[..start] + others[start..end] + values[end..])

      array.truncate(start)
      array.extend(values[start..])
      expect array == original
    }
  }
}

test "a list with a value that doesn't fit changes nothing, and the first such value is named" {
  for width in 1..64 {
    values = unsigned_values(width, 100) + [largest_unsigned(width) + 1, u64.max_value()]
    original = pushed(width, unsigned_values(width, 110))
    var array = copy original
    expect array.extend(values) fails DoesNotFit { index: 210, .. }
    expect array.pack_from(3, values) fails DoesNotFit { index: 103, .. }
    expect array == original
    expect SignedArray.of(width, [-1, largest_signed(width) + 1]) fails DoesNotFit { index: 1, .. }
  }
}
