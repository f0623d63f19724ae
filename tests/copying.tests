import odd_widths { DoesNotFit }
import ./samples { pushed, ranges, signed_values, size_of_several_rows, unsigned_values }

test "any slice can be copied, inserted or appended, at every width" {
  for width in 1..=64 {
    values = unsigned_values(width, size_of_several_rows(width))
    others = unsigned_values(width, values.size + 1)
    source = pushed(width, values)
    original = pushed(width, others)
    for (start, end) in ranges(values.size) {
      slice = source.slice(start, end)
      plain = values[start..end]
      expect slice.to_array() == pushed(width, plain)

      index = (others.size - slice.size) / 2
      var array = copy original
      array.copy_from(index, slice)
      expect array == pushed(width, others[..index] + plain + others[index + slice.size..])

      array = copy original
      array.insert_from(index, slice)
      array.extend_from(slice)
      expect array == pushed(width, others[..index] + plain + others[index..] + plain)
    }
  }
}

test "a copy between any two widths keeps every value" {
  for from in 1..=64 {
    for to in 1..=64 {
      values = signed_values(min(from, to), 2 * 64 * (64 / max(from, to)) + 9)
      source = pushed(from, values)
      var array = pushed(to, List.filled(values.size, -1))
      array.copy_from(1, source.slice(3, values.size))
      expect array == pushed(to, [-1] + values[3..] + [-1, -1])
    }
  }
}

test "a slice with a value that doesn't fit changes nothing" {
  source = pushed(19, [u64(999), 1, 8, 2])
  var array = pushed(3, [u64(7), 7, 7, 7])
  expect array.copy_from(1, source.slice(1, 4)) fails DoesNotFit { index: 2, value: 8, width: 3 }
  expect array.insert_from(0, source.slice(1, 4)) fails DoesNotFit { index: 1, .. }
  expect array.extend_from(source.slice(1, 4)) fails DoesNotFit { index: 5, .. }
  expect array == pushed(3, [u64(7), 7, 7, 7])
}
