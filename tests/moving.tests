import odd_widths { DoesNotFit, PackedArray }
import ../packed/elements { Element }
import ./samples { Small, Tiny, pushed, ranges, size_of_several_rows, unsigned_values }

fn expect_copy<T: Element>(original: PackedArray<T>, values: [T], from: Int, to: Int, count: Int) {
  var array = copy original, expected = copy values
  array.copy_items(from, to, count)
  expected[to..to + count].copy_from(values[from..from + count])
  expect array == pushed(array.width, expected)
}

test "an overlapping copy behaves as if the source had been saved first, at every width" {
  for width in 1..=64 {
    values = unsigned_values(width, size_of_several_rows(width))
    original = pushed(width, values)
    for (start, end) in ranges(values.size) {
      count = end - start
      for to in [0, start - 1, start, start + 1, start + 64, values.size - count] {
        if 0 <= to <= values.size - count { expect_copy(original, values, start, to, count) }
      }
    }
  }
}

// With one bit to an element, a copy can start anywhere. The longest runs take two rows of words.
test "a copy from any position in a word" {
  values = unsigned_values(1, 1300)
  original = pushed(1, values)
  for from in 0..130 {
    for count in [0, 1, 63, 64, 65, 128, 1100] {
      for to in [64, 101] { expect_copy(original, values, from, to, count) }
    }
  }
}

test "a short copy within, between and across segments" {
  for width in 1..=64 {
    values = unsigned_values(width, 400).map(value => Tiny { value })
    original = pushed(width, values)
    places = [3, 116, 120, 128, 133, 388]
    for from in places {
      for to in places { expect_copy(original, values, from, to, 12) }
    }
  }
}

test "an overlapping copy that takes several rounds, at every width" {
  for width in 1..=64 {
    values = unsigned_values(width, 30_000 / width).map(value => Tiny { value })
    original = pushed(width, values)
    for distance in [1, 7, 64, values.size / 40, values.size / 3] {
      count = values.size - distance - 5
      expect_copy(original, values, 3, 3 + distance, count)
      expect_copy(original, values, 3 + distance, 3, count)
    }
  }
}

// The first and last parts have lengths around the shortest that can be moved in place.
test "a long copy over a short distance, at every width" {
  for width in 1..=64 {
    part = min((1 << 13) >> u64(width - 1).bit_width(), 1 << 12)
    values = unsigned_values(width, 20 * part).map(value => Small { value })
    original = PackedArray<Small>.of(width, values)
    for distance in [1, 128 / width] {
      for more in -1..=1 {
        short = distance + 528.ceil_div(width) + more
        (to, count) = (2 * part - short, 16 * part + 2 * short)
        for from in [to - distance, to + distance] {
          var array = copy original, expected = copy values
          array.copy_items(from, to, count)
          expected[to..to + count].copy_from(values[from..from + count])
          expect array == PackedArray<Small>.of(width, expected)
        }
      }
    }
  }
}

test "insertion and removal keep the other elements in order, at every width" {
  for width in 1..=64 {
    values = unsigned_values(width, size_of_several_rows(width))
    original = pushed(width, values)
    for (start, end) in ranges(values.size) {
      var array = copy original
      value = values[end / 2]
      array.insert(start, value)
      expect array == pushed(width, values[..start] + [value] + values[start..])
      expect array.remove(start) == value and array == original

      array.remove_range(start, end)
      expect array == pushed(width, values[..start] + values[end..])
    }
  }
}

test "inserting a value that doesn't fit changes nothing" {
  var array = pushed(3, [1, 2, 3])
  expect array.insert(1, 4) fails DoesNotFit { index: 1, value: 4, width: 3 }
  expect array == pushed(3, [1, 2, 3])
}
