// Runs each kind of operation on a billion 19-bit numbers, whose bit positions are far past 2^32.

import odd_widths { DoesNotFit, UnsignedArray }

const size = 1_000_000_000

// Element i starts as i % period, which needs 18 bits.
const period = 250_007

// This needs all 19 bits, so it differs from every other element.
const marker: u64 = 500_000

fn check(is_true: Bool, what: Str) {
  if not is_true { panic("wrong: {what}") }
}

// Checks a million elements, spread over the whole array.
fn check_values(array: UnsignedArray, what: Str, first_index_of: fn(Int) -> Int) {
  for index in 0..size by 997 {
    check(array.at(index) == u64(first_index_of(index) % period), what)
  }

  check(array.at(size - 1) == u64(first_index_of(size - 1) % period), what)
}

fn main() {
  var array = UnsignedArray.new(19)
  values = List.filled_by(period, index => u64(index))
  array.reserve(size + 1)
  while array.size < size { array.extend(values.first_items(size - array.size)) }
  check(array.byte_size() == size * 19 / 8 + 8, "byte_size")
  check(array.count(0) == size.ceil_div(period), "count")

  array.insert(5, marker)
  check(array.find_last(marker) == 5, "insert")
  array.reverse()
  check(array.find(marker) == size - 5, "reverse")

  var refused_at = -1
  array.set_width(18) catch DoesNotFit { index, .. } { refused_at = index }
  check(refused_at == size - 5 and array.width == 19, "refusing to narrow")
  check(array.remove(size - 5) == marker and array.narrowest_width() == 18, "remove")

  for width in [18, 20] {
    array.set_width(width)
    check(array.byte_size() == size * width / 8 + 8, "byte_size")
    check_values(array, "set_width", index => size - 1 - index)
  }

  array.copy_items(1, 0, size - 1)
  check_values(array, "copy_items", index => max(size - 2 - index, 0))
  array.fill_range(1, size - 1, marker)
  check(array.count(marker) == size - 2, "fill_range")
}
