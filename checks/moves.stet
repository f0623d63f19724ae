// Measures the memory that moving an array's elements takes. A process measures one array, since
// memory that an earlier move had freed would be reused.

import odd_widths { UnsignedArray, Width }
import random
import ../support/programs { parse_number }
import ./budget { expect_within, growing_by }

const billion = 1_000_000_000

// Returns an array in which each value is its index, or as many of its low bits as fit.
fn counting(width: Width, size: Size) -> UnsignedArray {
  var array = UnsignedArray.new(width), values = List.filled(4096, u64(0))
  array.reserve(size)
  while array.size < size {
    for k in 0..values.size { values[k] = low_bits(array.size + k, width) }
    array.extend(values.first_items(size - array.size))
  }

  array
}

fn low_bits(number: Int, width: Width) -> u64 { u64(number) & (u64.max_value() >> (64 - width)) }

// Checks that the elements in start..end count up from `first`.
fn expect_counting(array: UnsignedArray, start: Size, end: Size, first: Int) {
  var number = first
  for value in array.slice(start, end).values() {
    if value != low_bits(number, array.width) { panic("wrong at {start + number - first}") }
    number += 1
  }
}

fn remove_first(edit array: UnsignedArray, count: Size) {
  size = array.size
  expect_within(
    growing_by(0),
    "removing {count} at {array.width} bits",
    () => array.remove_range(0, count),
  )
  if array.size != size - count { panic("it has {array.size} elements") }
  expect_counting(array, 0, array.size, count)
}

fn remove_and_copy_back() {
  var array = counting(33, billion)
  remove_first(edit array, 490)
  expect_within(growing_by(0), "copying up by 490", () => array.copy_items(0, 490, 999_999_020))
  expect_counting(array, 0, 490, 490)
  expect_counting(array, 490, 999_999_510, 490)
}

// Draws a distance between each power of two and the next, and one of the calls that move elements.
// The array has 2 GiB, so that a cost of a few percent would show.
fn try_distances(width: Width) {
  size = (16 << 30) / width
  var array = UnsignedArray.filled(width, size, 1), rng = random.new(width)
  source = UnsignedArray.filled(width, 1 << 24, 1)
  expect_within(growing_by(0), "moving by any distance at {width} bits", () => {
    for power in 0..24 {
      distance = (1 << power) + rng.below(1 << power)
      index = rng.below(1000)
      match rng.below(3) {
        0 => array.copy_items(index, index + distance, size - index - distance)
        1 => array.copy_items(index + distance, index, size - index - distance)
        else => {
          array.remove_range(index, index + distance)
          array.insert_from(index, source.slice(0, distance))
        }
      }
    }
  })
}

fn main() {
  match Env.args() {
    ["remove_and_copy_back"] => remove_and_copy_back()
    ["distances", width] => try_distances(parse_number(width))
    ["remove", width, count] => {
      var array = counting(parse_number(width), billion)
      remove_first(edit array, parse_number(count))
    }
    else => panic("name a case")
  }
}
