// Times searches beside a loop over the elements, and exits with 1 if a loop is ever the faster.

import odd_widths { UnsignedArray, Width }
import ../support/programs { parse_number, segment_size }

// Finds the only 1 in a range, starting from its first element or from its last.
data Search { start: Size, end: Size, is_forward: Bool }

fn Search.in_bulk(self, array: UnsignedArray) -> Int {
  slice = array.slice(@start, @end)
  (if @is_forward { slice.find(1) } else { slice.find_last(1) }) else -1
}

fn Search.by_loop(self, array: UnsignedArray) -> Int {
  if @is_forward {
    for index in @start..@end {
      if array.at(index) == 1 { return index - @start }
    }
  } else {
    for index in reverse @start..@end {
      if array.at(index) == 1 { return index - @start }
    }
  }

  -1
}

// Puts a match this many elements from where the search starts, and says whether the search wins.
// Each way gets the best of many rounds, so that a busy machine doesn't decide.
fn beats_loop(edit array: UnsignedArray, search: Search, distance: Size) -> Bool {
  answer = if search.is_forward { distance } else { search.end - search.start - 1 - distance }
  array.set(search.start + answer, 1)

  // The clock counts microseconds, so a round has enough calls to take hundreds of them.
  searches = List.filled(200_000.ceil_div(distance), search)
  var bulk_time = 24h, loop_time = 24h
  for _ in 0..15 {
    start = Clock.monotonic()
    if not searches.all(each => each.in_bulk(array) == answer) { panic("the search is wrong") }
    middle = Clock.monotonic()
    if not searches.all(each => each.by_loop(array) == answer) { panic("the loop is wrong") }
    bulk_time = min(bulk_time, middle - start)
    loop_time = min(loop_time, Clock.monotonic() - middle)
  }

  array.set(search.start + answer, 0)
  (bulk_ns, loop_ns) = (1000 * bulk_time.micros(), 1000 * loop_time.micros())
  name = if search.is_forward { "find" } else { "find_last" }
  what = "{name} in {search.start}..{search.end} at {array.width} bits, {distance} away"
  verdict = if bulk_time < loop_time { "" } else { "  SLOWER" }
  times = "{bulk_ns / searches.size} ns, and a loop {loop_ns / searches.size}"
  Console.print("{what}: {times}{verdict}")
  verdict.is_empty()
}

// Zeros that were never written would all be read from one page, and widening writes them.
fn zeros(width: Width, size: Size) -> UnsignedArray {
  var array = UnsignedArray.filled(1, size, 0)
  array.set_width(width)
  array
}

// These searches start just before the end of a part or a segment, and their match is just after.
fn try_known_cases() -> Bool {
  var is_passing = true
  for width in [19, 33, 64] {
    for size in [1_048_586, 2_097_162, 3_145_738, segment_size + 10] {
      var array = zeros(width, size)
      is_passing &= beats_loop(edit array, Search { start: 0, end: size, is_forward: false }, 299)
    }

    var array = zeros(width, 4_000_000)
    search = Search { start: 1_048_426, end: array.size, is_forward: true }
    is_passing &= beats_loop(edit array, search, 300)
  }

  is_passing
}

// Searches start at several distances from a segment's end, which is also a part's. A loop may win
// on a match that's nearer than these.
fn try_positions(width: Width) -> Bool {
  (cut, reach) = (segment_size, 10_000_000)
  var array = zeros(width, cut + reach), is_passing = true
  for lead in [0, 1, 40, 150, 900, 10_000] {
    var distance = 200
    while distance < reach / 2 {
      forward = Search { start: cut - lead, end: cut + reach, is_forward: true }
      backward = Search { start: cut - reach, end: cut + lead, is_forward: false }
      for search in [forward, backward] { is_passing &= beats_loop(edit array, search, distance) }
      distance += distance / 2
    }
  }

  is_passing
}

fn main() -> u8 {
  is_passing = match Env.args() {
    [] => try_known_cases()
    [width] => try_positions(parse_number(width))
    else => panic("give a width, or nothing")
  }

  if is_passing { 0 } else { 1 }
}
