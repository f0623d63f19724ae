// Measures the memory that the system really gives an array, through changes of width, shrinking,
// saving and loading.

import odd_widths { LoadError, UnsignedArray }
import ../support/programs { give_whole_pieces, parse_number, repeating, segment_size }
import ./budget { Budget, expect_within, holding, packed }

// The changes that may need the most memory come last, so that their peak hides no other's.
fn exercise(size: Size) {
  Console.print("{size.with_commas()} elements")
  var array = UnsignedArray.new(19)
  values = List.filled_by(100_000, index => u64(index % 1000))
  expect_within(holding(packed(size, 19)), "extend", () => array = repeating(19, size, values))
  expect_within(holding(array.byte_size()), "byte_size", () => {})

  wide = packed(size, 24)
  expect_within(holding(wide), "widen", () => array.set_width(24))
  expect_within(holding(wide), "staged copy", () => array.copy_items(0, size / 4, size / 2))
  expect_within(holding(wide), "sliding copy", () => array.copy_items(0, 1, size - 1))
  expect_within(holding(wide), "reverse", () => array.reverse())
  expect_within(holding(wide), "narrow", () => array.set_width(14))

  narrow = packed(size, 14)
  segment = packed(min(size, segment_size), 14)
  budget = Budget { peak: wide + segment, held: narrow }
  expect_within(budget, "shrink", () => array.shrink_to_fit())

  array.truncate(size / 10)
  expect_within(
    Budget { ..budget, held: narrow / 10 },
    "truncate and shrink",
    () => array.shrink_to_fit(),
  )
}

// The peak in `exercise` would hide this one's, so it gets a process of its own. The array is grown
// without `reserve`, which mustn't cost a second copy either.
fn truncate_and_shrink(size: Size) {
  Console.print("{size.with_commas()} elements, of which a tenth are kept")
  var array = UnsignedArray.new(19)
  (whole, kept) = (packed(size, 19), packed(size / 10, 19))
  expect_within(holding(whole), "grow", () => {
    while array.size < size { array.grow_to(min(array.size + 100_000, size), 1) }
  })

  // Truncating frees the later segments, and shrinking then copies just what's kept.
  array.truncate(size / 10)
  peak = max(whole, packed(min(size, segment_size), 19) + kept)
  expect_within(Budget { peak, held: kept }, "truncate and shrink", () => array.shrink_to_fit())
}

fn sample_array(width: Int, size: Size) -> UnsignedArray {
  repeating(width, size, List.filled_by(100_003, index => u64(index * 5 % (1 << min(width, 19)))))
}

// Saves an array, and cuts the bytes into pieces of an odd size, apart from the last.
fn give_pieces(array: UnsignedArray, add: fn([u8]) fails LoadError) fails LoadError {
  var waiting = List<u8>()
  array.save_with(piece => {
    waiting.extend(piece)
    give_whole_pieces(edit waiting, add)
  })

  add(waiting)
}

fn refuse_false_promise(edit array: UnsignedArray) {
  var bytes = UnsignedArray.new(64).save()
  bytes.store_le64(8, 1 << 56)
  bytes.truncate(16)
  bytes.grow_by(100, 0)
  var refusals = 0
  _ = UnsignedArray.load(bytes) catch :cut_short { refusals += 1 }
  array.append_saved(bytes) catch LoadError.cut_short { refusals += 1 }
  if refusals != 2 { panic("it should be cut short") }
}

fn save_and_load(size: Size) {
  Console.print("{size.with_commas()} elements, saved and loaded")
  (array, whole) = (sample_array(19, size), packed(size, 19))
  var total = 0
  expect_within(holding(whole), "save", () => array.save_with(piece => total += piece.size))
  if total != whole + 20 or total != array.saved_size() { panic("it saved {total} bytes") }

  var loaded = UnsignedArray.new(1)
  expect_within(holding(2 * whole), "load", () => {
    loaded = UnsignedArray.load_with(add => give_pieces(array, add))
  })

  if loaded != array { panic("it loaded another array") }
}

// The column starts with no room to spare, and mustn't be held twice as it grows.
fn append(size: Size, from: Int, to: Int) {
  Console.print("{size.with_commas()} elements of {from} bits, appended to as many of {to}")
  var column = sample_array(to, size)
  day = sample_array(from, size)
  before = packed(size, from) + packed(size, to)
  expect_within(holding(before), "a false promise", () => refuse_false_promise(edit column))

  after = before + packed(size, to)
  expect_within(
    holding(after),
    "append",
    () => column.append_saved_with(add => give_pieces(day, add)),
  )
  if column.size != 2 * size { panic("it has {column.size} elements") }
  for index in 0..size by 997 {
    if column.at(size + index) != day.at(index) { panic("wrong at {index}") }
  }
}

// Returns 64-bit values that need `first` bits at the start, and rise evenly to `last`.
fn rising_array(size: Size, first: Int, last: Int) -> UnsignedArray {
  var array = UnsignedArray.new(64)
  array.reserve(size)
  for width in first..=last {
    end = size * (width - first + 1) / (last - first + 1)
    array.grow_to(end, (u64(1) << (width - 1)) | u64(width % 2))
  }

  array
}

// A refusal may cost the values that arrived, but not a wider column. An append may cost the wider
// column, but not its new values twice, or at the width that they were saved at.
fn widen(size: Size, added: Size, from: Int, first: Int, last: Int) {
  Console.print("{added.with_commas()} elements of {first} to {last} bits, for a column of {from}")
  var column = sample_array(from, size)
  day = rising_array(added, first, last)
  arrived = packed(size, from) + packed(added, 64) + packed(added, first + last) / 2
  expect_within(Budget { peak: arrived }, "a refusal", () => {
    column.append_widening_with(add => {
      give_pieces(day, add)
      add([0])
    }) catch :too_long {}
  })

  if column.size != size or column.width != from { panic("it should be refused") }

  after = packed(size + added, last) + packed(added, 64)
  expect_within(
    holding(after),
    "widening",
    () => column.append_widening_with(add => give_pieces(day, add)),
  )
  if column.size != size + added or column.width != last { panic("wrong size or width") }
  sample = sample_array(from, 100_003)
  for index in 0..column.size by 997 {
    value = if index < size { sample.at(index % sample.size) } else { day.at(index - size) }
    if column.at(index) != value { panic("wrong at {index}") }
  }
}

fn main() {
  match Env.args() {
    ["change", size] => exercise(parse_number(size))
    ["truncate", size] => truncate_and_shrink(parse_number(size))
    ["save", size] => save_and_load(parse_number(size))
    ["append", size, from, to] => append(parse_number(size), parse_number(from), parse_number(to))
    ["widen", size, added, from, first, last] => widen(
      parse_number(size),
      parse_number(added),
      parse_number(from),
      parse_number(first),
      parse_number(last),
    )
    else => panic("name a case")
  }
}
