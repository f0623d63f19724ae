// Measures the memory that a widening append takes when a few of a file's values are far too wide.
// A process measures one append, since memory that an earlier one had freed would be reused.

import crc
import odd_widths { LoadError, PackedArray, Width }
import random { Rng }
import ../packed/elements { Element }
import ../support/programs { give_whole_pieces, parse_number, segment_size }
import ./budget { expect_within, growing_by, mib, packed }

// A block of this many values fills whole bytes at every width.
const block_size = 1 << 14

// The saved form of `size` copies of `value`, but with the top bit flipped at some rising indexes.
// If it's damaged, the flips came after the checksum was worked out.
data File { width: Width, size: Size, value: u64, flipped: List<Size>, is_damaged: Bool }

// Makes the bytes as they're read, so that they take no memory.
fn File.read<T: Element>(self, add: fn([u8]) fails LoadError) {
  saved = PackedArray<T>.filled(@width, block_size, T.from_word(@value)).save()
  var waiting = copy saved[..16], flips = @flipped[..]
  waiting.store_le64(8, u64(@size))
  var checksum = crc.crc32(0, waiting)
  for done in 0..@size by block_size {
    (start, count) = (waiting.size, min(block_size, @size - done))
    block = saved[16..16 + count * @width / 8]
    waiting.extend(block)
    while flips.first() is some(index) and index < done + count {
      bit = (index - done + 1) * @width - 1
      waiting[start + bit / 8] ^= u8(1 << (bit % 8))
      flips = flips[1..]
    }

    checksum = crc.crc32(checksum, if @is_damaged { block } else { waiting[start..] })
    give_whole_pieces(edit waiting, add)
  }

  waiting.put_le32(checksum)
  add(waiting)
}

fn one_and_two<T: Element>() -> PackedArray<T> {
  PackedArray<T>.of(8, [T.from_word(1), T.from_word(2)])
}

fn expect_refused<T: Element>(before: PackedArray<T>, file: File, allowed: Int) {
  var array = copy before, is_refused = false
  what = "{file.flipped.size} wrong of {file.size.with_commas()} values of {file.width} bits"
  expect_within(growing_by(allowed), what, () => {
    array.append_widening_with(add => file.read<T>(add)) catch LoadError.damaged {
      is_refused = true
    }
  })

  if not is_refused or array != before { panic("it should be refused, and change nothing") }
}

fn starts_with<T: Element>(array: PackedArray<T>, before: PackedArray<T>) -> Bool {
  for index in 0..before.size by 1 + before.size / 100_000 {
    if array.at(index) != before.at(index) { return false }
  }

  true
}

fn expect_accepted<T: Element>(before: PackedArray<T>, file: File, allowed: Int) {
  var array = copy before
  what = "{file.flipped.size} wide of {file.size.with_commas()} values of {file.width} bits"
  expect_within(
    growing_by(allowed),
    what,
    () => array.append_widening_with(add => file.read<T>(add)),
  )

  added = array.slice(before.size, array.size)
  wide = elements.decode<T>(file.value ^ (u64(1) << (file.width - 1)), file.width)
  is_right = array.width == file.width
    and array.size == before.size + file.size
    and starts_with(array, before)
    and file.flipped.all(index => added.at(index) == wide)
    and added.count(T.from_word(file.value)) == file.size - file.flipped.size
  if not is_right { panic("it has the wrong width or values") }
}

// This is README.md's rule, apart from the 32 MiB that every budget has. `width` is the one that
// the undamaged file would give the array.
fn allowance<T: Element>(before: PackedArray<T>, file: File, width: Width) -> Int {
  grown = packed(before.size + file.size, width) - packed(before.size, before.width)
  grown + if file.is_damaged { file.flipped.size * mib } else { 0 }
}

// Appends a file within its allowance. Its values need `needed` bits, apart from the flipped ones.
fn try_file<T: Element>(before: PackedArray<T>, file: File, needed: Width) {
  if file.is_damaged {
    expect_refused(before, file, allowance(before, file, max(before.width, needed)))
  } else {
    expect_accepted(before, file, allowance(before, file, file.width))
  }
}

// Every value is 3, and is saved at 64 bits, so a flip makes it as wide as it can be.
fn try_threes<T: Element>(size: Size, flipped: [Size], is_damaged: Bool) {
  file = File { width: 64, size, value: 3, flipped, is_damaged }
  try_file(one_and_two<T>(), file, 2 + Int(T.is_signed))
}

// Returns a few indexes or a hundred, which are scattered, bunched or evenly spaced.
fn any_indexes(size: Size, edit rng: Rng) -> List<Size> {
  count = 1 + rng.below(1 << rng.below(8))
  (start, gap) = (rng.below(size / 2), 1 + rng.below(min(1 << rng.below(22), size / 2 / count)))
  var indexes = match rng.below(3) {
    0 => List.filled_by(count, _ => Size(rng.below(size)))
    1 => List.filled_by(count, number => Size(start + number * gap))
    else => List.filled_by(count, number => Size(number * (size / count)))
  }

  indexes.sort()
  indexes.dedup()
  indexes
}

// The right values may fit the array, or need it wider. A good file has the same values.
fn try_drawn<T: Element>(edit rng: Rng, is_damaged: Bool) {
  saved_width = 16 + rng.below(49)
  needed = 2 + rng.below(saved_width / 2)
  size = block_size * ((3 << 30) / saved_width / block_size) + 8 * rng.below(1000)
  value = u64(1) << (needed - 1 - Int(T.is_signed))
  file = File { width: saved_width, size, value, flipped: any_indexes(size, edit rng), is_damaged }

  old_size = [rng.below(100), segment_size - rng.below(size / 2) / 2][rng.below(2)]
  before = PackedArray<T>.filled(2 + rng.below(8), old_size, T.from_word(1))
  try_file(before, file, needed)
}

// Whatever a segment takes beyond its values adds up, so this has forty, with one flip in each.
fn try_segments(needed: Width, is_damaged: Bool) {
  flipped = List.filled_by(40, number => Size(number * segment_size + number % 2 * 1_000_000))
  value = u64(1) << (needed - 1)
  file = File { width: needed + 1, size: 40 * segment_size, value, flipped, is_damaged }
  try_file(PackedArray<u64>.new(1), file, needed)
}

// However many values are wrong, none costs more than the width that it was saved at.
fn try_wrong_throughout() {
  size = 100_000_000
  flipped = List.filled_by(size / 1000, number => Size(number * 1000))
  file = File { width: 33, size, value: 3, flipped, is_damaged: true }
  expect_refused(one_and_two<u64>(), file, packed(size, file.width))
}

fn main() {
  spread = List.filled_by(10, number => Size(number * 10_000_000))
  match Env.args() {
    ["first_value_wrong"] => try_threes<u64>(1_000_000_000, [0], is_damaged: true)
    ["ten_values_wrong"] => try_threes<u64>(100_000_000, spread, is_damaged: true)
    ["ten_signed_values_wrong"] => try_threes<Int>(100_000_000, spread, is_damaged: true)
    ["first_value_wide"] => try_threes<u64>(100_000_000, [0], is_damaged: false)
    ["wrong_throughout"] => try_wrong_throughout()
    ["segments", needed, kind] => try_segments(parse_number(needed), kind == "damaged")
    ["drawn", seed, kind] => {
      var rng = random.new(parse_number(seed))
      if rng.below(2) == 0 {
        try_drawn<u64>(edit rng, kind == "damaged")
      } else {
        try_drawn<Int>(edit rng, kind == "damaged")
      }
    }
    else => panic("name a case")
  }
}
