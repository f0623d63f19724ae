// Measures the memory that a widening append takes when a few of a file's values are far too wide.
// A process measures one append, since memory that an earlier one had freed would be reused.

import crc
import odd_widths { LoadError, PackedArray, Width }
import ../packed/elements { Element }
import ./resident { expect_within }

const mib = 1 << 20
const piece_size = 65_537

// A block of this many values fills whole bytes at every width.
const block_size = 1 << 14

// The saved form of `size` copies of `value`, but with the top bit flipped at some rising indexes.
// If it's damaged, the flips came after the checksum was worked out.
data File { width: Width, size: Size, value: u64, flipped: List<Size>, is_damaged: Bool }

// Makes the bytes as they're read, so that they take no memory.
fn File.read<T: Element>(self, add: fn([u8]) fails LoadError) {
  saved = PackedArray<T>.filled(@width, block_size, T.from_word(@value)).save()
  var waiting = copy saved[..16], flips = @flipped[..]
  waiting.store_le64(8, u64(@size))
  var checksum = crc.crc32(0, waiting)
  for done in 0..@size by block_size {
    (start, count) = (waiting.size, min(block_size, @size - done))
    block = saved[16..16 + count * @width / 8]
    waiting.extend(block)
    while flips.first() is some(index) and index < done + count {
      bit = (index - done + 1) * @width - 1
      waiting[start + bit / 8] ^= u8(1 << (bit % 8))
      flips = flips[1..]
    }

    checksum = crc.crc32(checksum, if @is_damaged { block } else { waiting[start..] })
    while waiting.size >= piece_size {
      add(waiting[..piece_size])
      waiting.remove_range(0, piece_size)
    }
  }

  waiting.put_le32(checksum)
  add(waiting)
}

fn one_and_two<T: Element>() -> PackedArray<T> {
  PackedArray<T>.of(8, [T.from_word(1), T.from_word(2)])
}

fn expect_refused<T: Element>(before: PackedArray<T>, file: File, limit: Int) {
  var array = copy before, is_refused = false
  what = "{file.flipped.size} wrong of {file.size.with_commas()} values of {file.width} bits"
  expect_within(limit, what, () => {
    array.append_widening_with(add => file.read<T>(add)) catch LoadError.damaged {
      is_refused = true
    }
  })

  if not is_refused or array != before { panic("it should be refused, and change nothing") }
}

fn expect_accepted<T: Element>(before: PackedArray<T>, file: File, limit: Int) {
  var array = copy before
  what = "{file.flipped.size} wide of {file.size.with_commas()} values of {file.width} bits"
  expect_within(limit, what, () => array.append_widening_with(add => file.read<T>(add)))

  added = array.slice(before.size, array.size)
  wide = elements.decode<T>(file.value ^ (u64(1) << (file.width - 1)), file.width)
  is_right = array.width == file.width
    and array.slice(0, before.size).list() == before.list()
    and added.size == file.size
    and file.flipped.all(index => added.at(index) == wide)
    and added.count(T.from_word(file.value)) == file.size - file.flipped.size
  if not is_right { panic("it has the wrong width or values") }
}

fn threes(size: Size, flipped: [Size], is_damaged: Bool) -> File {
  File { width: 64, size, value: 3, flipped, is_damaged }
}

fn main() {
  ten = List.filled_by(10, number => Size(number * 10_000_000))
  match Env.args() {
    ["one"] => expect_refused(one_and_two<u64>(), threes(1_000_000_000, [0], true), 987 * mib)
    ["ten"] => expect_refused(one_and_two<u64>(), threes(100_000_000, ten, true), 138 * mib)
    ["signed"] => expect_refused(one_and_two<Int>(), threes(100_000_000, ten, true), 138 * mib)
    ["good"] => expect_accepted(one_and_two<u64>(), threes(100_000_000, [0], false), 795 * mib)
    else => panic("name a case")
  }
}
