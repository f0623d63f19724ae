// Unpacks and packs fields 64 at a time. That many fields of any width fill a whole number of
// words, so each width has its own straight-line code, in which every shift is a constant. It's
// about four times as fast as a loop that keeps track of its position.

import ./copies { copy_bits }
import ./fields { Bits, Width, low_mask, read_field, set_word, spill, word_of, write_field }

pub const block_size = 64

// Has one field in each word.
pub type Block = [u64; block_size]

// Splits `count` bits into fields. If they don't fill the block, the last field may be short, and
// the rest of the block is left as it was.
pub fn read_block(bytes: [u8], start: Bits, count: Bits, width: Width, edit block: Block) {
  require count <= block_size * width

  if count < block_size * width {
    var done = 0, k = 0
    while done < count {
      block[k] = read_field(bytes, start + done, min(width, count - done))
      (done, k) = (done + width, k + 1)
    }
  } else if start % 8 == 0 {
    unpack(bytes[start / 8..start / 8 + 8 * width], width, edit block)
  } else {
    var aligned = [u8(0); 8 * block_size + 8]
    copy_bits(bytes, start, edit aligned, 0, count)
    unpack(aligned[..8 * width], width, edit block)
  }
}

// Stores the first `count` bits of a block's fields. None of them may have a bit above its width.
pub fn write_block(edit bytes: [u8], start: Bits, count: Bits, width: Width, block: Block) {
  require count <= block_size * width

  if count < block_size * width {
    var done = 0, k = 0
    while done < count {
      write_field(edit bytes, start + done, min(width, count - done), block[k])
      (done, k) = (done + width, k + 1)
    }
  } else if start % 8 == 0 {
    pack(block, width, edit bytes[start / 8..start / 8 + 8 * width])
  } else {
    var aligned = [u8(0); 8 * block_size + 8]
    pack(block, width, edit aligned[..8 * width])
    copy_bits(aligned, 0, edit bytes, start, count)
  }
}

fn unpack(bytes: [u8], width: Width, edit block: Block) {
  require bytes.size == 8 * width

  with_constant(width, fixed => unpack_fixed(bytes, fixed, edit block))
}

fn pack(block: Block, width: Width, edit bytes: [u8]) {
  require bytes.size == 8 * width

  with_constant(width, fixed => pack_fixed(block, fixed, edit bytes))
}

inline fn unpack_fixed(bytes: [u8], width: Width, edit block: Block) {
  for k in 0..block_size {
    at = k * width / 64
    shift = k * width % 64
    var field = word_of(bytes, at) >> shift
    if shift + width > 64 { field |= word_of(bytes, at + 1) <<% (64 - shift) }
    block[k] = field & low_mask(width)
  }
}

inline fn pack_fixed(block: Block, width: Width, edit bytes: [u8]) {
  var pending = u64(0)
  for k in 0..block_size {
    shift = k * width % 64
    pending |= block[k] <<% shift
    if shift + width >= 64 {
      set_word(edit bytes, k * width / 64, pending)
      pending = spill(block[k], shift)
    }
  }
}

// Compiles `run` once for each width, with that width as a literal, and calls the right one.
inline fn with_constant(width: Width, run: fn(Width)) {
  match width {
    1 => run(1)
    2 => run(2)
    3 => run(3)
    4 => run(4)
    5 => run(5)
    6 => run(6)
    7 => run(7)
    8 => run(8)
    9 => run(9)
    10 => run(10)
    11 => run(11)
    12 => run(12)
    13 => run(13)
    14 => run(14)
    15 => run(15)
    16 => run(16)
    17 => run(17)
    18 => run(18)
    19 => run(19)
    20 => run(20)
    21 => run(21)
    22 => run(22)
    23 => run(23)
    24 => run(24)
    25 => run(25)
    26 => run(26)
    27 => run(27)
    28 => run(28)
    29 => run(29)
    30 => run(30)
    31 => run(31)
    32 => run(32)
    33 => run(33)
    34 => run(34)
    35 => run(35)
    36 => run(36)
    37 => run(37)
    38 => run(38)
    39 => run(39)
    40 => run(40)
    41 => run(41)
    42 => run(42)
    43 => run(43)
    44 => run(44)
    45 => run(45)
    46 => run(46)
    47 => run(47)
    48 => run(48)
    49 => run(49)
    50 => run(50)
    51 => run(51)
    52 => run(52)
    53 => run(53)
    54 => run(54)
    55 => run(55)
    56 => run(56)
    57 => run(57)
    58 => run(58)
    59 => run(59)
    60 => run(60)
    61 => run(61)
    62 => run(62)
    63 => run(63)
    64 => run(64)
  }
}
