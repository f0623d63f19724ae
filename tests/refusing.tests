// Gives damaged bytes, cut at random, to the package and to a plain reader, which have to agree.

import odd_widths { LoadError, PackedArray, Width }
import random { Rng }
import ../packed/elements { Element }
import ../support/values { value_of }
import ./samples { SignedTiny, Tiny, pushed }
import ./saved_samples { plainly_saved, with_checksum }

type Outcome = read(Width, List<i128>) | refused(LoadError)

// This follows README.md, a bit at a time.
fn read_plainly(bytes: [u8], is_signed: Bool) -> Outcome {
  if bytes.size < 16 { return :refused(:cut_short) }
  (width, count) = (Int(bytes[6]), i128(bytes.load_le64(8)))
  if bytes[..8] is not ['O', 'D', 'D', 'W', 1, 0 | 1, 1..=64, 0] or count > 1 << 56 {
    return :refused(:bad_header)
  }

  if (bytes[5] == 1) != is_signed { return :refused(:wrong_signedness) }
  due = 16 + (count * width + 7) / 8 + 4
  if bytes.size != due {
    return :refused(if bytes.size < due { :cut_short } else { :too_long })
  }

  bits = List.filled_by(8 * (bytes.size - 20), n => Int(bytes[16 + n / 8] >> (n % 8)) & 1)
  used = Int(count) * width
  if with_checksum(bytes[..bytes.size - 4]) != bytes or bits[used..].has(1) {
    return :refused(:damaged)
  }

  values = bits[..used].chunks(width).map(field => {
    var value = i128(if is_signed { -field[width - 1] } else { field[width - 1] })
    for k in reverse 0..width - 1 { value = 2 * value + field[k] }
    value
  })

  :read(width, values)
}

type Damage = flip | flip_in_header | flip_near_end | shorten | lengthen | mend_checksum

fn damage(edit bytes: List<u8>, kind: Damage, edit rng: Rng) {
  (size, bit) = (bytes.size, u8(1 << rng.below(8)))
  match kind {
    :flip => if size > 0 { bytes[rng.below(size)] ^= bit }
    :flip_in_header => if size >= 16 { bytes[rng.below(16)] ^= bit }
    :flip_near_end => if size >= 5 { bytes[size - 5] ^= bit }
    :shorten => bytes.truncate(size - rng.below(rng.below(size + 1) + 1))
    :lengthen => bytes.grow_by(1 + rng.below(9), bit)
    :mend_checksum => if size >= 4 { bytes = with_checksum(bytes[..size - 4]) }
  }
}

fn give_pieces(bytes: [u8], edit rng: Rng, add: fn([u8]) fails LoadError) fails LoadError {
  var rest = bytes
  while not rest.is_empty() {
    piece = rest.first_items(rng.below(1 << rng.below(10)))
    add(piece)
    rest = rest[piece.size..]
  }
}

fn compare<T: Element>(width: Width, damages: [Damage], edit rng: Rng, convert: fn(i128) -> T) {
  var bytes = plainly_saved(width, List.filled_by(rng.below(200), _ => T.from_word(rng.next())))
  for kind in damages { damage(edit bytes, kind, edit rng) }
  expected = read_plainly(bytes, T.is_signed)

  before = pushed(64, List.filled(rng.below(200), convert(1)))
  var joined = copy before
  is_appended = {
    joined.append_saved_with(add => give_pieces(bytes, edit rng, add))
    true
  } catch LoadError(reason) {
    expect expected == :refused(reason) and joined == before
    false
  }

  loaded = PackedArray<T>.load_with(add => give_pieces(bytes, edit rng, add)) catch reason {
    expect expected == :refused(reason) and not is_appended
    return
  }

  :read(saved_width, values) = expected else panic("accepted, but it's {expected}")
  expect loaded == pushed(saved_width, values.map(convert)) and loaded.save() == bytes
  expect is_appended and joined.list() == before.list() + loaded.list()
}

fn is_in_range(value: i128, width: Width, is_signed: Bool) -> Bool {
  range = i128(1) << width
  if is_signed { -range / 2 <= value < range / 2 } else { value < range }
}

// The values rise in width, up to a limit that may be short of the width that they're saved at.
fn compare_widening<T: Element>(
  width: Width,
  damages: [Damage],
  edit rng: Rng,
  convert: fn(i128) -> T,
) {
  (count, limit) = (rng.below(200), rng.below(width) + 1)
  saved = List.filled_by(count, index => value_of<T>(rng.next(), 1 + index * limit / count))
  var bytes = plainly_saved(width, saved)
  for kind in damages { damage(edit bytes, kind, edit rng) }

  old_width = rng.below(width) + 1
  old_values = List.filled_by(rng.below(200), _ => value_of<T>(rng.next(), old_width))
  var array = pushed(old_width, old_values)
  match read_plainly(bytes, T.is_signed) {
    :refused(reason) => {
      expect array.append_widening_with(add => give_pieces(bytes, edit rng, add)) fails reason
      expect array == pushed(old_width, old_values)
    }
    :read(_, values) => {
      var needed = old_width
      while not values.all(value => is_in_range(value, needed, T.is_signed)) { needed += 1 }
      array.append_widening_with(add => give_pieces(bytes, edit rng, add))
      expect array == pushed(needed, old_values + values.map(convert))
    }
  }
}

fn compare_each_type(width: Width, damages: [Damage], seed: Int) {
  var rng = random.new(seed)
  compare(width, damages, edit rng, value => u64(value))
  compare(width, damages, edit rng, value => Int(value))
  compare(width, damages, edit rng, value => Tiny { value: u64(value) })
  compare(width, damages, edit rng, value => SignedTiny { value: Int(value) })
  compare_widening(width, damages, edit rng, value => u64(value))
  compare_widening(width, damages, edit rng, value => Int(value))
  compare_widening(width, damages, edit rng, value => Tiny { value: u64(value) })
  compare_widening(width, damages, edit rng, value => SignedTiny { value: Int(value) })
}

test "loading agrees with a plain reader" (width: Width, damages: List<Damage>, seed: Int) {
  compare_each_type(width, damages, seed)
}

test "loading agrees with a plain reader after each damage, with and without a mended checksum" {
  for width in 1..=64 {
    for kind in Damage.all {
      compare_each_type(width, [kind], width)
      compare_each_type(width, [kind, :mend_checksum], width)
    }
  }
}
