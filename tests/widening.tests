import odd_widths { DoesNotFit, PackedArray, SignedArray, UnsignedArray, Width }
import random { Rng }
import ../packed/elements { Element }
import ../support/values { value_of }
import ./receivers { widening }
import ./samples {
  SignedTiny, Small, Tiny, largest_signed, largest_unsigned, pushed, signed_values, smallest_signed,
  unsigned_values,
}
import ./saved_samples { changed, false_promise, plainly_saved, unsigned_sample }

test "a widening append takes the value that a plain one refuses" {
  var array = UnsignedArray.of(8, [1, 2])
  widening(array)
    .expect_accepted(unsigned_sample(), UnsignedArray.of(19, [1, 2, 7, 300_000, 42, 7]))
  expect array.append_saved(unsigned_sample()) fails DoesNotFit {
    index: 3,
    value: 300_000,
    width: 8,
  }
}

test "only the values count, and not the width that they were saved at" {
  (values, width): (List<u64>, Width) =
    each(([255, 0], 8), ([256], 9), ([u64.max_value()], 64), ([], 8))
  saved = UnsignedArray.of(64, values).save()
  widening(UnsignedArray.of(8, [1, 2]))
    .expect_accepted(saved, UnsignedArray.of(width, [1, 2] + values))
}

test "a widening append never narrows, even an empty array" {
  saved = UnsignedArray.of(3, [5]).save()
  widening(UnsignedArray.of(20, [1, 2])).expect_accepted(saved, UnsignedArray.of(20, [1, 2, 5]))
  widening(UnsignedArray.new(8)).expect_accepted(saved, UnsignedArray.of(8, [5]))
  widening(UnsignedArray.new(1)).expect_accepted(saved, UnsignedArray.of(3, [5]))
}

test "a signed array widens for a value past either end of its range" {
  (values, width): (List<Int>, Width) = each(([-8, 7], 4), ([8], 5), ([-9], 5))
  saved = SignedArray.of(16, values).save()
  widening(SignedArray.of(3, [-4, 3, -1]))
    .expect_accepted(saved, SignedArray.of(width, [-4, 3, -1] + values))
}

test "a million rising values take one bit to twenty" {
  set_time_limit(120s)
  values = List.filled_by(1_000_000, index => u64(index))
  saved = UnsignedArray.of(32, values).save()
  widening(UnsignedArray.of(1, [1, 0, 1]))
    .expect_accepted(saved, UnsignedArray.of(20, [1, 0, 1] + values))
}

test "a widening append refuses the wrong signedness" {
  widening(UnsignedArray.of(8, [1, 2]))
    .expect_refused(SignedArray.of(3, [1]).save(), :wrong_signedness)
}

test "a widening append gives the same array wherever the bytes are cut" {
  values = List.filled_by(100, index => Tiny { value: u64(index * index) })
  bytes = plainly_saved(20, values[3..])
  widening(pushed(3, values[..3])).expect_accepted(bytes, pushed(14, values))
}

// One value needs the new width. It's in the first batch, a later one or the last.
test "a widening append keeps every value, from any width to any other" {
  set_time_limit(120s)
  for from in 1..=64 {
    for to in from..=64 {
      (place, saved_width) = ([70, 130, 199][(from + to) % 3], to + from % (65 - to))
      var unsigned = unsigned_values(from, 200).map(value => Tiny { value })
      unsigned[place].value = if from % 2 == 0 { largest_unsigned(to) } else { 1 << (to - 1) }
      expect_joined(unsigned, from, saved_width, to)

      var signed = signed_values(from, 200).map(value => SignedTiny { value })
      signed[place].value = if from % 2 == 0 { largest_signed(to) } else { smallest_signed(to) }
      expect_joined(signed, from, saved_width, to)
    }
  }
}

fn expect_joined<T: Element>(values: [T], from: Width, saved_width: Width, to: Width) {
  pieces = plainly_saved(saved_width, values[70..]).chunks(37).list()
  expect widening(pushed(from, values[..70])).read_pieces(pieces) == pushed(to, values)
}

// Returns 100 values of each width from 1 to 64, in that order.
fn rising_values() -> List<SignedTiny> {
  widths = List.filled_by(64, index => index + 1)
  widths.flat_map(width => signed_values(width, 100)).map(value => SignedTiny { value })
}

test "values stay in order as they rise through every width, and as they fall again" {
  values = rising_values() + rising_values().reversed()
  widening(pushed(1, values[..5]))
    .expect_accepted(plainly_saved(64, values[5..]), pushed(64, values))
}

// Returns bursts of values, from one to hundreds long, that each need any width up to `widest`.
fn bursts<T: Element>(size: Size, widest: Width, edit rng: Rng) -> List<T> {
  var values = List<T>()
  while values.size < size {
    width = 1 + rng.below(1 + rng.below(widest))
    for _ in 0..1 << rng.below(10) { values.push(value_of<T>(rng.next(), width)) }
  }

  values
}

fn expect_bursts_joined<T: Element>(size: Size, from: Width, to: Width, edit rng: Rng) {
  old_values = bursts<T>(rng.below(size / 4), from, edit rng)
  var values = bursts<T>(size, to, edit rng)

  // This makes sure that a value needs the new width.
  values[rng.below(size)] =
    T.from_word(if T.is_signed { u64.wrap(smallest_signed(to)) } else { largest_unsigned(to) })
  bytes = PackedArray<T>.of(to + rng.below(65 - to), values).save()

  before = pushed(from, old_values)
  var array = copy before
  expect array.append_widening(changed(bytes, 17, bytes[17] ^ 1)) fails :damaged
  expect array == before
  array.append_widening(bytes)
  expect array == pushed(to, old_values + values)
}

// These arrays are long enough that narrow values wait at their own width between the wide ones.
test "values stay in order as their width jumps up and down" (a: Width, b: Width, seed: Int) {
  set_time_limit(120s)
  var rng = random.new(seed)
  (from, to) = (min(a, b), max(a, b))
  expect_bursts_joined<Tiny>(2000 + 40_000 / to, from, to, edit rng)
  expect_bursts_joined<SignedTiny>(2000 + 40_000 / to, from, to, edit rng)
}

test "values stay in order as their width jumps up and down in long segments" {
  var rng = random.new(1)
  for to in 16..=64 by 3 {
    expect_bursts_joined<Small>(15_000 + 600_000 / to, 1 + rng.below(to), to, edit rng)
  }
}

test "bytes that are refused leave the width as it was, however wide their values were" {
  receiver = widening(pushed(5, rising_values()[..301]))
  bytes = plainly_saved(64, rising_values())
  receiver.expect_refused(changed(bytes, 6, 65), :bad_header)
  receiver.expect_refused(bytes[..bytes.size - 1], :cut_short)
  receiver.expect_refused(bytes + [0], :too_long)
  receiver.expect_refused(changed(bytes, 20, bytes[20] ^ 1), :damaged)
}

test "a false promise of wide values is only cut short, whether or not they could all be added" {
  var bytes = false_promise()
  bytes.store_le64(8, (1 << 56) - each(u64(0), 1, 2))
  bytes.grow_by(100, 0xff)
  widening(pushed(8, [Tiny { value: 1 }, Tiny { value: 2 }])).expect_refused(bytes, :cut_short)
}

test "if the caller's reading fails at any point, the array keeps its values and its width" {
  before = pushed(2, rising_values()[..101])
  widening(before).expect_unplugged_anywhere(plainly_saved(12, rising_values()[100..500]))
}

test "a refusal that the caller ignores still leaves the array as it was" {
  var array = UnsignedArray.of(8, [1, 2])
  expect array.append_widening_with(add => {
    add(unsigned_sample())
    add([0]) catch _ {}
  }) fails :too_long

  expect array == UnsignedArray.of(8, [1, 2])
}

test "an array's own saved values can be appended to it, either way" {
  var array = SignedArray.of(3, [-4, 3, -1])
  array.append_saved(array.save())
  array.append_widening(array.slice(1, 3).save())
  expect array == SignedArray.of(3, [-4, 3, -1, -4, 3, -1, 3, -1])
}

test "a refused widening append leaves nothing behind" {
  var array = UnsignedArray.of(8, [1, 2]), message = ""
  expect array.append_widening(changed(unsigned_sample(), 16, 0x06)) fails :damaged
  array.grow_to(6, 0)
  expect array.list() == [1, 2, 0, 0, 0, 0]
  array.push(256) catch e { message = "{e}" }
  expect message == "the value 256 at index 6 doesn't fit in 8 bits"
  array.append_widening(unsigned_sample())
  expect array == UnsignedArray.of(19, [1, 2, 0, 0, 0, 0, 7, 300_000, 42, 7])
}
