import odd_widths { DoesNotFit, LoadError, PackedArray, SignedArray, UnsignedArray }
import ../packed/elements { Element }
import ./samples { SignedTiny, Tiny, pushed, signed_values, unsigned_values }
import ./saved_samples {
  changed, cuttings, false_promise, plainly_saved, signed_sample, unsigned_sample,
}

fn append_pieces<T: Element>(edit array: PackedArray<T>, pieces: [[u8]]) {
  array.append_saved_with(add => for piece in pieces { add(piece) })
}

fn expect_appended<T: Element>(before: PackedArray<T>, bytes: [u8], after: PackedArray<T>) {
  var array = copy before
  array.append_saved(bytes)
  expect array == after
  for pieces in cuttings(bytes) {
    array = copy before
    append_pieces(edit array, pieces)
    expect array == after
  }
}

fn refusal_of(append: fn() fails LoadError | DoesNotFit) -> Text {
  append() catch refusal { return "{refusal}" }
  "accepted"
}

fn expect_refused<T: Element>(before: PackedArray<T>, bytes: [u8], message: Str) {
  var array = copy before
  expect refusal_of(() => array.append_saved(bytes)) == message and array == before
  for pieces in cuttings(bytes) {
    expect refusal_of(() => append_pieces(edit array, pieces)) == message and array == before
  }
}

test "appended values take the array's width" {
  joined = UnsignedArray.of(20, [1, 2, 7, 300_000, 42, 7])
  expect_appended(UnsignedArray.of(20, [1, 2]), unsigned_sample(), joined)
  expect_appended(SignedArray.of(8, [-100]), signed_sample(), SignedArray.of(8, [-100, -4, 3, -1]))
}

test "an empty array keeps its width too" {
  expect_appended(SignedArray.new(8), signed_sample(), SignedArray.of(8, [-4, 3, -1]))
}

test "a value that doesn't fit is refused, unless the bytes are" {
  (array, bytes) = (UnsignedArray.of(8, [1, 2]), unsigned_sample())
  expect_refused(array, bytes, "the value 300000 at index 3 doesn't fit in 8 bits")
  expect_refused(array, changed(bytes, 29, 0xf0), "the saved array is damaged")
  expect_refused(array, changed(bytes, 6, 0x41), "the saved array has a bad header")
  expect_refused(array, signed_sample(), "the saved array has the wrong signedness")
}

test "a header that promises 2^56 more elements is only cut short" {
  expect_refused(UnsignedArray.of(8, [1, 2]), false_promise(), "the saved array is cut short")
}

test "whole batches arrive for a promise that just fits the size limit, or is just past it" {
  var bytes = false_promise()
  bytes.store_le64(8, (1 << 56) - each(u64(1), 2))
  bytes.grow_by(100, 0)
  expect_refused(
    pushed(8, [Tiny { value: 1 }, Tiny { value: 2 }]),
    bytes,
    "the saved array is cut short",
  )
}

// Returns 200 values, which take several batches and cross a segment's end.
fn tiny_values() -> List<Tiny> { unsigned_values(8, 200).map(value => Tiny { value }) }

test "a late refusal takes back the batches that were added" {
  (array, bytes) = (pushed(9, tiny_values()[..101]), plainly_saved(12, tiny_values()))
  expect_refused(array, bytes[..bytes.size - 1], "the saved array is cut short")
  expect_refused(array, bytes + [0], "the saved array is too long")
  expect_refused(array, changed(bytes, 16, bytes[16] ^ 1), "the saved array is damaged")
}

test "the first misfit is named, whichever batch it's in, once the bytes are known to be good" {
  var values = tiny_values()
  first = each(0, 31, 32, 150, 198)
  values[first] = Tiny { value: 512 }
  values[199] = Tiny { value: 513 }
  (array, bytes) = (pushed(9, tiny_values()[..101]), plainly_saved(12, values))
  expect_refused(array, bytes, "the value 512 at index {101 + first} doesn't fit in 9 bits")
  expect_refused(array, bytes[..bytes.size - 1], "the saved array is cut short")
  expect_refused(array, bytes + [0], "the saved array is too long")
}

data Unplugged {}

test "if the caller's reading fails at any point, the array is as it was" {
  (before, bytes) = (pushed(each(7, 9), [Tiny { value: 1 }]), plainly_saved(12, tiny_values()))
  var array = copy before
  for size in 0..=bytes.size {
    expect array.append_saved_with(add => {
      add(bytes[..size])
      fail Unplugged {}
    }) fails Unplugged {}

    expect array == before
  }
}

test "appending keeps every value, between any two widths" {
  for from in 1..=64 {
    for to in 1..=64 {
      values = signed_values(min(from, to), 140).map(value => SignedTiny { value })
      var array = pushed(to, values[..3])
      append_pieces(edit array, plainly_saved(from, values[3..]).chunks(37).list())
      expect array == pushed(to, values)
    }
  }
}
