import odd_widths { SignedArray, UnsignedArray }
import ./receivers { appending }
import ./samples { SignedTiny, Tiny, pushed, signed_values, unsigned_values }
import ./saved_samples { changed, false_promise, plainly_saved, signed_sample, unsigned_sample }

test "appended values take the array's width" {
  joined = UnsignedArray.of(20, [1, 2, 7, 300_000, 42, 7])
  appending(UnsignedArray.of(20, [1, 2])).expect_accepted(unsigned_sample(), joined)
  appending(SignedArray.of(8, [-100]))
    .expect_accepted(signed_sample(), SignedArray.of(8, [-100, -4, 3, -1]))
}

test "an empty array keeps its width too" {
  appending(SignedArray.new(8)).expect_accepted(signed_sample(), SignedArray.of(8, [-4, 3, -1]))
}

test "a value that doesn't fit is refused, unless the bytes are" {
  (receiver, bytes) = (appending(UnsignedArray.of(8, [1, 2])), unsigned_sample())
  receiver.expect_failure(bytes, "the value 300000 at index 3 doesn't fit in 8 bits")
  receiver.expect_refused(changed(bytes, 29, 0xf0), :damaged)
  receiver.expect_refused(changed(bytes, 6, 0x41), :bad_header)
  receiver.expect_refused(signed_sample(), :wrong_signedness)
}

test "a header that promises 2^56 more elements is only cut short" {
  appending(UnsignedArray.of(8, [1, 2])).expect_refused(false_promise(), :cut_short)
}

test "whole batches arrive for a promise that just fits the size limit, or is just past it" {
  var bytes = false_promise()
  bytes.store_le64(8, (1 << 56) - each(u64(1), 2))
  bytes.grow_by(100, 0)
  appending(pushed(8, [Tiny { value: 1 }, Tiny { value: 2 }])).expect_refused(bytes, :cut_short)
}

// Returns 200 values, which take several batches and cross a segment's end.
fn tiny_values() -> List<Tiny> { unsigned_values(8, 200).map(value => Tiny { value }) }

test "a late refusal takes back the batches that were added" {
  (receiver, bytes) = (appending(pushed(9, tiny_values()[..101])), plainly_saved(12, tiny_values()))
  receiver.expect_refused(bytes[..bytes.size - 1], :cut_short)
  receiver.expect_refused(bytes + [0], :too_long)
  receiver.expect_refused(changed(bytes, 16, bytes[16] ^ 1), :damaged)
}

test "the first misfit is named, whichever batch it's in, once the bytes are known to be good" {
  var values = tiny_values()
  first = each(0, 31, 32, 150, 198)
  values[first] = Tiny { value: 512 }
  values[199] = Tiny { value: 513 }
  (receiver, bytes) = (appending(pushed(9, tiny_values()[..101])), plainly_saved(12, values))
  receiver.expect_failure(bytes, "the value 512 at index {101 + first} doesn't fit in 9 bits")
  receiver.expect_refused(bytes[..bytes.size - 1], :cut_short)
  receiver.expect_refused(bytes + [0], :too_long)
}

test "if the caller's reading fails at any point, the array is as it was" {
  before = pushed(each(7, 9), [Tiny { value: 1 }])
  appending(before).expect_unplugged_anywhere(plainly_saved(12, tiny_values()))
}

test "appending keeps every value, between any two widths" {
  for from in 1..=64 {
    for to in 1..=64 {
      values = signed_values(min(from, to), 140).map(value => SignedTiny { value })
      pieces = plainly_saved(from, values[3..]).chunks(37).list()
      expect appending(pushed(to, values[..3])).read_pieces(pieces) == pushed(to, values)
    }
  }
}
