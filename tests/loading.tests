import odd_widths { LoadError, PackedArray, SignedArray, UnsignedArray, Width }
import ../packed/elements { Element }
import ./receivers { Call, Unplugged, loading }
import ./samples { SignedTiny, Tiny, pushed, signed_values, size_of_several_rows, unsigned_values }
import ./saved_samples {
  changed, empty_sample, false_promise, from_hex, plainly_saved, signed_sample, unsigned_sample,
  with_checksum,
}

test "saved bytes load with their width and values" {
  loading<u64>().expect_accepted(unsigned_sample(), UnsignedArray.of(19, [7, 300_000, 42, 7]))
  loading<Int>().expect_accepted(signed_sample(), SignedArray.of(3, [-4, 3, -1]))
  loading<u64>().expect_accepted(empty_sample(), UnsignedArray.new(64))
}

test "too few bytes are cut short, and too many are too long" {
  for size in 0..30 {
    loading<u64>().expect_refused(unsigned_sample()[..size], :cut_short)
  }

  loading<u64>().expect_refused(unsigned_sample() + [0], :too_long)
  loading<u64>().expect_refused(empty_sample() + empty_sample(), :too_long)
}

test "each field of the header is checked, even if the checksum is right" {
  loading<u64>().expect_refused(changed(unsigned_sample(), 6, 0x41), :bad_header)
  (at, byte) = each(
    (0, 0x6f),
    (1, 0),
    (2, 0),
    (3, 0),
    (4, 0),
    (4, 2),
    (5, 2),
    (6, 0),
    (6, 65),
    (7, 1),
    (15, 1),
    (15, 0x80),
  )
  loading<u64>()
    .expect_refused(with_checksum(changed(unsigned_sample()[..26], at, u8(byte))), :bad_header)
}

test "a wrong checksum or an unused bit that's 1 is damage" {
  loading<u64>().expect_refused(changed(unsigned_sample(), 16, 0x06), :damaged)
  header = "4f 44 44 57 01 01 03 00 03 00 00 00 00 00 00 00"
  loading<Int>().expect_refused(from_hex("{header} dc 03 82 82 c4 82"), :damaged)
  for bit in 1..8 {
    loading<Int>().expect_refused(with_checksum(from_hex("{header} dc") + [u8(1 << bit)]), :damaged)
  }
}

test "the other signedness is refused, whatever the values are" {
  loading<Int>().expect_refused(unsigned_sample(), :wrong_signedness)
  loading<Int>().expect_refused(empty_sample(), :wrong_signedness)
  loading<u64>().expect_refused(signed_sample(), :wrong_signedness)
}

test "of several reasons, the first is given" {
  bad = changed(unsigned_sample(), 7, 1)
  loading<Int>().expect_refused(bad[..15], :cut_short)
  loading<Int>().expect_refused(bad[..16], :bad_header)
  loading<Int>().expect_refused(unsigned_sample()[..20], :wrong_signedness)
  loading<Int>().expect_refused(unsigned_sample() + [0], :wrong_signedness)
  loading<u64>().expect_refused(changed(unsigned_sample(), 16, 6) + [0], :too_long)
}

test "a header may promise 2^56 elements, and no more" {
  loading<u64>().expect_refused(false_promise(), :cut_short)
  loading<u64>().expect_refused(changed(false_promise(), 8, 1), :bad_header)
}

test "each refusal prints its reason" {
  expect LoadError.all.map(reason => "{reason}") == [
    "the saved array has a bad header",
    "the saved array has the wrong signedness",
    "the saved array is cut short",
    "the saved array is too long",
    "the saved array is damaged",
  ]
}

fn expect_round_trip<T: Element>(width: Width, values: [T]) {
  (bytes, array) = (plainly_saved(width, values), pushed(width, values))
  expect PackedArray<T>.load(bytes) == array
  expect PackedArray<T>.load_with(add => array.save_with(add)) == array
  for size in [1, 7, 100] {
    expect loading<T>().read_pieces(bytes.chunks(size).list()) == array
  }
}

test "what's saved loads back equal, at every width, across batches and segments" {
  for width in 1..=64 {
    for size in [0, 1, 63, 64, 65, 128, 256, size_of_several_rows(width)] {
      (unsigned, signed) = (unsigned_values(width, size), signed_values(width, size))
      expect_round_trip(width, unsigned)
      expect_round_trip(width, signed)
      expect_round_trip(width, unsigned.map(value => Tiny { value }))
      expect_round_trip(width, signed.map(value => SignedTiny { value }))
    }
  }
}

test "the caller's own failure is passed on, even after the last byte" {
  loading<u64>().expect_unplugged_anywhere(unsigned_sample())
}

// The reading fails if it gets past these bytes.
fn load_and_read_on(bytes: [u8]) -> UnsignedArray {
  UnsignedArray.load_with(add => {
    add(bytes)
    fail Unplugged {}
  })
}

test "a refusal that nothing could change stops the reading at the byte that shows it" {
  expect load_and_read_on(changed(unsigned_sample(), 0, 0)[..16]) fails LoadError.bad_header
  expect load_and_read_on(signed_sample()[..16]) fails LoadError.wrong_signedness
  expect load_and_read_on(unsigned_sample() + [0]) fails LoadError.too_long
}

test "the caller's own failure outranks a refusal that it caught, in a load and in either append" {
  var array = UnsignedArray.of(8, [1, 2]), caught = List<LoadError>()
  expect each(Call.all).read_with(edit array, add => {
    add(unsigned_sample() + [0]) catch reason { caught.push(reason) }
    fail Unplugged {}
  }) fails Unplugged {}

  expect caught == [:too_long] and array == UnsignedArray.of(8, [1, 2])
}

test "reading that gives no piece at all is cut short, in a load and in either append" {
  var array = UnsignedArray.of(8, [1, 2])
  expect each(Call.all).read_with(edit array, _ => {}) fails LoadError.cut_short
  expect array == UnsignedArray.of(8, [1, 2])
}
