import odd_widths { PackedSlice, SignedArray, UnsignedArray, Width }
import ../packed/elements { Element }
import ./samples {
  SignedTiny, Tiny, pushed, ranges, signed_values, size_of_several_rows, unsigned_values,
}
import ./saved_samples { empty_sample, plainly_saved, signed_sample, unsigned_sample }

fn expect_saved<T: Element>(slice: PackedSlice<T>, bytes: [u8]) {
  var joined = List<u8>()
  slice.save_with(piece => joined.extend(piece))
  expect slice.save() == bytes and joined == bytes and slice.saved_size() == bytes.size
}

test "an unsigned array saves as its header, its elements and their checksum" {
  array = UnsignedArray.of(19, [7, 300_000, 42, 7])
  expect array.saved_size() == 30 and array.save() == unsigned_sample()
  expect_saved(array.as_slice(), unsigned_sample())
}

test "a signed slice saves as an array of its values does, without its neighbors" {
  expect_saved(SignedArray.of(3, [-4, 3, -1]).as_slice(), signed_sample())
  expect_saved(SignedArray.of(3, [1, -4, 3, -1, -1]).slice(1, 4), signed_sample())
}

test "an empty array saves its width" {
  expect_saved(UnsignedArray.new(64).as_slice(), empty_sample())
}

fn expect_slices_saved<T: Element>(width: Width, values: [T]) {
  array = pushed(width, values)
  for (start, end) in ranges(values.size) {
    expect_saved(array.slice(start, end), plainly_saved(width, values[start..end]))
  }
}

test "any slice saves as the form says, at every width, across parts and segments" {
  for width in 1..=64 {
    size = max(size_of_several_rows(width), 300)
    (unsigned, signed) = (unsigned_values(width, size), signed_values(width, size))
    expect_slices_saved(width, unsigned)
    expect_slices_saved(width, signed)
    expect_slices_saved(width, unsigned.map(value => Tiny { value }))
    expect_slices_saved(width, signed.map(value => SignedTiny { value }))
  }
}

test "no piece is larger than 128 KiB" {
  for width in [1, 19, 64] {
    array = UnsignedArray.filled(width, 3_000_000 / width, 1)
    var joined = List<u8>()
    array.save_with(piece => {
      expect piece.size <= 128 << 10
      joined.extend(piece)
    })

    expect joined == array.save()
  }
}

data DiskFull { piece: Int }

test "saving stops at the caller's failure, and passes it on" {
  // The pieces are the header, three parts and the checksum.
  array = pushed(64, List.filled(20, Tiny { value: 1 }))
  failing = each(1..=5)
  var calls = 0
  expect array.save_with(_ => {
    calls += 1
    if calls == failing { fail DiskFull { piece: calls } }
  }) fails DiskFull { .. }

  expect calls == failing
}

test "arrays with the same values are equal, and save alike, only at the same width" {
  var array = UnsignedArray.of(8, [1, 2])
  wider = UnsignedArray.of(9, [1, 2])
  expect array != wider and array.save() != wider.save()
  array.set_width(9)
  expect array == wider and array.save() == wider.save()
}

test "the sizes in memory and saved count the elements, and not the room for more" {
  var array = UnsignedArray.filled(19, 10, 300_000)
  expect array.byte_size() == 32 and array.saved_size() == 44
  array.reserve(1000)
  expect array.byte_size() == 32 and array.saved_size() == 44
  array.truncate(0)
  expect array.byte_size() == 8 and array.saved_size() == 20
}
