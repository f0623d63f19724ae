// What every change to a range has in common. Filling, copying, packing and reversing each have a
// *writer*, which is handed the range a part at a time.

import ./fields { Bits, Width, bits_of_slice, field_in, is_same_outside, same_fields }

pub trait Writer {
  // Says whether the range's elements first..last can be written in one call.
  spec can_write(self, _first: Int, _last: Int, _width: Width) -> Bool { true }

  // These say what an element has to be before it's written, and what's then known of it afterward.
  spec expects(self, _index: Int, _field: u64) -> Bool { true }
  spec leaves(self, _index: Int, _field: u64, _width: Width) -> Bool { true }

  // Overwrites the range's elements first..last, which start at `bit`. The bytes may have no
  // padding.
  pure write(self, edit bytes: [u8], bit: Bits, first: Size, last: Size, width: Width)
    proved require first <= last and @can_write(first, last, width)
    proved require bit + (last - first) * width <= 8 * bytes.size
    claim is_written(self, bytes, old bytes, bit - first * width, first, last, width)
}

// Says that `bytes` is `before` with the elements first..last written, and nothing else changed.
// Element 0 would start at bit `origin`.
pub spec fn is_written<W: Writer>(
  writer: W,
  bytes: [u8],
  before: [u8],
  origin: Int,
  first: Int,
  last: Int,
  width: Width,
) -> Bool {
  is_same_outside(bytes, before, origin + first * width, origin + last * width)
    and if every i in first..last {
      writer.expects(i, field_in(before, origin + i * width, width))
    } {
      every i in first..last {
        writer.leaves(i, field_in(bytes, origin + i * width, width), width)
      }
    }
}

// What's written in bytes low..high is written in the whole string.
pub proof fn written_in_slice<W: Writer>(
  writer: W,
  bytes: [u8],
  before: [u8],
  low: Int,
  high: Int,
  origin: Int,
  first: Int,
  last: Int,
  width: Width,
) {
  require 0 <= low <= high <= bytes.size, bytes.size == before.size
  require every at in 0..bytes.size { low <= at < high or bytes[at] == before[at] }
  require 8 * low <= origin + first * width, origin + last * width <= 8 * high
  require is_written(
    writer,
    bytes[low..high],
    before[low..high],
    origin - 8 * low,
    first,
    last,
    width,
  )
  claim is_written(writer, bytes, before, origin, first, last, width)

  bits_of_slice(bytes, low, high)
  fields_of_slice(bytes, low, high, origin, first, last, width)
  fields_of_slice(before, low, high, origin, first, last, width)
}

pub proof fn fields_of_slice(
  bytes: [u8],
  low: Int,
  high: Int,
  origin: Int,
  first: Int,
  last: Int,
  width: Width,
) {
  require 0 <= low <= high <= bytes.size
  require 8 * low <= origin + first * width, origin + last * width <= 8 * high
  claim every i in first..last {
    field_in(bytes, origin + i * width, width)
      == field_in(bytes[low..high], origin - 8 * low + i * width, width)
  } by {
    same_fields(bytes, origin + i * width, bytes[low..high], origin - 8 * low + i * width, width)
  }
}

// Writing two neighboring ranges in turn writes both.
pub proof fn writes_join<W: Writer>(
  writer: W,
  bytes: [u8],
  between: [u8],
  before: [u8],
  origin: Int,
  first: Int,
  middle: Int,
  last: Int,
  width: Width,
) {
  require first <= middle <= last
  require is_written(writer, between, before, origin, first, middle, width)
  require is_written(writer, bytes, between, origin, middle, last, width)
  claim is_written(writer, bytes, before, origin, first, last, width)

  prove every i in first..middle {
    field_in(bytes, origin + i * width, width) == field_in(between, origin + i * width, width)
  } by {
    same_fields(bytes, origin + i * width, between, origin + i * width, width)
  }

  prove every i in middle..last {
    field_in(before, origin + i * width, width) == field_in(between, origin + i * width, width)
  } by {
    same_fields(before, origin + i * width, between, origin + i * width, width)
  }
}
