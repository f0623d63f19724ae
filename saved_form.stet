// The saved form, which is a header, the elements end to end, and a checksum. README.md gives it
// byte by byte. Other programs read it, so it can't change.

part of odd_widths

const header_size = 16
const checksum_size = 4
const version = 1

// The letters ODDW, lowest first.
const magic: u32 = 0x5744_444f

// Why saved bytes were refused. Fewer than 16 are cut short, and otherwise it's the first of these
// that applies.
pub type LoadError = bad_header | wrong_signedness | cut_short | too_long | damaged

LoadError is Shown {
  fn text(self) -> Text {
    match self {
      :bad_header => "the saved array has a bad header"
      :wrong_signedness => "the saved array has the wrong signedness"
      :cut_short => "the saved array is cut short"
      :too_long => "the saved array is too long"
      :damaged => "the saved array is damaged"
    }
  }
}

data Header { width: Width, size: Size }

inline fn Header.bytes(self, is_signed: Bool) -> [u8; header_size] {
  claim never panics
  claim starts_well(result, is_signed)
  claim saved_width(result) == @width and saved_count(result) == @size

  var bytes = [u8(0); header_size]
  bytes.store_le32(0, magic)
  bytes[4] = version
  bytes[5] = u8(is_signed)
  bytes[6] = u8(@width)
  bytes.store_le64(8, u64(@size))
  bytes
}

fn Header.read(bytes: [u8], is_signed: Bool) -> Header fails LoadError {
  proved require bytes.size >= header_size
  claim never panics
  claim succeeds == starts_well(bytes, is_signed)
  claim if fails LoadError(reason) { refusal_for(bytes, is_signed) == reason }
  claim if succeeds {
    result.width == saved_width(bytes) and result.size == saved_count(bytes)
  }

  if bytes.load_le32(0) != magic or bytes[4] != version or bytes[5] > 1 or bytes[7] != 0 {
    fail LoadError.bad_header
  }

  width = Width.of(bytes[6]) else fail LoadError.bad_header
  size = Size.of(bytes.load_le64(8)) else fail LoadError.bad_header
  if bytes[5] != u8(is_signed) { fail LoadError.wrong_signedness }
  Header { width, size }
}

// Returns how many whole bytes it takes to hold some elements.
inline fn packed_size(count: Size, width: Width) -> Int { (count * width + 7) >> 3 }

// The rest of this file says what the form is, for claims. It shares nothing with the code above.

// These read a header's fields, or give the least value if there's none.

spec fn saved_width(bytes: [u8]) -> Width {
  if bytes.size >= 16 and 1 <= bytes[6] <= 64 { Int(bytes[6]) } else { 1 }
}

spec fn saved_count(bytes: [u8]) -> Int {
  if bytes.size >= 16 { Int(bytes.load_le64(8)) } else { 0 }
}

spec fn saved_field(bytes: [u8], index: Int) -> u64 {
  field_in(bytes, 128 + index * saved_width(bytes), saved_width(bytes))
}

spec fn has_good_header(bytes: [u8]) -> Bool {
  bytes.size >= 16
    and bytes[0] == 'O'
    and bytes[1] == 'D'
    and bytes[2] == 'D'
    and bytes[3] == 'W'
    and bytes[4] == 1
    and bytes[5] <= 1
    and 1 <= bytes[6] <= 64
    and bytes[7] == 0
    and saved_count(bytes) <= 1 << 56
}

spec fn starts_well(bytes: [u8], is_signed: Bool) -> Bool {
  has_good_header(bytes) and (bytes[5] == 1) == is_signed
}

// Says that no bit is set after this many elements.
spec fn is_clear_after(bytes: [u8], count: Int) -> Bool {
  every n in 128 + count * saved_width(bytes)..8 * bytes.size { not is_set(bytes, n) }
}

spec fn is_undamaged(bytes: [u8]) -> Bool {
  end = bytes.size - 4
  end >= 16
    and bytes.load_le32(end) == crc.crc32_of(0, bytes[..end])
    and is_clear_after(bytes[..end], saved_count(bytes))
}

// Returns the reason that loading has to give for these bytes, or none if it has to accept them.
pub spec fn refusal_for(bytes: [u8], is_signed: Bool) -> LoadError? {
  due = 16 + (saved_count(bytes) * saved_width(bytes) + 7) / 8 + 4
  if bytes.size < 16 { return :cut_short }
  if not has_good_header(bytes) { return :bad_header }
  if not starts_well(bytes, is_signed) { return :wrong_signedness }
  if bytes.size < due { return :cut_short }
  if bytes.size > due { return :too_long }
  if is_undamaged(bytes) { none } else { :damaged }
}

// Says that these bytes are the slice's saved form.
pub spec fn PackedSlice.is_saved_as(self, bytes: [u8]) -> Bool {
  refusal_for(bytes, T.is_signed) is none
    and saved_width(bytes) == @width
    and saved_count(bytes) == @size
    and every index in 0..@size { saved_field(bytes, index) == @stored(index) }
}

// More bytes don't change the header, or the elements that were already there.
proof fn more_bytes_keep_fields(bytes: [u8], end: Int, count: Int) {
  spec start = bytes[..end]

  require 16 <= end <= bytes.size, 128 + count * saved_width(bytes) <= 8 * end

  claim saved_width(start) == saved_width(bytes) and saved_count(start) == saved_count(bytes)
  claim every index in 0..count { saved_field(start, index) == saved_field(bytes, index) }

  writers.fields_of_slice(bytes, 0, end, 128, 0, count, saved_width(bytes))
}

// The form is exact, so no other bytes load as the same elements.
pub proof fn PackedSlice.has_one_saved_form(self, a: [u8], b: [u8]) {
  spec end = a.size - 4

  require @is_saved_as(a), @is_saved_as(b)

  claim a == b

  prove every n in 128..128 + @size * @width { is_set(a, n) == is_set(b, n) } by {
    (index, k) = ((n - 128) / @width, (n - 128) % @width)
    prove has_bit(saved_field(a, index), k) == has_bit(saved_field(b, index), k)
  }

  fields.same_strings(a[..end], b[..end])
}
