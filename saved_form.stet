// The saved form, which is a header, the elements end to end, and a checksum. README.md gives it
// byte by byte. Other programs read it, so it can't change.

part of odd_widths

const header_size = 16
const checksum_size = 4
const version = 1

// The letters ODDW, lowest first.
const magic: u32 = 0x5744_444f

// Why saved bytes were refused. Fewer than 16 are cut short, and otherwise it's the first of these
// that applies.
pub type LoadError = bad_header | wrong_signedness | cut_short | too_long | damaged

LoadError is Shown {
  fn text(self) -> Text {
    match self {
      :bad_header => "the saved array has a bad header"
      :wrong_signedness => "the saved array has the wrong signedness"
      :cut_short => "the saved array is cut short"
      :too_long => "the saved array is too long"
      :damaged => "the saved array is damaged"
    }
  }
}

data Header { width: Width, size: Size }

inline fn Header.bytes(self, is_signed: Bool) -> [u8; header_size] {
  var bytes = [u8(0); header_size]
  bytes.store_le32(0, magic)
  bytes[4] = version
  bytes[5] = u8(is_signed)
  bytes[6] = u8(@width)
  bytes.store_le64(8, u64(@size))
  bytes
}

fn Header.read(bytes: [u8], is_signed: Bool) -> Header fails LoadError {
  proved require bytes.size >= header_size

  if bytes.load_le32(0) != magic or bytes[4] != version or bytes[5] > 1 or bytes[7] != 0 {
    fail LoadError.bad_header
  }

  width = Width.of(bytes[6]) else fail LoadError.bad_header
  size = Size.of(bytes.load_le64(8)) else fail LoadError.bad_header
  if bytes[5] != u8(is_signed) { fail LoadError.wrong_signedness }
  Header { width, size }
}

// Returns how many whole bytes it takes to hold some elements.
inline fn packed_size(count: Size, width: Width) -> Int { (count * width + 7) >> 3 }
