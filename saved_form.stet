// The saved form, which is a header, the elements end to end, and a checksum. README.md gives it
// byte by byte. Other programs read it, so it can't change.

part of odd_widths

const header_size = 16
const checksum_size = 4
const version = 1

// The letters ODDW, lowest first.
const magic: u32 = 0x5744_444f

data Header { width: Width, size: Size }

inline fn Header.bytes(self, is_signed: Bool) -> [u8; header_size] {
  var bytes = [u8(0); header_size]
  bytes.store_le32(0, magic)
  bytes[4] = version
  bytes[5] = u8(is_signed)
  bytes[6] = u8(@width)
  bytes.store_le64(8, u64(@size))
  bytes
}

// Returns how many whole bytes it takes to hold some elements.
inline fn packed_size(count: Size, width: Width) -> Int { (count * width + 7) >> 3 }
