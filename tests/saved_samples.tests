// Saved bytes for tests: a few arrays written out by hand, and a plain writer of the saved form
// that goes a bit at a time. This uses none of the package's code for saving, and has its own CRC.

import codec
import ../packed/elements { Element }

pub fn from_hex(text: Str) -> List<u8> {
  codec.from_hex(text.replace(" ", "")) else panic("not hexadecimal: {text}")
}

// The unsigned 19-bit array [7, 300000, 42, 7].
pub fn unsigned_sample() -> List<u8> {
  from_hex("4f 44 44 57 01 00 13 00 04 00 00 00 00 00 00 00")
    + from_hex("07 00 00 9f a4 0a 00 0e 00 00 67 13 87 f1")
}

// The signed 3-bit array [-4, 3, -1].
pub fn signed_sample() -> List<u8> {
  from_hex("4f 44 44 57 01 01 03 00 03 00 00 00 00 00 00 00 dc 01 ae e3 ca 6c")
}

// An empty unsigned 64-bit array.
pub fn empty_sample() -> List<u8> {
  from_hex("4f 44 44 57 01 00 40 00 00 00 00 00 00 00 00 00 87 c6 5b 25")
}

pub fn with_checksum(bytes: [u8]) -> List<u8> {
  var register = u32.max_value()
  for byte in bytes {
    register ^= byte
    for _ in 0..8 { register = (register >> 1) ^ ((register & 1) * 0xedb8_8320) }
  }

  concat([bytes, (~register).le_bytes()])
}

pub fn plainly_saved<T: Element>(width: Int, values: [T]) -> List<u8> {
  var bytes = concat(["ODDW", [1, u8(T.is_signed), u8(width), 0], u64(values.size).le_bytes()])
  for n in 0..values.size * width {
    if n % 8 == 0 { bytes.push(0) }
    bytes[16 + n / 8] |= u8((values[n / width].to_word() >> (n % width)) & 1) << (n % 8)
  }

  with_checksum(bytes)
}

// Promises 2^56 unsigned 64-bit elements, and has 100 bytes of them.
pub fn false_promise() -> List<u8> {
  from_hex("4f 44 44 57 01 00 40 00 00 00 00 00 00 00 00 01") + List.filled(100, u8(0))
}

pub fn changed(bytes: [u8], at: Int, byte: u8) -> List<u8> {
  concat([bytes[..at], [byte], bytes[at + 1..]])
}
