// Converts between values and the fields that store them. A signed value is in two's complement.

import ./fields { Width, low_mask }

pub type SegmentShift = Int where 4 <= it <= 27

// The two types that an array can hold: u64 for unsigned values, and Int for signed ones.
pub trait Element: Plain + Equal {
  const is_signed: Bool

  // A core works on at most `part_bits` bits at a time, and a segment has 2^segment_shift elements.
  // The tests have element types that make these tiny, so that short arrays take the paths of long
  // ones. Smaller segments would make random access slower, since each starts in small pages.
  const part_bits: Size = 1 << 20
  const segment_shift: SegmentShift = 27

  to_word(self) -> u64 uses nothing
  from_word(word: u64) -> Self uses nothing
}

pub u64 is Element {
  is_signed = false

  fn to_word(self) -> u64 { self }
  fn from_word(word: u64) -> u64 { word }
}

pub Int is Element {
  is_signed = true

  fn to_word(self) -> u64 { u64.wrap(self) }
  fn from_word(word: u64) -> Int { Int.wrap(word) }
}

// Returns the value that a field of this width stands for. If it's signed, the bits above the field
// needn't be 0.
pub inline fn decode<T: Element>(field: u64, width: Width) -> T {
  if not T.is_signed { return T.from_word(field) }
  T.from_word(u64.wrap(Int.wrap(field <<% (64 - width)) >> (64 - width)))
}

pub inline fn fits<T: Element>(value: T, width: Width) -> Bool {
  claim result == is_in_range(value, width)

  value.to_word() +% sign_bit<T>(width) <= low_mask(width)
}

// Returns a word that's 0 exactly when the value fits. Adding the sign bit moves the range of
// signed values onto the unsigned one.
pub inline fn excess<T: Element>(value: T, width: Width) -> u64 {
  claim (result == 0) == is_in_range(value, width)

  (value.to_word() +% sign_bit<T>(width)) & ~low_mask(width)
}

// Returns the value in a type that can hold either kind.
pub fn exact<T: Element>(value: T) -> i128 {
  claim never panics

  if T.is_signed { i128(Int.wrap(value.to_word())) } else { i128(value.to_word()) }
}

inline fn sign_bit<T: Element>(width: Width) -> u64 { u64(T.is_signed) << (width - 1) }

pub proof fn signed_value_decodes(value: Int, width: Width) {
  claim if fits(value, width) {
    decode<Int>(value.to_word() & low_mask(width), width) == value
  }
}

// An unsigned value fits in `narrow` bits if the bits that narrowing would drop are all 0, and a
// signed one if each of them repeats the bit below it.
pub spec fn is_too_wide(field: u64, width: Int, narrow: Int, is_signed: Bool) -> Bool {
  any k in narrow..width { has_bit(field, k) != (is_signed and has_bit(field, k - 1)) }
}

// Says whether a value is in a width's range, by plain arithmetic.
pub spec fn is_in_range<T: Element>(value: T, width: Width) -> Bool {
  if T.is_signed {
    -(1 << (width - 1)) <= Int.wrap(value.to_word()) < 1 << (width - 1)
  } else {
    Int(value.to_word()) < 1 << width
  }
}

pub proof fn too_wide_is_out_of_range<T: Element>(field: u64, width: Width, narrow: Width) {
  require every k in width..64 { not has_bit(field, k) }
  claim is_too_wide(field, width, narrow, T.is_signed)
    != is_in_range(decode<T>(field, width), narrow)

  excess_bits_do_not_fit<T>(field, width, narrow)
}

proof fn excess_bits_do_not_fit<T: Element>(field: u64, width: Width, narrow: Width) {
  require every k in 0..64 { k < width or not has_bit(field, k) }
  claim fits(decode<T>(field, width), narrow) == every k in 1..64 {
    k < narrow or k >= width or has_bit(field, k) == (T.is_signed and has_bit(field, k - 1))
  } by bits
}
