// SPEC.md's promises, as a caller sees them. Nothing imports this file, which is only here for its
// proofs.

import ./odd_widths {
  DoesNotFit, LoadError, PackedArray, PackedSlice, SignedArray, UnsignedArray, Width, refusal_for,
  refusal_is_final,
}
import ./packed/elements { Element, decode }

pub fn set_unsigned(edit array: UnsignedArray, index: Int, value: u64) {
  require 0 <= index < array.size
  claim succeeds == (Int(value) < 1 << array.width)
  claim if succeeds { array.at(index) == value }
  claim every other in 0..array.size { other == index or array.at(other) == (old array).at(other) }

  array.set(index, value)
}

pub fn set_signed(edit array: SignedArray, index: Int, value: Int) {
  require 0 <= index < array.size
  claim succeeds == (-(1 << (array.width - 1)) <= value < 1 << (array.width - 1))
  claim if succeeds { array.at(index) == value } by {
    elements.signed_value_decodes(value, array.width)
  }

  claim every other in 0..array.size { other == index or array.at(other) == (old array).at(other) }

  array.set(index, value)
}

pub fn narrow_unsigned(edit array: UnsignedArray, width: Width) {
  claim fails == any index in 0..old array.size { Int((old array).at(index)) >= 1 << width }
  claim if fails { identical(array, old array) } else { array.width == width }
  claim if fails DoesNotFit { index, value, .. } { value == i128(array.at(index)) }

  array.set_width(width)
}

pub fn narrow_signed(edit array: SignedArray, width: Width) {
  spec limit = 1 << (width - 1)
  claim fails == any index in 0..old array.size { not (-limit <= (old array).at(index) < limit) }
  claim if fails { identical(array, old array) } else { array.width == width }
  claim if fails DoesNotFit { index, value, .. } { value == i128(array.at(index)) }

  array.set_width(width)
}

// The narrowest width holds every value, and one bit less wouldn't.
pub fn narrowest_unsigned(array: UnsignedArray) -> Width {
  claim every index in 0..array.size { Int(array.at(index)) < 1 << result }
  claim result == 1 or any index in 0..array.size { Int(array.at(index)) >= 1 << (result - 1) }

  array.narrowest_width()
}

pub fn narrowest_signed(array: SignedArray) -> Width {
  spec limit = 1 << (result - 1)
  claim every index in 0..array.size { -limit <= array.at(index) < limit }
  claim result == 1
    or any index in 0..array.size { not (-limit / 2 <= array.at(index) < limit / 2) }

  array.narrowest_width()
}

// However the ranges overlap, the copy has the values that its source had before the call.
fn copy_within<T: Element>(edit array: PackedArray<T>, from: Size, to: Size, count: Size) {
  require from + count <= array.size, to + count <= array.size
  claim array.size == old array.size
  claim every index in 0..array.size {
    array.at(index)
      == (old array).at(if to <= index < to + count { index - to + from } else { index })
  }

  array.copy_items(from, to, count)
}

// Two arrays are equal exactly when they have the same width and values, however each came by them.
fn are_equal<T: Element>(a: PackedArray<T>, b: PackedArray<T>) -> Bool {
  claim result
    == (a.width == b.width
      and a.size == b.size
      and every index in 0..a.size { a.at(index) == b.at(index) })

  proof a.equal_by_elements(b)
  prove every index in 0..min(a.size, b.size) {
    a.width != b.width or (a.at(index) == b.at(index)) == (a.stored(index) == b.stored(index))
  } by {
    if a.width == b.width {
      fields_decode_apart<T>(a.stored(index), b.stored(index), a.width)
    }
  }

  a == b
}

proof fn fields_decode_apart<T: Element>(a: u64, b: u64, width: Width) {
  require every k in 0..64 { k < width or not (has_bit(a, k) or has_bit(b, k)) }
  claim identical(decode<T>(a, width), decode<T>(b, width)) == (a == b) by bits
}

type Growth = push | insert | extend | insert_from | extend_from | grow_to | reserve

// The calls' own claims allow any panic in as_size. It's only there for more than 2^56 elements.
fn grow_within_limit<T: Element>(
  edit array: PackedArray<T>,
  growth: Growth,
  index: Size,
  values: [T],
  value: T,
  source: PackedSlice<T>,
) {
  spec added = match growth {
    :push | :insert => 1
    :extend => values.size
    :insert_from | :extend_from | :reserve => source.size
    :grow_to => 0
  }

  proved require index <= array.size and array.size + added <= 1 << 56
  claim never panics

  match growth {
    :push => array.push(value)
    :insert => array.insert(index, value)
    :extend => array.extend(values)
    :insert_from => array.insert_from(index, source)
    :extend_from => array.extend_from(source)
    :grow_to => array.grow_to(source.size, value)
    :reserve => array.reserve(source.size)
  }
}

// What's saved loads back with the same width and values, which is what makes arrays equal.
fn save_and_load<T: Element>(slice: PackedSlice<T>) -> PackedArray<T> {
  claim never panics
  claim succeeds and result.width == slice.width and result.size == slice.size
  claim succeeds and every index in 0..slice.size { result.at(index) == slice.at(index) }

  PackedArray<T>.load(slice.save())
}

// Loading accepts only bytes that saving could have given.
fn load_and_save<T: Element>(bytes: [u8]) -> List<u8> {
  claim if succeeds { result == bytes }

  array = PackedArray<T>.load(bytes)
  saved = array.save()
  proof array.as_slice().has_one_saved_form(saved, bytes)
  saved
}

// The loader's own claims cover any number of pieces. These two show that the calls that take
// pieces are wired to it, since a proof can't follow a caller's loop into it.

fn load_in_pieces<T: Element>(first: [u8], second: [u8]) -> PackedArray<T> fails LoadError {
  spec bytes = first + second
  claim never panics
  claim succeeds == (refusal_for(bytes, T.is_signed) is none) by {
    refusal_is_final(first, second, T.is_signed)
  }

  claim if fails LoadError(reason) { refusal_for(bytes, T.is_signed) == reason }

  claim if succeeds { result.as_slice().is_saved_as(bytes) }

  PackedArray<T>.load_with(add => {
    add(first)
    add(second)
  })
}

data ReadFailed {}

// The caller's reading fails before the piece with that number, or after the last if it's 2.
fn append_in_pieces<T: Element>(
  edit array: PackedArray<T>,
  first: [u8],
  second: [u8],
  fails_at: Int,
) {
  spec bytes = first + second
  proved require array.size + 8 * bytes.size <= 1 << 56
  claim never panics
  claim if fails { identical(array, old array) }
  claim if 0 <= fails_at <= 2 and refusal_for(bytes, T.is_signed) is none { fails ReadFailed }

  claim if fails LoadError(reason) { refusal_for(bytes, T.is_signed) == reason } by {
    // If the first piece is refused, the second is never read.
    refusal_is_final(first, second, T.is_signed)
  }

  claim if fails DoesNotFit(refusal) {
    refusal_for(bytes, T.is_signed) is none and (old array).is_first_misfit(refusal, bytes)
  }

  claim if succeeds {
    refusal_for(bytes, T.is_signed) is none and array.has_appended(old array, bytes)
  }

  array.append_saved_with(add => {
    if fails_at == 0 { fail ReadFailed {} }
    add(first)
    if fails_at == 1 { fail ReadFailed {} }
    add(second)
    if fails_at == 2 { fail ReadFailed {} }
  })
}

// The caller's reading fails as it does in append_in_pieces.
fn widen_in_pieces<T: Element>(
  edit array: PackedArray<T>,
  first: [u8],
  second: [u8],
  fails_at: Int,
) {
  spec bytes = first + second
  proved require array.size + 8 * bytes.size <= 1 << 56
  claim never panics
  claim if fails { identical(array, old array) }
  claim if refusal_for(bytes, T.is_signed) is none {
    if 0 <= fails_at <= 2 { fails ReadFailed } else { succeeds }
  }

  claim if fails LoadError(reason) { refusal_for(bytes, T.is_signed) == reason } by {
    // If the first piece is refused, the second is never read.
    refusal_is_final(first, second, T.is_signed)
  }

  claim if succeeds {
    refusal_for(bytes, T.is_signed) is none and array.has_widened_for(old array, bytes)
  }

  array.append_widening_with(add => {
    if fails_at == 0 { fail ReadFailed {} }
    add(first)
    if fails_at == 1 { fail ReadFailed {} }
    add(second)
    if fails_at == 2 { fail ReadFailed {} }
  })
}

// Whatever was saved is accepted, and the array is then wide enough for it and no wider than it has
// to be. The width that it was saved at doesn't matter.
pub fn widen_unsigned(edit array: UnsignedArray, day: UnsignedArray) {
  claim succeeds and array.size == old array.size + day.size and array.width >= old array.width
  claim every index in 0..day.size { Int(day.at(index)) < 1 << array.width }
  claim array.width == old array.width
    or any index in 0..day.size { Int(day.at(index)) >= 1 << (array.width - 1) }

  array.append_widening(day.save())
}

pub fn widen_signed(edit array: SignedArray, day: SignedArray) {
  claim succeeds and array.size == old array.size + day.size and array.width >= old array.width
  claim every index in 0..day.size { is_signed_value(day.at(index), array.width) }
  claim array.width == old array.width
    or any index in 0..day.size { not is_signed_value(day.at(index), array.width - 1) }

  array.append_widening(day.save())
}

spec fn is_signed_value(value: Int, width: Width) -> Bool {
  -(1 << (width - 1)) <= value < 1 << (width - 1)
}

// Whether save_with panics also depends on the function that it's given.
fn save_in_pieces<T: Element>(array: PackedArray<T>) {
  claim never panics

  array.save_with(_ => {})
}

// A generic function is proved for the types that it's used with, so these use all of them.
pub fn use_unsigned(values: [u64], value: u64) { use_every_call(values, value) }
pub fn use_signed(values: [Int], value: Int) { use_every_call(values, value) }

fn use_every_call<T: Element>(values: [T], value: T) {
  other = PackedArray<T>.of(19, values)
  var array = PackedArray<T>.filled(19, values.size, value)
  grow_within_limit(edit array, :grow_to, 0, values, value, other.as_slice())
  array.copy_from(0, other.as_slice())
  array.extend_from(other.as_slice())
  array.pack_from(0, values)
  array.grow_to(2, value)
  array.push(value)
  array.insert(0, value)
  array.remove(0)
  array.pop()
  array.reverse()
  copy_within(edit array, 0, 1, 1)
  array.set_width(array.narrowest_width())
  array.shrink_to_fit()
  _ = are_equal(array, other)
  _ = (array.find(value), array.find_last(value), array.count(value), array.has(value))
  _ = (array.is_empty(), array.byte_size(), array.list(), array.values().list())
  _ = (array.as_slice().get(0), array.as_slice().to_array())
  save_in_pieces(array)
  saved = load_and_save<T>(save_and_load(other.as_slice()).save())
  _ = (array.saved_size(), load_in_pieces<T>(saved, []))
  array.append_saved(saved)
  array.truncate(0)
  append_in_pieces(edit array, saved, [], -1)
  array.append_widening(saved)
  array.truncate(0)
  widen_in_pieces(edit array, saved, [], -1)
}
