// Laws about writing one element. Nothing imports this file, which is only here for its proofs.

import ./odd_widths { PackedArray, SignedArray, UnsignedArray }
import ./packed/elements { Element }

pub fn set_unsigned(edit array: UnsignedArray, index: Int, value: u64) {
  require 0 <= index < array.size
  claim succeeds == (Int(value) < 1 << array.width)
  claim if succeeds { array.at(index) == value }
  claim every other in 0..array.size { other == index or array.at(other) == (old array).at(other) }

  array.set(index, value)
}

pub fn set_signed(edit array: SignedArray, index: Int, value: Int) {
  require 0 <= index < array.size
  claim succeeds == (-(1 << (array.width - 1)) <= value < 1 << (array.width - 1))
  claim if succeeds { array.at(index) == value } by {
    elements.signed_value_decodes(value, array.width)
  }

  claim every other in 0..array.size { other == index or array.at(other) == (old array).at(other) }

  array.set(index, value)
}

// A generic function is proved for the types that it's used with, so these use all of them.
pub fn use_unsigned(values: [u64], value: u64) { use_every_call(values, value) }
pub fn use_signed(values: [Int], value: Int) { use_every_call(values, value) }

fn use_every_call<T: Element>(values: [T], value: T) {
  other = PackedArray<T>.of(19, values)
  var array = PackedArray<T>.filled(19, values.size, value)
  array.copy_from(0, other.as_slice())
  array.extend_from(other.as_slice())
  array.pack_from(0, values)
  array.grow_to(2, value)
  array.push(value)
  array.insert(0, value)
  array.remove(0)
  array.pop()
  array.reverse()
  array.set_width(array.narrowest_width())
  array.shrink_to_fit()
  _ = (array.find(value), array.find_last(value), array.count(value), array.has(value))
  _ = (array.is_empty(), array.byte_size(), array.list(), array.values().list())
  _ = (array.as_slice().get(0), array.as_slice().to_array())
}
