// Laws about writing one element. Nothing imports this file, which is only here for its proofs.

import ./odd_widths { SignedArray, UnsignedArray }
import ./packed/elements

pub fn set_unsigned(edit array: UnsignedArray, index: Int, value: u64) {
  require 0 <= index < array.size
  claim succeeds == (Int(value) < 1 << array.width)
  claim if succeeds { array.at(index) == value }
  claim every other in 0..array.size { other == index or array.at(other) == (old array).at(other) }

  array.set(index, value)
}

pub fn set_signed(edit array: SignedArray, index: Int, value: Int) {
  require 0 <= index < array.size
  claim succeeds == (-(1 << (array.width - 1)) <= value < 1 << (array.width - 1))
  claim if succeeds { array.at(index) == value } by {
    elements.signed_value_decodes(value, array.width)
  }

  claim every other in 0..array.size { other == index or array.at(other) == (old array).at(other) }

  array.set(index, value)
}
