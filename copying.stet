// Copies a slice into an array. Their widths may differ, and if any value doesn't fit the array's,
// nothing is copied. The compiler refuses a slice of the array that's being changed.

part of odd_widths

// Returns a new array with the slice's width and values.
pub fn PackedSlice.to_array(self) -> PackedArray<T> {
  claim result.size == @size and result.width == @width

  var array = PackedArray<T>.zeros(@width, @size)
  array.overwrite(0, self)
  array
}

// Overwrites the elements from `index` on. To copy within one array, use copy_items.
pub fn PackedArray.copy_from(edit self, index: Int, source: PackedSlice<T>) fails DoesNotFit {
  require 0 <= index <= @size - source.size
  claim succeeds == source.all_fit(@width)
  claim if fails { identical(self, old self) }

  // The destination comes from memory while the source is checked.
  bit = place_of<T>(index) * @width
  fields.prefetch_if_short(@segments[segment_of<T>(index)], bit, source.size * @width)
  source.check_fits(index, @width)
  @overwrite(index, source)
}

// Puts a slice's values at `index`, and moves the elements from there on up.
pub fn PackedArray.insert_from(edit self, index: Int, source: PackedSlice<T>) fails DoesNotFit {
  require 0 <= index <= @size
  claim succeeds == source.all_fit(@width)
  claim if fails { identical(self, old self) }

  source.check_fits(index, @width)
  @open_gap(index, source.size)
  @overwrite(index, source)
}

// Adds a slice's values at the end.
pub fn PackedArray.extend_from(edit self, source: PackedSlice<T>) fails DoesNotFit {
  claim succeeds == source.all_fit(@width)
  claim if fails { identical(self, old self) }

  @insert_from(@size, source)
}

// Every value has to fit.
fn PackedArray.overwrite(edit self, index: Size, source: PackedSlice<T>) {
  @write(index, index + source.size, source)
}

PackedSlice<T: Element> is Writer {
  inline fn write(self, edit bytes: [u8], bit: Bits, first: Size, last: Size, width: Width) {
    @slice(first, last).copy_to(edit bytes, bit, width)
  }
}

// These two write elements at some width, from bit `to` on.

inline fn PackedSlice.copy_to(self, edit bytes: [u8], to: Bits, width: Width) {
  @each_run((done, run) => copy_run<T>(run, edit bytes, to + done * width, width))
}

inline fn copy_run<T: Element>(run: Run, edit bytes: [u8], to: Bits, width: Width) {
  if run.width == width {
    copy_bits(run, edit bytes, to)
  } else {
    resizing.copy_resized(run, edit bytes, to, width, T.is_signed)
  }
}
