// Finds the width that an array needs, and changes the width that it has.

part of odd_widths

// Returns the narrowest width that holds every element, which is 1 if there are none.
pub fn PackedSlice.narrowest_width(self) -> Width {
  // This is one pass in all. Each value that raises the width is where the next scan starts.
  var width: Width = 1, rest = self
  while rest.find_too_wide(width) is some(index) {
    decreases rest.size

    width = elements.width_needed(rest.at(index))
    rest = rest.slice(index + 1, rest.size)
  }

  width
}

// Returns the narrowest width that holds every element, which is 1 if there are none.
pub fn PackedArray.narrowest_width(self) -> Width { @as_slice().narrowest_width() }

// Repacks the elements in place. If any of them wouldn't fit, this fails with the first such one,
// and changes nothing. The words that narrowing frees stay reserved until shrink_to_fit is called.
pub fn PackedArray.set_width(edit self, width: Width) fails DoesNotFit {
  claim if fails { identical(self, old self) }

  if width == @width { return }
  @as_slice().check_fits(0, width)

  if width > @width { @make_room_for_width(width) }
  @move_staged(0, replace(edit @width, width), 0, @size)
  for number in 0..@segments.size { @trim(number) }
}

// `start` is the index that the first element would have.
fn PackedSlice.check_fits(self, start: Size, width: Width) fails DoesNotFit {
  if @find_too_wide(width) is some(index) {
    fail DoesNotFit { index: start + index, value: elements.exact(@at(index)), width }
  }
}

// Returns the index of the first element that doesn't fit in `width` bits.
fn PackedSlice.find_too_wide(self, width: Width) -> Size? {
  if width >= @width { return none }
  @search(:forward, run => scans.find_too_wide(run, width, T.is_signed))
}
