// Finds the width that some values need.

part of odd_widths

// Returns the narrowest width that holds every element, which is 1 if there are none.
pub fn PackedSlice.narrowest_width(self) -> Width {
  // This is one pass in all. Each value that raises the width is where the next scan starts.
  var width: Width = 1, rest = self
  while rest.find_too_wide(width) is some(index) {
    decreases rest.size

    width = elements.width_needed(rest.at(index))
    rest = rest.slice(index + 1, rest.size)
  }

  width
}

// Returns the narrowest width that holds every element, which is 1 if there are none.
pub fn PackedArray.narrowest_width(self) -> Width { @as_slice().narrowest_width() }

// Returns the index of the first element that doesn't fit in `width` bits.
fn PackedSlice.find_too_wide(self, width: Width) -> Size? {
  if width >= @width { return none }
  (try scans.find_too_wide(@words, @run(), width, T.is_signed)) - @offset
}
