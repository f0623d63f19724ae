// Searches, which test the packed words and unpack nothing. A value that doesn't fit the width is
// never found.

part of odd_widths

// Returns the index of the first element that equals `value`.
pub fn PackedSlice.find(self, value: T) -> Size? {
  if not fits(value, @width) { return none }
  scans.find_first(@bytes, @run(), value.to_word())
}

// Returns the index of the last element that equals `value`.
pub fn PackedSlice.find_last(self, value: T) -> Size? {
  if not fits(value, @width) { return none }
  scans.find_last(@bytes, @run(), value.to_word())
}

// Returns how many elements equal `value`.
pub fn PackedSlice.count(self, value: T) -> Size {
  if fits(value, @width) { scans.count_equal(@bytes, @run(), value.to_word()) } else { 0 }
}

pub fn PackedSlice.has(self, value: T) -> Bool { @find(value) is not none }

pub fn PackedArray.find(self, value: T) -> Size? { @as_slice().find(value) }
pub fn PackedArray.find_last(self, value: T) -> Size? { @as_slice().find_last(value) }
pub fn PackedArray.count(self, value: T) -> Size { @as_slice().count(value) }
pub fn PackedArray.has(self, value: T) -> Bool { @as_slice().has(value) }

inline fn PackedSlice.run(self) -> Run {
  Run { start: @bit_of(0), count: @size * @width, width: @width }
}
