// Searches, which test the packed words and unpack nothing. A value that doesn't fit the width is
// never found.

part of odd_widths

// Returns the index of the first element that equals `value`.
pub fn PackedSlice.find(self, value: T) -> Size? {
  claim never panics
  claim is_in_range(value, @width) or result is none

  if not fits(value, @width) { return none }
  @search(:forward, run => scans.find_first(run, value.to_word()))
}

// Returns the index of the last element that equals `value`.
pub fn PackedSlice.find_last(self, value: T) -> Size? {
  claim never panics
  claim is_in_range(value, @width) or result is none

  if not fits(value, @width) { return none }
  @search(:backward, run => scans.find_last(run, value.to_word()))
}

// Returns how many elements equal `value`.
pub fn PackedSlice.count(self, value: T) -> Size {
  claim never panics except [as_size]
  claim is_in_range(value, @width) or result == 0

  if not fits(value, @width) { return 0 }
  field = value.to_word()
  if @is_short() { return scans.count_equal(@first_run(), field) }
  var total: Size = 0
  for count in @count_in_parts(field) { total = as_size(total + count) }
  total
}

fn PackedSlice.count_in_parts(self, field: u64) -> List<Size> {
  claim never panics

  parallel.filled_by(@parts().count(), number => scans.count_equal(@part(number), field))
}

pub fn PackedSlice.has(self, value: T) -> Bool {
  claim never panics
  claim is_in_range(value, @width) or not result

  @find(value) is not none
}

pub fn PackedArray.find(self, value: T) -> Size? {
  claim never panics
  claim is_in_range(value, @width) or result is none

  @as_slice().find(value)
}

pub fn PackedArray.find_last(self, value: T) -> Size? {
  claim never panics
  claim is_in_range(value, @width) or result is none

  @as_slice().find_last(value)
}

pub fn PackedArray.count(self, value: T) -> Size {
  claim never panics except [as_size]
  claim is_in_range(value, @width) or result == 0

  @as_slice().count(value)
}

pub fn PackedArray.has(self, value: T) -> Bool {
  claim never panics
  claim is_in_range(value, @width) or not result

  @as_slice().has(value)
}
