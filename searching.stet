// Searches, which test the packed words and unpack nothing. A value that doesn't fit the width is
// never found.
//
// A long slice is read in parts, from the end that the search starts at. The caller's thread reads
// the first few, and then the cores share the rest in rounds, until one has a match.

part of odd_widths

// Returns the index of the first element that equals `value`.
pub fn PackedSlice.find(self, value: T) -> Size? {
  claim never panics
  claim is_in_range(value, @width) or result is none

  if not fits(value, @width) { return none }
  @search(:forward, run => scans.find_first(run, value.to_word()))
}

// Returns the index of the last element that equals `value`.
pub fn PackedSlice.find_last(self, value: T) -> Size? {
  claim never panics
  claim is_in_range(value, @width) or result is none

  if not fits(value, @width) { return none }
  @search(:backward, run => scans.find_last(run, value.to_word()))
}

// Returns how many elements equal `value`.
pub fn PackedSlice.count(self, value: T) -> Size {
  claim never panics except [as_size]
  claim is_in_range(value, @width) or result == 0

  if not fits(value, @width) { return 0 }
  field = value.to_word()
  if @is_short() { return scans.count_equal(@first_run(), field) }
  var total: Size = 0
  for count in @count_in_parts(field) { total = as_size(total + count) }
  total
}

fn PackedSlice.count_in_parts(self, field: u64) -> List<Size> {
  claim never panics

  parallel.filled_by(@parts().count(), number => scans.count_equal(@part(number), field))
}

pub fn PackedSlice.has(self, value: T) -> Bool {
  claim never panics
  claim is_in_range(value, @width) or not result

  @find(value) is not none
}

pub fn PackedArray.find(self, value: T) -> Size? {
  claim never panics
  claim is_in_range(value, @width) or result is none

  @as_slice().find(value)
}

pub fn PackedArray.find_last(self, value: T) -> Size? {
  claim never panics
  claim is_in_range(value, @width) or result is none

  @as_slice().find_last(value)
}

pub fn PackedArray.count(self, value: T) -> Size {
  claim never panics except [as_size]
  claim is_in_range(value, @width) or result == 0

  @as_slice().count(value)
}

pub fn PackedArray.has(self, value: T) -> Bool {
  claim never panics
  claim is_in_range(value, @width) or not result

  @as_slice().has(value)
}

// Returns the index that `scan` finds in the first part where it finds one, or in the last.
inline fn PackedSlice.search(self, direction: Direction, scan: pure fn(Run) -> Size?) -> Size? {
  if @is_short() { scan(@first_run()) } else { @search_parts(direction, scan) }
}

// A search reads this many parts one at a time, and stops at a match as a loop would. The first may
// have just one element, and waking the other cores can take as long as a loop over the next.
const lone_parts = 4

// A round has at most this many parts, which limits how far a search goes past its match.
const parts_per_search_round = 128

fn PackedSlice.search_parts(self, direction: Direction, scan: pure fn(Run) -> Size?) -> Size? {
  claim if result is none and direction is :forward {
    every number in 0..@parts().count() {
      @part(number) returns _
        and scanned(@part(number), scan) returns _
        and scanned(@part(number), scan) is none
    }
  }

  claim if result is some(index) and direction is :forward {
    any number in 0..@parts().count() {
      @scan_part(number, scan) returns _
        and @scan_part(number, scan) == index
        and @finds_none_before(number, scan)
    }
  }

  count = @parts().count()
  var done: Size = 0
  while done < min(count, lone_parts) {
    if @scan_part(@part_after(done, direction), scan) is some(index) { return index }
    done += 1
  }

  while done < count {
    // No earlier round had a match, so one in this round is the first.
    invariant if direction is :forward { @finds_none_before(done, scan) }

    // Every part of a round is read, so it has no more than came before it.
    size = min(count - done, min(done, parts_per_search_round))
    if @search_round(direction, done, size, scan) is some(index) { return index }
    done += size
  }

  none
}

// Returns the first match in the `size` parts that a search comes to after `done` others.
inline fn PackedSlice.search_round(
  self,
  direction: Direction,
  done: Size,
  size: Size,
  scan: pure fn(Run) -> Size?,
) -> Size? {
  proved require 0 < size and done + size <= @parts().total()
  proved require if direction is :forward { @finds_none_before(done, scan) }
  claim if result is none and direction is :forward { @finds_none_before(done + size, scan) }
  claim if result is some(index) and direction is :forward {
    any number in done..done + size {
      @scan_part(number, scan) returns _
        and @scan_part(number, scan) == index
        and @finds_none_before(number, scan)
    }
  }

  found = parallel.filled_by(size, k => @scan_part(@part_after(done + k, direction), scan))
  prove if direction is :forward {
    every k in 0..size {
      @scan_part(done + k, scan) returns _ and found[k] == @scan_part(done + k, scan)
    }
  }

  prove if direction is :forward {
    every number in done..done + size {
      @scan_part(number, scan) returns _ and found[number - done] == @scan_part(number, scan)
    }
  }

  first = try found.find_where(index => index is not none)
  prove if direction is :forward { @finds_none_before(done + first, scan) }
  prove if direction is :forward {
    @scan_part(done + first, scan) returns _ and @scan_part(done + first, scan) == found[first]
  }

  found[first]
}

// Returns the number of the part that a search comes to after `done` others.
inline fn PackedSlice.part_after(self, done: Size, direction: Direction) -> Size {
  proved require done < @parts().total()

  if direction is :forward { done } else { @parts().count() - 1 - done }
}

fn PackedSlice.scan_part(self, number: Size, scan: pure fn(Run) -> Size?) -> Size? {
  proved require number < @parts().total()

  @parts().range(number).0 + try scanned(@part(number), scan)
}

// A claim can say that this returns, which it can't say of `scan` itself.
fn scanned(run: Run, scan: pure fn(Run) -> Size?) -> Size? { scan(run) }

spec fn PackedSlice.finds_none_before(self, end: Int, scan: pure fn(Run) -> Size?) -> Bool {
  every number in 0..min(end, @parts().total()) {
    @scan_part(number, scan) returns _ and @scan_part(number, scan) is none
  }
}
