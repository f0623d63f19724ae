// Shares the work on a long range among the cores, and does a short one on the caller's thread.

part of odd_widths

// A range with up to this many parts' worth of bits isn't worth waking the other cores for.
const short_parts = 8

// Says whether a range can be done in one go.
inline fn is_short<T: Element>(start: Size, count: Size, width: Width) -> Bool {
  count * width <= short_parts * T.part_bits and in_one_segment<T>(start, count)
}

inline fn PackedSlice.is_short(self) -> Bool { is_short<T>(@offset, @size, @width) }

// Returns how many elements a whole part has. That's a power of two, so a part is in one segment.
fn part_size<T: Element>(width: Width) -> Size {
  min(T.part_bits >> u64(width - 1).bit_width(), segment_size<T>())
}

fn PackedSlice.parts(self) -> Parts {
  Parts { start: @offset, end: @offset + @size, step: part_size<T>(@width) }
}

fn PackedSlice.part(self, number: Size) -> PackedSlice<T> {
  (first, last) = @parts().range(number)
  @slice(first, last)
}

// Calls `write` to overwrite the elements in start..end, as Parts.edit_each does.
inline fn PackedArray.write(
  edit self,
  start: Size,
  end: Size,
  write: pure fn(edit [u8], Bits, Size, Size),
) {
  if not is_short<T>(start, end - start, @width) { return @write_parts(start, end, write) }
  write(edit @segments[segment_of<T>(start)], place_of<T>(start) * @width, 0, end - start)
}

fn PackedArray.write_parts(
  edit self,
  start: Size,
  end: Size,
  write: pure fn(edit [u8], Bits, Size, Size),
) {
  runs = Parts { start, end, step: segment_size<T>() }
  for number in 0..runs.count() {
    (done, run_end) = runs.range(number)
    place = place_of<T>(start + done)
    split = Parts { start: place, end: place + run_end - done, step: part_size<T>(@width) }
    edit segment = @segments[segment_of<T>(start + done)]
    split.edit_each(edit segment, @width, (edit bytes, bit, first, last) => {
      write(edit bytes, bit, done + first, done + last)
    })
  }
}

// A search takes at most this many parts at a time, which limits how far it goes past a match.
const largest_batch = 128

// Returns the index that `scan` finds in the first part where it finds one, or in the last.
inline fn PackedSlice.search(self, direction: Direction, scan: pure fn(Run) -> Size?) -> Size? {
  if @is_short() { scan(@first_run()) } else { @search_parts(direction, scan) }
}

fn PackedSlice.search_parts(self, direction: Direction, scan: pure fn(Run) -> Size?) -> Size? {
  count = @parts().count()
  var done = 0
  while done < count {
    // The batches start small, so that a close match is found quickly.
    batch = min(count - done, min(done + 1, largest_batch))
    found = parallel.filled_by(batch, k => {
      part = @part(if direction is :forward { done + k } else { count - 1 - done - k })
      scan(part.first_run()).map(index => part.offset - @offset + index)
    })

    if found.first_where(index => index is not none) is some(index) { return index }
    done += batch
  }

  none
}
