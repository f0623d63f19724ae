// Shares the work on a long range among the cores, and does a short one on the caller's thread.

part of odd_widths

inline fn PackedSlice.is_short(self) -> Bool { parts.is_short(@size, @width, T.part_bits) }

inline fn PackedSlice.run(self) -> Run {
  Run { bytes: @bytes, start: @bit_of(0), size: @size, width: @width }
}

fn PackedSlice.parts(self) -> Parts {
  Parts { start: @offset, end: @offset + @size, step: parts.part_size(@width, T.part_bits) }
}

fn PackedSlice.part(self, number: Size) -> PackedSlice<T> {
  (first, last) = @parts().range(number)
  @slice(first, last)
}

// Calls `write` to overwrite the elements in start..end, as parts.edit_parts does.
inline fn PackedArray.write(
  edit self,
  start: Size,
  end: Size,
  write: pure fn(edit [u8], Bits, Size, Size),
) {
  parts.edit_parts(edit @bytes, start, end, @width, T.part_bits, write)
}

type Direction = forward | backward

// A search takes at most this many parts at a time, which limits how far it goes past a match.
const largest_batch = 128

// Returns the index that `scan` finds in the first part where it finds one, or in the last.
inline fn PackedSlice.search(self, direction: Direction, scan: pure fn(Run) -> Size?) -> Size? {
  if @is_short() { scan(@run()) } else { @search_parts(direction, scan) }
}

fn PackedSlice.search_parts(self, direction: Direction, scan: pure fn(Run) -> Size?) -> Size? {
  count = @parts().count()
  var done = 0
  while done < count {
    // The batches start small, so that a close match is found quickly.
    batch = min(count - done, min(done + 1, largest_batch))
    found = parallel.filled_by(batch, k => {
      part = @part(if direction is :forward { done + k } else { count - 1 - done - k })
      scan(part.run()).map(index => part.offset - @offset + index)
    })

    if found.first_where(index => index is not none) is some(index) { return index }
    done += batch
  }

  none
}
