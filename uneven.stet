// Lets a widening append store values that are too wide for its array, and repack the array just
// once, when the bytes are known to be good. Widening it as they arrive could repack it 63 times,
// and take gigabytes for a file that turns out to be damaged. Keeping them in lists of their own
// would cost their memory twice, since the runtime holds on to lists that are freed.

part of odd_widths

// An array's segments, with *stretches* of rising widths end to end in them. The first stretch
// starts with the array's own elements, which stay where they were.
type UnevenArray<T: Element> { segments: List<List<u8>>, earlier: List<Stretch>, last: Stretch }

// The elements from `index` on, which lie for now where those from `stored_at` on would in an array
// of this width. That's never later, since the ones before them are narrower.
data Stretch { index: Size, stored_at: Size, size: Size, width: Width }

fn UnevenArray.new(take array: PackedArray<T>) -> UnevenArray<T> {
  last = Stretch { index: 0, stored_at: 0, size: array.size, width: array.width }
  UnevenArray { segments: take array.segments, earlier: [], last }
}

fn UnevenArray.size(self) -> Int { @last.index + @last.size }

// Returns how many elements of the last stretch's width would fill what's used of the last segment.
fn UnevenArray.place(self) -> Size { place_of<T>(@last.stored_at + @last.size) }

fn UnevenArray.add(edit self, batch: PackedSlice<T>) {
  if batch.find_too_wide(@last.width) is not none { @start_stretch(batch.narrowest_width()) }

  var done: Size = 0
  while done < batch.size {
    decreases batch.size - done

    count = min(batch.size - done, segment_size<T>() - @place())
    @add_in_segment(batch.slice(done, done + count))
    done += count
  }
}

fn UnevenArray.start_stretch(edit self, width: Width) {
  stored_at = (@segments.size - 1) * segment_size<T>() + (@place() * @last.width).ceil_div(width)
  @earlier.push(@last)
  @last = Stretch { index: @size(), stored_at, size: 0, width }
}

fn UnevenArray.add_in_segment(edit self, values: PackedSlice<T>) {
  (number, place, width) = (@segments.size - 1, @place(), @last.width)
  add_zeros(edit @segments[number], bytes_for((place + values.size) * width))
  values.copy_to(edit @segments[number], place * width, width)
  @last.size += values.size
  if place + values.size == segment_size<T>() {
    add_segments(edit @segments, number + 1, bytes_for(segment_size<T>() * width))
  }
}

// Returns an array of all the elements, at the last stretch's width.
fn UnevenArray.evened(take self) -> PackedArray<T> {
  (size, width) = (@size(), @last.width)
  stretches = @earlier + [@last]
  var segments = take @segments
  if segment_of<T>(size) >= segments.size {
    add_segments(edit segments, segment_of<T>(size), bytes_for(segment_size<T>() * width))
  }

  make_room_for_width<T>(edit segments, size, width)

  // Every element moves up, so starting from the end never overwrites one that's yet to move.
  for _, stretch in reverse stretches {
    move_staged<T>(
      edit segments,
      stretch.stored_at,
      stretch.width,
      stretch.index,
      width,
      stretch.size,
    )
  }

  trim_each<T>(edit segments, size, width)
  PackedArray { segments, width, size }
}

// Returns the first `size` elements of the array that this was made from, which had that width.
fn UnevenArray.cut_back(take self, size: Size, width: Width) -> PackedArray<T> {
  var segments = take @segments
  segments.truncate(segment_of<T>(size) + 1)
  trim(edit segments[segment_of<T>(size)], place_of<T>(size) * width)
  PackedArray { segments, width, size }
}
