// Lets a widening append store values that are too wide for its array, and repack the array just
// once, when the bytes are known to be good. Widening it as they arrive could repack it 63 times,
// and take gigabytes for a file that turns out to be damaged. Keeping them in lists of their own
// would cost their memory twice, since the runtime holds on to lists that are freed.

part of odd_widths

// An array's segments, with *stretches* of rising widths end to end in them. The first stretch
// starts with the array's own elements, which stay where they were.
type UnevenArray<T: Element> {
  segments: List<List<u8>>,
  earlier: List<Stretch>,
  last: Stretch,
  original: ProofOnly<PackedArray<T>>,
}
  claim @segments.size == @last.stored_end() / segment_size<T>() + 1
  claim every number in 0..@segments.size {
    @segments[number].size <= padded_size(bits_before<T>(number, @last.stored_end(), @last.width))
  }
  claim @last.leads_to(@last) and every stretch in @earlier { stretch.leads_to(@last) }
  claim @size() <= 1 << 56
  claim starts_with_bits_of<T>(@segments, @original)
  claim @original.width <= @last.width
  claim bits_before<T>(@segments.size - 1, @original.size, @original.width)
    <= bits_before<T>(@segments.size - 1, @last.stored_end(), @last.width)

// The elements from `index` on, which lie for now where those from `stored_at` on would in an array
// of this width. That's never later, since the ones before them are narrower.
data Stretch { index: Size, stored_at: Size, size: Size, width: Width }

spec fn Stretch.stored_end(self) -> Int { @stored_at + @size }

// Says that the stretch can be moved up into an array that ends with `last`.
spec fn Stretch.leads_to(self, last: Stretch) -> Bool {
  @stored_at <= @index and @index + @size <= last.index + last.size and @width <= last.width
}

// Says that the bits of an array's elements are in these segments too, at the same places.
spec fn starts_with_bits_of<T: Element>(segments: [List<u8>], array: PackedArray<T>) -> Bool {
  last = array.segments.size - 1
  0 <= last < segments.size
    and segments[last].size >= array.segments[last].size
    and (every number in 0..last { segments[number] == array.segments[number] })
    and every n in 0..bits_before<T>(last, array.size, array.width) {
      is_set(segments[last], n) == is_set(array.segments[last], n)
    }
}

fn UnevenArray.new(take array: PackedArray<T>) -> UnevenArray<T> {
  claim never panics
  claim identical(result.original, array)
  claim result.size() == array.size and result.last.width == array.width

  spec original = array
  last = Stretch { index: 0, stored_at: 0, size: array.size, width: array.width }
  UnevenArray { segments: take array.segments, earlier: [], last, original: proof_only(original) }
}

fn UnevenArray.size(self) -> Int { @last.index + @last.size }

// Returns how many elements of the last stretch's width would fill what's used of the last segment.
fn UnevenArray.place(self) -> Size { place_of<T>(@last.stored_at + @last.size) }

fn UnevenArray.add(edit self, batch: PackedSlice<T>) {
  proved require @size() + batch.size <= 1 << 56
  claim never panics
  claim @size() == old @size() + batch.size and identical(@original, old @original)
  claim @last.width >= old @last.width and batch.all_fit(@last.width)
  claim @last.width == old @last.width or not batch.all_fit(@last.width - 1)

  proof batch.fit_unless_too_wide(@last.width)
  if batch.find_too_wide(@last.width) is not none { @start_stretch(batch.narrowest_width()) }

  spec width = @last.width
  var done: Size = 0
  while done < batch.size {
    decreases batch.size - done
    invariant done <= batch.size and @size() == old @size() + done
    invariant @last.width == width and identical(@original, old @original)

    count = min(batch.size - done, segment_size<T>() - @place())
    @add_in_segment(batch.slice(done, done + count))
    done += count
  }
}

fn UnevenArray.start_stretch(edit self, width: Width) {
  proved require width >= @last.width
  claim never panics
  claim @last.width == width and @size() == old @size() and identical(@original, old @original)

  stored_at = (@segments.size - 1) * segment_size<T>() + (@place() * @last.width).ceil_div(width)
  @earlier.push(@last)
  @last = Stretch { index: @size(), stored_at, size: 0, width }
}

fn UnevenArray.add_in_segment(edit self, values: PackedSlice<T>) {
  proved require @place() + values.size <= segment_size<T>() and @size() + values.size <= 1 << 56
  claim never panics
  claim @size() == old @size() + values.size
  claim @last.width == old @last.width and identical(@original, old @original)

  (number, place, width) = (@segments.size - 1, @place(), @last.width)
  add_zeros(edit @segments[number], bytes_for((place + values.size) * width))
  values.copy_to(edit @segments[number], place * width, width)
  @last.size += values.size
  if place + values.size == segment_size<T>() {
    add_segments(edit @segments, number + 1, bytes_for(segment_size<T>() * width))
  }
}

// Returns an array of all the elements, at the last stretch's width.
fn UnevenArray.evened(take self) -> PackedArray<T> {
  claim never panics
  claim result.size == @size() and result.width == @last.width

  (size, width) = (@size(), @last.width)
  stretches = @earlier + [@last]
  var segments = take @segments
  if segment_of<T>(size) >= segments.size {
    add_segments(edit segments, segment_of<T>(size), bytes_for(segment_size<T>() * width))
  }

  make_room_for_width<T>(edit segments, size, width)

  // Every element moves up, so starting from the end never overwrites one that's yet to move.
  for _, stretch in reverse stretches {
    invariant segments.size == segment_of<T>(size) + 1 and has_room<T>(segments, size, width)

    move_staged<T>(
      edit segments,
      stretch.stored_at,
      stretch.width,
      stretch.index,
      width,
      stretch.size,
    )
  }

  trim_each<T>(edit segments, size, width)
  PackedArray { segments, width, size }
}

// Returns the first `size` elements of the array that this was made from, which had that width.
fn UnevenArray.cut_back(take self, size: Size, width: Width) -> PackedArray<T> {
  proved require size <= @original.size and width == @original.width
  claim never panics
  claim result.size == size and result.width == width
  claim every index in 0..size { result.stored(index) == @original.stored(index) }

  spec original = @original
  var segments = take @segments
  segments.truncate(segment_of<T>(size) + 1)
  trim(edit segments[segment_of<T>(size)], place_of<T>(size) * width)
  proof same_bits_keep_elements<T>(segments, original.segments, size, width)
  PackedArray { segments, width, size }
}
