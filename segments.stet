// Keeps an array's elements in *segments*. Each is a string of bits of its own, and all but the
// last have the same number of elements. So giving memory back copies one segment at a time, and
// never holds two copies of a huge array.

part of odd_widths

// The system maps a large list's memory this many bytes at a time.
const huge_page = 2 << 20

inline fn segment_size<T: Element>() -> Size { 1 << T.segment_shift }

// Returns the number of the segment that has an index.
inline fn segment_of<T: Element>(index: Size) -> Size { index >> T.segment_shift }

// Returns how many elements come before an index in its segment.
inline fn place_of<T: Element>(index: Size) -> Size { index & (segment_size<T>() - 1) }

inline fn in_one_segment<T: Element>(start: Size, count: Size) -> Bool {
  place_of<T>(start) + count <= segment_size<T>()
}

// Returns how many bytes a segment has in an array of this size.
inline fn segment_bytes<T: Element>(number: Size, size: Size, width: Width) -> Size {
  bytes_for(min(size - number * segment_size<T>(), segment_size<T>()) * width)
}

fn PackedArray.zeros(width: Width, size: Size) -> PackedArray<T> {
  segments = List.filled_by(segment_of<T>(size) + 1, number => {
    List.filled(segment_bytes<T>(number, size, width), u8(0))
  })

  PackedArray { segments, width, size }
}

// Adds zeros at the end.
inline fn PackedArray.grow(edit self, more: Size) {
  @size += more
  if segment_of<T>(@size) >= @segments.size { @add_segments() }
  @segments[segment_of<T>(@size)].grow_to(bytes_for(place_of<T>(@size) * @width), 0)
}

// Completes the last segment, and adds those that the size calls for. The new last one is empty.
fn PackedArray.add_segments(edit self) {
  full = bytes_for(segment_size<T>() * @width)
  @segments[@segments.size - 1].grow_to(full, 0)
  while @segments.size < segment_of<T>(@size) { @segments.push(List.filled(full, u8(0))) }

  // A list that starts large is in huge pages sooner, which makes random access faster.
  var last = List<u8>()
  last.reserve_exact(full)
  @segments.push(last)
}

// Adds the zeros that the elements need at a greater width.
fn PackedArray.make_room_for_width(edit self, width: Width) {
  size = @size
  @segments.parallel_each((number, edit bytes) => {
    needed = segment_bytes<T>(number, size, width)
    bytes.reserve_exact(needed - bytes.size)
    bytes.grow_to(needed, 0)
  })
}

// Drops and clears what's left behind a segment's last element, after the size or the width has
// shrunk.
fn PackedArray.trim(edit self, number: Size) {
  end = min(@size - number * segment_size<T>(), segment_size<T>()) * @width
  edit bytes = @segments[number]
  bytes.truncate(bytes_for(end))
  bytes[end >> 3] &= (u8(1) << (end & 7)) - 1
  bytes[(end >> 3) + 1..].fill(0)
}

fn shrink_segment(edit bytes: List<u8>) {
  if bytes.size <= huge_page { return bytes.shrink_to_fit() }

  // New zeros take no memory until they're written, so the cores share that cost too.
  var moved = List.filled(bytes.size, u8(0))
  moved.parallel_chunks(huge_page, (at, edit page) => page.copy_from(bytes[at..at + page.size]))
  bytes = moved
}

// Returns the bits that store an element. Random access waits on memory, and the fewer instructions
// it takes, the more of those waits overlap. So this and `store` skip the lookup if there's one
// segment, which a caller's loop only tests once.
inline fn field_at<T: Element>(segments: [List<u8>], index: Size, width: Width) -> u64 {
  if segments.size == 1 { return read_field(segments[0], index * width, width) }
  read_field(segments[segment_of<T>(index)], place_of<T>(index) * width, width)
}

inline fn PackedArray.field(self, index: Size) -> u64 { field_at<T>(@segments, index, @width) }

inline fn PackedArray.store(edit self, index: Size, value: T) {
  if @segments.size == 1 {
    return write_field(edit @segments[0], index * @width, @width, value.to_word())
  }

  edit bytes = @segments[segment_of<T>(index)]
  write_field(edit bytes, place_of<T>(index) * @width, @width, value.to_word())
}

// Returns as many of the slice's first elements as are in one segment.
inline fn PackedSlice.first_run(self) -> Run {
  claim every index in 0..result.size { result.field(index) == @stored(index) }

  place = place_of<T>(@offset)
  Run {
    bytes: @segments[segment_of<T>(@offset)],
    start: place * @width,
    size: min(@size, segment_size<T>() - place),
    width: @width,
  }
}

// Calls `visit` with the slice's run in each segment, and the index at which it starts.
inline fn PackedSlice.each_run(self, visit: fn(Int, Run)) {
  var done: Size = 0
  while done < @size {
    run = @slice(done, @size).first_run()
    visit(done, run)
    done += run.size
  }
}
