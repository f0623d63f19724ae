// Keeps an array's elements in *segments*. Each is a string of bits of its own, and all but the
// last have the same number of elements. So giving memory back copies one segment at a time, and
// never holds two copies of a huge array.

part of odd_widths

// The system maps a large list's memory this many bytes at a time.
const huge_page = 2 << 20

inline fn segment_size<T: Element>() -> Size { 1 << T.segment_shift }

// Returns the number of the segment that has an index.
inline fn segment_of<T: Element>(index: Size) -> Size { index >> T.segment_shift }

// Returns how many elements come before an index in its segment.
inline fn place_of<T: Element>(index: Size) -> Size { index & (segment_size<T>() - 1) }

inline fn in_one_segment<T: Element>(start: Size, count: Size) -> Bool {
  place_of<T>(start) + count <= segment_size<T>()
}

// These return how many bits and bytes a segment has in an array of this size.

inline fn segment_bits<T: Element>(number: Size, size: Size, width: Width) -> Bits {
  proved require number <= segment_of<T>(size)
  claim never panics
  claim result == bits_before<T>(number, size, width)

  min(size - number * segment_size<T>(), segment_size<T>()) * width
}

inline fn segment_bytes<T: Element>(number: Size, size: Size, width: Width) -> Size {
  proved require number <= segment_of<T>(size)
  claim never panics

  bytes_for(segment_bits<T>(number, size, width))
}

inline fn zero_bytes(size: Size) -> List<u8> {
  claim result.size == size and every n: Int { not is_set(result, n) }

  List.filled(size, u8(0))
}

inline fn add_zeros(edit bytes: List<u8>, size: Size) {
  claim bytes.size == max(size, old bytes.size)
  claim every n: Int { is_set(bytes, n) == is_set(old bytes, n) }

  bytes.grow_to(size, 0)
}

fn PackedArray.zeros(width: Width, size: Size) -> PackedArray<T> {
  claim never panics
  claim result.size == size and result.width == width

  segments = List.filled_by(segment_of<T>(size) + 1, number => {
    zero_bytes(segment_bytes<T>(number, size, width))
  })

  PackedArray { segments, width, size }
}

// Adds zeros at the end.
inline fn PackedArray.grow(edit self, more: Size) {
  claim never panics except [as_size]
  claim @size == old @size + more
  claim every index in 0..old @size { @stored(index) == (old self).stored(index) }

  @size = as_size(@size + more)
  last = segment_of<T>(@size)
  proof bits_before_grow<T>(@segments.size - 1, old @size, @size, @width)
  if last >= @segments.size {
    add_segments(edit @segments, last, bytes_for(segment_size<T>() * @width))
  }

  add_zeros(edit @segments[last], bytes_for(place_of<T>(@size) * @width))
  proof same_bits_keep_elements<T>(@segments, old @segments, old @size, @width)
}

// Completes the last segment, and adds more up to number `last`, which is left empty.
fn add_segments(edit segments: List<List<u8>>, last: Size, full: Size) {
  spec count = old segments.size
  proved require 0 < count <= last and segments[count - 1].size <= full
  claim never panics
  claim segments.size == last + 1 and segments[last].size == 0
  claim every number in 0..count - 1 { segments[number] == (old segments)[number] }
  claim every number in count - 1..last { segments[number].size == full }
  claim every number in count - 1..=last {
    every n: Int {
      is_set(segments[number], n) == (number < count and is_set((old segments)[number], n))
    }
  }

  add_zeros(edit segments[segments.size - 1], full)
  while segments.size < last { segments.push(zero_bytes(full)) }

  // A list that starts large is in huge pages sooner, which makes random access faster.
  var bytes = List<u8>()
  bytes.reserve_exact(full)
  segments.push(bytes)
}

// Adds the zeros that the elements need at a greater width.
fn make_room_for_width<T: Element>(edit segments: [List<u8>], size: Size, width: Width) {
  proved require segments.size == segment_of<T>(size) + 1
  proved require every number in 0..segments.size {
    segments[number].size <= padded_size(bits_before<T>(number, size, width))
  }

  claim never panics

  claim every number in 0..segments.size {
    segments[number].size
      == max((old segments)[number].size, padded_size(bits_before<T>(number, size, width)))
  }

  segments.parallel_each((number, edit bytes) => {
    needed = segment_bytes<T>(number, size, width)
    bytes.reserve_exact(needed - bytes.size)
    bytes.grow_to(needed, 0)
  })
}

// Drops all that comes after the first `size` elements.
inline fn truncate_segments<T: Element>(edit segments: List<List<u8>>, size: Size, width: Width) {
  segments.truncate(segment_of<T>(size) + 1)
  trim(edit segments[segment_of<T>(size)], place_of<T>(size) * width)
}

// Drops and clears what's left behind a segment's last element, after the size or the width has
// shrunk.
fn trim(edit bytes: List<u8>, end: Bits) {
  proved require bytes.size >= padded_size(end)
  claim never panics
  claim ends_at(bytes, end)
  claim every n in 0..end { is_set(bytes, n) == is_set(old bytes, n) }

  bytes.truncate(bytes_for(end))
  bytes[end >> 3] = fields.spliced(bytes[end >> 3], 0, end & 7)
  bytes[(end >> 3) + 1..].fill(0)
}

fn shrink_segment(edit bytes: List<u8>) {
  claim never panics
  claim bytes == old bytes

  if bytes.size <= huge_page { return bytes.shrink_to_fit() }

  // New zeros take no memory until they're written, so the cores share that cost too.
  var moved = List.filled(bytes.size, u8(0))
  moved.parallel_chunks(huge_page, (at, edit page) => { page.copy_from(bytes[at..at + page.size]) })

  bytes = moved
}

// Returns the bits that store an element. Random access waits on memory, and the fewer instructions
// it takes, the more of those waits overlap. So this and `store` skip the lookup if there's one
// segment, which a caller's loop only tests once.
inline fn field_at<T: Element>(segments: [List<u8>], index: Size, width: Width) -> u64 {
  proved require segment_of<T>(index) < segments.size
  proved require place_of<T>(index) * width / 8 + 9 <= segments[segment_of<T>(index)].size
  claim never panics
  claim result == stored_in<T>(segments, index, width)

  if segments.size == 1 { return read_field(segments[0], index * width, width) }
  read_field(segments[segment_of<T>(index)], place_of<T>(index) * width, width)
}

inline fn PackedArray.store(edit self, index: Size, value: T) {
  proved require index < @size
  claim never panics
  claim @stored(index) == value.to_word() & low_mask(@width)

  claim @keeps_all_but(old self, index, index + 1)

  if @segments.size == 1 {
    write_field(edit @segments[0], index * @width, @width, value.to_word())
  } else {
    write_field(
      edit @segments[segment_of<T>(index)],
      place_of<T>(index) * @width,
      @width,
      value.to_word(),
    )
  }

  proof rest_is_kept<T>(@segments, old @segments, @size, index, index + 1, @width)
}

// Returns as many of the slice's first elements as are in one segment.
inline fn PackedSlice.first_run(self) -> Run {
  claim never panics
  claim result.is_padded()
  claim every index in 0..result.size { result.field(index) == @stored(index) }

  place = place_of<T>(@offset)
  size = min(@size, segment_size<T>() - place)
  Run { bytes: @segments[segment_of<T>(@offset)], start: place * @width, size, width: @width }
}

// Calls `visit` with the slice's run in each segment, and the index at which it starts.
inline fn PackedSlice.each_run(self, visit: fn(Int, Run)) {
  var done: Size = 0
  while done < @size {
    run = @slice(done, @size).first_run()
    visit(done, run)
    done += run.size
  }
}
