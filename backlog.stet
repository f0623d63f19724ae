// Holds the values that a widening append has read, from the first batch that's too wide for the
// array on. The array is then widened just once, when the bytes are known to be good. Widening it
// as they arrive could repack it 63 times, and take gigabytes for a file that turns out to be
// damaged.

part of odd_widths

// A chunk is full at this many parts' worth of bits. Just one chunk is ever held twice.
const parts_per_chunk = 64

// The values are in *chunks*, each at the width that was needed by the time that it began. So they
// never take more memory than they will in the array.
type Backlog<T: Element> { chunks: List<PackedArray<T>> = [], width: Width = 1 }

fn Backlog.add(edit self, batch: PackedSlice<T>) {
  if batch.find_too_wide(@width) is not none { @width = batch.narrowest_width() }
  if not @has_open_chunk() { @chunks.push(PackedArray<T>.new(@width)) }
  @chunks[@chunks.size - 1].extend_fitting(batch)
}

fn Backlog.has_open_chunk(self) -> Bool {
  @chunks.last() is some(chunk)
    and chunk.width == @width
    and chunk.size * chunk.width < parts_per_chunk * T.part_bits
}

// Widens the array to hold the values, and adds them. Each chunk is freed as soon as it's copied.
fn Backlog.move_to(take self, edit array: PackedArray<T>) {
  array.widen_to(@width)
  for chunk in take @chunks { array.extend_fitting(chunk.as_slice()) }
}
