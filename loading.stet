// Reads the saved form. However the bytes are cut, they're gathered into the same *batches* of
// elements, and the array only grows by a batch that has arrived.

part of odd_widths

// Returns the array that these bytes were saved from.
pub fn PackedArray.load(bytes: [u8]) -> PackedArray<T> fails LoadError {
  PackedArray<T>.load_with(add => add(bytes))
}

// Loads an array from the pieces that `read` passes to the function that it's given. They may have
// any sizes. That function fails as soon as no later bytes could change the reason for a refusal.
pub fn PackedArray.load_with<T: Element, E>(
  read: fn(fn([u8]) fails LoadError) fails E | LoadError,
) -> PackedArray<T> fails E | LoadError {
  var loader = Loader<T> { array: PackedArray<T>.new(1), takes_width: true }
  read(piece => loader.add(piece))
  loader.finish()
  take loader.array
}

// Adds the saved values at the end, whatever width they were saved at. If the bytes are refused, or
// any value doesn't fit, none is added.
pub fn PackedArray.append_saved(edit self, bytes: [u8]) fails LoadError | DoesNotFit {
  @append_saved_with(add => add(bytes))
}

// Does what append_saved does, with pieces that are given as for load_with. If `read` fails, the
// array is left as it was.
pub fn PackedArray.append_saved_with<T: Element, E>(
  edit self,
  read: fn(fn([u8]) fails LoadError) fails E | LoadError,
) fails E | LoadError | DoesNotFit {
  // The values go straight into the array, since keeping them aside would take their memory twice.
  start = @size
  var loader = Loader<T> { array: replace(edit self, PackedArray<T>.new(1)), takes_width: false }
  {
    read(piece => loader.add(piece))
    loader.finish()
    if loader.misfit is some(refusal) { fail refusal }
  } catch failure {
    self = take loader.array
    @truncate(start)
    fail failure
  }

  self = take loader.array
}

type Loader<T: Element> {
  array: PackedArray<T>,

  // This is true for a new array, which gets the saved width.
  takes_width: Bool,
  header: Header? = none,

  // The bytes that have arrived and aren't used yet. They're kept as a lone segment, so that a
  // slice can read them.
  buffer: [List<u8>; 1] = [[]],

  // How many elements came before those bytes, and the checksum of all that did.
  done: Size = 0,
  checksum: u32 = 0,

  // The first value that didn't fit. It waits until the end, since any other refusal outranks it.
  misfit: DoesNotFit? = none,
}

// Returns how many elements a whole batch has. They fill whole bytes, and less than a segment.
fn batch_count<T: Element>(width: Width) -> Size { min(part_size<T>(width), segment_size<T>() / 2) }

// The bytes that cause a refusal stay in the buffer, so every later call fails in the same way.
fn Loader.add(edit self, piece: [u8]) fails LoadError {
  taken = if @header is none { @add_to_header(piece) } else { 0 }
  if @header is some(Header { width, size }) { @add_to_body(piece[taken..], width, size) }
}

// Returns how many of the piece's bytes it took.
fn Loader.add_to_header(edit self, piece: [u8]) -> Size fails LoadError {
  taken = @fill(piece, header_size)
  if @buffer[0].size < header_size { return taken }
  header = Header.read(@buffer[0], T.is_signed)
  @header = header
  @checksum = crc.crc32(0, @buffer[0])
  @buffer[0].clear()

  // An empty array has the same bytes at every width.
  if @takes_width { @array.width = header.width }
  taken
}

fn Loader.add_to_body(edit self, piece: [u8], width: Width, size: Size) fails LoadError {
  var at = 0
  count = batch_count<T>(width)
  while size - @done > count {
    at += @fill(piece[at..], packed_size(count, width))
    if @buffer[0].size < packed_size(count, width) { return }
    @checksum = crc.crc32(@checksum, @buffer[0])
    @store(count, width)
  }

  // The last batch waits for `finish`, along with the checksum.
  left = packed_size(size - @done, width) + checksum_size
  _ = @fill(piece[at..], left + 1)
  if @buffer[0].size > left { fail LoadError.too_long }
}

// Adds a piece's first bytes to the buffer, until that has `size`. Returns how many it took.
fn Loader.fill(edit self, piece: [u8], size: Size) -> Size {
  count = min(piece.size, size - @buffer[0].size)
  @buffer[0].reserve(count + fields.padding)
  @buffer[0].extend(piece[..count])
  count
}

// Moves the buffer's elements to the array, or drops them once there's a misfit.
fn Loader.store(edit self, count: Size, width: Width) {
  add_zeros(edit @buffer[0], bytes_for(count * width))
  if @misfit is none {
    batch = PackedSlice<T> { segments: @buffer, offset: 0, width, size: count }
    @array.extend_from(batch) catch refusal { @misfit = refusal }
  }

  @buffer[0].clear()
  @done += count
}

fn Loader.finish(edit self) fails LoadError {
  // The caller may have caught a refusal, and carried on.
  @add([])

  Header { width, size } = @header else fail LoadError.cut_short
  (bytes, count) = (@buffer[0][..], size - @done)
  (bits, end) = (count * width, packed_size(count, width))
  if bytes.size < end + checksum_size { fail LoadError.cut_short }
  if bytes.load_le32(end) != crc.crc32(@checksum, bytes[..end]) { fail LoadError.damaged }
  if bits & 7 != 0 and bytes[bits >> 3] >> (bits & 7) != 0 { fail LoadError.damaged }
  @store(count, width)
}
