// Reads the saved form. However the bytes are cut, they're gathered into the same *batches* of
// elements, and the array only grows by a batch that has arrived.

part of odd_widths

// Returns the array that these bytes were saved from.
pub fn PackedArray.load(bytes: [u8]) -> PackedArray<T> fails LoadError {
  PackedArray<T>.load_with(add => add(bytes))
}

// Loads an array from the pieces that `read` passes to the function that it's given. They may have
// any sizes. That function fails as soon as no later bytes could change the reason for a refusal.
pub fn PackedArray.load_with<T: Element, E>(
  read: fn(fn([u8]) fails LoadError) fails E | LoadError,
) -> PackedArray<T> fails E | LoadError {
  var loader = Loader<T>.new(PackedArray<T>.new(1), takes_width: true)
  read(piece => loader.add(piece))
  loader.check_end()
  take loader.output.array
}

// Adds the saved values at the end, whatever width they were saved at. If the bytes are refused, or
// any value doesn't fit, none is added.
pub fn PackedArray.append_saved(edit self, bytes: [u8]) fails LoadError | DoesNotFit {
  @append_saved_with(add => add(bytes))
}

// Does what append_saved does, with pieces that are given as for load_with. If `read` fails, the
// array is left as it was.
pub fn PackedArray.append_saved_with<T: Element, E>(
  edit self,
  read: fn(fn([u8]) fails LoadError) fails E | LoadError,
) fails E | LoadError | DoesNotFit {
  // The values go straight into the array, since keeping them aside would take their memory twice.
  start = @size
  var loader = Loader<T>.new(replace(edit self, PackedArray<T>.new(1)), takes_width: false)
  {
    read(piece => loader.add(piece))
    loader.check_end()
    if loader.output.misfit is some(refusal) { fail refusal }
  } catch failure {
    self = take loader.output.array
    @truncate(start)
    fail failure
  }

  self = take loader.output.array
}

// `takes_width` is true for a new array, which gets the saved width.
type Loader<T: Element> { phase: Phase, input: Input, output: Output<T>, takes_width: Bool }

// What the next byte would be part of. A batch has the number of elements that came before it, and
// the last one includes the checksum. An end says whether the bytes were damaged, which only counts
// if no more come.
type Phase = header | batch(Header, Size) | end(Bool) | refused(LoadError)

fn Loader.new(take array: PackedArray<T>, takes_width: Bool) -> Loader<T> {
  Loader { phase: :header, input: Input.new(), output: Output { array }, takes_width }
}

// Once this has failed, so does every later call, in case the caller carries on.
fn Loader.add(edit self, piece: [u8]) fails LoadError {
  var at = 0
  while at < piece.size { at += @add_some(piece[at..]) }
  if @phase is :refused(reason) { fail reason }
}

// These three take the bytes that belong to one phase, and return how many that was.

fn Loader.add_some(edit self, bytes: [u8]) -> Size {
  match @phase {
    :header => return @add_to_header(bytes)
    :batch(header, done) => return @add_to_batch(bytes, header, done)
    :end(_) => @phase = :refused(:too_long)
    :refused(_) => {}
  }

  bytes.size
}

fn Loader.add_to_header(edit self, bytes: [u8]) -> Size {
  taken = @input.fill(bytes, header_size)
  if @input.size < header_size { return taken }
  header = Header.read(@input.bytes(), T.is_signed) catch reason {
    @phase = :refused(reason)
    return taken
  }

  // An empty array has the same bytes at every width.
  if @takes_width { @output.array.width = header.width }
  @input.clear()
  @phase = :batch(header, 0)
  taken
}

fn Loader.add_to_batch(edit self, bytes: [u8], header: Header, done: Size) -> Size {
  count = min(batch_count<T>(header.width), header.size - done)
  is_last = done + count == header.size
  wanted = packed_size(count, header.width) + if is_last { checksum_size } else { 0 }
  taken = @input.fill(bytes, wanted)
  if @input.size < wanted { return taken }
  @output.store(@input.as_slice<T>(count, header.width))
  if is_last {
    @phase = :end(@input.is_damaged(count * header.width))
  } else {
    @input.clear()
    @phase = :batch(header, done + count)
  }

  taken
}

// Fails unless the bytes so far are just a whole saved array.
fn Loader.check_end(self) fails LoadError {
  match @phase {
    :header | :batch(_, _) => fail LoadError.cut_short
    :end(is_damaged) => if is_damaged { fail LoadError.damaged }
    :refused(reason) => fail reason
  }
}

// Returns how many elements a whole batch has. They fill whole bytes, and less than a segment.
fn batch_count<T: Element>(width: Width) -> Size { min(part_size<T>(width), segment_size<T>() / 2) }

// Holds the `size` bytes that have arrived in this phase, and the checksum of those before them.
// They're kept as a lone segment, with its padding, so that a slice can read them.
type Input { segments: [List<u8>; 1], size: Size, checksum: u32 }

fn Input.new() -> Input {
  Input { segments: [zero_bytes(header_size + fields.padding + 8)], size: 0, checksum: 0 }
}

fn Input.bytes(self) -> [u8] { @segments[0][..@size] }

fn Input.as_slice<T: Element>(self, count: Size, width: Width) -> PackedSlice<T> {
  PackedSlice { segments: @segments, offset: 0, width, size: count }
}

// Takes the first of some bytes, until it has `wanted`. Returns how many it took.
fn Input.fill(edit self, bytes: [u8], wanted: Size) -> Size {
  count = min(bytes.size, wanted - @size)
  @segments[0].grow_to(@size + count + fields.padding + 8, 0)
  @segments[0][@size..@size + count].copy_from(bytes[..count])
  @size += count
  count
}

fn Input.clear(edit self) {
  @checksum = crc.crc32(@checksum, @bytes())
  @size = 0
}

// Checks the last batch, which has this many bits of elements.
fn Input.is_damaged(self, bits: Bits) -> Bool {
  (bytes, end) = (@bytes(), @size - checksum_size)
  bytes.load_le32(end) != crc.crc32(@checksum, bytes[..end])
    or (bits < 8 * end and bytes[end - 1] >> (bits & 7) != 0)
}

// The first value that doesn't fit waits in `misfit`, since any refusal of the bytes outranks it.
type Output<T: Element> { array: PackedArray<T>, misfit: DoesNotFit? = none }

fn Output.store(edit self, batch: PackedSlice<T>) {
  if @misfit is none {
    @array.extend_from(batch) catch refusal { @misfit = refusal }
  }
}
