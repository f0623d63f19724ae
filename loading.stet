// Reads the saved form. However the bytes are cut, they're gathered into the same *batches* of
// elements, and the array only grows by a batch that has arrived.

part of odd_widths

// Returns the array that these bytes were saved from.
pub fn PackedArray.load(bytes: [u8]) -> PackedArray<T> fails LoadError {
  claim never panics
  claim succeeds == (refusal_for(bytes, T.is_signed) is none)
  claim if fails LoadError(reason) { refusal_for(bytes, T.is_signed) == reason }
  claim if succeeds { result.as_slice().is_saved_as(bytes) }

  PackedArray<T>.load_with(add => add(bytes))
}

// Loads an array from the pieces that `read` passes to the function that it's given. They may have
// any sizes. That function fails as soon as no later bytes could change the reason for a refusal.
pub fn PackedArray.load_with<T: Element, E>(
  read: fn(fn([u8]) fails LoadError) fails E | LoadError,
) -> PackedArray<T> fails E | LoadError {
  claim if succeeds { Loader.check_end returned _ }

  var loader = Loader<T>.new(PackedArray<T>.new(1), :take_saved)
  read(piece => loader.add(piece))
  loader.check_end()
  (take loader.output).finish()
}

// Adds the saved values at the end, whatever width they were saved at. If the bytes are refused, or
// any value doesn't fit, none is added.
pub fn PackedArray.append_saved(edit self, bytes: [u8]) fails LoadError | DoesNotFit {
  claim never panics except [as_size]
  claim if fails { identical(self, old self) }
  claim (fails LoadError) == (refusal_for(bytes, T.is_signed) is not none)
  claim if fails LoadError(reason) { refusal_for(bytes, T.is_signed) == reason }
  claim if fails DoesNotFit(refusal) { (old self).is_first_misfit(refusal, bytes) }
  claim if succeeds { @has_appended(old self, bytes) }

  @append_saved_with(add => add(bytes))
}

// Does what append_saved does, with pieces that are given as for load_with. If `read` fails, the
// array is left as it was.
pub fn PackedArray.append_saved_with<T: Element, E>(
  edit self,
  read: fn(fn([u8]) fails LoadError) fails E | LoadError,
) fails E | LoadError | DoesNotFit {
  claim if succeeds { Loader.check_end returned _ } else { Output.undo called }

  if @append_with(:keep, read) is some(refusal) { fail refusal }
}

// Adds the saved values at the end, and widens the array just as far as they need. If the bytes are
// refused, the array is left as it was.
pub fn PackedArray.append_widening(edit self, bytes: [u8]) fails LoadError {
  claim never panics except [as_size]
  claim if fails { identical(self, old self) }
  claim succeeds == (refusal_for(bytes, T.is_signed) is none)
  claim if fails LoadError(reason) { refusal_for(bytes, T.is_signed) == reason }
  claim if succeeds { @has_widened_for(old self, bytes) }

  @append_widening_with(add => add(bytes))
}

// Does what append_widening does, with pieces that are given as for load_with. If `read` fails, the
// array is left as it was.
pub fn PackedArray.append_widening_with<T: Element, E>(
  edit self,
  read: fn(fn([u8]) fails LoadError) fails E | LoadError,
) fails E | LoadError {
  claim if succeeds { Loader.check_end returned _ } else { Output.undo called }

  // Every value fits an array that may widen.
  _ = @append_with(:widen, read)
}

// Does either append. If the bytes are good but a value doesn't fit, this adds none, and returns
// that refusal. It doesn't fail with it, since a widening append's callers needn't handle one.
inline fn PackedArray.append_with<T: Element, E>(
  edit self,
  rule: WidthRule,
  read: fn(fn([u8]) fails LoadError) fails E | LoadError,
) -> DoesNotFit? fails E | LoadError {
  proved require rule is not :take_saved

  // The values go straight into the array, since keeping them aside would take their memory twice.
  // So the loader has the array while it reads, and every way out of here puts it back.
  var loader = Loader<T>.new(replace(edit self, PackedArray<T>.new(1)), rule)
  {
    read(piece => loader.add(piece))
    _ = as_size(loader.output.start + loader.check_end())
  } catch failure {
    self = (take loader.output).undo()
    fail failure
  }

  if loader.output.state is :stopped(_, refusal) {
    self = (take loader.output).undo()
    return refusal
  }

  self = (take loader.output).finish()
  none
}

// `given` is all that it was given, of which the input gets none after a refusal.
type Loader<T: Element> {
  phase: Phase,
  input: Input,
  output: Output<T>,
  given: ProofOnly<List<u8>> = proof_only([]),
}
  claim @phase is :refused(_) or @given == @input.seen
  claim @phase.follows<T>(@given, @input, @output)
  claim if @output.rule is :take_saved {
    @output.before.size == 0
      and (@phase is :header | :refused(_) or @output.array().width == saved_width(@given))
  } else {
    @output.array().width == @output.before.width
  }

// What the next byte would be part of. A batch has the number of elements that came before it, and
// the last one includes the checksum. An end says whether the bytes were damaged, which only counts
// if no more come.
type Phase = header | batch(Header, Size) | end(Header, Bool) | refused(LoadError)

fn Loader.new(take array: PackedArray<T>, rule: WidthRule) -> Loader<T> {
  proved require rule is not :take_saved or array.size == 0
  claim never panics
  claim identical(result.output.before, array)
    and result.output.rule == rule
    and result.given.size == 0

  Loader {
    phase: :header,
    input: Input.new(),
    output: Output { start: array.size, before: proof_only(array), state: :fitting(array), rule },
  }
}

// Once this has failed, so does every later call, in case the caller carries on.
fn Loader.add(edit self, piece: [u8]) fails LoadError {
  claim never panics
  claim @comes_after(old self, piece)
  claim if fails LoadError(reason) { @phase == :refused(reason) }

  var at = 0
  while at < piece.size {
    decreases piece.size - at

    // The loader has been given just the piece's first `at` bytes.
    invariant 0 <= at <= piece.size and @comes_after(old self, piece[..at])

    at += @add_some(piece[at..])
  }

  if @phase is :refused(reason) { fail reason }
}

// These three take the bytes that belong to one phase, and return how many that was.

fn Loader.add_some(edit self, bytes: [u8]) -> Size {
  proved require bytes.size > 0
  claim never panics
  claim 0 < result <= bytes.size and @comes_after(old self, bytes[..result])

  match @phase {
    :header => return @add_to_header(bytes)
    :batch(header, done) => return @add_to_batch(bytes, header, done)
    :end(_, _) => @phase = :refused(:too_long)
    :refused(_) => {}
  }

  // These bytes can't change the reason, so they're dropped.
  proof refusal_is_final(@given, bytes, T.is_signed)
  @given = proof_only(@given + bytes)
  bytes.size
}

fn Loader.add_to_header(edit self, bytes: [u8]) -> Size {
  proved require bytes.size > 0 and @phase is :header
  claim never panics
  claim 0 < result <= bytes.size and @comes_after(old self, bytes[..result])

  taken = @input.fill(bytes, header_size)
  @given = @input.seen
  if @input.size < header_size { return taken }
  header = Header.read(@input.bytes(), T.is_signed) catch reason {
    @phase = :refused(reason)
    return taken
  }

  // An empty array has the same bytes at every width.
  if @output.rule is :take_saved and edit @output.state is :fitting(array) {
    array.width = header.width
  }

  @input.clear()
  @phase = :batch(header, 0)
  taken
}

fn Loader.add_to_batch(edit self, bytes: [u8], header: Header, done: Size) -> Size {
  proved require bytes.size > 0 and @phase == :batch(header, done)
  claim never panics
  claim 0 < result <= bytes.size and @comes_after(old self, bytes[..result])

  count = min(batch_count<T>(header.width), header.size - done)
  is_last = done + count == header.size
  wanted = packed_size(count, header.width) + if is_last { checksum_size } else { 0 }
  taken = @input.fill(bytes, wanted)
  @given = @input.seen
  proof more_bytes_keep_fields(@given, old @given.size, done)
  prove @given[..old @given.size] == old @given
  prove @output.holds(@given, done)
  if @input.size < wanted { return taken }
  batch = @input.as_slice<T>(count, header.width)
  proof @input.has_batch(batch, done)

  // If the array couldn't have all that's promised, the bytes are only checked.
  if @output.start + header.size <= 1 << 56 { @output.store(batch, @given, proof_only(done)) }
  if is_last {
    proof last_batch_shows_damage(@given, @given.size - @input.size, done, count)
    @phase = :end(header, @input.is_damaged(count * header.width))
  } else {
    @input.clear()
    @phase = :batch(header, done + count)
  }

  taken
}

// Fails unless the bytes so far are just a whole saved array, and returns its size.
fn Loader.check_end(self) -> ignorable Size fails LoadError {
  claim never panics
  claim succeeds == (refusal_for(@given, T.is_signed) is none)
  claim if fails LoadError(reason) { refusal_for(@given, T.is_signed) == reason }
  claim if succeeds {
    result == saved_count(@given) and @output.holds(@given, result)
  }

  match @phase {
    :header => fail LoadError.cut_short
    :batch(header, done) => {
      proof batch_is_due<T>(header.width, header.size, done)
      fail LoadError.cut_short
    }
    :end(header, is_damaged) => if is_damaged { fail LoadError.damaged } else { header.size }
    :refused(reason) => fail reason
  }
}

// Returns how many elements a whole batch has. They fill whole bytes, and less than a segment.
fn batch_count<T: Element>(width: Width) -> Size {
  claim never panics
  claim 0 < result < segment_size<T>() and result % 8 == 0

  min(part_size<T>(width), segment_size<T>() / 2)
}

// Holds the `size` bytes that have arrived in this phase, and the checksum of those before them.
// They're kept as a lone segment, with its padding, so that a slice can read them.
type Input {
  segments: [List<u8>; 1],
  size: Size,
  checksum: u32,
  seen: ProofOnly<List<u8>> = proof_only([]),
}
  claim @size + fields.padding + 8 <= @segments[0].size and @size <= @seen.size
  claim @segments[0][..@size] == @seen[@seen.size - @size..]
  claim @checksum == crc.crc32_of(0, @seen[..@seen.size - @size])

fn Input.new() -> Input {
  claim never panics
  claim result.seen.size == 0

  Input { segments: [zero_bytes(header_size + fields.padding + 8)], size: 0, checksum: 0 }
}

fn Input.bytes(self) -> [u8] { @segments[0][..@size] }

fn Input.as_slice<T: Element>(self, count: Size, width: Width) -> PackedSlice<T> {
  proved require count < segment_size<T>() and count * width <= 8 * @size
  claim never panics
  claim result.size == count and result.width == width
  claim every index in 0..count {
    result.stored(index) == field_in(@segments[0], index * width, width)
  }

  PackedSlice { segments: @segments, offset: 0, width, size: count }
}

// Takes the first of some bytes, until it has `wanted`. Returns how many it took.
fn Input.fill(edit self, bytes: [u8], wanted: Size) -> Size {
  proved require @size <= wanted
  claim never panics
  claim result == min(bytes.size, wanted - old @size) and @size == old @size + result
  claim @seen == old @seen + bytes[..result]

  count = min(bytes.size, wanted - @size)
  @segments[0].grow_to(@size + count + fields.padding + 8, 0)
  @segments[0][@size..@size + count].copy_from(bytes[..count])
  @size += count
  @seen = proof_only(@seen + bytes[..count])
  count
}

fn Input.clear(edit self) {
  claim never panics
  claim @size == 0 and @seen == old @seen

  @checksum = crc.crc32(@checksum, @bytes())
  @size = 0
}

// Checks the last batch, which has this many bits of elements.
fn Input.is_damaged(self, bits: Bits) -> Bool {
  proved require @size == (bits + 7) / 8 + 4
  claim never panics
  claim result == is_damaged_tail(@seen[@seen.size - @size..], @checksum, bits)

  (bytes, end) = (@bytes(), @size - checksum_size)
  bytes.load_le32(end) != crc.crc32(@checksum, bytes[..end]) or has_unused_bit_set(bytes, bits)
}

// Says whether the byte in which some bits end has a 1 after them.
fn has_unused_bit_set(bytes: [u8], bits: Bits) -> Bool {
  proved require bits <= 8 * bytes.size
  claim never panics
  claim result == any n in bits..(bits + 7) / 8 * 8 { is_set(bytes, n) }

  bits & 7 != 0 and bytes[bits >> 3] >> (bits & 7) != 0
}
