// Gives an array or a slice in its saved form.

part of odd_widths

// Returns how many bytes saving gives.
pub fn PackedSlice.saved_size(self) -> Int {
  claim never panics
  claim result == 20 + (@size * @width + 7) / 8

  header_size + packed_size(@size, @width) + checksum_size
}

// Returns the saved form, all at once. For a large array, save_with needs far less memory.
pub fn PackedSlice.save(self) -> List<u8> {
  claim never panics
  claim @is_saved_as(result)

  var bytes = List.filled(@saved_size(), u8(0))
  end = bytes.size - checksum_size
  header = Header { width: @width, size: @size }.bytes(T.is_signed)
  bytes[..header_size].copy_from(header)
  @pack_into(edit bytes[header_size..end])
  proof @piece_follows(bytes[..end], 0, @size)
  bytes.store_le32(end, crc.crc32(0, bytes[..end]))
  proof @checksum_completes(bytes)
  bytes
}

// Hands the saved form to `write`, in order, in pieces of at most 128 KiB. If `write` fails, this
// stops, and passes the failure on.
pub fn PackedSlice.save_with<T: Element, E>(self, write: fn([u8]) fails E) fails E {
  claim if succeeds { PackedSlice.write_pieces returned _ }

  _ = @write_pieces(write)
}

// An array saves as a slice of all its elements does.

pub fn PackedArray.saved_size(self) -> Int {
  claim never panics

  @as_slice().saved_size()
}

pub fn PackedArray.save(self) -> List<u8> {
  claim never panics
  claim @as_slice().is_saved_as(result)

  @as_slice().save()
}

pub fn PackedArray.save_with<T: Element, E>(self, write: fn([u8]) fails E) fails E {
  claim if succeeds { PackedSlice.write_pieces returned _ }

  @as_slice().save_with(write)
}

// Returns all that it gave to `write`, since a claim can't name those calls.
fn PackedSlice.write_pieces<T: Element, E>(self, write: fn([u8]) fails E) -> ProofOnly<List<u8>>
    fails E {
  claim if succeeds { @is_saved_as(result) }

  var written = Written {}, piece = List<u8>(), done: Size = 0
  written.add(Header { width: @width, size: @size }.bytes(T.is_signed), write)
  while done < @size {
    decreases @size - done
    invariant done <= @size and (done == @size or done % 8 == 0)
    invariant @is_begun_by(written.bytes, done)

    // A whole part is a multiple of 8 elements, so the next one starts in a byte of its own.
    count = min(part_size<T>(@width), @size - done)
    piece.clear()
    add_zeros(edit piece, packed_size(count, @width))
    @slice(done, done + count).pack_into(edit piece)
    spec before = written.bytes
    written.add(piece, write)
    prove done * @width == 8 * (done / 8 * @width)
    prove written.bytes[..before.size] == before and written.bytes[before.size..] == piece
    proof @piece_follows(written.bytes, done, count)
    done += count
  }

  spec body = written.bytes
  written.add(written.checksum.le_bytes(), write)
  prove written.bytes[..body.size] == body
  proof @checksum_completes(written.bytes)
  written.bytes
}

type Written { checksum: u32 = 0, bytes: ProofOnly<List<u8>> = proof_only([]) }
  claim @checksum == crc.crc32_of(0, @bytes)

inline fn Written.add<E>(edit self, piece: [u8], write: fn([u8]) fails E) fails E {
  claim if succeeds { @bytes == old @bytes + piece }

  write(piece)
  proof crc.crc32_of_concatenation(0, @bytes, piece)
  @checksum = crc.crc32(@checksum, piece)
  @bytes = proof_only(@bytes + piece)
}

inline fn PackedSlice.pack_into(self, edit bytes: [u8]) {
  proved require bytes.size == (@size * @width + 7) / 8
  proved require every n in 0..8 * bytes.size { not is_set(bytes, n) }
  claim never panics
  claim @is_packed_in(bytes, 0, @size)

  @copy_to(edit bytes, 0, @width)
}

// Says that these bytes have just the `count` elements from `start` on, and then zeros.
spec fn PackedSlice.is_packed_in(self, bytes: [u8], start: Int, count: Int) -> Bool {
  bytes.size == (count * @width + 7) / 8
    and (every i in 0..count { field_in(bytes, i * @width, @width) == @stored(start + i) })
    and every n in count * @width..8 * bytes.size { not is_set(bytes, n) }
}

// Says that these bytes are the slice's header and its first `count` elements.
spec fn PackedSlice.is_begun_by(self, bytes: [u8], count: Int) -> Bool {
  starts_well(bytes, T.is_signed)
    and saved_width(bytes) == @width
    and saved_count(bytes) == @size
    and bytes.size == 16 + (count * @width + 7) / 8
    and is_clear_after(bytes, count)
    and every index in 0..count { saved_field(bytes, index) == @stored(index) }
}

proof fn PackedSlice.piece_follows(self, bytes: [u8], done: Int, count: Int) {
  spec cut = 16 + done * @width / 8

  require done >= 0, count >= 0, done * @width % 8 == 0, cut <= bytes.size
  require @is_begun_by(bytes[..cut], done), @is_packed_in(bytes[cut..], done, count)

  claim @is_begun_by(bytes, done + count)

  more_bytes_keep_fields(bytes, cut, done)
  fields.bits_of_slice(bytes, cut, bytes.size)
  writers.fields_of_slice(bytes, cut, bytes.size, 8 * cut, 0, count, @width)
}

proof fn PackedSlice.checksum_completes(self, bytes: [u8]) {
  spec end = bytes.size - 4

  require end >= 16, @is_begun_by(bytes[..end], @size)
  require bytes.load_le32(end) == crc.crc32_of(0, bytes[..end])

  claim @is_saved_as(bytes)

  more_bytes_keep_fields(bytes, end, @size)
}
