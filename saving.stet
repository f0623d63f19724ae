// Gives an array or a slice in its saved form.

part of odd_widths

// Returns how many bytes saving gives.
pub fn PackedSlice.saved_size(self) -> Int {
  header_size + packed_size(@size, @width) + checksum_size
}

// Returns the saved form, all at once. For a large array, save_with needs far less memory.
pub fn PackedSlice.save(self) -> List<u8> {
  var bytes = zero_bytes(@saved_size())
  end = bytes.size - checksum_size
  bytes[..header_size].copy_from(Header { width: @width, size: @size }.bytes(T.is_signed))
  @copy_to(edit bytes, 8 * header_size, @width)
  bytes.store_le32(end, crc.crc32(0, bytes[..end]))
  bytes
}

// Hands the saved form to `write`, in order, in pieces of at most 128 KiB. If `write` fails, this
// stops, and passes the failure on.
pub fn PackedSlice.save_with<T: Element, E>(self, write: fn([u8]) fails E) fails E {
  header = Header { width: @width, size: @size }.bytes(T.is_signed)
  write(header)
  var checksum = crc.crc32(0, header), piece = List<u8>(), done: Size = 0
  while done < @size {
    // A whole part is a multiple of 8 elements, so the next one starts in a byte of its own.
    count = min(part_size<T>(@width), @size - done)
    piece.clear()
    add_zeros(edit piece, packed_size(count, @width))
    @slice(done, done + count).copy_to(edit piece, 0, @width)
    write(piece)
    checksum = crc.crc32(checksum, piece)
    done += count
  }

  write(checksum.le_bytes())
}

// An array saves as a slice of all its elements does.

pub fn PackedArray.saved_size(self) -> Int { @as_slice().saved_size() }

pub fn PackedArray.save(self) -> List<u8> { @as_slice().save() }

pub fn PackedArray.save_with<T: Element, E>(self, write: fn([u8]) fails E) fails E {
  @as_slice().save_with(write)
}
