// Cuts a long range into parts, and has the cores write them. A short one is written on the
// caller's thread.

part of odd_widths

// A range with up to this many parts' worth of bits isn't worth waking the other cores for.
const short_parts = 8

// Says whether a range can be done on the caller's thread, without cutting it into parts.
inline fn is_short<T: Element>(start: Size, count: Size, width: Width) -> Bool {
  count * width <= short_parts * T.part_bits and in_one_segment<T>(start, count)
}

inline fn PackedSlice.is_short(self) -> Bool { is_short<T>(@offset, @size, @width) }

// Returns how many elements a whole part has. That's a power of two, so a part is in one segment.
fn part_size<T: Element>(width: Width) -> Size {
  claim never panics
  claim result > 0 and result % 8 == 0 and segment_size<T>() % result == 0

  min(T.part_bits >> u64(width - 1).bit_width(), segment_size<T>())
}

fn PackedSlice.parts(self) -> Parts {
  claim never panics

  Parts { start: @offset, end: @offset + @size, step: part_size<T>(@width) }
}

fn PackedSlice.part(self, number: Size) -> Run {
  proved require number < @parts().total()
  claim never panics
  claim result.is_padded()

  spec first = @parts().cut(number)
  claim result.width == @width
  claim if number < @parts().count() { result.size == @parts().cut(number + 1) - first } by {
    @parts().stay_in_blocks(number, segment_size<T>())
  }

  claim if number < @parts().count() {
    every index in 0..result.size { result.field(index) == @stored(first + index) }
  }

  (start, end) = @parts().range(number)
  @slice(start, end).first_run()
}

// Overwrites the elements in start..end.
inline fn PackedArray.write<T: Element, W: Writer>(edit self, start: Size, end: Size, writer: W) {
  proved require start <= end <= @size
  proved require every last in 0..=end - start, first in 0..=last {
    writer.can_write(first, last, @width)
  }

  claim never panics

  claim @keeps_all_but(old self, start, end)

  claim are_written<T, W>(writer, @segments, old @segments, start, 0, end - start, @width)

  write_range<T, W>(edit @segments, @width, start, end, writer)
  proof rest_is_kept<T>(@segments, old @segments, @size, start, end, @width)
}

inline fn write_range<T: Element, W: Writer>(
  edit segments: [List<u8>],
  width: Width,
  start: Size,
  end: Size,
  writer: W,
) {
  proved require start <= end
  proved require every last in 0..=end - start, first in 0..=last {
    writer.can_write(first, last, width)
  }

  claim never panics

  proved require has_room<T>(segments, end, width)

  claim are_written<T, W>(writer, segments, old segments, start, 0, end - start, width)

  if not is_short<T>(start, end - start, width) {
    return write_parts<T, W>(
      edit segments,
      width,
      Parts { start, end, step: part_size<T>(width) },
      writer,
    )
  }

  writer.write(
    edit segments[segment_of<T>(start)],
    place_of<T>(start) * width,
    0,
    end - start,
    width,
  )
  proof written_in_segment<T, W>(writer, segments, old segments, start, 0, end - start, width)
}

fn write_parts<T: Element, W: Writer>(
  edit segments: [List<u8>],
  width: Width,
  whole: Parts,
  writer: W,
) {
  proved require whole.start <= whole.end and whole.suit(writer, 0, width)
  proved require whole.step % 8 == 0 and segment_size<T>() % whole.step == 0
  proved require has_room<T>(segments, whole.end, width)
  claim never panics
  claim are_written<T, W>(
    writer,
    segments,
    old segments,
    whole.start,
    0,
    whole.end - whole.start,
    width,
  )

  Parts { start, end, step } = whole
  var at = start
  while at < end {
    invariant start <= at <= end and (at == start or at == end or place_of<T>(at) == 0)
    invariant are_written<T, W>(writer, segments, old segments, start, 0, at - start, width)

    (place, done) = (place_of<T>(at), at - start)
    size = min(end - at, segment_size<T>() - place)
    split = Parts { start: place, end: place + size, step }
    spec between = segments
    spec skipped = segment_of<T>(at) * (segment_size<T>() / step)
    prove skipped * step == at - place
    proof whole.suit_subrange(split, skipped, writer, width)
    split.write_each(edit segments[segment_of<T>(at)], width, writer, done)
    proof ranges_join<T, W>(
      writer,
      segments,
      between,
      old segments,
      start,
      done,
      done + size,
      width,
    )
    at += size
  }
}
