// Describes how far a load has come, for claims, and has the lemmas about that.

part of odd_widths

// Says that a loader that has been given these bytes is in this phase.
spec fn Phase.follows<T: Element>(self, given: [u8], input: Input, output: Output<T>) -> Bool {
  refusal = refusal_for(given, T.is_signed)
  match self {
    :header => input.size == given.size
      and given.size < 16
      and output.state is :fitting(_)
      and output.array().size == output.start
    :batch(Header { width, size }, done) => starts_well(given, T.is_signed)
      and width == saved_width(given)
      and size == saved_count(given)
      and done <= size
      and done % 8 == 0
      and 8 * (given.size - input.size) == 128 + done * width
      and input.size < batch_bytes<T>(width, size - done)
      and output.holds(given, done)
    :end(header, is_damaged) => (if is_damaged {
      refusal is some(:damaged)
    } else {
      refusal is none
    })
      and header.size == saved_count(given)
      and output.holds(given, header.size)
    :refused(reason) => refusal == reason and reason is :bad_header | :wrong_signedness | :too_long
  }
}

// Returns how many bytes the next batch has, with this many elements to come.
spec fn batch_bytes<T: Element>(width: Width, left: Int) -> Int {
  count = batch_count<T>(width)
  if left > count { count * width / 8 } else { (left * width + 7) / 8 + 4 }
}

proof fn batch_is_due<T: Element>(width: Width, size: Int, done: Int) {
  require 0 <= done <= size, done % 8 == 0
  claim done * width + 8 * batch_bytes<T>(width, size - done) <= 8 * ((size * width + 7) / 8 + 4)
}

spec fn Loader.comes_after(self, earlier: Loader<T>, bytes: [u8]) -> Bool {
  @given == earlier.given + bytes
    and @output.rule == earlier.output.rule
    and identical(@output.before, earlier.output.before)
}

// Says that the first `count` saved elements have been added, or that one of them was refused.
// It says nothing if they could never all be added.
spec fn Output.holds(self, bytes: [u8], count: Int) -> Bool {
  if @start + saved_count(bytes) > 1 << 56 { return true }
  match @state {
    :fitting(array) => array.ends_with_saved(bytes, @start, count)
    :stopped(array, refusal) => array.width < saved_width(bytes)
      and refusal.index < @start + count
      and names_first_misfit<T>(refusal, bytes, @start, array.width)
    :widening(uneven) => uneven.size() == @start + count
      and uneven.widest > uneven.original.width
      and is_narrowest_for<T>(uneven.widest, bytes, count)
  }
}

spec fn saved_value<T: Element>(bytes: [u8], index: Int) -> T {
  decode<T>(saved_field(bytes, index), saved_width(bytes))
}

// Says that the first `count` saved values all fit a width, and that one bit less wouldn't do.
spec fn is_narrowest_for<T: Element>(width: Width, bytes: [u8], count: Int) -> Bool {
  (every index in 0..count { is_in_range(saved_value<T>(bytes, index), width) })
    and width > 1
    and any index in 0..count { not is_in_range(saved_value<T>(bytes, index), width - 1) }
}

// Says that the array's first elements are stored just as another's are.
spec fn PackedArray.starts_with(self, other: PackedArray<T>) -> Bool {
  other.size <= @size and every index in 0..other.size { @stored(index) == other.stored(index) }
}

// `start` is the index that the first saved element would have.
spec fn names_first_misfit<T: Element>(
  refusal: DoesNotFit,
  bytes: [u8],
  start: Int,
  width: Width,
) -> Bool {
  first = refusal.index - start
  refusal.width == width
    and first >= 0
    and refusal.value == elements.exact(saved_value<T>(bytes, first))
    and every index in 0..=first {
      is_in_range(saved_value<T>(bytes, index), width) == (index < first)
    }
}

// Says that `count` saved elements all fit, and that there are just that many from `start` on. If
// they were saved at the array's width, it says that they're the same ones.
spec fn PackedArray.ends_with_saved(self, bytes: [u8], start: Int, count: Int) -> Bool {
  @size == start + count and every index in 0..count {
    is_in_range(saved_value<T>(bytes, index), @width)
      and (@width != saved_width(bytes) or @stored(start + index) == saved_field(bytes, index))
  }
}

// Says that a refusal names the first saved value that wouldn't fit at the array's end.
pub spec fn PackedArray.is_first_misfit(self, refusal: DoesNotFit, bytes: [u8]) -> Bool {
  refusal.index < @size + saved_count(bytes)
    and names_first_misfit<T>(refusal, bytes, @size, @width)
}

// Says that the array is `before`, followed by the saved elements.
pub spec fn PackedArray.has_appended(self, before: PackedArray<T>, bytes: [u8]) -> Bool {
  @width == before.width
    and @has_copy(before, 0, 0, before.size)
    and @ends_with_saved(bytes, before.size, saved_count(bytes))
}

// Says that the array has gained as many elements as were saved. If they all fit `before`, it's
// what a plain append gives. Otherwise it has the narrowest width that holds them.
pub spec fn PackedArray.has_widened_for(self, before: PackedArray<T>, bytes: [u8]) -> Bool {
  @has_appended(before, bytes)
    or (@size == before.size + saved_count(bytes)
      and @width > before.width
      and is_narrowest_for<T>(@width, bytes, saved_count(bytes)))
}

// No more bytes can change a refusal of the header, and any more than are due are too many.
pub proof fn refusal_is_final(bytes: [u8], more: [u8], is_signed: Bool) {
  spec (refusal, later) = (refusal_for(bytes, is_signed), refusal_for(bytes + more, is_signed))

  claim if refusal is some(:bad_header | :wrong_signedness | :too_long) { later == refusal }
  claim if refusal is none | some(:damaged) and more.size > 0 { later is some(:too_long) }
}

proof fn Input.has_batch<T: Element>(self, batch: PackedSlice<T>, done: Int) {
  spec (width, start) = (batch.width, @seen.size - @size)

  require width == saved_width(@seen),
    8 * start == 128 + done * width,
    batch.size * width <= 8 * @size
  require every index in 0..batch.size {
    batch.stored(index) == field_in(@segments[0], index * width, width)
  }

  claim every index in done..done + batch.size {
    saved_field(@seen, index) == batch.stored(index - done)
  }

  writers.fields_of_slice(@segments[0], 0, @size, 0, 0, batch.size, width)
  writers.fields_of_slice(@seen, start, @seen.size, 8 * start, 0, batch.size, width)
}

// `checksum` is that of the bytes before `tail`, which has this many bits of elements.
spec fn is_damaged_tail(tail: [u8], checksum: u32, bits: Int) -> Bool {
  end = tail.size - 4
  end < 0
    or tail.load_le32(end) != crc.crc32_of(checksum, tail[..end])
    or any n in bits..8 * end { is_set(tail, n) }
}

proof fn last_batch_shows_damage(bytes: [u8], start: Int, done: Int, count: Int) {
  spec (width, end) = (saved_width(bytes), bytes.size - 4)

  require done >= 0, count >= 0, done + count == saved_count(bytes), 8 * start == 128 + done * width
  require 16 <= start <= end

  claim is_undamaged(bytes)
    != is_damaged_tail(bytes[start..], crc.crc32_of(0, bytes[..start]), count * width)

  crc.crc32_of_concatenation(0, bytes[..start], bytes[start..][..end - start])
  prove bytes[..start] + bytes[start..][..end - start] == bytes[..end]
  fields.bits_of_slice(bytes, start, bytes.size)
  fields.bits_of_slice(bytes, 0, end)
  more_bytes_keep_fields(bytes, end, 0)
}
