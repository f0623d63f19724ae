// Lets a widening append store values that are too wide for its array, and repack the array just
// once, when the bytes are known to be good. Widening it as they arrive could repack it 63 times,
// and take gigabytes for a file that turns out to be damaged. Keeping them in lists of their own
// would cost their memory twice, since the runtime holds on to lists that are freed.
//
// So the values wait in the array's own segments, in *stretches* that each have one width. A wider
// stretch starts when a batch needs it, and a narrower one starts when the wide values have passed.
// Stretches have to narrow again because a wide value may be damage, which only the checksum shows.
// Otherwise one flipped bit would set the width, and so the memory, of all that came after it.

part of odd_widths

// A stretch ends before it has wasted more than this many parts' worth of bits, since a value last
// needed its width. So a wrong value costs at most that and its own batch, which is half a MiB.
// Ending it at once would give a good file so many stretches that they'd cost time and memory.
const wasted_parts = 3

// Narrowing values and widening them again takes time, which isn't worth it to save under 8 MiB.
const unnarrowed_parts = 64

// An array's segments, with stretches of different widths end to end in them. Each element is in
// the segment that it'll end up in, and the array's own stay where they were.
type UnevenArray<T: Element> {
  segments: List<List<u8>>,
  earlier: List<Stretch>,
  last: Stretch,
  widest: Width,
  wasted_bits: Bits = 0,  // Since a batch last needed the last stretch's width.
  room: Int = 0,          // How many bytes were last reserved for a new segment.
  original_size: Size,
  original_width: Width,
  original: ProofOnly<PackedArray<T>>,
}
  claim @original_size == @original.size and @original_width == @original.width
  claim @size() <= 1 << 56 and @segments.size == @size() / segment_size<T>() + 1
  claim every number in 0..@segments.size {
    @segments[number].size <= padded_size(bits_before<T>(number, @size(), @widest))
  }
  claim @last.leads_to<T>(@size(), @widest)
    and @last.index / segment_size<T>() == @segments.size - 1
  claim every stretch in @earlier { stretch.leads_to<T>(@size(), @widest) }
  claim starts_with_bits_of<T>(@segments, @original)
  claim @original.width <= @widest
  claim bits_before<T>(@segments.size - 1, @original.size, @original.width)
    <= @last.start + @last.size * @last.width

// The elements from `index` on, which lie for now from bit `start` of their segment on.
data Stretch { index: Size, start: Bits, size: Size, width: Width }

fn Stretch.end(self) -> Bits { @start + @size * @width }

// Says that the stretch can be moved up, within its segment, into an array of this size and width.
spec fn Stretch.leads_to<T: Element>(self, size: Int, width: Width) -> Bool {
  place = @index % segment_size<T>()
  @width <= width
    and @start <= place * width
    and place + @size <= segment_size<T>()
    and @index + @size <= size
}

// Says that the bits of an array's elements are in these segments too, at the same places.
spec fn starts_with_bits_of<T: Element>(segments: [List<u8>], array: PackedArray<T>) -> Bool {
  last = array.segments.size - 1
  0 <= last < segments.size
    and segments[last].size >= array.segments[last].size
    and (every number in 0..last { segments[number] == array.segments[number] })
    and every n in 0..bits_before<T>(last, array.size, array.width) {
      is_set(segments[last], n) == is_set(array.segments[last], n)
    }
}

fn UnevenArray.new(take array: PackedArray<T>) -> UnevenArray<T> {
  claim never panics
  claim identical(result.original, array)
  claim result.size() == array.size and result.widest == array.width

  spec original = array
  (full, size, width) = (segment_size<T>(), array.size, array.width)
  earlier = List.filled_by(segment_of<T>(size), number => {
    Stretch { index: number * full, start: 0, size: full, width }
  })

  last = Stretch { index: size - place_of<T>(size), start: 0, size: place_of<T>(size), width }
  UnevenArray {
    segments: take array.segments,
    earlier,
    last,
    widest: width,
    original_size: size,
    original_width: width,
    original: proof_only(original),
  }
}

fn UnevenArray.size(self) -> Int { @last.index + @last.size }

fn UnevenArray.add(edit self, batch: PackedSlice<T>) {
  proved require @size() + batch.size <= 1 << 56
  claim never panics
  claim @size() == old @size() + batch.size and identical(@original, old @original)
  claim @widest >= old @widest and batch.all_fit(@widest)
  claim @widest == old @widest or not batch.all_fit(@widest - 1)

  Choice { width, wasted_bits } = @choose_width(batch)
  if width != @last.width { @start_stretch(width) }
  @wasted_bits = wasted_bits
  @store(batch)
}

// The width to store a batch at, and the array's `wasted_bits` once that's done.
data Choice { width: Width, wasted_bits: Bits = 0 }

fn UnevenArray.choose_width(self, batch: PackedSlice<T>) -> Choice {
  claim never panics
  claim batch.all_fit(result.width)
  claim result.width <= @last.width or not batch.all_fit(result.width - 1)

  // A small array only widens, so a batch that fits needn't be measured.
  proof batch.fit_unless_too_wide(@last.width)
  is_small = @size() * @widest < unnarrowed_parts * T.part_bits
  if is_small and batch.find_too_wide(@last.width) is none { return Choice { width: @last.width } }

  // A narrower batch joins the last stretch, until that has wasted too much.
  needed = batch.narrowest_width()
  if needed < @last.width {
    wasted_bits = @wasted_bits + batch.size * (@last.width - needed)
    if wasted_bits <= wasted_parts * T.part_bits {
      return Choice { width: @last.width, wasted_bits }
    }
  }

  Choice { width: needed }
}

fn UnevenArray.start_stretch(edit self, width: Width) {
  claim never panics
  claim @widest == max(width, old @widest)
  claim @size() == old @size() and identical(@original, old @original)

  @earlier.push(@last)
  @last = Stretch { index: @size(), start: @last.end(), size: 0, width }
  @widest = max(width, @widest)
}

// Adds values at the last stretch's width, which they have to fit.
fn UnevenArray.store(edit self, batch: PackedSlice<T>) {
  proved require @size() + batch.size <= 1 << 56
  claim never panics
  claim @size() == old @size() + batch.size
  claim @widest == old @widest and identical(@original, old @original)

  var done: Size = 0
  while done < batch.size {
    decreases batch.size - done
    invariant done <= batch.size and @size() == old @size() + done

    count = min(batch.size - done, segment_size<T>() - place_of<T>(@size()))
    @store_in_segment(batch.slice(done, done + count))
    done += count
  }
}

fn UnevenArray.store_in_segment(edit self, values: PackedSlice<T>) {
  proved require place_of<T>(@size()) + values.size <= segment_size<T>()
  proved require 0 < values.size and @size() + values.size <= 1 << 56
  claim never panics
  claim @size() == old @size() + values.size
  claim @widest == old @widest and identical(@original, old @original)

  (number, count) = (@segments.size - 1, place_of<T>(@size()) + values.size)
  (start, end) = (@last.end(), @last.end() + values.size * @last.width)

  // Reserving touches the end of a list's room, so a segment only gets more once it's full. The
  // original's last segment has an unknown amount, and is left to grow as any list does.
  is_new_segment = number > segment_of<T>(@original_size)
  if is_new_segment and @room < bytes_for(end) {
    @room = room_for_segment<T>(end, count)
    @segments[number].reserve_exact(@room - @segments[number].size)
  }

  add_zeros(edit @segments[number], bytes_for(end))
  values.copy_to(edit @segments[number], start, @last.width)
  @last.size += values.size
  if count == segment_size<T>() {
    // The next segment is expected to be like this one.
    @room = room_for_segment<T>(end, count)
    @segments.push([])
    @segments[number + 1].reserve_exact(@room)
    @earlier.push(@last)
    @last = Stretch { index: @last.index + @last.size, start: 0, size: 0, width: @last.width }
  }
}

// Returns how many bytes to reserve for a whole segment, if `count` of its elements took this many
// bits. A list that doubled would end in a huge page that it hardly used, and the system gives all
// of such a page, so each segment would cost up to 2 MiB too much.
fn room_for_segment<T: Element>(bits: Bits, count: Size) -> Int {
  proved require 0 < count <= segment_size<T>() and bits <= 64 * count
  claim never panics

  // There's always room for those elements themselves.
  claim result >= padded_size(bits)

  // A wrong value costs its own batch, which is at most a part, and then `wasted_parts` more. The
  // margin holds two of those. That's 1 MiB, which is too little to be given a huge page.
  margin = 2 * (wasted_parts + 1) * T.part_bits

  // This is the elements' average width, rounded up. The margin is left out of it, or one wrong
  // value would round it up by a whole bit, which is 16 MiB for the segment.
  width = max(bits - margin, 1).ceil_div(count)
  bytes_for(segment_size<T>() * width + margin)
}

// Returns an array of all the elements, at the widest stretch's width.
fn UnevenArray.evened(take self) -> PackedArray<T> {
  claim never panics
  claim result.size == @size() and result.width == @widest

  (size, width) = (@size(), @widest)
  var segments = take @segments, stretches = take @earlier, stage = List<u8>()
  stretches.push(@last)
  make_room_for_width<T>(edit segments, size, width)

  // Every element moves up, so starting from the end never overwrites one that's yet to move.
  step = staged_round_size<T>(size, width)
  for _, stretch in reverse stretches {
    invariant segments.size == segment_of<T>(size) + 1 and has_room<T>(segments, size, width)

    stretch.spread<T>(edit segments[segment_of<T>(stretch.index)], width, step, edit stage)
  }

  trim_each<T>(edit segments, size, width)
  PackedArray { segments, width, size }
}

// Moves the elements to their place at `width`, in rounds of `step`. This is move_staged for
// elements that don't lie at any index, as narrow ones that follow wide ones may not.
fn Stretch.spread<T: Element>(
  self,
  edit bytes: [u8],
  width: Width,
  step: Size,
  edit stage: List<u8>,
) {
  proved require 0 < step and @leads_to<T>(1 << 56, width)
  proved require padded_size((place_of<T>(@index) + @size) * width) <= bytes.size
  claim never panics
  claim bytes.size == old bytes.size

  place = place_of<T>(@index)
  rounds = Parts { start: place, end: place + @size, step }
  for number in reverse 0..rounds.count() {
    (first, last) = rounds.range(number)
    (round, to) = (@slice(first, last), place + first)

    // Elements that are well short of their place needn't be staged.
    cut = to / 8 * width
    if round.end() / 8 + fields.padding <= cut {
      round.copy_to<T>(bytes[..cut], edit bytes[cut..], to % 8, width)
    } else {
      add_zeros(edit stage, bytes_for(round.size * @width))
      round.copy_to<T>(bytes, edit stage, 0, @width)
      Stretch { ..round, start: 0 }.copy_to<T>(stage, edit bytes, to, width)
    }
  }
}

fn Stretch.slice(self, first: Size, last: Size) -> Stretch {
  proved require first <= last <= @size

  Stretch {
    index: @index + first,
    start: @start + first * @width,
    size: last - first,
    width: @width,
  }
}

// Reads the elements from `source`, and overwrites those from `place` on, using all the cores.
fn Stretch.copy_to<T: Element>(self, source: [u8], edit bytes: [u8], place: Size, width: Width) {
  proved require @end() / 8 + fields.padding <= source.size
  proved require place + @size <= segment_size<T>() and (place + @size) * width <= 8 * bytes.size
  claim never panics
  claim bytes.size == old bytes.size

  run = Run { bytes: source, start: @start, size: @size, width: @width }
  split = Parts { start: place, end: place + @size, step: part_size<T>(width) }
  split.write_each(edit bytes, width, Copying<T> { run }, 0)
}

// Returns the array that this was made from.
fn UnevenArray.into_original(take self) -> PackedArray<T> {
  claim never panics
  claim result.size == @original.size and result.width == @original.width
  claim every index in 0..result.size { result.stored(index) == @original.stored(index) }

  spec original = @original
  (size, width) = (@original_size, @original_width)
  var segments = take @segments
  truncate_segments<T>(edit segments, size, width)
  proof same_bits_keep_elements<T>(segments, original.segments, size, width)
  PackedArray { segments, width, size }
}
