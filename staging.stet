// Rearranges long runs of an array's own elements in *rounds*. Each round saves some of them in a
// small array, the *stage*, and writes them from there to their new place.

part of odd_widths

// A stage of this many bytes stays in the processor's cache.
const stage_bytes = 1 << 17

fn round_size(width: Width) -> Size { 8 * stage_bytes / width }

// Rewrites the elements, which are stored at the `old_width`, at the array's width. There have to
// be enough bytes for either.
fn PackedArray.repack(edit self, old_width: Width) {
  step = round_size(old_width)
  rounds = @size.ceil_div(step)
  var stage = PackedArray<T>.zeros(old_width, min(step, @size))
  for round in 0..rounds {
    // Narrowing moves elements down and widening moves them up, so starting from the end that they
    // move toward never overwrites one that hasn't been read.
    start = step * if @width < old_width { round } else { rounds - 1 - round }
    end = min(start + step, @size)
    stage.overwrite(0, PackedSlice { ..@slice(start, end), width: old_width })
    @overwrite(start, stage.slice(0, end - start))
  }
}

// Reverses start..end by swapping runs from its two ends.
fn PackedArray.reverse_long(edit self, start: Size, end: Size) {
  // This many unused elements give copy_reversed its padding before the first run.
  lead = 8 * fields.padding
  step = min(round_size(@width) / 2, (end - start).ceil_div(2))
  var stage = PackedArray<T>.zeros(@width, lead + 2 * step), low = start, high = end
  while high - low > 1 {
    decreases high - low

    // The last two runs may share the middle element, and agree on what goes there.
    count = min(step, (high - low).ceil_div(2))
    stage.overwrite(lead, @slice(low, low + count))
    stage.overwrite(lead + step, @slice(high - count, high))
    @overwrite_reversed(low, stage.slice(lead + step, lead + step + count))
    @overwrite_reversed(high - count, stage.slice(lead, lead + count))
    (low, high) = (low + count, high - count)
  }
}

fn PackedArray.overwrite_reversed(edit self, index: Size, source: PackedSlice<T>) {
  (end, count) = (source.bit_of(source.size), source.size * @width)
  reversing.copy_reversed(source.bytes, end, edit @bytes, index * @width, count, @width)
}
