// Stores the batches that a load or an append has read, and takes them back if it fails.

part of odd_widths

// What becomes of the array's width. Only a new array takes the saved one.
type WidthRule = take_saved | keep | widen

// Where the values go. They start in the array, and the rule decides what follows the first value
// that's too wide for it.
type OutputState<T: Element> =
  // Every value so far has fit, and is in the array.
  | fitting(PackedArray<T>)
  // A plain append stores no more. Its refusal waits here, since any refusal of the bytes outranks
  // it.
  | stopped(PackedArray<T>, DoesNotFit)
  // A widening append stores them all, and repacks the array once the bytes are known to be good.
  | widening(UnevenArray<T>)

// `before` is the array that this started from, and `start` is its size.
type Output<T: Element> {
  state: OutputState<T>,
  rule: WidthRule,
  start: Size,
  before: ProofOnly<PackedArray<T>>,
}
  claim @start == @before.size and @array().starts_with(@before)
  claim if @rule is :widen { @state is not :stopped(_, _) } else { @state is not :widening(_) }

// Returns the array as it was after the last batch that fit it.
spec fn Output.array(self) -> PackedArray<T> {
  match @state {
    :fitting(array) | :stopped(array, _) => array
    :widening(uneven) => uneven.original
  }
}

fn Output.store(
  edit self,
  batch: PackedSlice<T>,
  given: ProofOnly<List<u8>>,
  done: ProofOnly<Size>,
) {
  proved require @holds(given, done) and batch.width == saved_width(given)
  proved require every index in done..done + batch.size {
    saved_field(given, index) == batch.stored(index - done)
  }

  proved require @start + saved_count(given) <= 1 << 56 and done + batch.size <= saved_count(given)
  claim never panics
  claim @holds(given, done + batch.size)
  claim identical(@before, old @before) and @rule == old @rule
  claim @array().width == (old self).array().width

  proof batch.fit_unless_too_wide(@array().width)
  if edit @state is :fitting(array) {
    array.extend_from(batch) catch refusal {
      moved = replace(edit array, PackedArray<T>.new(1))
      @state = if @rule is :widen {
        :widening(UnevenArray<T>.new(moved))
      } else {
        :stopped(moved, refusal)
      }
    }
  }

  // This includes the batch that didn't fit.
  if edit @state is :widening(uneven) { uneven.add(batch) }
}

// Returns the array with all the values that were stored.
fn Output.finish(take self) -> PackedArray<T> {
  claim never panics
  claim if @state is :widening(uneven) {
    result.size == uneven.size() and result.width == uneven.widest
  } else {
    identical(result, @array())
  }

  match take @state {
    :fitting(array) | :stopped(array, _) => array
    :widening(uneven) => uneven.evened()
  }
}

// Returns the array without the values that were stored.
fn Output.undo(take self) -> PackedArray<T> {
  claim never panics
  claim if @array().width == @before.width { identical(result, @before) } by {
    result.equal_by_elements(@before)
  }

  var restored = match take @state {
    :fitting(array) | :stopped(array, _) => array
    :widening(uneven) => uneven.into_original()
  }

  restored.truncate(@start)
  restored
}
