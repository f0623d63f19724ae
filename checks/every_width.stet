// Compares each operation with a plain list, at every width, signed and unsigned. Unlike in the
// tests, the threads are real, and the ranges have many real parts and cross a real segment's end.

import odd_widths { DoesNotFit, PackedArray, Width }
import random { Rng }
import ../packed/elements { Element }
import ../support/programs { segment_size }
import ../support/values { value_of }

// Each side of the segment's end gets more than the eight parts that are left to one core.
const bits_on_each_side = 9 << 20

// An array whose elements from `start` on should be `model`. All before that are `background()`.
type Trial<T: Element> { array: PackedArray<T>, start: Size, model: List<T>, rng: Rng }

// This is 1 or -1, which fits every width and isn't all zeros.
fn background<T: Element>() -> T { value_of<T>(u64.max_value(), 1) }

fn Trial.any_values(edit self, size: Size, width: Width) -> List<T> {
  List.filled_by(size, _ => value_of<T>(@rng.next(), width))
}

fn Trial.check(self, is_true: Bool, what: Str) {
  if not is_true {
    panic("wrong at width {@array.width}, signed {T.is_signed}: {what}")
  }
}

fn Trial.compare(self, what: Str) {
  @check(@array.size == @start + @model.size and @array.at(@start - 1) == background<T>(), what)
  for index, value in @model {
    if @array.at(@start + index) != value { @check(false, "{what}, at {@start + index}") }
  }
}

// Cuts the array back into its first segment, and grows it past the end again.
fn Trial.regrow(edit self) {
  reach = bits_on_each_side / @array.width + @rng.below(64)
  @array.truncate(min(@start, segment_size - reach))
  @start = segment_size - reach
  @array.grow_to(@start, background<T>())
  @model = @any_values(2 * reach, @array.width)
  @array.extend(@model)
  @compare("extend")
}

// Returns a range of the model that leaves out a little at each end.
fn Trial.long_range(edit self) -> (Size, Size) {
  (@rng.below(1000), @model.size - @rng.below(1000))
}

fn Trial.rearrange(edit self) {
  // A move by the first distance slides, and one by the second is staged.
  for distance in [1 + @rng.below(250), 20_000 + @rng.below(20_000)] {
    (low, end) = @long_range()
    count = end - low - distance
    for (from, to) in [(low, low + distance), (low + distance, low)] {
      saved = copy @model[from..from + count]
      @model[to..to + count].copy_from(saved)
      @array.copy_items(@start + from, @start + to, count)
      @compare("copy_items by {to - from}")
    }
  }

  (first, last) = @long_range()
  @model[first..last].reverse()
  @array.reverse_range(@start + first, @start + last)
  @compare("reverse_range")

  @model.insert(first, background<T>())
  @array.insert(@start + first, background<T>())
  @model.remove_range(7, 70)
  @array.remove_range(@start + 7, @start + 70)
  @compare("insert and remove_range")
}

fn Trial.read(edit self) {
  (first, last) = @long_range()
  (slice, plain) = (@array.slice(@start + first, @start + last), @model[first..last])
  @check(slice.list() == plain, "list")
  @check(slice.values().list() == plain, "values")
  @check(slice.to_array() == PackedArray<T>.of(@array.width, plain), "to_array")
  @check(slice.count(plain[0]) == plain.count(value => value == plain[0]), "count")
}

// Saves a range across the segment's end, and appends it across that end again.
fn Trial.save_and_append(edit self) {
  (first, last) = @long_range()
  slice = @array.slice(@start + first, @start + last)
  saved = slice.save()
  loaded = PackedArray<T>.load_with(add => slice.save_with(add))
  @check(loaded.width == slice.width and loaded.list() == @model[first..last], "load_with")

  kept = @rng.below(1000)
  @array.truncate(@start + kept)
  @model = @model[..kept] + @model[first..last]
  @array.append_saved(saved)
  @compare("append_saved")

  var is_refused = false
  @array.append_saved(saved[..saved.size - 1]) catch _ { is_refused = true }
  @check(is_refused, "refusing to append")
  @compare("a refused append")
}

// Plants the widest value on each side of the segment's end, in a range of zeros.
fn Trial.fill_and_search(edit self) {
  (first, last) = @long_range()
  (width, zero) = (@array.width, T.from_word(0))
  for value in [@model[0], zero] {
    @model[first..last].fill(value)
    @array.fill_range(@start + first, @start + last, value)
    @compare("fill_range")
  }

  (start, end, widest) = (@start + first, @start + last, value_of<T>(1 << 63, width))
  for (low, high) in [(segment_size, end - 1), (start, segment_size - 1)] {
    for index in [low, high] { @array.set(index, widest) }
    slice = @array.slice(start, end)
    @check(slice.find(widest) == low - start and slice.find_last(widest) == high - start, "find")
    @check(slice.count(widest) == 2 and slice.narrowest_width() == width, "narrowest_width")
    for index in [low, high] { @array.set(index, zero) }
  }
}

fn Trial.change_width(edit self, width: Width) {
  @model = @any_values(@model.size, min(width, @array.width))
  @array.copy_from(@start, PackedArray<T>.of(width, @model).as_slice())
  @compare("copy_from width {width}")

  if width < @array.width {
    index = segment_size + @rng.below(@array.size - segment_size)
    @array.set(index, value_of<T>(1 << 63, width + 1))
    var refused_at = -1
    @array.set_width(width) catch e { refused_at = e.index }
    @check(refused_at == index, "refusing to narrow to {width}")
    @array.set(index, @model[index - @start])
  }

  @array.set_width(width)
  @compare("set_width")
  @check(@array.slice(0, @start).count(background<T>()) == @start, "the elements before the model")
}

// Widens the array by one bit and then by eight more, with values that cross the segment's end.
// Those that follow are narrow for a while.
fn Trial.append_widening(edit self) {
  (width, kept) = (@array.width, @rng.below(1000))
  @array.truncate(@start + kept)
  @model.truncate(kept)
  var values = List<T>()
  for bits in [width, min(width + 1, 64), min(width + 9, 64), 1, 1, 1, width] {
    values.extend(@any_values((segment_size - @start) * 2 / 5, bits))
  }

  saved = PackedArray<T>.of(64, values).save()
  @array.append_widening(saved[..saved.size - 1]) catch :cut_short {}
  @check(@array.width == width, "the width after a refused widening")
  @compare("a refused widening")

  @array.append_widening(saved)
  @model.extend(values)
  @check(@array.width == min(width + 9, 64), "the width after append_widening")
  @compare("append_widening")
  @check(@array.slice(0, @start).count(background<T>()) == @start, "the elements before the model")
}

fn try_every_width<T: Element>() {
  var trial = Trial<T> { array: PackedArray<T>.new(1), start: 0, model: [], rng: random.new(1) }

  // Steps of 27 visit all 64 widths, and both widen and narrow.
  for step in 1..=64 {
    trial.regrow()
    trial.rearrange()
    trial.read()
    trial.save_and_append()
    trial.fill_and_search()
    trial.change_width(step * 27 % 64 + 1)
  }
}

fn try_widening<T: Element>() {
  var trial = Trial<T> { array: PackedArray<T>.new(1), start: 0, model: [], rng: random.new(1) }
  while trial.array.width < 64 {
    trial.regrow()
    trial.append_widening()
  }
}

fn main() {
  try_every_width<u64>()
  try_every_width<Int>()
  try_widening<u64>()
  try_widening<Int>()
}
