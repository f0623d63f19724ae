// Runs random series of operations on an array and on a plain list, which have to agree throughout.

import odd_widths { PackedArray, Width }
import random { Rng }
import ../packed/elements { Element }
import ./samples { SignedTiny, Tiny, pushed }

type Step =
  | set
  | push
  | pop
  | insert
  | remove
  | remove_range
  | truncate
  | grow_to
  | fill_range
  | copy_items
  | reverse_range
  | extend
  | pack_from
  | copy_from
  | insert_from
  | set_width
  | narrow_fully
  | shrink_to_fit
  | reload
  | append_saved
  | append_widening

// The model follows SPEC.md with plain arithmetic, and uses nothing from the package.
type Model { values: List<i128>, width: Width, is_signed: Bool }

fn Model.holds(self, values: [i128], width: Width) -> Bool {
  range = i128(1) << width
  lowest = if @is_signed { -range / 2 } else { 0 }
  values.all(value => lowest <= value < lowest + range)
}

fn Model.narrowest_width(self, values: [i128]) -> Width {
  var width = 1
  while not @holds(values, width) { width += 1 }
  width
}

// Most of these lists fit the model's width, but some are a bit wider, or much narrower.
fn Model.any_values(self, edit rng: Rng, size: Size) -> List<i128> {
  width = match rng.below(6) {
    0 => min(@width + 1, 64)
    1 | 2 => rng.below(@width) + 1
    else => @width
  }

  lowest = if @is_signed { -(i128(1) << (width - 1)) } else { 0 }
  List.filled_by(size, _ => lowest + i128(rng.next() >> (64 - width)))
}

// Replaces a range with new values, unless one doesn't fit. Returns whether it did.
fn Model.splice(edit self, start: Size, end: Size, values: [i128]) -> Bool {
  if not @holds(values, @width) { return false }
  @values.replace_range(start, end, values.list())
  true
}

fn is_accepted<E>(change: fn() fails E) -> Bool {
  change() catch _ { return false }
  true
}

fn take_step<T: Element>(
  edit array: PackedArray<T>,
  edit model: Model,
  step: Step,
  edit rng: Rng,
  convert: fn(i128) -> T,
) {
  size = model.values.size
  start = rng.below(size + 1)
  end = start + rng.below(size - start + 1)
  one = model.any_values(edit rng, 1)
  value = convert(one[0])
  several = model.any_values(
    edit rng,
    if step is :pack_from | :copy_from { end - start } else { rng.below(300) },
  )
  values = several.map(convert)
  other = pushed(max(model.narrowest_width(several), rng.below(64) + 1), values)

  match step {
    :set => if start < size {
      expect is_accepted(() => array.set(start, value)) == model.splice(start, start + 1, one)
    }
    :push => expect is_accepted(() => array.push(value)) == model.splice(size, size, one)
    :pop => expect array.pop() == model.values.pop().map(convert)
    :insert =>
      expect is_accepted(() => array.insert(start, value)) == model.splice(start, start, one)
    :remove => if start < size {
      expect array.remove(start) == convert(model.values.remove(start))
    }
    :remove_range => {
      array.remove_range(start, end)
      model.values.remove_range(start, end)
    }
    :truncate => {
      array.truncate(end)
      model.values.truncate(end)
    }
    :grow_to => {
      more = several.size + 1
      expect is_accepted(() => array.grow_to(size + more, value))
        == model.splice(size, size, one.repeat(more))
    }
    :fill_range => {
      expect is_accepted(() => array.fill_range(start, end, value)) == model.holds(one, model.width)
      _ = model.splice(start, end, one.repeat(end - start))
    }
    :copy_items => {
      to = rng.below(size - (end - start) + 1)
      array.copy_items(start, to, end - start)
      saved = copy model.values[start..end]
      expect model.splice(to, to + saved.size, saved)
    }
    :reverse_range => {
      array.reverse_range(start, end)
      model.values[start..end].reverse()
    }
    :extend => expect is_accepted(() => array.extend(values)) == model.splice(size, size, several)
    :pack_from =>
      expect is_accepted(() => array.pack_from(start, values)) == model.splice(start, end, several)
    :copy_from => {
      expect is_accepted(() => array.copy_from(start, other.as_slice()))
        == model.splice(start, end, several)
    }
    :insert_from => {
      expect is_accepted(() => array.insert_from(start, other.as_slice()))
        == model.splice(start, start, several)
    }
    :shrink_to_fit => array.shrink_to_fit()
    :reload => {
      array = PackedArray<T>.load(array.slice(start, size).save())
      model.values.remove_range(0, start)
    }
    :append_saved => {
      expect is_accepted(() => array.append_saved_with(add => other.save_with(add)))
        == model.splice(size, size, several)
    }
    :append_widening => {
      array.append_widening_with(add => other.save_with(add))
      model.width = max(model.width, model.narrowest_width(several))
      expect model.splice(size, size, several)
    }
    :set_width | :narrow_fully => {
      width = if step is :set_width {
        rng.below(64) + 1
      } else {
        model.narrowest_width(model.values)
      }

      fits = model.holds(model.values, width)
      expect is_accepted(() => array.set_width(width)) == fits
      if fits { model.width = width }
    }
  }
}

fn expect_same<T: Element>(
  array: PackedArray<T>,
  model: Model,
  edit rng: Rng,
  convert: fn(i128) -> T,
) {
  values = model.values.map(convert)
  expect array.list() == values
  expect array == pushed(model.width, values)

  start = rng.below(values.size + 1)
  end = start + rng.below(values.size - start + 1)
  slice = array.slice(start, end)
  wanted = rng.choice(values) else convert(0)
  expect slice.values().list() == values[start..end] and slice.list() == values[start..end]
  expect slice.get(0) == values[start..end].first()
  expect slice.find(wanted) == values[start..end].find(wanted)
  expect slice.find_last(wanted) == values[start..end].find_last(wanted)
  expect slice.count(wanted) == values[start..end].count(value => value == wanted)
  expect slice.narrowest_width() == model.narrowest_width(model.values[start..end])
}

fn compare<T: Element>(
  width: Width,
  is_signed: Bool,
  steps: [Step],
  seed: Int,
  convert: fn(i128) -> T,
) {
  var rng = random.new(seed), array = PackedArray<T>.new(width)
  var model = Model { values: [], width, is_signed }
  for step in [Step.extend] + steps {
    take_step(edit array, edit model, step, edit rng, convert)
    expect_same(array, model, edit rng, convert)
  }
}

fn compare_each_type(width: Width, steps: [Step], seed: Int) {
  compare(width, false, steps, seed, value => u64(value))
  compare(width, true, steps, seed, value => Int(value))
  compare(width, false, steps, seed, value => Tiny { value: u64(value) })
  compare(width, true, steps, seed, value => SignedTiny { value: Int(value) })
}

test "an array agrees with a plain list" (width: Width, steps: List<Step>, seed: Int) {
  set_time_limit(120s)
  compare_each_type(width, steps, seed)
}

// Generated lists of steps are short, and seldom let an array grow large.
test "an array agrees with a plain list over a long run, from every width" {
  for width in 1..=64 {
    var rng = random.new(width)
    steps = List.filled_by(60, _ => Step.all[rng.below(Step.all.size)])
    compare_each_type(width, steps, width)
  }
}
