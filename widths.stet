// Finds the width that an array needs, and changes the width that it has.

part of odd_widths

// Starting a search takes as long as reading dozens of elements, so narrowest_width measures this
// many between one search and the next.
const measured_size = 1024

// Returns the narrowest width that holds every element, which is 1 if there are none.
pub fn PackedSlice.narrowest_width(self) -> Width {
  claim never panics
  claim @all_fit(result) and (result == 1 or not @all_fit(result - 1)) by {
    @fit_unless_too_wide(max(result - 1, 1))
  }

  // This is one pass in all. After each run that it measures, a search skips to the next value that
  // raises the width, on all the cores, and gives up at once if none could.
  var width: Width = 1, done: Size = 0
  while done < @size {
    decreases @size - done
    invariant done <= @size and every index in 0..done { not @is_too_wide_at(index, width) }
    invariant width == 1 or any index in 0..@size { @is_too_wide_at(index, width - 1) }

    run = @slice(done, min(done + measured_size, @size)).first_run()
    width = max(width, scans.narrowest_width(run, T.is_signed))
    prove every index in done..done + run.size { run.field(index - done) == @stored(index) }

    prove width == 1 or any index in 0..@size { @is_too_wide_at(index, width - 1) }
    done += run.size
    if done < @size {
      rest = @slice(done, @size)
      done += rest.find_too_wide(width) else rest.size
    }
  }

  width
}

// Returns the narrowest width that holds every element, which is 1 if there are none.
pub fn PackedArray.narrowest_width(self) -> Width {
  claim never panics
  claim @as_slice().all_fit(result) and (result == 1 or not @as_slice().all_fit(result - 1))

  @as_slice().narrowest_width()
}

// Repacks the elements in place. If any of them wouldn't fit, this fails with the first such one,
// and changes nothing. The words that narrowing frees stay reserved until shrink_to_fit is called.
pub fn PackedArray.set_width(edit self, width: Width) fails DoesNotFit {
  claim never panics
  claim succeeds == (old self).as_slice().all_fit(width)
  claim if fails DoesNotFit(refusal) { (old self).as_slice().is_refused_by(refusal, 0, width) }
  claim if succeeds { @width == width and @size == old @size }
  claim if fails { identical(self, old self) }

  @as_slice().check_fits(0, width)
  if width == @width { return }

  repack<T>(edit @segments, @size, @width, width)
  @width = width
}

fn repack<T: Element>(edit segments: [List<u8>], size: Size, from: Width, to: Width) {
  proved require is_laid_out<T>(segments, size, from)
  claim never panics
  claim is_laid_out<T>(segments, size, to)

  if to > from { make_room_for_width<T>(edit segments, size, to) }
  move_staged<T>(edit segments, 0, from, 0, to, size)
  trim_each<T>(edit segments, size, to)
}

fn trim_each<T: Element>(edit segments: [List<u8>], size: Size, width: Width) {
  proved require segments.size == segment_of<T>(size) + 1 and has_room<T>(segments, size, width)
  claim never panics
  claim is_laid_out<T>(segments, size, width)

  for number in 0..segments.size {
    // The segments so far have just the bytes for the new width.
    invariant every other in 0..number {
      ends_at(segments[other], bits_before<T>(other, size, width))
    }

    trim(edit segments[number], segment_bits<T>(number, size, width))
  }
}

// Says whether every element is in a width's range.
pub spec fn PackedSlice.all_fit(self, width: Width) -> Bool {
  every index in 0..@size { is_in_range(decode<T>(@stored(index), @width), width) }
}

// Says that a refusal names the first element that's outside a width's range. `start` is the index
// that the slice's first element would have.
pub spec fn PackedSlice.is_refused_by(self, refusal: DoesNotFit, start: Int, width: Width) -> Bool {
  first = refusal.index - start
  refusal.width == width
    and 0 <= first < @size
    and refusal.value == elements.exact(@at(first))
    and every index in 0..=first { is_in_range(@at(index), width) == (index < first) }
}

spec fn PackedSlice.is_too_wide_at(self, index: Int, width: Int) -> Bool {
  is_too_wide(@stored(index), @width, width, T.is_signed)
}

proof fn PackedSlice.fit_unless_too_wide(self, width: Width) {
  claim every index in 0..@size {
    @is_too_wide_at(index, width) != is_in_range(decode<T>(@stored(index), @width), width)
  } by {
    elements.too_wide_is_out_of_range<T>(@stored(index), @width, width)
  }
}

// `start` is the index that the first element would have.
fn PackedSlice.check_fits(self, start: Size, width: Width) fails DoesNotFit {
  claim never panics except [as_size]
  claim succeeds == @all_fit(width)
  claim if fails DoesNotFit(refusal) { @is_refused_by(refusal, start, width) }

  proof @fit_unless_too_wide(width)
  if @find_too_wide(width) is some(index) {
    fail DoesNotFit { index: as_size(start + index), value: elements.exact(@at(index)), width }
  }
}

// Returns the index of the first element that doesn't fit in `width` bits.
fn PackedSlice.find_too_wide(self, width: Width) -> Size? {
  claim never panics
  claim if result is some(index) {
    index < @size and is_too_wide(@stored(index), @width, width, T.is_signed)
  }

  claim every index in 0..(result else @size) {
    not is_too_wide(@stored(index), @width, width, T.is_signed)
  } by {
    if width < @width and not @is_short() {
      number = @parts().number_of(index)
      prove @parts() returns _
        and @parts().number_of(index) returns _
        and @parts().count() returns _
      prove number < @parts().count()
      prove @part(number) returns _
      prove scans.find_too_wide(@part(number), width, T.is_signed) returns _
      prove index - @parts().cut(number)
        < (scans.find_too_wide(@part(number), width, T.is_signed) else @part(number).size)
      prove @part(number).field(index - @parts().cut(number)) == @stored(index)
    }
  }

  if width >= @width { return none }
  @search(:forward, run => scans.find_too_wide(run, width, T.is_signed))
}
