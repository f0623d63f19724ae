// Copies a slice into an array. Their widths may differ, and if any value doesn't fit the array's,
// nothing is copied. The compiler refuses a slice of the array that's being changed.

part of odd_widths

// Returns a new array with the slice's width and values.
pub fn PackedSlice.to_array(self) -> PackedArray<T> {
  claim never panics
  claim result.has_slice(self, 0)
  claim result.size == @size and result.width == @width

  var array = PackedArray<T>.zeros(@width, @size)
  array.overwrite(0, self)
  array
}

// Overwrites the elements from `index` on. To copy within one array, use copy_items.
pub fn PackedArray.copy_from(edit self, index: Int, source: PackedSlice<T>) fails DoesNotFit {
  require 0 <= index <= @size - source.size
  claim never panics
  claim if succeeds and source.width == @width { @has_slice(source, index) }
  claim @keeps_all_but(old self, index, index + source.size)
  claim succeeds == source.all_fit(@width)
  claim if fails DoesNotFit(refusal) { source.is_refused_by(refusal, index, @width) }
  claim if fails { identical(self, old self) }

  // The destination comes from memory while the source is checked.
  bit = place_of<T>(index) * @width
  fields.prefetch_if_short(@segments[segment_of<T>(index)], bit, source.size * @width)
  source.check_fits(index, @width)
  @overwrite(index, source)
}

// Puts a slice's values at `index`, and moves the elements from there on up.
pub fn PackedArray.insert_from(edit self, index: Int, source: PackedSlice<T>) fails DoesNotFit {
  require 0 <= index <= @size
  claim never panics except [as_size]
  claim if succeeds and source.width == @width { @has_slice(source, index) }
  claim if succeeds { @size == old @size + source.size }
  claim if succeeds {
    @has_copy(old self, 0, 0, index)
      and @has_copy(old self, index, index + source.size, old @size - index)
  }

  claim succeeds == source.all_fit(@width)
  claim if fails DoesNotFit(refusal) { source.is_refused_by(refusal, index, @width) }
  claim if fails { identical(self, old self) }

  source.check_fits(index, @width)
  @open_gap(index, source.size)
  @overwrite(index, source)
}

// Adds a slice's values at the end.
pub fn PackedArray.extend_from(edit self, source: PackedSlice<T>) fails DoesNotFit {
  claim if succeeds {
    @size == old @size + source.size and @has_copy(old self, 0, 0, old @size)
  }

  claim if succeeds and source.width == @width { @has_slice(source, old @size) }
  claim never panics except [as_size]
  claim succeeds == source.all_fit(@width)
  claim if fails DoesNotFit(refusal) { source.is_refused_by(refusal, @size, @width) }
  claim if fails { identical(self, old self) }

  @insert_from(@size, source)
}

// Every value has to fit.
fn PackedArray.overwrite(edit self, index: Size, source: PackedSlice<T>) {
  proved require index + source.size <= @size
  claim never panics
  claim if source.width == @width { @has_slice(source, index) }
  claim @keeps_all_but(old self, index, index + source.size)

  @write(index, index + source.size, source)
}

PackedSlice<T: Element> is Writer {
  spec fn can_write(self, _first: Int, last: Int, _width: Width) -> Bool { last <= @size }

  spec fn leaves(self, index: Int, field: u64, width: Width) -> Bool {
    width != @width or field == @stored(index)
  }

  inline fn write(self, edit bytes: [u8], bit: Bits, first: Size, last: Size, width: Width) {
    claim never panics

    part = @slice(first, last)
    part.copy_to(edit bytes, bit, width)
  }
}

// Writes a run's elements, at any width that they fit.
data Copying<T: Element> { run: Run }

Copying<T: Element> is Writer {
  spec fn can_write(self, _first: Int, last: Int, _width: Width) -> Bool {
    last <= @run.size and @run.is_padded()
  }

  spec fn leaves(self, index: Int, field: u64, width: Width) -> Bool {
    width != @run.width or field == @run.field(index)
  }

  inline fn write(self, edit bytes: [u8], bit: Bits, first: Size, last: Size, width: Width) {
    claim never panics

    part = @run.slice(first, last)
    copy_run<T>(part, edit bytes, bit, width)
    prove every i in first..last {
      @leaves(i, field_in(bytes, bit - first * width + i * width, width), width)
    }
  }
}

// These two write elements at some width, from bit `to` on.

inline fn PackedSlice.copy_to(self, edit bytes: [u8], to: Bits, width: Width) {
  proved require to + @size * width <= 8 * bytes.size
  claim never panics
  claim is_same_outside(bytes, old bytes, to, to + @size * width)
  claim if width == @width {
    every i in 0..@size { field_in(bytes, to + i * width, width) == @stored(i) }
  }

  @each_run((done, run) => {
    spec between = bytes
    proof mul_monotonic(done + run.size, @size, width)
    copy_run<T>(run, edit bytes, to + done * width, width)
    prove every i in done..done + run.size {
      @leaves(i, field_in(bytes, to + i * width, width), width)
    } by {
      prove run.field(i - done) == @stored(i)
    }

    proof writers.writes_join(self, bytes, between, old bytes, to, 0, done, done + run.size, width)
  })
}

inline fn copy_run<T: Element>(run: Run, edit bytes: [u8], to: Bits, width: Width) {
  proved require run.is_padded() and to + run.size * width <= 8 * bytes.size
  claim never panics
  claim is_same_outside(bytes, old bytes, to, to + run.size * width)
  claim every i in 0..run.size {
    width != run.width or field_in(bytes, to + i * width, width) == run.field(i)
  } by {
    if width == run.width {
      fields.same_fields(bytes, to + i * width, run.bytes, run.start + i * width, width)
    }
  }

  if run.width == width {
    copy_bits(run, edit bytes, to)
  } else {
    resizing.copy_resized(run, edit bytes, to, width, T.is_signed)
  }
}
