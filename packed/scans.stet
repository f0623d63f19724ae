// Searches a run of fields without unpacking them. Each word of a row is loaded with as many whole
// fields as it holds, and a few operations on the word *mark* a bit in each field that passes.

import ./fields { Bits, Run, Width, low_mask }
import ./patterns { group_width, repeat }
import ./rows { Reader, Row, row_of, row_size, shifted_up, starts_from }

pub type Direction = forward | backward

// Returns the number of the run's first field that equals `field`.
pub simd fn find_first(run: Run, field: u64) -> Size? {
  probe = Probe(field, run.width)
  first_marked(run, group => probe.mark_equal(group))
}

pub simd fn find_last(run: Run, field: u64) -> Size? {
  probe = Probe(field, run.width)
  scan = Scan(run, :backward)
  var done = run.bits() - run.bits() % scan.row_bits
  var marks = scan.last_marks(done, group => probe.mark_equal(group))
  while marked_words(marks) == 0 {
    if done == 0 { return none }
    done -= scan.row_bits
    marks = scan.marks(done, group => probe.mark_equal(group))
  }

  k = marked_words(marks).bit_width() - 1
  scan.field_at(done, k, word_in(marks, k).bit_width() - 1)
}

pub simd fn count_equal(run: Run, field: u64) -> Size {
  probe = Probe(field, run.width)
  scan = Scan(run, :forward)
  var counts = [u64(0); row_size], done = 0
  while done <= run.bits() - scan.row_bits {
    marks = scan.marks(done, group => probe.mark_equal(group))

    // These sums can't wrap, since they count bits in memory.
    for k in 0..row_size { counts[k] = counts[k] +% u64(marks[k].count_ones()) }
    done += scan.row_bits
  }

  marks = scan.last_marks(done, group => probe.mark_equal(group))
  var total = u64(0)
  for k in 0..row_size { total = total +% counts[k] +% u64(marks[k].count_ones()) }
  Size(total)
}

// Returns the number of the run's first field whose value needs more than `narrow` bits.
pub simd fn find_too_wide(run: Run, narrow: Width, is_signed: Bool) -> Size? {
  // An unsigned value fits if the bits that narrowing would drop are all 0, and a signed one if
  // each of them repeats the bit below it.
  dropped = repeat(~low_mask(narrow), run.width)
  signs = if is_signed { u64.max_value() } else { 0 }
  first_marked(run, group => (group ^ ((group <<% 1) & signs)) & dropped)
}

// What a group is tested against: copies of a field, and the top bit of each of them.
data Probe { pattern: u64, tops: u64 }

inline fn Probe.new(field: u64, width: Width) -> Probe {
  Probe { pattern: repeat(field, width), tops: repeat(u64(1) << (width - 1), width) }
}

// Marks the top bit of each field that equals the pattern's.
inline fn Probe.mark_equal(self, group: u64) -> u64 {
  // Adding ones to a field's lower bits carries into its top bit if any of them differs.
  difference = group ^ @pattern
  ~(((difference & ~@tops) +% ~@tops) | difference) & @tops
}

// Reads a run's rows. Its methods are told how many bits of the run come before the row.
data Scan { run: Run, reader: Reader, group_width: Width, row_bits: Bits, ahead: Int }

inline fn Scan.new(run: Run, direction: Direction) -> Scan {
  distance = run.start_prefetching()
  ahead = if direction is :forward { distance } else { -distance }
  width = group_width(run.width)
  reader = Reader(run.start, width)
  Scan { run, reader, group_width: width, row_bits: row_size * width, ahead }
}

inline fn Scan.marks(self, done: Int, mark: fn(u64) -> u64) -> Row {
  at = (@run.start + done) >> 3
  @run.bytes.prefetch(at + @ahead)
  groups = @reader.read(@run.bytes, at)
  row_of(k => mark(groups[k]))
}

// Leaves out the marks that are past the run's end.
inline fn Scan.last_marks(self, done: Int, mark: fn(u64) -> u64) -> Row {
  marks = @marks(done, mark)
  starts = starts_from(0, @group_width)
  left = u64(@run.bits() - done)
  row_of(k => marks[k] & ~shifted_up(u64.max_value(), max(left, starts[k]) - starts[k]))
}

// Returns the number of the field that has a certain bit of a row's kth group.
inline fn Scan.field_at(self, done: Int, k: Int, bit: Int) -> Size {
  (done + k * @group_width + bit) / @run.width
}

inline fn first_marked(run: Run, mark: fn(u64) -> u64) -> Size? {
  scan = Scan(run, :forward)
  for done in 0..run.bits() by scan.row_bits {
    marks = scan.marks(done, mark)
    if marked_words(marks) != 0 {
      k = marked_words(marks).trailing_zeros()
      number = scan.field_at(done, k, word_in(marks, k).trailing_zeros())
      return if number < run.size { number } else { none }
    }
  }

  none
}

// Returns a bit for each word that isn't 0.
inline fn marked_words(marks: Row) -> u8 {
  var words = u8(0)
  for k in 0..row_size {
    words |= if marks[k] != 0 { u8(1) << k } else { 0 }
  }

  words
}

// Indexing the row itself would keep it in memory throughout the scan, and not in registers.
inline fn word_in(row: Row, k: Int) -> u64 { row_of(lane => row[lane])[k] }
