// Searches a run of fields without unpacking them. Each word of a row is loaded with as many whole
// fields as it holds, and a few operations on the word *mark* a bit in each field that passes.

import ./elements { is_too_wide }
import ./fields { Bits, Run, Width, is_set, low_mask }
import ./patterns { group_width, repeat }
import ./rows { Reader, Row, row_of, row_size, shifted_up, starts_from }

pub type Direction = forward | backward

// Returns the number of the run's first field that equals `field`.
pub simd fn find_first(run: Run, field: u64) -> Size? {
  proved require run.is_padded()
  claim never panics
  claim if result is some(number) { number < run.size }

  probe = Probe(field, run.width)
  scan = Scan(run, :forward)
  for done in 0..run.bits() by scan.row_bits {
    marks = scan.marks(done, group => probe.mark_equal(group))
    if marked_words(marks) != 0 { return scan.first_marked(done, marks) }
  }

  none
}

pub simd fn find_last(run: Run, field: u64) -> Size? {
  proved require run.is_padded()
  claim never panics
  claim if result is some(number) { number < run.size }

  probe = Probe(field, run.width)
  scan = Scan(run, :backward)
  var done = run.bits() - run.bits() % scan.row_bits
  var marks = scan.last_marks(done, group => probe.mark_equal(group))
  while marked_words(marks) == 0 {
    invariant 0 <= done <= run.bits() and done % scan.row_bits == 0 and scan.are_in_run(marks, done)

    if done == 0 { return none }
    done -= scan.row_bits
    marks = scan.marks(done, group => probe.mark_equal(group))
  }

  k = highest_bit(marked_words(marks))
  scan.field_at(done, k, highest_bit(word_in(marks, k)))
}

inline fn highest_bit(word: u64) -> Int {
  claim word == 0 or has_bit(word, result)

  word.bit_width() - 1
}

pub simd fn count_equal(run: Run, field: u64) -> Size {
  proved require run.is_padded()
  claim never panics

  probe = Probe(field, run.width)
  scan = Scan(run, :forward)
  var counts = [u64(0); row_size], done = 0
  while done <= run.bits() - scan.row_bits {
    invariant 0 <= done <= run.bits() and every k in 0..row_size { Int(counts[k]) <= done }

    marks = scan.marks(done, group => probe.mark_equal(group))

    // These sums can't wrap, since they count bits in memory.
    for k in 0..row_size { counts[k] = counts[k] +% u64(marks[k].count_ones()) }
    done += scan.row_bits
  }

  marks = scan.last_marks(done, group => probe.mark_equal(group))
  var total = u64(0)
  for k in 0..row_size { total = total +% counts[k] +% u64(marks[k].count_ones()) }
  Size(total)
}

// Says that the run's bit `n` makes its field too wide.
spec fn is_excess(run: Run, n: Int, narrow: Int, is_signed: Bool) -> Bool {
  n % run.width >= narrow
    and is_set(run.bytes, run.start + n) != (is_signed and is_set(run.bytes, run.start + n - 1))
}

// Returns the number of the run's first field whose value needs more than `narrow` bits.
pub simd fn find_too_wide(run: Run, narrow: Width, is_signed: Bool) -> Size? {
  proved require run.is_padded()
  claim never panics
  claim every number in 0..(result else run.size) {
    not is_too_wide(run.field(number), run.width, narrow, is_signed)
  } by {
    too_wide_has_excess(run, number, narrow, is_signed)
    mul_monotonic(number + 1, result else run.size, run.width)
  }

  claim if result is some(number) {
    number < run.size and is_too_wide(run.field(number), run.width, narrow, is_signed)
  }

  dropped = repeat(~low_mask(narrow), run.width)
  scan = Scan(run, :forward)
  var done = 0
  while done < run.bits() {
    invariant every n in 0..done { not is_excess(run, n, narrow, is_signed) }

    marks = scan.mark_excess(done, dropped, is_signed, proof_only(narrow))
    if marked_words(marks) != 0 { return scan.first_marked(done, marks) }

    done += scan.row_bits
  }

  none
}

// Returns the narrowest width that holds each of the run's fields.
pub simd fn narrowest_width(run: Run, is_signed: Bool) -> Width {
  proved require run.is_padded()
  claim never panics
  claim not has_too_wide(run, result, is_signed) by { excess_is_too_wide(run, result, is_signed) }
  claim result == 1 or has_too_wide(run, result - 1, is_signed)

  // This gathers the bits that are excess at a width of 1. A wider one has just the higher of them.
  dropped = repeat(~low_mask(1), run.width)
  scan = Scan(run, :forward)
  var excess = [u64(0); row_size], done = 0
  while done <= run.bits() - scan.row_bits {
    // At any width, `excess` has a bit that's too high just if one of the rows so far does.
    invariant has_gathered(excess, run, done, is_signed)

    marks = scan.mark_excess(done, dropped, is_signed, proof_only(1))
    proof scan.gathers_row(excess, marks, done, done + scan.row_bits, is_signed)
    excess = rows.merged(excess, marks)
    done += scan.row_bits
  }

  marks = scan.within_run(scan.mark_excess(done, dropped, is_signed, proof_only(1)), done)
  proof scan.gathers_row(excess, marks, done, run.bits(), is_signed)
  width_covering(rows.merged(excess, marks), run.width)
}

pub spec fn has_too_wide(run: Run, narrow: Int, is_signed: Bool) -> Bool {
  any number in 0..run.size { is_too_wide(run.field(number), run.width, narrow, is_signed) }
}

// Says whether any of the run's first `end` bits is excess.
spec fn has_excess(run: Run, end: Int, narrow: Int, is_signed: Bool) -> Bool {
  any n in 0..end { is_excess(run, n, narrow, is_signed) }
}

// Says whether a row marks a bit that's at least `narrow` into its field.
spec fn reaches(marks: Row, width: Width, narrow: Int) -> Bool {
  any k in 0..row_size, j in 0..64 - 64 % width { has_bit(marks[k], j) and j % width >= narrow }
}

spec fn has_gathered(excess: Row, run: Run, end: Int, is_signed: Bool) -> Bool {
  every narrow in 1..=64 {
    reaches(excess, run.width, narrow) == has_excess(run, end, narrow, is_signed)
  }
}

proof fn Scan.gathers_row(self, excess: Row, marks: Row, done: Int, end: Int, is_signed: Bool) {
  require 0 <= done <= end <= done + @row_bits, done % @run.width == 0
  require has_gathered(excess, @run, done, is_signed)
  require every k in 0..row_size, j in 0..@group_width {
    n = done + k * @group_width + j
    has_bit(marks[k], j) == (n < end and is_excess(@run, n, 1, is_signed))
  }

  claim has_gathered(rows.merged(excess, marks), @run, end, is_signed)

  prove every narrow in 1..=64 {
    reaches(marks, @run.width, narrow)
      == any n in done..end { is_excess(@run, n, narrow, is_signed) }
  } by {
    prove every k in 0..row_size, j in 0..@group_width {
      (done + k * @group_width + j) % @run.width == j % @run.width
    }

    prove every n in done..end {
      not is_excess(@run, n, narrow, is_signed) or reaches(marks, @run.width, narrow)
    } by {
      (k, j) = ((n - done) / @group_width, (n - done) % @group_width)
      groups_keep_alignment(done, k, @group_width, j, @run.width)
      prove has_bit(marks[k], j) == is_excess(@run, n, 1, is_signed)
    }
  }

  prove every narrow in 1..=64 {
    reaches(rows.merged(excess, marks), @run.width, narrow)
      == (reaches(excess, @run.width, narrow) or reaches(marks, @run.width, narrow))
  }
}

proof fn excess_is_too_wide(run: Run, narrow: Width, is_signed: Bool) {
  claim has_too_wide(run, narrow, is_signed) == has_excess(run, run.bits(), narrow, is_signed)

  prove every n in 0..run.bits() {
    not is_excess(run, n, narrow, is_signed) or has_too_wide(run, narrow, is_signed)
  } by {
    too_wide_has_excess(run, n / run.width, narrow, is_signed)
  }
}

// Returns the narrowest width that has each marked bit of a row's fields, by a binary search.
inline fn width_covering(marks: Row, width: Width) -> Width {
  claim never panics
  claim not reaches(marks, width, result) and (result == 1 or reaches(marks, width, result - 1))

  group = rows.union(marks)
  var too_narrow = 0
  for step in [32, 16, 8, 4, 2, 1] {
    if is_cut(group, width, too_narrow + step) { too_narrow += step }
  }

  too_narrow + 1
}

// Says whether narrowing a group's fields would drop a bit that's set.
inline fn is_cut(group: u64, width: Width, narrow: Width) -> Bool {
  claim result == any j in 0..64 - 64 % width { has_bit(group, j) and j % width >= narrow }

  group & repeat(~low_mask(narrow), width) != 0
}

// Marks the bits that are excess. `dropped` has the bits of each field from `narrow` up.
inline fn Scan.mark_excess(
  self,
  done: Int,
  dropped: u64,
  is_signed: Bool,
  narrow: ProofOnly<Width>,
) -> Row {
  proved require done >= 0 and done % 8 == 0 and done % @run.width == 0
  proved require every j in 0..64 {
    has_bit(dropped, j) == (j < @group_width and j % @run.width >= narrow)
  }

  proved require 0 <= done <= @run.bits()
  claim never panics

  claim @are_in_groups(result)
  claim every k in 0..row_size, j in 0..@group_width {
    has_bit(result[k], j) == is_excess(@run, done + k * @group_width + j, narrow, is_signed)
  } by {
    groups_keep_alignment(done, k, @group_width, j, @run.width)
  }

  claim every n in 0..@row_bits {
    @is_marked(result, n) == is_excess(@run, done + n, narrow, is_signed)
  }

  groups = @groups(done)
  row_of(k => excess_bits(groups[k], dropped, is_signed))
}

inline fn excess_bits(group: u64, dropped: u64, is_signed: Bool) -> u64 {
  claim every j in 0..64 {
    has_bit(result, j)
      == (has_bit(dropped, j) and has_bit(group, j) != (is_signed and has_bit(group, j - 1)))
  }

  signs = if is_signed { u64.max_value() } else { 0 }
  (group ^ ((group <<% 1) & signs)) & dropped
}

proof fn too_wide_has_excess(run: Run, number: Size, narrow: Width, is_signed: Bool) {
  spec start = number * run.width
  claim is_too_wide(run.field(number), run.width, narrow, is_signed)
    == any n in start..start + run.width { is_excess(run, n, narrow, is_signed) }

  field = run.field(number)
  prove every k in 0..run.width {
    is_excess(run, start + k, narrow, is_signed)
      == (k >= narrow and has_bit(field, k) != (is_signed and has_bit(field, k - 1)))
  }
}

proof fn groups_keep_alignment(done: Int, k: Int, group: Width, bit: Int, width: Width) {
  require done >= 0, k >= 0, bit >= 0, done % width == 0, group % width == 0
  claim (done + k * group + bit) % width == bit % width
}

// What a group is tested against: copies of a field, and the top bit of each of them.
data Probe { pattern: u64, tops: u64 }

inline fn Probe.new(field: u64, width: Width) -> Probe {
  Probe { pattern: repeat(field, width), tops: repeat(u64(1) << (width - 1), width) }
}

// Marks the top bit of each field that equals the pattern's.
inline fn Probe.mark_equal(self, group: u64) -> u64 {
  claim every j in 0..64 { not has_bit(result, j) or has_bit(@tops, j) }

  // Adding ones to a field's lower bits carries into its top bit if any of them differs.
  difference = group ^ @pattern
  ~(((difference & ~@tops) +% ~@tops) | difference) & @tops
}

// Reads a run's rows. Its methods are told how many bits of the run come before the row.
type Scan { run: Run, reader: Reader, group_width: Width, row_bits: Bits, ahead: Int }
  claim @reader.shift == @run.start % 8 and @reader.width == @group_width
  claim @group_width == 64 - 64 % @run.width and @group_width % @run.width == 0
  claim @run.is_padded() and -fields.prefetch_distance <= @ahead <= fields.prefetch_distance
  claim @row_bits == row_size * @group_width

inline fn Scan.new(run: Run, direction: Direction) -> Scan {
  proved require run.is_padded()
  claim never panics
  claim identical(result.run, run)

  distance = run.start_prefetching()
  ahead = if direction is :forward { distance } else { -distance }
  width = group_width(run.width)
  reader = Reader(run.start, width)
  Scan { run, reader, group_width: width, row_bits: row_size * width, ahead }
}

inline fn Scan.groups(self, done: Int) -> Row {
  proved require 0 <= done <= @run.bits()
  claim never panics
  claim if done >= 0 and done % 8 == 0 {
    every k in 0..row_size, j in 0..@group_width {
      has_bit(result[k], j) == is_set(@run.bytes, @run.start + done + k * @group_width + j)
    }
  }

  at = (@run.start + done) >> 3
  @run.bytes.prefetch(at + @ahead)
  @reader.read(@run.bytes, at)
}

inline fn Scan.marks(self, done: Int, mark: fn(u64) -> u64) -> Row {
  proved require 0 <= done <= @run.bits()

  groups = @groups(done)
  row_of(k => mark(groups[k]))
}

// Leaves out the marks that are past the run's end.
inline fn Scan.last_marks(self, done: Int, mark: fn(u64) -> u64) -> Row {
  proved require 0 <= done <= @run.bits()
  claim @are_in_run(result, done)

  @within_run(@marks(done, mark), done)
}

inline fn Scan.within_run(self, marks: Row, done: Int) -> Row {
  proved require 0 <= done <= @run.bits()
  claim every k in 0..row_size, j in 0..64 {
    has_bit(result[k], j) == (has_bit(marks[k], j) and done + k * @group_width + j < @run.bits())
  }

  starts = starts_from(0, @group_width)
  left = u64(@run.bits() - done)
  row_of(k => lowest_bits(marks[k], max(left, starts[k]) - starts[k]))
}

inline fn lowest_bits(word: u64, count: u64) -> u64 {
  claim every j in 0..64 { has_bit(result, j) == (has_bit(word, j) and u64(j) < count) }

  word & ~shifted_up(u64.max_value(), count)
}

// Returns the number of the field that has a certain bit of a row's kth group.
inline fn Scan.field_at(self, done: Int, k: Int, bit: Int) -> Size {
  proved require 0 <= done
    and 0 <= k < row_size
    and 0 <= bit < @run.bits() - done - k * @group_width
  claim never panics
  claim result < @run.size

  (done + k * @group_width + bit) / @run.width
}

// Says whether the row's `n`th bit of the run is marked.
spec fn Scan.is_marked(self, marks: Row, n: Int) -> Bool {
  0 <= n / @group_width < row_size and has_bit(marks[n / @group_width], n % @group_width)
}

spec fn Scan.are_in_run(self, marks: Row, done: Int) -> Bool {
  every k in 0..row_size, j in 0..64 {
    not has_bit(marks[k], j) or done + k * @group_width + j < @run.bits()
  }
}

spec fn Scan.are_in_groups(self, marks: Row) -> Bool {
  every k in 0..row_size, j in @group_width..64 { not has_bit(marks[k], j) }
}

// Returns the number of the first field that has a mark, unless that's past the run's end.
inline fn Scan.first_marked(self, done: Int, marks: Row) -> Size? {
  proved require 0 <= done <= @run.bits() and marked_words(marks) != 0
  claim never panics

  number = (done + @first_mark(marks)) / @run.width
  if number < @run.size { number } else { none }
}

// Returns how many of the row's bits of the run come before its first mark.
inline fn Scan.first_mark(self, marks: Row) -> Int {
  proved require marked_words(marks) != 0
  claim 0 <= result < 512
  claim never panics
  claim if @are_in_groups(marks) { 0 <= result < @row_bits and @is_marked(marks, result) }
  claim if @are_in_groups(marks) {
    every n in 0..result { not @is_marked(marks, n) }
  }

  k = marked_words(marks).trailing_zeros()
  bit = word_in(marks, k).trailing_zeros()
  prove has_bit(marks[k], bit) and every j in 0..bit { not has_bit(marks[k], j) }
  k * @group_width + bit
}

// Returns a bit for each word that isn't 0.
inline fn marked_words(marks: Row) -> u8 {
  claim every k in 0..row_size { has_bit(result, k) == (marks[k] != 0) }

  var words = u8(0)
  for k in 0..row_size {
    words |= if marks[k] != 0 { u8(1) << k } else { 0 }
  }

  words
}

// Indexing the row itself would keep it in memory throughout the scan, and not in registers.
inline fn word_in(row: Row, k: Int) -> u64 { row_of(lane => row[lane])[k] }
