// Times each bulk operation beside a loop over the elements that does the same job, and checks that
// they agree. It exits with 1 if they don't, or if a loop was the faster of the two.

import crc
import odd_widths { UnsignedArray, Width }
import random
import ../support/programs { repeating }

const usage = "usage: bench SIZE WIDTH [SHAPE], with a size of at least 2 and a width from 1 to 64"

// The clock counts microseconds, so a job is timed on enough arrays to have this many elements.
const least_elements = 100_000

// Lists are packed and unpacked in buffers of this size, as a caller with a huge array would.
const buffer_size = 4096

type Job =
  | unpack
  | pack
  | find
  | find_last
  | count
  | narrowest_width
  | change_width
  | copy_from
  | insert
  | remove
  | reverse
  | fill
  | save
  | load
  | append
  | widening_append

// How many bits the values need, from the start of an array to its end.
type Shape = level | rising | falling | mixed | zeros

// Random values that leave the top bit clear, so that no search can stop early.
fn sample_values(size: Size, width: Width, shape: Shape) -> List<u64> {
  var rng = random.new(1)
  List.filled_by(size, index => {
    bits = match shape {
      :level => width - 1
      :rising => index * width / size
      :falling => (size - 1 - index) * width / size
      :mixed => rng.below(width)
      :zeros => 0
    }

    (rng.next() >> 1) >> (63 - bits)
  })
}

fn absent_value(width: Width) -> u64 { u64(1) << (width - 1) }

fn neighboring_width(width: Width) -> Width {
  if width == 1 { 2 } else { width - 1 }
}

// What the jobs work on. Each of the two ways has its own.
data Subject { array: UnsignedArray, buffer: List<u64> }

// Returns the job's answer, or 0 if it just changes the subject. Each job but the last leaves
// the width as it was.
fn in_bulk(job: Job, edit subject: Subject, source: UnsignedArray, saved: [u8]) -> Int {
  edit array = subject.array
  (size, width) = (array.size, array.width)
  match job {
    :unpack => for start in 0..size by buffer_size {
      count = min(buffer_size, size - start)
      array.slice(start, start + count).unpack_into(edit subject.buffer[..count])
    }
    :pack => for start in 0..size by buffer_size {
      array.pack_from(start, subject.buffer.first_items(size - start))
    }
    :find => return array.find(absent_value(width)) else -1
    :find_last => return array.find_last(absent_value(width)) else -1
    :count => return array.count(0)
    :narrowest_width => return array.narrowest_width()
    :change_width => for new_width in [neighboring_width(width), width] {
      array.set_width(new_width)
    }
    :copy_from => array.copy_from(0, source.slice(1, source.size))
    :insert => array.insert(0, 0)
    :remove => array.remove(0)
    :reverse => array.reverse()
    :fill => array.fill(absent_value(width))
    :save => return checksum_of(array.save())
    :load => array = UnsignedArray.load(saved)
    :append => {
      array.truncate(1)
      array.append_saved(saved)
    }
    :widening_append => {
      array = UnsignedArray.filled(1, 1, 1)
      array.append_widening(saved)
    }
  }

  0
}

fn by_loop(job: Job, edit subject: Subject, source: UnsignedArray, saved: [u8]) -> Int {
  edit array = subject.array
  (size, width) = (array.size, array.width)
  absent = absent_value(width)
  match job {
    :unpack => for i in 0..size { subject.buffer[i % buffer_size] = array.at(i) }
    :pack => for i in 0..size { array.set(i, subject.buffer[i % buffer_size]) }
    :find => {
      for i in 0..size {
        if array.at(i) == absent { return i }
      }

      return -1
    }
    :find_last => {
      for i in reverse 0..size {
        if array.at(i) == absent { return i }
      }

      return -1
    }
    :count => {
      var zeros = 0
      for i in 0..size { zeros += Int(array.at(i) == 0) }
      return zeros
    }
    :narrowest_width => {
      var all_bits = u64(1)
      for i in 0..size { all_bits |= array.at(i) }
      return all_bits.bit_width()
    }
    :change_width => for new_width in [neighboring_width(width), width] {
      var changed = UnsignedArray.filled(new_width, size, 0)
      for i in 0..size { changed.set(i, array.at(i)) }
      array = changed
    }
    :copy_from => for i in 1..source.size { array.set(i - 1, source.at(i)) }
    :insert => {
      array.push(0)
      for i in reverse 0..size { array.set(i + 1, array.at(i)) }
      array.set(0, 0)
    }
    :remove => {
      for i in 1..size { array.set(i - 1, array.at(i)) }
      array.pop()
    }
    :reverse => for i in 0..size / 2 {
      (first, last) = (array.at(i), array.at(size - 1 - i))
      array.set(i, last)
      array.set(size - 1 - i, first)
    }
    :fill => for i in 0..size { array.set(i, absent) }
    :save => return checksum_of(save_by_loop(array))
    :load => {
      var loaded = UnsignedArray.filled(width, source.size, 0)
      load_by_loop(edit loaded, 0, saved)
      array = loaded
    }
    :append => {
      array.truncate(1)
      array.grow_to(1 + source.size, 0)
      load_by_loop(edit array, 1, saved)
    }
    :widening_append => {
      array = UnsignedArray.filled(1, 1, 1)
      var all_bits = u64(1)
      for i in 0..source.size { all_bits |= saved_value(saved, Int(saved[6]), i) }
      var joined = UnsignedArray.filled(all_bits.bit_width(), 1 + source.size, 0)
      joined.set(0, array.at(0))
      load_by_loop(edit joined, 1, saved)
      array = joined
    }
  }

  0
}

fn checksum_of(saved: [u8]) -> u32 { saved.load_le32(saved.size - 4) }

fn save_by_loop(array: UnsignedArray) -> List<u8> {
  var bytes = List<u8>(), word = u64(0), used = 0
  bytes.reserve_exact(array.saved_size() + 8)
  bytes.extend(['O', 'D', 'D', 'W', 1, 0, u8(array.width), 0])
  bytes.put_le64(u64(array.size))
  for i in 0..array.size {
    value = array.at(i)
    word |= value <<% used
    used += array.width
    if used >= 64 {
      bytes.put_le64(word)
      used -= 64
      word = (value >> 1) >> (array.width - used - 1)
    }
  }

  bytes.extend(word.le_bytes()[..used.ceil_div(8)])
  bytes.put_le32(crc.crc32(0, bytes))
  bytes
}

// Overwrites the elements from `start` on.
fn load_by_loop(edit array: UnsignedArray, start: Size, saved: [u8]) {
  if crc.crc32(0, saved[..saved.size - 4]) != checksum_of(saved) { panic("damaged") }
  width = Int(saved[6])
  for i in 0..array.size - start { array.set(start + i, saved_value(saved, width, i)) }
}

inline fn saved_value(saved: [u8], width: Int, index: Int) -> u64 {
  (at, shift) = (16 + ((index * width) >> 3), (index * width) & 7)
  var word = (saved.le64(at) else saved[at..].load_le64_padded()) >> shift
  if shift + width > 64 { word |= u64(saved[at + 8]) <<% (64 - shift) }
  word & (u64.max_value() >> (64 - width))
}

// Returns the bytes that a job reads. Appending is slowest from a greater width, where it has to
// check that the values fit.
fn saved_for(job: Job, source: UnsignedArray) -> List<u8> {
  if job is not :load | :append | :widening_append { return [] }
  var array = copy source
  if job is not :load { array.set_width(min(source.width + 1, 64)) }
  array.save()
}

fn sample_array(size: Size, width: Width, shape: Shape) -> UnsignedArray {
  // An odd period keeps the values from repeating in step with the words.
  repeating(width, size, sample_values(min(size, 100_003), width, shape))
}

fn milliseconds(time: Duration) -> Text {
  (time.float_seconds() * 1000.0).to_fixed(3).pad_start(11)
}

fn run_jobs(size: Size, width: Width, shape: Shape) -> Bool {
  source = sample_array(size, width, shape)
  buffer = sample_values(min(size, buffer_size), width, shape)
  var fast = List.filled_by(least_elements.ceil_div(size), _ => Subject { array: source, buffer })
  var slow = copy fast
  var is_passing = true

  // A small array's times are noisy, so it gets the best of several rounds.
  rounds = if size <= 10_000_000 { 9 } else { 1 }
  bytes = source.byte_size().with_commas()
  Console.print("{size.with_commas()} {shape} values of {width} bits take {bytes} bytes")
  if fast.size > 1 {
    Console.print("The times are for {fast.size.with_commas()} such arrays.")
  }

  Console.print("                    bulk ms    loop ms")
  for job in Job.all {
    saved = saved_for(job, source)
    var bulk_time = 24h, loop_time = 24h, agree = true
    for _ in 0..rounds {
      var bulk_answer = 0, loop_answer = 0
      start = Clock.monotonic()
      for edit subject in fast { bulk_answer += in_bulk(job, edit subject, source, saved) }
      middle = Clock.monotonic()
      for edit subject in slow { loop_answer += by_loop(job, edit subject, source, saved) }
      bulk_time = min(bulk_time, middle - start)
      loop_time = min(loop_time, Clock.monotonic() - middle)
      agree = agree and bulk_answer == loop_answer and fast == slow
    }

    // The clock counts microseconds, so a shorter time reads as 0.
    gain = loop_time.float_seconds() / max(bulk_time, 1us).float_seconds()
    verdict = if not agree { "  DISAGREE" } else if gain <= 1.0 { "  SLOWER" } else { "" }
    times = milliseconds(bulk_time) + milliseconds(loop_time)
    Console.print("{job.name.pad_end(16)}{times}{gain.to_fixed(1).pad_start(9)}x{verdict}")
    is_passing = is_passing and verdict.is_empty()
  }

  is_passing
}

fn main() -> u8 {
  args = Env.args()
  if args is [size_text, width_text, ..]
      and args.size <= 3
      and Shape.from_name(if args.size == 3 { "{args[2]}" } else { "level" }) is some(shape)
      and size_text.to_int() is some(size)
      and width_text.to_int() is some(width)
      and 2 <= size <= 1 << 56
      and 1 <= width <= 64 {
    return if run_jobs(size, width, shape) { 0 } else { 1 }
  }

  Log.line(usage)
  2
}
