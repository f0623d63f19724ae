// Gives saved bytes to a load or to either append, whole and in pieces, and checks what comes of
// it.

import odd_widths { DoesNotFit, LoadError, PackedArray }
import ../packed/elements { Element }

// A failure of the caller's own reading.
pub data Unplugged {}

// The calls that take saved bytes. A load replaces the array that it's given here.
pub type Call = load | append_saved | append_widening

pub fn Call.read_whole<T: Element>(self, edit array: PackedArray<T>, bytes: [u8]) {
  match self {
    :load => array = PackedArray<T>.load(bytes)
    :append_saved => array.append_saved(bytes)
    :append_widening => array.append_widening(bytes)
  }
}

pub fn Call.read_with<T: Element, E>(
  self,
  edit array: PackedArray<T>,
  read: fn(fn([u8]) fails LoadError) fails E | LoadError,
) fails E | LoadError | DoesNotFit {
  match self {
    :load => array = PackedArray<T>.load_with(read)
    :append_saved => array.append_saved_with(read)
    :append_widening => array.append_widening_with(read)
  }
}

// A call, and the array that it starts from.
pub data Receiver<T: Element> { call: Call, before: PackedArray<T> }

pub fn loading<T: Element>() -> Receiver<T> {
  Receiver { call: :load, before: PackedArray<T>.new(1) }
}

pub fn appending<T: Element>(before: PackedArray<T>) -> Receiver<T> {
  Receiver { call: :append_saved, before }
}

pub fn widening<T: Element>(before: PackedArray<T>) -> Receiver<T> {
  Receiver { call: :append_widening, before }
}

// Returns the array that these pieces give.
pub fn Receiver.read_pieces(self, pieces: [[u8]]) -> PackedArray<T> {
  var array = copy @before
  @call.read_with(edit array, add => for piece in pieces { add(piece) })
  array
}

pub fn Receiver.expect_accepted(self, bytes: [u8], after: PackedArray<T>) {
  var array = copy @before
  @call.read_whole(edit array, bytes)
  expect array == after
  for pieces in cuttings(bytes) { expect @read_pieces(pieces) == after }
}

pub fn Receiver.expect_refused(self, bytes: [u8], reason: LoadError) {
  @expect_failure(bytes, "{reason}")
}

// One array takes every attempt, so that what one of them leaves behind would show in the next.
pub fn Receiver.expect_failure(self, bytes: [u8], message: Str) {
  var array = copy @before
  expect message_of(() => @call.read_whole(edit array, bytes)) == message and array == @before
  for pieces in cuttings(bytes) {
    // It makes no difference if the caller ignores a refusal, and gives the rest.
    for is_ignored in [false, true] {
      given = message_of(() => @call.read_with(edit array, add => give(pieces, is_ignored, add)))
      expect given == message and array == @before
    }
  }
}

// Has the caller's reading fail after each number of these bytes, from none to all of them.
pub fn Receiver.expect_unplugged_anywhere(self, bytes: [u8]) {
  var array = copy @before
  for size in 0..=bytes.size {
    expect @call.read_with(edit array, add => {
      add(bytes[..size])
      fail Unplugged {}
    }) fails Unplugged {}

    expect array == @before
  }
}

fn give(pieces: [[u8]], ignores_refusals: Bool, add: fn([u8]) fails LoadError) fails LoadError {
  for piece in pieces {
    add(piece) catch refusal {
      if not ignores_refusals { fail refusal }
    }
  }
}

fn message_of(call: fn() fails LoadError | DoesNotFit) -> Text {
  call() catch refusal { return "{refusal}" }
  "accepted"
}

// Returns ways to cut some bytes: one at a time, and in long pieces of an odd size. Unless there
// are too many for it, they're also cut in two at each place, with an empty piece between the two.
fn cuttings(bytes: [u8]) -> List<List<[u8]>> {
  var ways = [1, 65_537].map(size => bytes.chunks(size).list())
  if bytes.size <= 1000 {
    for at in 0..=bytes.size { ways.push([bytes[..at], bytes[at..at], bytes[at..]]) }
  }

  ways
}
