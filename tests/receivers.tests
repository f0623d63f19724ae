// Gives saved bytes to a load or to either append, whole and in pieces, and checks what comes of
// it.

import odd_widths { DoesNotFit, LoadError, PackedArray }
import ../packed/elements { Element }

// A failure of the caller's own reading.
pub data Unplugged {}

pub type Call = load | append_saved | append_widening

// A call that takes saved bytes, and the array that it starts from. A load replaces that array.
pub data Receiver<T: Element> { call: Call, before: PackedArray<T> }

pub fn loading<T: Element>() -> Receiver<T> {
  Receiver { call: :load, before: PackedArray<T>.new(1) }
}

pub fn appending<T: Element>(before: PackedArray<T>) -> Receiver<T> {
  Receiver { call: :append_saved, before }
}

pub fn widening<T: Element>(before: PackedArray<T>) -> Receiver<T> {
  Receiver { call: :append_widening, before }
}

// Returns the array that the call gives, or passes on its failure, which must have changed nothing.
pub fn Receiver.read_with<T: Element, E>(
  self,
  read: fn(fn([u8]) fails LoadError) fails E | LoadError,
) -> PackedArray<T> fails E | LoadError | DoesNotFit {
  var array = copy @before
  {
    match @call {
      :load => array = PackedArray<T>.load_with(read)
      :append_saved => array.append_saved_with(read)
      :append_widening => array.append_widening_with(read)
    }
  } catch failure {
    expect array == @before
    fail failure
  }

  array
}

// Does what read_with does, by the calls that take all the bytes at once.
fn Receiver.read_whole(self, bytes: [u8]) -> PackedArray<T> {
  var array = copy @before
  {
    match @call {
      :load => array = PackedArray<T>.load(bytes)
      :append_saved => array.append_saved(bytes)
      :append_widening => array.append_widening(bytes)
    }
  } catch failure {
    expect array == @before
    fail failure
  }

  array
}

pub fn Receiver.read_pieces(self, pieces: [[u8]]) -> PackedArray<T> {
  @read_with(add => for piece in pieces { add(piece) })
}

pub fn Receiver.expect_accepted(self, bytes: [u8], after: PackedArray<T>) {
  expect @read_whole(bytes) == after
  for pieces in cuttings(bytes) { expect @read_pieces(pieces) == after }
}

pub fn Receiver.expect_refused(self, bytes: [u8], reason: LoadError) {
  @expect_failure(bytes, "{reason}")
}

pub fn Receiver.expect_failure(self, bytes: [u8], message: Str) {
  expect message_of(() => @read_whole(bytes)) == message
  for pieces in cuttings(bytes) {
    expect message_of(() => @read_pieces(pieces)) == message

    // It makes no difference if the caller ignores a refusal, and gives the rest.
    expect message_of(
      () => @read_with(
        add => for piece in pieces {
          add(piece) catch _ {}
        }
      )
    ) == message
  }
}

// Has the caller's reading fail after each number of these bytes, from none to all of them.
pub fn Receiver.expect_unplugged_anywhere(self, bytes: [u8]) {
  for size in 0..=bytes.size {
    expect @read_with(add => {
      add(bytes[..size])
      fail Unplugged {}
    }) fails Unplugged {}
  }
}

fn message_of<T: Element>(call: fn() -> PackedArray<T> fails LoadError | DoesNotFit) -> Text {
  _ = call() catch refusal { return "{refusal}" }
  "accepted"
}

// Returns ways to cut some bytes: one at a time, and in long pieces of an odd size. Unless there
// are too many for it, they're also cut in two at each place, with an empty piece between the two.
fn cuttings(bytes: [u8]) -> List<List<[u8]>> {
  var ways = [1, 65_537].map(size => bytes.chunks(size).list())
  if bytes.size <= 1000 {
    for at in 0..=bytes.size { ways.push([bytes[..at], bytes[at..at], bytes[at..]]) }
  }

  ways
}
