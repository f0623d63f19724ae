// Changes the width of a run of elements, a block of groups at a time.

import ./blocks { Block, block_size, read_block, write_block }
import ./fields { Width }
import ./lanes { Lanes, lanes_for, narrow_lanes, widen_lanes }

// A change from one width to another. Every value has to fit the new width.
pub data Resize { from: Width, to: Width, is_signed: Bool } where from != to

// Repacks the first `count` elements where they are. There have to be enough words for either
// width.
pub fn Resize.apply(self, edit bytes: [u8], count: Size) {
  step = @elements_per_block()
  steps = count.ceil_div(step)
  var block: Block = [0; block_size]
  for number in 0..steps {
    // Narrowing moves elements down and widening moves them up, so starting from the end that they
    // move toward never overwrites one that hasn't been read.
    start = step * if @to < @from { number } else { steps - 1 - number }
    size = min(step, count - start)
    @read_resized(bytes, start, size, edit block)
    @write_resized(edit bytes, start, size, block)
  }
}

// Copies `count` elements from index `from` in one string to index `to` in another.
pub fn Resize.transfer(self, source: [u8], from: Size, edit bytes: [u8], to: Size, count: Size) {
  step = @elements_per_block()
  var block: Block = [0; block_size]
  for done in 0..count by step {
    size = min(step, count - done)
    @read_resized(source, from + done, size, edit block)
    @write_resized(edit bytes, to + done, size, block)
  }
}

inline fn Resize.lanes(self) -> Lanes { lanes_for(max(@from, @to)) }
inline fn Resize.elements_per_block(self) -> Size { block_size * @lanes() }

inline fn Resize.read_resized(self, bytes: [u8], start: Size, count: Size, edit block: Block) {
  read_block(bytes, start * @from, count * @from, @lanes() * @from, edit block)
  if @to < @from {
    narrow_lanes(edit block, @lanes(), @from, @to)
  } else {
    widen_lanes(edit block, @lanes(), @from, @to, @is_signed)
  }
}

inline fn Resize.write_resized(self, edit bytes: [u8], start: Size, count: Size, block: Block) {
  write_block(edit bytes, start * @to, count * @to, @lanes() * @to, block)
}
