// What every change to a range has in common. Filling, copying, packing and reversing each have a
// *writer*, which is handed the range a part at a time.

import ./fields { Bits, Width }

pub trait Writer {
  // Overwrites the range's elements first..last, which start at `bit`. The bytes may have no
  // padding.
  pure write(self, edit bytes: [u8], bit: Bits, first: Size, last: Size, width: Width)
}
