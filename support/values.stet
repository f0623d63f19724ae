// Makes up values for the tests and the programs that check or time the package. It shares no code
// with the package's own conversions.

import odd_widths { Width }
import ../packed/elements { Element }

// Returns the value whose field is the top `width` bits of a word. So a drawn word gives any value
// of that width.
pub inline fn value_of<T: Element>(word: u64, width: Width) -> T {
  shift = 64 - width
  T.from_word(if T.is_signed { u64.wrap(Int.wrap(word) >> shift) } else { word >> shift })
}
