// Measures the memory that the system really gives an array, through changes of width and
// shrinking.

import io
import odd_widths { UnsignedArray }

const segment_size = 1 << 27

// This allows for the threads, a stage, and a huge page at each end of each segment. The smallest
// array here is five times as large.
const slack = 32 << 20

// Returns one of the kernel's figures for this process, in bytes.
fn status_bytes(name: Str) -> Int {
  status = io.read_text("/proc/self/status")
  line = status.lines().first_where(each => each.starts_with("{name}:")) else panic("no {name}")
  1024 * (line.words().get(1)?.to_int() else panic("can't read {line}"))
}

// Makes a change, and checks what the process holds after it, and the most that it has ever held.
fn measure<E>(what: Str, held: Int, peak: Int, change: fn() fails E) {
  change()
  (real_held, real_peak) = (status_bytes("VmRSS"), status_bytes("VmHWM"))
  Console.print("{what}: holds {real_held >> 20} MiB, and peaked at {real_peak >> 20}")
  if (real_held - held).abs() > slack { panic("it should hold {held >> 20} MiB") }
  if real_peak > peak + slack { panic("it should peak at no more than {peak >> 20} MiB") }
}

fn packed(size: Int, width: Int) -> Int { size * width / 8 }

// The changes that may need the most memory come last, so that their peak hides no other's.
fn exercise(size: Size) {
  Console.print("{size.with_commas()} elements")
  var array = UnsignedArray.new(19)
  values = List.filled_by(100_000, index => u64(index % 1000))
  measure("extend", packed(size, 19), packed(size, 19), () => {
    array.reserve(size)
    while array.size < size { array.extend(values.first_items(size - array.size)) }
  })

  measure("byte_size", array.byte_size(), array.byte_size(), () => {})

  wide = packed(size, 24)
  measure("widen", wide, wide, () => array.set_width(24))
  measure("copy far", wide, wide, () => array.copy_items(0, size / 4, size / 2))
  measure("copy near", wide, wide, () => array.copy_items(0, 1, size - 1))
  measure("reverse", wide, wide, () => array.reverse())
  measure("narrow", wide, wide, () => array.set_width(14))

  narrow = packed(size, 14)
  segment = packed(min(size, segment_size), 14)
  measure("shrink", narrow, wide + segment, () => array.shrink_to_fit())

  array.truncate(size / 10)
  measure("truncate and shrink", narrow / 10, wide + segment, () => array.shrink_to_fit())
}

// The peak in `exercise` would hide this one's, so it gets a process of its own. The array is grown
// without `reserve`, which mustn't cost a second copy either.
fn truncate_and_shrink(size: Size) {
  Console.print("{size.with_commas()} elements, of which a tenth are kept")
  var array = UnsignedArray.new(19)
  (whole, kept) = (packed(size, 19), packed(size / 10, 19))
  measure("grow", whole, whole, () => {
    while array.size < size { array.grow_to(min(array.size + 100_000, size), 1) }
  })

  // Truncating frees the later segments, and shrinking then copies just what's kept.
  array.truncate(size / 10)
  peak = max(whole, packed(min(size, segment_size), 19) + kept)
  measure("truncate and shrink", kept, peak, () => array.shrink_to_fit())
}

fn main() {
  args = Env.args()
  size = args.first()?.to_int() else panic("give the number of elements")
  if args is [_, "truncate"] { truncate_and_shrink(size) } else { exercise(size) }
}
