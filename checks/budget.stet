// Judges the memory that the system has really given this process.

import io

pub const mib = 1 << 20

// README.md lets a call take this much beyond the array. It covers the threads, a stage, and a huge
// page at each end of each segment.
const slack = 32 * mib

// These are bytes for the whole process, before the slack. `peak` is the most that it may ever have
// held, and `held` is what it has to hold after a call, if that's known.
pub data Budget { peak: Int, held: Int? = none }

// The process ends up with this many bytes, and never needs more.
pub fn holding(bytes: Int) -> Budget { Budget { peak: bytes, held: bytes } }

// The process may take this many bytes more than it holds now.
pub fn growing_by(bytes: Int) -> Budget { Budget { peak: status_bytes("VmRSS") + bytes } }

// Returns how many bytes some elements take.
pub fn packed(size: Int, width: Int) -> Int { size * width / 8 }

// Makes a call, and panics unless it keeps to a budget. An earlier peak would count too, so the
// call that may need the most has to come last.
pub fn expect_within<E>(budget: Budget, what: Str, call: fn() fails E) {
  call()
  (held, peak, limit) = (status_bytes("VmRSS"), status_bytes("VmHWM"), budget.peak + slack)
  Console.print(
    "{what}: holds {held / mib} MiB, and peaked at {peak / mib} of {limit / mib} allowed"
  )
  if peak > limit { panic("it takes too much memory") }
  if budget.held is some(due) and (held - due).abs() > slack {
    panic("it should hold {due / mib} MiB")
  }
}

// Returns one of the kernel's figures for this process, in bytes.
fn status_bytes(name: Str) -> Int {
  status = io.read_text("/proc/self/status")
  line = status.lines().first_where(each => each.starts_with("{name}:")) else panic("no {name}")
  1024 * (line.words().get(1)?.to_int() else panic("can't read {line}"))
}
