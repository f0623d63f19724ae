// Reads how much memory the system has really given this process.

import io

// Returns one of the kernel's figures for this process, in bytes.
pub fn status_bytes(name: Str) -> Int {
  status = io.read_text("/proc/self/status")
  line = status.lines().first_where(each => each.starts_with("{name}:")) else panic("no {name}")
  1024 * (line.words().get(1)?.to_int() else panic("can't read {line}"))
}

// Panics if a call's peak is more than `limit` bytes beyond what the process held before it. An
// earlier peak would count too, so the call that may need the most has to come last.
pub fn expect_within<E>(limit: Int, what: Str, call: fn() fails E) {
  before = status_bytes("VmRSS")
  call()
  taken = status_bytes("VmHWM") - before
  Console.print("{what}: takes {taken >> 20} MiB, of the {limit >> 20} allowed")
  if taken > limit { panic("it takes too much memory") }
}
