test "any word of a pattern repeats its field" (field: u64, period: Width, start: Bits) {
  word = word_at(repeat(field, period), period, start)
  for k in 0..64 {
    expect (word >> k) & 1 == (field >> ((start + k) % period)) & 1
  }
}

test "a stride back undoes a stride forward" (field: u64, period: Width, bits: u16) {
  pattern = repeat(field, period)
  expect Stride(-Int(bits), period).advance(Stride(bits, period).advance(pattern)) == pattern
}
