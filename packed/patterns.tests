test "a pattern repeats its field as many whole times as fit" (field: u64, width: Width) {
  pattern = repeat(field, width)
  expect group_width(width) == 64 / width * width
  for k in 0..64 {
    expect (pattern >> k) & 1 == if k < group_width(width) { (field >> (k % width)) & 1 } else { 0 }
  }
}
