fn bit_at(words: [u64], position: Int) -> u64 { (words[position / 64] >> (position % 64)) & 1 }

test "a field is written lowest bit first, and no other bit changes" (
  before: [u64; 3],
  start: Shift,
  width: Width,
  value: u64,
) {
  var words = before
  write_field(edit words, start, width, value)
  for position in 0..192 {
    is_inside = start <= position < start + width
    expected = if is_inside { bit_at([value], position - start) } else { bit_at(before, position) }
    expect bit_at(words, position) == expected
  }
}

test "a field is read lowest bit first" (words: [u64; 2], start: Shift, width: Width) {
  field = read_field(words, start, width)
  for k in 0..64 {
    expect bit_at([field], k) == if k < width { bit_at(words, start + k) } else { 0 }
  }
}
