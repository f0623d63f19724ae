fn bit_at(bytes: [u8], position: Int) -> u8 { (bytes[position / 8] >> (position % 8)) & 1 }

test "a field is written lowest bit first, and no other bit changes" (
  before: [u8; 24],
  start: Shift,
  width: Width,
  value: u64,
) {
  var bytes = before
  write_field(edit bytes, start, width, value)
  for position in 0..192 {
    expected = if start <= position < start + width {
      bit_at(value.le_bytes(), position - start)
    } else {
      bit_at(before, position)
    }

    expect bit_at(bytes, position) == expected
  }
}

test "a field is read lowest bit first" (bytes: [u8; 16], start: Shift, width: Width) {
  field = read_field(bytes, start, width)
  for k in 0..64 {
    expect bit_at(field.le_bytes(), k) == if k < width { bit_at(bytes, start + k) } else { 0 }
  }
}
