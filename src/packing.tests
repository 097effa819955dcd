fn expect_packed(gaps: u64, size: Int) {
  var line: Line = [0; 64]
  for k in 0..64 {
    line[k] = if ((gaps >> k) & 1) == 1 { 0 } else { u8(k + 1) }
  }

  expected = line[..size].filter(byte => byte != 0)
  expect pack(line, gaps_up_to(line, gaps), expected.size)[..expected.size] == expected
}

test "any gaps are closed" (a: u64, b: u64, size: u8) {
  for gaps in [a, a & b, a | b, ~a] { expect_packed(gaps, 64 - Int(size) % 65) }
}

test "so is one long gap, wherever it ends" {
  for size in 0..64 {
    for end in [size, min(size + 7, 63), 63] {
      expect_packed(((u64(1) << size) - 1) << (end - size), 64)
    }
  }
}
