import ./fixtures { Piece, rows_of, table_of }

expect spread_shifts(0b0010_0000, 0b0000_0100, false) == 0b0001_1100
expect spread_shifts(0b0000_1000, 0, true) == 0b0000_0111
expect spread_shifts(0, 0, true) == u64.max_value()

test "finding starts at its row, and counting stays inside its span" (
  pieces: List<Piece>,
  a: u16,
  b: u16,
) {
  rows = rows_of(pieces, table_of(:ita2))
  tape = Tape(rows)
  start = Int(a) % (rows.size + 1)
  end = start + Int(b) % (rows.size - start + 1)
  expect tape.find(start, block => rows_equal_to(block, 0)) == start + rows[start..].find_or_end(0)
  expect tape.count(Span { start, end }, row => row == 0) == rows[start..end].count(row => row == 0)
  expect tape.count(Span { start, end }, row => row > 31) == rows[start..end].count(row => row > 31)
}
