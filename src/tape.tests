import ./fixtures { Dialect, Piece, rows_of, table_of }
import ./plain

expect spread_shifts(0b0010_0000, 0b0000_0100, false) == 0b0001_1100
expect spread_shifts(0b0000_1000, 0, true) == 0b0000_0111
expect spread_shifts(0, 0, true) == u64.max_value()

fn is_set(mask: u64, row: Size) -> Bool { ((mask >> (row % 64)) & 1) == 1 }

test "the masks agree with the rows" (dialect: Dialect, pieces: List<Piece>) {
  table = table_of(dialect)
  rows = rows_of(pieces, table)
  tape = Tape(rows, table)
  expect List.filled_by(rows.size, at => tape.shift_at(at)) == plain.shifts(rows, table)
  for at, row in rows {
    block = tape.blocks[at / 64]
    expect is_set(block.blank, at) == (row == 0)
    expect is_set(block.erased, at) == (table.erase == row)
    expect is_set(block.shifts, at) == (row == table.letters_shift or row == table.figures_shift)
    expect is_set(block.unreadable, at) == (row > 31)
  }
}

test "a shift carries over the edges of blocks" {
  table = table_of(:ita2)
  var rows = List.filled(260, u8(1))
  rows[each(0, 62, 63, 64, 65)] = table.figures_shift
  rows[each(127, 128, 191, 192, 259)] = table.letters_shift
  tape = Tape(rows, table)
  expect List.filled_by(rows.size, at => tape.shift_at(at)) == plain.shifts(rows, table)
}

test "finding and counting stay inside their span" (pieces: List<Piece>, a: u16, b: u16) {
  rows = rows_of(pieces, table_of(:ita2))
  tape = Tape(rows, table_of(:ita2))
  start = Int(a) % (rows.size + 1)
  end = start + Int(b) % (rows.size - start + 1)
  expect tape.find(start, end, block => block.blank) == start + rows[start..end].find_or_end(0)
  expect tape.count(Span { start, end }, block => block.blank)
    == rows[start..end].count(row => row == 0)
}
