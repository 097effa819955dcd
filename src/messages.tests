import ./fixtures { Dialect, Piece, messages_of, punch, rows_of, table_of }
import ./plain

fn split(rows: [u8], table: CodeTable, leader_size: LeaderSize) -> List<Span> {
  messages_of(rows, table, leader_size).map(message => message.span)
}

fn spans(text: Str, leader_size: LeaderSize) -> List<(Int, Int)> {
  split(punch(text), table_of(:ita2), leader_size).map(span => (span.start, span.end))
}

test "only a gap as long as a leader divides two messages" {
  expect spans("_AB___C__D_", 3) == [(1, 3), (6, 10)]
  expect spans("_AB___C__D_", 2) == [(1, 3), (6, 7), (9, 10)]
  expect spans("_AB___C__D_", 4) == [(1, 10)]
}

test "a tape needs no leader, and may have nothing else" {
  expect spans("AB", 3) == [(0, 2)]
  expect spans("", 3) == [] and spans("_", 3) == [] and spans("_".repeat(128), 3) == []
}

test "matches a plain version" (dialect: Dialect, pieces: List<Piece>, shorter_gap: u8) {
  rows = rows_of(pieces, table_of(dialect))
  leader_size = Int(shorter_gap) + 1
  expect split(rows, table_of(dialect), leader_size) == plain.split(rows, leader_size)
}

fn expect_true_masks(rows: [u8], table: CodeTable, leader_size: LeaderSize) {
  shifts = plain.shifts(rows, table)
  for message in messages_of(rows, table, leader_size) {
    Span { start, end } = message.span
    var after_shift = start
    for at in start..end {
      is_shift = rows[at] == table.letters_shift or rows[at] == table.figures_shift
      if is_shift { after_shift = at + 1 }
      expect (message.find(at, block => block.shifts) == at) == is_shift
      expect (message.find(at, block => block.figures) == at) == (shifts[at] is :figures)
      expect message.after_last_shift(at + 1) == after_shift
    }

    expect message.find(start, _ => 0) == end and message.find(end, _ => 1) == end
  }
}

test "the masks agree with the rows" (dialect: Dialect, pieces: List<Piece>, shorter_gap: u8) {
  expect_true_masks(rows_of(pieces, table_of(dialect)), table_of(dialect), Int(shorter_gap) + 1)
}

test "a shift carries over the edges of blocks" {
  table = table_of(:ita2)
  var rows = List.filled(260, u8(1))
  rows[each(0, 62, 63, 64, 65)] = table.figures_shift
  rows[each(127, 128, 191, 192, 259)] = table.letters_shift
  expect_true_masks(rows, table, 10)
}
