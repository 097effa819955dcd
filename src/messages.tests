import ./fixtures { Dialect, Piece, punch, rows_of, table_of }
import ./plain

fn spans(text: Str, leader_size: LeaderSize) -> List<(Int, Int)> {
  split(Tape(punch(text), table_of(:ita2)), leader_size).map(span => (span.start, span.end))
}

test "only a gap as long as a leader divides two messages" {
  expect spans("_AB___C__D_", 3) == [(1, 3), (6, 10)]
  expect spans("_AB___C__D_", 2) == [(1, 3), (6, 7), (9, 10)]
  expect spans("_AB___C__D_", 4) == [(1, 10)]
}

test "a tape needs no leader, and may have nothing else" {
  expect spans("AB", 3) == [(0, 2)]
  expect spans("", 3) == [] and spans("_", 3) == [] and spans("_".repeat(128), 3) == []
}

test "matches a plain version" (dialect: Dialect, pieces: List<Piece>, shorter_gap: u8) {
  rows = rows_of(pieces, table_of(dialect))
  leader_size = Int(shorter_gap) + 1
  expect split(Tape(rows, table_of(dialect)), leader_size) == plain.split(rows, leader_size)
}
