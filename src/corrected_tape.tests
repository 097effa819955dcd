import ./corrections { Correction }
import ./fixtures { Piece, any_corrections, corrections_of, punch, rows_of, table_of }
import ./plain

const ita2 = table_of(:ita2)

fn corrected_tape_of(text: Str, lines: Str) -> CorrectedTape {
  var tape = CorrectedTape(Tape(punch(text)))
  tape.correct(corrections_of(lines), Splitter(ita2, 3))
  tape
}

test "a row that's put in counts as the row that its line names" {
  tape = corrected_tape_of(
    "ABCDE",
    "replace row 4 with 00001 00001\ndelete row 2\nkeep row 5\ninsert 00100 before row 1",
  )
  expect tape.corrected().rows[..tape.corrected().size] == punch(" ACEEE")
  expect List.filled_by(6, place => tape.row_at(place) + 1) == [1, 1, 3, 4, 4, 5]
  expect List.filled_by(6, row => tape.place_of(row)) == [0, 2, 2, 3, 5, 6]
}

test "the earliest line that names a row in no message is refused" {
  _ = corrected_tape_of("_A__B___C_", "keep row {each(2, 3, 4, 5, 9)}")
  expect corrected_tape_of(
    "_A__B___C_",
    "keep row 2\nkeep row {each(0, 6, 8, 10, 11, 999)}\nkeep row 1",
  ) fails BadLine { number: 3, mistake: :stray_row }
}

test "a row can be named just if it's in a message" (pieces: List<Piece>, row: u8, gap: u8) {
  (rows, leader_size) = (rows_of(pieces, ita2), Int(gap) + 1)
  var tape = CorrectedTape(Tape(rows))
  deletion = Map.of_pairs([(Int(row), Correction { line: 1, change: :delete })])
  tape.correct(deletion, Splitter(ita2, leader_size)) catch _ {}

  is_in_message = plain.split(rows, leader_size).any(span => span.start <= row < span.end)
  expect tape.corrected().size == rows.size - Int(is_in_message)
}

test "matches a plain version" (pieces: List<Piece>) {
  rows = rows_of(pieces, ita2)
  drawn = any_corrections(rows, ita2, 10)
  var tape = CorrectedTape(Tape(rows))
  tape.correct(drawn, Splitter(ita2, 10))

  expected = plain.splice(rows, drawn)
  expect tape.corrected().rows[..tape.corrected().size] == expected.rows
  for place, row in expected.origins {
    expect tape.row_at(place) == row and tape.is_named(place) == drawn.has(row)
  }

  for row in 0..=rows.size { expect tape.place_of(row) == expected.place_of(row) }
}
