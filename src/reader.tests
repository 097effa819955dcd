import sim
import ./fixtures { Dialect, Piece, any_corrections, rows_of, table_of }
import ./plain
import ./tape { Tape }

test "a corrected message has the plain version's places and shifts" (
  dialect: Dialect,
  pieces: List<Piece>,
) {
  (table, leader_size) = (table_of(dialect), sim.one_of([1, 2, 10, 100]))
  rows = rows_of(pieces, table)
  drawn = any_corrections(rows, table, leader_size)
  splitter = Splitter(table, leader_size)
  var tape = CorrectedTape(Tape(rows))
  tape.correct(drawn, splitter)

  spliced = plain.splice(rows, drawn)
  shifts = plain.shifts(spliced.rows, table)
  var reader = Reader(tape, splitter)
  for span in plain.split(rows, leader_size) {
    expect reader.advance(tape, splitter) and reader.literal().span == span
    places = Span { start: spliced.place_of(span.start), end: spliced.place_of(span.end) }
    expect reader.corrected().span == places
    for place in places.start..places.end {
      is_in_figures = reader.corrected().find(place, block => block.figures) == place
      expect is_in_figures == (shifts[place] is :figures)
    }
  }

  expect not reader.advance(tape, splitter)
}
