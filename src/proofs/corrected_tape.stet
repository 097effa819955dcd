// How a corrected tape is built from its stretches, and what one more correction does to it.
part of corrected_tape

// The stretches as far as the row `end`, each at its true place.
spec fn are_stretches(
  stretches: [Stretch],
  rows: [u8],
  corrections: Corrections,
  end: Int,
) -> Bool {
  stretches.size > 0
    and stretches[0].rows.start == 0
    and stretches[stretches.size - 1].rows.end == end
    and (every stretch in stretches {
      stretch.rows.end <= end
        and stretch.place == corrected(rows, corrections, stretch.rows.start).size
        and is_unnamed(corrections, stretch.rows.start, stretch.rows.end)
    })
    and every index in 1..stretches.size {
      stretches[index].rows.start == stretches[index - 1].rows.end + 1
    }
}

spec fn is_unnamed(corrections: Corrections, start: Int, end: Int) -> Bool {
  every row in start..end { not corrections.has(row) }
}

proof fn unnamed_rows_are_copied(rows: [u8], corrections: Corrections, start: Int, end: Int) {
  require 0 <= start <= end <= rows.size, is_unnamed(corrections, start, end)
  claim corrected(rows, corrections, end) == corrected(rows, corrections, start) + rows[start..end]

  if start < end { unnamed_rows_are_copied(rows, corrections, start, end - 1) }
}

proof fn later_rows_only_add(rows: [u8], corrections: Corrections, middle: Int, end: Int) {
  require 0 <= middle <= end <= rows.size

  spec part = corrected(rows, corrections, middle)
  spec whole = corrected(rows, corrections, end)
  claim part.size <= whole.size and whole[..part.size] == part

  if middle < end { later_rows_only_add(rows, corrections, middle, end - 1) }
}

pub proof fn places_are_in_order(tape: CorrectedTape, earlier: Int, later: Int) {
  require 0 <= earlier <= later <= tape.capture.size
  claim tape.place(earlier) <= tape.place(later) <= tape.corrected().size

  later_rows_only_add(tape.capture.rows, tape.corrections, later, tape.capture.size)
}

// No line names a row of a leader, so the corrected tape has the same blank rows in its place.
pub proof fn leader_is_kept(tape: CorrectedTape, leader: Span, leader_size: Int) {
  require leader_size >= 1, are_in_messages(tape.corrections, tape.capture, leader_size)
  require leader.end <= tape.capture.size, is_blank(tape.capture.rows, leader.start, leader.end)
  require leader.start == 0
    or leader.end == tape.capture.size
    or leader.end - leader.start >= leader_size
  claim tape.place(leader.end) == tape.place(leader.start) + (leader.end - leader.start)
  claim is_blank(tape.corrected().rows, tape.place(leader.start), tape.place(leader.end))

  spec rows = tape.capture.rows

  // A line can only name a row that's in a message.
  prove every row in leader.start..leader.end { not tape.corrections.has(row) } by {
    division.leader_is_in_no_message(rows, tape.capture.size, leader, leader_size, row)
  }

  unnamed_rows_are_copied(rows, tape.corrections, leader.start, leader.end)
  later_rows_only_add(rows, tape.corrections, leader.end, rows.size)
}

// With no corrections, the corrected tape is the capture and every place is its own row.
pub proof fn no_corrections_change_nothing(tape: CorrectedTape, row: Int) {
  require tape.corrections.is_empty(), 0 <= row <= tape.capture.size
  claim tape.corrected().rows == tape.capture.rows and tape.place(row) == row
}

// `more` has one more line than `corrections`, which inserts a letters shift before the row.
pub spec fn adds_a_shift(
  more: Corrections,
  corrections: Corrections,
  row: Int,
  table: CodeTable,
) -> Bool {
  not corrections.has(row)
    and more.get(row)?.change is some(:insert(put_in))
    and put_in == [table.letters_shift]
    and every other: Int {
      other == row or more.get(other)?.change == corrections.get(other)?.change
    }
}

// Whatever has been corrected already, adding the line for the row that a proposal prints gives the
// very tape that its proposed text was read from.
pub proof fn accepting_a_proposal(
  tape: CorrectedTape,
  place: Size,
  more: Corrections,
  table: CodeTable,
) {
  require place < tape.corrected().size
  require adds_a_shift(more, tape.corrections, tape.row_at(place), table)
  claim corrected(tape.capture.rows, more, tape.capture.rows.size)
    == spliced(table, tape.corrected().rows, place)

  spec rows = tape.capture.rows
  one_more_shift(rows, tape.corrections, more, tape.row_at(place), table, rows.size)
}

proof fn one_more_shift(
  rows: [u8],
  corrections: Corrections,
  more: Corrections,
  row: Int,
  table: CodeTable,
  end: Int,
) {
  require 0 <= row, 0 <= end <= rows.size, adds_a_shift(more, corrections, row, table)

  spec before = corrected(rows, corrections, end)
  spec place = corrected(rows, corrections, row).size
  claim corrected(rows, more, end)
    == if end <= row { before } else { spliced(table, before, place) }

  if end > 0 { one_more_shift(rows, corrections, more, row, table, end - 1) }
  if end > row { later_rows_only_add(rows, corrections, row, end - 1) }
}
