// What it means to divide a tape into messages, and why that loses nothing. It's never run.
import ./code { CodeTable, blank_row }
import ./decoder { decoded, is_blank }
import ./tape { Span }

// The span begins and ends with a punched row, and has no leader inside it.
pub spec fn is_undivided(rows: [u8], span: Span, leader_size: Int) -> Bool {
  span.start < span.end <= rows.size
    and rows[span.start] != blank_row
    and rows[span.end - 1] != blank_row
    and has_no_leader(rows, span.start, span.end, leader_size)
}

pub spec fn has_no_leader(rows: [u8], start: Int, end: Int, leader_size: Int) -> Bool {
  every at in start..end { not is_blank(rows, at, at + leader_size) }
}

pub spec fn is_in_a_message(rows: [u8], row: Int, leader_size: Int) -> Bool {
  any span: Span {
    span.start <= row < span.end and is_undivided(rows, span, leader_size)
  }
}

// The blank rows at each end of the tape count as leaders here, however few they are.
pub proof fn leader_is_in_no_message(
  rows: [u8],
  size: Int,
  leader: Span,
  leader_size: Int,
  row: Int,
) {
  require is_blank(rows, leader.start, leader.end), is_blank(rows, size, rows.size)
  require leader.start == 0 or leader.end == size or leader.end - leader.start >= leader_size
  require leader.start <= row < leader.end, leader_size >= 1
  claim not is_in_a_message(rows, row, leader_size)
}

// These are the messages of the rows before `end`. All other rows are blank, and there's a leader
// between each two.
pub spec fn divides(rows: [u8], end: Int, messages: [Span], leader_size: Int) -> Bool {
  last = messages.last() else return is_blank(rows, 0, end)
  earlier = messages[..messages.size - 1]
  divides(rows, last.start, earlier, leader_size)
    and has_leader_before(last.start, earlier, leader_size)
    and is_undivided(rows, last, leader_size)
    and is_blank(rows, last.end, end)
}

pub spec fn has_leader_before(start: Int, earlier: [Span], leader_size: Int) -> Bool {
  earlier.size == 0 or start - earlier[earlier.size - 1].end >= leader_size
}

pub proof fn each_punched_row_is_in_one_message(
  rows: [u8],
  end: Int,
  messages: [Span],
  leader_size: Int,
  row: Int,
) {
  require divides(rows, end, messages, leader_size)

  spec count = messages.count(message => message.start <= row < message.end)
  claim if 0 <= row < min(end, rows.size) and rows[row] != blank_row { count == 1 }
  claim count <= Int(row < end)

  if messages.last() is some(last) {
    each_punched_row_is_in_one_message(
      rows,
      last.start,
      messages[..messages.size - 1],
      leader_size,
      row,
    )
  }
}

// One after another, the messages' transcripts are that of the whole tape.
pub proof fn no_text_is_lost(
  table: CodeTable,
  rows: [u8],
  end: Int,
  messages: [Span],
  leader_size: Int,
) {
  require divides(rows, end, messages, leader_size)
  claim messages.flat_map(message => decoded(table, rows, message.start, message.end, "\n"))
    == decoded(table, rows, 0, end, "\n")

  if messages.last() is some(last) {
    no_text_is_lost(table, rows, last.start, messages[..messages.size - 1], leader_size)
    texts_join(table, rows, last.start, last.end)
    blanks_print_nothing(table, rows, last.end, end)
  }
}

proof fn texts_join(table: CodeTable, rows: [u8], middle: Int, end: Int) {
  require 0 <= middle <= end <= rows.size
  claim decoded(table, rows, 0, end, "\n")
    == decoded(table, rows, 0, middle, "\n") + decoded(table, rows, middle, end, "\n")

  if middle < end { texts_join(table, rows, middle, end - 1) }
}

proof fn blanks_print_nothing(table: CodeTable, rows: [u8], start: Int, end: Int) {
  require is_blank(rows, start, end)
  claim decoded(table, rows, 0, end, "\n") == decoded(table, rows, 0, start, "\n")

  if start < end { blanks_print_nothing(table, rows, start, end - 1) }
}
