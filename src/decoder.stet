// The plain decoder that the claims compare with. It reads a row at a time, and is never run.
import ./code { CodeTable, Shift, blank_row }

pub spec fn is_shift(table: CodeTable, row: u8) -> Bool {
  row == table.letters_shift or row == table.figures_shift
}

// Is the machine in figures once it has read the first `count` rows? It starts in letters.
pub spec fn is_in_figures(table: CodeTable, rows: [u8], count: Int) -> Bool {
  if count <= 0 or count > rows.size { return false }
  row = rows[count - 1]
  if is_shift(table, row) {
    row == table.figures_shift
  } else {
    is_in_figures(table, rows, count - 1)
  }
}

pub spec fn is_blank(rows: [u8], start: Int, end: Int) -> Bool {
  0 <= start <= end <= rows.size and every at in start..end { rows[at] == blank_row }
}

// Only the first row of a run of blank ones can change the shift.
pub proof fn blanks_keep_the_shift(table: CodeTable, rows: [u8], start: Int, end: Int) {
  require start < end, is_blank(rows, start, end)
  claim is_in_figures(table, rows, end) == is_in_figures(table, rows, start + 1)
}

pub spec fn has_no_shift(table: CodeTable, rows: [u8], start: Int, end: Int) -> Bool {
  0 <= start <= end <= rows.size and every at in start..end { not is_shift(table, rows[at]) }
}

pub proof fn only_shifts_change_the_shift(table: CodeTable, rows: [u8], start: Int, end: Int) {
  require has_no_shift(table, rows, start, end)
  claim is_in_figures(table, rows, end) == is_in_figures(table, rows, start)
}

// What a row prints in a shift. A line's end is printed as `line_end`.
pub spec fn glyph_text(table: CodeTable, row: u8, in_figures: Bool, line_end: [u8]) -> [u8] {
  text = table.glyph(row, if in_figures { :figures } else { :letters }).text.bytes
  if text == "\n" { line_end } else { text }
}

// What the rows from `start` up to `end` print, as the machine reads the tape from its first row.
pub spec fn decoded(table: CodeTable, rows: [u8], start: Int, end: Int, line_end: [u8]) -> [u8] {
  decreases max(end, 0)

  if not (0 <= start < end <= rows.size) { return [] }
  decoded(table, rows, start, end - 1, line_end)
    + glyph_text(table, rows[end - 1], is_in_figures(table, rows, end), line_end)
}

// What they'd print in figures before `shift_at`, and in letters from there on.
pub spec fn read_as(
  table: CodeTable,
  rows: [u8],
  start: Int,
  shift_at: Int,
  end: Int,
  line_end: [u8],
) -> [u8] {
  decreases max(end, 0)

  if not (0 <= start < end <= rows.size) { return [] }
  read_as(table, rows, start, shift_at, end - 1, line_end)
    + glyph_text(table, rows[end - 1], end <= shift_at, line_end)
}
