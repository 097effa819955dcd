// The plain decoder that the claims compare with. It reads a row at a time, and is never run.
import ./code { CodeTable, blank_row }

pub spec fn is_shift(table: CodeTable, row: u8) -> Bool {
  row == table.letters_shift or row == table.figures_shift
}

// Is the machine in figures once it has read the first `count` rows? It starts in letters.
pub spec fn is_in_figures(table: CodeTable, rows: [u8], count: Int) -> Bool {
  if count <= 0 or count > rows.size { return false }
  row = rows[count - 1]
  if is_shift(table, row) {
    row == table.figures_shift
  } else {
    is_in_figures(table, rows, count - 1)
  }
}

pub spec fn is_blank(rows: [u8], start: Int, end: Int) -> Bool {
  0 <= start <= end <= rows.size and every at in start..end { rows[at] == blank_row }
}

// Only the first row of a run of blank ones can change the shift.
pub proof fn blanks_keep_the_shift(table: CodeTable, rows: [u8], start: Int, end: Int) {
  require start < end, is_blank(rows, start, end)
  claim is_in_figures(table, rows, end) == is_in_figures(table, rows, start + 1)
}

pub spec fn has_no_shift(table: CodeTable, rows: [u8], start: Int, end: Int) -> Bool {
  0 <= start <= end <= rows.size and every at in start..end { not is_shift(table, rows[at]) }
}

pub proof fn only_shifts_change_the_shift(table: CodeTable, rows: [u8], start: Int, end: Int) {
  require has_no_shift(table, rows, start, end)
  claim is_in_figures(table, rows, end) == is_in_figures(table, rows, start)
}

// What a row prints in a shift. A line's end is printed as `line_end`.
pub spec fn glyph_text(table: CodeTable, row: u8, in_figures: Bool, line_end: [u8]) -> [u8] {
  text = table.glyph(row, if in_figures { :figures } else { :letters }).text.bytes
  if text == "\n" { line_end } else { text }
}

// What the rows from `start` up to `end` print, as the machine reads the tape from its first row.
pub spec fn decoded(table: CodeTable, rows: [u8], start: Int, end: Int, line_end: [u8]) -> [u8] {
  decreases max(end, 0)

  if not (0 <= start < end <= rows.size) { return [] }
  decoded(table, rows, start, end - 1, line_end)
    + glyph_text(table, rows[end - 1], is_in_figures(table, rows, end), line_end)
}

// What they'd print in figures before `shift_at`, and in letters from there on.
pub spec fn read_as(
  table: CodeTable,
  rows: [u8],
  start: Int,
  shift_at: Int,
  end: Int,
  line_end: [u8],
) -> [u8] {
  decreases max(end, 0)

  if not (0 <= start < end <= rows.size) { return [] }
  read_as(table, rows, start, shift_at, end - 1, line_end)
    + glyph_text(table, rows[end - 1], end <= shift_at, line_end)
}

// The tape with a letters shift put in before `row`.
pub spec fn spliced(table: CodeTable, rows: [u8], row: Int) -> [u8] {
  if 0 <= row <= rows.size { rows[..row] + [table.letters_shift] + rows[row..] } else { rows }
}

// Before the shift, a run of figures reads as it stands.
pub proof fn reads_as_it_stands(
  table: CodeTable,
  rows: [u8],
  start: Int,
  shift_at: Int,
  end: Int,
  line_end: [u8],
) {
  require is_in_figures(table, rows, start), has_no_shift(table, rows, start, end), end <= shift_at
  claim read_as(table, rows, start, shift_at, end, line_end)
    == decoded(table, rows, start, end, line_end)

  if start < end {
    reads_as_it_stands(table, rows, start, shift_at, end - 1, line_end)
  }
}

// Splicing in a shift changes nothing before it.
pub proof fn earlier_rows_are_kept(
  table: CodeTable,
  rows: [u8],
  start: Int,
  row: Int,
  end: Int,
  line_end: [u8],
) {
  require 0 <= end <= row <= rows.size

  spec with_shift = spliced(table, rows, row)
  claim is_in_figures(table, with_shift, end) == is_in_figures(table, rows, end)
  claim decoded(table, with_shift, start, end, line_end)
    == decoded(table, rows, start, end, line_end)

  if end > 0 {
    earlier_rows_are_kept(table, rows, start, row, end - 1, line_end)
  }
}

// If a shift is spliced into a run of figures, the rest of the run reads in letters.
pub proof fn reads_as_spliced(
  table: CodeTable,
  rows: [u8],
  start: Int,
  row: Int,
  end: Int,
  line_end: [u8],
) {
  require is_in_figures(table, rows, start),
    has_no_shift(table, rows, start, end),
    start <= row <= end

  spec with_shift = spliced(table, rows, row)
  claim not is_in_figures(table, with_shift, end + 1)
  claim read_as(table, rows, start, row, end, line_end)
    == decoded(table, with_shift, start, end + 1, line_end)

  if row < end {
    reads_as_spliced(table, rows, start, row, end - 1, line_end)
  } else {
    reads_as_it_stands(table, rows, start, row, row, line_end)
  }
}
