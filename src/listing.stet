// The list of rows that --rows asks for, in which a volunteer can find the row to correct.
import ./code { CodeTable }
import ./page { Page }
import ./tape { Tape }

// Both rows are counted from 1, and both are included.
pub data RowRange { first: Size, last: Size } where 1 <= first <= last

RowRange is Shown {
  fn text(self) -> Text { "{@first}-{@last}" }
}

pub RowRange is FromText {
  misfit = "must be A-B, where 1 <= A <= B"

  fn read(text: Str) -> RowRange? {
    (from, some(to)) = text.cut('-') else return none
    (first, last) = (try from.parse_size_clamped(), try to.parse_size_clamped())

    // Only their digits can tell apart two numbers that are too large for any tape.
    if first == 0 or from.pad_start(to.size, '0') > to.pad_start(from.size, '0') { return none }
    RowRange { first, last }
  }
}

// Adds the list to `out`, and offers that to `print` after each line.
pub fn write<E>(
  range: RowRange,
  tape: Tape,
  table: CodeTable,
  edit out: Page,
  print: fn([u8]) -> Bool fails E,
) {
  out.add("-- Rows:\n")
  start = min(range.first - 1, tape.size)
  var shift = table.shift_after(tape.rows[..start], :letters)
  for at in start..min(range.last, tape.size) {
    row = tape.rows[at]
    shift = table.shift_after([row], shift)
    out.add_number(at + 1)
    out.add(" {code.holes(row)} {table.meaning(row, shift)}\n")
    out.offer(print)
  }

  out.add("\n")
}
