import sim
import ./fixtures { Dialect, Piece, any_table_text, rows_of, table_text }
import ./plain

test "a range is two row numbers in order" {
  expect RowRange.read("1-1") == RowRange { first: 1, last: 1 }
  expect RowRange.read("009-10") == RowRange { first: 9, last: 10 }
  expect RowRange.read(each("", "5", "5-", "-5", "0-5", "10-9", "+1-5", "1-2-3", "1 - 2")) is none
}

test "a range may go past the end of any tape" {
  huge = "9".repeat(30)
  expect RowRange.read("2-{huge}")?.first == 2
  expect RowRange.read("{huge}-1{huge}") is not none
  expect RowRange.read("1{huge}-{huge}") is none
}

// Copies a row's holes and its meaning from the text of the table.
fn from_table(row: u8, is_in_figures: Bool, table: Str) -> Text {
  holes = u64(row).to_radix(2, 5)
  for line in table.lines() {
    fields = line.words().list()
    if fields[0] == holes {
      return "{holes} {fields[if is_in_figures { fields.size - 1 } else { 1 }]}"
    }
  }

  "{holes} �"
}

test "each row that the tape has is listed as the table writes it" (
  dialect: Dialect,
  pieces: List<Piece>,
  skipped: u8,
  more: u8,
) {
  text = sim.one_of([table_text(dialect), any_table_text()])
  table = code.parse(text)
  rows = rows_of(pieces, table)
  range = RowRange { first: Int(skipped) + 1, last: Int(skipped) + 1 + Int(more) }
  var out = Page(), expected = "-- Rows:\n"
  for at, shift in plain.shifts(rows, table) {
    if range.first <= at + 1 <= range.last {
      expected.add("{at + 1} {from_table(rows[at], shift is :figures, text)}\n")
    }
  }

  write(range, Tape(rows), table, edit out, _ => false)
  expect out.text().utf8() == "{expected}\n"
}
