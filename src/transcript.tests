import ./code
import ./fixtures { Dialect, Piece, messages_of, punch, rows_of, table_of }
import ./plain

fn transcript_of(rows: [u8], table: CodeTable) -> Text {
  var out = Page(), batch = Batch()
  for message in messages_of(rows, table) {
    Printer(table).transcribe(Tape(rows), message, edit batch, edit out)
  }

  out.text().utf8() else panic("a transcript is UTF-8")
}

fn transcript(rows: [u8], dialect: Dialect = :ita2) -> Text {
  transcript_of(rows, table_of(dialect))
}

test "tapes that were decoded by hand" {
  expect transcript([]) == ""
  expect transcript([0, 20, 6, 4, 27, 20, 16, 31, 28, 8, 2, 0]) == "HI £5M\n"
  expect transcript([27, 1, 200, 1, 11]) == "3�3<BELL>"
  expect transcript(punch("12 ^MEN")) == "12 .3,"
}

test "a punched-out row shifts only if the table says so" {
  expect transcript([27, 1, 31, 31, 1], :ita2) == "3E"
  expect transcript([27, 1, 31, 31, 1], :with_erase) == "33"
}

test "the transcript is the plain decoder's" (dialect: Dialect, pieces: List<Piece>) {
  rows = rows_of(pieces, table_of(dialect))
  expect transcript(rows, dialect) == plain.decode(rows, table_of(dialect))
}

test "any span can be read with a shift at any row" (
  dialect: Dialect,
  pieces: List<Piece>,
  a: u16,
  b: u16,
  c: u16,
) {
  table = table_of(dialect)
  rows = rows_of(pieces, table)
  start = Int(a) % (rows.size + 1)
  end = start + Int(b) % (rows.size - start + 1)
  shift_at = start + Int(c) % (end - start + 1)
  var out = Page(), expected = ""
  Printer(table).read_passage(Tape(rows), Span { start, end }, shift_at, edit out)
  for at in start..end {
    expected.add(table.glyph(rows[at], if at < shift_at { :figures } else { :letters }).text)
  }

  expect out.text().utf8() == expected
}

test "every byte, in each shift, at the edges of a block" {
  dialect = each(Dialect.all)
  table = table_of(dialect)
  var rows = List.filled(130, u8(1))
  rows[0] = each(table.letters_shift, table.figures_shift)
  for byte in 0..256 {
    for at in [1, 31, 32, 63, 64, 129] { rows[at] = u8(byte) }
    expect transcript(rows, dialect) == plain.decode(rows, table)
  }
}

test "a glyph can be of any length" {
  name = "<{"X".repeat(each(1, 13, 14, 15, 30, 200))}>"
  table = code.parse(fixtures.ita2_text().replace("<BELL>", name))
  rows = punch(each("[J", "A [J 1", "[JJ1J", "[" + "J".repeat(130)).replace("J", "^J"))
  expect transcript_of(rows, table) == plain.decode(rows, table)
}

test "a glyph of two bytes can follow anything, wherever its block or batch ends" {
  rows = punch("E".repeat(each(0, 2048 - 64) + each(58..66)) + each("£", "££", "1\r£ £", "[_£A£1"))
  expect transcript(rows) == plain.decode(rows, table_of(:ita2))
}
