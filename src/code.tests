import ./fixtures { ita2_text, table_of }

test "the sample table is ITA2" {
  ita2 = table_of(:ita2)
  expect ita2.letters_shift == 31 and ita2.figures_shift == 27 and ita2.erase is none

  column = List.filled_by(32, row => u8(row))
  expect column.map(row => copy ita2.glyph(row, :letters).text).join("")
    == "E\nA SIUDRJNFCKTZLWHYPQOBGMXV"
  expect column.map(row => copy ita2.glyph(row, :figures).text).join("")
    == "3\n- '87<WRU>4<BELL>,%:(5+)2£6019?@./="
}

test "each glyph has its kind" {
  ita2 = table_of(:ita2)
  expect ita2.glyph(1, :letters).kind == :letter and ita2.glyph(1, :figures).kind == :digit
  expect ita2.glyph(each(3, 9, 20), :figures).kind == :mark
  expect ita2.glyph(each(2, 4, 8), :figures).kind == :space
  expect ita2.glyph(each(0, 27, 31), :letters).kind == :silent
  expect table_of(:blank_shifts).glyph(27, :letters) == Glyph { text: "Ø", kind: :letter }
}

test "only three names are spaces, and each prints as it's written" {
  name = each("<SPACE>", "<LF>", "<CR>")
  expect parse_changed("E 3", name).glyph(1, each(Shift.all)) == Glyph { text: name, kind: :space }
  expect parse_changed("E 3", each("<cr>", "<CRLF>", "<<CR>>", "<BELL>")).glyph(1, :figures).kind
    == :mark
}

test "a byte with more than five holes is unreadable" (row: u8, shift: Shift) {
  expect (table_of(:ita2).glyph(row, shift).text == "�") == (row > 31)
}

test "the controls can be on other rows" {
  other = table_of(:blank_shifts)
  expect other.letters_shift == 17 and other.figures_shift == 0 and other.erase == 31
}

test "a table that was saved on Windows is the same table" {
  expect parse("\u{feff}" + ita2_text().replace("\n", "\r\n")).glyphs == table_of(:ita2).glyphs
}

fn parse_changed(before: Str, after: Str) -> CodeTable { parse(ita2_text().replace(before, after)) }

test "a mistake is refused, with its line" {
  expect parse_changed("00001 E", "0001 E") fails :line(4, :holes)
  expect parse_changed("00001 E", "00002 E") fails :line(4, :holes)
  expect parse_changed("00001 E", "111111111 E") fails :line(4, :holes)
  expect parse_changed("E 3", "") fails :line(4, :columns)
  expect parse_changed("E 3", "E 3 4") fails :line(4, :columns)
  expect parse_changed("E 3", "E three") fails :line(4, :meaning)
  expect parse_changed("E 3", "E LTRS") fails :line(4, :meaning)
  expect parse_changed("E 3", "E \u{1b}") fails :line(4, :meaning)
  expect parse_changed("00001 E", "00010 E") fails :line(5, :repeated_row)
  expect parse_changed("FIGS", "LTRS") fails :line(34, :repeated_control)
  expect parse_changed("BLANK", "P 0") fails :line(3, :blank)
  expect parse_changed("E 3", "BLANK") fails :line(4, :blank)
}

test "an incomplete table is refused" {
  expect parse("") fails :missing_row(0)
  expect parse_changed("11110 V =", "") fails :missing_row(30)
  expect parse_changed("FIGS", "ERASE") fails :missing_shift
  expect parse_changed("LTRS", "ERASE") fails :missing_shift
}

test "any text in place of a meaning is read or refused" (meaning: Text) {
  _ = parse_changed("E 3", meaning) catch _ { return }
}
