// The volunteers' code table, which says what each row of holes means in each shift.
import unicode

pub const blank_row: u8 = 0
pub const max_row: u8 = 31  // All five holes. A larger byte isn't a row of this tape.

pub type Shift = letters | figures

// Shifts, blanks and punched-out rows are silent. A line's end counts as a space, and so does
// a space or a line's end that's shown by its name.
pub type Kind = letter | digit | mark | space | silent

// What a row prints in one shift.
pub data Glyph { text: Text, kind: Kind }

pub type CodeTable {
  pub readonly letters_shift: u8,
  pub readonly figures_shift: u8,
  pub readonly erase: u8?,
  glyphs: List<Glyph>,  // The 32 rows in letters, then in figures, and then `unreadable`.
} where glyphs.size == 65 and letters_shift != figures_shift
  // Leaving out a leader loses no text, and splicing in a letters shift adds none.
  claim @glyphs[0] == silent and @glyphs[32] == silent
  claim @letters_shift <= max_row and @glyphs[@letters_shift] == silent

const silent = Glyph { text: "", kind: :silent }
const unreadable = Glyph { text: "�", kind: :mark }

pub fn CodeTable.glyph(self, row: u8, shift: Shift) -> read Glyph {
  @glyphs[if row > max_row { 64 } else if shift is :figures { 32 + Int(row) } else { Int(row) }]
}

// What the row means in a shift, as the table writes it.
pub fn CodeTable.meaning(self, row: u8, shift: Shift) -> Str {
  glyph = @glyph(row, shift)
  match (glyph.kind, glyph.text[..]) {
    _ if row == @letters_shift => "LTRS"
    _ if row == @figures_shift => "FIGS"
    _ if @erase == row => "ERASE"
    (:silent, _) => "BLANK"
    (:space, " ") => "SPACE"
    (:space, "\n") => "LF"
    (:space, "") => "CR"
    else => glyph.text
  }
}

pub spec fn CodeTable.shift_by_rows(self, rows: [u8], before: Shift) -> Shift {
  last = rows.last() else return before
  if last == @letters_shift { return :letters }
  if last == @figures_shift { :figures } else { @shift_by_rows(rows[..rows.size - 1], before) }
}

// The shift that these rows leave the machine in.
pub fn CodeTable.shift_after(self, rows: [u8], before: Shift) -> Shift {
  claim result == @shift_by_rows(rows, before)

  for at in reverse 0..rows.size {
    if rows[at] == @letters_shift { return :letters }
    if rows[at] == @figures_shift { return :figures }
  }

  before
}

pub table Mistake  | message: Str {
  holes            | "expected five holes, each a 0 or a 1"
  columns          | "expected one or two meanings after the holes"
  meaning          | "expected one character, a <NAME>, SPACE, CR or LF"
  repeated_row     | "these holes are listed twice"
  repeated_control | "LTRS, FIGS and ERASE can each have only one row"
  blank            | "00000 has to be BLANK or a shift, and no other row can be BLANK"
}

pub type BadTable = line(Int, Mistake) | missing_row(u8) | missing_shift

BadTable is Shown {
  fn text(self) -> Text {
    match self {
      :line(number, mistake) => "line {number}: {mistake.message}"
      :missing_row(row) => "there's no line for {holes(row)}"
      :missing_shift => "there has to be a row for LTRS and a row for FIGS"
    }
  }
}

// A row as the table writes it, such as 11011.
pub fn holes(row: u8) -> Text { u64(row).to_radix(2, 5) }

pub fn parse_holes(field: Str) -> u8? {
  claim if result is some(row) { row <= max_row }

  number = try field.parse_digits(2)
  if field.size == 5 { u8(number) } else { none }
}

type Control = letters_shift | figures_shift | erase
type Meaning = blank | control(Control) | prints(Glyph, Glyph)

pub fn parse(text: Str) -> CodeTable fails BadTable {
  var glyphs = List.filled(64, silent), listed = Set<u8>(), controls = Map<Control, u8>()
  for index, line in text.trim_prefix("\u{feff}").lines() {
    invariant glyphs.size == 64 and glyphs[0] == silent and glyphs[32] == silent
    invariant every row in 0..32 { listed.has(u8(row)) or glyphs[row] == silent }
    invariant if controls.get(:letters_shift) is some(row) {
      row <= max_row and listed.has(row) and glyphs[row] == silent
    }

    if line.is_blank() or line.trim_start().starts_with("#") { continue }
    (row, meaning) = parse_line(line) catch mistake { fail BadTable.line(index + 1, mistake) }
    if listed.has(row) { fail BadTable.line(index + 1, :repeated_row) }
    listed.add(row)

    match meaning {
      :blank => {}
      :control(control) => {
        if controls.has(control) { fail BadTable.line(index + 1, :repeated_control) }
        controls[control] = row
      }
      :prints(in_letters, in_figures) => {
        glyphs[row] = in_letters
        glyphs[32 + row] = in_figures
      }
    }
  }

  for row in blank_row..=max_row {
    if not listed.has(row) { fail BadTable.missing_row(row) }
  }

  glyphs.push(unreadable)
  letters_shift = controls.get(:letters_shift) else fail BadTable.missing_shift
  figures_shift = controls.get(:figures_shift) else fail BadTable.missing_shift
  CodeTable { letters_shift, figures_shift, erase: controls.get(:erase), glyphs }
}

fn parse_line(line: Str) -> (u8, Meaning) fails Mistake {
  claim if succeeds { result.0 <= max_row }
  claim if succeeds { result.0 != blank_row or result.1 is not :prints(_, _) }

  fields = line.words().list()
  [pattern, ..] = fields else fail :holes
  row = parse_holes(pattern) else fail :holes

  meaning: Meaning = match fields[1..] {
    ["BLANK"] => :blank
    ["LTRS"] => :control(:letters_shift)
    ["FIGS"] => :control(:figures_shift)
    ["ERASE"] => :control(:erase)
    [both] => :prints(parse_glyph(both), parse_glyph(both))
    [in_letters, in_figures] => :prints(parse_glyph(in_letters), parse_glyph(in_figures))
    else => fail :columns
  }

  // Leaders are made of blank rows, so text there would be lost between the messages.
  is_shift = meaning is :control(:letters_shift | :figures_shift)
  if not is_shift and (row == blank_row) != (meaning is :blank) { fail :blank }

  (row, meaning)
}

fn parse_glyph(field: Str) -> Glyph fails Mistake {
  match field {
    "SPACE" => return Glyph { text: " ", kind: :space }
    "LF" => return Glyph { text: "\n", kind: :space }
    "CR" => return Glyph { text: "", kind: :space }
    "<SPACE>" | "<LF>" | "<CR>" => return Glyph { text: field, kind: :space }
    else => {}
  }

  // A letter and an accent that's saved after it are one character.
  chars = if field.char_count() == 1 { field.char_list() } else { unicode.nfc(field).char_list() }
  if chars.any(char => char.is_unsafe_to_print()) { fail :meaning }
  kind: Kind = match chars {
    [char] if unicode.is_letter(char) => :letter
    [char] if unicode.is_digit(char) => :digit
    [_] => :mark
    ['<', _, .., '>'] => :mark
    else => fail :meaning
  }

  Glyph { text: field, kind }
}
