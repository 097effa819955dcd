// The score and the search as README.md words them, in any code. They work on what the rows print,
// and share nothing with the program but the table's glyphs.
import unicode
import ./code { CodeTable, Shift }

// The rows' text in one shift, with a space for each kind of space and `*` for any other name.
pub fn text_in(rows: [u8], shift: Shift, table: CodeTable) -> Text {
  rows
    .map(row => {
      glyph = table.glyph(row, shift)
      if glyph.kind is :space or glyph.text[..] is "<SPACE>" | "<LF>" | "<CR>" {
        " "
      } else if glyph.text.starts_with("<") {
        "*"
      } else {
        glyph.text
      }
    })
    .join("")
}

fn is_digit(char: Char) -> Bool { unicode.category(char).label == "Nd" }

fn is_number(text: Str) -> Bool {
  signs: List<Text> = ["", "(", "£", "$", "+", "-"]
  signs
    .flat_map(first => (signs + ["."]).map(second => "{first}{second}"))
    .any(
      opening => text.strip_prefix(opening) is some(rest)
        and rest.split_in(ascii_set(".,:/-"))
          .all(digits => digits.size > 0 and digits.chars.all(char => is_digit(char)))
    )
}

pub fn is_plausible(group: Str) -> Bool {
  var body: Text = group
  for _ in 0..2 {
    if body.char_list().last() is some(last) and not is_digit(last) { _ = body.pop() }
  }

  body == "" or is_number(body)
}

// Each word is a list of capitals, since one letter's capital may be two, as SS is of ß. An
// accent that can't be joined to its letter stays in the word, so no tape spells that word.
fn words_in(text: Str) -> List<List<Text>> {
  shown = text.char_list()
    .filter(char => not unicode.is_default_ignorable(char) or char is '\u{200b}' | '\u{feff}')
  unicode.nfc(shown.map(char => "{char}").join(""))
    .char_list()
    .split_where(char => unicode.category(char).label[0] is not 'L' | 'M')
    .map(word => word.map(char => unicode.upper(unicode.lower("{char}"))))
    .filter(word => not word.is_empty())
}

pub type PlainScorer { table: CodeTable, words: List<List<Text>> }

pub fn PlainScorer.new(word_list: Str, table: CodeTable) -> PlainScorer {
  PlainScorer { table, words: words_in(word_list) }
}

pub fn PlainScorer.in_figures(self, rows: [u8]) -> Int {
  -2 * text_in(rows, :figures, @table).words().list().count(group => not is_plausible(group))
}

pub fn PlainScorer.in_letters(self, rows: [u8]) -> Int {
  words_in(text_in(rows, :letters, @table))
    .sum(word => if @words.has(word) { word.size } else { -2 })
}

pub fn PlainScorer.passage(self, rows: [u8], shift_at: Size) -> Int {
  @in_figures(rows[..shift_at]) + @in_letters(rows[shift_at..])
}

// Tries every row, and scores the whole passage for each.
pub fn PlainScorer.best_shift(self, rows: [u8], opens_message: Bool) -> Size? {
  texts = rows.map(row => text_in([row], :figures, @table))
  first_allowed = if opens_message { 0 } else { after_opening_punctuation(rows, texts) }
  allowed = List
    .filled_by(rows.size, at => at)
    .filter(at => at >= first_allowed and rows[at] <= 31 and is_allowed(texts, at))
  Size(try allowed.min_by(at => (-@passage(rows, at), at)))
}

// `texts` has what each row prints in figures.
fn after_opening_punctuation(rows: [u8], texts: [Text]) -> Int {
  printed = List.filled_by(rows.size, at => at).filter(at => texts[at] != "")
  groups = printed.split_where(at => texts[at] == " ")
  first = groups.first_where(group => not group.is_empty()) else return 0
  is_punctuation = first.all(at => not texts[at].chars.any(char => is_digit(char)))
    and (first.size <= 2 or first.all(at => rows[at] == rows[first[0]]))
  if is_punctuation { first[first.size - 1] + 1 } else { 0 }
}

fn is_allowed(texts: [Text], at: Int) -> Bool {
  if texts[at].is_blank() { return false }

  (before, after) = (texts[..at].join(""), texts[at..].join(""))
  kept = before.split(' ').last() else panic("a split has a part")
  group = "{kept}{after.cut(' ').0}"
  (kept == "" or (is_plausible(kept) and not is_plausible(group)))
    and "{kept}{after}".words().any(later => not is_plausible(later))
}
