// The score as README.md words it, worked out on text and sharing nothing with the scorer. It's for
// the sample ITA2 table, whose letters column has only letters and spaces.
import ./fixtures { table_of }
import ./code { Shift }

// The rows' text in one shift, with a space for each kind of space and `*` for a named glyph.
pub fn text_in(rows: [u8], shift: Shift) -> Text {
  rows
    .map(row => {
      glyph = table_of(:ita2).glyph(row, shift)
      if glyph.kind is :space {
        " "
      } else if glyph.text.starts_with("<") {
        "*"
      } else {
        glyph.text
      }
    })
    .join("")
}

fn is_number(text: Str) -> Bool {
  ["", "(", "£", "$", "+", "-"].any(
    opener => text.strip_prefix(opener) is some(rest)
      and rest.split_in(ascii_set(".,:/-"))
        .all(digits => digits.size > 0 and digits.chars.all(char => char.is_digit()))
  )
}

pub fn is_plausible(group: Str) -> Bool {
  var body: Text = group
  for _ in 0..2 {
    if body.char_list().last() is some(last) and not last.is_digit() { _ = body.pop() }
  }

  body == "" or is_number(body)
}

pub fn in_figures(rows: [u8]) -> Int {
  -2 * text_in(rows, :figures).words().list().count(group => not is_plausible(group))
}

pub fn in_letters(rows: [u8], list: Str) -> Int {
  text_in(rows, :letters)
    .replace("�", " ")
    .words()
    .list()
    .sum(word => if list.words().has(word) { word.size } else { -2 })
}

pub fn passage(rows: [u8], shift_at: Size, list: Str) -> Int {
  in_figures(rows[..shift_at]) + in_letters(rows[shift_at..], list)
}
