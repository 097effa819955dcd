import ./fixtures { Phrase, passage_of, punch, table_of, word_list }
import ./plain_score { is_plausible, text_in }

const scorer = Scorer(word_list + " M", table_of(:ita2))

// Returns the passage as the best shift would leave it, with `^` at the shift.
fn mended(typed: Str) -> Text? {
  rows = punch(typed).filter(row => row != 27)
  at = try best_shift(rows, scorer)
  "{text_in(rows[..at], :figures)}^{text_in(rows[at..], :letters)}"
}

test "the shift goes back where it was lost" {
  typed = each(
    "1200 ^THE COACH",
    "1200^COACH",
    "1200 ^TO THE COACH",  // TO reads as 59, which is plausible.
    "1200 ^A COACH",
    "1200 ^SMITH THE COACH",    // A name that isn't listed.
    "1200 ^LONDON COACH",       // Not LOND and ON.
    "1200 ^THERE",              // Not 5 and HERE.
    "1943 ^THE COACH",          // Not 1 and ORE.
    "59 1200 1300 ^THE COACH",  // Not TO QWPP QEPP.
    ". ^THE COACH",             // Not M, though that's listed.
    "1200= ^THE COACH",         // The shift was misread as =.
    "^THE COACH",
  )
  expect mended(typed) == typed
}

test "plausible figures are left alone, even if they spell words" {
  expect mended(each("59", "59 59 59", "943.", "-", "£12/6 (59)", "")) is none
}

test "garbled figures are left alone if they spell too little" {
  expect mended(each("1+2=3", "12 ^SMITH", "1==-", "^THE SMITH SMITH")) is none
}

// Tries every row, and scores the whole passage for each.
fn plain_best_shift(rows: [u8], list: Str) -> Size? {
  allowed = List.filled_by(rows.size, at => at).filter(at => is_allowed(rows, at))
  best = try allowed.min_by(at => (-plain_score.passage(rows, at, list), at))
  if plain_score.in_letters(rows[best..], list) >= 2 { Size(best) } else { none }
}

fn is_allowed(rows: [u8], at: Int) -> Bool {
  before = text_in(rows[..at], :figures)
  after = text_in(rows[at..], :figures)
  kept = before.split(' ').last() else panic("a split has a part")
  group = "{kept}{after.cut(' ').0}"
  is_opening_punctuation =
    before.is_blank() and is_plausible(group) and not group.chars.any(char => char.is_digit())

  rows[at] <= 31
    and not text_in(rows[at..at + 1], :figures).is_blank()
    and "{kept}{after}".words().any(later => not is_plausible(later))
    and (kept == "" or (is_plausible(kept) and not is_plausible(group)))
    and not is_opening_punctuation
}

test "agrees with trying every row" (phrases: List<Phrase>) {
  rows = passage_of(phrases)
  expect best_shift(rows, scorer) == plain_best_shift(rows, word_list + " M")
}
