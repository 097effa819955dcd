import ./fixtures {
  Phrase, any_table, on_a_tape, passage_of, punch, scorer_of, table_of, word_list, word_list_for,
}
import ./plain_score { PlainScorer, text_in }

const ita2 = table_of(:ita2)
const scorer = scorer_of(word_list + " M", ita2)

fn finding_in(rows: [u8], opens_message: Bool, with_scorer: Scorer = scorer) -> Finding? {
  (tape, passage) = on_a_tape(rows)
  best_shift(tape, passage, opens_message, with_scorer)
}

// Returns the passage as the best shift would leave it, with `^` at the shift.
fn with_best_shift(typed: Str, opens_message: Bool = false) -> Text? {
  rows = punch(typed).filter(row => row != 27)
  at = (try finding_in(rows, opens_message)).place - 1
  "{text_in(rows[..at], :figures, ita2)}^{text_in(rows[at..], :letters, ita2)}"
}

test "the shift goes back where it was lost" {
  typed = each(
    "1200 ^THE COACH",
    "1200^COACH",
    "1200 ^TO THE COACH",  // TO reads as 59, which is plausible.
    "1200 ^A COACH",
    "1200 ^SMITH THE COACH",    // A name that isn't listed.
    "1200 ^LONDON COACH",       // Not LOND and ON.
    "1200 ^THERE",              // Not 5 and HERE.
    "1943 ^THE COACH",          // Not 1 and ORE.
    "59 1200 1300 ^THE COACH",  // Not TO QWPP QEPP.
    ". ^THE COACH",             // Not M, though that's listed.
    "1200= ^THE COACH",         // The shift was misread as =.
    "^THE COACH",
  )
  expect with_best_shift(typed) == typed
}

test "the shift may take in the punctuation that opens a message" {
  typed = each("^A COACH", "^M THE COACH", ", ^THE COACH")
  expect with_best_shift(typed, opens_message: true) == typed
}

test "plausible figures are left alone, even if they spell words" {
  expect with_best_shift(each("59", "59 59 59", "943.", "-", "£12/6 (59)", "")) is none
}

test "garbled figures have a best shift, even if they spell little" {
  typed = each("12 ^SMITH", "^THE SMITH SMITH", "1==^A")
  expect with_best_shift(typed) == typed
}

fn plain_finding(rows: [u8], opens_message: Bool, plain: PlainScorer) -> Finding? {
  at = try plain.best_shift(rows, opens_message)
  Finding {
    place: 1 + at,
    literal_score: plain.in_figures(rows),
    proposed_score: plain.passage(rows, at),
    letters_score: plain.in_letters(rows[at..]),
  }
}

test "agrees with trying every row" (phrases: List<Phrase>, opens_message: Bool) {
  rows = passage_of(phrases)
  expect finding_in(rows, opens_message)
    == plain_finding(rows, opens_message, PlainScorer(word_list + " M", ita2))
}

test "so it does in an odd code" (phrases: List<Phrase>, opens_message: Bool) {
  (table, rows) = (any_table(), passage_of(phrases))
  words = word_list_for(table)
  expect finding_in(rows, opens_message, scorer_of(words, table))
    == plain_finding(rows, opens_message, PlainScorer(words, table))
}
