import ./fixtures {
  Phrase, any_table, word_list_for, passage_of, punch, scorer_of, table_of, word_list,
}
import ./plain_score { PlainScorer, text_in }

const ita2 = table_of(:ita2)
const scorer = scorer_of(word_list + " M", ita2)

// Returns the passage as the best shift would leave it, with `^` at the shift.
fn mended(typed: Str, opens_message: Bool = false) -> Text? {
  rows = punch(typed).filter(row => row != 27)
  at = try best_shift(rows, opens_message, scorer)?.at
  "{text_in(rows[..at], :figures, ita2)}^{text_in(rows[at..], :letters, ita2)}"
}

test "the shift goes back where it was lost" {
  typed = each(
    "1200 ^THE COACH",
    "1200^COACH",
    "1200 ^TO THE COACH",  // TO reads as 59, which is plausible.
    "1200 ^A COACH",
    "1200 ^SMITH THE COACH",    // A name that isn't listed.
    "1200 ^LONDON COACH",       // Not LOND and ON.
    "1200 ^THERE",              // Not 5 and HERE.
    "1943 ^THE COACH",          // Not 1 and ORE.
    "59 1200 1300 ^THE COACH",  // Not TO QWPP QEPP.
    ". ^THE COACH",             // Not M, though that's listed.
    "1200= ^THE COACH",         // The shift was misread as =.
    "^THE COACH",
  )
  expect mended(typed) == typed
}

test "the shift may take in the punctuation that opens a message" {
  typed = each("^A COACH", "^M THE COACH", ", ^THE COACH")
  expect mended(typed, opens_message: true) == typed
}

test "plausible figures are left alone, even if they spell words" {
  expect mended(each("59", "59 59 59", "943.", "-", "£12/6 (59)", "")) is none
}

test "garbled figures have a best shift, even if they spell little" {
  typed = each("12 ^SMITH", "^THE SMITH SMITH", "1==^A")
  expect mended(typed) == typed
}

fn plain_candidate(rows: [u8], opens_message: Bool, plain: PlainScorer) -> Candidate? {
  at = try plain.best_shift(rows, opens_message)
  Candidate { at, score: plain.passage(rows, at), letters_score: plain.in_letters(rows[at..]) }
}

test "agrees with trying every row" (phrases: List<Phrase>, opens_message: Bool) {
  rows = passage_of(phrases)
  expect best_shift(rows, opens_message, scorer)
    == plain_candidate(rows, opens_message, PlainScorer(word_list + " M", ita2))
}

test "so it does in an odd code" (phrases: List<Phrase>, opens_message: Bool) {
  (table, rows) = (any_table(), passage_of(phrases))
  words = word_list_for(table)
  expect best_shift(rows, opens_message, scorer_of(words, table))
    == plain_candidate(rows, opens_message, PlainScorer(words, table))
}
