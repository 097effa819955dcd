import sim
import ./fixtures { Phrase, on_a_tape, passage_of, punch, scorer_of, table_of, word_list }
import ./search

const long_words = "INTERNATIONAL UNDERSTANDING STANDING TELEGRAPHIST"
const scorer = scorer_of("{word_list} {long_words} M", table_of(:ita2))
const quick = QuickSearch(table_of(:ita2), scorer)

fn quick_outcome(rows: [u8], opens_message: Bool = false) -> Outcome {
  (tape, span) = on_a_tape(rows)
  quick.best_shift(tape, span, opens_message, scorer)
}

fn outcome_by_rows(rows: [u8], opens_message: Bool) -> Outcome {
  (tape, span) = on_a_tape(rows)
  :found(search.best_shift(tape, span, opens_message, scorer) else return :nothing)
}

fn passage(typed: Str) -> List<u8> { punch(typed).filter(row => row != 27 and row != 31) }

test "ordinary passages get the answer of the search by rows, wherever the blocks fall" {
  typed = each(
    "1200 THE COACH",
    "1200COACH",
    "1943 THE COACH",
    ". THE COACH",
    "... THE COACH",
    "... 59",
    "--- ---",
    "..- THE COACH",
    "1200= THE COACH",
    "12 SMITH",
    "59 59",
    "-£59 (£599) .35 THE COACH",
    "5-£59",
    "-£THE COACH",
    "12UNDERSTANDING",
    "1 INTERNATIONAL TELEGRAPHIST 59 59",
    "THE SMITH SMITH",
    "",
  )
  opens_message = each(false, true)
  for padding in 0..70 {
    rows = passage("{" ".repeat(padding)}{typed}")
    expect quick_outcome(rows, opens_message) == outcome_by_rows(rows, opens_message)
  }
}

test "so does any run of words and figures" (size: u8, opens_message: Bool) {
  pieces = "{word_list} {long_words} SMITH 12 £3.50 -£59 (.35 . ) - ... -----".words().list()
  rows = List
    .filled_by(Int(size) % 40, _ => {
      passage(sim.one_of(pieces))
        + passage(sim.one_of(["", "", "1", "THE"]))
        + passage(sim.one_of([" ", "\r\n"]))
    })
    .flatten()
  expect quick_outcome(rows, opens_message) == outcome_by_rows(rows, opens_message)
}

test "any other passage gets that answer or none" (phrases: List<Phrase>, opens_message: Bool) {
  rows = passage_of(phrases)
  outcome = quick_outcome(rows, opens_message)
  expect outcome is :not_ordinary or outcome == outcome_by_rows(rows, opens_message)
}

test "a silent row, an unreadable one or a group that fills a block isn't ordinary" {
  expect quick_outcome(each(passage("1 T_HE"), passage("1 THE") + [36], passage("Q".repeat(63))))
    is :not_ordinary
  expect quick_outcome(passage("Q".repeat(62))) is :nothing
}
