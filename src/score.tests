import ./fixtures {
  Phrase, any_table, word_list_for, passage_of, punch, scorer_of, table_of, word_list,
}
import ./plain_score { PlainScorer }

const scorer = scorer_of(word_list, table_of(:ita2))

test "scores that were worked out by hand" {
  rows = punch("12 ^THE TRAIN")[1..]
  expect scorer.passage(rows, rows.size) == -2  // 12 5£3 54-8,
  expect scorer.passage(rows, 0) == 6           // QW THE TRAIN
  expect scorer.passage(rows, 3) == 8           // 12 THE TRAIN
  expect scorer.passage(rows, 4) == 7           // 12 5HE TRAIN
  expect scorer.passage([], 0) == 0
}

test "agrees with the plain score" (phrases: List<Phrase>, position: u16) {
  rows = passage_of(phrases)
  shift_at = Int(position) % (rows.size + 1)
  expect scorer.passage(rows, shift_at)
    == PlainScorer(word_list, table_of(:ita2)).passage(rows, shift_at)
}

test "so it does in an odd code" (phrases: List<Phrase>, position: u16) {
  (table, rows) = (any_table(), passage_of(phrases))
  words = word_list_for(table)
  shift_at = Int(position) % (rows.size + 1)
  expect scorer_of(words, table).passage(rows, shift_at)
    == PlainScorer(words, table).passage(rows, shift_at)
}

test "any text can be a word list, and lists just its words" (
  parts: List<Text>,
  phrases: List<Phrase>,
) {
  table = any_table()
  rows = passage_of(phrases)
  spelled = rows.map(row => table.glyph(row, :letters).text.lower_ascii()).join("")
  words = parts.join(spelled)
  expect scorer_of(words, table).in_letters(rows) == PlainScorer(words, table).in_letters(rows)
}
