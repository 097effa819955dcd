import sim
import ./fixtures {
  Dialect, Piece, any_corrections, any_prose, any_table, word_list_for, punch, rows_of, scorer_of,
  table_of, word_list,
}
import ./plain_report
import ./plain_score { PlainScorer }

const demo: [u8] = embed "../samples/demo.tape"
const demo_words: [u8] = embed "../samples/words.txt"

fn expect_plain_report(
  rows: [u8],
  table: CodeTable,
  words: Str,
  leader_size: LeaderSize = 10,
  corrections: Corrections = Corrections(),
) {
  var out = Page(), tape = CorrectedTape(Tape(rows))
  reporter = Reporter(table, scorer_of(words, table), leader_size)
  reporter.correct(edit tape, corrections)
  is_damaged = reporter.write("a", tape, edit out, _ => false).has_unreadable
  expect is_damaged == rows.any(row => row > 31)
  expect out.text().utf8()
    == plain_report.report(rows, table, PlainScorer(words, table), leader_size, corrections)
}

test "the demo's report is the plain one, wherever the blocks fall" {
  for padding in 0..70 by 3 {
    expect_plain_report(punch("E".repeat(padding)) + demo, table_of(:ita2), demo_words.utf8_lossy())
  }
}

test "so is that of damaged prose" (dialect: Dialect, size: u8) {
  table = table_of(dialect)
  expect_plain_report(any_prose(size, table), table, word_list, sim.one_of([1, 2, 10]))
}

test "so is that of any rows" (dialect: Dialect, pieces: List<Piece>, shorter_gap: u8) {
  table = table_of(dialect)
  expect_plain_report(rows_of(pieces, table), table, word_list, Int(shorter_gap) + 1)
}

test "so is that of prose in an odd code" (size: u8) {
  table = any_table()
  expect_plain_report(any_prose(size, table), table, word_list_for(table))
}

test "so is that of any rows with corrections" (dialect: Dialect, pieces: List<Piece>) {
  (table, leader_size) = (table_of(dialect), sim.one_of([1, 2, 10, 100]))
  rows = rows_of(pieces, table)
  expect_plain_report(rows, table, "", leader_size, any_corrections(rows, table, leader_size))
}

test "a message of listed words that lost its opening shift is recovered whole" (
  dialect: Dialect,
  size: u8,
) {
  letters = "ABCDEFGHIJKLMNOPQRSTUVWXY".char_list()  // Two of the dialects have no Z.
  words = List.filled_by(1 + Int(size) % 4, _ => {
    List.filled_by(1 + Sim.below(3), _ => "{sim.one_of(letters)}").join("")
  })

  (table, text) = (table_of(dialect), "{words.join(" ")} COACH")
  earlier = [table.figures_shift, 1] + List.filled(10 + Sim.below(64), u8(0))
  silent = table.erase else 0  // A blank row may be a shift.
  before_word = sim.one_of([[], punch("\r\n"), punch(" ") + [silent]])
  var out = Page()
  _ = Reporter(table, scorer_of(text, table), 10)
    .write("a", CorrectedTape(Tape(earlier + before_word + punch(text))), edit out, _ => false)
  expect out.text().contains("before row {earlier.size + before_word.size + 1}\n")
  expect out.text().contains("proposed: {text}\n")
}

test "a report that's printed in parts is the same report" (size: u8, part_size: u8) {
  table = table_of(:ita2)
  rows = any_prose(size, table)
  var page = Page(), printed = List<u8>()
  _ = Reporter(table, scorer_of(word_list, table), 1)
    .write("a", CorrectedTape(Tape(rows)), edit page, part => {
      if part.size >= part_size { printed.extend(part) }
      part.size >= part_size
    })

  printed.extend(page.text())
  expect printed.utf8() == plain_report.report(rows, table, PlainScorer(word_list, table), 1)
}
