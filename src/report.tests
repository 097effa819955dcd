import sim
import ./corrections { Correction }
import ./fixtures {
  Dialect, Piece, any_corrections, any_prose, any_table, any_table_text, word_list_for, punch,
  rows_of, scorer_of, table_of, word_list,
}
import ./plain_report
import ./plain_score { PlainScorer }

const demo: [u8] = embed "../samples/demo.tape"
const demo_words: [u8] = embed "../samples/words.txt"

fn expect_plain_report(
  rows: [u8],
  table: CodeTable,
  words: Str,
  leader_size: LeaderSize = 10,
  corrections: Corrections = Corrections(),
  min_score: MinScore = 2,
) {
  var out = Page(), tape = CorrectedTape(Tape(rows))
  reporter = Reporter(table, scorer_of(words, table), leader_size, min_score)
  reporter.correct(edit tape, corrections)
  is_damaged = reporter.write("a", tape, edit out, _ => false).has_unreadable
  expect is_damaged == rows.any(row => row > 31)
  expect out.text().utf8() == plain_report.report(
    rows,
    table,
    PlainScorer(words, table),
    leader_size,
    corrections,
    min_score,
  )
}

test "the demo's report is the plain one, wherever the blocks fall" {
  for padding in 0..70 by 3 {
    expect_plain_report(punch("E".repeat(padding)) + demo, table_of(:ita2), demo_words.utf8_lossy())
  }
}

test "so is that of damaged prose" (dialect: Dialect, size: u8) {
  table = table_of(dialect)
  expect_plain_report(any_prose(size, table), table, word_list, sim.one_of([1, 2, 10]))
}

test "so is that of any rows" (dialect: Dialect, pieces: List<Piece>, shorter_gap: u8) {
  table = table_of(dialect)
  expect_plain_report(rows_of(pieces, table), table, word_list, Int(shorter_gap) + 1)
}

test "so is that of prose in an odd code" (size: u8) {
  table = any_table()
  expect_plain_report(any_prose(size, table), table, word_list_for(table))
}

test "so is that of any rows with corrections" (dialect: Dialect, pieces: List<Piece>) {
  (table, leader_size) = (table_of(dialect), sim.one_of([1, 2, 10, 100]))
  rows = rows_of(pieces, table)
  expect_plain_report(
    rows,
    table,
    word_list,
    leader_size,
    any_corrections(rows, table, leader_size),
  )
}

test "so is that of corrected prose in an odd code" (size: u8) {
  (table, leader_size) = (any_table(), sim.one_of([1, 2, 10]))
  rows = any_prose(size, table)
  corrections = any_corrections(rows, table, leader_size)
  expect_plain_report(rows, table, word_list_for(table), leader_size, corrections)
}

// Most passages' letters score close to 0.
fn any_min_score() -> MinScore {
  MinScore(sim.one_of([-99, 99, Sim.below(5) - 3, Sim.below(20) - 8]))
}

test "so it is, whatever the letters have to score" (size: u8) {
  table = sim.one_of([table_of(:ita2), any_table()])
  rows = any_prose(size, table)
  corrections = any_corrections(rows, table, 10)
  expect_plain_report(rows, table, word_list_for(table), 10, corrections, any_min_score())
}

// The report has a part for each message's heading and readings, and one for each proposal.
fn report_parts(
  rows: [u8],
  table: CodeTable,
  words: Str,
  corrections: Corrections,
  min_score: MinScore,
) -> List<Text> {
  var out = Page(), tape = CorrectedTape(Tape(rows))
  reporter = Reporter(table, scorer_of(words, table), 10, min_score)
  reporter.correct(edit tape, corrections)
  _ = reporter.write("a", tape, edit out, _ => false)
  marked = out.text().utf8_lossy().replace("-- Proposal", "== a, Proposal")
  marked.split_text("== a, ").map(part => "{part}")
}

test "raising the limit only takes proposals away" (size: u8) {
  table = sim.one_of([table_of(:ita2), any_table()])
  rows = any_prose(size, table)
  corrections = any_corrections(rows, table, 10)
  (first, second) = (any_min_score(), any_min_score())
  lenient = report_parts(rows, table, word_list_for(table), corrections, min(first, second))
  strict = report_parts(rows, table, word_list_for(table), corrections, max(first, second))
  expect strict == lenient.filter(part => not part.starts_with("Proposal") or strict.has(part))
}

// The same table, with some of its meanings written another way. Each column is chosen by itself.
fn respelled(table_text: Str) -> Text {
  lines = table_text.lines().map(line => {
    var fields = line.words().map(field => "{field}")
    if fields[..] is [_, "SPACE" | "LF" | "CR"] { fields.push(copy fields[1]) }
    fields.map(field => sim.one_of([copy field, other_spelling(field)])).join(" ")
  })

  lines.join("\n")
}

fn other_spelling(field: Str) -> Text {
  if field is "SPACE" | "LF" | "CR" { return "<{field}>" }
  digits =
    sim.one_of(["٠١٢٣٤٥٦٧٨٩", "०१२३४५६७८९", "０１２３４５６７８９", "𝟘𝟙𝟚𝟛𝟜𝟝𝟞𝟟𝟠𝟡"]).char_list()
  if field.size == 1 and field.to_int() is some(value) { "{digits[value]}" } else { field }
}

// Each proposal's row, its scores and any row that may be misread, without its readings.
fn findings(parts: [Text]) -> List<Text> {
  parts
    .filter(part => part.starts_with("Proposal"))
    .map(part => "{part.cut_text("   literal:").0.cut_text("   current:").0}")
}

test "how the table writes its spaces and digits never changes what's proposed" (size: u8) {
  text = sim.one_of([fixtures.ita2_text(), any_table_text()])
  (table, other) = (code.parse(text), code.parse(respelled(text)))
  (rows, words) = (any_prose(size, table), word_list_for(table))
  (corrections, min_score) = (any_corrections(rows, table, 10), any_min_score())
  expect findings(report_parts(rows, other, words, corrections, min_score))
    == findings(report_parts(rows, table, words, corrections, min_score))
}

const ita2 = table_of(:ita2)
const ita2_scorer = scorer_of(word_list, ita2)

fn corrected_report(rows: [u8], corrections: Corrections, min_score: MinScore = 2) -> Text {
  var out = Page(), tape = CorrectedTape(Tape(rows))
  reporter = Reporter(ita2, ita2_scorer, 10, min_score)
  reporter.correct(edit tape, corrections)
  _ = reporter.write("a", tape, edit out, _ => false)
  out.text().utf8_lossy()
}

fn with_lines(text: Str, lines: Str) -> Text {
  corrected_report(punch(text), corrections.parse("tape a\n{lines}", ita2)["a".bytes])
}

test "a passage gets no proposal if a line names the best row, whatever the line does" {
  line = each("keep row 4", "replace row 4 with 10000", "insert 00100 before row 4")
  expect with_lines("1 ^THE COACH", "keep row 3").contains("before row 4\n")
  expect not with_lines("1 ^THE COACH", line).contains("Proposal")
}

test "a row that a line names isn't pointed out as misread" {
  expect with_lines("1200= ^COACH", "keep row 7").contains("Row 6 (11110) may be")
  report = with_lines("1200= ^COACH", each("keep row 6", "replace row 6 with 11101"))
  expect report.contains("before row 8\n") and not report.contains("misread")
}

test "a message whose text is unchanged is searched as corrected, but labeled as literal" {
  expect with_lines("1 2 ^COACH", "insert FIGS before row 4") == """
    == a, message 1, rows 1-10
    1 2 :9-:£

    -- Proposal: insert LTRS before row 6
       Rows 4-10 score -2 as they are, and 5 with the shift.
       literal:  2 :9-:£
       proposed: 2 COACH


    """
}

test "a corrected reading may be empty, or differ only in its last line end" {
  literal = "== a, message 1, rows 1-1\nE\n\n"
  expect with_lines("E", "delete row 1") == "{literal}-- Corrected:\n\n"
  expect with_lines("E", "replace row 1 with 00001 00010") == "{literal}-- Corrected:\nE\n\n"
}

test "once a proposal is added to any corrections, its passage reads as proposed" (size: u8) {
  rows = any_prose(size, ita2)
  drawn = any_corrections(rows, ita2, 10)
  min_score = each(2, -99)
  for index, section in corrected_report(rows, drawn, min_score).split_text("== a, ") {
    for proposal in section.split_text("-- Proposal: insert LTRS before row ")[1..] {
      row = proposal.cut('\n').0.to_int() else panic("a proposal names a row")
      proposed = proposal.split_text("proposed: ")[1].replace(next_line, "\n").trim()
      expect not drawn.has(row - 1)

      var more = copy drawn
      more[row - 1] = Correction { line: 0, change: :insert([ita2.letters_shift]) }
      after = corrected_report(rows, more).split_text("== a, ")[index].split_text("-- Proposal")[0]
      expect after.split_text("-- Corrected:\n").last()?.contains(proposed) == true
    }
  }
}

test "a message of listed words that lost its opening shift is recovered whole" (
  dialect: Dialect,
  size: u8,
) {
  letters = "ABCDEFGHIJKLMNOPQRSTUVWXY".char_list()  // Two of the dialects have no Z.
  words = List.filled_by(1 + Int(size) % 4, _ => {
    List.filled_by(1 + Sim.below(3), _ => "{sim.one_of(letters)}").join("")
  })

  (table, text) = (table_of(dialect), "{words.join(" ")} COACH")
  earlier = [table.figures_shift, 1] + List.filled(10 + Sim.below(64), u8(0))
  silent = table.erase else 0  // A blank row may be a shift.
  before_word = sim.one_of([[], punch("\r\n"), punch(" ") + [silent]])
  var out = Page()
  _ = Reporter(table, scorer_of(text, table), 10)
    .write("a", CorrectedTape(Tape(earlier + before_word + punch(text))), edit out, _ => false)
  expect out.text().contains("before row {earlier.size + before_word.size + 1}\n")
  expect out.text().contains("proposed: {text}\n")
}

test "a report that's printed in parts is the same report" (size: u8, part_size: u8) {
  table = table_of(:ita2)
  rows = any_prose(size, table)
  var page = Page(), printed = List<u8>()
  _ = Reporter(table, scorer_of(word_list, table), 1)
    .write("a", CorrectedTape(Tape(rows)), edit page, part => {
      if part.size >= part_size { printed.extend(part) }
      part.size >= part_size
    })

  printed.extend(page.text())
  expect printed.utf8() == plain_report.report(rows, table, PlainScorer(word_list, table), 1)
}
