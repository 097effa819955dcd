import sim
import ./corrections { Correction }
import ./fixtures {
  Dialect, Piece, any_corrections, any_prose, any_table, any_table_text, corrections_of, punch,
  rows_of, scorer_of, table_of, word_list, word_list_for,
}
import ./plain_report
import ./plain_score { PlainScorer }

const demo: [u8] = embed "../samples/demo.tape"
const demo_words: [u8] = embed "../samples/words.txt"
const ita2 = table_of(:ita2)

// All that a report depends on. The tape is named `a`.
data Case {
  rows: List<u8>,
  table: CodeTable = ita2,
  words: Text = word_list,
  leader_size: LeaderSize = 10,
  corrections: Corrections = Corrections(),
  min_score: MinScore = 2,
}

// The report is printed whenever it has grown by `part_size` bytes.
fn Case.report(self, part_size: Size = 1 << 40) -> Text {
  var tape = CorrectedTape(Tape(@rows)), page = Page(), printed = List<u8>()
  reporter = Reporter(@table, scorer_of(@words, @table), @leader_size, @min_score)
  reporter.correct(edit tape, @corrections)
  summary = reporter.write("a", tape, edit page, part => {
    if part.size >= part_size { printed.extend(part) }
    part.size >= part_size
  })

  expect summary.has_unreadable == @rows.any(row => row > 31)
  printed.extend(page.text())
  printed.into_text() else panic("a report is UTF-8")
}

fn Case.plain_report(self) -> Text {
  scorer = PlainScorer(@words, @table)
  plain_report.report(@rows, @table, scorer, @leader_size, @corrections, @min_score)
}

fn expect_plain_report(case: Case) { expect case.report() == case.plain_report() }

// Corrected prose in this code, with words that it can spell.
fn any_corrected_prose(size: Int, table: CodeTable, leader_size: LeaderSize = 10) -> Case {
  rows = any_prose(size, table)
  corrections = any_corrections(rows, table, leader_size)
  Case { rows, table, words: word_list_for(table), leader_size, corrections }
}

test "the demo's report is the plain one, wherever the blocks fall" {
  for padding in 0..70 by 3 {
    rows = punch("E".repeat(padding)) + demo
    expect_plain_report(Case { rows, words: demo_words.utf8_lossy() })
  }
}

test "so is that of damaged prose" (dialect: Dialect, size: u8) {
  (table, leader_size) = (table_of(dialect), sim.one_of([1, 2, 10]))
  expect_plain_report(Case { rows: any_prose(size, table), table, leader_size })
}

test "so is that of any rows" (dialect: Dialect, pieces: List<Piece>, shorter_gap: u8) {
  (table, leader_size) = (table_of(dialect), Int(shorter_gap) + 1)
  expect_plain_report(Case { rows: rows_of(pieces, table), table, leader_size })
}

test "so is that of prose in an odd code" (size: u8) {
  table = any_table()
  expect_plain_report(Case { rows: any_prose(size, table), table, words: word_list_for(table) })
}

test "so is that of any rows with corrections" (dialect: Dialect, pieces: List<Piece>) {
  (table, leader_size) = (table_of(dialect), sim.one_of([1, 2, 10, 100]))
  rows = rows_of(pieces, table)
  corrections = any_corrections(rows, table, leader_size)
  expect_plain_report(Case { rows, table, leader_size, corrections })
}

test "so is that of corrected prose in an odd code" (size: u8) {
  expect_plain_report(any_corrected_prose(size, any_table(), sim.one_of([1, 2, 10])))
}

// Most passages' letters score close to 0.
fn any_min_score() -> MinScore {
  MinScore(sim.one_of([-99, 99, Sim.below(5) - 3, Sim.below(20) - 8]))
}

test "so it is, whatever the letters have to score" (size: u8) {
  case = any_corrected_prose(size, sim.one_of([ita2, any_table()]))
  expect_plain_report(Case { ..case, min_score: any_min_score() })
}

// A report has a part for each message's heading and readings, and one for each proposal.
fn parts_of(report: Str) -> List<Text> {
  marked = report.replace("-- Proposal", "== a, Proposal")
  marked.split_text("== a, ").map(part => "{part}")
}

test "raising the limit only takes proposals away" (size: u8) {
  case = any_corrected_prose(size, sim.one_of([ita2, any_table()]))
  (first, second) = (any_min_score(), any_min_score())
  lenient = parts_of(Case { ..case, min_score: min(first, second) }.report())
  strict = parts_of(Case { ..case, min_score: max(first, second) }.report())
  expect strict == lenient.filter(part => not part.starts_with("Proposal") or strict.has(part))
}

// The same table, with some of its meanings written another way. Each column is chosen by itself.
fn respelled(table_text: Str) -> Text {
  lines = table_text.lines().map(line => {
    var fields = line.words().map(field => "{field}")
    if fields[..] is [_, "SPACE" | "LF" | "CR"] { fields.push(copy fields[1]) }
    fields.map(field => sim.one_of([copy field, other_spelling(field)])).join(" ")
  })

  lines.join("\n")
}

fn other_spelling(field: Str) -> Text {
  if field is "SPACE" | "LF" | "CR" { return "<{field}>" }
  digits =
    sim.one_of(["٠١٢٣٤٥٦٧٨٩", "०१२३४५६७८९", "０１２３４５６７８９", "𝟘𝟙𝟚𝟛𝟜𝟝𝟞𝟟𝟠𝟡"]).char_list()
  if field.size == 1 and field.to_int() is some(value) { "{digits[value]}" } else { field }
}

// Each proposal's row, its scores and any row that may be misread, without its readings.
fn findings(report: Str) -> List<Text> {
  parts_of(report)
    .filter(part => part.starts_with("Proposal"))
    .map(part => "{part.cut_text("   literal:").0.cut_text("   current:").0}")
}

test "how the table writes its spaces and digits never changes what's proposed" (size: u8) {
  text = sim.one_of([fixtures.ita2_text(), any_table_text()])
  case = Case { ..any_corrected_prose(size, code.parse(text)), min_score: any_min_score() }
  other = Case { ..case, table: code.parse(respelled(text)) }
  expect findings(other.report()) == findings(case.report())
}

fn corrected_report(text: Str, lines: Str) -> Text {
  Case { rows: punch(text), corrections: corrections_of(lines) }.report()
}

test "a passage gets no proposal if a line names the best row, whatever the line does" {
  line = each("keep row 4", "replace row 4 with 10000", "insert 00100 before row 4")
  expect corrected_report("1 ^THE COACH", "keep row 3").contains("before row 4\n")
  expect not corrected_report("1 ^THE COACH", line).contains("Proposal")
}

test "a row that a line names isn't pointed out as misread" {
  expect corrected_report("1200= ^COACH", "keep row 7").contains("Row 6 (11110) may be")
  report = corrected_report("1200= ^COACH", each("keep row 6", "replace row 6 with 11101"))
  expect report.contains("before row 8\n") and not report.contains("misread")
}

test "a message whose text is unchanged is searched as corrected, but labeled as literal" {
  expect corrected_report("1 2 ^COACH", "insert FIGS before row 4") == """
    == a, message 1, rows 1-10
    1 2 :9-:£

    -- Proposal: insert LTRS before row 6
       Rows 4-10 score -2 as they are, and 5 with the shift.
       literal:  2 :9-:£
       proposed: 2 COACH


    """
}

test "a corrected reading may be empty, or differ only in its last line end" {
  literal = "== a, message 1, rows 1-1\nE\n\n"
  expect corrected_report("E", "delete row 1") == "{literal}-- Corrected:\n\n"
  expect corrected_report("E", "replace row 1 with 00001 00010") == "{literal}-- Corrected:\nE\n\n"
}

test "once a proposal is added to any corrections, its passage reads as proposed" (size: u8) {
  rows = any_prose(size, ita2)
  drawn = any_corrections(rows, ita2, 10)
  report = Case { rows, corrections: drawn, min_score: each(2, -99) }.report()
  for index, section in report.split_text("== a, ") {
    for proposal in section.split_text("-- Proposal: insert LTRS before row ")[1..] {
      row = proposal.cut('\n').0.to_int() else panic("a proposal names a row")
      proposed = proposal.split_text("proposed: ")[1].replace(next_line, "\n").trim()
      expect not drawn.has(row - 1)

      var more = copy drawn
      more[row - 1] = Correction { line: 0, change: :insert([ita2.letters_shift]) }
      accepted = Case { rows, corrections: more }.report()
      after = accepted.split_text("== a, ")[index].split_text("-- Proposal")[0]
      expect after.split_text("-- Corrected:\n").last()?.contains(proposed) == true
    }
  }
}

test "a message of listed words that lost its opening shift is recovered whole" (
  dialect: Dialect,
  size: u8,
) {
  letters = "ABCDEFGHIJKLMNOPQRSTUVWXY".char_list()  // Two of the dialects have no Z.
  words = List.filled_by(1 + Int(size) % 4, _ => {
    List.filled_by(1 + Sim.below(3), _ => "{sim.one_of(letters)}").join("")
  })

  (table, text) = (table_of(dialect), "{words.join(" ")} COACH")
  earlier = [table.figures_shift, 1] + List.filled(10 + Sim.below(64), u8(0))
  silent = table.erase else 0  // A blank row may be a shift.
  before_word = sim.one_of([[], punch("\r\n"), punch(" ") + [silent]])
  report = Case { rows: earlier + before_word + punch(text), table, words: text }.report()
  expect report.contains("before row {earlier.size + before_word.size + 1}\n")
  expect report.contains("proposed: {text}\n")
}

test "a report that's printed in parts is the same report" (size: u8, part_size: u8) {
  case = Case { rows: any_prose(size, ita2), leader_size: 1 }
  expect case.report(part_size) == case.plain_report()
}
