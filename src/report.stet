// The report on a tape. Each message has a heading, its literal transcript and then its proposals.
import ./code { CodeTable }
import ./messages { LeaderSize, Splitter }
import ./page { Page }
import ./proposals { Proposal, Proposer }
import ./score { Scorer }
import ./tape { Span, Tape, rows_equal_to }
import ./transcript { Printer }

pub type Reporter { printer: Printer, proposer: Proposer?, splitter: Splitter }

// With no scorer, nothing is proposed.
pub fn Reporter.new(table: CodeTable, take scorer: Scorer?, leader_size: LeaderSize) -> Reporter {
  proposer: Proposer? = match take scorer {
    some(given) => Proposer(given, table)
    none => none
  }

  Reporter { printer: Printer(table), proposer, splitter: Splitter(table, leader_size) }
}

// Passes the report to `add`, a message at a time. Returns whether any row is unreadable.
pub fn Reporter.write<E>(self, name: Str, tape: Tape, add: fn([u8]) fails E) -> Bool {
  var out = Page(), position = @splitter.start(tape), count = 0
  while @splitter.advance(tape, edit position) {
    message = position.message
    count += 1
    out.clear()
    out.add("== {name}, message {count}, rows {message.span.start + 1}-{message.span.end}")
    erased = @count_erased(tape, message.span)
    if erased > 0 { out.add(", {erased} punched out") }
    out.add("\n")

    @printer.transcribe(tape, message, edit out)
    if not out.text().ends_with("\n") { out.add("\n") }
    out.add("\n")

    if @proposer is some(proposer) {
      for proposal in proposer.in_message(tape, message) {
        @add_proposal(proposal, tape, message.span, edit out)
      }
    }

    add(out.text())
  }

  if count == 0 { add("== {name}, no messages\n\n") }
  position.has_unreadable
}

simd fn Reporter.count_erased(self, tape: Tape, message: Span) -> Int {
  erase = @printer.table.erase else return 0
  tape.count(message, block => rows_equal_to(block, erase))
}

fn Reporter.add_proposal(self, proposal: Proposal, tape: Tape, message: Span, edit out: Page) {
  Span { start, end } = proposal.passage
  out.add("-- Proposal: insert LTRS before row {proposal.row + 1}\n")
  out.add("   Rows {start + 1}-{end} score {proposal.literal_score} as they are, ")
  out.add("and {proposal.proposed_score} with the shift.\n")
  if proposal.misread_row(tape, message, @printer.table) is some(row) {
    out.add("   Row {row + 1} ({code.holes(tape.rows[row])}) may be that shift, misread.\n")
  }

  var literal = Page(), proposed = Page()
  @printer.read_passage(tape, proposal.passage, end, edit literal)
  @printer.read_passage(tape, proposal.passage, proposal.row, edit proposed)

  add_reading("   literal:  ", literal.text(), edit out)
  add_reading("   proposed: ", proposed.text(), edit out)
  out.add("\n")
}

// Adds the text after its label, with any later lines indented to match.
fn add_reading(label: Str, text: [u8], edit out: Page) {
  out.add(label)
  out.add(text.trim().replace("\n", "\n" + " ".repeat(label.size)))
  out.add("\n")
}
