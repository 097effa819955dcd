// The report on a tape. Each message has a heading, its literal transcript and then its proposals.
import ./code { CodeTable }
import ./messages { LeaderSize }
import ./page { Page }
import ./proposals { Proposal }
import ./score { Scorer }
import ./tape { Span, Tape }
import ./transcript { Printer }

// With no scorer, nothing is proposed.
pub type Reporter { printer: Printer, scorer: Scorer?, leader_size: LeaderSize }

pub fn Reporter.new(table: CodeTable, take scorer: Scorer?, leader_size: LeaderSize) -> Reporter {
  Reporter { printer: Printer(table), scorer, leader_size }
}

// Passes the report to `add`, a message at a time.
pub fn Reporter.write<E>(self, name: Str, tape: Tape, add: fn([u8]) fails E) {
  found = messages.split(tape, @leader_size)
  if found.is_empty() { add("== {name}, no messages\n\n") }

  var out = Page()
  for index, message in found {
    out.clear()
    out.add("== {name}, message {index + 1}, rows {message.start + 1}-{message.end}")
    erased = tape.count(message, block => block.erased)
    if erased > 0 { out.add(", {erased} punched out") }
    out.add("\n")

    @printer.transcribe(tape, message, tape.shift_at(message.start), edit out)
    if not out.text().ends_with("\n") { out.add("\n") }
    out.add("\n")

    if @scorer is some(scorer) {
      for proposal in proposals.in_message(tape, message, scorer) {
        @add_proposal(proposal, tape, message, edit out)
      }
    }

    add(out.text())
  }
}

fn Reporter.add_proposal(self, proposal: Proposal, tape: Tape, message: Span, edit out: Page) {
  Span { start, end } = proposal.passage
  out.add("-- Proposal: insert LTRS before row {proposal.row + 1}\n")
  out.add("   Rows {start + 1}-{end} score {proposal.literal_score} as they are, ")
  out.add("and {proposal.proposed_score} with the shift.\n")
  if proposal.misread_row(tape, message, @printer.table) is some(row) {
    out.add("   Row {row + 1} ({code.holes(tape.rows[row])}) may be that shift, misread.\n")
  }

  var literal = Page(), proposed = Page()
  @printer.transcribe(tape, proposal.passage, :figures, edit literal)
  @printer.transcribe(tape, Span { start, end: proposal.row }, :figures, edit proposed)
  @printer.transcribe(tape, Span { start: proposal.row, end }, :letters, edit proposed)

  add_reading("   literal:  ", literal.text(), edit out)
  add_reading("   proposed: ", proposed.text(), edit out)
  out.add("\n")
}

// Adds the text after its label, with any later lines indented to match.
fn add_reading(label: Str, text: [u8], edit out: Page) {
  out.add(label)
  out.add(text.trim().replace("\n", "\n" + " ".repeat(label.size)))
  out.add("\n")
}
