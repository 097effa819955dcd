// The report on a tape. Each message has a heading, its literal transcript and then its proposals.
import ./code { CodeTable }
import ./messages { LeaderSize }
import ./proposals { Proposal }
import ./score { Scorer }
import ./tape { Span, Tape }
import ./transcript { Printer }

// With no scorer, nothing is proposed.
pub type Reporter { printer: Printer, scorer: Scorer?, leader_size: LeaderSize }

pub fn Reporter.new(table: CodeTable, take scorer: Scorer?, leader_size: LeaderSize) -> Reporter {
  Reporter { printer: Printer(table), scorer, leader_size }
}

// Passes the report to `add`, a message at a time.
pub fn Reporter.write<E>(self, name: Str, tape: Tape, add: fn([u8]) fails E) {
  found = messages.split(tape, @leader_size)
  if found.is_empty() { add("== {name}, no messages\n\n") }

  var out = List<u8>()
  for index, message in found {
    out.clear()
    out.extend("== {name}, message {index + 1}, rows {message.start + 1}-{message.end}")
    erased = tape.count(message, block => block.erased)
    if erased > 0 { out.extend(", {erased} punched out") }
    out.push('\n')

    @printer.transcribe(tape, message, edit out)
    if not out.ends_with("\n") { out.push('\n') }
    out.push('\n')

    if @scorer is some(scorer) {
      for proposal in proposals.in_message(tape, message, scorer) {
        @add_proposal(proposal, tape, message, edit out)
      }
    }

    add(out)
  }
}

fn Reporter.add_proposal(self, proposal: Proposal, tape: Tape, message: Span, edit out: List<u8>) {
  Span { start, end } = proposal.passage
  out.extend("-- Proposal: insert LTRS before row {proposal.row + 1}\n")
  out.extend("   Rows {start + 1}-{end} score {proposal.literal_score} as they are, ")
  out.extend("and {proposal.proposed_score} with the shift.\n")
  if proposal.misread_row(tape, message, @printer.table) is some(row) {
    out.extend("   Row {row + 1} ({code.holes(tape.rows[row])}) may be that shift, misread.\n")
  }

  var literal = List<u8>(), proposed = List<u8>()
  @printer.transcribe(tape, proposal.passage, edit literal)
  @printer.transcribe(tape, Span { start, end: proposal.row }, edit proposed)
  for row in tape.rows[proposal.row..end] {
    proposed.extend(@printer.table.glyph(row, :letters).text)
  }

  add_reading("   literal:  ", literal, edit out)
  add_reading("   proposed: ", proposed, edit out)
  out.push('\n')
}

// Adds the text after its label, with any later lines indented to match.
fn add_reading(label: Str, text: [u8], edit out: List<u8>) {
  out.extend(label)
  out.extend(text.trim().replace("\n", "\n" + " ".repeat(label.size)))
  out.push('\n')
}
