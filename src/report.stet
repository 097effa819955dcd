// The report on a tape. Each message has a heading, its literal transcript and then its proposals.
import ./code { CodeTable }
import ./messages { LeaderSize, Message, Splitter }
import ./page { Page }
import ./proposals { Proposal, Proposer }
import ./score { Scorer }
import ./tape { Span, Tape, rows_equal_to }
import ./transcript { Batch, Printer }

pub type Reporter {
  table: CodeTable,
  splitter: Splitter,
  printer: Printer,
  proposer: Proposer?,
  passage_printer: Printer,  // It indents a passage's later lines to match its label.
  holes: List<Text>,         // Each byte as the table would write it.
}
  claim @splitter.table == @table
  claim @printer.table == @table and @printer.line_end == "\n"
  claim @passage_printer.table == @table and @passage_printer.line_end == next_line
  claim if @proposer is some(proposer) { proposer.table == @table }

const literal_label = "   literal:  "
const proposed_label = "   proposed: "
const next_line = "\n             "

// With no scorer, nothing is proposed.
pub fn Reporter.new(table: CodeTable, take scorer: Scorer?, leader_size: LeaderSize) -> Reporter {
  proposer: Proposer? = match take scorer {
    some(given) => Proposer(given, table)
    none => none
  }

  Reporter {
    table,
    splitter: Splitter(table, leader_size),
    printer: Printer(table),
    proposer,
    passage_printer: Printer(table, next_line),
    holes: List.filled_by(256, byte => code.holes(u8(byte))),
  }
}

// Memory that's used again for each message.
type Scratch { batch: Batch = Batch(), passages: List<Span> = [] }

// Adds the report to `out`, and calls `after_message` as it goes, so that a long one can be printed
// a part at a time. Returns whether any row is unreadable.
pub fn Reporter.write<E>(
  self,
  name: Str,
  tape: Tape,
  edit out: Page,
  after_message: fn(edit Page) fails E,
) -> Bool {
  heading_start = "== {name}, message "
  var position = @splitter.start(tape), scratch = Scratch {}, count = 0
  while @splitter.advance(tape, edit position) {
    count += 1
    out.add(heading_start)
    out.add_number(count)
    @add_message(position.message, tape, edit scratch, edit out)
    after_message(edit out)
  }

  if count == 0 { out.add("== {name}, no messages\n\n") }
  position.has_unreadable
}

// Adds all that comes after the message's number.
simd fn Reporter.add_message(
  self,
  message: Message,
  tape: Tape,
  edit scratch: Scratch,
  edit out: Page,
) {
  proved require message.is_on(tape, @table)

  out.add(", rows ")
  add_span(message.span, edit out)
  if @table.erase is some(erase) {
    erased = count_rows(tape, message.span, erase)
    if erased > 0 { out.add(", {erased} punched out") }
  }

  out.add("\n")

  // The passages are found first, so that their words are fetched while the transcript is made.
  if @proposer is some(proposer) { proposer.find_passages(tape, message, edit scratch.passages) }
  @printer.transcribe(tape, message, edit scratch.batch, edit out)
  if not out.text().ends_with("\n") { out.add("\n") }
  out.add("\n")

  proposer = @proposer else return
  for passage in scratch.passages {
    if proposer.for_passage(tape, passage) is some(proposal) {
      @add_proposal(proposal, tape, message.span, edit out)
    }
  }
}

inline fn count_rows(tape: Tape, span: Span, row: u8) -> Int {
  tape.count(span, block => rows_equal_to(block, row))
}

inline fn add_span(span: Span, edit out: Page) {
  out.add_number(span.start + 1)
  out.add("-")
  out.add_number(span.end)
}

inline fn Reporter.add_proposal(
  self,
  proposal: Proposal,
  tape: Tape,
  message: Span,
  edit out: Page,
) {
  out.add("-- Proposal: insert LTRS before row ")
  out.add_number(proposal.row + 1)
  out.add("\n   Rows ")
  add_span(proposal.passage, edit out)
  out.add(" score ")
  out.add_number(proposal.literal_score)
  out.add(" as they are, and ")
  out.add_number(proposal.proposed_score)
  out.add(" with the shift.\n")
  if proposal.misread_row(tape, message, @table) is some(row) {
    out.add("   Row ")
    out.add_number(row + 1)
    out.add(" (")
    out.add(@holes[tape.rows[row]])
    out.add(") may be that shift, misread.\n")
  }

  out.add(literal_label)
  @add_reading(tape, proposal.passage, proposal.passage.end, edit out)
  out.add(proposed_label)
  @add_reading(tape, proposal.passage, proposal.row, edit out)
  out.add("\n")
}

inline fn Reporter.add_reading(self, tape: Tape, passage: Span, shift_at: Size, edit out: Page) {
  start = out.size
  @passage_printer.read_passage(tape, passage, shift_at, edit out)
  out.trim_from(start)
  out.add("\n")
}
