// The report on a tape. Each message has a heading, its literal transcript, any corrected reading
// and then its proposals.
import ./code { CodeTable }
import ./corrected_tape { CorrectedTape, are_in_messages }
import ./corrections { Corrections }
import ./decoder { decoded, read_as }
import ./division { divides, has_leader_before }
import ./messages { LeaderSize, Message, Splitter }
import ./page { Page }
import ./proposals { MinScore, Proposal, Proposer, default_min_score, has_true_scores, is_passage }
import ./reader { Reader }
import ./score { Scorer }
import ./tape { Span, Tape }
import ./transcript { Batch, Printer }
import ./wording { Section }

pub type Reporter {
  pub readonly table: CodeTable,
  splitter: Splitter,
  printer: Printer,
  proposer: Proposer?,
  min_score: MinScore,
  passage_printer: Printer,  // It indents a passage's later lines to match its label.
  holes: List<Text>,         // Each byte as the table would write it.
}
  claim @splitter.table == @table
  claim @printer.table == @table and @printer.line_end == "\n"
  claim @passage_printer.table == @table and @passage_printer.line_end == next_line
  claim if @proposer is some(proposer) { proposer.table == @table }
  claim @holes.size == 256 and every byte in 0..256 { @holes[byte] == code.holes(u8(byte)) }

const literal_label = "   literal:  "
const current_label = "   current:  "
const proposed_label = "   proposed: "
const next_line = "\n             "

// With no scorer, nothing is proposed.
pub fn Reporter.new(
  table: CodeTable,
  take scorer: Scorer?,
  leader_size: LeaderSize,
  min_score: MinScore = default_min_score,
) -> Reporter {
  claim result.table == table and result.splitter.leader_size == leader_size
  claim result.proposer?.scorer == old scorer and result.min_score == min_score

  proposer: Proposer? = match take scorer {
    some(given) => Proposer(given, table)
    none => none
  }

  Reporter {
    table,
    splitter: Splitter(table, leader_size),
    printer: Printer(table),
    proposer,
    min_score,
    passage_printer: Printer(table, next_line),
    holes: List.filled_by(256, byte => code.holes(u8(byte))),
  }
}

// No correction names a row that's outside the tape's messages.
pub spec fn Reporter.accepts(self, tape: CorrectedTape) -> Bool {
  are_in_messages(tape.corrections, tape.capture, @splitter.leader_size)
}

// Gives the tape its corrections, or fails if one of them names a row that's in no message.
pub fn Reporter.correct(self, edit tape: CorrectedTape, corrections: Corrections) {
  proved require tape.corrections.is_empty()
  claim @accepts(tape)

  tape.correct(corrections, @splitter)
}

// Memory that's used again for each message.
type Scratch { batch: Batch = Batch(), passages: List<Span> = [] }

pub data Summary { has_unreadable: Bool, sections: ProofOnly<List<Section>> }

// Adds the report to `out`, and offers that to `print` after each message, so that a long one can
// be printed a part at a time.
pub fn Reporter.write<E>(
  self,
  name: Str,
  tape: CorrectedTape,
  edit out: Page,
  print: fn([u8]) -> Bool fails E,
) -> Summary {
  proved require @accepts(tape)

  // The report has a section for each of the tape's messages, and nothing else.
  claim if succeeds {
    out.whole_text()
      == (old out).whole_text() + wording.report_text(name, @table, tape, result.sections)
  }

  claim if succeeds {
    divides(
      tape.capture.rows,
      tape.capture.size,
      result.sections.map(section => section.span),
      @splitter.leader_size,
    )
  }

  claim if succeeds {
    every section in result.sections { @is_sound(section, tape) }
  }

  heading_start = "== {name}, message "
  var reader = Reader(tape, @splitter)
  var scratch = Scratch {}
  var count = 0
  spec before = out.whole_text()
  spec var sections: List<Section> = []
  loop {
    spec spans = sections.map(section => section.span)
    spec next_start = reader.in_capture.next_start

    invariant reader.is_on(tape, @splitter) and count == sections.size
    invariant divides(tape.capture.rows, next_start, spans, @splitter.leader_size)
    invariant next_start == tape.capture.size
      or has_leader_before(next_start, spans, @splitter.leader_size)
    invariant every section in sections { @is_sound(section, tape) }
    invariant out.whole_text() == before + wording.sections_text(name, @table, tape, sections)

    if not reader.advance(tape, @splitter) { break }
    count += 1
    out.add(heading_start)
    out.add_number(count)
    section = @add_message(reader, tape, edit scratch, edit out)
    spec sections = sections + [section]
    out.offer(print)
  }

  if count == 0 { out.add("== {name}, no messages\n\n") }
  Summary { has_unreadable: reader.in_capture.has_unreadable, sections: proof_only(sections) }
}

// Each proposal is for a whole passage of the corrected message, and has that passage's true
// scores. Its letters score enough, it leaves the opening punctuation, and no line names its row.
// Its type says that the shift raises the score, and that its place is inside the passage.
pub spec fn Reporter.is_sound(self, section: Section, tape: CorrectedTape) -> Bool {
  rows = tape.corrected().rows
  tape.has_places(section.span, section.places) and every proposal in section.proposals {
    @proposer is some(proposer)
      and is_passage(proposal.passage, section.places, rows, @table)
      and has_true_scores(proposal, rows, proposer.scorer)
      and proposal.letters_score(rows, proposer.scorer) >= @min_score
      and (proposal.passage.start == section.places.start
        or proposer.scorer.figures.keeps_opening(rows, proposal.passage, proposal.place))
      and not tape.is_named(proposal.place)
  }
}

// Adds all that comes after the number of the reader's message.
simd fn Reporter.add_message(
  self,
  reader: Reader,
  tape: CorrectedTape,
  edit scratch: Scratch,
  edit out: Page,
) -> ProofOnly<Section> {
  proved require reader.has_message(tape, @splitter)
  claim never panics except [page.Page.grow]
  claim result.span == reader.literal().span and @is_sound(result, tape)
  claim out.text() == (old out).text() + wording.section_text(@table, tape, result)

  literal = reader.literal()
  corrected = reader.corrected()
  @add_heading_end(literal.span, tape.capture, edit out)

  // The passages are found first, so that their words are fetched while the transcript is made.
  if @proposer is some(proposer) {
    proposer.find_passages(tape.corrected(), corrected, edit scratch.passages)
  }

  transcript = @add_transcript(literal, tape.capture, edit scratch.batch, edit out)
  differs = tape.is_corrected()
    and @add_corrected(corrected, tape.corrected(), transcript, edit scratch.batch, edit out)
  label = if differs { current_label } else { literal_label }
  spec readings = out.text()
  spec var section = Section { span: literal.span, places: corrected.span, proposals: [] }
  proposer = @proposer else return proof_only(section)
  for passage in scratch.passages {
    invariant out.text()
      == readings + wording.proposals_text(@table, tape, corrected.span, label, section.proposals)

    if proposer.for_passage(tape.corrected(), corrected.span, passage, @min_score) is some(proposal)
        and not tape.is_named(proposal.place) {
      @add_proposal(proposal, tape, corrected.span, label, edit out)
      spec section = Section { ..section, proposals: section.proposals + [proposal] }
    }
  }

  proof_only(section)
}

inline fn Reporter.add_heading_end(self, message: Span, tape: Tape, edit out: Page) {
  require message.start < message.end <= tape.size
  claim out.text() == (old out).text() + wording.heading_end(@table, tape, message)

  out.add(", rows ")
  add_rows(message.start, message.end - 1, edit out)
  if @table.erase is some(erase) {
    erased = tape.count(message, row => row == erase)
    if erased > 0 { out.add(", {erased} punched out") }
  }

  out.add("\n")
}

// Returns where the page has the text itself, without the line ends that follow it.
inline fn Reporter.add_transcript(
  self,
  message: Message,
  tape: Tape,
  edit batch: Batch,
  edit out: Page,
) -> Span {
  spec text = decoded(@table, tape.rows, message.span.start, message.span.end, "\n")
  proved require message.is_on(tape, @table), out.text().ends_with("\n")
  claim out.text() == (old out).text() + wording.with_line_end(text) + "\n"
  claim result.start == old out.size and result.end == result.start + text.size

  start = out.size
  @printer.transcribe(tape, message, edit batch, edit out)
  written = Span { start, end: out.size }
  if not out.text().ends_with("\n") { out.add("\n") }
  out.add("\n")
  written
}

// Adds the corrected reading and returns true, unless its text is what the page has at `literal`.
simd fn Reporter.add_corrected(
  self,
  message: Message,
  tape: Tape,
  literal: Span,
  edit batch: Batch,
  edit out: Page,
) -> Bool {
  require literal.end <= out.size
  proved require message.is_on(tape, @table)

  spec text = decoded(@table, tape.rows, message.span.start, message.span.end, "\n")
  spec literal_text = (old out).text()[literal.start..literal.end]
  claim result == (text != literal_text)
  claim out.text() == (old out).text() + wording.corrected_text(literal_text, text)

  start = out.size
  out.add("-- Corrected:\n")
  written = @add_transcript(message, tape, edit batch, edit out)
  differs = out.text()[written.start..written.end] != out.text()[literal.start..literal.end]
  if not differs { out.truncate(start) }
  differs
}

inline fn add_rows(first: Size, last: Size, edit out: Page) {
  claim out.text() == (old out).text() + "{first + 1}-{last + 1}"

  out.add_number(first + 1)
  out.add("-")
  out.add_number(last + 1)
}

inline fn Reporter.add_proposal(
  self,
  proposal: Proposal,
  tape: CorrectedTape,
  message: Span,
  label: Str,
  edit out: Page,
) {
  require proposal.passage.end <= tape.corrected().size
  proved require is_passage(proposal.passage, message, tape.corrected().rows, @table)
  claim out.text()
    == (old out).text() + wording.proposal_text(@table, tape, message, label, proposal)

  add_scores(proposal, tape, edit out)
  @add_misread_row(proposal, tape, message, edit out)
  corrected = tape.corrected()
  Span { start, end } = proposal.passage
  out.add(label)
  @add_reading(corrected, proposal.passage, end, edit out)
  proof decoder.reads_as_it_stands(@table, corrected.rows, start, end, end, next_line)
  out.add(proposed_label)
  @add_reading(corrected, proposal.passage, proposal.place, edit out)
  proof decoder.reads_as_spliced(@table, corrected.rows, start, proposal.place, end, next_line)
  out.add("\n")
}

inline fn add_scores(proposal: Proposal, tape: CorrectedTape, edit out: Page) {
  require proposal.passage.end <= tape.corrected().size
  claim out.text() == (old out).text() + wording.scores_text(tape, proposal)

  out.add("-- Proposal: insert LTRS before row ")
  out.add_number(tape.row_at(proposal.place) + 1)
  out.add("\n   Rows ")
  add_rows(tape.row_at(proposal.passage.start), tape.row_at(proposal.passage.end - 1), edit out)
  out.add(" score ")
  out.add_number(proposal.literal_score)
  out.add(" as they are, and ")
  out.add_number(proposal.proposed_score)
  out.add(" with the shift.\n")
}

inline fn Reporter.add_misread_row(
  self,
  proposal: Proposal,
  tape: CorrectedTape,
  message: Span,
  edit out: Page,
) {
  require proposal.passage.end <= tape.corrected().size
  claim out.text() == (old out).text() + wording.misread_text(@table, tape, message, proposal)

  place = proposal.misread_place(tape.corrected(), message, @table) else return
  if tape.is_named(place) { return }
  row = tape.row_at(place)
  out.add("   Row ")
  out.add_number(row + 1)
  out.add(" (")
  out.add(@holes[tape.capture.rows[row]])
  out.add(") may be that shift, misread.\n")
}

inline fn Reporter.add_reading(self, tape: Tape, passage: Span, shift_at: Size, edit out: Page) {
  require passage.end <= tape.size
  spec text = read_as(@table, tape.rows, passage.start, shift_at, passage.end, next_line)
  claim out.text() == (old out).text() + text.trim() + "\n"

  start = out.size
  @passage_printer.read_passage(tape, passage, shift_at, edit out)
  out.trim_from(start)
  out.add("\n")
}
