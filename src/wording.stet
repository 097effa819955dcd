// What a report has to say, byte for byte. The claims compare with this, and it's never run.
import ./code { CodeTable }
import ./corrected_tape { CorrectedTape, corrected }
import ./decoder { decoded, spliced }
import ./proposals { Proposal }
import ./tape { Span, Tape }

// A message, and the proposals that are printed after it.
pub spec data Section { span: Span, proposals: List<Proposal> }

pub spec fn report_text(
  name: Str,
  table: CodeTable,
  tape: CorrectedTape,
  sections: [Section],
) -> [u8] {
  if sections.size == 0 {
    "== {name}, no messages\n\n"
  } else {
    sections_text(name, table, tape, sections)
  }
}

pub spec fn sections_text(
  name: Str,
  table: CodeTable,
  tape: CorrectedTape,
  sections: [Section],
) -> [u8] {
  last = sections.last() else return []
  sections_text(name, table, tape, sections[..sections.size - 1])
    + "== {name}, message {sections.size}"
    + section_text(table, tape, last)
}

// All that comes after the message's number. The heading and the transcript depend on the capture
// alone.
pub spec fn section_text(table: CodeTable, tape: CorrectedTape, section: Section) -> [u8] {
  Span { start, end } = section.span
  literal = decoded(table, tape.capture.rows, start, end, "\n")
  mended = corrected(tape.capture.rows, tape.corrections, tape.capture.rows.size)
  current = decoded(table, mended, tape.place(start), tape.place(end), "\n")
  heading_end(table, tape.capture, section.span)
    + with_line_end(literal)
    + "\n"
    + corrected_text(literal, current)
    + proposals_text(table, tape.capture, section.span, section.proposals)
}

pub spec fn corrected_text(literal: [u8], current: [u8]) -> [u8] {
  if current == literal { [] } else { "-- Corrected:\n" + with_line_end(current) + "\n" }
}

pub spec fn heading_end(table: CodeTable, tape: Tape, span: Span) -> [u8] {
  if span.end > tape.size { return [] }
  erased = if table.erase is some(erase) {
    tape.rows[span.start..span.end].count(row => row == erase)
  } else {
    0
  }

  ", rows {span.start + 1}-{span.end}"
    + (if erased > 0 { ", {erased} punched out\n" } else { "\n" })
}

pub spec fn with_line_end(text: [u8]) -> [u8] {
  if text.size == 0 or text[text.size - 1] == '\n' { text } else { text + "\n" }
}

pub spec fn proposals_text(
  table: CodeTable,
  tape: Tape,
  message: Span,
  proposals: [Proposal],
) -> [u8] {
  last = proposals.last() else return []
  proposals_text(table, tape, message, proposals[..proposals.size - 1])
    + proposal_text(table, tape, message, last)
}

// The proposed text is the plain decoder's, on a tape that has the shift spliced in at that row.
pub spec fn proposal_text(table: CodeTable, tape: Tape, message: Span, proposal: Proposal) -> [u8] {
  Span { start, end } = proposal.passage
  mended = spliced(table, tape.rows, proposal.row)
  scores_text(proposal)
    + misread_text(table, tape, message, proposal)
    + "   literal:  "
    + decoded(table, tape.rows, start, end, "\n             ").trim()
    + "\n"
    + "   proposed: "
    + decoded(table, mended, start, end + 1, "\n             ").trim()
    + "\n\n"
}

pub spec fn scores_text(proposal: Proposal) -> [u8] {
  "-- Proposal: insert LTRS before row {proposal.row + 1}\n"
    + "   Rows {proposal.passage.start + 1}-{proposal.passage.end} score {proposal.literal_score}"
    + " as they are, and {proposal.proposed_score} with the shift.\n"
}

pub spec fn misread_text(table: CodeTable, tape: Tape, message: Span, proposal: Proposal) -> [u8] {
  if proposal.passage.end > tape.size { return [] }
  row = proposal.misread_row(tape, message, table) else return []
  "   Row {row + 1} ({code.holes(tape.rows[row])}) may be that shift, misread.\n"
}
