// What a report has to say, byte for byte. The claims compare with this, and it's never run.
import ./code { CodeTable }
import ./corrected_tape { CorrectedTape, corrected }
import ./decoder { decoded, spliced }
import ./proposals { Proposal }
import ./tape { Span, Tape }

// A message, where the corrected tape has it, and the proposals that are printed after it. Those
// count places in the corrected tape, but what's printed is the capture's row for each.
pub spec data Section { span: Span, places: Span, proposals: List<Proposal> }

pub spec fn report_text(
  name: Str,
  table: CodeTable,
  tape: CorrectedTape,
  sections: [Section],
) -> [u8] {
  if sections.size == 0 {
    "== {name}, no messages\n\n"
  } else {
    sections_text(name, table, tape, sections)
  }
}

pub spec fn sections_text(
  name: Str,
  table: CodeTable,
  tape: CorrectedTape,
  sections: [Section],
) -> [u8] {
  last = sections.last() else return []
  sections_text(name, table, tape, sections[..sections.size - 1])
    + "== {name}, message {sections.size}"
    + section_text(table, tape, last)
}

// All that comes after the message's number. The heading and the transcript depend on the capture
// alone.
pub spec fn section_text(table: CodeTable, tape: CorrectedTape, section: Section) -> [u8] {
  Span { start, end } = section.span
  literal = decoded(table, tape.capture.rows, start, end, "\n")
  corrected_rows = corrected(tape.capture.rows, tape.corrections, tape.capture.rows.size)
  reading = decoded(table, corrected_rows, tape.place(start), tape.place(end), "\n")
  label: [u8] = if reading == literal { "   literal:  " } else { "   current:  " }
  heading_end(table, tape.capture, section.span)
    + with_line_end(literal)
    + "\n"
    + corrected_text(literal, reading)
    + proposals_text(table, tape, section.places, label, section.proposals)
}

pub spec fn corrected_text(literal: [u8], reading: [u8]) -> [u8] {
  if reading == literal { [] } else { "-- Corrected:\n" + with_line_end(reading) + "\n" }
}

pub spec fn heading_end(table: CodeTable, tape: Tape, span: Span) -> [u8] {
  if span.end > tape.size { return [] }
  erased = if table.erase is some(erase) {
    tape.rows[span.start..span.end].count(row => row == erase)
  } else {
    0
  }

  ", rows {span.start + 1}-{span.end}"
    + (if erased > 0 { ", {erased} punched out\n" } else { "\n" })
}

pub spec fn with_line_end(text: [u8]) -> [u8] {
  if text.size == 0 or text[text.size - 1] == '\n' { text } else { text + "\n" }
}

pub spec fn proposals_text(
  table: CodeTable,
  tape: CorrectedTape,
  message: Span,
  label: [u8],
  proposals: [Proposal],
) -> [u8] {
  last = proposals.last() else return []
  proposals_text(table, tape, message, label, proposals[..proposals.size - 1])
    + proposal_text(table, tape, message, label, last)
}

// The proposed text is the plain decoder's, on the corrected tape with the shift spliced in too.
pub spec fn proposal_text(
  table: CodeTable,
  tape: CorrectedTape,
  message: Span,
  label: [u8],
  proposal: Proposal,
) -> [u8] {
  Span { start, end } = proposal.passage
  with_shift = spliced(table, tape.corrected().rows, proposal.place)
  scores_text(tape, proposal)
    + misread_text(table, tape, message, proposal)
    + label
    + decoded(table, tape.corrected().rows, start, end, "\n             ").trim()
    + "\n"
    + "   proposed: "
    + decoded(table, with_shift, start, end + 1, "\n             ").trim()
    + "\n\n"
}

pub spec fn scores_text(tape: CorrectedTape, proposal: Proposal) -> [u8] {
  Span { start, end } = proposal.passage
  if end > tape.corrected().size { return [] }
  "-- Proposal: insert LTRS before row {tape.row_at(proposal.place) + 1}\n"
    + "   Rows {tape.row_at(start) + 1}-{tape.row_at(end - 1) + 1} score {proposal.literal_score}"
    + " as they are, and {proposal.proposed_score} with the shift.\n"
}

pub spec fn misread_text(
  table: CodeTable,
  tape: CorrectedTape,
  message: Span,
  proposal: Proposal,
) -> [u8] {
  if proposal.passage.end > tape.corrected().size { return [] }
  place = proposal.misread_place(tape.corrected(), message, table) else return []
  if tape.is_named(place) { return [] }
  row = tape.row_at(place)
  "   Row {row + 1} ({code.holes(tape.capture.rows[row])}) may be that shift, misread.\n"
}
