// Proposes the letters shifts that a message seems to have lost.
import ./code { CodeTable, max_row }
import ./messages { Message }
import ./score { Scorer }
import ./search
import ./tape { Span, Tape }

// A *passage* is a run of rows in figures, which ends at the next shift or with its message. The
// proposal is to insert a letters shift before `row`, which is counted from the start of the tape.
pub type Proposal {
  pub readonly passage: Span,
  pub readonly row: Size,
  pub readonly literal_score: Int,
  pub readonly proposed_score: Int,
}
  claim @passage.start <= @row < @passage.end
  claim @proposed_score > @literal_score

// Returns the proposals in order. There's at most one for each passage.
pub fn in_message(tape: Tape, message: Message, scorer: Scorer) -> List<Proposal> {
  require message.span.end <= tape.size
  claim every proposal in result {
    message.span.start <= proposal.passage.start
      and proposal.passage.end <= message.span.end
      and has_true_scores(proposal, tape.rows, scorer)
  }

  var proposals = List<Proposal>(), at = message.span.start
  loop {
    // A shift has to turn some garbled figures into letters, so most passages are never visited.
    suspect = message.find(at, block => block.suspects)
    if suspect == message.span.end { return proposals }
    start = message.after_last_shift(suspect + 1)
    at = message.find(suspect + 1, block => block.shifts)
    if for_passage(tape.rows, Span { start, end: at }, scorer) is some(proposal) {
      proposals.push(proposal)
    }
  }
}

// The scores are those of the passage as it stands, and with a shift at the very row that's named.
spec fn has_true_scores(proposal: Proposal, tape_rows: [u8], scorer: Scorer) -> Bool {
  Span { start, end } = proposal.passage
  end <= tape_rows.size
    and proposal.literal_score == scorer.passage(tape_rows[start..end], end - start)
    and proposal.proposed_score == scorer.passage(tape_rows[start..end], proposal.row - start)
}

// The search only suggests a row. The passage is scored afresh here, with the shift and without.
fn for_passage(tape_rows: [u8], passage: Span, scorer: Scorer) -> Proposal? {
  require passage.end <= tape_rows.size
  claim if result is some(proposal) {
    proposal.passage == passage and has_true_scores(proposal, tape_rows, scorer)
  }

  rows = tape_rows[passage.start..passage.end]
  shift_at = try search.best_shift(rows, scorer)
  literal_score = scorer.passage(rows, rows.size)
  proposed_score = scorer.passage(rows, shift_at)
  if proposed_score <= literal_score { return none }
  Proposal { passage, row: passage.start + shift_at, literal_score, proposed_score }
}

// The lost shift may still be on the tape, misread. Returns a row that comes just before the
// proposed one, spaces apart, and is unreadable or only one hole away from the letters shift.
pub fn Proposal.misread_row(self, tape: Tape, message: Span, table: CodeTable) -> Size? {
  // The shift that opened the passage is a suspect too.
  for at in reverse max(@passage.start - 1, message.start)..@row {
    row = tape.rows[at]
    if row > max_row or (row ^ table.letters_shift).count_ones() == 1 { return at }
    if table.glyph(row, :figures).kind is not :space | :silent { break }
  }

  none
}
