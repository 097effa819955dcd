// Proposes the letters shifts that a message seems to have lost. It's always given the corrected
// tape, so its positions are places there, and the report turns them into the capture's rows.
import ./code { CodeTable, max_row }
import ./decoder { has_no_shift, is_in_figures, is_shift }
import ./finding { Finding }
import ./messages { Message }
import ./quick_search { QuickSearch }
import ./score { Scorer }
import ./search
import ./tape { Span, Tape }

// What the letters after a shift have to score. By default, a stray A or I isn't enough.
pub type MinScore = Int where -99 <= it <= 99
pub const default_min_score = 2

// A *passage* is a run of rows in figures, which ends at the next shift or with its message. The
// proposal is to insert a letters shift before `place`.
pub type Proposal {
  pub readonly passage: Span,
  pub readonly place: Size,
  pub readonly literal_score: Int,
  pub readonly proposed_score: Int,
}
  claim @passage.start <= @place < @passage.end
  claim @proposed_score > @literal_score
  // Only a garbled group costs anything in figures, so ordinary numbers are left alone.
  claim @literal_score < 0

// The span is in figures, and runs from a shift or the message's start to a shift or its end.
pub spec fn is_passage(span: Span, message: Span, rows: [u8], table: CodeTable) -> Bool {
  message.start <= span.start
    and span.end <= message.end <= rows.size
    and is_in_figures(table, rows, span.start)
    and has_no_shift(table, rows, span.start, span.end)
    and (span.start == message.start or is_shift(table, rows[span.start - 1]))
    and (span.end == message.end or is_shift(table, rows[span.end]))
}

pub type Proposer {
  pub readonly table: ProofOnly<CodeTable>,
  pub readonly scorer: Scorer,
  quick: QuickSearch,
}
  claim @quick.table == @table and @quick.scorer == @scorer

pub fn Proposer.new(take scorer: Scorer, table: CodeTable) -> Proposer {
  claim result.table == table and result.scorer == old scorer

  quick = QuickSearch(table, scorer)
  Proposer { table: proof_only(table), scorer, quick }
}

// Fills `passages` with those of the message's that may get a proposal, in order. A shift has to
// turn some garbled figures into letters, so most passages are never visited.
pub simd fn Proposer.find_passages(self, tape: Tape, message: Message, edit passages: List<Span>) {
  require message.span.end <= tape.size
  proved require message.is_on(tape, @table)
  claim never panics
  claim terminates
  claim every passage in passages { is_passage(passage, message.span, tape.rows, @table) }

  passages.clear()
  var at = message.span.start
  proof messages.masks_describe_rows(message, tape, @table)
  loop {
    invariant message.span.start <= at <= message.span.end
    invariant every passage in passages { is_passage(passage, message.span, tape.rows, @table) }

    suspect = message.find(at, block => block.suspects)
    if suspect == message.span.end { return }
    at = message.find(suspect + 1, block => block.shifts)
    passage = Span { start: message.after_last_shift(suspect + 1), end: at }
    prove has_no_shift(@table, tape.rows, passage.start, passage.end)
    proof decoder.only_shifts_change_the_shift(@table, tape.rows, passage.start, suspect + 1)
    @quick.prefetch(tape, passage, @scorer)
    passages.push(passage)
  }
}

// The scores are those of the passage as it stands, and with a shift at the proposal's very place.
pub spec fn has_true_scores(proposal: Proposal, tape_rows: [u8], scorer: Scorer) -> Bool {
  Span { start, end } = proposal.passage
  end <= tape_rows.size
    and proposal.literal_score == scorer.passage(tape_rows[start..end], end - start)
    and proposal.proposed_score == scorer.passage(tape_rows[start..end], proposal.place - start)
}

// The score of the letters that follow the proposed shift.
pub spec fn Proposal.letters_score(self, tape_rows: [u8], scorer: Scorer) -> Int {
  scorer.letters_score(tape_rows, @place, @passage.end)
}

pub fn Proposer.for_passage(
  self,
  tape: Tape,
  message: Span,
  passage: Span,
  min_score: MinScore,
) -> Proposal? {
  require passage.end <= tape.size
  proved require 0 < passage.start, has_no_shift(@table, tape.rows, passage.start, passage.end)
  claim never panics
  claim terminates
  claim if result is some(proposal) { proposal.passage == passage }
  claim if result is some(proposal) { has_true_scores(proposal, tape.rows, @scorer) }
  claim if result is some(proposal) { proposal.letters_score(tape.rows, @scorer) >= min_score }

  // After a figures shift in its message, the passage's opening punctuation reads as it did.
  claim if result is some(proposal) {
    passage.start == message.start
      or @scorer.figures.keeps_opening(tape.rows, passage, proposal.place)
  }

  opens_message = passage.start == message.start
  finding = match @quick.best_shift(tape, passage, opens_message, @scorer) {
    :found(found) => found
    :nothing => return none
    :not_ordinary => try search.best_shift(tape, passage, opens_message, @scorer)
  }

  Finding { place, literal_score, proposed_score, letters_score } = finding
  if letters_score < min_score { return none }

  // Letters that score less than -1 may cost as much as the garbled figures did, or more.
  if proposed_score <= literal_score { return none }
  proof score.passage_cut_out(@scorer, tape.rows, passage.start, place, passage.end)
  proof score.passage_cut_out(@scorer, tape.rows, passage.start, passage.end, passage.end)
  Proposal { passage, place, literal_score, proposed_score }
}

// At a higher limit, a passage keeps the very same proposal if its letters still score enough, and
// otherwise has none.
pub proof fn raising_the_limit_only_takes_proposals_away(
  proposer: Proposer,
  tape: Tape,
  message: Span,
  passage: Span,
  low: MinScore,
  high: MinScore,
) {
  require low <= high, 0 < passage.start, passage.end <= tape.size
  require has_no_shift(proposer.table, tape.rows, passage.start, passage.end)

  spec lenient = proposer.for_passage(tape, message, passage, low)
  spec strict = proposer.for_passage(tape, message, passage, high)
  claim if lenient is some(proposal)
      and proposal.letters_score(tape.rows, proposer.scorer) >= high {
    strict == lenient
  } else {
    strict is none
  }
}

// The lost shift may still be on the tape, misread. Returns the place of a row that comes just
// before the proposed one, spaces apart, and is unreadable or one hole away from the letters shift.
pub fn Proposal.misread_place(self, tape: Tape, message: Span, table: CodeTable) -> Size? {
  require @passage.end <= tape.size
  claim if result is some(place) { message.start <= place < @place }

  // The shift that opened the passage is a suspect too.
  for at in reverse max(@passage.start - 1, message.start)..@place {
    row = tape.rows[at]
    if row > max_row or (row ^ table.letters_shift).count_ones() == 1 { return at }
    if table.glyph(row, :figures).kind is not :space | :silent { break }
  }

  none
}
