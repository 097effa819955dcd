// Searches a passage of figures for where a letters shift would score best. It keeps
// running scores, and doesn't score the passage again for each row that it tries.
import ./code { max_row }
import ./figures { Shape }
import ./finding { Finding }
import ./score { Scorer, garbled_group_score }
import ./tape { Span, Tape }

// Returns the best shift, however badly it scores, or none if there's nowhere for one to go. A tie
// goes to the earliest row, so that a name which isn't listed is recovered with the words after it.
//
// A passage that opens its message had its figures carried over the leader, so nobody shifted for
// its opening punctuation.
pub fn best_shift(tape: Tape, passage: Span, opens_message: Bool, scorer: Scorer) -> Finding? {
  require passage.end <= tape.size
  claim never panics
  claim terminates
  claim if result is some(finding) { finding.is_true(scorer, tape.rows, passage) }
  claim if result is some(finding) {
    opens_message or scorer.figures.keeps_opening(tape.rows, passage, finding.place)
  }

  // A shift has to turn some garbled figures into letters, so most passages stop here.
  rows = tape.rows[passage.start..passage.end]
  Literal { score: literal_score, garbled_end } = read_in_figures(rows, scorer)
  if garbled_end == 0 { return none }

  var best: Finding? = none, ahead = WordsAhead.new(rows, scorer)
  var start = if opens_message { 0 } else { opening_punctuation_end(rows, scorer) }
  var figures_score = scorer.in_figures(rows[..start])
  spec earliest = start
  proof scores_cut_out(scorer, tape.rows, passage, rows.size)
  proof score.passage_cut_out(scorer, rows, 0, start, start)
  while start < garbled_end {
    invariant ahead.is_in_range(rows) and ahead.is_true_from(start, rows, scorer)
    invariant figures_score == scorer.figures_score(rows, 0, min(start, rows.size))
    invariant start >= earliest and scorer.figures.is_group_edge(rows, start)

    // The running scores are the true ones, so the best shift needn't be scored again.
    invariant if best is some(found) {
      found.is_true(scorer, tape.rows, passage) and found.place >= passage.start + earliest
    }

    group = scorer.figures.group_from(rows, start)
    proof if start < group.end { score.one_group(scorer, rows, 0, start, group.end) }
    var shape = Shape.empty
    for at in start..group.end {
      // A row that's skipped leaves `ahead` behind, and it catches up when it's next asked.
      invariant ahead.is_true_from(at, rows, scorer)
      invariant shape == scorer.figures.shape(rows, start, at) and shape is not :garbled
      invariant if best is some(found) {
        found.is_true(scorer, tape.rows, passage) and found.place >= passage.start + earliest
      }

      class = scorer.figures.class(rows[at])
      if class is :silent { continue }

      // An unreadable row looks the same in either shift, so the shift goes after it.
      if rows[at] <= max_row {
        letters_score = ahead.score_from(at, rows, scorer)
        proposed_score = figures_score + letters_score
        proof score.one_group(scorer, rows, 0, start, at)
        proof scores_cut_out(scorer, tape.rows, passage, at)
        if best.map(rival => proposed_score > rival.proposed_score) else true {
          best = Finding { place: passage.start + at, literal_score, proposed_score, letters_score }
        }
      }

      // A plausible group is never split, and a split never leaves a garbled part before it.
      shape = shape.after(class)
      if not group.is_garbled or shape is :garbled { break }
    }

    if group.is_garbled { figures_score += garbled_group_score }
    start = group.end + 1
  }

  best
}

// A shift before the passage's row `at` has the same scores on the tape as it has in those rows.
proof fn scores_cut_out(scorer: Scorer, tape_rows: [u8], passage: Span, at: Int) {
  require 0 <= at, passage.start + at <= passage.end <= tape_rows.size

  spec rows = tape_rows[passage.start..passage.end]
  claim scorer.score(rows, 0, at, rows.size)
    == scorer.score(tape_rows, passage.start, passage.start + at, passage.end)
  claim scorer.letters_score(rows, at, rows.size)
    == scorer.letters_score(tape_rows, passage.start + at, passage.end)

  score.passage_cut_out(scorer, tape_rows, passage.start, passage.start + at, passage.end)
}

// A passage's score as it stands, and where its last garbled group ends, or 0 if it has none.
data Literal { score: Int, garbled_end: Size }

fn read_in_figures(rows: [u8], scorer: Scorer) -> Literal {
  claim result.score == scorer.figures_score(rows, 0, rows.size)
  claim (result.garbled_end > 0) == (result.score < 0)

  var literal = Literal { score: 0, garbled_end: 0 }, start: Size = 0
  while start < rows.size {
    invariant literal.score == scorer.figures_score(rows, 0, min(start, rows.size))

    group = scorer.figures.group_from(rows, start)
    proof score.one_group(scorer, rows, 0, start, group.end)
    if group.is_garbled {
      literal = Literal { score: literal.score + garbled_group_score, garbled_end: group.end }
    }

    start = group.end + 1
  }

  literal
}

// If a figures shift is followed by a full stop, a ruled line or the like, that's what the operator
// shifted for, and it isn't the word M. Returns where that punctuation ends, or 0 if there's none.
fn opening_punctuation_end(rows: [u8], scorer: Scorer) -> Size {
  claim result <= rows.size and scorer.figures.is_group_edge(rows, result)
  claim scorer.figures.keeps_opening(rows, Span { start: 0, end: rows.size }, result)

  start = rows.find_where(row => scorer.figures.class(row) is not :space | :silent) else return 0
  group = scorer.figures.group_from(rows, start)
  proof figures.two_marks_are_plausible(scorer.figures, rows, start, group.end)
  has_digit = rows[start..group.end].any(row => scorer.figures.class(row) is :digit)
  is_one_row_repeated =
    rows[start..group.end].all(row => row == rows[start] or scorer.figures.class(row) is :silent)
  if has_digit or (group.is_garbled and not is_one_row_repeated) { 0 } else { group.end }
}

// The score of the rest of a passage in letters, for a position that only moves forward.
type WordsAhead {
  word_end: Size,    // Where the word at the position ends.
  later_score: Int,  // The score of the words after that one.
}

// This much is enough to rule out an overflow, or a word that's past the passage's end.
spec fn WordsAhead.is_in_range(self, rows: [u8]) -> Bool {
  @word_end <= rows.size and @later_score.abs() <= 2 * (rows.size + @word_end)
}

// The position hasn't passed the word that `at` is in, and the later words have the scorer's score.
spec fn WordsAhead.is_true_from(self, at: Int, rows: [u8], scorer: Scorer) -> Bool {
  0 <= at
    and @word_end <= rows.size
    and (every k in at..@word_end { not scorer.words.is_separator(rows[k]) })
    and (@word_end == rows.size or scorer.words.is_separator(rows[@word_end]))
    and @later_score == scorer.letters_score(rows, @word_end, rows.size)
}

fn WordsAhead.new(rows: [u8], scorer: Scorer) -> WordsAhead {
  claim result.is_in_range(rows) and result.is_true_from(0, rows, scorer)

  word_end = scorer.words.word_end(rows, 0)
  proof score.letters_cut_out(scorer, rows, word_end, rows.size, word_end)
  WordsAhead { word_end, later_score: scorer.in_letters(rows[word_end..]) }
}

fn WordsAhead.score_from(edit self, at: Size, rows: [u8], scorer: Scorer) -> Int {
  proved require at < rows.size, @is_in_range(rows), @is_true_from(at, rows, scorer)
  claim @is_in_range(rows) and result.abs() <= 6 * rows.size
  claim @is_true_from(at, rows, scorer) and result == scorer.letters_score(rows, at, rows.size)

  while @word_end < at {
    invariant @is_in_range(rows) and @is_true_from(at, rows, scorer)

    start = @word_end + 1
    @word_end = scorer.words.word_end(rows, start)

    // The separator before this word scores nothing.
    proof score.one_word(scorer, rows, start - 1, start - 1, rows.size)

    // The word that's now at the position is no longer one of the later ones.
    proof score.one_word(scorer, rows, start, @word_end, rows.size)
    @later_score -= scorer.word(rows[start..@word_end])
  }

  // What's left of this word is scored as a word by itself.
  proof score.one_word(scorer, rows, at, @word_end, rows.size)
  scorer.word(rows[at..@word_end]) + @later_score
}
