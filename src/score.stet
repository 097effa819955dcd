// How plausible a passage is, against the volunteers' word list.
part proofs/score

import ./code { CodeTable }
import ./figures { Figures }
import ./words { Spelling, WordList }

// A listed word scores a point for each letter, and a plausible group of figures scores nothing.
// The two penalties are equal, so a name that isn't listed is no reason for a shift, or against it.
pub const unlisted_word_score = -2
pub const garbled_group_score = -2

pub type Scorer { pub readonly words: WordList, pub readonly figures: Figures }

pub fn Scorer.new(word_lists: [Spelling], table: CodeTable) -> Scorer {
  Scorer { words: WordList(word_lists, table), figures: Figures(table) }
}

// The score of the rows from `start` up to `end`, with a letters shift before `shift_at`.
pub spec fn Scorer.score(self, rows: [u8], start: Int, shift_at: Int, end: Int) -> Int {
  @figures_score(rows, start, shift_at) + @letters_score(rows, shift_at, end)
}

// Each row that turns its group garbled costs the penalty.
pub spec fn Scorer.figures_score(self, rows: [u8], start: Int, end: Int) -> Int {
  decreases max(end - start, 0)
  claim garbled_group_score * max(end - start, 0) <= result <= 0

  if end <= start { return 0 }
  garbles = @figures.shape(rows, start, end) is :garbled
    and @figures.shape(rows, start, end - 1) is not :garbled
  @figures_score(rows, start, end - 1) + if garbles { garbled_group_score } else { 0 }
}

pub spec fn Scorer.letters_score(self, rows: [u8], start: Int, end: Int) -> Int {
  decreases max(end - start, 0)
  claim unlisted_word_score * max(end - start, 0) <= result <= max(end - start, 0)

  if not (0 <= start < end <= rows.size) { return 0 }
  word_end = @separator_from(rows, start, end)
  @word_score(rows[start..word_end]) + @letters_score(rows, word_end + 1, end)
}

spec fn Scorer.separator_from(self, rows: [u8], start: Int, end: Int) -> Int {
  require 0 <= start <= end <= rows.size
  decreases end - start
  claim start <= result <= end and (result == end or @words.is_separator(rows[result]))
  claim every at in start..result { not @words.is_separator(rows[at]) }

  if start == end or @words.is_separator(rows[start]) {
    start
  } else {
    @separator_from(rows, start + 1, end)
  }
}

pub spec fn Scorer.word_score(self, rows: [u8]) -> Int {
  letters = @words.letters_in(rows)
  if letters.size == 0 or @words.lists(letters) { letters.size } else { unlisted_word_score }
}

// The passage's score if it's in figures before `shift_at`, and in letters from there on. The
// searches keep running scores, which the claims and the tests compare with this.
pub fn Scorer.passage(self, rows: [u8], shift_at: Size) -> Int {
  require shift_at <= rows.size
  claim result == @score(rows, 0, shift_at, rows.size)
  claim never panics
  claim terminates

  proof letters_cut_out(self, rows, shift_at, rows.size, shift_at)
  @in_figures(rows[..shift_at]) + @in_letters(rows[shift_at..])
}

pub fn Scorer.in_figures(self, rows: [u8]) -> Int {
  claim result == @figures_score(rows, 0, rows.size)

  var score = 0, start: Size = 0
  while start < rows.size {
    invariant score == @figures_score(rows, 0, min(start, rows.size))

    group = @figures.group_from(rows, start)
    proof one_group(self, rows, 0, start, group.end)
    if group.is_garbled { score += garbled_group_score }
    start = group.end + 1
  }

  score
}

pub fn Scorer.in_letters(self, rows: [u8]) -> Int {
  claim result == @letters_score(rows, 0, rows.size)

  var score = 0, start: Size = 0
  while start < rows.size {
    invariant score + @letters_score(rows, start, rows.size) == @letters_score(rows, 0, rows.size)

    end = @words.word_end(rows, start)
    score += @word(rows[start..end])
    start = end + 1
  }

  score
}

pub fn Scorer.word(self, rows: [u8]) -> Int {
  claim unlisted_word_score <= result <= rows.size
  claim if every row in rows { not @words.is_separator(row) } { result == @word_score(rows) }

  match @words.look_up(rows) {
    :listed(letter_count) => letter_count
    :unlisted => unlisted_word_score
    :no_letters => 0
  }
}
