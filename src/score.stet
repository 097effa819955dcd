// How plausible a passage is, against the volunteers' word list.
import ./code { CodeTable }
import ./figures { Figures }
import ./words { WordList }

// A listed word scores a point for each letter, and a plausible group of figures scores nothing.
// The two penalties are equal, so a name that isn't listed is no reason for a shift, or against it.
pub const unlisted_word_score = -2
pub const garbled_group_score = -2

pub type Scorer { pub readonly words: WordList, pub readonly figures: Figures }

pub fn Scorer.new(take word_list: Text, table: CodeTable) -> Scorer {
  Scorer { words: WordList(word_list, table), figures: Figures(table) }
}

// The passage's score if it's in figures before `shift_at`, and in letters from there on.
pub fn Scorer.passage(self, rows: [u8], shift_at: Size) -> Int {
  require shift_at <= rows.size

  @in_figures(rows[..shift_at]) + @in_letters(rows[shift_at..])
}

pub fn Scorer.in_figures(self, rows: [u8]) -> Int {
  var score = 0, start: Size = 0
  while start < rows.size {
    group = @figures.group_from(rows, start)
    if group.is_garbled { score += garbled_group_score }
    start = group.end + 1
  }

  score
}

pub fn Scorer.in_letters(self, rows: [u8]) -> Int {
  var score = 0, start: Size = 0
  while start < rows.size {
    end = @words.word_end(rows, start)
    score += @word(rows[start..end])
    start = end + 1
  }

  score
}

pub fn Scorer.word(self, rows: [u8]) -> Int {
  match @words.look_up(rows) {
    :listed(letter_count) => letter_count
    :unlisted => unlisted_word_score
    :no_letters => 0
  }
}
