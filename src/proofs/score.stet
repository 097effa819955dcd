// How the scores add up, a group or a word at a time.
part of score

// A group costs its penalty once, if it ends up garbled.
pub proof fn one_group(scorer: Scorer, rows: [u8], start: Int, group: Int, end: Int) {
  require 0 <= start <= group <= end <= rows.size
  require scorer.figures.shape(rows, start, group) is :empty
  require every at in group..end { scorer.figures.class(rows[at]) is not :space }
  claim scorer.figures.shape(rows, start, end) == scorer.figures.shape(rows, group, end)
  claim scorer.figures_score(rows, start, end)
    == scorer.figures_score(rows, start, group)
      + if scorer.figures.shape(rows, start, end) is :garbled { garbled_group_score } else { 0 }

  if group < end { one_group(scorer, rows, start, group, end - 1) }
}

// Rows that are all letters or silent, up to a separator or the end, are scored as one word.
pub proof fn one_word(scorer: Scorer, rows: [u8], start: Int, word_end: Int, end: Int) {
  require 0 <= start <= word_end <= end <= rows.size
  require every at in start..word_end { not scorer.words.is_separator(rows[at]) }
  require word_end == end or scorer.words.is_separator(rows[word_end])
  claim scorer.letters_score(rows, start, end)
    == scorer.word_score(rows[start..word_end]) + scorer.letters_score(rows, word_end, end)
  claim scorer.letters_score(rows, word_end, end) == scorer.letters_score(rows, word_end + 1, end)
}

// A passage scores the same on its tape as it does when it's cut out.
proof fn figures_cut_out(scorer: Scorer, rows: [u8], start: Int, end: Int, size: Int) {
  require 0 <= start, 0 <= size, start + size <= end <= rows.size
  claim scorer.figures.shape(rows[start..end], 0, size)
    == scorer.figures.shape(rows, start, start + size)
  claim scorer.figures_score(rows[start..end], 0, size)
    == scorer.figures_score(rows, start, start + size)

  if size > 0 { figures_cut_out(scorer, rows, start, end, size - 1) }
}

pub proof fn letters_cut_out(scorer: Scorer, rows: [u8], start: Int, end: Int, at: Int) {
  require 0 <= start <= at, start <= end <= rows.size
  decreases max(end - at, 0)
  claim scorer.letters_score(rows[start..end], at - start, end - start)
    == scorer.letters_score(rows, at, end)

  if at < end {
    word_end = scorer.separator_from(rows, at, end)
    letters_cut_out(scorer, rows, start, end, word_end + 1)
  }
}

pub proof fn passage_cut_out(scorer: Scorer, rows: [u8], start: Int, shift_at: Int, end: Int) {
  require 0 <= start <= shift_at <= end <= rows.size
  claim scorer.score(rows[start..end], 0, shift_at - start, end - start)
    == scorer.score(rows, start, shift_at, end)

  figures_cut_out(scorer, rows, start, end, shift_at - start)
  letters_cut_out(scorer, rows, start, end, shift_at)
}
