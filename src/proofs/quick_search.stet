// The quick search's running totals are the scorer's.
part of quick_search

// What a row's byte of traits says about it.
spec fn has_traits(scorer: Scorer, table: CodeTable, row: u8, traits: u8) -> Bool {
  if traits >= is_odd { return true }
  if (traits & is_boundary) != 0 { return is_shift(table, row) or is_divider(scorer, row) }
  not is_shift(table, row) and is_plain_letter(scorer, row, traits)
}

// The row ends both a group and a word.
spec fn is_divider(scorer: Scorer, row: u8) -> Bool {
  scorer.figures.class(row) is :space and scorer.words.is_separator(row)
}

// The row is part of both a group and a word.
spec fn is_plain_letter(scorer: Scorer, row: u8, traits: u8) -> Bool {
  scorer.figures.class(row) is not :space | :silent
    and scorer.words.letter(row) == (traits & 31)
    and ((traits & is_digit) != 0) == (scorer.figures.class(row) is :digit)
}

// The candidate has the score of the figures before its place, and its gain over the whole passage
// in letters.
spec fn Candidate.is_true(self, scorer: Scorer, rows: [u8], passage: Span) -> Bool {
  passage.start <= @place < passage.end
    and @figures_score == scorer.figures_score(rows, passage.start, @place)
    and @gain + scorer.letters_score(rows, passage.start, passage.end)
      == scorer.score(rows, passage.start, @place, passage.end)
}

// The totals are those of the passage's rows before `done`.
spec fn Tally.is_true(self, scorer: Scorer, rows: [u8], passage: Span, done: Int) -> Bool {
  passage.start <= done <= passage.end <= rows.size
    and @figures_score == scorer.figures_score(rows, passage.start, done)
    and @letters_score + scorer.letters_score(rows, done, passage.end)
      == scorer.letters_score(rows, passage.start, passage.end)
    and -2 * (done - passage.start) <= @letters_score <= done - passage.start
    and (@best == no_candidate or @best.is_true(scorer, rows, passage))
    and (@winner == no_candidate or (@figures_score < 0 and @winner.is_true(scorer, rows, passage)))
}

// Either the first group is still to come, or it's too late for a shift to take in any opening
// punctuation. Neither candidate takes it in.
spec fn Tally.is_clear_of_opening(
  self,
  scorer: Scorer,
  rows: [u8],
  passage: Span,
  done: Int,
) -> Bool {
  done <= rows.size
    and (if not @has_groups {
      every at in passage.start..done { scorer.figures.class(rows[at]) is :space }
    } else {
      scorer.figures.keeps_opening(rows, passage, done)
    })
    and (@best == no_candidate or scorer.figures.keeps_opening(rows, passage, @best.place))
    and (@winner == no_candidate or scorer.figures.keeps_opening(rows, passage, @winner.place))
}

// The first `size` lanes are ordinary rows of the passage, but for lane 0, which is a boundary. A
// boundary or the passage's end comes after them.
spec fn Lanes.describe(self, scorer: Scorer, table: CodeTable, rows: [u8], passage: Span) -> Bool {
  0 < passage.start <= @at + 1
    and 0 < @size < block_size
    and @at + @size <= passage.end <= rows.size
    and not has_bit(@in_groups, 0)
    and (every k in @size..64 { not has_bit(@in_groups, k) })
    and (@at + @size == passage.end or is_divider(scorer, rows[@at + @size]))
    and (every k in 0..@size { @describe_lane(scorer, table, rows, k) })
}

spec fn Lanes.describe_lane(self, scorer: Scorer, table: CodeTable, rows: [u8], k: Int) -> Bool {
  if not (0 <= k < 64 and @at + k < rows.size) { return false }
  row = rows[@at + k]
  (if has_bit(@in_groups, k) {
    not is_shift(table, row) and is_plain_letter(scorer, row, @line[k])
  } else {
    is_shift(table, row) or is_divider(scorer, row)
  })
    and has_bit(@garbling, k) == (k >= 2 and scorer.figures.has_garbling(table, rows, @at + k - 2))
    and has_bit(@digits, k) == ((@line[k] & is_digit) != 0)
    and has_bit(@changes, k) == (k >= 1 and row != rows[@at + k - 1])
}

// The lanes are part of the passage that's being searched, and `spelling` is their line.
spec fn Lanes.are_spelled(self, spelling: [u8], scorer: Scorer, context: Context) -> Bool {
  Context { table, rows, passage } = context
  @describe(scorer, table, rows, passage)
    and has_no_shift(table, rows, passage.start, passage.end)
    and passage.end <= 1 << 48
    and spelling.size == block_size + spelling_padding
    and every k in 0..64 { spelling[k] == @line[k] }
}

// In the block at `at`, the group costs its penalty from its first garbling on, and in letters it
// adds its word's score.
spec fn LaneGroup.is_true(self, at: Int, scorer: Scorer, rows: [u8], passage: Span) -> Bool {
  first = masks.first_set_bit(@garbling)
  earlier = scorer.figures_score(rows, passage.start, at + @start)
  @start < @end < block_size
    and (@garbling == 0 or @start <= first < @end)
    and (every row in at + @start..=at + @end {
      scorer.figures_score(rows, passage.start, row)
        == earlier + if row > at + first { garbled_group_score } else { 0 }
    })
    and scorer.letters_score(rows, at + @start, passage.end)
      == scorer.letters_score(rows, at + @end, passage.end) + @word_score()
}

// Dividers change neither score.
proof fn skip_dividers(
  tally: Tally,
  scorer: Scorer,
  rows: [u8],
  passage: Span,
  done: Int,
  end: Int,
) {
  require tally.is_true(scorer, rows, passage, done), done <= end <= passage.end
  require every at in done..end { is_divider(scorer, rows[at]) }
  claim tally.is_true(scorer, rows, passage, end)

  if done < end { skip_dividers(tally, scorer, rows, passage, done, end - 1) }
}

// The lanes from `start` up to `end` are one run of `in_groups`.
spec fn Lanes.has_group(self, start: Int, end: Int) -> Bool {
  0 < start < end <= @size
    and not has_bit(@in_groups, start - 1)
    and not has_bit(@in_groups, end)
    and every k in start..end { has_bit(@in_groups, k) }
}

// A group is plausible up to its first garbling lane, `first`, and garbled from there on.
proof fn group_in_figures(
  lanes: Lanes,
  scorer: Scorer,
  table: CodeTable,
  rows: [u8],
  passage: Span,
  start: Int,
  end: Int,
  first: Int,
) {
  require lanes.describe(scorer, table, rows, passage), lanes.has_group(start, end)
  require has_no_shift(table, rows, passage.start, passage.end)
  require start <= first <= end, every k in start..first { not has_bit(lanes.garbling, k) }
  require first == end or has_bit(lanes.garbling, first)

  spec earlier = scorer.figures_score(rows, passage.start, lanes.at + start)
  claim every at in lanes.at + start..=lanes.at + end {
    scorer.figures_score(rows, passage.start, at)
      == earlier + if at > lanes.at + first { garbled_group_score } else { 0 }
  }

  group = lanes.at + start

  prove every at in group..=lanes.at + end {
    (scorer.figures.shape(rows, group, at) is :garbled) == (at > lanes.at + first)
  } by {
    if group < at <= lanes.at + first + 1 {
      figures.sieve_finds_garbling(scorer.figures, table, rows, group, at - 1)
    }
  }

  prove every at in group..=lanes.at + end {
    scorer.figures_score(rows, passage.start, at)
      == earlier + if at > lanes.at + first { garbled_group_score } else { 0 }
  } by {
    score.one_group(scorer, rows, passage.start, group, at)
  }
}

// The masks show a digit in the group, or more than two rows that aren't all the same.
spec fn Lanes.rule_out_punctuation(self, start: Int, end: Int) -> Bool {
  (any k in start..end { has_bit(@digits, k) })
    or (end - start > 2 and any k in start + 1..end { has_bit(@changes, k) })
}

// If the passage has opening punctuation, it's this group, and the masks show it.
proof fn first_group(
  lanes: Lanes,
  scorer: Scorer,
  table: CodeTable,
  rows: [u8],
  passage: Span,
  start: Int,
  end: Int,
  is_punctuation: Bool,
) {
  require lanes.describe(scorer, table, rows, passage), lanes.has_group(start, end)
  require has_no_shift(table, rows, passage.start, passage.end)
  require every at in passage.start..lanes.at + start { scorer.figures.class(rows[at]) is :space }
  require is_punctuation or lanes.rule_out_punctuation(start, end)
  claim scorer.figures.keeps_opening(
    rows,
    passage,
    lanes.at + if is_punctuation { end } else { start },
  )
}

// The group's lanes from `split` on are one word.
proof fn ending_in_letters(
  lanes: Lanes,
  scorer: Scorer,
  table: CodeTable,
  rows: [u8],
  passage: Span,
  spelling: [u8],
  split: Int,
  end: Int,
) {
  require lanes.describe(scorer, table, rows, passage),
    has_no_shift(table, rows, passage.start, passage.end)
  require 0 < split < end <= lanes.size, not has_bit(lanes.in_groups, end)
  require every k in split..end { has_bit(lanes.in_groups, k) }
  require spelling.size >= 64, every k in 0..64 { spelling[k] == lanes.line[k] }

  spec letters = spelling[split..][..end - split].map(byte => byte & 31)
  claim (spelling[split] & 31) != 0
  claim scorer.letters_score(rows, lanes.at + split, passage.end)
    == scorer.letters_score(rows, lanes.at + end, passage.end)
      + if scorer.words.lists(letters) { end - split } else { unlisted_word_score }

  score.one_word(scorer, rows, lanes.at + split, lanes.at + end, passage.end)
  all_letters(scorer, rows[lanes.at + split..lanes.at + end], letters)
}

proof fn all_letters(scorer: Scorer, rows: [u8], letters: [u8]) {
  require rows.size == letters.size,
    every k in 0..rows.size { scorer.words.letter(rows[k]) == letters[k] }
  claim scorer.words.letters_in(rows) == letters

  if rows.size > 0 {
    all_letters(scorer, rows[..rows.size - 1], letters[..rows.size - 1])
  }
}

proof fn skip_lanes(
  tally: Tally,
  lanes: Lanes,
  scorer: Scorer,
  table: CodeTable,
  rows: [u8],
  passage: Span,
  done: Int,
  end: Int,
) {
  require lanes.describe(scorer, table, rows, passage),
    has_no_shift(table, rows, passage.start, passage.end)
  require tally.is_true(scorer, rows, passage, done),
    lanes.at <= done <= lanes.at + end,
    end <= lanes.size
  require every k in done - lanes.at..end { not has_bit(lanes.in_groups, k) }
  claim tally.is_true(scorer, rows, passage, lanes.at + end)
  claim if tally.is_clear_of_opening(scorer, rows, passage, done) {
    tally.is_clear_of_opening(scorer, rows, passage, lanes.at + end)
  }

  skip_dividers(tally, scorer, rows, passage, done, lanes.at + end)
}

// What the search is about, for the helpers that don't otherwise need it.
spec data Context { table: CodeTable, rows: List<u8>, passage: Span }
