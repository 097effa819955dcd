// The quick search's running totals are the scorer's.
part of quick_search

// What a row's byte of traits says about it.
spec fn has_traits(scorer: Scorer, table: CodeTable, row: u8, traits: u8) -> Bool {
  if traits >= is_odd { return true }
  if (traits & is_boundary) != 0 { return is_shift(table, row) or is_divider(scorer, row) }
  not is_shift(table, row) and is_plain_letter(scorer, row, traits)
}

// The row ends both a group and a word.
spec fn is_divider(scorer: Scorer, row: u8) -> Bool {
  scorer.figures.class(row) is :space and scorer.words.is_separator(row)
}

// The row is part of both a group and a word.
spec fn is_plain_letter(scorer: Scorer, row: u8, traits: u8) -> Bool {
  scorer.figures.class(row) is not :space | :silent
    and scorer.words.letter(row) == (traits & 31)
    and ((traits & is_digit) != 0) == (scorer.figures.class(row) is :digit)
}

// The candidate has the score of the figures before its row, and its gain over the whole passage in
// letters.
spec fn Candidate.is_true(self, scorer: Scorer, rows: [u8], passage: Span) -> Bool {
  passage.start <= @row < passage.end
    and @figures_score == scorer.figures_score(rows, passage.start, @row)
    and @gain + scorer.letters_score(rows, passage.start, passage.end)
      == scorer.score(rows, passage.start, @row, passage.end)
}

// The totals are those of the passage's rows before `done`.
spec fn Tally.is_true(self, scorer: Scorer, rows: [u8], passage: Span, done: Int) -> Bool {
  passage.start <= done <= passage.end <= rows.size
    and @figures_score == scorer.figures_score(rows, passage.start, done)
    and @letters_score + scorer.letters_score(rows, done, passage.end)
      == scorer.letters_score(rows, passage.start, passage.end)
    and -2 * (done - passage.start) <= @letters_score <= done - passage.start
    and (@best == no_candidate or @best.is_true(scorer, rows, passage))
    and (@winner == no_candidate or (@figures_score < 0 and @winner.is_true(scorer, rows, passage)))
}

// Either the first group is still to come, or it's too late for a shift to take in any opening
// punctuation. Neither candidate takes it in.
spec fn Tally.keeps_opening(self, scorer: Scorer, rows: [u8], passage: Span, done: Int) -> Bool {
  done <= rows.size
    and (if @follows_shift {
      every at in passage.start..done { scorer.figures.class(rows[at]) is :space }
    } else {
      keeps_opening(scorer, rows, passage, done)
    })
    and (@best == no_candidate or keeps_opening(scorer, rows, passage, @best.row))
    and (@winner == no_candidate or keeps_opening(scorer, rows, passage, @winner.row))
}

// The first `size` lanes are ordinary rows of the passage, but for lane 0, which is a boundary. A
// boundary or the passage's end comes after them.
spec fn Lanes.describe(self, scorer: Scorer, table: CodeTable, rows: [u8], passage: Span) -> Bool {
  0 < passage.start <= @at + 1
    and 0 < @size < block_size
    and @at + @size <= passage.end <= rows.size
    and not has_bit(@in_groups, 0)
    and (every k in @size..64 { not has_bit(@in_groups, k) })
    and (@at + @size == passage.end or is_divider(scorer, rows[@at + @size]))
    and (every k in 0..@size { @describe_lane(scorer, table, rows, k) })
}

spec fn Lanes.describe_lane(self, scorer: Scorer, table: CodeTable, rows: [u8], k: Int) -> Bool {
  if not (0 <= k < 64 and @at + k < rows.size) { return false }
  row = rows[@at + k]
  (if has_bit(@in_groups, k) {
    not is_shift(table, row) and is_plain_letter(scorer, row, @line[k])
  } else {
    is_shift(table, row) or is_divider(scorer, row)
  })
    and has_bit(@garbling, k) == (k >= 2 and scorer.figures.has_garbling(table, rows, @at + k - 2))
    and has_bit(@digits, k) == ((@line[k] & is_digit) != 0)
    and has_bit(@changes, k) == (k >= 1 and row != rows[@at + k - 1])
}

// Dividers change neither score.
proof fn skip_dividers(
  tally: Tally,
  scorer: Scorer,
  rows: [u8],
  passage: Span,
  done: Int,
  end: Int,
) {
  require tally.is_true(scorer, rows, passage, done), done <= end <= passage.end
  require every at in done..end { is_divider(scorer, rows[at]) }
  claim tally.is_true(scorer, rows, passage, end)

  if done < end { skip_dividers(tally, scorer, rows, passage, done, end - 1) }
}

// The lanes from `start` up to `end` are one run of `in_groups`.
spec fn Lanes.has_group(self, start: Int, end: Int) -> Bool {
  0 < start < end <= @size
    and not has_bit(@in_groups, start - 1)
    and not has_bit(@in_groups, end)
    and every k in start..end { has_bit(@in_groups, k) }
}

// A group is plausible up to its first garbling lane, `first`, and garbled from there on.
proof fn group_in_figures(
  lanes: Lanes,
  scorer: Scorer,
  table: CodeTable,
  rows: [u8],
  passage: Span,
  start: Int,
  end: Int,
  first: Int,
) {
  require lanes.describe(scorer, table, rows, passage), lanes.has_group(start, end)
  require has_no_shift(table, rows, passage.start, passage.end)
  require start <= first <= end, every k in start..first { not has_bit(lanes.garbling, k) }
  require first == end or has_bit(lanes.garbling, first)

  spec earlier = scorer.figures_score(rows, passage.start, lanes.at + start)
  claim every at in lanes.at + start..=lanes.at + end {
    scorer.figures_score(rows, passage.start, at)
      == earlier + if at > lanes.at + first { garbled_group_score } else { 0 }
  }

  group = lanes.at + start

  prove every at in group..=lanes.at + end {
    (scorer.figures.shape(rows, group, at) is :garbled) == (at > lanes.at + first)
  } by {
    if group < at <= lanes.at + first + 1 {
      figures.sieve_finds_garbling(scorer.figures, table, rows, group, at - 1)
    }
  }

  prove every at in group..=lanes.at + end {
    scorer.figures_score(rows, passage.start, at)
      == earlier + if at > lanes.at + first { garbled_group_score } else { 0 }
  } by {
    score.one_group(scorer, rows, passage.start, group, at)
  }
}

// A mask that meets the group, or the group less its first lane, has a bit there.
proof fn bits_in_group(mask: u64, group: u64, start: Int, end: Int) {
  require 0 < start < end < 64, group == (u64(1) <<% end) -% (u64(1) <<% start)

  spec later = mask & group & (group <<% 1)
  claim if (mask & group) != 0 {
    any k in start..end { has_bit(mask, k) }
  }

  claim if later != 0 {
    any k in start + 1..end { has_bit(mask, k) }
  }

  prove every k in 0..64 { has_bit(group, k) == (start <= k < end) }
}

// If the passage has opening punctuation, it's this group, and the masks show it.
proof fn first_group(
  lanes: Lanes,
  scorer: Scorer,
  table: CodeTable,
  rows: [u8],
  passage: Span,
  start: Int,
  end: Int,
  is_punctuation: Bool,
) {
  require lanes.describe(scorer, table, rows, passage), lanes.has_group(start, end)
  require has_no_shift(table, rows, passage.start, passage.end)
  require every at in passage.start..lanes.at + start { scorer.figures.class(rows[at]) is :space }
  require is_punctuation
    or (any k in start..end { has_bit(lanes.digits, k) })
    or (end - start > 2 and any k in start + 1..end { has_bit(lanes.changes, k) })
  claim keeps_opening(scorer, rows, passage, lanes.at + if is_punctuation { end } else { start })
}

// The group's lanes from `split` on are one word.
proof fn ending_in_letters(
  lanes: Lanes,
  scorer: Scorer,
  table: CodeTable,
  rows: [u8],
  passage: Span,
  spelling: [u8],
  split: Int,
  end: Int,
) {
  require lanes.describe(scorer, table, rows, passage),
    has_no_shift(table, rows, passage.start, passage.end)
  require 0 < split < end <= lanes.size, not has_bit(lanes.in_groups, end)
  require every k in split..end { has_bit(lanes.in_groups, k) }
  require spelling.size >= 64, every k in 0..64 { spelling[k] == lanes.line[k] }

  spec letters = spelling[split..][..end - split].map(byte => byte & 31)
  claim (spelling[split] & 31) != 0
  claim scorer.letters_score(rows, lanes.at + split, passage.end)
    == scorer.letters_score(rows, lanes.at + end, passage.end)
      + if scorer.words.lists(letters) { end - split } else { unlisted_word_score }

  score.one_word(scorer, rows, lanes.at + split, lanes.at + end, passage.end)
  all_letters(scorer, rows[lanes.at + split..lanes.at + end], letters)
}

proof fn all_letters(scorer: Scorer, rows: [u8], letters: [u8]) {
  require rows.size == letters.size,
    every k in 0..rows.size { scorer.words.letter(rows[k]) == letters[k] }
  claim scorer.words.letters_in(rows) == letters

  if rows.size > 0 {
    all_letters(scorer, rows[..rows.size - 1], letters[..rows.size - 1])
  }
}

proof fn skip_lanes(
  tally: Tally,
  lanes: Lanes,
  scorer: Scorer,
  table: CodeTable,
  rows: [u8],
  passage: Span,
  done: Int,
  end: Int,
) {
  require lanes.describe(scorer, table, rows, passage),
    has_no_shift(table, rows, passage.start, passage.end)
  require tally.is_true(scorer, rows, passage, done),
    lanes.at <= done <= lanes.at + end,
    end <= lanes.size
  require every k in done - lanes.at..end { not has_bit(lanes.in_groups, k) }
  claim tally.is_true(scorer, rows, passage, lanes.at + end)
  claim if tally.keeps_opening(scorer, rows, passage, done) {
    tally.keeps_opening(scorer, rows, passage, lanes.at + end)
  }

  skip_dividers(tally, scorer, rows, passage, done, lanes.at + end)
}

// What the search is about, for the helpers that don't otherwise need it.
spec data Context { table: CodeTable, rows: List<u8>, passage: Span }
