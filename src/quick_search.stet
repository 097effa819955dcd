// Searches an ordinary passage with masks, and gives the answer that search.stet would. A passage
// is ordinary if its groups of figures are also its words, none of them fills a block, and every
// row is readable and isn't silent.
//
// It makes one pass, and looks each word up once. A shift's score is the score of the whole passage
// in letters, plus a *gain* for leaving what comes before the shift in figures.
part proofs/quick_search

import masks
import ./code { CodeTable, blank_row, max_row }
import ./decoder { has_no_shift, is_shift }
import ./figures { Sieve }
import ./finding { Finding }
import ./runs { Runs }
import ./score { Scorer, garbled_group_score, unlisted_word_score }
import ./tape { Span, Tape, block_size, first_bits, last_set_bit, unreadable_rows }
import ./words { spelling_padding }

pub type Outcome = found(Finding) | nothing | not_ordinary

// Each row has a byte. Its low five bits are the row's letter, and the others are these.
pub type QuickSearch {
  pub readonly table: ProofOnly<CodeTable>,
  pub readonly scorer: ProofOnly<Scorer>,
  traits: [u8; 32],
  sieve: Sieve,
}
  claim @sieve.table == @table and @sieve.figures == @scorer.figures
  claim every row in 0..32 { has_traits(@scorer, @table, u8(row), @traits[row]) }

const is_digit: u8 = 32
const is_boundary: u8 = 64  // A space or a shift.
const is_odd: u8 = 128      // No ordinary passage has this row.

pub fn QuickSearch.new(table: CodeTable, scorer: Scorer) -> QuickSearch {
  claim result.table == table and result.scorer == scorer

  var traits = [is_odd; 32]
  for row in blank_row..=max_row {
    traits[row] = match (scorer.figures.class(row), scorer.words.letter(row)) {
      _ if row == table.letters_shift or row == table.figures_shift => is_boundary
      (:space, _) if scorer.words.is_separator(row) => is_boundary
      (:space | :silent, _) | (_, none) => is_odd
      (:digit, some(letter)) => letter | is_digit
      (_, some(letter)) => letter
    }
  }

  QuickSearch {
    table: proof_only(table),
    scorer: proof_only(scorer),
    traits,
    sieve: Sieve(scorer.figures, table),
  }
}

// An unreadable row's byte means nothing.
inline fn QuickSearch.traits_of(self, rows: [u8]) -> [u8; block_size] {
  require rows.size == block_size
  claim every k in 0..64 { result[k] == @traits[rows[k] & 31] }

  traits = @traits
  var line = [u8(0); block_size]
  for k in 0..block_size { line[k] = traits[rows[k] & 31] }
  line
}

// Starts to fetch the word list's entries for a passage's first few blocks, which overlap so that
// each word is whole in one. It pays to call this well before `best_shift`.
pub inline fn QuickSearch.prefetch(self, tape: Tape, passage: Span, scorer: Scorer) {
  require passage.end <= tape.size

  var spelling = [u8(0); block_size + spelling_padding]
  for at in passage.start..min(passage.end, passage.start + 4 * block_size) by block_size - 16 {
    line = @traits_of(tape.block(at))
    spelling[..block_size].copy_from(line)
    in_groups = masks.bitmask_x64(k => (line[k] & is_boundary) == 0)
    var groups = Runs(in_groups & first_bits(min(passage.end - at, block_size - 1)))
    while groups.next() is some((start, end)) {
      scorer.words.prefetch(spelling[start..], end - start)
    }
  }
}

data Candidate { place: Size, gain: Int, figures_score: Int }

const no_candidate = Candidate { place: 0, gain: Int.min_value(), figures_score: 0 }

// What the search has found so far. A shift has to come before the end of a garbled group, so
// `best` wins only once one follows.
data Tally {
  best: Candidate = no_candidate,
  winner: Candidate = no_candidate,
  has_groups: Bool = false,
  figures_score: Int = 0,
  letters_score: Int = 0,
}

// A block starts at a boundary, and is used as far as its last one.
data Lanes {
  at: Size,
  size: Size,
  line: [u8; block_size],  // Each row's traits.
  in_groups: u64,
  digits: u64,
  changes: u64,   // The row isn't the same as the one before it.
  garbling: u64,  // A pattern of the sieve ends at the row, and isn't the start of a number.
}

// Only a figures shift can open a passage, so it never starts at the tape's first row.
pub simd fn QuickSearch.best_shift(
  self,
  tape: Tape,
  passage: Span,
  opens_message: Bool,
  scorer: Scorer,
) -> Outcome {
  require 0 < passage.start, passage.end <= tape.size
  proved require @scorer == scorer, has_no_shift(@table, tape.rows, passage.start, passage.end)
  claim never panics
  claim terminates
  claim if result is :found(finding) { finding.is_true(scorer, tape.rows, passage) }
  claim if result is :found(finding) {
    opens_message or scorer.figures.keeps_opening(tape.rows, passage, finding.place)
  }

  spec context = Context { table: @table, rows: tape.rows, passage }
  var tally = Tally {}
  var spelling = [u8(0); block_size + spelling_padding], at = passage.start - 1
  while at + 1 < passage.end {
    invariant passage.start <= at + 1
      and tally.is_true(scorer, tape.rows, passage, max(at, passage.start))
    invariant opens_message
      or tally.is_clear_of_opening(scorer, tape.rows, passage, max(at, passage.start))
    invariant at < passage.start or at == passage.end or is_divider(scorer, tape.rows[at])

    lanes = @lanes_at(tape, passage, at) else return :not_ordinary
    spelling[..block_size].copy_from(lanes.line)
    var groups = Runs(lanes.in_groups)
    loop {
      spec done = max(at + groups.done, passage.start)

      // The totals are the scorer's, as far as the end of the last group.
      invariant tally.is_true(scorer, tape.rows, passage, done)
      invariant opens_message or tally.is_clear_of_opening(scorer, tape.rows, passage, done)

      (start, end) = groups.next() else {
        proof skip_lanes(tally, lanes, scorer, @table, tape.rows, passage, done, lanes.size)
        break
      }

      proof skip_lanes(tally, lanes, scorer, @table, tape.rows, passage, done, start)
      group = lanes.group(start, end, spelling, scorer, proof_only(context))
      is_opening = not opens_message and not tally.has_groups and lanes.is_punctuation(group)
      proof if not opens_message and not tally.has_groups {
        first_group(lanes, scorer, @table, tape.rows, passage, start, end, is_opening)
      }

      if not is_opening {
        tally.try_shifts_in(group, lanes, spelling, scorer, proof_only(context))
      }

      tally.add(group)
    }

    at += lanes.size
  }

  Tally { winner, figures_score, letters_score, .. } = tally
  if winner == no_candidate { return :nothing }
  proposed_score = letters_score + winner.gain
  :found(Finding {
    place: winner.place,
    literal_score: figures_score,
    proposed_score,
    letters_score: proposed_score - winner.figures_score,
  })
}

// Returns none if the passage isn't ordinary here.
inline fn QuickSearch.lanes_at(self, tape: Tape, passage: Span, at: Size) -> Lanes? {
  require at + 1 < passage.end <= tape.size
  proved require 0 < passage.start <= at + 1,
    has_no_shift(@table, tape.rows, passage.start, passage.end)
  claim if result is some(lanes) {
    lanes.at == at and lanes.describe(@scorer, @table, tape.rows, passage)
  }

  rows = tape.block(at)
  line = @traits_of(rows)
  boundaries = masks.bitmask_x64(k => (line[k] & is_boundary) != 0)
  digits = masks.bitmask_x64(k => (line[k] & is_digit) != 0)
  odd = masks.bitmask_x64(k => line[k] >= is_odd) | unreadable_rows(rows)
  remaining = passage.end - at
  size = if remaining < block_size { remaining } else { last_set_bit(boundaries | 1) }
  if size == 0 or (boundaries & 1) == 0 or (odd & first_bits(remaining)) != 0 { return none }

  // These two masks mark the first of the rows that they compare, and `Lanes` marks the last.
  garbling = @sieve.garbling(tape, at, boundaries)
  next_rows = tape.block(at + 1)
  changes = masks.bitmask_x64(k => rows[k] != next_rows[k])
  Lanes {
    at,
    size,
    line,
    in_groups: ~boundaries & first_bits(size),
    digits,
    changes: changes <<% 1,
    garbling: garbling <<% 2,
  }
}

// The mask of the lanes from `start` up to `end`. Taking the lower bit from the higher one borrows
// through all of the bits between them.
inline fn lanes_between(start: Size, end: Size) -> u64 {
  proved require start <= end < block_size
  claim every k in 0..64 { has_bit(result, k) == (start <= k < end) }

  (u64(1) <<% end) -% (u64(1) <<% start)
}

// A run of lanes between two boundaries, which is one group in figures and one word in letters.
data LaneGroup {
  start: Size,
  end: Size,
  garbling: u64,  // Its part of the block's mask. The group is plausible up to the first bit.
  is_listed: Bool,
}

inline fn LaneGroup.is_garbled(self) -> Bool { @garbling != 0 }

inline fn LaneGroup.word_score(self) -> Int {
  if @is_listed { @end - @start } else { unlisted_word_score }
}

// `spelling` is the block's line, with padding.
inline fn Lanes.group(
  self,
  start: Size,
  end: Size,
  spelling: [u8],
  scorer: Scorer,
  context: ProofOnly<Context>,
) -> LaneGroup {
  spec table = context.table
  spec rows = context.rows
  spec passage = context.passage
  proved require @are_spelled(spelling, scorer, context), @has_group(start, end)
  claim result.start == start and result.end == end
  claim result.is_true(@at, scorer, rows, passage)

  garbling = @garbling & lanes_between(start, end)
  spec first = min(masks.first_set_bit(garbling), end)
  proof group_in_figures(self, scorer, table, rows, passage, start, end, first)
  proof ending_in_letters(self, scorer, table, rows, passage, spelling, start, end)
  LaneGroup { start, end, garbling, is_listed: scorer.words.has(spelling[start..], end - start) }
}

// Is the group one or two marks, or one mark's row repeated?
inline fn Lanes.is_punctuation(self, group: LaneGroup) -> Bool {
  proved require group.start < group.end < block_size
  claim result or @rule_out_punctuation(group.start, group.end)

  LaneGroup { start, end, .. } = group
  has_digit = (@digits & lanes_between(start, end)) != 0

  // The first row is left out, since it always differs from the boundary before it.
  is_one_row_repeated = (@changes & lanes_between(start + 1, end)) == 0
  not has_digit and (end - start <= 2 or is_one_row_repeated)
}

// Tries a shift before the group, and wherever it can be split. The group hasn't been added yet.
inline fn Tally.try_shifts_in(
  edit self,
  group: LaneGroup,
  lanes: Lanes,
  spelling: [u8],
  scorer: Scorer,
  context: ProofOnly<Context>,
) {
  spec rows = context.rows
  spec passage = context.passage
  proved require lanes.are_spelled(spelling, scorer, context),
    lanes.has_group(group.start, group.end)
  proved require group.is_true(lanes.at, scorer, rows, passage),
    @is_true(scorer, rows, passage, lanes.at + group.start)
  claim self == Tally { ..old self, best: @best } and @best.is_true(scorer, rows, passage)
  claim @best == old @best or @best.place >= lanes.at + group.start

  LaneGroup { start, end, .. } = group
  gain = @figures_score - @letters_score
  var best = @best
  if gain > best.gain {
    best = Candidate { place: lanes.at + start, gain, figures_score: @figures_score }
  }

  // A split can only gain more if it trades an unlisted word for a listed ending. It can't leave a
  // garbled part before it, so it comes no later than the first garbling.
  if group.is_garbled() and not group.is_listed {
    for split in start + 1..=masks.first_set_bit(group.garbling) {
      // Each later split leaves a shorter ending, and so gains less.
      split_gain = gain - unlisted_word_score + end - split
      if split_gain <= best.gain { break }
      proof ending_in_letters(lanes, scorer, context.table, rows, passage, spelling, split, end)
      if scorer.words.has(spelling[split..], end - split) {
        best = Candidate {
          place: lanes.at + split,
          gain: split_gain,
          figures_score: @figures_score,
        }
      }
    }
  }

  @best = best
}

// Adds the group's two scores to the totals.
inline fn Tally.add(edit self, group: LaneGroup) {
  if group.is_garbled() { @winner = @best }
  @figures_score += Int(group.is_garbled()) * garbled_group_score
  @letters_score += group.word_score()
  @has_groups = true
}
