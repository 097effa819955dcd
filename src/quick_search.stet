// Searches an ordinary passage with masks, and gives the answer that search.stet would. A passage
// is ordinary if its groups of figures are also its words, none of them fills a block, and every
// row is readable and isn't silent.
//
// It makes one pass, and looks each word up once. A shift's score is the score of the whole passage
// in letters, plus a *gain* for leaving what comes before the shift in figures.
import masks
import ./code { CodeTable, blank_row, max_row }
import ./figures { Sieve }
import ./score { Scorer, garbled_group_score, unlisted_word_score }
import ./search { min_letters_score }
import ./tape { Span, Tape, block_size, first_bits, unreadable_rows }
import ./words { spelling_padding }

// The scores are the passage's as it stands, and with a shift before `row`.
pub data Finding { row: Size, literal_score: Int, proposed_score: Int }
pub type Outcome = found(Finding) | nothing | not_ordinary

// Each row has a byte. Its low five bits are the row's letter, and the others are these.
pub type QuickSearch { traits: [u8; 32], sieve: Sieve }

const is_digit: u8 = 32
const is_boundary: u8 = 64  // A space or a shift.
const is_odd: u8 = 128      // No ordinary passage has this row.

pub fn QuickSearch.new(table: CodeTable, scorer: Scorer) -> QuickSearch {
  var traits = [is_odd; 32]
  for row in blank_row..=max_row {
    traits[row] = match (scorer.figures.class(row), scorer.words.letter(row)) {
      _ if row == table.letters_shift or row == table.figures_shift => is_boundary
      (:space, none) => is_boundary
      (:space, some(_)) | (_, none) => is_odd
      (:digit, some(letter)) => letter | is_digit
      (_, some(letter)) => letter
    }
  }

  QuickSearch { traits, sieve: Sieve(scorer.figures, table) }
}

// An unreadable row's byte means nothing.
inline fn QuickSearch.traits_of(self, rows: [u8]) -> [u8; block_size] {
  require rows.size == block_size

  traits = @traits
  var line = [u8(0); block_size]
  for k in 0..block_size { line[k] = traits[rows[k] & 31] }
  line
}

// Starts to fetch the word list's entries for a passage's first few blocks, which overlap so that
// each word is whole in one. It pays to call this well before `best_shift`.
pub inline fn QuickSearch.prefetch(self, tape: Tape, passage: Span, scorer: Scorer) {
  require passage.end <= tape.size

  var spelling = [u8(0); block_size + spelling_padding]
  for at in passage.start..min(passage.end, passage.start + 4 * block_size) by block_size - 16 {
    line = @traits_of(tape.block(at))
    spelling[..block_size].copy_from(line)
    in_groups = masks.bitmask_x64(k => (line[k] & is_boundary) == 0)
    each_run(in_groups & first_bits(min(passage.end - at, block_size - 1)), (start, end) => {
      scorer.words.prefetch(spelling[start..], end - start)
    })
  }
}

data Candidate { row: Size, gain: Int, figures_score: Int }

const no_candidate = Candidate { row: 0, gain: Int.min_value(), figures_score: 0 }

// Only a figures shift can open a passage, so it never starts at the tape's first row.
pub simd fn QuickSearch.best_shift(self, tape: Tape, passage: Span, scorer: Scorer) -> Outcome {
  require 0 < passage.start, passage.end <= tape.size

  // A shift has to come before the end of a garbled group, so `best` wins only once one follows.
  var best = no_candidate, winner = no_candidate, is_opening = true
  var figures_score = 0, letters_score = 0
  var spelling = [u8(0); block_size + spelling_padding]

  // Each block starts at a boundary, and is used as far as its last one.
  var at = passage.start - 1
  while at + 1 < passage.end {
    rows = tape.block(at)
    line = @traits_of(rows)
    spelling[..block_size].copy_from(line)
    boundaries = masks.bitmask_x64(k => (line[k] & is_boundary) != 0)
    digits = masks.bitmask_x64(k => (line[k] & is_digit) != 0)
    odd = masks.bitmask_x64(k => line[k] >= is_odd) | unreadable_rows(rows)
    remaining = passage.end - at
    size = if remaining < block_size { remaining } else { (boundaries | 1).bit_width() - 1 }
    if size == 0 or (boundaries & 1) == 0 or (odd & first_bits(remaining)) != 0 {
      return :not_ordinary
    }

    garbling = @sieve.suspects(tape, at) <<% 2
    in_groups = ~boundaries & first_bits(size)
    each_run(in_groups, (start, end) => {
      group = (u64(1) <<% end) -% (u64(1) <<% start)
      is_garbled = (garbling & group) != 0
      is_listed = scorer.words.has(spelling[start..], end - start)
      word_score = if is_listed { end - start } else { unlisted_word_score }
      gain = figures_score - letters_score
      is_opening_punctuation = is_opening & ((group & (garbling | digits)) == 0)
      if (gain > best.gain) & (not is_opening_punctuation) {
        best = Candidate { row: at + start, gain, figures_score }
      }

      // A split can only gain more if it trades an unlisted word for a listed ending.
      if is_garbled & (not is_listed) {
        for split in start + 1..=masks.first_set_bit(garbling & group) {
          split_gain = gain - unlisted_word_score + end - split
          if split_gain <= best.gain { break }
          if scorer.words.has(spelling[split..], end - split) {
            best = Candidate { row: at + split, gain: split_gain, figures_score }
          }
        }
      }

      if is_garbled { winner = best }
      figures_score += Int(is_garbled) * garbled_group_score
      letters_score += word_score
      is_opening = false
    })

    at += size
  }

  if figures_score == 0 { return :nothing }
  proposed_score = letters_score + winner.gain
  if proposed_score - winner.figures_score < min_letters_score { return :nothing }
  :found(Finding { row: winner.row, literal_score: figures_score, proposed_score })
}

// Visits the start and end of each run of set bits. The last bit has to be clear.
inline fn each_run(mask: u64, visit: fn(Size, Size)) {
  var starts = mask & ~(mask <<% 1), ends = ~mask & (mask <<% 1)
  while starts != 0 {
    visit(masks.first_set_bit(starts), masks.first_set_bit(ends))
    starts = masks.clear_first_set_bit(starts)
    ends = masks.clear_first_set_bit(ends)
  }
}
