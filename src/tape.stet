// A captured tape, which is read a block of 64 rows at a time. A few vector comparisons give a
// *mask*, with a bit for each row of the block, and the first row has the lowest.
//
// Rows are counted from 0 here, and from 1 in what the user reads.
import masks
import ./code { blank_row, max_row }

pub const block_size = 64

// A block can start at any row or at the tape's end, and the sieve reads two rows past a block.
const padding = block_size + 2

// The rows from `start` up to, but not including, `end`.
pub data Span { start: Size, end: Size } where start <= end

pub type Tape {
  pub readonly size: Size,
  pub readonly rows: List<u8>,  // Padded with blank rows.
} where rows.size == size + padding
  claim every at in @size..@rows.size { @rows[at] == blank_row }

pub fn Tape.new(take rows: List<u8>) -> Tape {
  claim result.rows[..result.size] == old rows

  size = rows.size
  rows.reserve_exact(padding)
  rows.grow_by(padding, blank_row)
  Tape { size, rows }
}

pub fn Tape.whole(self) -> Span { Span { start: 0, end: @size } }

pub inline fn Tape.block(self, start: Size) -> [u8] {
  require start <= @size

  @rows[start..start + block_size]
}

// Returns the first row from `start` on whose bit is set in its block's `mask`, or else the size.
pub inline fn Tape.find(self, start: Size, mask: fn([u8]) -> u64) -> Size {
  require start <= @size
  claim start <= result <= @size

  for at in start..@size by block_size {
    found = mask(@block(at))
    if found != 0 { return min(at + masks.first_set_bit(found), @size) }
  }

  @size
}

// Counts the rows of the span that pass a test, which is tried on a whole block at once.
pub inline fn Tape.count(self, span: Span, passes: fn(u8) -> Bool) -> Int {
  require span.end <= @size
  claim result == @rows[span.start..span.end].count(passes)

  var total = 0
  for at in span.start..span.end by block_size {
    block = @block(at)
    found = masks.bitmask_x64(k => passes(block[k])) & first_bits(span.end - at)
    spec size = min(block_size, span.end - at)
    proof bits_are_counted(found, block, size, passes)
    total += found.count_ones()
  }

  total
}

pub inline fn rows_equal_to(block: [u8], row: u8) -> u64 {
  require block.size == block_size
  claim every k in 0..64 { has_bit(result, k) == (block[k] == row) }

  masks.bitmask_x64(k => block[k] == row)
}

// The bytes that have more than five holes.
pub inline fn unreadable_rows(block: [u8]) -> u64 {
  require block.size == block_size
  claim every k in 0..64 { has_bit(result, k) == (block[k] > max_row) }

  masks.bitmask_x64(k => block[k] > max_row)
}

// Returns the rows after which the machine is in figures. A shift state travels like the carry of a
// sum: a figures shift starts one, a letters shift stops it, and any other row passes it on. So one
// addition spreads the state over the whole block.
pub inline fn spread_shifts(to_letters: u64, to_figures: u64, starts_in_figures: Bool) -> u64 {
  claim if (to_letters & to_figures) == 0 {
    every k in 0..64 {
      has_bit(result, k)
        == (has_bit(to_figures, k)
          or (not has_bit(to_letters, k)
            and if k == 0 { starts_in_figures } else { has_bit(result, k - 1) }))
    }
  } by bits

  sum = ~to_letters +% to_figures +% u64(Int(starts_in_figures))
  to_figures | (~to_letters & ~sum)
}

// The mask of a block's first `count` rows, or of all of them if it has fewer.
pub inline fn first_bits(count: Size) -> u64 {
  claim every k in 0..64 { has_bit(result, k) == (k < count) }

  if count >= 64 { u64.max_value() } else { (u64(1) << count) - 1 }
}

pub inline fn last_set_bit(mask: u64) -> Size {
  require mask != 0
  claim has_bit(mask, result) and every k in result + 1..64 { not has_bit(mask, k) }

  mask.bit_width() - 1
}

// A mask of the first `end` items that pass a test has as many bits as there are such items.
pub proof fn bits_are_counted(mask: u64, items: [u8], end: Int, passes: fn(u8) -> Bool) {
  require 0 <= end <= min(items.size, 64)
  require every k in 0..64 { has_bit(mask, k) == (k < end and passes(items[k])) }
  claim mask.count_ones() == items[..end].count(passes)

  if end > 0 {
    one_bit_less(mask, end - 1)
    bits_are_counted(mask & ~(u64(1) <<% (end - 1)), items, end - 1, passes)
  }
}

proof fn one_bit_less(mask: u64, bit: Int) {
  require 0 <= bit < 64
  claim mask.count_ones() == (mask & ~(u64(1) <<% bit)).count_ones() + Int(has_bit(mask, bit))
}
