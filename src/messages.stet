// Separates a tape's messages at its leaders, and classifies each one's rows on the way.
import masks
import ./code { CodeTable, blank_row }
import ./figures { Sieve }
import ./tape { Span, Tape, block_size, first_bits, rows_equal_to, spread_shifts, unreadable_rows }

// The fewest blank rows that make a leader. A shorter gap is part of its message.
pub type LeaderSize = Int where it >= 1

pub data Block {
  shifts: u64,
  figures: u64,   // The machine is in figures once it has read the row.
  suspects: u64,  // Each passage with a garbled group has one, or the shift that opens it is one.
}

// A message begins and ends with a punched row. Its first block starts at its first row, and the
// bits past its last row mean nothing.
pub type Message {
  pub readonly span: Span = Span { start: 0, end: 0 },
  pub readonly blocks: List<Block> = [],
}

// Returns the first row from `start` on whose bit is set in `mask`, or else the message's end.
pub inline fn Message.find(self, start: Size, mask: fn(Block) -> u64) -> Size {
  require @span.start <= start <= @span.end
  claim start <= result <= @span.end

  var index = (start - @span.start) / block_size, first_row = start
  var ahead = mask(@blocks[index]) >> ((start - @span.start) % block_size)
  while ahead == 0 {
    index += 1
    if index >= @blocks.size { return @span.end }
    (ahead, first_row) = (mask(@blocks[index]), @span.start + index * block_size)
  }

  min(first_row + masks.first_set_bit(ahead), @span.end)
}

// Returns the row after the last shift that's before `end`, or else the message's start.
pub inline fn Message.after_last_shift(self, end: Size) -> Size {
  require @span.start <= end <= @span.end
  claim @span.start <= result <= end

  var at = end - @span.start
  while at > 0 {
    index = (at - 1) / block_size
    behind = @blocks[index].shifts & first_bits(at - index * block_size)
    if behind != 0 {
      return @span.start + min(index * block_size + behind.bit_width(), at)
    }

    at = index * block_size
  }

  @span.start
}

pub type Splitter { letters_shift: u8, figures_shift: u8, leader_size: LeaderSize, sieve: Sieve }

pub fn Splitter.new(table: CodeTable, leader_size: LeaderSize) -> Splitter {
  Splitter {
    letters_shift: table.letters_shift,
    figures_shift: table.figures_shift,
    leader_size,
    sieve: Sieve(table),
  }
}

// How far a tape has been read. Each message takes the place of the last, to reuse its memory.
pub type Position {
  pub readonly message: Message = Message {},
  pub readonly has_unreadable: Bool = false,  // Some byte so far has more than five holes.
  next_start: Size,
  in_figures: Bool,
}

pub fn Splitter.start(self, tape: Tape) -> Position {
  next_start = next_punched(tape, 0)
  Position { next_start, in_figures: next_start > 0 and @figures_shift == blank_row }
}

// Reads the next message, or returns false if there are no more.
pub simd fn Splitter.advance(self, tape: Tape, edit position: Position) -> Bool {
  start = position.next_start
  if start == tape.size { return false }

  edit blocks = position.message.blocks
  blocks.clear()
  var at = start, in_figures = position.in_figures, all_unreadable: u64 = 0, gap_end = start
  loop {
    rows = tape.block(at)
    to_letters = rows_equal_to(rows, @letters_shift)
    to_figures = rows_equal_to(rows, @figures_shift)
    figures = spread_shifts(to_letters, to_figures, in_figures)
    in_figures = (figures >> 63) == 1
    unreadable = unreadable_rows(rows)
    all_unreadable |= unreadable
    suspects = figures & (@sieve.suspects(tape, at) | unreadable)
    blocks.push(Block { shifts: to_letters | to_figures, figures, suspects })

    // The padding is blank, so every message comes to a gap that ends it.
    var blank = rows_equal_to(rows, blank_row)
    while blank != 0 {
      lane = masks.first_set_bit(blank)
      blank = masks.clear_first_set_bit(blank)
      gap = at + lane
      if gap < gap_end { continue }
      gap_end = next_punched(tape, gap)
      if gap_end < tape.size and gap_end - gap < @leader_size { continue }

      // The sieve only knows where a group starts if a shift or a space comes before it.
      blocks[0].suspects |= blocks[0].figures & ~blocks[0].shifts & 1
      position.message.span = Span { start, end: gap }
      position.has_unreadable = position.has_unreadable or all_unreadable != 0
      position.next_start = gap_end
      position.in_figures = ((figures >> lane) & 1) == 1  // Blank tape may be a shift.
      return true
    }

    at += block_size
  }
}

inline fn next_punched(tape: Tape, from: Size) -> Size {
  require from <= tape.size

  tape.find(from, block => ~rows_equal_to(block, blank_row))
}
