// Separates a tape's messages at its leaders, and classifies each one's rows on the way.
import masks
import ./code { CodeTable, blank_row }
import ./decoder { is_blank, is_in_figures, is_shift }
import ./division { has_no_leader, is_undivided }
import ./figures { Figures, Sieve }
import ./tape {
  Span, Tape, block_size, first_bits, last_set_bit, rows_equal_to, spread_shifts, unreadable_rows,
}

// The fewest blank rows that make a leader. A shorter gap is part of its message.
pub type LeaderSize = Int where it >= 1

pub data Block {
  shifts: u64,
  figures: u64,   // The machine is in figures once it has read the row.
  suspects: u64,  // Each passage with a garbled group has one, or the shift that opens it is one.
}

// A message begins and ends with a punched row, but a corrected one can have any rows, or none. Its
// first block starts at its first row, and the bits past its last row mean nothing.
pub type Message {
  pub readonly span: Span = Span { start: 0, end: 0 },
  pub readonly blocks: List<Block> = [],
}

// The block has the shifts of the 64 rows from `at` on, and the plain decoder's state after each.
pub spec fn Block.describes(self, table: CodeTable, rows: [u8], at: Int) -> Bool {
  0 <= at <= rows.size - block_size
    and (every k in 0..64 { has_bit(@shifts, k) == is_shift(table, rows[at + k]) })
    and (every k in 0..64 {
      has_bit(@figures, k) == is_in_figures(table, rows, at + k + 1)
    })
    and (every k in 0..64 { not has_bit(@suspects, k) or has_bit(@figures, k) })
}

// For a message's first block. The sieve only knows where a group starts if a shift or a space
// comes before it.
inline fn Block.suspect_first_row(edit self) { @suspects |= @figures & ~@shifts & 1 }

// The message's blocks cover it and describe the tape, and a blank row follows it.
pub spec fn Message.is_on(self, tape: Tape, table: CodeTable) -> Bool {
  @span.end <= tape.size
    and tape.rows[@span.end] == blank_row
    and @blocks.size == (@span.end - @span.start) / block_size + 1
    and every index in 0..@blocks.size {
      @blocks[index].describes(table, tape.rows, @span.start + index * block_size)
    }
}

// The row's bit in its block's `mask`.
pub spec fn Message.has(self, row: Int, mask: fn(Block) -> u64) -> Bool {
  offset = row - @span.start
  0 <= offset < @blocks.size * block_size
    and has_bit(mask(@blocks[offset / block_size]), offset % block_size)
}

pub proof fn masks_describe_rows(message: Message, tape: Tape, table: CodeTable) {
  require message.is_on(tape, table)
  claim every row in message.span.start..message.span.end {
    message.has(row, block => block.shifts) == is_shift(table, tape.rows[row])
      and (not message.has(row, block => block.suspects)
        or is_in_figures(table, tape.rows, row + 1))
  }
}

// Returns the first row from `start` on whose bit is set in `mask`, or else the message's end.
pub inline fn Message.find(self, start: Size, mask: fn(Block) -> u64) -> Size {
  require @span.start <= start <= @span.end
  claim start <= result <= @span.end
  claim every row in start..result { not @has(row, mask) }
  claim result == @span.end or @has(result, mask)

  var index = (start - @span.start) / block_size, first_row = start
  var ahead = mask(@blocks[index]) >> ((start - @span.start) % block_size)
  while ahead == 0 {
    spec skipped = first_row - @span.start - index * block_size

    invariant 0 <= index < @blocks.size and 0 <= skipped < 64 and first_row >= start
    invariant ahead == mask(@blocks[index]) >> skipped
    invariant every row in start..first_row { not @has(row, mask) }

    prove every k in skipped..64 { not has_bit(mask(@blocks[index]), k) }
    index += 1
    if index >= @blocks.size { return @span.end }
    (ahead, first_row) = (mask(@blocks[index]), @span.start + index * block_size)
  }

  spec skipped = first_row - @span.start - index * block_size
  prove every k in skipped..64 {
    has_bit(mask(@blocks[index]), k) == has_bit(ahead, k - skipped)
  }

  min(first_row + masks.first_set_bit(ahead), @span.end)
}

// Returns the row after the last shift that's before `end`, or else the message's start.
pub inline fn Message.after_last_shift(self, end: Size) -> Size {
  require @span.start <= end <= @span.end
  claim @span.start <= result <= end
  claim every row in result..end { not @has(row, block => block.shifts) }
  claim result == @span.start or @has(result - 1, block => block.shifts)

  var at = end - @span.start
  while at > 0 {
    invariant every row in @span.start + at..end { not @has(row, block => block.shifts) }

    index = (at - 1) / block_size
    behind = @blocks[index].shifts & first_bits(at - index * block_size)
    prove every k in 0..64 {
      has_bit(behind, k) == (has_bit(@blocks[index].shifts, k) and k < at - index * block_size)
    }

    if behind != 0 {
      return @span.start + min(index * block_size + last_set_bit(behind) + 1, at)
    }

    at = index * block_size
  }

  @span.start
}

pub type Splitter {
  pub readonly table: ProofOnly<CodeTable>,
  pub readonly leader_size: LeaderSize,
  letters_shift: u8,
  figures_shift: u8,
  sieve: Sieve,
}
  claim @letters_shift == @table.letters_shift and @figures_shift == @table.figures_shift

pub fn Splitter.new(table: CodeTable, leader_size: LeaderSize) -> Splitter {
  claim result.table == table and result.leader_size == leader_size

  Splitter {
    table: proof_only(table),
    letters_shift: table.letters_shift,
    figures_shift: table.figures_shift,
    leader_size,
    sieve: Sieve(Figures(table), table),
  }
}

// How far a tape has been read. Each message takes the place of the last, to reuse its memory.
pub type Position {
  pub readonly message: Message = Message {},
  pub readonly has_unreadable: Bool = false,  // Some byte so far has more than five holes.
  pub readonly next_start: Size,
  in_figures: Bool,
}

// The position has the plain decoder's shift.
pub spec fn Position.has_true_shift(self, tape: Tape, table: CodeTable) -> Bool {
  @in_figures == is_in_figures(table, tape.rows, @next_start)
}

// The position is at the tape's end, or at a punched row with the true shift.
pub spec fn Position.is_on(self, tape: Tape, table: CodeTable) -> Bool {
  @next_start <= tape.size
    and (@next_start == tape.size
      or (tape.rows[@next_start] != blank_row and @has_true_shift(tape, table)))
}

// The message starts at `start`, and only a leader or the tape's end comes after it.
pub spec fn Position.is_after_message(self, tape: Tape, start: Int, leader_size: Int) -> Bool {
  span = @message.span
  span.start == start
    and is_undivided(tape.rows, span, leader_size)
    and is_blank(tape.rows, span.end, @next_start)
    and (@next_start == tape.size or @next_start - span.end >= leader_size)
}

pub fn Splitter.start(self, tape: Tape) -> Position {
  claim result.is_on(tape, @table) and is_blank(tape.rows, 0, result.next_start)

  next_start = next_punched(tape, 0)
  Position { next_start, in_figures: next_start > 0 and @figures_shift == blank_row }
}

// Reads the next message, or returns false if there are no more.
pub simd fn Splitter.advance(self, tape: Tape, edit position: Position) -> Bool {
  proved require position.is_on(tape, @table)
  claim never panics
  claim terminates
  claim position.is_on(tape, @table)
  claim result == (old position.next_start < tape.size)
  claim if not result { position.next_start == tape.size }
  claim if result { position.message.is_on(tape, @table) }
  claim if result {
    position.is_after_message(tape, old position.next_start, @leader_size)
  }

  start = position.next_start
  if start == tape.size { return false }

  var gap_end = start  // Where the last gap ended, so that none is measured twice.
  @read_message(tape, edit position, at => {
    invariant is_one_message(tape, start, at, gap_end, @leader_size)

    // The padding is blank, so every message comes to a gap that ends it.
    var blank = rows_equal_to(tape.block(at), blank_row)
    spec var seen = 0
    while blank != 0 {
      invariant 0 <= seen <= 64
      invariant every k in 0..64 {
        has_bit(blank, k) == (k >= seen and tape.rows[at + k] == blank_row)
      }

      invariant is_one_message(tape, start, at + seen, gap_end, @leader_size)

      lane = masks.first_set_bit(blank)
      blank = masks.clear_first_set_bit(blank)
      gap = at + lane
      prove every row in at + seen..gap { tape.rows[row] != blank_row }
      prove is_one_message(tape, start, gap, gap_end, @leader_size)
      spec seen = lane + 1
      if gap < gap_end { continue }
      gap_end = next_punched(tape, gap)
      if gap_end == tape.size or gap_end - gap >= @leader_size {
        return Span { start: gap, end: gap_end }
      }
    }

    none
  })

  true
}

// Reads a message that's already known to end at this leader, whatever blank rows it has before it.
pub simd fn Splitter.advance_past(self, tape: Tape, leader: Span, edit position: Position) {
  require position.next_start <= leader.start, leader.end <= tape.size
  proved require position.has_true_shift(tape, @table)
  proved require is_blank(tape.rows, leader.start, leader.end), tape.rows[leader.start] == blank_row
  claim never panics
  claim terminates
  claim position.message.span == Span { start: old position.next_start, end: leader.start }
  claim position.message.is_on(tape, @table) and position.next_start == leader.end
  claim leader.start == leader.end or position.has_true_shift(tape, @table)

  @read_message(tape, edit position, at => {
    if leader.start < at + block_size { leader } else { none }
  })
}

// Classifies the next message's rows a block at a time. `leader_in` is given each block's first
// row, and returns the leader that ends the message, if that starts in the block.
inline fn Splitter.read_message(
  self,
  tape: Tape,
  edit position: Position,
  leader_in: fn(Int) -> Span?,
) {
  proved require position.has_true_shift(tape, @table)

  start = position.next_start
  edit blocks = position.message.blocks
  blocks.clear()
  var at = start, in_figures = position.in_figures, all_unreadable: u64 = 0
  loop {
    invariant at == start + blocks.size * block_size

    // The carry from block to block is the plain decoder's shift.
    invariant in_figures == is_in_figures(@table, tape.rows, at)
    invariant every index in 0..blocks.size {
      blocks[index].describes(@table, tape.rows, start + index * block_size)
    }

    unreadable = unreadable_rows(tape.block(at))
    all_unreadable |= unreadable
    block = @classify(tape, at, in_figures, unreadable)
    in_figures = (block.figures >> 63) == 1
    blocks.push(block)

    if leader_in(at) is some(leader) {
      proof if leader.start < leader.end and is_blank(tape.rows, leader.start, leader.end) {
        decoder.blanks_keep_the_shift(@table, tape.rows, leader.start, leader.end)
      }

      blocks[0].suspect_first_row()
      position.message.span = Span { start, end: leader.start }
      position.has_unreadable = position.has_unreadable or all_unreadable != 0
      position.next_start = leader.end

      // Blank tape may be a shift, so this is the state after the leader's first row.
      position.in_figures = ((block.figures >> (leader.start - at)) & 1) == 1
      return
    }

    at += block_size
  }
}

// No gap that starts before `end` ends the message, and the last one that was measured ends at
// `gap_end`.
spec fn is_one_message(tape: Tape, start: Int, end: Int, gap_end: Int, leader_size: Int) -> Bool {
  0 <= start <= gap_end < tape.size
    and start <= end <= tape.size
    and tape.rows[gap_end] != blank_row
    and has_no_leader(tape.rows, start, max(end, gap_end), leader_size)
    and every at in gap_end..end { tape.rows[at] != blank_row }
}

inline fn Splitter.classify(
  self,
  tape: Tape,
  at: Size,
  in_figures: Bool,
  unreadable: u64,
) -> Block {
  require at <= tape.size
  proved require in_figures == is_in_figures(@table, tape.rows, at)
  claim result.describes(@table, tape.rows, at)

  rows = tape.block(at)
  to_letters = rows_equal_to(rows, @letters_shift)
  to_figures = rows_equal_to(rows, @figures_shift)
  figures = spread_shifts(to_letters, to_figures, in_figures)
  suspects = figures & (@sieve.suspects(tape, at) | unreadable)
  Block { shifts: to_letters | to_figures, figures, suspects }
}

inline fn next_punched(tape: Tape, from: Size) -> Size {
  require from <= tape.size
  claim result <= tape.size and is_blank(tape.rows, from, result)
  claim result == tape.size or tape.rows[result] != blank_row

  tape.find(from, block => ~rows_equal_to(block, blank_row))
}
