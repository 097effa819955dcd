// A captured tape, with masks that say what each row is. Each block of 64 rows is classified by a
// few vector comparisons, and everything after that finds its way by the masks' bits.
//
// Rows are counted from 0 here, and from 1 in what the user reads.
import masks
import ./code { CodeTable, Shift, blank_row, max_row }

pub const block_size = 64

// Each mask has a bit for each row of the block, and the first row has the lowest.
pub data Block {
  blank: u64,
  erased: u64,  // Punched out. If the table makes that a shift, it's in `shifts` instead.
  shifts: u64,
  figures: u64,     // The machine is in figures once it has read the row.
  unreadable: u64,  // The byte has more than five holes.
}

// The rows from `start` up to, but not including, `end`.
pub data Span { start: Size, end: Size } where start <= end

pub type Tape {
  pub readonly size: Size,
  pub readonly rows: List<u8>,  // Padded with blank rows to a whole number of blocks, and one more.
  pub readonly blocks: List<Block>,
} where size <= rows.size and rows.size == blocks.size * block_size

pub fn Tape.new(take rows: List<u8>, table: CodeTable) -> Tape {
  size = rows.size
  rows.grow_to(size.round_up(block_size) + block_size, blank_row)
  blocks = classify(rows, table)
  Tape { size, rows, blocks }
}

simd fn classify(rows: [u8], table: CodeTable) -> List<Block> {
  letters_shift = table.letters_shift
  figures_shift = table.figures_shift
  var blocks = List<Block>(), in_figures = false
  blocks.reserve(rows.size / block_size)
  for index in 0..rows.size / block_size {
    block = rows[index * block_size..(index + 1) * block_size]
    to_letters = rows_equal_to(block, letters_shift)
    to_figures = rows_equal_to(block, figures_shift)
    figures = spread_shifts(to_letters, to_figures, in_figures)
    in_figures = (figures >> 63) == 1
    blocks.push(Block {
      blank: rows_equal_to(block, blank_row),
      erased: if table.erase is some(erase) { rows_equal_to(block, erase) } else { 0 },
      shifts: to_letters | to_figures,
      figures,
      unreadable: masks.bitmask_x64(k => block[k] > max_row),
    })
  }

  blocks
}

pub inline fn rows_equal_to(block: [u8], row: u8) -> u64 {
  require block.size == block_size

  masks.bitmask_x64(k => block[k] == row)
}

// Returns the rows after which the machine is in figures. A shift state travels like the carry of a
// sum: a figures shift starts one, a letters shift stops it, and any other row passes it on. So one
// addition spreads the state over the whole block.
pub inline fn spread_shifts(to_letters: u64, to_figures: u64, starts_in_figures: Bool) -> u64 {
  claim if (to_letters & to_figures) == 0 {
    every k in 0..64 {
      has_bit(result, k)
        == (has_bit(to_figures, k)
          or (not has_bit(to_letters, k)
            and if k == 0 { starts_in_figures } else { has_bit(result, k - 1) }))
    }
  } by bits

  sum = ~to_letters +% to_figures +% u64(Int(starts_in_figures))
  to_figures | (~to_letters & ~sum)
}

pub fn Tape.whole(self) -> Span { Span { start: 0, end: @size } }

// The shift that the machine is in once it has read this row.
pub fn Tape.shift_at(self, row: Size) -> Shift {
  require row < @size

  figures = @blocks[row / block_size].figures
  if ((figures >> (row % block_size)) & 1) == 1 { :figures } else { :letters }
}

// Returns the first row from `start` up to `end` whose bit is set in `mask`, or else `end`.
pub inline fn Tape.find(self, start: Size, end: Size, mask: fn(Block) -> u64) -> Size {
  require start <= end <= @size
  claim start <= result <= end

  var at = start
  while at < end {
    ahead = mask(@blocks[at / block_size]) >> (at % block_size)
    if ahead != 0 { return min(at + masks.first_set_bit(ahead), end) }
    at += block_size - at % block_size
  }

  end
}

// Counts the rows of the span whose bits are set in `mask`.
pub inline fn Tape.count(self, span: Span, mask: fn(Block) -> u64) -> Int {
  require span.end <= @size

  var total = 0
  for index in span.block_start()..span.block_end() {
    total += (mask(@blocks[index]) & span.mask_in(index)).count_ones()
  }

  total
}

// The blocks that a span touches are `block_start()..block_end()`.
pub fn Span.block_start(self) -> Size { @start / block_size }
pub fn Span.block_end(self) -> Size { @end.ceil_div(block_size) }

// The rows of one block that are in the span.
pub inline fn Span.mask_in(self, block_index: Size) -> u64 {
  first_row = block_index * block_size
  first_bits(@end - first_row) & ~first_bits(@start - first_row)
}

pub inline fn first_bits(count: Int) -> u64 {
  if count <= 0 { 0 } else if count >= 64 { u64.max_value() } else { (u64(1) << count) - 1 }
}
