// Tells figures that someone meant, such as £12.50 or (3/4), from words that were read in the
// wrong shift, such as 5£3. A *group* is a run of figures between spaces.
part proofs/figures

import masks
import ./code { CodeTable, Glyph, blank_row, max_row }
import ./decoder { is_shift }
import ./tape { Span, Tape, block_size }

pub type Class = digit | opener | joiner | point | dash | mark | silent | space

// What the start of a group looks like. A plausible group has a number, or none, and then at most
// two marks. A number is digits, with single joiners between them. Up to two *signs* may open it.
// A sign is an opener or a dash, or a point if it's next to the digit.
pub type Shape = empty | opened | two_signs | number | joined | one_mark | two_marks | garbled

table next_shape(shape: Shape, class: Class) -> Shape {
  :one_mark or :two_marks or :garbled | :digit                     => :garbled
  _                                   | :digit                     => :number
  :empty                              | :opener or :dash           => :opened
  :opened                             | :opener or :dash or :point => :two_signs
  :empty or :number                   | :point                     => :joined
  :number                             | :joiner or :dash           => :joined
  :empty or :number                   | _                          => :one_mark
  :opened or :joined or :one_mark     | _                          => :two_marks
  _                                   | _                          => :garbled
}

pub fn Shape.after(self, class: Class) -> Shape {
  if class is :silent { self } else { next_shape(self, class) }
}

pub type Figures { classes: [Class; 256] }

pub fn Figures.new(table: CodeTable) -> Figures {
  var classes = [Class.mark; 256]
  for byte in 0..256 { classes[byte] = class_of(table.glyph(u8(byte), :figures)) }
  Figures { classes }
}

fn class_of(glyph: Glyph) -> Class {
  match glyph.kind {
    :digit => :digit
    :silent => :silent
    :space => :space
    :letter | :mark => match glyph.text[..] {
      "(" | "£" | "$" | "+" => :opener
      "," | ":" | "/" => :joiner
      "." => :point  // Each of these two can open a number or join two.
      "-" => :dash
      else => :mark
    }
  }
}

pub fn Figures.class(self, row: u8) -> Class { @classes[row] }

// The shape of the last group in the rows from `start` up to `end`.
pub spec fn Figures.shape(self, rows: [u8], start: Int, end: Int) -> Shape {
  if not (0 <= start < end <= rows.size) { return :empty }
  class = @class(rows[end - 1])
  if class is :space { :empty } else { @shape(rows, start, end - 1).after(class) }
}

// No group runs on from the row before `at` to that row.
pub spec fn Figures.is_group_edge(self, rows: [u8], at: Int) -> Bool {
  not (0 < at < rows.size) or @class(rows[at - 1]) is :space or @class(rows[at]) is :space
}

// A group's rows end at a space or with the passage. There may be none.
pub data Group { end: Size, is_garbled: Bool }

pub fn Figures.group_from(self, rows: [u8], start: Size) -> Group {
  require start <= rows.size
  claim start <= result.end <= rows.size
  claim every at in start..result.end { @class(rows[at]) is not :space }
  claim result.end == rows.size or @class(rows[result.end]) is :space
  claim result.is_garbled == (@shape(rows, start, result.end) is :garbled)

  var shape = Shape.empty, end = start
  while end < rows.size and @class(rows[end]) is not :space {
    invariant shape == @shape(rows, start, end)

    shape = shape.after(@class(rows[end]))
    end += 1
  }

  Group { end, is_garbled: shape is :garbled }
}

// The rows from `start` up to `end` are the passage's first group, and it's one or two marks, or
// one mark's row repeated. Silent rows don't count.
pub spec fn Figures.is_opening_punctuation(self, passage: [u8], start: Int, end: Int) -> Bool {
  0 <= start < end <= passage.size
    and (every at in 0..start { @class(passage[at]) is :space | :silent })
    and @class(passage[start]) is not :silent
    and (every at in start..end { @class(passage[at]) is not :space | :digit })
    and (end == passage.size or @class(passage[end]) is :space)
    and (passage[start..end].count(row => @class(row) is not :silent) <= 2
      or every at in start..end {
        passage[at] == passage[start] or @class(passage[at]) is :silent
      })
}

// A shift before `shift_at` comes after any punctuation that opens the passage.
pub spec fn Figures.keeps_opening(self, rows: [u8], passage: Span, shift_at: Int) -> Bool {
  passage.end <= rows.size and every start: Int, end: Int {
    if @is_opening_punctuation(rows[passage.start..passage.end], start, end) {
      passage.start + end <= shift_at
    }
  }
}

// Finds garbled groups with vectors. Unless a group has a silent row, it's garbled just if some
// three rows that end in it match one of these patterns, other than two signs and a digit at its
// start. A shift counts as a space.
const patterns: List<[List<Class>; 3]> = [
  [marks, marks, marks + [:digit]],
  [[:space], [:joiner, :mark], [:digit]],
  [[:digit], [:opener, :mark], [:digit]],
  [[:silent], Class.all, Class.all],  // This one isn't garbled, but the others can't see past it.
  [[:opener, :dash], [:opener, :dash, :point], [:digit]],  // Two signs. These match the first too.
]

// A set of patterns has a bit for each.
const all_patterns = u8.max_value()
const two_signs_pattern: u8 = 1 << (patterns.size - 1)

const marks: List<Class> = [:opener, :joiner, :point, :dash, :mark]

// For each of the three places, each class has a bit for each pattern that allows it there.
const pattern_bits: [[u8; Class.all.size]; 3] = bits_of_patterns()

fn bits_of_patterns() -> [[u8; Class.all.size]; 3] {
  var bits = [[u8(0); Class.all.size]; 3]
  for bit, pattern in patterns {
    for place in 0..3 {
      for class in pattern[place] { bits[place][Int(class)] |= u8(1) << bit }
    }
  }

  bits
}

pub spec fn Figures.sieve_class(self, table: CodeTable, row: u8) -> Class {
  if is_shift(table, row) { :space } else { @class(row) }
}

// One of the `wanted` patterns begins at this row.
pub spec fn Figures.has_pattern(self, table: CodeTable, rows: [u8], at: Int, wanted: u8) -> Bool {
  0 <= at < rows.size - 2
    and patterns_match(
      @sieve_class(table, rows[at]),
      @sieve_class(table, rows[at + 1]),
      @sieve_class(table, rows[at + 2]),
      wanted,
    )
}

// A pattern begins at this row, and it isn't the start of a number.
pub spec fn Figures.has_garbling(self, table: CodeTable, rows: [u8], at: Int) -> Bool {
  @has_pattern(table, rows, at, all_patterns)
    and not (at > 0
      and @sieve_class(table, rows[at - 1]) is :space
      and @has_pattern(table, rows, at, two_signs_pattern))
}

// The same bits for each row. The tables fill a vector, so that a shuffle can read them as they
// are.
pub type Sieve {
  pub readonly figures: ProofOnly<Figures>,
  pub readonly table: ProofOnly<CodeTable>,
  places: [[u8; 64]; 3],
}
  claim every row in 0..32 {
    has_bits_of(@places, row, @figures.sieve_class(@table, u8(row)))
  }

spec fn has_bits_of(places: [[u8; 64]; 3], row: Int, class: Class) -> Bool {
  0 <= row < 64 and every place in 0..3 { places[place][row] == pattern_bits[place][Int(class)] }
}

pub fn Sieve.new(figures: Figures, table: CodeTable) -> Sieve {
  claim result.figures == figures and result.table == table

  var places = [[u8(0); 64]; 3]
  for row in blank_row..max_row + 1 {
    class: Class = if row == table.letters_shift or row == table.figures_shift {
      :space
    } else {
      figures.class(row)
    }

    for place in 0..3 { places[place][row] = pattern_bits[place][Int(class)] }
  }

  Sieve { figures: proof_only(figures), table: proof_only(table), places }
}

// Returns the rows of the block at `start` where a pattern begins, if they're read in figures. The
// answer means nothing for a pattern that has an unreadable row.
pub inline fn Sieve.suspects(self, tape: Tape, start: Size, wanted: u8 = all_patterns) -> u64 {
  require start <= tape.size
  claim every k in 0..64 {
    if every at in start + k..start + k + 3 { tape.rows[at] <= max_row } {
      has_bit(result, k) == @figures.has_pattern(@table, tape.rows, start + k, wanted)
    }
  }

  rows = tape.rows[start..start + block_size + 2]
  (first, second, third) = (@places[0], @places[1], @places[2])
  masks.bitmask_x64(k => {
    (first[rows[k] & 63] & second[rows[k + 1] & 63] & third[rows[k + 2] & 63] & wanted) != 0
  })
}

// The same, without the numbers that open with two signs. `boundaries` has the block's spaces and
// shifts.
pub inline fn Sieve.garbling(self, tape: Tape, start: Size, boundaries: u64) -> u64 {
  require start <= tape.size

  signed_numbers = @suspects(tape, start, two_signs_pattern) & (boundaries <<% 1)
  @suspects(tape, start) & ~signed_numbers
}
