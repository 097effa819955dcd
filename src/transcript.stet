// The literal transcript: what a teleprinter would print for the rows, with nothing mended.
import masks
import ./code { CodeTable, Shift }
import ./tape { Span, Tape, block_size }

// The code table in a form that vector shuffles can read, with one byte for each row.
pub type Printer { pub readonly table: CodeTable, in_letters: [u8; 32], in_figures: [u8; 32] }

// These stand for a glyph that isn't exactly one byte. No glyph of one byte has either value.
const no_text: u8 = 0
const long_text: u8 = 255

pub fn Printer.new(table: CodeTable) -> Printer {
  Printer { table, in_letters: column(table, :letters), in_figures: column(table, :figures) }
}

fn column(table: CodeTable, shift: Shift) -> [u8; 32] {
  var bytes = [no_text; 32]
  for row in 0..32 {
    bytes[row] = match table.glyph(u8(row), shift).text.bytes {
      [] => no_text
      [byte] => byte
      else => long_text
    }
  }

  bytes
}

// Adds the text of the span's rows to `out`.
pub simd fn Printer.transcribe(self, tape: Tape, span: Span, edit out: List<u8>) {
  require span.end <= tape.size

  for index in span.block_start()..span.block_end() {
    rows = tape.rows[index * block_size..(index + 1) * block_size]
    block = tape.blocks[index]
    line = @look_up(rows, block.figures)

    // Runs of one-byte glyphs are copied whole, and rows that print nothing are never visited.
    wanted = span.mask_in(index)
    long = wanted & (block.unreadable | masks.bitmask_x64(k => line[k] == long_text))
    short = wanted & ~long & masks.bitmask_x64(k => line[k] != no_text)
    var starts = long | (short & ~(short <<% 1))
    while starts != 0 {
      first = masks.first_set_bit(starts)
      starts = masks.clear_first_set_bit(starts)
      run_size = masks.first_set_bit(~(short >> first))
      if run_size > 0 {
        out.extend(line[first..first + run_size])
      } else {
        out.extend(@table.glyph(rows[first], tape.shift_at(index * block_size + first)).text)
      }
    }
  }
}

// Returns each row's byte from the column of its shift. An unreadable row's byte means nothing.
inline fn Printer.look_up(self, rows: [u8], figures: u64) -> [u8; block_size] {
  require rows.size == block_size

  in_letters = @in_letters
  in_figures = @in_figures
  var line = [no_text; block_size]
  for k in 0..block_size {
    row = Int(rows[k] & 31)
    line[k] = if ((figures >> k) & 1) == 1 { in_figures[row] } else { in_letters[row] }
  }

  line
}
