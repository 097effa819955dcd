// The literal transcript: what a teleprinter would print for the rows, with nothing mended.
import masks
import ./code { CodeTable, max_row }
import ./messages { Message }
import ./packing { Line, bytes_before }
import ./page { Page }
import ./tape { Span, Tape, block_size, first_bits }

// The code table in a form that vectors can use. A *slot* is a row in letters, 32 more than a row
// in figures, or `unreadable_slot`. A glyph is *long* if it has several bytes.
pub type Printer {
  bytes: Line,  // A glyph's only byte, the second of its two, `no_text` or `longer_text`.
  leads: Line,  // The first of a glyph's two bytes, or else `no_text`.
  texts: List<Text>,
  starts: [[u8; start_size]; slot_count],  // Each text, cut or padded to one size.
  block_room: Size,                        // The most that printing a block can write.
} where texts.size == slot_count

const unreadable_slot = 64
const slot_count = 65
const start_size = 16

// UTF-8 has neither of these in a glyph. Like `longer_text`, a second byte isn't ASCII.
const no_text: u8 = 0
const longer_text: u8 = 255
const max_ascii: u8 = 127

// Each line after the first begins with `indent` spaces.
pub fn Printer.new(table: CodeTable, indent: Size = 0) -> Printer {
  texts = List.filled_by(slot_count, slot => {
    row = if slot == unreadable_slot { max_row + 1 } else { u8(slot % 32) }
    text = table.glyph(row, if slot < 32 { :letters } else { :figures }).text
    text.replace("\n", "\n" + " ".repeat(indent))
  })

  var bytes: Line = [no_text; 64], leads: Line = [no_text; 64]
  for slot in 0..64 {
    (leads[slot], bytes[slot]) = match texts[slot].bytes {
      [] => (no_text, no_text)
      [byte] => (no_text, byte)
      [lead, byte] if byte > max_ascii => (lead, byte)
      else => (no_text, longer_text)
    }
  }

  var starts = [[u8(0); start_size]; slot_count], longest: Size = start_size
  for slot, text in texts {
    start = text.bytes.first_items(start_size)
    starts[slot][..start.size].copy_from(start)
    longest = max(longest, text.size)
  }

  Printer { bytes, leads, texts, starts, block_room: block_size * longest + block_size }
}

// A block whose glyphs have been looked up. The masks have only the rows that are to be printed.
type Glyphs {
  line: Line,    // A byte for each row, as in Printer.bytes.
  counts: Line,  // How many rows print nothing, up to each one.
  prints: u64,
  long: u64,
  size: ProofOnly<Int>,  // How many rows are to be printed.
}
  claim packing.counts_gaps(@line, @counts) and 0 <= @size <= block_size
  claim every k in 0..64 { has_bit(@prints, k) == (k < @size and @line[k] != no_text) }

// Looking a block up and printing it make one long chain of steps, which the processor can't
// overlap with the next block's. So a batch of blocks is looked up first, and then printed.
const batch_size = 32

// Room for a batch, which can be used again for each message.
pub type Batch { blocks: [Glyphs; batch_size] }

const no_glyphs = Glyphs([no_text; 64], 0)

pub fn Batch.new() -> Batch { Batch { blocks: [no_glyphs; batch_size] } }

// Adds the message's text to `out`.
pub simd fn Printer.transcribe(
  self,
  tape: Tape,
  message: Message,
  edit batch: Batch,
  edit out: Page,
) {
  Span { start, end } = message.span
  (bytes, leads) = (@bytes, @leads)
  for first in 0..(end - start).ceil_div(block_size) by batch_size {
    remaining = end - start - first * block_size
    count = min(batch_size, remaining.ceil_div(block_size))
    rows = tape.rows[end - remaining..][..count * block_size]
    blocks = message.blocks[first..first + count]
    for index in 0..count {
      block = rows.chunk(index, block_size)
      line = look_up(bytes, block, blocks[index].figures, longer_text)
      batch.blocks[index] = with_leads(line, look_up(leads, block, blocks[index].figures, no_text))
    }

    batch.blocks[count - 1].keep(remaining - (count - 1) * block_size)
    var index: Size = 0
    while index < count {
      out.write_some(@block_room, (edit room) => {
        var size: Size = 0
        while index < count and size <= room.size - @block_room {
          size = @print(
            batch.blocks[index],
            rows.chunk(index, block_size),
            blocks[index].figures,
            edit room,
            size,
          )
          index += 1
        }

        size
      })
    }
  }
}

// Adds a passage's text to `out`, in figures before the row `shift_at` and in letters from there
// on.
pub simd fn Printer.read_passage(self, tape: Tape, passage: Span, shift_at: Size, edit out: Page) {
  for at in passage.start..passage.end by block_size {
    figures = first_bits(max(shift_at - at, 0))
    line = look_up(@bytes, tape.block(at), figures, longer_text)
    var glyphs = Glyphs(line, long_in(line))
    glyphs.keep(passage.end - at)
    out.write(@block_room, (edit room) => @print(glyphs, tape.block(at), figures, edit room, 0))
  }
}

inline fn Glyphs.new(line: Line, long: u64) -> Glyphs {
  gaps = gaps_in(line)
  Glyphs {
    line,
    counts: packing.gaps_up_to(line, gaps),
    prints: ~gaps,
    long,
    size: proof_only(block_size),
  }
}

// A glyph of two bytes, such as £, tends to follow a shift. Wherever one follows a row that prints
// nothing, this puts its first byte in that row's lane, so that it no longer counts as long.
inline fn with_leads(line: Line, leads: Line) -> Glyphs {
  var filled = line
  for k in 0..64 {
    filled[k] = if line[k] == no_text and k < 63 { leads[(k + 1) % 64] } else { line[k] }
  }

  Glyphs(filled, long_in(line) ^ ((gaps_in(line) ^ gaps_in(filled)) <<% 1))
}

inline fn gaps_in(line: Line) -> u64 { masks.bitmask_x64(k => line[k] == no_text) }
inline fn long_in(line: Line) -> u64 { masks.bitmask_x64(k => line[k] > max_ascii) }

inline fn Glyphs.keep(edit self, count: Size) {
  @prints &= first_bits(count)
  @long &= first_bits(count)
  @size = proof_only(min(@size, count))
}

// Writes the text at `start`, and returns its end. Every glyph is first packed as one byte. Each
// long one is then written over its byte, and followed by the rest of the block again.
inline fn Printer.print(
  self,
  glyphs: Glyphs,
  rows: [u8],
  figures: u64,
  edit out: [u8],
  start: Size,
) -> Size {
  require rows.size == block_size

  proof packing.mask_counts_lanes(glyphs.line, glyphs.prints, glyphs.size, false)
  proof packing.more_lanes(glyphs.line, glyphs.size, 64)
  count = glyphs.prints.count_ones()
  packed = packing.pack(glyphs.line, glyphs.counts, count)
  out[start..start + block_size].copy_from(packed)

  var long = glyphs.long, origin = start
  while long != 0 {
    before = (glyphs.prints & ~long & (long - 1)).count_ones()
    slot = slot_of(rows, figures, masks.first_set_bit(long))
    long = masks.clear_first_set_bit(long)
    text = @texts[slot].bytes
    at = origin + before
    out[at..at + start_size].copy_from(@starts[slot])

    // A call to copy the rest would cost the common case its registers.
    var k = start_size
    while k < text.size {
      out[at + k] = text[k]
      k += 1
    }

    out[at + text.size..at + text.size + block_size].copy_from(after(packed, before + 1))
    origin += text.size - 1
  }

  origin + count
}

// Returns the line's bytes from `start` on. What comes after them means nothing.
inline fn after(line: Line, start: Size) -> Line {
  var rest: Line = [0; 64]
  for k in 0..64 { rest[k] = line[(u8(k) +% u8.wrap(start)) & 63] }
  rest
}

inline fn slot_of(rows: [u8], figures: u64, lane: Size) -> Size {
  require lane < block_size, rows.size == block_size

  readable = Int(rows[lane]) + 32 * Int((figures >> lane) & 1)
  if rows[lane] > max_row { unreadable_slot } else { readable }
}

// Returns each row's byte from the column of its shift.
inline fn look_up(by_slot: Line, rows: [u8], figures: u64, if_unreadable: u8) -> Line {
  require rows.size == block_size

  var slots: Line = [0; 64], line: Line = [0; 64]
  for k in 0..64 {
    // Testing the mask by its bytes makes this one instruction.
    is_in_figures = (figures.le_bytes()[k / 8] & (u8(1) << (k % 8))) != 0
    slots[k] = if is_in_figures { rows[k] | 32 } else { rows[k] }
  }

  for k in 0..64 {
    line[k] = if rows[k] > max_row { if_unreadable } else { by_slot[slots[k] & 63] }
  }

  line
}
