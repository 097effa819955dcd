// Prints rows as a teleprinter would. That gives a message's literal transcript and its corrected
// reading, and a passage's text with a proposed shift and without.
part proofs/transcript

import masks
import ./code { CodeTable, blank_row, max_row }
import ./decoder { decoded, glyph_text, read_as }
import ./messages { Message }
import ./packing { Line, bytes_before }
import ./page { Page }
import ./tape { Span, Tape, block_size, first_bits }

// The code table in a form that vectors can use. A *slot* is a row in letters, 32 more than a row
// in figures, or `unreadable_slot`. A glyph is *long* if it has several bytes.
pub type Printer {
  pub readonly table: ProofOnly<CodeTable>,
  pub readonly line_end: ProofOnly<List<u8>>,
  bytes: Line,  // A glyph's only byte, the second of its two, `no_text` or `longer_text`.
  leads: Line,  // The first of a glyph's two bytes, or else `no_text`.
  texts: List<Text>,
  starts: [[u8; start_size]; slot_count],  // Each text, cut or padded to one size.
  block_room: Size,                        // The most that printing a block can write.
  longest: ProofOnly<Int>,
} where texts.size == slot_count
  claim @block_room == block_size * @longest + block_size and @longest >= start_size
  claim every text in @texts { text.size <= @longest }
  claim every slot in 0..slot_count { @texts[slot] == slot_text(@table, slot, @line_end) }
  claim every slot in 0..64 { stands_for(@leads[slot], @bytes[slot], @texts[slot].bytes) }
  claim every slot in 0..slot_count { is_start_of(@starts[slot], @texts[slot].bytes) }

const unreadable_slot = 64
const slot_count = 65
const start_size = 16

// UTF-8 has neither of these in a glyph. Like `longer_text`, a second byte isn't ASCII.
const no_text: u8 = 0
const longer_text: u8 = 255
const max_ascii: u8 = 127

// `line_end` is what a line's end prints, which can indent the next line.
pub fn Printer.new(table: CodeTable, line_end: Str = "\n") -> Printer {
  claim result.table == table and result.line_end == line_end

  texts = List.filled_by(slot_count, slot => {
    row = if slot == unreadable_slot { max_row + 1 } else { u8(slot % 32) }
    text = table.glyph(row, if slot < 32 { :letters } else { :figures }).text
    Text(if text == "\n" { line_end } else { text })
  })

  var bytes: Line = [no_text; 64], leads: Line = [no_text; 64]
  for slot in 0..64 {
    (leads[slot], bytes[slot]) = match texts[slot].bytes {
      [] => (no_text, no_text)
      [byte] if no_text < byte <= max_ascii => (no_text, byte)
      [lead, byte] if lead != no_text and byte > max_ascii => (lead, byte)
      else => (no_text, longer_text)
    }
  }

  var starts = [[u8(0); start_size]; slot_count], longest: Size = start_size
  for slot, text in texts {
    start = text.bytes.first_items(start_size)
    starts[slot][..start.size].copy_from(start)
    longest = max(longest, text.size)
  }

  Printer {
    table: proof_only(table),
    line_end: proof_only(line_end.bytes),
    bytes,
    leads,
    texts,
    starts,
    block_room: block_size * longest + block_size,
    longest: proof_only(longest),
  }
}

// A block whose glyphs have been looked up. The masks have only the rows that are to be printed.
type Glyphs {
  line: Line,    // A byte for each row, as in Printer.bytes.
  counts: Line,  // How many rows print nothing, up to each one.
  prints: u64,
  long: u64,
  size: ProofOnly<Int>,  // How many rows are to be printed.
}
  claim packing.counts_gaps(@line, @counts) and 0 <= @size <= block_size
  claim every k in 0..64 { has_bit(@prints, k) == (k < @size and @line[k] != no_text) }

// Looking a block up and printing it make one long chain of steps, which the processor can't
// overlap with the next block's. So a batch of blocks is looked up first, and then printed.
const batch_size = 32

// Room for a batch, which can be used again for each message.
pub type Batch { blocks: [Glyphs; batch_size] }

const no_glyphs = Glyphs([no_text; 64], 0)

pub fn Batch.new() -> Batch { Batch { blocks: [no_glyphs; batch_size] } }

// Adds the message's text to `out`.
pub simd fn Printer.transcribe(
  self,
  tape: Tape,
  message: Message,
  edit batch: Batch,
  edit out: Page,
) {
  proved require message.is_on(tape, @table)
  claim out.text()
    == (old out).text()
      + decoded(@table, tape.rows, message.span.start, message.span.end, @line_end)

  Span { start, end } = message.span
  spec before = out.text()
  (bytes, leads) = (@bytes, @leads)
  for first in 0..(end - start).ceil_div(block_size) by batch_size {
    invariant out.text()
      == before + decoded(@table, tape.rows, start, min(start + first * block_size, end), @line_end)

    remaining = end - start - first * block_size
    count = min(batch_size, remaining.ceil_div(block_size))
    rows = tape.rows[end - remaining..][..count * block_size]
    blocks = message.blocks[first..first + count]
    spec at = end - remaining
    for index in 0..count {
      invariant every done in 0..index {
        batch.blocks[done].can_end_anywhere(
          self,
          block_at(tape.rows, at + done * 64),
          blocks[done].figures,
        )
      }

      block = rows.chunk(index, block_size)
      line = look_up(bytes, block, blocks[index].figures, longer_text)
      lead_line = look_up(leads, block, blocks[index].figures, no_text)
      batch.blocks[index] = with_leads(line, lead_line)
      proof leads_change_nothing(
        self,
        block,
        blocks[index].figures,
        line,
        lead_line,
        batch.blocks[index],
      )
    }

    spec whole = batch.blocks[count - 1]
    batch.blocks[count - 1].keep(remaining - (count - 1) * block_size)
    proof cut_at_message_end(self, tape, message, first + count - 1, whole, batch.blocks[count - 1])
    var index: Size = 0
    while index < count {
      invariant out.text()
        == before + decoded(@table, tape.rows, start, min(at + index * 64, end), @line_end)

      spec written = out.text()
      out.write_some(@block_room, (edit room) => {
        var size: Size = 0
        while index < count and size <= room.size - @block_room {
          invariant written + room[..size]
            == before + decoded(@table, tape.rows, start, min(at + index * 64, end), @line_end)

          proof block_is_decoded(self, tape, message, first + index, batch.blocks[index].size)
          size = @print(
            batch.blocks[index],
            rows.chunk(index, block_size),
            blocks[index].figures,
            edit room,
            size,
          )
          index += 1
        }

        size
      })
    }
  }
}

// Adds a passage's text to `out`, in figures before the row `shift_at` and in letters from there
// on.
pub simd fn Printer.read_passage(self, tape: Tape, passage: Span, shift_at: Size, edit out: Page) {
  require passage.end <= tape.size
  claim out.text()
    == (old out).text()
      + read_as(@table, tape.rows, passage.start, shift_at, passage.end, @line_end)

  for at in passage.start..passage.end by block_size {
    figures = first_bits(max(shift_at - at, 0))
    line = look_up(@bytes, tape.block(at), figures, longer_text)
    var glyphs = Glyphs(line, long_in(line))
    glyphs.keep(passage.end - at)
    proof without_leads(self, tape.block(at), figures, glyphs)
    proof block_is_read(self, tape.rows, passage.start, shift_at, at, figures, glyphs.size)
    out.write(@block_room, (edit room) => @print(glyphs, tape.block(at), figures, edit room, 0))
  }
}

inline fn Glyphs.new(line: Line, long: u64) -> Glyphs {
  claim result.line == line and result.long == long and result.size == block_size

  gaps = gaps_in(line)
  Glyphs {
    line,
    counts: packing.gaps_up_to(line, gaps),
    prints: ~gaps,
    long,
    size: proof_only(block_size),
  }
}

// A glyph of two bytes, such as £, tends to follow a shift. Wherever one follows a row that prints
// nothing, this puts its first byte in that row's lane, so that it no longer counts as long.
inline fn with_leads(line: Line, leads: Line) -> Glyphs {
  claim result.has_leads(line, leads)

  var filled = line
  for k in 0..64 {
    filled[k] = if line[k] == no_text and k < 63 { leads[(k + 1) % 64] } else { line[k] }
  }

  prove every k in 0..64 {
    filled[k] == if is_moved(line, leads, k + 1) { leads[k + 1] } else { line[k] }
  }

  Glyphs(filled, long_in(line) ^ ((gaps_in(line) ^ gaps_in(filled)) <<% 1))
}

inline fn gaps_in(line: Line) -> u64 {
  claim every k in 0..64 { has_bit(result, k) == (line[k] == no_text) }

  masks.bitmask_x64(k => line[k] == no_text)
}

inline fn long_in(line: Line) -> u64 {
  claim every k in 0..64 { has_bit(result, k) == (line[k] > max_ascii) }

  masks.bitmask_x64(k => line[k] > max_ascii)
}

inline fn Glyphs.keep(edit self, count: Size) {
  claim @is_cut_from(old self, count)

  @prints &= first_bits(count)
  @long &= first_bits(count)
  @size = proof_only(min(@size, count))
}

// Writes the text at `start`, and returns its end. Every glyph is first packed as one byte. Each
// long one is then written over its byte, and followed by the rest of the block again.
inline fn Printer.print(
  self,
  glyphs: Glyphs,
  rows: [u8],
  figures: u64,
  edit out: [u8],
  start: Size,
) -> Size {
  require rows.size == block_size
  proved require glyphs.spells(self, rows, figures), start + @block_room <= out.size
  claim never panics
  claim result <= out.size
    and out[..result] == (old out)[..start] + @block_text(rows, figures, glyphs.size)

  proof packing.mask_counts_lanes(glyphs.line, glyphs.prints, glyphs.size, false)
  proof packing.more_lanes(glyphs.line, glyphs.size, 64)
  count = glyphs.prints.count_ones()
  packed = packing.pack(glyphs.line, glyphs.counts, count)
  out[start..start + block_size].copy_from(packed)
  spec earlier = (old out)[..start]

  var long = glyphs.long, origin = Int(start)
  spec var done = 0
  while long != 0 {
    invariant 0 <= done <= glyphs.size
    invariant every k in 0..64 { has_bit(long, k) == (k >= done and has_bit(glyphs.long, k)) }
    invariant has_written(
      out,
      earlier + glyphs.text(self, rows, figures, done),
      packed,
      origin,
      bytes_before(glyphs.line, done),
      count,
    )

    lane = masks.first_set_bit(long)
    proof text_fits(self, glyphs, rows, figures, lane)
    proof packing.mask_counts_lanes(
      glyphs.line,
      glyphs.prints & before_first_bit(long),
      lane,
      false,
    )
    proof short_run(self, glyphs, rows, figures, packed, out, earlier, origin, done, lane)
    proof packing.more_lanes(glyphs.line, lane + 1, glyphs.size)
    before = (glyphs.prints & before_first_bit(long)).count_ones()
    slot = slot_of(rows, figures, lane)
    long = masks.clear_first_set_bit(long)
    end = @write_text(slot, edit out, origin + before)
    spec written = out[..end]
    out[end..end + block_size].copy_from(after(packed, before + 1))
    origin = end - before - 1
    prove out[..end] == written
    prove written == earlier + glyphs.text(self, rows, figures, lane + 1)
    spec done = lane + 1
  }

  proof short_run(self, glyphs, rows, figures, packed, out, earlier, origin, done, glyphs.size)
  origin + count
}

// Writes the slot's text at `at`, and returns its end.
inline fn Printer.write_text(self, slot: Size, edit out: [u8], at: Size) -> Size {
  require slot < slot_count
  proved require at + @longest <= out.size
  claim result <= out.size and out[..result] == (old out)[..at] + @texts[slot].bytes

  text = @texts[slot].bytes
  out[at..at + start_size].copy_from(@starts[slot])

  // A call to copy the rest would cost the common case its registers.
  var k = start_size
  while k < text.size {
    out[at + k] = text[k]
    k += 1
  }

  at + text.size
}

inline fn before_first_bit(mask: u64) -> u64 {
  require mask != 0
  claim every k in 0..64 { has_bit(result, k) == (k < masks.first_set_bit(mask)) }

  ~mask & (mask - 1)
}

// Returns the line's bytes from `start` on. What comes after them means nothing.
inline fn after(line: Line, start: Size) -> Line {
  claim every k in 0..64 - start { result[k] == line[start + k] }

  var rest: Line = [0; 64]
  for k in 0..64 { rest[k] = line[(u8(k) +% u8.wrap(start)) & 63] }
  rest
}

inline fn slot_of(rows: [u8], figures: u64, lane: Size) -> Size {
  require lane < block_size, rows.size == block_size
  claim result == slot_at(rows, figures, lane)

  readable = Int(rows[lane]) + 32 * Int((figures >> lane) & 1)
  if rows[lane] > max_row { unreadable_slot } else { readable }
}

// Returns each row's byte from the column of its shift.
inline fn look_up(by_slot: Line, rows: [u8], figures: u64, if_unreadable: u8) -> Line {
  require rows.size == block_size
  claim is_looked_up(result, by_slot, rows, figures, if_unreadable)

  var slots: Line = [0; 64], line: Line = [0; 64]
  for k in 0..64 {
    // Testing the mask by its bytes makes this one instruction.
    is_in_figures = (figures.le_bytes()[k / 8] & (u8(1) << (k % 8))) != 0
    slots[k] = if is_in_figures { rows[k] | 32 } else { rows[k] }
  }

  for k in 0..64 {
    line[k] = if rows[k] > max_row { if_unreadable } else { by_slot[slots[k] & 63] }
  }

  line
}
