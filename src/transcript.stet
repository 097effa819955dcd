// The literal transcript: what a teleprinter would print for the rows, with nothing mended.
import masks
import ./code { CodeTable, max_row }
import ./messages { Message }
import ./packing { Line }
import ./page { Page }
import ./tape { Span, Tape, block_size, first_bits }

// The code table in a form that vectors can use. A *slot* is a row in letters, 32 more than a row
// in figures, or `unreadable_slot`.
pub type Printer {
  bytes: Line,                             // Each readable slot's text, if it's one byte.
  texts: List<Text>,                       // Each slot's text.
  starts: [[u8; start_size]; slot_count],  // The same, cut or padded to one size.
  sizes: [u8; slot_count],                 // How much of each start is text.
  has_huge_text: Bool,                     // Some text is longer than its start.
}

const unreadable_slot = 64
const slot_count = 65
const start_size = 16

// These stand for a glyph that isn't exactly one byte. No glyph of one byte has either value.
const no_text: u8 = 0
const long_text: u8 = 255

// Each line after the first begins with `indent` spaces.
pub fn Printer.new(table: CodeTable, indent: Size = 0) -> Printer {
  texts = List.filled_by(slot_count, slot => {
    row = if slot == unreadable_slot { max_row + 1 } else { u8(slot % 32) }
    text = table.glyph(row, if slot < 32 { :letters } else { :figures }).text
    text.replace("\n", "\n" + " ".repeat(indent))
  })

  var bytes: Line = [no_text; 64]
  for slot in 0..64 {
    bytes[slot] = match texts[slot].bytes {
      [] => no_text
      [byte] => byte
      else => long_text
    }
  }

  var starts = [[u8(0); start_size]; slot_count], sizes = [u8(0); slot_count]
  for slot, text in texts {
    start = text.bytes.first_items(start_size)
    starts[slot][..start.size].copy_from(start)
    sizes[slot] = u8(start.size)
  }

  has_huge_text = texts.any(text => text.size > start_size)
  Printer { bytes, texts, starts, sizes, has_huge_text }
}

// Adds the message's text to `out`.
pub simd fn Printer.transcribe(self, tape: Tape, message: Message, edit out: Page) {
  @print(tape, message.span, edit out, index => message.blocks[index].figures)
}

// Adds a passage's text to `out`, in figures before the row `shift_at` and in letters from there
// on.
pub simd fn Printer.read_passage(self, tape: Tape, passage: Span, shift_at: Size, edit out: Page) {
  @print(tape, passage, edit out, index => {
    first_bits(max(shift_at - passage.start - index * block_size, 0))
  })
}

// `figures` gives the rows that are in figures, for each of the span's blocks.
inline fn Printer.print(self, tape: Tape, span: Span, edit out: Page, figures: fn(Size) -> u64) {
  require span.end <= tape.size

  for index in 0..(span.end - span.start).ceil_div(block_size) {
    at = span.start + index * block_size
    @print_block(tape.block(at), figures(index), first_bits(span.end - at), edit out)
  }
}

// Every glyph is first packed as one byte. Each long one is then written over its byte, and
// followed by the rest of the block again.
inline fn Printer.print_block(self, rows: [u8], figures: u64, wanted: u64, edit out: Page) {
  require rows.size == block_size

  line = @look_up(rows, figures)
  prints = wanted & masks.bitmask_x64(k => line[k] != no_text)
  var long = wanted & masks.bitmask_x64(k => line[k] == long_text)
  packed = packing.pack(line, wanted)

  // Prose often has one long glyph in a block, such as £, so that case takes no branch. If there's
  // none, the last row's glyph is written past the end.
  if masks.clear_first_set_bit(long) == 0 and not @has_huge_text {
    lane = masks.first_set_bit(long | (u64(1) << 63))
    slot = slot_of(rows, figures, lane)
    before = (prints & ~long & (long -% 1)).count_ones()
    rest = after(packed, before + 1)
    out.write(2 * block_size + start_size, (edit room) => {
      room[..block_size].copy_from(packed)
      room[before..before + start_size].copy_from(@starts[slot])
      resume = before + Int(min(@sizes[slot], start_size))
      room[resume..resume + block_size].copy_from(rest)
      prints.count_ones() + Int(long != 0) * (resume - before - 1)
    })

    return
  }

  var done: Size = 0
  loop {
    before = (prints & ~long & (long -% 1)).count_ones()
    rest = after(packed, done)
    out.write(block_size, (edit room) => {
      room.copy_from(rest)
      before - done
    })

    if long == 0 { return }
    out.add(@texts[slot_of(rows, figures, masks.first_set_bit(long))])
    long = masks.clear_first_set_bit(long)
    done = before + 1
  }
}

inline fn after(line: Line, count: Size) -> Line {
  var rest: Line = [0; 64]
  for k in 0..64 { rest[k] = line[Int((u8(k) +% u8.wrap(count)) & 63)] }
  rest
}

inline fn slot_of(rows: [u8], figures: u64, lane: Size) -> Size {
  require lane < block_size, rows.size == block_size

  readable = Int(rows[lane]) + 32 * Int((figures >> lane) & 1)
  if rows[lane] > max_row { unreadable_slot } else { readable }
}

// Returns each row's byte from the column of its shift.
inline fn Printer.look_up(self, rows: [u8], figures: u64) -> Line {
  require rows.size == block_size

  bytes = @bytes
  var slots: Line = [0; 64], line: Line = [0; 64]
  for k in 0..64 {
    // Testing the mask by its bytes makes this one instruction.
    is_in_figures = (figures.le_bytes()[k / 8] & (u8(1) << (k % 8))) != 0
    slots[k] = if is_in_figures { rows[k] | 32 } else { rows[k] }
  }

  for k in 0..64 {
    line[k] = if rows[k] > max_row { long_text } else { bytes[Int(slots[k] & 63)] }
  }

  line
}
