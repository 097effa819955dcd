// From a block's lanes to its glyphs' texts, and from those to the plain decoder's.
part of transcript

spec fn slot_text(table: CodeTable, slot: Int, line_end: [u8]) -> [u8] {
  if not (0 <= slot < unreadable_slot) { return glyph_text(table, max_row + 1, true, line_end) }
  glyph_text(table, u8(slot % 32), slot >= 32, line_end)
}

// What a slot's two bytes say about its text.
spec fn stands_for(lead: u8, byte: u8, text: [u8]) -> Bool {
  if lead != no_text { return byte > max_ascii and text == [lead, byte] }
  if byte == no_text { text.size == 0 } else { byte > max_ascii or text == [byte] }
}

spec fn is_start_of(start: [u8; start_size], text: [u8]) -> Bool {
  every k in 0..min(text.size, start_size) { start[k] == text[k] }
}

spec fn block_at(rows: [u8], at: Int) -> [u8] {
  if 0 <= at <= rows.size - block_size { rows[at..at + block_size] } else { [] }
}

spec fn slot_at(rows: [u8], figures: u64, lane: Int) -> Int {
  claim 0 <= result < slot_count

  if not (0 <= lane < rows.size) or rows[lane] > max_row { return unreadable_slot }
  Int(rows[lane]) + if has_bit(figures, lane) { 32 } else { 0 }
}

spec fn is_looked_up(
  line: Line,
  by_slot: Line,
  rows: [u8],
  figures: u64,
  if_unreadable: u8,
) -> Bool {
  every k in 0..64 {
    slot = slot_at(rows, figures, k)
    line[k] == if slot == unreadable_slot { if_unreadable } else { by_slot[slot] }
  }
}

spec fn Printer.lane_text(self, rows: [u8], figures: u64, lane: Int) -> [u8] {
  @texts[slot_at(rows, figures, lane)].bytes
}

// What the block's first `end` rows should print.
spec fn Printer.block_text(self, rows: [u8], figures: u64, end: Int) -> [u8] {
  if end <= 0 {
    []
  } else {
    @block_text(rows, figures, end - 1) + @lane_text(rows, figures, end - 1)
  }
}

// What the first `end` lanes do print: a long glyph's text, and any other's byte.
spec fn Glyphs.text(self, printer: Printer, rows: [u8], figures: u64, end: Int) -> [u8] {
  if not (0 < end <= 64) { return [] }
  earlier = @text(printer, rows, figures, end - 1)
  if has_bit(@long, end - 1) { return earlier + printer.lane_text(rows, figures, end - 1) }
  if @line[end - 1] == no_text { earlier } else { earlier + [@line[end - 1]] }
}

spec fn Glyphs.spells(self, printer: Printer, rows: [u8], figures: u64) -> Bool {
  (every k in 0..64 { not has_bit(@long, k) or has_bit(@prints, k) })
    and @text(printer, rows, figures, @size) == printer.block_text(rows, figures, @size)
}

// A lane may have the next one's lead, so a block can only be cut before a row that prints nothing.
spec fn Glyphs.can_end_anywhere(self, printer: Printer, rows: [u8], figures: u64) -> Bool {
  @size == block_size and @spells(printer, rows, figures) and every end in 0..64 {
    printer.lane_text(rows, figures, end).size > 0
      or @text(printer, rows, figures, end) == printer.block_text(rows, figures, end)
  }
}

// This lane's lead has gone into the lane before it.
spec fn is_moved(line: Line, leads: Line, lane: Int) -> Bool {
  0 < lane < 64 and line[lane - 1] == no_text and leads[lane] != no_text
}

spec fn Glyphs.has_leads(self, line: Line, leads: Line) -> Bool {
  @size == block_size
    and (every k in 0..64 {
      @line[k] == if is_moved(line, leads, k + 1) { leads[k + 1] } else { line[k] }
    })
    and (every k in 0..64 {
      has_bit(@long, k) == ((line[k] > max_ascii) != is_moved(line, leads, k))
    })
}

spec fn Glyphs.is_cut_from(self, whole: Glyphs, count: Int) -> Bool {
  @line == whole.line
    and @size == min(whole.size, count)
    and every k in 0..64 { has_bit(@long, k) == (k < count and has_bit(whole.long, k)) }
}

proof fn leads_change_nothing(
  printer: Printer,
  rows: [u8],
  figures: u64,
  line: Line,
  leads: Line,
  glyphs: Glyphs,
) {
  require is_looked_up(line, printer.bytes, rows, figures, longer_text)
  require is_looked_up(leads, printer.leads, rows, figures, no_text), glyphs.has_leads(line, leads)
  claim glyphs.can_end_anywhere(printer, rows, figures)

  prove every end in 0..=64 {
    glyphs.text(printer, rows, figures, end)
      == printer.block_text(rows, figures, end)
        + if is_moved(line, leads, end) { [leads[end]] } else { [] }
  }
}

proof fn without_leads(printer: Printer, rows: [u8], figures: u64, glyphs: Glyphs) {
  require is_looked_up(glyphs.line, printer.bytes, rows, figures, longer_text)
  require every k in 0..64 {
    has_bit(glyphs.long, k) == (k < glyphs.size and glyphs.line[k] > max_ascii)
  }

  claim glyphs.spells(printer, rows, figures)

  prove every end in 0..=glyphs.size {
    glyphs.text(printer, rows, figures, end) == printer.block_text(rows, figures, end)
  }
}

// The glyphs spell the message's rows in its block with this index.
spec fn Printer.is_ready(self, glyphs: Glyphs, tape: Tape, message: Message, index: Int) -> Bool {
  at = message.span.start + index * block_size
  0 <= index < message.blocks.size
    and glyphs.size == min(block_size, message.span.end - at)
    and glyphs.spells(self, block_at(tape.rows, at), message.blocks[index].figures)
}

// A blank row follows a message, so its last lane has no lead of a later glyph.
proof fn cut_at_message_end(
  printer: Printer,
  tape: Tape,
  message: Message,
  index: Int,
  whole: Glyphs,
  cut: Glyphs,
) {
  spec at = message.span.start + index * block_size

  require message.is_on(tape, printer.table),
    0 <= index < message.blocks.size,
    at < message.span.end
  require whole.can_end_anywhere(printer, block_at(tape.rows, at), message.blocks[index].figures)
  require cut.is_cut_from(whole, message.span.end - at)

  claim printer.is_ready(cut, tape, message, index)

  (rows, figures) = (block_at(tape.rows, at), message.blocks[index].figures)
  prove every end in 0..=cut.size {
    cut.text(printer, rows, figures, end) == whole.text(printer, rows, figures, end)
  }
}

proof fn block_is_decoded(printer: Printer, tape: Tape, message: Message, index: Int, size: Int) {
  spec start = message.span.start
  spec at = start + index * block_size

  require message.is_on(tape, printer.table),
    0 <= index < message.blocks.size,
    0 <= size <= block_size

  claim decoded(printer.table, tape.rows, start, at + size, printer.line_end)
    == decoded(printer.table, tape.rows, start, at, printer.line_end)
      + printer.block_text(block_at(tape.rows, at), message.blocks[index].figures, size)

  if size > 0 { block_is_decoded(printer, tape, message, index, size - 1) }
}

proof fn block_is_read(
  printer: Printer,
  rows: [u8],
  start: Int,
  shift_at: Int,
  at: Int,
  figures: u64,
  size: Int,
) {
  require 0 <= start <= at <= rows.size - block_size, 0 <= size <= block_size
  require every k in 0..64 { has_bit(figures, k) == (at + k < shift_at) }
  claim read_as(printer.table, rows, start, shift_at, at + size, printer.line_end)
    == read_as(printer.table, rows, start, shift_at, at, printer.line_end)
      + printer.block_text(block_at(rows, at), figures, size)

  if size > 0 {
    block_is_read(printer, rows, start, shift_at, at, figures, size - 1)
  }
}

// `out` starts with the text, and goes on with the packed bytes from `next` up to `count`.
spec fn has_written(
  out: [u8],
  text: [u8],
  packed: Line,
  origin: Int,
  next: Int,
  count: Int,
) -> Bool {
  0 <= next <= count <= 64
    and origin + next == text.size
    and origin + count <= out.size
    and out[..text.size] == text
    and every k in next..count { out[origin + k] == packed[k] }
}

// The packed bytes are already right, as far as the next long glyph.
proof fn short_run(
  printer: Printer,
  glyphs: Glyphs,
  rows: [u8],
  figures: u64,
  packed: Line,
  out: [u8],
  earlier: [u8],
  origin: Int,
  done: Int,
  end: Int,
) {
  spec count = bytes_before(glyphs.line, glyphs.size)

  require 0 <= done <= end <= glyphs.size, every k in done..end { not has_bit(glyphs.long, k) }
  require packing.is_packed(glyphs.line, packed, count)
  require has_written(
    out,
    earlier + glyphs.text(printer, rows, figures, done),
    packed,
    origin,
    bytes_before(glyphs.line, done),
    count,
  )

  claim has_written(
    out,
    earlier + glyphs.text(printer, rows, figures, end),
    packed,
    origin,
    bytes_before(glyphs.line, end),
    count,
  )

  if done < end {
    short_run(printer, glyphs, rows, figures, packed, out, earlier, origin, done, end - 1)
  }
}

proof fn text_fits(printer: Printer, glyphs: Glyphs, rows: [u8], figures: u64, end: Int) {
  require 0 <= end < block_size
  claim glyphs.text(printer, rows, figures, end).size <= end * printer.longest
  claim end * printer.longest <= (block_size - 1) * printer.longest

  if end > 0 { text_fits(printer, glyphs, rows, figures, end - 1) }
}
