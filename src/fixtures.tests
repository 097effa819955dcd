// Code tables and tapes that the tests share.
import sim
import ./code { CodeTable, Shift }
import ./corrections { Change, Correction, Corrections }
import ./messages { LeaderSize, Message, Splitter }
import ./plain
import ./score { Scorer }
import ./tape { Span, Tape }
import ./words { Spelling }

const ita2_file: [u8] = embed "../samples/ita2.txt"

pub fn ita2_text() -> Text { ita2_file.utf8_lossy() }

// ITA2 uses the row of five holes as its letters shift. The others move the controls about: one has
// a separate ERASE, and one also shifts to figures on blank tape, as Ferranti's computers did.
pub type Dialect = ita2 | with_erase | blank_shifts

pub fn table_text(dialect: Dialect) -> Text {
  with_erase = ita2_text().replace("11111 LTRS", "11111 ERASE").replace("10001 Z +", "10001 LTRS")
  match dialect {
    :ita2 => ita2_text()
    :with_erase => with_erase
    :blank_shifts => with_erase.replace("11011 FIGS", "11011 Ø SPACE").replace("BLANK", "FIGS")
  }
}

fn parsed(dialect: Dialect) -> CodeTable {
  code.parse(table_text(dialect)) catch e { panic("{e}") }
}

const tables: List<CodeTable> = Dialect.all.map(dialect => parsed(dialect))

pub fn table_of(dialect: Dialect) -> read CodeTable { tables[Int(dialect)] }

// Generated bytes are seldom shifts, and seldom fill a block. So a generated tape is made of
// pieces.
pub type Piece =
  | rows(List<Row>)
  | repeated(Row, Repeats)
  | blanks(Repeats)
  | letters
  | figures
  | byte(u8)

pub type Row = u8 where it <= 31
pub type Repeats = Int where 0 <= it <= 140

pub fn rows_of(pieces: [Piece], table: CodeTable) -> List<u8> {
  var rows = List<u8>()
  for piece in pieces {
    match piece {
      :rows(more) => for row in more { rows.push(row) }
      :repeated(row, count) => rows.grow_by(count, row)
      :blanks(count) => rows.grow_by(count, 0)
      :letters => rows.push(table.letters_shift)
      :figures => rows.push(table.figures_shift)
      :byte(byte) => rows.push(byte)
    }
  }

  rows
}

// Punches text in ITA2, with a shift wherever one is needed. `_` is a blank row, `[` and `]` are an
// extra FIGS and LTRS, and `^` is an LTRS that was lost: it has no row, but the typist thinks it
// has.
pub fn punch(text: Str) -> List<u8> {
  var rows = List<u8>(), shift = Shift.letters
  for char in text.chars {
    match char {
      '_' => rows.push(0)
      '\r' => rows.push(8)
      '^' => shift = :letters
      '[' | ']' => {
        shift = if char == '[' { :figures } else { :letters }
        rows.push(shift_row(shift))
      }
      else => {
        if row_for(char, shift) is none {
          shift = if shift is :letters { :figures } else { :letters }
          rows.push(shift_row(shift))
        }

        rows.push(row_for(char, shift) else panic("ITA2 has the character"))
      }
    }
  }

  rows
}

fn shift_row(shift: Shift) -> u8 {
  if shift is :letters { 31 } else { 27 }
}

fn row_for(char: Char, shift: Shift) -> u8? {
  text = "{char}"
  for row in u8(0)..32 {
    if table_of(:ita2).glyph(row, shift).text == text { return row }
  }

  none
}

// A passage has no shifts. These pieces make one that has words, numbers and noise, in ITA2.
pub type Phrase =
  | word(Word)
  | number(u16)
  | space
  | line_end
  | stop
  | blank
  | noise(Row)
  | unreadable

pub type Word = a | to | the | he | here | there | train | coach | ore | smith | london

pub const word_list = "A TO THE HE HERE THERE TRAIN COACH ORE ON"

pub fn passage_of(phrases: [Phrase]) -> List<u8> {
  var rows = List<u8>()
  for phrase in phrases {
    match phrase {
      :word(word) => rows.append(punch(" {word.name.upper_ascii()}"))
      :number(number) => rows.append(punch("{number}"))
      :space => rows.append(punch(" "))
      :line_end => rows.append(punch("\r\n"))
      :stop => rows.append(punch("."))
      :blank => rows.push(0)
      :noise(row) => rows.push(row)
      :unreadable => rows.push(200)
    }
  }

  rows.filter(row => row != shift_row(:letters) and row != shift_row(:figures))
}

// A tape that has an ITA2 figures shift and then this passage, and where it has the passage.
pub fn on_a_tape(passage: [u8]) -> (Tape, Span) {
  (Tape(concat([[shift_row(:figures)], passage])), Span { start: 1, end: 1 + passage.size })
}

// Messages of up to `size` words and numbers in all, with many lost shifts and some damaged rows.
pub fn any_prose(size: Int, table: CodeTable) -> List<u8> {
  var rows = List<u8>()
  for _ in 0..size {
    word = sim.one_of(Word.all).name.upper_ascii()
    match Sim.below(40) {
      0 => rows.grow_by(sim.one_of([1, 9, 10, 64, 70]), 0)
      1 => rows.push(u8(sim.one_of([Sim.below(32), Sim.below(256)])))
      2..=5 => rows.push(table.figures_shift)
      6 | 7 => rows.push(table.letters_shift)
      8..=12 => {
        rows.push(table.figures_shift)
        figures = [
          "£12.50", "1943", "(3/4),", "1+2=3", ".", "-£59", ".35", "£5-£9", "...", "-----", "--.",
        ]
        rows.extend(punch(sim.one_of(figures))[1..])
      }
      13..=15 => rows.append(punch("{word}\r\n"))
      16 => rows.append(punch(word.repeat(Sim.below(20))))
      17..=19 => rows.append(punch(" "))
      else => rows.append(punch("{word} "))
    }
  }

  rows
}

// One tape's corrections, in ITA2. These lines follow its `tape` line, so the first is line 2.
pub fn corrections_of(lines: Str) -> Corrections {
  corrections.parse("tape a\n{lines}", table_of(:ita2))["a".bytes]
}

// Corrections in no order, to rows of the tape's messages. Many are at a message's ends, some put
// in a leader's worth of blank rows, and a few delete a whole message.
pub fn any_corrections(rows: [u8], table: CodeTable, leader_size: Int) -> Corrections {
  var drawn = Corrections()
  spans = plain.split(rows, leader_size)
  if spans.is_empty() { return drawn }
  for line in 0..Sim.below(12) {
    span = sim.one_of(spans)
    if Sim.below(20) == 0 {
      for row in span.start..span.end { drawn[row] = Correction { line, change: :delete } }
    }

    inside = span.start + Sim.below(span.end - span.start)
    put_in = List.filled_by(1 + Sim.below(3), _ => {
      sim.one_of([table.letters_shift, table.figures_shift, 0, 4, u8(Sim.below(32))])
    })

    changes: List<Change> = [
      :insert(put_in),
      :replace(put_in),
      :insert(List.filled(70, 0)),
      :delete,
      :keep,
    ]
    drawn[sim.one_of([inside, inside, span.start, span.end - 1])] = Correction {
      line,
      change: sim.one_of(changes),
    }
  }

  drawn
}

// One of the dialects, with other meanings for some of the rows that print.
pub fn any_table_text() -> Text {
  meanings = [
    "E", "t", "Ж", "ß", "7", ".", "-", "(", "£", "SPACE", "LF", "CR", "<SPACE>", "<LF>", "<CR>",
    "<cr>", "٧", "²", "<A_VERY_LONG_NAME_INDEED>",
  ]
  lines = table_text(sim.one_of(Dialect.all)).lines().map(line => {
    if line.words().count() != 3 or Sim.below(5) > 0 { return "{line}" }
    "{line.first_bytes(5)} {sim.one_of(meanings)} {sim.one_of(meanings)}"
  })

  lines.join("\n")
}

pub fn any_table() -> CodeTable {
  code.parse(any_table_text()) catch e { panic("{e}") }
}

// The usual list, and what its words' rows spell in this table, so that an odd code gets proposals.
pub fn word_list_for(table: CodeTable) -> Text {
  word_list + " " + punch(word_list).map(row => copy table.glyph(row, :letters).text).join("")
}

pub fn scorer_of(list: Str, table: CodeTable) -> Scorer { Scorer([Spelling(list, table)], table) }

// Without a leader's size, all of the punched rows make one message.
pub fn messages_of(
  rows: [u8],
  table: CodeTable,
  leader_size: LeaderSize = 1 << 40,
) -> List<Message> {
  tape = Tape(rows)
  splitter = Splitter(table, leader_size)
  var position = splitter.start(tape), found = List<Message>()
  while splitter.advance(tape, edit position) { found.push(position.message) }
  found
}
