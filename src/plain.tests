// The plain decoder that the tests compare with. It reads one row at a time, and uses no masks.
import ./code { CodeTable, Shift }
import ./corrections { Corrections }
import ./tape { Span }

// The shift that the machine is in after each row.
pub fn shifts(rows: [u8], table: CodeTable) -> List<Shift> {
  var shift = Shift.letters, after_each = List<Shift>()
  for row in rows {
    if row == table.letters_shift { shift = :letters }
    if row == table.figures_shift { shift = :figures }
    after_each.push(shift)
  }

  after_each
}

// What each row prints.
pub fn row_texts(rows: [u8], table: CodeTable) -> List<Text> {
  after_each = shifts(rows, table)
  List.filled_by(rows.size, at => copy table.glyph(rows[at], after_each[at]).text)
}

pub fn decode(rows: [u8], table: CodeTable) -> Text { row_texts(rows, table).join("") }

// Each punched row joins the message before it, unless a leader lies between them.
pub fn split(rows: [u8], leader_size: Int) -> List<Span> {
  var messages = List<Span>()
  for at, row in rows {
    if row == 0 { continue }
    var start = at
    if messages.last() is some(last) and at - last.end < leader_size {
      start = last.start
      messages.pop()
    }

    messages.push(Span { start, end: at + 1 })
  }

  messages
}

// A copy of a tape with its corrections, and the capture's row that each of its rows counts as.
pub data Spliced { rows: List<u8>, origins: List<Int> }

pub fn splice(rows: [u8], corrections: Corrections) -> Spliced {
  var spliced = Spliced { rows: [], origins: [] }
  for at, row in rows {
    change = corrections.get(at)?.change else :keep
    if change is :insert(more) | :replace(more) { spliced.rows.extend(more) }
    if change is :insert(_) | :keep { spliced.rows.push(row) }
    spliced.origins.grow_to(spliced.rows.size, at)
  }

  spliced
}

pub fn Spliced.place_of(self, row: Int) -> Size { @origins.partition_point(origin => origin < row) }
