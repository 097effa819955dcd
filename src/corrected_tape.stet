// A capture, and a copy that has its corrections spliced in. A *place* is a position in the copy,
// and a *row* is one in the capture. A tape with no corrections isn't copied.
import ./corrections { BadLine, Corrections }
import ./messages { Splitter }
import ./tape { Span, Tape }

// What stands for the capture's rows before `end`, once the corrections are spliced in.
pub spec fn corrected(rows: [u8], corrections: Corrections, end: Int) -> [u8] {
  if not (0 < end <= rows.size) { return [] }
  corrected(rows, corrections, end - 1) + match corrections.get(end - 1)?.change {
    some(:insert(more)) => more + [rows[end - 1]]
    some(:replace(others)) => others
    some(:delete) => []
    some(:keep) | none => [rows[end - 1]]
  }
}

// A run of rows that no line names, and where the copy has it. It may be empty.
data Stretch { rows: Span, place: Size }

pub type CorrectedTape {
  pub readonly capture: Tape,
  pub readonly corrections: Corrections,
  spliced: Tape?,
  stretches: List<Stretch>,  // They cover the capture, but for one named row between each two.
}

pub fn CorrectedTape.new(take capture: Tape) -> CorrectedTape {
  stretches = [Stretch { rows: capture.whole(), place: 0 }].list()
  CorrectedTape { capture, corrections: Corrections(), spliced: none, stretches }
}

// Uses these corrections, unless one of them names a row that's in no message.
pub fn CorrectedTape.correct(edit self, corrections: Corrections, splitter: Splitter) {
  if corrections.is_empty() { return }
  check_rows(@capture, corrections, splitter)
  (spliced, stretches) = splice(@capture, corrections)
  (@corrections, @spliced, @stretches) = (corrections, spliced, stretches)
}

// Fails with the first line that names a row outside the tape's messages.
fn check_rows(capture: Tape, corrections: Corrections, splitter: Splitter) fails BadLine {
  var position = splitter.start(capture), spans = List<Span>()
  while splitter.advance(capture, edit position) { spans.push(position.message.span) }

  for row, correction in corrections {
    next = spans.partition_point(span => span.end <= row)
    if next == spans.size or row < spans[next].start {
      fail BadLine { number: correction.line, mistake: :stray_row }
    }
  }
}

fn splice(capture: Tape, corrections: Corrections) -> (Tape, List<Stretch>) {
  var rows = List<u8>(), stretches = List<Stretch>(), start: Size = 0
  for row in corrections.keys().sorted() {
    stretches.push(Stretch { rows: Span { start, end: row }, place: rows.size })
    rows.extend(capture.rows[start..row])
    match corrections[row].change {
      :insert(more) => rows.extend(more + [capture.rows[row]])
      :replace(others) => rows.extend(others)
      :delete => {}
      :keep => rows.push(capture.rows[row])
    }

    start = row + 1
  }

  stretches.push(Stretch { rows: Span { start, end: capture.size }, place: rows.size })
  rows.extend(capture.rows[start..capture.size])
  (Tape(rows), stretches)
}

pub fn CorrectedTape.is_corrected(self) -> Bool { @spliced is not none }

// The tape as it reads with its corrections.
pub fn CorrectedTape.current(self) -> read Tape {
  if @spliced is some(tape) { tape } else { @capture }
}

// Where the copy has the rows that stand for this one, including any that are put in before it.
pub spec fn CorrectedTape.place(self, row: Int) -> Int {
  corrected(@capture.rows, @corrections, row).size
}

pub spec fn CorrectedTape.has_places(self, rows: Span, places: Span) -> Bool {
  places.start == @place(rows.start) and places.end == @place(rows.end)
}

fn CorrectedTape.place_of(self, row: Size) -> Size {
  require row <= @capture.size

  stretch = @stretches[@stretches.partition_point(each => each.rows.end < row)]
  stretch.place + (row - stretch.rows.start)
}

pub fn CorrectedTape.places_of(self, rows: Span) -> Span {
  require rows.end <= @capture.size

  Span { start: @place_of(rows.start), end: @place_of(rows.end) }
}

// The capture's row that a place counts as. A row that was put in counts as the one its line names.
pub fn CorrectedTape.row_at(self, place: Size) -> Size {
  require place < @current().size

  stretch = @stretches[@stretches.partition_point(each => each.place <= place) - 1]
  stretch.rows.start + min(place - stretch.place, stretch.rows.end - stretch.rows.start)
}

// Does a line name the row that this place counts as?
pub fn CorrectedTape.is_named(self, place: Size) -> Bool {
  require place < @current().size

  @corrections.has(@row_at(place))
}
