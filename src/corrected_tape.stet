// A capture, and the *corrected* tape, which has its corrections spliced in. A *row* is a position
// in the capture, and a *place* is one in the corrected tape. With no corrections they're the same
// tape, and it isn't copied.
part proofs/corrected_tape

import ./code { CodeTable }
import ./corrections { BadLine, Corrections }
import ./decoder { is_blank, spliced }
import ./division { is_in_a_message, is_undivided }
import ./messages { Splitter }
import ./tape { Span, Tape }

// What stands for the capture's rows before `end`, once the corrections are spliced in.
pub spec fn corrected(rows: [u8], corrections: Corrections, end: Int) -> [u8] {
  if not (0 < end <= rows.size) { return [] }
  corrected(rows, corrections, end - 1) + match corrections.get(end - 1)?.change {
    some(:insert(more)) => more + [rows[end - 1]]
    some(:replace(others)) => others
    some(:delete) => []
    some(:keep) | none => [rows[end - 1]]
  }
}

// A run of rows that no line names, and where the corrected tape has it. It may be empty.
data Stretch { rows: Span, place: Size }

pub type CorrectedTape {
  pub readonly capture: Tape,
  pub readonly corrections: Corrections,
  corrected: Tape?,
  stretches: List<Stretch>,  // They cover the capture, but for one named row between each two.
}
  claim (@corrected is none) == @corrections.is_empty()
  claim is_corrected_from(
    if @corrected is some(tape) { tape } else { @capture },
    @capture,
    @corrections,
  )
  claim are_stretches(@stretches, @capture.rows, @corrections, @capture.size)

spec fn is_corrected_from(tape: Tape, capture: Tape, corrections: Corrections) -> Bool {
  tape.rows == corrected(capture.rows, corrections, capture.rows.size)
    and tape.size == corrected(capture.rows, corrections, capture.size).size
}

pub spec fn are_in_messages(corrections: Corrections, capture: Tape, leader_size: Int) -> Bool {
  every row, _ in corrections {
    0 <= row < capture.size and is_in_a_message(capture.rows, row, leader_size)
  }
}

pub fn CorrectedTape.new(take capture: Tape) -> CorrectedTape {
  claim result.capture == old capture and result.corrections.is_empty()

  proof unnamed_rows_are_copied(capture.rows, Corrections(), 0, capture.size)
  proof unnamed_rows_are_copied(capture.rows, Corrections(), 0, capture.rows.size)
  stretches = [Stretch { rows: capture.whole(), place: 0 }].list()
  CorrectedTape { capture, corrections: Corrections(), corrected: none, stretches }
}

// Uses these corrections, unless one of them names a row that's in no message.
pub fn CorrectedTape.correct(edit self, corrections: Corrections, splitter: Splitter) {
  proved require @corrections.is_empty()
  claim never panics
  claim terminates
  claim @capture == old @capture
  claim if succeeds { @corrections == corrections } else { @corrections.is_empty() }
  claim are_in_messages(@corrections, @capture, splitter.leader_size)

  if corrections.is_empty() { return }
  check_rows(@capture, corrections, splitter)
  (tape, stretches) = splice(@capture, corrections)
  (@corrections, @corrected, @stretches) = (corrections, tape, stretches)
}

// Fails with the first line that names a row outside the tape's messages.
fn check_rows(capture: Tape, corrections: Corrections, splitter: Splitter) fails BadLine {
  claim if succeeds { are_in_messages(corrections, capture, splitter.leader_size) }

  var position = splitter.start(capture), spans = List<Span>()
  loop {
    decreases capture.size - position.next_start
    invariant every span in spans {
      span.end <= capture.size and is_undivided(capture.rows, span, splitter.leader_size)
    }

    if not splitter.advance(capture, edit position) { break }
    spans.push(position.message.span)
  }

  for row, correction in corrections {
    next = spans.partition_point(span => span.end <= row)
    if next == spans.size or row < spans[next].start {
      fail BadLine { number: correction.line, mistake: :stray_row }
    }
  }
}

fn splice(capture: Tape, corrections: Corrections) -> (Tape, List<Stretch>) {
  proved require every row, _ in corrections { 0 <= row < capture.size }
  claim is_corrected_from(result.0, capture, corrections)
  claim are_stretches(result.1, capture.rows, corrections, capture.size)

  named = corrections.keys().sorted()
  var rows = List<u8>(), stretches = List<Stretch>(), start: Size = 0
  for index, row in named {
    invariant start == if index == 0 { 0 } else { named[index - 1] + 1 }
    invariant rows == corrected(capture.rows, corrections, start)
    invariant stretches.size == index
    invariant index == 0 or are_stretches(stretches, capture.rows, corrections, start - 1)

    proof unnamed_rows_are_copied(capture.rows, corrections, start, row)
    stretches.push(Stretch { rows: Span { start, end: row }, place: rows.size })
    rows.extend(capture.rows[start..row])
    match corrections[row].change {
      :insert(more) => rows.extend(more + [capture.rows[row]])
      :replace(others) => rows.extend(others)
      :delete => {}
      :keep => rows.push(capture.rows[row])
    }

    start = row + 1
  }

  proof unnamed_rows_are_copied(capture.rows, corrections, start, capture.size)
  proof unnamed_rows_are_copied(capture.rows, corrections, capture.size, capture.rows.size)
  stretches.push(Stretch { rows: Span { start, end: capture.size }, place: rows.size })
  rows.extend(capture.rows[start..capture.size])
  (Tape(rows), stretches)
}

pub fn CorrectedTape.is_corrected(self) -> Bool { @corrected is not none }

// The tape as it reads with its corrections.
pub fn CorrectedTape.corrected(self) -> read Tape {
  if @corrected is some(tape) { tape } else { @capture }
}

// The first place that stands for this row, counting any rows that are put in before it.
pub spec fn CorrectedTape.place(self, row: Int) -> Int {
  corrected(@capture.rows, @corrections, row).size
}

pub spec fn CorrectedTape.has_places(self, rows: Span, places: Span) -> Bool {
  places.start == @place(rows.start) and places.end == @place(rows.end)
}

fn CorrectedTape.place_of(self, row: Size) -> Size {
  require row <= @capture.size
  claim result == @place(row)

  stretch = @stretches[@stretches.partition_point(each => each.rows.end < row)]
  proof unnamed_rows_are_copied(@capture.rows, @corrections, stretch.rows.start, row)
  proof places_are_in_order(self, row, row)
  stretch.place + (row - stretch.rows.start)
}

pub fn CorrectedTape.places_of(self, rows: Span) -> Span {
  require rows.end <= @capture.size
  claim never panics
  claim @has_places(rows, result) and result.end <= @corrected().size

  proof places_are_in_order(self, rows.start, rows.end)
  Span { start: @place_of(rows.start), end: @place_of(rows.end) }
}

// The capture's row that a place counts as. A row that was put in counts as the one its line names.
pub fn CorrectedTape.row_at(self, place: Size) -> Size {
  require place < @corrected().size
  claim never panics
  claim terminates
  claim result < @capture.size and @place(result) <= place < @place(result + 1)

  stretch = @stretches[@stretches.partition_point(each => each.place <= place) - 1]
  row = stretch.rows.start + min(place - stretch.place, stretch.rows.end - stretch.rows.start)
  proof unnamed_rows_are_copied(@capture.rows, @corrections, stretch.rows.start, row)
  row
}

// Does a line name the row that this place counts as?
pub fn CorrectedTape.is_named(self, place: Size) -> Bool {
  require place < @corrected().size

  @corrections.has(@row_at(place))
}
