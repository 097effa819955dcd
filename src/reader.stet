// Goes through a tape's messages, and has each one both as it was captured and as it's corrected.
import ./corrected_tape { CorrectedTape, are_in_messages }
import ./decoder { is_blank }
import ./messages { Message, Position, Splitter }
import ./tape { Span }

pub type Reader {
  pub readonly in_capture: Position,
  in_corrected: Position?,  // A tape with no corrections is read only once.
}

// The message that was read last.
pub fn Reader.literal(self) -> read Message { @in_capture.message }

pub fn Reader.corrected(self) -> read Message {
  if @in_corrected is some(position) { position.message } else { @in_capture.message }
}

// Both positions are at the start of the same message.
pub spec fn Reader.is_on(self, tape: CorrectedTape, splitter: Splitter) -> Bool {
  row = @in_capture.next_start
  are_in_messages(tape.corrections, tape.capture, splitter.leader_size)
    and @in_capture.is_on(tape.capture, splitter.table)
    and (@in_corrected is not none) == tape.is_corrected()
    and if @in_corrected is some(position) {
      position.next_start == tape.place(row)
        and (row == tape.capture.size or position.has_true_shift(tape.corrected(), splitter.table))
    }
}

// The corrected message is the literal one, with its corrections if there are any.
pub spec fn Reader.has_message(self, tape: CorrectedTape, splitter: Splitter) -> Bool {
  @literal().is_on(tape.capture, splitter.table)
    and @literal().span.start < @literal().span.end
    and @corrected().is_on(tape.corrected(), splitter.table)
    and tape.has_places(@literal().span, @corrected().span)
    and (tape.is_corrected() or @corrected().span == @literal().span)
}

pub fn Reader.new(tape: CorrectedTape, splitter: Splitter) -> Reader {
  proved require are_in_messages(tape.corrections, tape.capture, splitter.leader_size)
  claim result.is_on(tape, splitter)
    and is_blank(tape.capture.rows, 0, result.in_capture.next_start)

  // No correction names a row of a leader, so the two tapes start alike.
  start = splitter.start(tape.capture)
  spec leader = Span { start: 0, end: start.next_start }
  proof corrected_tape.leader_is_kept(tape, leader, splitter.leader_size)
  proof if leader.end > 0 {
    decoder.blanks_keep_the_shift(splitter.table, tape.corrected().rows, 0, leader.end)
  }

  Reader { in_capture: start, in_corrected: if tape.is_corrected() { start } else { none } }
}

// Reads the next message, or returns false if there are no more.
pub inline fn Reader.advance(edit self, tape: CorrectedTape, splitter: Splitter) -> Bool {
  proved require @is_on(tape, splitter)
  claim never panics
  claim terminates
  claim @is_on(tape, splitter)
  claim result == (old @in_capture.next_start < tape.capture.size)
  claim if result {
    @has_message(tape, splitter)
  } else {
    @in_capture.next_start == tape.capture.size
  }

  claim if result {
    @in_capture.is_after_message(tape.capture, old @in_capture.next_start, splitter.leader_size)
  }

  if not splitter.advance(tape.capture, edit @in_capture) { return false }

  // Corrections can put blank rows anywhere, so it's the capture's leader that ends the message.
  spec span = @literal().span
  leader = Span { start: @literal().span.end, end: @in_capture.next_start }
  if edit @in_corrected is some(position) {
    proof corrected_tape.leader_is_kept(tape, leader, splitter.leader_size)
    proof corrected_tape.places_are_in_order(tape, span.start, span.end)
    splitter.advance_past(tape.corrected(), tape.places_of(leader), edit position)
  } else {
    proof corrected_tape.no_corrections_change_nothing(tape, span.start)
  }

  true
}
