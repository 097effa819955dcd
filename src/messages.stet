// Separates a tape's messages at its leaders.
import ./tape { Span, Tape }

// The fewest blank rows that make a leader. A shorter gap is part of its message.
pub type LeaderSize = Int where it >= 1

// Returns the messages in order. Each begins and ends with a punched row.
pub fn split(tape: Tape, leader_size: LeaderSize) -> List<Span> {
  var messages = List<Span>()
  var start = next_punched(tape, 0), at = start
  while at < tape.size {
    gap = next_blank(tape, at)
    at = next_punched(tape, gap)
    if at == tape.size or at - gap >= leader_size {
      messages.push(Span { start, end: gap })
      start = at
    }
  }

  messages
}

fn next_punched(tape: Tape, from: Size) -> Size {
  require from <= tape.size

  tape.find(from, tape.size, block => ~block.blank)
}

fn next_blank(tape: Tape, from: Size) -> Size {
  require from <= tape.size

  tape.find(from, tape.size, block => block.blank)
}
