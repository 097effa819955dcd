// The report on a tape, which has a heading and the literal transcript for each message.
import ./code { CodeTable }
import ./messages { LeaderSize }
import ./tape { Span, Tape }
import ./transcript { Printer }

pub type Reporter { printer: Printer, leader_size: LeaderSize }

pub fn Reporter.new(table: CodeTable, leader_size: LeaderSize) -> Reporter {
  Reporter { printer: Printer(table), leader_size }
}

// Passes the report to `add`, a message at a time.
pub fn Reporter.write<E>(self, name: Str, tape: Tape, add: fn([u8]) fails E) {
  found = messages.split(tape, @leader_size)
  if found.is_empty() { add("== {name}, no messages\n\n") }

  var out = List<u8>()
  for index, message in found {
    out.clear()
    out.extend("== {name}, message {index + 1}, {rows_text(message)}")
    erased = tape.count(message, block => block.erased)
    if erased > 0 { out.extend(", {erased} punched out") }
    out.push('\n')

    @printer.transcribe(tape, message, edit out)
    if not out.ends_with("\n") { out.push('\n') }
    out.push('\n')
    add(out)
  }
}

fn rows_text(span: Span) -> Text { "rows {span.start + 1}-{span.end}" }
