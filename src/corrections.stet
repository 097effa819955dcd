// The volunteers' corrections file, which keeps their decisions about each tape's rows.
import ./code { CodeTable }

// What's done at one row. `insert` puts its rows before that one, and `keep` rejects a proposal.
pub type Change = insert(List<u8>) | replace(List<u8>) | delete | keep

pub data Correction { line: Int, change: Change }

// One tape's corrections in the order of their lines, by the capture's row. That's counted from 0,
// and needn't be on the tape.
pub type Corrections = Map<Int, Correction>

// Each tape that a `tape` line names, even with nothing below it. The name is in bytes, as it is on
// the command line.
pub type ByTape = Map<List<u8>, Corrections>

pub table Mistake | message: Str {
  not_utf8        | "it isn't UTF-8 text"
  form            | "expected a tape's name, or a row to insert before, replace, delete or keep"
  new_row         | "a row that's put in has to be LTRS, FIGS or five holes, each a 0 or a 1"
  no_tape         | "a correction has to come after a tape line"
  repeated_row    | "an earlier line names this row of this tape"
  stray_row       | "this row is in no message"
}

pub data BadLine { number: Int, mistake: Mistake }

BadLine is Shown {
  fn text(self) -> Text { "line {@number}: {@mistake.message}" }
}

pub fn parse(contents: [u8], table: CodeTable) -> ByTape fails BadLine {
  var by_tape = ByTape(), tape: Text? = none, named = Set<(Text, Text)>(), number = 0
  for bytes in (contents.strip_prefix("\u{feff}") else contents).split('\n') {
    number += 1
    line = bytes.utf8()?.trim() else fail BadLine { number, mistake: :not_utf8 }
    if line.is_blank() or line.starts_with("#") { continue }
    fields = line.words().list()
    if fields is ["tape", _, ..] {
      name = line.trim_prefix("tape").trim()
      _ = by_tape.get_or_insert(name.bytes, Corrections())
      tape = name
      continue
    }

    (digits, change) = parse_change(fields, table) catch mistake {
      fail BadLine { number, mistake }
    }

    row = digits.parse_size_clamped() else fail BadLine { number, mistake: :form }
    name = tape else fail BadLine { number, mistake: :no_tape }

    // Only their digits can tell apart two numbers that are too large for any tape.
    if not named.add((name, digits.trim_start_chars("0"))) {
      fail BadLine { number, mistake: :repeated_row }
    }

    _ = by_tape[name.bytes].get_or_insert(row - 1, Correction { line: number, change })
  }

  by_tape
}

// Returns the field that names the row, and what's done there.
fn parse_change(fields: [Str], table: CodeTable) -> (Text, Change) fails Mistake {
  match fields {
    ["insert", _, .., "before", "row", row] => {
      (row, :insert(parse_rows(fields[1..fields.size - 3], table)))
    }
    ["replace", "row", row, "with", _, ..] => (row, :replace(parse_rows(fields[4..], table)))
    ["delete", "row", row] => (row, :delete)
    ["keep", "row", row] => (row, :keep)
    else => fail :form
  }
}

fn parse_rows(fields: [Str], table: CodeTable) -> List<u8> fails Mistake {
  fields.map(field => match field {
    "LTRS" => table.letters_shift
    "FIGS" => table.figures_shift
    else => code.parse_holes(field) else fail Mistake.new_row
  })
}
