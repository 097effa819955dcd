// Loads the files that all of a run's tapes share: the code table, word lists and corrections.
import cli
import io
import system
import ./code { CodeTable }
import ./complaints { Complaint, ExitStatus, bad_input }
import ./corrections { ByTape, Corrections }
import ./score { Scorer }
import ./words { Spelling }

fn read_text(file: cli.File) -> Text fails Complaint {
  io.read_text(file.path()) catch e { fail bad_input(e.unquoted()) }
}

pub fn read_table(file: cli.File) -> CodeTable fails Complaint {
  text = read_text(file)
  code.parse(text) catch e { fail bad_input("{file.text()}: {e}") }
}

// Complains of each list that can't be used. There's a scorer only if some lists are named, and all
// of them can be used.
pub fn read_scorer(files: [cli.File], table: CodeTable, edit status: ExitStatus) -> Scorer? {
  var lists = List<Spelling>()
  for file in files {
    lists.push(read_list(file, table)) catch e {
      status.complain(bad_input("{e.message}, so nothing is proposed"))
    }
  }

  if lists.is_empty() or lists.size < files.size { none } else { Scorer(lists, table) }
}

fn read_list(file: cli.File, table: CodeTable) -> Spelling fails Complaint {
  // UTF-16 with no byte-order mark can pass for UTF-8, with zero bytes between its letters.
  text = read_text(file)
  if text.has(0) { fail bad_input(io.error(file.path(), :not_utf8).unquoted()) }

  list = Spelling(text, table)
  if not list.has_words() {
    fail bad_input("{file.text()}: no word in it can be spelled with the code table")
  }

  list
}

pub type CorrectionsFile { pub readonly name: Text, by_tape: ByTape }

// Returns none if no `tape` line has exactly this name.
pub fn CorrectionsFile.for_tape(self, tape: cli.File) -> read Corrections? {
  @by_tape.get(system.raw_name_bytes(tape.text()))
}

// Complains of a file that can't be used or that names none of the tapes, and then returns none.
pub fn read_corrections(
  file: cli.File?,
  tapes: [cli.File],
  table: CodeTable,
  edit status: ExitStatus,
) -> CorrectionsFile? {
  corrections_for(tapes, try file, table) catch e {
    status.complain(Complaint { ..e, message: "{e.message}, so no corrections are used" })
    none
  }
}

fn corrections_for(tapes: [cli.File], file: cli.File, table: CodeTable) -> CorrectionsFile
    fails Complaint {
  contents = io.read(file.path()) catch e { fail bad_input(e.unquoted()) }
  by_tape = corrections.parse(contents, table) catch e { fail bad_input("{file.text()}: {e}") }
  ours = CorrectionsFile { name: file.text(), by_tape }

  // One file serves a whole collection, so a run may well have none of its tapes.
  if tapes.all(tape => ours.for_tape(tape) is none) {
    fail Complaint { severity: :notice, message: "{ours.name}: names none of this run's tapes" }
  }

  ours
}
