// papertape --code TABLE [--words LIST] [--leader ROWS] TAPE...
//
// Reads the files, and prints a report on each tape. Only this module uses ports.
import cli
import io
import printf
import system
import ./code { CodeTable }
import ./messages { LeaderSize }
import ./report { Reporter }
import ./score { Scorer }
import ./tape { Tape, unreadable_rows }

// Transcribes five-hole paper tapes, and proposes where a letters shift was lost.
data Options {
  code: cli.File,           // the code table
  words: cli.File?,         // the word list. Without one, nothing is proposed
  leader: LeaderSize = 10,  // the fewest blank rows that separate two messages
  tapes: Tapes,             // captures, with one byte for each row of holes
}

type Tapes = List<cli.File> where it.size > 0

Options is cli.Cli {
  code as "-c --code TABLE", words as "-w --words LIST", leader as "--leader ROWS", tapes as "TAPE"
}

const exit_damaged: u8 = 1
const exit_bad_input: u8 = 2
const exit_output_lost: u8 = 3

fn main() -> u8 {
  options = cli.read<Options>("papertape") catch e { return cli.report(e) }
  table = read_table(options.code) catch e { return complain(exit_bad_input, e.message) }

  // A bad word list doesn't hold back the transcripts, and a bad tape doesn't hold back the others.
  var exit_code: u8 = 0
  scorer = read_scorer(options.words, table) catch e {
    exit_code = complain(exit_bad_input, "{e.message}, so nothing is proposed")
    none
  }

  reporter = Reporter(table, scorer, options.leader)
  for file in options.tapes {
    tape_code = print_tape(file, reporter) catch e {
      return complain(exit_output_lost, "the output is incomplete: {e.unquoted()}")
    }

    exit_code = max(exit_code, tape_code)
  }

  exit_code
}

type BadInput { message: Text }

fn read_text(file: cli.File) -> Text fails BadInput {
  io.read_text(file.path()) catch e { fail BadInput { message: e.unquoted() } }
}

fn read_table(file: cli.File) -> CodeTable fails BadInput {
  text = read_text(file)
  code.parse(text) catch e { fail BadInput { message: "{file.text()}: {e}" } }
}

fn read_scorer(word_list: cli.File?, table: CodeTable) -> Scorer? fails BadInput {
  file = try word_list
  scorer = Scorer(read_text(file), table)
  if scorer.words.is_empty() {
    fail BadInput { message: "{file.text()}: no word in it can be spelled with the code table" }
  }

  scorer
}

// Returns the exit code that this tape calls for. It fails only if output is lost.
fn print_tape(file: cli.File, reporter: Reporter) -> u8 {
  rows = io.read(file.path()) catch e { return complain(exit_bad_input, e.unquoted()) }
  tape = Tape(rows)
  var is_damaged = false
  io.with_stdout(add => {
    is_damaged = reporter.write(printf.replace_control_chars(file.text()), tape, add)
  })

  if not is_damaged { return 0 }
  first = tape.find(0, unreadable_rows)
  count = tape.count(tape.whole(), unreadable_rows).with_noun("row has", "rows have")
  complain(exit_damaged, "{file.text()}: {count} more than five holes, starting at row {first + 1}")
}

// Prints the message on standard error, with any control characters escaped, and returns the code.
fn complain(exit_code: u8, message: Str) -> u8 {
  io.report(exit_code, "papertape: {system.unquoted_line(message)}")
}
