// papertape --code TABLE [--words LIST]... [--min-score POINTS] [--leader ROWS]
//           [--corrections FILE] [--rows A-B] TAPE...
//
// Reads the files, and prints a report on each tape.
import cli
import ./complaints { Complaint, ExitStatus }
import ./inputs
import ./job { Job }
import ./listing { RowRange }
import ./messages { LeaderSize }
import ./proposals { MinScore, default_min_score }
import ./read_ahead
import ./report { Reporter }

// Transcribes five-hole paper tapes, and proposes where a letters shift was lost.
data Options {
  code: cli.File,  // the code table
  words: List<cli.File>,  // a word list. Without any, nothing is proposed
  min_score: MinScore = default_min_score,  // what a proposal's letters must score
  leader: LeaderSize = 10,  // the fewest blank rows that separate two messages
  corrections: cli.File?,  // your corrections, which each message is also read with
  rows: RowRange?,  // list these rows of each tape, with their holes and meanings
  tapes: Tapes,  // captures, with one byte for each row of holes
}

type Tapes = List<cli.File> where it.size > 0

Options is cli.Cli {
  code as "-c --code TABLE",
  words as "-w --words LIST",
  min_score as "--min-score POINTS",
  leader as "--leader ROWS",
  corrections as "--corrections FILE",
  rows as "--rows A-B",
  tapes as "TAPE"
}

fn main() -> u8 {
  options = cli.read<Options>("papertape") catch e { return cli.report(e) }
  var status = ExitStatus()
  run(options, edit status) catch complaint { status.complain(complaint) }
  status.code
}

// Fails with a complaint that stops the run. Bad word lists or corrections don't hold back the
// transcripts, and a bad tape doesn't hold back the others.
fn run(options: Options, edit status: ExitStatus) fails Complaint {
  table = inputs.read_table(options.code)
  scorer = inputs.read_scorer(options.words, table, edit status)
  corrections = inputs.read_corrections(options.corrections, options.tapes, table, edit status)
  reporter = Reporter(table, scorer, options.leader, options.min_score)
  job = Job { reporter, corrections, rows: options.rows }
  read_ahead.print_tapes(options.tapes, job, edit status)
}
