// papertape --code TABLE [--words LIST]... [--min-score POINTS] [--leader ROWS]
//           [--corrections FILE] [--rows A-B] TAPE...
//
// Reads the files, and prints a report on each tape.
import cli
import cores
import io
import printf
import tasks
import ./code { max_row }
import ./complaints { Complaint, ExitStatus, bad_input }
import ./corrected_tape { CorrectedTape }
import ./inputs { CorrectionsFile }
import ./listing { RowRange }
import ./messages { LeaderSize }
import ./page { Page }
import ./proposals { MinScore, default_min_score }
import ./report { Reporter }
import ./tape { Tape, unreadable_rows }

// Transcribes five-hole paper tapes, and proposes where a letters shift was lost.
data Options {
  code: cli.File,  // the code table
  words: List<cli.File>,  // a word list. Without any, nothing is proposed
  min_score: MinScore = default_min_score,  // what a proposal's letters must score
  leader: LeaderSize = 10,  // the fewest blank rows that separate two messages
  corrections: cli.File?,  // your corrections, which each message is also read with
  rows: RowRange?,  // list these rows of each tape, with their holes and meanings
  tapes: Tapes,  // captures, with one byte for each row of holes
}

type Tapes = List<cli.File> where it.size > 0

Options is cli.Cli {
  code as "-c --code TABLE",
  words as "-w --words LIST",
  min_score as "--min-score POINTS",
  leader as "--leader ROWS",
  corrections as "--corrections FILE",
  rows as "--rows A-B",
  tapes as "TAPE"
}

fn main() -> u8 {
  options = cli.read<Options>("papertape") catch e { return cli.report(e) }
  var status = ExitStatus()
  run(options, edit status) catch complaint { status.complain(complaint) }
  status.code
}

// Fails with a complaint that stops the run. Bad word lists or corrections don't hold back the
// transcripts, and a bad tape doesn't hold back the others.
fn run(options: Options, edit status: ExitStatus) fails Complaint {
  table = inputs.read_table(options.code)
  scorer = inputs.read_scorer(options.words, table, edit status)
  corrections = inputs.read_corrections(options.corrections, options.tapes, table, edit status)
  reporter = Reporter(table, scorer, options.leader, options.min_score)
  print_tapes(options.tapes, Job { reporter, corrections, rows: options.rows }, edit status)
}

// What's done with each tape.
type Job { reporter: Reporter, corrections: CorrectionsFile?, rows: RowRange? }

// Corrects the tape, and adds its report to `page`, which is offered to `print` as it grows. The
// complaints are to be printed after the report.
fn Job.write<E>(
  self,
  file: cli.File,
  edit tape: CorrectedTape,
  edit page: Page,
  print: fn([u8]) -> Bool fails E,
) -> List<Complaint> {
  proved require tape.corrections.is_empty()

  var complaints = List<Complaint>()
  if @corrections is some(ours) and ours.for_tape(file) is some(its) {
    @reporter.correct(edit tape, its) catch e {
      complaints.push(bad_input("{ours.name}: {e}, so {file.text()} goes without its corrections"))
    }
  }

  summary = @reporter.write(shown_name(file), tape, edit page, print)
  if @rows is some(range) {
    listing.write(range, tape.capture, @reporter.table, edit page, print)
  }

  if summary.has_unreadable { complaints.push(damage_to(file, tape.capture)) }
  complaints
}

// Several reports wait in memory for their turn, so only tapes of up to about eight reels are read
// ahead. A longer one has the memory to itself.
const max_rows_ahead = 1 << 20

// A report that's made in its turn is printed in parts of about this size.
const part_size = 1 << 16

type Prepared = ready(Page, core: tasks.UnitId, List<Complaint>) | waiting(cli.File)

// Pages that have been printed, and can be used again without being cleared or allocated. Each goes
// back to the core that wrote it, whose cache still has it.
type PageStack { by_core: Map<tasks.UnitId, List<Page>> = Map() }

fn PageStack.push(edit self, core: tasks.UnitId, take page: Page) {
  @by_core.get_or_insert(core, []).push(page)
}

fn PageStack.pop(edit self, core: tasks.UnitId) -> Page? { @by_core.get_or_insert(core, []).pop() }

locked port SparePages = PageStack { push, pop }

// Makes the reports on all cores, and prints them in order, each with its complaints after it. It
// fails only if output is lost.
fn print_tapes(files: [cli.File], job: Job, edit status: ExitStatus) fails Complaint {
  with SparePages = PageStack {} {
    status = cores.fold(
      files,
      :in_order,
      status,
      file => prepare(file, job),
      (edit so_far, take prepared) => {
        for complaint in print(prepared, job) { so_far.complain(complaint) }
      },
    ) catch e {
      fail Complaint { severity: :output_lost, message: "the output is incomplete: {e.unquoted()}" }
    }
  }
}

fn prepare(file: cli.File, job: Job) -> Prepared {
  var tape = CorrectedTape(Tape(read_ahead(file.path()) else return :waiting(file)))

  // A report is usually a little longer than its tape.
  core = tasks.current_unit()  // In a fold, each core has its own.
  var page = SparePages.pop(core) else Page(tape.capture.size + tape.capture.size / 8)
  page.clear()
  complaints = job.write(file, edit tape, edit page, _ => false)
  :ready(page, core, complaints)
}

// Prints the tape's report, and returns the complaints that follow it.
fn print(take prepared: Prepared, job: Job) -> List<Complaint> {
  match take prepared {
    :ready(page, core, complaints) => {
      io.with_stdout(add => add(page.text()))
      SparePages.push(core, page)
      complaints
    }
    :waiting(file) => print_in_turn(file, job)
  }
}

// Reads an ordinary, short file. A pipe isn't even opened, since it may be named again for its next
// tape. If anything goes wrong, the file is read again in its turn, and that reports the problem.
fn read_ahead(path: Path) -> List<u8>? {
  stat = try (io.stat(path) catch _ { none })
  if stat.kind is not :file { return none }
  io.read(path, max_bytes: max_rows_ahead) catch _ { none }
}

fn print_in_turn(file: cli.File, job: Job) -> List<Complaint> {
  rows = io.read(file.path()) catch e { return [bad_input(e.unquoted())] }
  var tape = CorrectedTape(Tape(rows)), page = Page(), complaints = List<Complaint>()
  io.with_stdout(add => {
    complaints = job.write(file, edit tape, edit page, part => {
      if part.size < part_size { return false }
      add(part)
      true
    })

    add(page.text())
  })

  complaints
}

fn shown_name(file: cli.File) -> Text { printf.replace_control_chars(file.text()) }

fn damage_to(file: cli.File, tape: Tape) -> Complaint {
  first = tape.find(0, unreadable_rows)
  count = tape.count(tape.whole(), row => row > max_row).with_noun("row has", "rows have")
  message = "{file.text()}: {count} more than five holes, starting at row {first + 1}"
  Complaint { severity: :damaged_tape, message }
}
