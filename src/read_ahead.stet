// Reads the tapes and prints their reports in order. A short tape's report is made ahead of its
// turn, on any core.
import cli
import cores
import io
import tasks
import ./complaints { Complaint, ExitStatus, bad_input }
import ./corrected_tape { CorrectedTape }
import ./job { Job }
import ./page { Page }
import ./tape { Tape }

// Several reports wait in memory for their turn, so only tapes of up to about eight reels are read
// ahead. A longer one has the memory to itself.
const max_rows_ahead = 1 << 20

// A report that's made in its turn is printed in parts of about this size.
const part_size = 1 << 16

type Prepared = ready(Page, core: tasks.UnitId, List<Complaint>) | waiting(cli.File)

// Pages that have been printed, and can be used again without being cleared or allocated. Each goes
// back to the core that wrote it, whose cache still has it.
type PagePool { by_core: Map<tasks.UnitId, List<Page>> = Map() }

fn PagePool.give_back(edit self, core: tasks.UnitId, take page: Page) {
  @by_core.get_or_insert(core, []).push(page)
}

fn PagePool.take_one(edit self, core: tasks.UnitId) -> Page? {
  @by_core.get_or_insert(core, []).pop()
}

locked port SparePages = PagePool { give_back, take_one }

// Makes the reports on all cores, and prints them in order, each with its complaints after it. It
// fails only if output is lost.
pub fn print_tapes(files: [cli.File], job: Job, edit status: ExitStatus) fails Complaint {
  with SparePages = PagePool {} {
    status = cores.fold(
      files,
      :in_order,
      status,
      file => prepare(file, job),
      (edit so_far, take prepared) => {
        for complaint in print(prepared, job) { so_far.complain(complaint) }
      },
    ) catch e {
      fail Complaint { severity: :output_lost, message: "the output is incomplete: {e.unquoted()}" }
    }
  }
}

fn prepare(file: cli.File, job: Job) -> Prepared {
  var tape = CorrectedTape(Tape(read_if_short(file.path()) else return :waiting(file)))

  // A report is usually a little longer than its tape.
  core = tasks.current_unit()  // In a fold, each core has its own.
  var page = SparePages.take_one(core) else Page(tape.capture.size + tape.capture.size / 8)
  page.clear()
  complaints = job.write(file, edit tape, edit page, _ => false)
  :ready(page, core, complaints)
}

// Prints the tape's report, and returns the complaints that follow it.
fn print(take prepared: Prepared, job: Job) -> List<Complaint> {
  match take prepared {
    :ready(page, core, complaints) => {
      io.with_stdout(add => add(page.text()))
      SparePages.give_back(core, page)
      complaints
    }
    :waiting(file) => print_in_turn(file, job)
  }
}

// Reads an ordinary, short file. A pipe isn't even opened, since it may be named again for its next
// tape. If anything goes wrong, the file is read again in its turn, and that reports the problem.
fn read_if_short(path: Path) -> List<u8>? {
  stat = try (io.stat(path) catch _ { none })
  if stat.kind is not :file { return none }
  io.read(path, max_bytes: max_rows_ahead) catch _ { none }
}

fn print_in_turn(file: cli.File, job: Job) -> List<Complaint> {
  rows = io.read(file.path()) catch e { return [bad_input(e.unquoted())] }
  var tape = CorrectedTape(Tape(rows)), page = Page(), complaints = List<Complaint>()
  io.with_stdout(add => {
    complaints = job.write(file, edit tape, edit page, part => {
      if part.size < part_size { return false }
      add(part)
      true
    })

    add(page.text())
  })

  complaints
}
