// What's done with each tape: it's corrected and reported, and any rows are listed.
import cli
import printf
import ./code { max_row }
import ./complaints { Complaint, bad_input }
import ./corrected_tape { CorrectedTape }
import ./inputs { CorrectionsFile }
import ./listing { RowRange }
import ./page { Page }
import ./report { Reporter }
import ./tape { Tape, unreadable_rows }

pub data Job { reporter: Reporter, corrections: CorrectionsFile?, rows: RowRange? }

// Corrects the tape, and adds its report to `page`, which is offered to `print` as it grows. The
// complaints are to be printed after the report.
pub fn Job.write<E>(
  self,
  file: cli.File,
  edit tape: CorrectedTape,
  edit page: Page,
  print: fn([u8]) -> Bool fails E,
) -> List<Complaint> {
  proved require tape.corrections.is_empty()

  var complaints = List<Complaint>()
  if @corrections is some(ours) and ours.for_tape(file) is some(its) {
    @reporter.correct(edit tape, its) catch e {
      complaints.push(bad_input("{ours.name}: {e}, so {file.text()} goes without its corrections"))
    }
  }

  summary = @reporter.write(shown_name(file), tape, edit page, print)
  if @rows is some(range) {
    listing.write(range, tape.capture, @reporter.table, edit page, print)
  }

  if summary.has_unreadable { complaints.push(damage_to(file, tape.capture)) }
  complaints
}

fn shown_name(file: cli.File) -> Text { printf.replace_control_chars(file.text()) }

fn damage_to(file: cli.File, tape: Tape) -> Complaint {
  first = tape.find(0, unreadable_rows)
  count = tape.count(tape.whole(), row => row > max_row).with_noun("row has", "rows have")
  message = "{file.text()}: {count} more than five holes, starting at row {first + 1}"
  Complaint { severity: :damaged_tape, message }
}
