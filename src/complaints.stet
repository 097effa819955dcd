// Whatever goes wrong in a run becomes a complaint, which is a line on standard error.
import io
import system

pub table Severity | exit_code: u8 {
  notice           | 0  // It needn't be a mistake.
  damaged_tape     | 1
  bad_input        | 2
  output_lost      | 3
}

pub data Complaint { severity: Severity, message: Text }

pub fn bad_input(message: Str) -> Complaint { Complaint { severity: :bad_input, message } }

// The highest exit code that the complaints so far call for.
pub type ExitStatus { pub readonly code: u8 = 0 }

pub fn ExitStatus.new() -> ExitStatus { ExitStatus {} }

// Prints the complaint at once, with any control characters escaped.
pub fn ExitStatus.complain(edit self, complaint: Complaint) {
  Complaint { severity, message } = complaint
  @code = max(@code, io.report(severity.exit_code, "papertape: {system.unquoted_line(message)}"))
}
