// Corrections that go unused, because of a mistake or because they're for other tapes.
import server/scenarios { CommandResult, run_command, write_file }
import ../fixtures { ita2_text, punch, word_list }
import ../main { on_empty_disk }

test "a row that's in no message costs just its tape's corrections" with scenarios {
  ours = """
    tape a.tape
    insert LTRS before row 5
    delete row 10
    tape b.tape
    insert LTRS before row 5

    """
  on_empty_disk(() => {
    write_file("ita2", ita2_text())
    write_file("ours", ours)
    write_file("a.tape", punch("12 ^COACH__________]END"))
    write_file("b.tape", punch("12 ^COACH__________]END"))
    write_file("list", "coach end\n")
    expect run_command("-c ita2 -w list --corrections ours a.tape b.tape") == CommandResult {
      exit_code: 2,
      stdout: """
        == a.tape, message 1, rows 1-9
        12 :9-:£

        -- Proposal: insert LTRS before row 5
           Rows 2-9 score -2 as they are, and 5 with the shift.
           literal:  12 :9-:£
           proposed: 12 COACH

        == a.tape, message 2, rows 20-23
        END

        == b.tape, message 1, rows 1-9
        12 :9-:£

        -- Corrected:
        12 COACH

        == b.tape, message 2, rows 20-23
        END


        """,
      stderr: "papertape: ours: line 3: this row is in no message, "
        + "so a.tape goes without its corrections\n",
    }
  })
}

test "a row that's named twice costs all of the corrections" with scenarios {
  ours = """
    tape a.tape
    insert LTRS before row 5
    tape b.tape
    keep row 3
    delete row 3

    """
  on_empty_disk(() => {
    write_file("ita2", ita2_text())
    write_file("ours", ours)
    write_file("a.tape", punch("12 ^COACH"))
    write_file("list", "coach\n")
    expect run_command("-c ita2 -w list --corrections ours a.tape") == CommandResult {
      exit_code: 2,
      stdout: """
        == a.tape, message 1, rows 1-9
        12 :9-:£

        -- Proposal: insert LTRS before row 5
           Rows 2-9 score -2 as they are, and 5 with the shift.
           literal:  12 :9-:£
           proposed: 12 COACH


        """,
      stderr: "papertape: ours: line 5: an earlier line names this row of this tape, "
        + "so no corrections are used\n",
    }
  })
}

test "so does a line of no known form, and the rows are still listed" with scenarios {
  on_empty_disk(() => {
    write_file("ita2", ita2_text())
    write_file("ours", "tape a.tape\ninsert LTRS before row 5\ninsert FIGS after row 7\n")
    write_file("a.tape", punch("12 ^OIL"))
    expect run_command("-c ita2 --corrections ours --rows 8-9 a.tape") == CommandResult {
      exit_code: 2,
      stdout: "== a.tape, message 1, rows 1-7\n12 98)\n\n-- Rows:\n\n",
      stderr: "papertape: ours: line 3: expected a tape's name, or a row to insert before, "
        + "replace, delete or keep, so no corrections are used\n",
    }
  })
}

test "the last corrections file is used, and a missing one holds nothing back" with scenarios {
  on_empty_disk(() => {
    write_file("ita2", ita2_text())
    write_file("words", word_list)
    write_file("a", punch("1 ^THE"))
    write_file("ours", "tape a\ninsert LTRS before row 4")
    expect run_command("-c ita2 -w words --corrections x --corrections ours a")
      == CommandResult { stdout: "== a, message 1, rows 1-6\n1 5£3\n\n-- Corrected:\n1 THE\n\n" }

    expect run_command("-c ita2 -w words --corrections ours --corrections x a") == CommandResult {
      exit_code: 2,
      stdout: run_command("-c ita2 -w words a").stdout,
      stderr: "papertape: x: no such file or folder, so no corrections are used\n",
    }
  })
}

const names_no_tape =
  "papertape: ours: names none of this run's tapes, so no corrections are used\n"

test "a tape is known by its name as it was typed, and not as it's shown" with scenarios {
  on_empty_disk(() => {
    write_file("ita2", ita2_text())
    write_file("a", punch("1 ^THE"))
    write_file("ours", "tape ./a\ndelete row 2\ntape b\tc\ndelete row 1")
    write_file("b\tc", punch("AB"))
    expect run_command("-c ita2 --corrections ours a")
      == CommandResult { ..run_command("-c ita2 a"), stderr: names_no_tape }
    expect run_command("-c ita2 --corrections ours 'b\tc'").stdout.ends_with("Corrected:\nB\n\n")
  })
}

test "corrections for tapes that are named some other way are said to be unused" with scenarios {
  ours = "tape ./a.tape\ninsert LTRS before row 5\ntape b.tape # box 4\ndelete row 1\n"
  on_empty_disk(() => {
    write_file("ita2", ita2_text())
    write_file("ours", ours)
    write_file("a.tape", punch("40 ^COAL"))
    write_file("b.tape", punch("SEND"))
    write_file("list", "coal\n")
    expect run_command("-c ita2 -w list --corrections ours a.tape b.tape") == CommandResult {
      stdout: """
        == a.tape, message 1, rows 1-8
        40 :9-)

        -- Proposal: insert LTRS before row 5
           Rows 2-8 score -2 as they are, and 4 with the shift.
           literal:  40 :9-)
           proposed: 40 COAL

        == b.tape, message 1, rows 1-4
        SEND


        """,
      stderr: names_no_tape,
    }
  })
}

test "so are corrections whose lines end in CR alone" with scenarios {
  on_empty_disk(() => {
    write_file("ita2", ita2_text())
    write_file("ours", each("# Ours.\r", "") + "tape a.tape\rinsert LTRS before row 5\r")
    write_file("a.tape", punch("40 ^COAL"))
    expect run_command("-c ita2 --corrections ours a.tape") == CommandResult {
      stdout: "== a.tape, message 1, rows 1-8\n40 :9-)\n\n",
      stderr: names_no_tape,
    }
  })
}

// `gone` isn't on the machine. Only the first of the ways to write a name is exact.
type TapeName = a | b | gone
type Writing = exact | with_folder | quoted | with_comment | in_capitals | commented_out
data TapeLine { tape: TapeName, writing: Writing, has_correction: Bool }
type TapeLines = List<TapeLine> where it.size <= 4
type TapeNames = List<TapeName> where 1 <= it.size <= 4

fn TapeLine.text(self, kept_row: Int) -> Text {
  name = @tape.name
  line = match @writing {
    :exact => "tape {name}"
    :with_folder => "tape ./{name}"
    :quoted => "tape \"{name}\""
    :with_comment => "tape {name} # box 4"
    :in_capitals => "tape {name.upper_ascii()}"
    :commented_out => return "# tape {name}\n"
  }

  if @has_correction { "{line}\nkeep row {kept_row}\n" } else { "{line}\n" }
}

test "corrections are said to be unused just if they name none of the run's tapes" (
  lines: TapeLines,
  tapes: TapeNames,
  has_bad_list: Bool,
) with scenarios {
  // These rows have no proposal, so keeping them leaves the reports as they are.
  var ours = ""
  for index, line in lines { ours.add(line.text(index + 1)) }

  on_empty_disk(() => {
    write_file("ita2", ita2_text())
    write_file("words", word_list)
    write_file("ours", ours)
    write_file("a", punch("1200 ^THE"))
    write_file("b", [1, 1, 1, 200])
    options = "-c ita2 -w {if has_bad_list { "x" } else { "words" }}"
    names = tapes.map(tape => "{tape.name}").join(" ")
    is_used = lines.any(line => line.writing is :exact and tapes.has(line.tape))
    of_list = run_command("{options} a").stderr
    without = run_command("{options} {names}")
    expect run_command("{options} --corrections ours {names}") == CommandResult {
      ..without,
      stderr: of_list + (if is_used { "" } else { names_no_tape }) + without.stderr[of_list.size..],
    }
  })
}
