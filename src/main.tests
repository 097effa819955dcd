// These tests run the real main on a simulated machine.
import server/scenarios { CommandResult, run_command, start_command, write_file }
import ./fixtures {
  Phrase, Piece, Word, ita2_text, passage_of, punch, rows_of, table_of, table_text, word_list,
}

// Runs a test's commands on a machine that has no files but those that the test writes.
pub fn on_empty_disk(scene: fn()) { scenarios.run(main, autostart: false, scene) }

// Runs a test's commands on a machine that has the table, the word list and this tape in the file
// `a`.
fn with_tape(rows: [u8], scene: fn()) {
  scenarios.run(
    main,
    autostart: false,
    files: [("ita2", ita2_text()), ("words", word_list)],
    () => {
      write_file("a", rows)
      scene()
    },
  )
}

test "the last table and the last leader size are the ones that are used" with scenarios {
  with_tape(punch("A__B"), () => {
    expect run_command("-c x -c ita2 --leader 2 --leader 3 a")
      == CommandResult { stdout: "== a, message 1, rows 1-4\nAB\n\n" }
  })
}

test "a missing tape doesn't hold back the others" with scenarios {
  with_tape(punch("E\n"), () => {
    expect run_command("-c ita2 x a") == CommandResult {
      exit_code: 2,
      stdout: "== a, message 1, rows 1-2\nE\n\n",
      stderr: "papertape: x: no such file or folder\n",
    }
  })
}

test "a bad table or command line is refused" with scenarios {
  with_tape(punch("E"), () => {
    write_file("bad", "\n0000 BLANK\n")
    expect run_command("-c bad a") == CommandResult {
      exit_code: 2,
      stderr: "papertape: bad: line 2: expected five holes, each a 0 or a 1\n",
    }

    expect run_command("-c x a")
      == CommandResult { exit_code: 2, stderr: "papertape: x: no such file or folder\n" }
    expect run_command("-c ita2 --leader 0 a").exit_code == 2
    expect run_command("a").exit_code == 2
    expect run_command("-c ita2").exit_code == 2
    expect run_command("--help").stdout.contains("usage")
  })
}

test "a reader that goes away ends the tool with 141" with scenarios {
  with_tape(punch("E"), () => {
    process = start_command("-c ita2 a")
    process.close_output()
    expect process.wait_for_exit(1m) == 141
  })
}

test "reports and complaints come in the order that the tapes are named" with scenarios {
  with_tape(punch("1 ^THE"), () => {
    write_file("b", [1, 200])
    write_file("c", punch("__A".repeat(40)))
    names = ["c", "a", "x", "b", "a"].repeat(5)
    alone = names.map(name => run_command("-c ita2 -w words --leader 2 {name}"))
    expect run_command("-c ita2 -w words --leader 2 {names.join(" ")}") == CommandResult {
      exit_code: 2,
      stdout: alone.map(run => copy run.stdout).join(""),
      stderr: alone.map(run => copy run.stderr).join(""),
    }
  })
}

test "the last range of rows is listed at the end of each report" with scenarios {
  with_tape(punch("A1__£"), () => {
    write_file("b", [1])
    expect run_command("-c ita2 --leader 2 --rows 1-1 --rows 5-9 a b") == CommandResult {
      stdout: """
        == a, message 1, rows 1-3
        A1

        == a, message 2, rows 6-6
        £

        -- Rows:
        5 00000 BLANK
        6 10100 £

        == b, message 1, rows 1-1
        E

        -- Rows:


        """,
    }
  })
}

test "a bad range of rows is refused" with scenarios {
  with_tape(punch("E"), () => {
    run = run_command("-c ita2 --rows {each("0-1", "2-1", "1")} a")
    expect run.exit_code == 2 and run.stdout == ""
    expect run.stderr.contains("--rows") and run.stderr.contains("1 <= A <= B")
  })
}

// The same machine, with these corrections in the file `ours`, and a tape that lost a shift in `a`.
fn with_corrections(text: Str, scene: fn()) {
  with_tape(punch("1 ^THE"), () => {
    write_file("ours", text)
    scene()
  })
}

test "corrections are used in any order, on a tape whose name has a space" with scenarios {
  ours = """
    # Checked against the paper.
    tape box 4/a.tape
    replace row 47 with LTRS

    insert LTRS before row 10

    """
  with_corrections(ours, () => {
    write_file("box 4/a.tape", punch("SEND 40 ^WAGONS OF COAL__________]PAID £12/6 =^FOR OIL"))
    write_file("list", "send wagons of coal paid for oil\n")
    expect run_command("-c ita2 -w list --corrections ours 'box 4/a.tape'") == CommandResult {
      stdout: """
        == box 4/a.tape, message 1, rows 1-23
        SEND 40 2-@9,' 9% :9-)

        -- Corrected:
        SEND 40 WAGONS OF COAL

        == box 4/a.tape, message 2, rows 34-54
        PAID £12/6 =%94 98)

        -- Corrected:
        PAID £12/6 FOR OIL


        """,
    }
  })
}

test "a corrected shift carries over leaders" with scenarios {
  with_corrections("tape a.tape\ninsert LTRS before row 10\ninsert FIGS before row 50\n", () => {
    write_file("a.tape", punch("AT 0915 ^COACH__________TRAIN LEFT__________]PAY TO__________]END"))
    write_file("list", "coach train left pay end\n")
    expect run_command("-c ita2 -w list --corrections ours a.tape") == CommandResult {
      stdout: """
        == a.tape, message 1, rows 1-14
        AT 0915 :9-:£

        -- Corrected:
        AT 0915 COACH

        == a.tape, message 2, rows 25-34
        54-8, )3%5

        -- Corrected:
        TRAIN LEFT

        == a.tape, message 3, rows 45-51
        PAY TO

        -- Corrected:
        PAY 59

        == a.tape, message 4, rows 62-65
        END


        """,
    }
  })
}

test "a proposal that's rejected is left out, for that tape alone" with scenarios {
  with_corrections("tape elsewhere.tape\ndelete row 9999\ntape a.tape\nkeep row 12\n", () => {
    write_file("a.tape", punch("CLASS OF '59 AT 12 ^NORTH YARD"))
    write_file("b.tape", punch("CLASS OF '59 AT 12 ^NORTH YARD"))
    write_file("list", "to class of at north yard\n")
    expect run_command("-c ita2 -w list --corrections ours a.tape b.tape") == CommandResult {
      stdout: """
        == a.tape, message 1, rows 1-32
        CLASS OF '59 AT 12 ,945£ 6-4<WRU>

        -- Proposal: insert LTRS before row 23
           Rows 20-32 score -2 as they are, and 9 with the shift.
           literal:  12 ,945£ 6-4<WRU>
           proposed: 12 NORTH YARD

        == b.tape, message 1, rows 1-32
        CLASS OF '59 AT 12 ,945£ 6-4<WRU>

        -- Proposal: insert LTRS before row 12
           Rows 11-14 score -2 as they are, and 2 with the shift.
           literal:  '59
           proposed: 'TO

        -- Proposal: insert LTRS before row 23
           Rows 20-32 score -2 as they are, and 9 with the shift.
           literal:  12 ,945£ 6-4<WRU>
           proposed: 12 NORTH YARD


        """,
    }
  })
}

test "a proposal is for the corrected message, and gives the capture's rows" with scenarios {
  ours = """
    tape a.tape
    delete row 13
    tape other.tape
    tape a.tape
    insert 01010 00011 00110 before row 4

    """
  with_corrections(ours, () => {
    write_file("a.tape", punch("__TN AT 09115 =^FOR CREWE"))
    write_file("list", "train at for crewe\n")
    expect run_command("-c ita2 -w list --corrections ours a.tape") == CommandResult {
      stdout: """
        == a.tape, message 1, rows 3-25
        TN AT 09115 =%94 :4323

        -- Corrected:
        TRAIN AT 0915 =%94 :4323

        -- Proposal: insert LTRS before row 17
           Rows 10-25 score -4 as they are, and 8 with the shift.
           Row 16 (11110) may be that shift, misread.
           current:  0915 =%94 :4323
           proposed: 0915 =FOR CREWE


        """,
    }
  })
}

test "corrections don't join or divide messages" with scenarios {
  ours = """
    tape a.tape
    delete row 1
    replace row 7 with 00000 00000
    replace row 8 with 00000 00000
    replace row 9 with 00100
    replace row 15 with 00111

    """
  with_corrections(ours, () => {
    write_file("a.tape", punch("[___@9///9,___70"))
    expect run_command("-c ita2 --corrections ours --leader 3 a.tape") == CommandResult {
      stdout: """
        == a.tape, message 1, rows 1-1

        == a.tape, message 2, rows 5-11
        @9///9,

        -- Corrected:
        GO ON

        == a.tape, message 3, rows 15-16
        70

        -- Corrected:
        UP


        """,
    }
  })
}

test "a row that's in no message costs just its tape's corrections" with scenarios {
  ours = """
    tape a.tape
    insert LTRS before row 5
    delete row 10
    tape b.tape
    insert LTRS before row 5

    """
  with_corrections(ours, () => {
    write_file("a.tape", punch("12 ^COACH__________]END"))
    write_file("b.tape", punch("12 ^COACH__________]END"))
    write_file("list", "coach end\n")
    expect run_command("-c ita2 -w list --corrections ours a.tape b.tape") == CommandResult {
      exit_code: 2,
      stdout: """
        == a.tape, message 1, rows 1-9
        12 :9-:£

        -- Proposal: insert LTRS before row 5
           Rows 2-9 score -2 as they are, and 5 with the shift.
           literal:  12 :9-:£
           proposed: 12 COACH

        == a.tape, message 2, rows 20-23
        END

        == b.tape, message 1, rows 1-9
        12 :9-:£

        -- Corrected:
        12 COACH

        == b.tape, message 2, rows 20-23
        END


        """,
      stderr: "papertape: ours: line 3: this row is in no message, "
        + "so a.tape goes without its corrections\n",
    }
  })
}

test "a row that's named twice costs all of the corrections" with scenarios {
  ours = """
    tape a.tape
    insert LTRS before row 5
    tape b.tape
    keep row 3
    delete row 3

    """
  with_corrections(ours, () => {
    write_file("a.tape", punch("12 ^COACH"))
    write_file("list", "coach\n")
    expect run_command("-c ita2 -w list --corrections ours a.tape") == CommandResult {
      exit_code: 2,
      stdout: """
        == a.tape, message 1, rows 1-9
        12 :9-:£

        -- Proposal: insert LTRS before row 5
           Rows 2-9 score -2 as they are, and 5 with the shift.
           literal:  12 :9-:£
           proposed: 12 COACH


        """,
      stderr: "papertape: ours: line 5: an earlier line names this row of this tape, "
        + "so no corrections are used\n",
    }
  })
}

test "a damaged row is listed and complained of, even once it's corrected" with scenarios {
  with_corrections("tape a.tape\nreplace row 8 with LTRS\n", () => {
    write_file("a.tape", concat([punch("_A 1\r\n"), [63, 25]]))
    write_file("b.tape", punch("__"))
    expect run_command("-c ita2 --corrections ours --rows 1-20 a.tape b.tape") == CommandResult {
      exit_code: 1,
      stdout: """
        == a.tape, message 1, rows 2-9
        A 1
        �?

        -- Corrected:
        A 1
        B

        -- Rows:
        1 00000 BLANK
        2 00011 A
        3 00100 SPACE
        4 11011 FIGS
        5 10111 1
        6 01000 CR
        7 00010 LF
        8 111111 �
        9 11001 ?

        == b.tape, no messages

        -- Rows:
        1 00000 BLANK
        2 00000 BLANK


        """,
      stderr: "papertape: a.tape: 1 row has more than five holes, starting at row 8\n",
    }
  })
}

test "the last corrections file is used, and a missing one holds nothing back" with scenarios {
  with_corrections("tape a\ninsert LTRS before row 4", () => {
    expect run_command("-c ita2 -w words --corrections x --corrections ours a")
      == CommandResult { stdout: "== a, message 1, rows 1-6\n1 5£3\n\n-- Corrected:\n1 THE\n\n" }

    expect run_command("-c ita2 -w words --corrections ours --corrections x a") == CommandResult {
      exit_code: 2,
      stdout: run_command("-c ita2 -w words a").stdout,
      stderr: "papertape: x: no such file or folder, so no corrections are used\n",
    }
  })
}

test "a tape is known by its name as it was typed, and not as it's shown" with scenarios {
  with_corrections("tape ./a\ndelete row 2\ntape b\tc\ndelete row 1", () => {
    write_file("b\tc", punch("AB"))
    expect run_command("-c ita2 --corrections ours a")
      == CommandResult { ..run_command("-c ita2 a"), stderr: names_no_tape }
    expect run_command("-c ita2 --corrections ours 'b\tc'").stdout.ends_with("Corrected:\nB\n\n")
  })
}

test "each tape's complaints come in its turn, and the highest exit code wins" with scenarios {
  with_corrections("tape b\nkeep row 9\ntape x\nkeep row 9\ntape a\nkeep row 0", () => {
    write_file("b", [200])
    expect run_command("-c ita2 --corrections ours b").exit_code == 2
    expect run_command("-c ita2 --corrections ours a x b") == CommandResult {
      exit_code: 2,
      stdout: run_command("-c ita2 a b").stdout,
      stderr: """
        papertape: ours: line 6: this row is in no message, so a goes without its corrections
        papertape: x: no such file or folder
        papertape: ours: line 2: this row is in no message, so b goes without its corrections
        papertape: b: 1 row has more than five holes, starting at row 1

        """,
    }
  })
}

const names_no_tape =
  "papertape: ours: names none of this run's tapes, so no corrections are used\n"

test "corrections for tapes that are named some other way are said to be unused" with scenarios {
  ours = "tape ./a.tape\ninsert LTRS before row 5\ntape b.tape # box 4\ndelete row 1\n"
  with_corrections(ours, () => {
    write_file("a.tape", punch("40 ^COAL"))
    write_file("b.tape", punch("SEND"))
    write_file("list", "coal\n")
    expect run_command("-c ita2 -w list --corrections ours a.tape b.tape") == CommandResult {
      stdout: """
        == a.tape, message 1, rows 1-8
        40 :9-)

        -- Proposal: insert LTRS before row 5
           Rows 2-8 score -2 as they are, and 4 with the shift.
           literal:  40 :9-)
           proposed: 40 COAL

        == b.tape, message 1, rows 1-4
        SEND


        """,
      stderr: names_no_tape,
    }
  })
}

test "so are corrections whose lines end in CR alone" with scenarios {
  with_corrections(each("# Ours.\r", "") + "tape a.tape\rinsert LTRS before row 5\r", () => {
    write_file("a.tape", punch("40 ^COAL"))
    expect run_command("-c ita2 --corrections ours a.tape") == CommandResult {
      stdout: "== a.tape, message 1, rows 1-8\n40 :9-)\n\n",
      stderr: names_no_tape,
    }
  })
}

// `gone` isn't on the machine. Only the first of the ways to write a name is exact.
type TapeName = a | b | gone
type Writing = exact | with_folder | quoted | with_comment | in_capitals | commented_out
data TapeLine { tape: TapeName, writing: Writing, has_correction: Bool }
type TapeLines = List<TapeLine> where it.size <= 4
type TapeNames = List<TapeName> where 1 <= it.size <= 4

fn TapeLine.text(self, kept_row: Int) -> Text {
  name = @tape.name
  line = match @writing {
    :exact => "tape {name}"
    :with_folder => "tape ./{name}"
    :quoted => "tape \"{name}\""
    :with_comment => "tape {name} # box 4"
    :in_capitals => "tape {name.upper_ascii()}"
    :commented_out => return "# tape {name}\n"
  }

  if @has_correction { "{line}\nkeep row {kept_row}\n" } else { "{line}\n" }
}

test "corrections are said to be unused just if they name none of the run's tapes" (
  lines: TapeLines,
  tapes: TapeNames,
  has_bad_list: Bool,
) with scenarios {
  // These rows have no proposal, so keeping them leaves the reports as they are.
  var ours = ""
  for index, line in lines { ours.add(line.text(index + 1)) }

  with_corrections(ours, () => {
    write_file("a", punch("1200 ^THE"))
    write_file("b", [1, 1, 1, 200])
    options = "-c ita2 -w {if has_bad_list { "x" } else { "words" }}"
    names = tapes.map(tape => "{tape.name}").join(" ")
    is_used = lines.any(line => line.writing is :exact and tapes.has(line.tape))
    of_list = run_command("{options} a").stderr
    without = run_command("{options} {names}")
    expect run_command("{options} --corrections ours {names}") == CommandResult {
      ..without,
      stderr: of_list + (if is_used { "" } else { names_no_tape }) + without.stderr[of_list.size..],
    }
  })
}
