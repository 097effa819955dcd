// What --min-score does to the proposals.
import server/scenarios { CommandResult, run_command, write_file }
import ../fixtures { ita2_text, punch }
import ../main { on_empty_disk }

const railway_words = "send to coal oil the wagons of paid for lamp at by\n"

test "the limit is 2 unless another is given" with scenarios {
  on_empty_disk(() => {
    write_file("ita2", ita2_text())
    write_file("list", railway_words)
    write_file("a.tape", punch("__________]SEND 40 ^BY__________]SEND 40 ^CREWE OIL"))
    (option, count) = each(
      ("", 1),
      ("--min-score 2", 1),
      ("--min-score 1", 2),
      ("--min-score 3", 0),
      ("--min-score 99", 0),
    )
    run = run_command("-c ita2 -w list {option} a.tape")
    expect run.exit_code == 0 and run.stdout.count("-- Proposal") == count
  })
}

test "a lower limit recovers a name that isn't listed, and leaves a number alone" with scenarios {
  on_empty_disk(() => {
    write_file("ita2", ita2_text())
    write_file("list", railway_words)
    write_file("a.tape", punch("__________]SEND 40 ^TO CREWE__________]SEND 59"))
    expect run_command("-c ita2 -w list --min-score 0 a.tape") == CommandResult {
      stdout: """
        == a.tape, message 1, rows 11-28
        SEND 40 59 :4323

        -- Proposal: insert LTRS before row 21
           Rows 18-28 score -2 as they are, and 0 with the shift.
           literal:  40 59 :4323
           proposed: 40 TO CREWE

        == a.tape, message 2, rows 39-47
        SEND 59


        """,
    }
  })
}

test "a higher limit removes the proposals that spell less" with scenarios {
  on_empty_disk(() => {
    write_file("ita2", ita2_text())
    write_file("list", railway_words)
    write_file(
      "a.tape",
      punch("__________]SEND 40 ^BY__________]SEND 40 ^FOR__________]SEND 40 ^COAL"),
    )
    expect run_command("-c ita2 -w list --min-score 4 a.tape") == CommandResult {
      stdout: """
        == a.tape, message 1, rows 11-22
        SEND 40 ?6

        == a.tape, message 2, rows 33-45
        SEND 40 %94

        == a.tape, message 3, rows 56-69
        SEND 40 :9-)

        -- Proposal: insert LTRS before row 66
           Rows 63-69 score -2 as they are, and 4 with the shift.
           literal:  40 :9-)
           proposed: 40 COAL


        """,
    }
  })
}

test "the limit is on the letters, and not on what the passage gains" with scenarios {
  on_empty_disk(() => {
    write_file("ita2", ita2_text())
    write_file("list", railway_words)
    write_file("a.tape", punch("__________]SEND 40 ^TO CREWE__________]SEND 40 ^CREWE OIL"))
    expect run_command("-c ita2 -w list --min-score 1 a.tape") == CommandResult {
      stdout: """
        == a.tape, message 1, rows 11-28
        SEND 40 59 :4323

        == a.tape, message 2, rows 39-57
        SEND 40 :4323 98)

        -- Proposal: insert LTRS before row 49
           Rows 46-57 score -2 as they are, and 1 with the shift.
           literal:  40 :4323 98)
           proposed: 40 CREWE OIL


        """,
    }
  })
}

test "if the best row's letters fall short, no other row is tried" with scenarios {
  on_empty_disk(() => {
    write_file("ita2", ita2_text())
    write_file("list", railway_words)
    write_file("a.tape", punch("__________]SEND 40 ^CREWE COAL__________]SEND 40 ^CREWE WAGONS"))
    expect run_command("-c ita2 -w list --min-score 3 a.tape") == CommandResult {
      stdout: """
        == a.tape, message 1, rows 11-30
        SEND 40 :4323 :9-)

        == a.tape, message 2, rows 41-62
        SEND 40 :4323 2-@9,'

        -- Proposal: insert LTRS before row 51
           Rows 48-62 score -4 as they are, and 4 with the shift.
           literal:  40 :4323 2-@9,'
           proposed: 40 CREWE WAGONS


        """,
    }
  })
}

test "the limit applies to corrected messages, and a rejected proposal stays out" with scenarios {
  on_empty_disk(() => {
    write_file("ita2", ita2_text())
    write_file("list", railway_words)
    write_file("a.tape", punch("__________]SEND 40 ^TO CREWE__________]SEMD 12 ^TO CREWE"))
    write_file("ours", "tape a.tape\nkeep row 21\nreplace row 42 with 01100\n")
    expect run_command("-c ita2 -w list --corrections ours --min-score 0 a.tape") == CommandResult {
      stdout: """
        == a.tape, message 1, rows 11-28
        SEND 40 59 :4323

        == a.tape, message 2, rows 39-56
        SEMD 12 59 :4323

        -- Corrected:
        SEND 12 59 :4323

        -- Proposal: insert LTRS before row 49
           Rows 46-56 score -2 as they are, and 0 with the shift.
           current:  12 59 :4323
           proposed: 12 TO CREWE


        """,
    }
  })
}

test "without a word list, the limit has no effect" with scenarios {
  on_empty_disk(() => {
    write_file("ita2", ita2_text())
    write_file("a.tape", punch("__________]SEND 40 ^COAL"))
    expect run_command("-c ita2 --min-score -99 a.tape")
      == CommandResult { stdout: "== a.tape, message 1, rows 11-24\nSEND 40 :9-)\n\n" }
  })
}

test "the last limit is used, and it may be negative" with scenarios {
  on_empty_disk(() => {
    write_file("ita2", ita2_text())
    write_file("list", railway_words)
    write_file("a.tape", punch("__________]SEND 40 ^OIL CREWE SHAP"))
    expect run_command("-c ita2 -w list --min-score 9 --min-score -1 a.tape") == CommandResult {
      stdout: """
        == a.tape, message 1, rows 11-34
        SEND 40 98) :4323 '£-0

        -- Proposal: insert LTRS before row 21
           Rows 18-34 score -4 as they are, and -1 with the shift.
           literal:  40 98) :4323 '£-0
           proposed: 40 OIL CREWE SHAP


        """,
    }
  })
}

test "a limit that isn't a whole number from -99 to 99 is refused" with scenarios {
  on_empty_disk(() => {
    write_file("ita2", ita2_text())
    write_file("list", railway_words)
    write_file("a.tape", punch("__________]SEND 40 ^TO CREWE__________]SEND 59"))
    points = each("100", "-100", "2.5", "two", "''", "99999999999999999999")
    run = run_command("-c ita2 {each("-w list", "")} --min-score {points} a.tape")
    expect run.exit_code == 2 and run.stdout == "" and run.stderr.contains("--min-score")
  })
}
