// When a shift may take in a passage's first group, and when it has to come after it.
import server/scenarios { CommandResult, run_command, write_file }
import ../fixtures { ita2_text, punch }
import ../main { on_empty_disk }

test "a message's first word is recovered from figures that were carried over" with scenarios {
  on_empty_disk(() => {
    write_file("ita2", ita2_text())
    write_file("a", punch("AT 0915____________^A COACH LEFT"))
    write_file("list", "a at coach left\n")
    expect run_command("-c ita2 -w list a") == CommandResult {
      stdout: """
        == a, message 1, rows 1-8
        AT 0915

        == a, message 2, rows 21-32
        - :9-:£ )3%5

        -- Proposal: insert LTRS before row 21
           Rows 21-32 score -4 as they are, and 10 with the shift.
           literal:  - :9-:£ )3%5
           proposed: A COACH LEFT


        """,
    }
  })
}

test "opening punctuation stays if it was shifted for, or if it scores better" with scenarios {
  on_empty_disk(() => {
    write_file("ita2", ita2_text())
    write_file("a", punch("AT 0915____________[- ^COACH LEFT____________^M COACH LEFT"))
    write_file("list", "a at coach left\n")
    expect run_command("-c ita2 -w list a") == CommandResult {
      stdout: """
        == a, message 1, rows 1-8
        AT 0915

        == a, message 2, rows 21-33
        - :9-:£ )3%5

        -- Proposal: insert LTRS before row 24
           Rows 22-33 score -4 as they are, and 9 with the shift.
           literal:  - :9-:£ )3%5
           proposed: - COACH LEFT

        == a, message 3, rows 46-57
        . :9-:£ )3%5

        -- Proposal: insert LTRS before row 48
           Rows 46-57 score -4 as they are, and 9 with the shift.
           literal:  . :9-:£ )3%5
           proposed: . COACH LEFT


        """,
    }
  })
}

test "a mark that's repeated after a figures shift gets no proposal" with scenarios {
  on_empty_disk(() => {
    write_file("ita2", ita2_text())
    write_file("a", punch("WAIT... SEND__________WHAT?_?? SEND"))
    write_file("list", "wait what send mmm bbb\n")
    expect run_command("-c ita2 -w list a") == CommandResult {
      stdout: "== a, message 1, rows 1-14\nWAIT... SEND\n\n"
        + "== a, message 2, rows 25-39\nWHAT??? SEND\n\n",
    }
  })
}

test "a ruled line stays, but another first group, or a message's, may be taken in" with scenarios {
  on_empty_disk(() => {
    write_file("ita2", ita2_text())
    write_file("a", punch("END ----- ^SEND COAL__________]LIFE-^LIKE__________MMM SEND"))
    write_file("list", "end send coal life like alike mmm\n")
    expect run_command("-c ita2 -w list a") == CommandResult {
      stdout: """
        == a, message 1, rows 1-20
        END ----- '3,<WRU> :9-)

        -- Proposal: insert LTRS before row 12
           Rows 6-20 score -6 as they are, and 6 with the shift.
           literal:  ----- '3,<WRU> :9-)
           proposed: ----- SEND COAL

        == a, message 2, rows 31-41
        LIFE-)8(3

        -- Proposal: insert LTRS before row 37
           Rows 37-41 score -2 as they are, and 5 with the shift.
           Row 36 (11011) may be that shift, misread.
           literal:  -)8(3
           proposed: ALIKE

        == a, message 3, rows 52-59
        ... '3,<WRU>

        -- Proposal: insert LTRS before row 52
           Rows 52-59 score -4 as they are, and 7 with the shift.
           literal:  ... '3,<WRU>
           proposed: MMM SEND


        """,
    }
  })
}

test "blank tape that shifts to figures keeps the punctuation only inside a message"
    with scenarios {
  on_empty_disk(() => {
    write_file("table", ita2_text().replace("FIGS", "ERASE").replace("BLANK", "FIGS"))
    write_file("list", "a at coach\n")
    write_file("a.tape", punch("__________A COACH__________]AT_A COACH"))
    expect run_command("-c table -w list a.tape") == CommandResult {
      stdout: """
        == a.tape, message 1, rows 11-17
        - :9-:£

        -- Proposal: insert LTRS before row 11
           Rows 11-17 score -2 as they are, and 6 with the shift.
           literal:  - :9-:£
           proposed: A COACH

        == a.tape, message 2, rows 28-38
        AT- :9-:£

        -- Proposal: insert LTRS before row 34
           Rows 32-38 score -2 as they are, and 5 with the shift.
           literal:  - :9-:£
           proposed: - COACH


        """,
    }
  })
}
