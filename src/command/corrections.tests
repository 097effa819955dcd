// What the report says once a tape has corrections.
import server/scenarios { CommandResult, run_command, write_file }
import ../fixtures { ita2_text, punch }
import ../main { on_empty_disk }

test "corrections are used in any order, on a tape whose name has a space" with scenarios {
  ours = """
    # Checked against the paper.
    tape box 4/a.tape
    replace row 47 with LTRS

    insert LTRS before row 10

    """
  on_empty_disk(() => {
    write_file("ita2", ita2_text())
    write_file("ours", ours)
    write_file("box 4/a.tape", punch("SEND 40 ^WAGONS OF COAL__________]PAID £12/6 =^FOR OIL"))
    write_file("list", "send wagons of coal paid for oil\n")
    expect run_command("-c ita2 -w list --corrections ours 'box 4/a.tape'") == CommandResult {
      stdout: """
        == box 4/a.tape, message 1, rows 1-23
        SEND 40 2-@9,' 9% :9-)

        -- Corrected:
        SEND 40 WAGONS OF COAL

        == box 4/a.tape, message 2, rows 34-54
        PAID £12/6 =%94 98)

        -- Corrected:
        PAID £12/6 FOR OIL


        """,
    }
  })
}

test "a corrected shift carries over leaders" with scenarios {
  on_empty_disk(() => {
    write_file("ita2", ita2_text())
    write_file("ours", "tape a.tape\ninsert LTRS before row 10\ninsert FIGS before row 50\n")
    write_file("a.tape", punch("AT 0915 ^COACH__________TRAIN LEFT__________]PAY TO__________]END"))
    write_file("list", "coach train left pay end\n")
    expect run_command("-c ita2 -w list --corrections ours a.tape") == CommandResult {
      stdout: """
        == a.tape, message 1, rows 1-14
        AT 0915 :9-:£

        -- Corrected:
        AT 0915 COACH

        == a.tape, message 2, rows 25-34
        54-8, )3%5

        -- Corrected:
        TRAIN LEFT

        == a.tape, message 3, rows 45-51
        PAY TO

        -- Corrected:
        PAY 59

        == a.tape, message 4, rows 62-65
        END


        """,
    }
  })
}

test "corrections don't join or divide messages" with scenarios {
  ours = """
    tape a.tape
    delete row 1
    replace row 7 with 00000 00000
    replace row 8 with 00000 00000
    replace row 9 with 00100
    replace row 15 with 00111

    """
  on_empty_disk(() => {
    write_file("ita2", ita2_text())
    write_file("ours", ours)
    write_file("a.tape", punch("[___@9///9,___70"))
    expect run_command("-c ita2 --corrections ours --leader 3 a.tape") == CommandResult {
      stdout: """
        == a.tape, message 1, rows 1-1

        == a.tape, message 2, rows 5-11
        @9///9,

        -- Corrected:
        GO ON

        == a.tape, message 3, rows 15-16
        70

        -- Corrected:
        UP


        """,
    }
  })
}

test "a proposal is for the corrected message, and gives the capture's rows" with scenarios {
  ours = """
    tape a.tape
    delete row 13
    tape other.tape
    tape a.tape
    insert 01010 00011 00110 before row 4

    """
  on_empty_disk(() => {
    write_file("ita2", ita2_text())
    write_file("ours", ours)
    write_file("a.tape", punch("__TN AT 09115 =^FOR CREWE"))
    write_file("list", "train at for crewe\n")
    expect run_command("-c ita2 -w list --corrections ours a.tape") == CommandResult {
      stdout: """
        == a.tape, message 1, rows 3-25
        TN AT 09115 =%94 :4323

        -- Corrected:
        TRAIN AT 0915 =%94 :4323

        -- Proposal: insert LTRS before row 17
           Rows 10-25 score -4 as they are, and 8 with the shift.
           Row 16 (11110) may be that shift, misread.
           current:  0915 =%94 :4323
           proposed: 0915 =FOR CREWE


        """,
    }
  })
}

test "a proposal that's rejected is left out, for that tape alone" with scenarios {
  on_empty_disk(() => {
    write_file("ita2", ita2_text())
    write_file("ours", "tape elsewhere.tape\ndelete row 9999\ntape a.tape\nkeep row 12\n")
    write_file("a.tape", punch("CLASS OF '59 AT 12 ^NORTH YARD"))
    write_file("b.tape", punch("CLASS OF '59 AT 12 ^NORTH YARD"))
    write_file("list", "to class of at north yard\n")
    expect run_command("-c ita2 -w list --corrections ours a.tape b.tape") == CommandResult {
      stdout: """
        == a.tape, message 1, rows 1-32
        CLASS OF '59 AT 12 ,945£ 6-4<WRU>

        -- Proposal: insert LTRS before row 23
           Rows 20-32 score -2 as they are, and 9 with the shift.
           literal:  12 ,945£ 6-4<WRU>
           proposed: 12 NORTH YARD

        == b.tape, message 1, rows 1-32
        CLASS OF '59 AT 12 ,945£ 6-4<WRU>

        -- Proposal: insert LTRS before row 12
           Rows 11-14 score -2 as they are, and 2 with the shift.
           literal:  '59
           proposed: 'TO

        -- Proposal: insert LTRS before row 23
           Rows 20-32 score -2 as they are, and 9 with the shift.
           literal:  12 ,945£ 6-4<WRU>
           proposed: 12 NORTH YARD


        """,
    }
  })
}

test "a message can be deleted whole, and a row that's kept isn't said to be misread"
    with scenarios {
  on_empty_disk(() => {
    write_file("ita2", ita2_text())
    write_file("list", "coal\n")
    write_file("ours", "tape a.tape\ndelete row 1\nkeep row 16\n")
    write_file("a.tape", punch("E__________12 =^COAL"))
    expect run_command("-c ita2 -w list --corrections ours a.tape") == CommandResult {
      stdout: """
        == a.tape, message 1, rows 1-1
        E

        -- Corrected:

        == a.tape, message 2, rows 12-20
        12 =:9-)

        -- Proposal: insert LTRS before row 17
           Rows 13-20 score -2 as they are, and 4 with the shift.
           literal:  12 =:9-)
           proposed: 12 =COAL


        """,
    }
  })
}
