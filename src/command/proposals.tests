// How a proposal is worded, and which figures are left alone as numbers.
import server/scenarios { CommandResult, run_command, write_file }
import ../fixtures { ita2_text, punch, table_text, word_list }
import ../main { on_empty_disk }

test "a proposal follows the literal transcript, and counts rows from 1" with scenarios {
  on_empty_disk(() => {
    write_file("ita2", ita2_text())
    write_file("words", word_list)
    write_file("a", punch("__AT 1200 ^THE\r\nCOACH\r\n"))
    expect run_command("-c ita2 -w words a") == CommandResult {
      stdout: """
        == a, message 1, rows 3-23
        AT 1200 5£3
        :9-:£

        -- Proposal: insert LTRS before row 12
           Rows 7-23 score -4 as they are, and 8 with the shift.
           literal:  1200 5£3
                     :9-:£
           proposed: 1200 THE
                     COACH


        """,
    }
  })
}

test "a misread shift is named" with scenarios {
  on_empty_disk(() => {
    write_file("ita2", ita2_text())
    write_file("words", word_list)
    write_file("a", punch("1200= ^COACH"))
    expect run_command("-c ita2 -w words a").stdout
      .contains("\n   Row 6 (11110) may be that shift, misread.\n")
  })
}

test "an unreadable row is named as the shift, even in a run that has other problems"
    with scenarios {
  on_empty_disk(() => {
    write_file("ita2", ita2_text())
    write_file("list", "at coal end\n")
    write_file("a.tape", concat([punch("AT 12 "), [63], punch("COAL")]))
    write_file("b.tape", punch("END"))
    expect run_command("-c ita2 -w list a.tape gone.tape b.tape") == CommandResult {
      exit_code: 2,
      stdout: """
        == a.tape, message 1, rows 1-12
        AT 12 �:9-)

        -- Proposal: insert LTRS before row 9
           Rows 5-12 score -2 as they are, and 4 with the shift.
           Row 8 (111111) may be that shift, misread.
           literal:  12 �:9-)
           proposed: 12 �COAL

        == b.tape, message 1, rows 1-3
        END


        """,
      stderr: """
        papertape: a.tape: 1 row has more than five holes, starting at row 8
        papertape: gone.tape: no such file or folder

        """,
    }
  })
}

test "punched-out rows don't divide a word, and they can be a whole message" with scenarios {
  on_empty_disk(() => {
    write_file("table", table_text(:with_erase))
    write_file("list", "send coal\n")
    erased = [u8(31), 31]
    write_file("a.tape", concat([punch("SEND 40 ^CO"), erased, punch("AL__________"), erased]))
    expect run_command("-c table -w list a.tape") == CommandResult {
      stdout: """
        == a.tape, message 1, rows 1-15, 2 punched out
        SEND 40 :9-)

        -- Proposal: insert LTRS before row 10
           Rows 7-15 score -2 as they are, and 4 with the shift.
           literal:  40 :9-)
           proposed: 40 COAL

        == a.tape, message 2, rows 26-27, 2 punched out


        """,
    }
  })
}

test "a passage that's longer than a block is proposed whole, with a gap or without"
    with scenarios {
  rest = "ATIONAL TELEGRAPHISTS\r\nSEND COAL TO THE NORTH YARD\r\nBY THE NEXT TRAIN"
  on_empty_disk(() => {
    write_file("ita2", ita2_text())
    write_file("list", "international telegraphists send coal to the north yard by next train\n")
    write_file("a.tape", punch("12 ^INTERN{rest}__________12 ^INTERN_________{rest}"))
    expect run_command("-c ita2 -w list a.tape") == CommandResult {
      stdout: """
        == a.tape, message 1, rows 1-79
        12 8,534,-589,-) 53)3@4-0£8'5'
        '3,<WRU> :9-) 59 5£3 ,945£ 6-4<WRU>
        ?6 5£3 ,3/5 54-8,

        -- Proposal: insert LTRS before row 5
           Rows 2-79 score -18 as they are, and 62 with the shift.
           literal:  12 8,534,-589,-) 53)3@4-0£8'5'
                     '3,<WRU> :9-) 59 5£3 ,945£ 6-4<WRU>
                     ?6 5£3 ,3/5 54-8,
           proposed: 12 INTERNATIONAL TELEGRAPHISTS
                     SEND COAL TO THE NORTH YARD
                     BY THE NEXT TRAIN

        == a.tape, message 2, rows 90-177
        12 8,534,-589,-) 53)3@4-0£8'5'
        '3,<WRU> :9-) 59 5£3 ,945£ 6-4<WRU>
        ?6 5£3 ,3/5 54-8,

        -- Proposal: insert LTRS before row 94
           Rows 91-177 score -18 as they are, and 62 with the shift.
           literal:  12 8,534,-589,-) 53)3@4-0£8'5'
                     '3,<WRU> :9-) 59 5£3 ,945£ 6-4<WRU>
                     ?6 5£3 ,3/5 54-8,
           proposed: 12 INTERNATIONAL TELEGRAPHISTS
                     SEND COAL TO THE NORTH YARD
                     BY THE NEXT TRAIN


        """,
    }
  })
}

test "a sound number with two signs, or a point, before it gets no proposal" with scenarios {
  text = "BALANCE -£59 COST (£599) GAUGE .35 INCH NO.59 AT £.59"
  on_empty_disk(() => {
    write_file("ita2", ita2_text())
    write_file("a", punch(text))
    write_file("list", "to tool met\n")
    expect run_command("-c ita2 -w list a")
      == CommandResult { stdout: "== a, message 1, rows 1-62\n{text}\n\n" }
  })
}

test "a word that reads as such a number is recovered only with the words after it" with scenarios {
  on_empty_disk(() => {
    write_file("ita2", ita2_text())
    write_file("a", punch("PAID (£599) ^MORE COAL LEFT____________]SEND 12 ^MORE"))
    write_file("list", "to tool more coal left send paid\n")
    expect run_command("-c ita2 -w list a") == CommandResult {
      stdout: """
        == a, message 1, rows 1-27
        PAID (£599) .943 :9-) )3%5

        -- Proposal: insert LTRS before row 14
           Rows 7-27 score -4 as they are, and 12 with the shift.
           literal:  (£599) .943 :9-) )3%5
           proposed: (£599) MORE COAL LEFT

        == a, message 2, rows 40-53
        SEND 12 .943


        """,
    }
  })
}
