// How a proposal is worded, and which figures are left alone as numbers.
import server/scenarios { CommandResult, run_command, write_file }
import ../fixtures { ita2_text, punch, word_list }
import ../main { on_empty_disk }

test "a proposal follows the literal transcript, and counts rows from 1" with scenarios {
  on_empty_disk(() => {
    write_file("ita2", ita2_text())
    write_file("words", word_list)
    write_file("a", punch("__AT 1200 ^THE\r\nCOACH\r\n"))
    expect run_command("-c ita2 -w words a") == CommandResult {
      stdout: """
        == a, message 1, rows 3-23
        AT 1200 5£3
        :9-:£

        -- Proposal: insert LTRS before row 12
           Rows 7-23 score -4 as they are, and 8 with the shift.
           literal:  1200 5£3
                     :9-:£
           proposed: 1200 THE
                     COACH


        """,
    }
  })
}

test "a misread shift is named" with scenarios {
  on_empty_disk(() => {
    write_file("ita2", ita2_text())
    write_file("words", word_list)
    write_file("a", punch("1200= ^COACH"))
    expect run_command("-c ita2 -w words a").stdout
      .contains("\n   Row 6 (11110) may be that shift, misread.\n")
  })
}

test "a sound number with two signs, or a point, before it gets no proposal" with scenarios {
  text = "BALANCE -£59 COST (£599) GAUGE .35 INCH NO.59 AT £.59"
  on_empty_disk(() => {
    write_file("ita2", ita2_text())
    write_file("a", punch(text))
    write_file("list", "to tool met\n")
    expect run_command("-c ita2 -w list a")
      == CommandResult { stdout: "== a, message 1, rows 1-62\n{text}\n\n" }
  })
}

test "a word that reads as such a number is recovered only with the words after it" with scenarios {
  on_empty_disk(() => {
    write_file("ita2", ita2_text())
    write_file("a", punch("PAID (£599) ^MORE COAL LEFT____________]SEND 12 ^MORE"))
    write_file("list", "to tool more coal left send paid\n")
    expect run_command("-c ita2 -w list a") == CommandResult {
      stdout: """
        == a, message 1, rows 1-27
        PAID (£599) .943 :9-) )3%5

        -- Proposal: insert LTRS before row 14
           Rows 7-27 score -4 as they are, and 12 with the shift.
           literal:  (£599) .943 :9-) )3%5
           proposed: (£599) MORE COAL LEFT

        == a, message 2, rows 40-53
        SEND 12 .943


        """,
    }
  })
}
