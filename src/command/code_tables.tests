// What a code table's meanings do to the report.
import server/scenarios { CommandResult, run_command, write_file }
import ../fixtures { ita2_text, punch }
import ../main { on_empty_disk }

test "a table that lists a row twice stops the run" with scenarios {
  on_empty_disk(() => {
    write_file("table", ita2_text().replace("00010 LF", "00001 LF"))
    write_file("a.tape", punch("END"))
    expect run_command("-c table a.tape") == CommandResult {
      exit_code: 2,
      stderr: "papertape: table: line 5: these holes are listed twice\n",
    }
  })
}

test "showing carriage returns gives no proposal on a sound tape" with scenarios {
  on_empty_disk(() => {
    write_file("a", punch("AT 59.\r\r\n__________]AT 12\n\r59 WAGONS"))
    write_file("table", ita2_text().replace("01000 CR", "01000 <CR>"))
    write_file("list", "at to tom wagons\n")
    expect run_command("-c table -w list --rows 7-10 a") == CommandResult {
      stdout: """
        == a, message 1, rows 1-10
        AT 59.<CR><CR>

        == a, message 2, rows 21-39
        AT 12
        <CR>59 WAGONS

        -- Rows:
        7 11100 .
        8 01000 <CR>
        9 01000 <CR>
        10 00010 LF


        """,
    }
  })
}

test "spaces that are shown print as written, and a shift goes after them" with scenarios {
  table = ita2_text()
    .replace("01000 CR", "01000 <CR>")
    .replace("00010 LF", "00010 <LF>")
    .replace("00100 SPACE", "00100 SPACE <SPACE>")
  on_empty_disk(() => {
    write_file("a", punch("AT 0915=\r\r\n^SEND COAL"))
    write_file("table", table)
    write_file("list", "at send coal\n")
    expect run_command("-c table -w list --rows 10-17 a") == CommandResult {
      stdout: """
        == a, message 1, rows 1-21
        AT 0915=<CR><CR><LF>'3,<WRU><SPACE>:9-)

        -- Proposal: insert LTRS before row 13
           Rows 5-21 score -4 as they are, and 8 with the shift.
           Row 9 (11110) may be that shift, misread.
           literal:  0915=<CR><CR><LF>'3,<WRU><SPACE>:9-)
           proposed: 0915=<CR><CR><LF>SEND COAL

        -- Rows:
        10 01000 <CR>
        11 01000 <CR>
        12 00010 <LF>
        13 00101 '
        14 00001 3
        15 01100 ,
        16 01001 <WRU>
        17 00100 <SPACE>


        """,
    }
  })
}

test "a sound number in another script's digits gets no proposal" with scenarios {
  table = ita2_text().lines().map(line => {
    (holes, meanings) = line.cut(' ')
    var written: Text = meanings else ""
    for value, digit in "٠١٢٣٤٥٦٧٨٩".char_list() { written = written.replace("{value}", "{digit}") }
    "{holes} {written}"
  })

  on_empty_disk(() => {
    write_file("a", punch("AT 529 AT £5.29__________]AT 0915 ^WAGONS"))
    write_file("table", table.join("\n"))
    write_file("list", "at two wagons\n")
    expect run_command("-c table -w list a") == CommandResult {
      stdout: """
        == a, message 1, rows 1-18
        AT ٥٢٩ AT £٥.٢٩

        == a, message 2, rows 29-44
        AT ٠٩١٥ ٢-@٩,'

        -- Proposal: insert LTRS before row 39
           Rows 34-44 score -2 as they are, and 6 with the shift.
           literal:  ٠٩١٥ ٢-@٩,'
           proposed: ٠٩١٥ WAGONS


        """,
    }
  })
}

test "a superscript or a fraction is still a mark" with scenarios {
  mark = each("²", "½")
  on_empty_disk(() => {
    write_file("a", punch("AT 529"))
    write_file("table", ita2_text().replace("W 2", "W {mark}"))
    write_file("list", "at two\n")
    expect run_command("-c table -w list a") == CommandResult {
      stdout: """
        == a, message 1, rows 1-7
        AT 5{mark}9

        -- Proposal: insert LTRS before row 5
           Rows 5-7 score -2 as they are, and 3 with the shift.
           Row 4 (11011) may be that shift, misread.
           literal:  5{mark}9
           proposed: TWO


        """,
    }
  })
}
