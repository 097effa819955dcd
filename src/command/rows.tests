// The list that --rows prints.
import server/scenarios { CommandResult, run_command, write_file }
import ../fixtures { ita2_text, punch }
import ../main { on_empty_disk }

test "the last range of rows is listed at the end of each report" with scenarios {
  on_empty_disk(() => {
    write_file("ita2", ita2_text())
    write_file("a", punch("A1__£"))
    write_file("b", [1])
    expect run_command("-c ita2 --leader 2 --rows 1-1 --rows 5-9 a b") == CommandResult {
      stdout: """
        == a, message 1, rows 1-3
        A1

        == a, message 2, rows 6-6
        £

        -- Rows:
        5 00000 BLANK
        6 10100 £

        == b, message 1, rows 1-1
        E

        -- Rows:


        """,
    }
  })
}

test "a damaged row is listed and complained of, even once it's corrected" with scenarios {
  on_empty_disk(() => {
    write_file("ita2", ita2_text())
    write_file("ours", "tape a.tape\nreplace row 8 with LTRS\n")
    write_file("a.tape", concat([punch("_A 1\r\n"), [63, 25]]))
    write_file("b.tape", punch("__"))
    expect run_command("-c ita2 --corrections ours --rows 1-20 a.tape b.tape") == CommandResult {
      exit_code: 1,
      stdout: """
        == a.tape, message 1, rows 2-9
        A 1
        �?

        -- Corrected:
        A 1
        B

        -- Rows:
        1 00000 BLANK
        2 00011 A
        3 00100 SPACE
        4 11011 FIGS
        5 10111 1
        6 01000 CR
        7 00010 LF
        8 111111 �
        9 11001 ?

        == b.tape, no messages

        -- Rows:
        1 00000 BLANK
        2 00000 BLANK


        """,
      stderr: "papertape: a.tape: 1 row has more than five holes, starting at row 8\n",
    }
  })
}

test "a bad range of rows is refused" with scenarios {
  on_empty_disk(() => {
    write_file("ita2", ita2_text())
    write_file("a", punch("E"))
    run = run_command("-c ita2 --rows {each("0-1", "2-1", "1")} a")
    expect run.exit_code == 2 and run.stdout == ""
    expect run.stderr.contains("--rows") and run.stderr.contains("1 <= A <= B")
  })
}
