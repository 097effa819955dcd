// The literal transcript, and how a tape is divided into messages.
import server/scenarios { CommandResult, run_command, write_file }
import ../fixtures {
  Phrase, Piece, ita2_text, passage_of, punch, rows_of, table_of, table_text, word_list,
}
import ../main { on_empty_disk }
import ../plain

test "a tape is transcribed" with scenarios {
  on_empty_disk(() => {
    write_file("ita2", ita2_text())
    write_file("a", punch("__SEND £5\r\n__"))
    expect run_command("--code ita2 a")
      == CommandResult { stdout: "== a, message 1, rows 3-12\nSEND £5\n\n" }
  })
}

test "ten blank rows separate messages, and the shift carries over them" with scenarios {
  on_empty_disk(() => {
    write_file("ita2", ita2_text())
    write_file("a", punch("A_________1__________2"))
    expect run_command("-c ita2 a").stdout
      == "== a, message 1, rows 1-12\nA1\n\n== a, message 2, rows 23-23\n2\n\n"
    expect run_command("-c ita2 --leader 11 a").stdout == "== a, message 1, rows 1-23\nA12\n\n"
  })
}

test "a blank tape is reported too" with scenarios {
  on_empty_disk(() => {
    write_file("ita2", ita2_text())
    write_file("a", [0, 0])
    expect run_command("-c ita2 a") == CommandResult { stdout: "== a, no messages\n\n" }
  })
}

test "punched-out rows are left out, and counted" with scenarios {
  on_empty_disk(() => {
    write_file("a", [20, 31, 31, 6])
    write_file("table", table_text(:with_erase))
    expect run_command("-c table a").stdout == "== a, message 1, rows 1-4, 2 punched out\nHI\n\n"
  })
}

test "a damaged tape is still transcribed" with scenarios {
  on_empty_disk(() => {
    write_file("ita2", ita2_text())
    write_file("a", [1, 200, 1, 32])
    expect run_command("-c ita2 a") == CommandResult {
      exit_code: 1,
      stdout: "== a, message 1, rows 1-4\nE�E�\n\n",
      stderr: "papertape: a: 2 rows have more than five holes, starting at row 2\n",
    }
  })
}

// The sample table has no lower case, so a tape can't print a line that starts like these.
fn is_annotation(line: Str) -> Bool {
  line.starts_with("== a, ") or line.starts_with("-- Proposal")
}

test "whatever is proposed, the report has all of the plain decoder's text, in order" (
  parts: List<(List<Piece>, List<Phrase>)>,
) with scenarios {
  ita2 = table_of(:ita2)
  rows = parts.flat_map(((pieces, phrases)) => rows_of(pieces, ita2) + passage_of(phrases))
  on_empty_disk(() => {
    write_file("ita2", ita2_text())
    write_file("words", word_list)
    write_file("a", rows)
    var text = "", is_in_proposal = false
    for line in run_command("-c ita2 -w words a").stdout.lines() {
      if is_annotation(line) {
        is_in_proposal = line.starts_with("--")
      } else if not is_in_proposal {
        text.add(line)
      }
    }

    expect text == plain.decode(rows, ita2).replace("\n", "")
  })
}
