// What --words lists, and which lists are refused.
import server/scenarios { CommandResult, run_command, write_file }
import ../fixtures { Word, ita2_text, punch, table_of, word_list }
import ../main { on_empty_disk }
import ../plain_report
import ../plain_score { PlainScorer }

const crewe_transcript = "== a, message 1, rows 1-25\nAT 0915 :4323 :9-:£ )3%5\n\n"

test "a word is listed if it's in any of the lists" with scenarios {
  on_empty_disk(() => {
    write_file("ita2", ita2_text())
    write_file("a", punch("AT 0915 ^CREWE COACH LEFT"))
    write_file("common", "at left coach")
    write_file("places", "Crewe\n")
    expect run_command("-c ita2 --words common --words places a") == CommandResult {
      stdout: crewe_transcript + """
        -- Proposal: insert LTRS before row 10
           Rows 5-25 score -6 as they are, and 14 with the shift.
           literal:  0915 :4323 :9-:£ )3%5
           proposed: 0915 CREWE COACH LEFT


        """,
    }
  })
}

test "each run of letters is a word, unless the table lacks one of them" with scenarios {
  on_empty_disk(() => {
    write_file("ita2", ita2_text())
    write_file("list", "don't\r\nStop, café\r\n")
    write_file("a.tape", punch("12 ^DON STOP__________12 ^CAF"))
    expect run_command("-c ita2 -w list a.tape") == CommandResult {
      stdout: """
        == a.tape, message 1, rows 1-12
        12 <WRU>9, '590

        -- Proposal: insert LTRS before row 5
           Rows 2-12 score -4 as they are, and 7 with the shift.
           literal:  12 <WRU>9, '590
           proposed: 12 DON STOP

        == a.tape, message 2, rows 23-29
        12 :-%


        """,
    }
  })
}

test "an accent that's saved apart from its letter doesn't divide a listed word" with scenarios {
  on_empty_disk(() => {
    write_file("ita2", ita2_text())
    write_file("a", punch("4+43"))
    write_file("list", each("the résumé", "the re\u{301}sume\u{301}"))
    expect run_command("-c ita2 -w list a")
      == CommandResult { stdout: "== a, message 1, rows 1-5\n4+43\n\n" }
  })
}

test "a word is found however the table and the list encode it" with scenarios {
  (letter, list) = each(
    ("Ö", "först"),
    ("Ö", "fo\u{308}rst"),
    ("O\u{308}", "först"),
    ("Ö", "för\u{ad}st"),  // A soft hyphen.
    ("ẞ", "fßrst"),
  )
  on_empty_disk(() => {
    write_file("a", punch("1200 ^FQRST"))
    write_file("table", ita2_text().replace("Q 1", "{letter} 1"))
    write_file("list", list)
    run = run_command("-c table -w list a")
    expect run.stderr == "" and run.stdout.contains("proposed: 1200 F{letter}RST\n")
  })
}

test "a bad word list doesn't hold back the transcript" with scenarios {
  on_empty_disk(() => {
    write_file("ita2", ita2_text())
    write_file("a", punch("1 ^THE"))
    write_file("empty", "")
    stdout = "== a, message 1, rows 1-6\n1 5£3\n\n"
    expect run_command("-c ita2 -w x a") == CommandResult {
      exit_code: 2,
      stdout,
      stderr: "papertape: x: no such file or folder, so nothing is proposed\n",
    }

    expect run_command("-c ita2 -w empty a") == CommandResult {
      exit_code: 2,
      stdout,
      stderr: "papertape: empty: no word in it can be spelled with the code table, "
        + "so nothing is proposed\n",
    }
  })
}

test "a missing list is reported, though a later one is sound" with scenarios {
  on_empty_disk(() => {
    write_file("ita2", ita2_text())
    write_file("a", punch("AT 0915 ^CREWE COACH LEFT"))
    write_file("common", "at left coach\n")
    expect run_command("-c ita2 --words places --words common a") == CommandResult {
      exit_code: 2,
      stdout: crewe_transcript,
      stderr: "papertape: places: no such file or folder, so nothing is proposed\n",
    }
  })
}

test "a UTF-16 list with no byte-order mark is reported" with scenarios {
  on_empty_disk(() => {
    write_file("ita2", ita2_text())
    write_file("a", punch("AT 0915 ^COACH LEFT"))
    write_file("wide", "at coach left\n".bytes.flat_map(byte => [byte, 0]))
    expect run_command("-c ita2 -w wide a") == CommandResult {
      exit_code: 2,
      stdout: "== a, message 1, rows 1-19\nAT 0915 :9-:£ )3%5\n\n",
      stderr: "papertape: wide: it isn't UTF-8 text, so nothing is proposed\n",
    }
  })
}

// How a list was saved. Only the first is UTF-8 text.
type Saving = utf8 | latin_1 | wide(is_utf32: Bool, is_big_endian: Bool) | with_zero(at: u8)

fn saved(text: Str, saving: Saving) -> List<u8> {
  match saving {
    :utf8 => copy text.bytes
    :latin_1 => concat([text, " caf", [0xe9]])
    :wide(is_utf32, is_big_endian) => text.bytes.flat_map(byte => {
      unit = [byte] + List.filled(if is_utf32 { 3 } else { 1 }, u8(0))
      if is_big_endian { unit.reversed() } else { unit }
    })
    :with_zero(at) => {
      cut = Int(at) % (text.size + 1)
      concat([text.bytes[..cut], [0], text.bytes[cut..]])
    }
  }
}

test "a list that isn't UTF-8 text is reported, however it was saved" (
  words: List<Word>,
  saving: Saving,
) with scenarios {
  on_empty_disk(() => {
    write_file("ita2", ita2_text())
    write_file("words", word_list)
    write_file("a", punch("1 ^THE"))
    write_file("list", saved(([Word.the] + words).map(word => "{word.name}").join("\n"), saving))
    run = run_command(each("-c ita2 -w list a", "-c ita2 -w list -w words a"))
    if saving is :utf8 {
      expect run.exit_code == 0 and run.stderr == "" and run.stdout.contains("proposed: 1 THE\n")
    } else {
      expect run == CommandResult {
        exit_code: 2,
        stdout: "== a, message 1, rows 1-6\n1 5£3\n\n",
        stderr: "papertape: list: it isn't UTF-8 text, so nothing is proposed\n",
      }
    }
  })
}

type ListFile = words(Word, more: List<Word>, ends_its_line: Bool) | missing | foreign | latin_1
type ListFiles = List<ListFile> where it.size <= 5

test "several lists are as one with all their words, or each bad one is reported" (lists: ListFiles)
    with scenarios {
  // Each word has a passage whose score shows whether it's listed.
  rows = Word.all.flat_map(word => punch("1 ^{"{word.name.upper_ascii()} ".repeat(3)}XX"))
  on_empty_disk(() => {
    write_file("ita2", ita2_text())
    write_file("a", rows)
    var options = "", all_words = "", stderr = ""
    for index, list in lists {
      name = "list{index}"
      options.add(" -w {name}")
      problem: Str? = match list {
        :words(first, more, ends_its_line) => {
          text = ([first] + more).map(word => "{word.name}").join("\n")
          write_file(name, if ends_its_line { "{text}\n" } else { text })
          all_words.add("{text} ")
          none
        }
        :missing => "no such file or folder"
        :foreign => {
          write_file(name, "été 12")
          "no word in it can be spelled with the code table"
        }
        :latin_1 => {
          write_file(name, concat(["the caf", [0xe9]]))
          "it isn't UTF-8 text"
        }
      }

      if problem is some(why) {
        stderr.add("papertape: {name}: {why}, so nothing is proposed\n")
      }
    }

    ita2 = table_of(:ita2)
    scorer = PlainScorer(if stderr == "" { all_words } else { "" }, ita2)
    expect run_command("-c ita2{options} a") == CommandResult {
      exit_code: if stderr == "" { 0 } else { 2 },
      stdout: plain_report.report(rows, ita2, scorer, 10),
      stderr,
    }
  })
}
