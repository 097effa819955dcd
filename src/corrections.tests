import ./fixtures { table_of }

fn parsed(text: Str) -> ByTape { parse(text, table_of(:ita2)) }

// Each of the tape's corrections, with its row counted from 1.
fn changes(text: Str, name: Str) -> List<(Int, Change)> {
  (parsed(text).get(name.bytes) else return []).map((row, found) => (row + 1, copy found.change))
}

test "each form of line is read" {
  text = """
    tape box 4/reel.tape
    insert LTRS before row 100
    replace row 177 with LTRS 01101
    delete row 12
    keep row 140
    insert 00000 FIGS before row 007
    """
  expect changes(text, "box 4/reel.tape") == [
    (100, :insert([31])),
    (177, :replace([31, 13])),
    (12, :delete),
    (140, :keep),
    (7, :insert([0, 27])),
  ]
}

test "LTRS and FIGS are the table's own rows" {
  by_tape = parse("tape a\ninsert LTRS FIGS before row 1", table_of(:blank_shifts))
  expect by_tape["a".bytes][0] == Correction { line: 2, change: :insert([17, 0]) }
}

test "spacing, blank lines and comments are as in the code table" {
  text =
    "\u{feff}# Ours.\r\n \t tape\t a  #1 \r\n\r\n\u{a0}\n  # keep row 1\r\n\tkeep   row\t2 \r\n"
  expect changes(text, "a  #1") == [(2, :keep)]
  expect parsed("").is_empty()
}

test "a name may recur, and each tape has its own rows" {
  text = "tape a\nkeep row 2\ntape ./a\ndelete row 2\ntape a\nkeep row 1"
  expect changes(text, "a") == [(2, :keep), (1, :keep)] and changes(text, "./a") == [(2, :delete)]
}

test "a tape is named even if it has no corrections" {
  expect parsed("tape a\ntape b\nkeep row 1\ntape b").map((_, its) => its.size) == [0, 1]
}

test "a line of no known form is refused" {
  line = each(
    "tape",
    "tapes a",
    "Keep row 1",
    "keep row",
    "keep row +1",
    "keep row -1",
    "keep row 1 # Checked.",
    "delete row 1 2",
    "insert before row 1",
    "insert LTRS after row 1",
    "replace row 1 with",
    "replace row one with LTRS",
  )
  expect parsed("tape a\n\n{line}\nnonsense") fails BadLine { number: 3, mistake: :form }
}

test "only shifts and five holes can be put in" {
  row = each("E", "ltrs", "BLANK", "0110", "011010", "01102", "+0110")
  expect parsed("tape a\nreplace row 1 with LTRS {row}") fails BadLine {
    number: 2,
    mistake: :new_row,
  }
}

test "a correction needs a tape, and a row of its own" {
  expect parsed("#\nkeep row 1\ntape a") fails BadLine { number: 2, mistake: :no_tape }
  expect parsed("tape a\nkeep row 3\ntape b\ntape a\ninsert LTRS before row 03") fails BadLine {
    number: 5,
    mistake: :repeated_row,
  }
}

test "a row that no tape could have is no mistake in the file itself" {
  huge = "9".repeat(30)
  _ = parsed("tape a\nkeep row 0\nkeep row {huge}\nkeep row 1{huge}")
  expect parsed("tape a\nkeep row {huge}\nkeep row {huge}") fails BadLine {
    number: 3,
    mistake: :repeated_row,
  }
}

test "a line that isn't UTF-8 is refused, even if it's a comment" {
  expect parse(concat(["tape a\n# ", [0xa3], "5\n"]), table_of(:ita2)) fails BadLine {
    number: 2,
    mistake: :not_utf8,
  }
}

test "any bytes are read or refused" (line: List<u8>) {
  _ = parse(concat(["tape a\n", line]), table_of(:ita2)) catch _ { return }
}
