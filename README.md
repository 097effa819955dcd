# Paper Tape Transcriber

`papertape` transcribes five-hole paper tapes, and proposes where a lost shift has turned words into figures. It reads *captures*, which are files with one byte for each *row* of holes across the tape. Row 1 is the file's first byte.

Five holes make only 32 different rows, so most rows have two meanings: a letter, and a figure or a mark. A *shift* is a row that prints nothing, and chooses between them for the rows that follow. `LTRS` shifts to letters, and `FIGS` to figures. If one `LTRS` is lost or misread, the words after it come out as figures, and `LAMP OIL` reads `)-.0 98)`.

A *leader* is a stretch of blank tape, of ten rows or more, that separates two messages. A *passage* is a run of rows in figures, up to the next shift or the end of the message. The program scores each passage against your word list, and proposes a letters shift if that would make it read better. You decide what to accept. It never changes a capture, and it always prints the *literal transcript*, which is what a teleprinter would print for the tape as it is.

## Transcribing and correcting a tape
Build the program with `stet build -o tmp/papertape`, and run these commands in the project's folder.

### 1. Transcribe it
Give it a code table, which says what each row means, a word list, and any number of tapes.

```sh
tmp/papertape --code samples/ita2.txt --words samples/words.txt samples/demo.tape
```
```text
== samples/demo.tape, message 1, rows 21-69
GOODS TRAIN LEFT CREWE AT 0915.
ALL CLEAR.

== samples/demo.tape, message 2, rows 90-143
SEND 40 2-@9,' 9% :9-) 59 5£3 ,945£ 6-4<WRU> ?6 1800.

-- Proposal: insert LTRS before row 100
   Rows 97-135 score -10 as they are, and 28 with the shift.
   literal:  40 2-@9,' 9% :9-) 59 5£3 ,945£ 6-4<WRU> ?6
   proposed: 40 WAGONS OF COAL TO THE NORTH YARD BY

== samples/demo.tape, message 3, rows 164-191
PAID £12/6 =%94 )-.0 98)

-- Proposal: insert LTRS before row 178
   Rows 171-191 score -4 as they are, and 10 with the shift.
   Row 177 (11110) may be that shift, misread.
   literal:  £12/6 =%94 )-.0 98)
   proposed: £12/6 =FOR LAMP OIL
```

Each message has its literal transcript, and then any proposals. Without `--words`, you get just the transcripts.

### 2. Look at the rows
The second proposal suspects row 177. To compare it with the paper, `--rows` ends each tape's report with the rows' numbers, holes and literal meanings.

```sh
tmp/papertape --code samples/ita2.txt --rows 176-178 samples/demo.tape
```
```text
...
-- Rows:
176 00100 SPACE
177 11110 =
178 01101 %
```

`LTRS` is 11111 in this code, so row 177 is probably a shift with one hole missed.

### 3. Accept a proposal, and run again
Keep your decisions in a corrections file. To accept a proposal, copy its `insert` line below a line that names the tape. For the second one, it's better to replace the misread row, since that also removes the stray `=`.

```sh
cat > tmp/ours.txt <<END
tape samples/demo.tape
insert LTRS before row 100
replace row 177 with LTRS
END
tmp/papertape --code samples/ita2.txt --words samples/words.txt \
  --corrections tmp/ours.txt samples/demo.tape
```
```text
...
== samples/demo.tape, message 2, rows 90-143
SEND 40 2-@9,' 9% :9-) 59 5£3 ,945£ 6-4<WRU> ?6 1800.

-- Corrected:
SEND 40 WAGONS OF COAL TO THE NORTH YARD BY 1800.

== samples/demo.tape, message 3, rows 164-191
PAID £12/6 =%94 )-.0 98)

-- Corrected:
PAID £12/6 FOR LAMP OIL
```

Wherever a message's corrected text differs, it follows the literal transcript. No proposals are left, so this tape is done.

### 4. Or reject one
If a proposal is wrong, write `keep` and its row. Here that rejects the second proposal, which is then left out.

```sh
cat > tmp/ours.txt <<END
tape samples/demo.tape
insert LTRS before row 100
keep row 178
END
tmp/papertape --code samples/ita2.txt --words samples/words.txt \
  --corrections tmp/ours.txt samples/demo.tape
```
```text
...
== samples/demo.tape, message 3, rows 164-191
PAID £12/6 =%94 )-.0 98)
```

## The finer rules
### Options and exit codes
`--leader ROWS` sets how many blank rows make a leader. `--words` can be given any number of times, and a word is listed if it's in any of the lists. If any list can't be used, each such list is reported, nothing is proposed, and the transcripts are still printed.

| Exit code | What it means |
|-|-|
| 0 | All went well, whether or not anything was proposed. |
| 1 | A byte has more than five holes, even if it's been corrected. It's transcribed as `�`. |
| 2 | An option is bad, a file can't be used, or the corrections have a mistake. |
| 3 | Output was lost. |
| 102 | A file is too large for memory. |
| 141 | The output was a pipe, and it was closed. |

### The code table and the word lists
They're UTF-8 text, in which an accent may be saved with its letter or after it. The table has a line for each of the 32 rows, as in [samples/ita2.txt](samples/ita2.txt), which is the international teleprinter code, ITA2. A line has the row's byte as five binary digits, and then its meaning. A line that starts with `#` is a comment.

| Meaning | What the row does |
|-|-|
| `E 3` | It prints the first in letters and the second in figures. Each is one character, a name such as `<BELL>`, or `SPACE`, `LF` or `CR`. |
| `SPACE`, or any one of those | It prints that in both shifts. |
| `LTRS`, `FIGS` | It's one of the two shifts. |
| `BLANK` | It's blank tape. 00000 has to be this or a shift. |
| `ERASE` | It's a punched-out mistake, which prints nothing and is counted in the heading. ITA2 has none, since its five holes are `LTRS`. |

`CR` prints nothing, so write `<CR>` if you want to see it. `<CR>`, `<LF>` and `<SPACE>`, spelt just so and in either column, print as they're written, but count as `CR`, `LF` and `SPACE` do, so they never change a proposal's row or its scores. Any other name is a mark.

In a word list, each run of letters is a word, in either case. A word with a letter that the table lacks, such as the É of "café" in ITA2, is left out. A list that has a zero byte, as one in UTF-16 does, can't be used.

### The corrections file
It's UTF-8 text, with spacing, blank lines and comments as in the code table.

| Line | What it does |
|-|-|
| `tape NAME` | It says which tape the lines below are for. A name may recur, or not be in this run. |
| `insert ROWS before row R` | It puts in one or more rows, each `LTRS`, `FIGS` or five binary digits. |
| `replace row R with ROWS` | It puts them in that row's place. |
| `delete row R` | It leaves the row out. |
| `keep row R` | It changes nothing, and rejects a proposal for that row. |

Lines come in any order, and row numbers are always the capture's. A row that's put in counts as the row that its line names, so messages are never joined, divided or renumbered. The shift carries over leaders, so correcting one message can change later ones.

Proposals are always made for the corrected message. After a corrected reading, they have `current:` in place of `literal:`. If any line names a proposal's row, the proposal is left out, and that passage gets no other. A note that a row may be misread is likewise left out if a line names that row.

A mistake is reported with the first bad line's number, and the tapes are still printed. If a line names a row that's in no message, just that tape goes without its corrections. No corrections are used at all if the file can't be read, or has a line of no known form, a correction before any `tape` line, or two lines for one row of a tape.

A tape has to be named exactly as it is on the command line, so neither `tape ./a.tape` nor `tape a.tape # box 4` names `a.tape`. A file whose lines end in CR alone is read as one long line. If a usable file names none of the run's tapes, you're told so once on standard error, and the reports and the exit code stay as they are.

    papertape: ours.txt: names none of this run's tapes, so no corrections are used

**If any tape of the run is named, a misspelt name for another goes unnoticed.**

### How a shift is proposed
In a passage's score, a listed word gains a point for each letter, and any other word loses 2. A *group* of figures between spaces scores 0 if it's plausible, and loses 2 if it's *garbled*.

A plausible group is a number or nothing, and then at most two marks. A number may have one of `. , : / -` between its digits, and up to two characters before the first. Each of those is one of `( £ $ + -`, but the one next to the digit may be a point, as in `-£59`, `(-5)`, `.35` and `£.35`. A decimal digit of any script, such as `٥`, counts as 0 to 9 do, but `²` and `½` are marks.

The shift goes where the passage scores best, or at the earliest such row. It never splits a plausible group, or leaves a garbled part of one before it. It's proposed only if it raises the score, it turns some garbled figures into letters, and the letters after it score at least 2.

`--min-score POINTS` changes that 2 to a whole number from -99 to 99, and has no effect without `--words`. Raise it, to 4 say, if sound prose gets stray proposals. Lower it for tapes that are full of unlisted names: `40 TO CREWE` with its shift lost needs 0, since TO gains 2 and CREWE loses 2. The best row is chosen first, and if its letters fall short, no other row is tried, so raising the limit only takes proposals away. However low the limit is, a shift still has to raise the score, so `40 CREWE` gets no proposal unless CREWE is listed.

A passage's first group is *opening punctuation* if it's one or two marks, or one mark's row repeated any number of times, as in `...` and `-----`. Blank and punched-out rows don't count. That group is scored like any other, but no shift goes in it or before it, unless the passage starts at its message's first row. There the figures were carried over the leader, so `- :9-:£` may become `A COACH`.

### Where proposals go wrong
Some words look like numbers in figures, as TO does like 59, so a shift can be missed, or put a word early or late.
- **A shift that's lost before ME, MY or MORE alone is missed,** since they read as `.3`, `.6` and `.943`. So is one before any other word that reads as a number, such as MONEY (`.9,36`) or HAT (`£-5`). A garbled word later in the passage can still recover it.
- **Some real numbers count as garbled,** and can get a proposal on a sound tape. They have three characters before the first digit, as in `(-£35)` and `(£.35)`, or some other one there, as in `'45`. Or they have two characters between digits, as in `£5-£9`, or some other one there, as in `5'6` and `1+2=3`. Or they end in three marks, as in `(5%).` and `10/-,`.
- **A first group that isn't opening punctuation may be taken in.** So `LIFE-LIKE`, with the shift after the hyphen lost, is offered as `ALIKE` if that's listed, since a letters shift that's misread as `FIGS` gives the very same tape.

In a trial on English prose, with its own words as the list and 465 shifts cut out, there were 430 proposals, and 412 named the very row. With the same shifts misread by a hole, there were 434, and 368 named the row after the misread one. The undamaged tape got none.

[NOTES.md](NOTES.md) has the rules for rarer cases.

## What's proved
These hold of a tape's report, for any tape, code table, word list, corrections and `--min-score`.
- **The transcript is exact.** Each message's is what a [plain decoder](src/decoder.stet) prints, reading the tape a row at a time, whatever is proposed or corrected.
- **Separating the messages loses nothing.** Every punched row is in exactly one, there's a leader between each two and none inside one, and their transcripts add up to the whole tape's ([src/division.stet](src/division.stet)).
- **A corrected reading is exact.** It's what the plain decoder prints for that message once the tape's corrections are [spliced in](src/corrected_tape.stet), and it's printed just if it differs from the literal text. A tape gets all of its corrections or none.
- **A proposal improves the score.** Its two [scores](src/score.stet) are the true ones for a whole passage of the corrected message: as it stands, and with a shift at the row that's named, which is inside the passage. That the second is higher is checked on every proposal, and one that fails is dropped.
- **A proposal's letters score at least `--min-score`.** At a higher limit, a passage keeps the very same proposal if its letters still score enough, and otherwise has none.
- **A proposal names the exact row.** Its `literal:` or `current:` text is how the passage reads now. Its `proposed:` text is how it reads once you add the `insert` line to your corrections, so long as no other line names that row.
- **A proposal comes after any opening punctuation,** unless the passage starts at its message's first row.
- **A passage with no garbled group gets no proposal.** But a few real numbers count as garbled, and those can get one.
- **The report is worded byte for byte as [src/wording.stet](src/wording.stet) says,** with the true row numbers and count of punched-out rows. That leaves out the list that `--rows` prints.
- **No tape can crash the main steps,** short of running out of memory. They are correcting it, splitting off a message, transcribing or searching that, and writing its readings and proposals. Correcting, splitting and searching always end.

## What's only tested
- **It isn't proved that a lost shift is found, or at the best row.** A program that proposed nothing would meet the claims. So would one that repeated a proposal, or ignored the other rules on where a shift may go.
- **Rejecting a proposal is only tested,** and so is leaving out the note that a row may be misread. The claims ask the program's own test of whether a line names a row, so they'd share a mistake in it.
- **The proof about raising `--min-score` covers one passage at a time.** That nothing else in a whole report changes is only tested.
- **The proofs take the table and the word lists as they were loaded.** It isn't proved that each row means what your table says, or that the listed words are just those in your lists.
- **They also take digits, marks, spaces and plausible figures as the program has them.** It isn't proved that every number of the forms above is plausible, or that writing `<CR>`, `<LF>`, `<SPACE>` or another script's digits leaves each proposal's row and scores as they were.
- **Reading the corrections is only tested,** as is giving each tape its own, and saying when they name none of the run's tapes. It isn't proved that they're refused only for a mistake, or which line is blamed. A program that refused them all would meet the claims.
- **Nothing is proved of the list that `--rows` prints,** of which row is pointed out as misread, or of how its holes are written.
- **The command around the report is only tested.** That covers reading the options and the files, refusing a word list, printing the report, the order of the tapes, the complaints and the exit codes.
- **It isn't proved that a whole run finishes, in good time and without a crash.** Loading the files and going from one message to the next aren't among the steps that are proved not to crash.
- **The proofs are of the source, and not of the machine code.** Only the scripts in test/ run the real vector instructions, on whichever processor they find.

The tests compare the whole report with two plain versions, on generated tapes in generated codes, with and without corrections, and at many limits. Each has its own scorer, and tries a shift at every row. The one in src/ shares only the parsed table and corrections with the program. The other, [test/reference.py](test/reference.py), shares nothing, and test/generated.py compares the built program with it in 200 codes, with over 7,000 proposals, and 4,000 more in corrected readings. test/min_score.sh does so in 100 more codes, each with its own `--min-score`. The tests of the whole command are in src/main.tests and, by subject, in src/command/, and test/readme.py runs the examples above.

## Speed
A museum's collection of 2,000 reels, each named ten times, has 2.4 billion rows. With a list of 100,000 words, on four cores of an EPYC with AVX-512, it takes about 0.3 s and 14 MB if the output is thrown away. That's 0.9 s on one core, or 0.6 s with only AVX2. Printing the 2.4 GB takes longer than making it: about 0.9 s in all to a pipe, and 1.7 s to a file.

    python3 bench/make_load.py tmp/load
    sh bench/time.sh tmp/papertape tmp/load > /dev/null

Tapes are read whole. Those of up to about a million rows are read ahead on all cores, and `STET_CORES=1` keeps to one. A longer tape, or a pipe, is read in its turn on one core, and an ordinary one takes a byte of memory for each row. 200 million rows of prose take 0.1 s that way, and as many random rows take 2 s.

A tape with no corrections takes the same time and memory with `--corrections` as without. One that has some is copied and read again, which takes about twice as much of each. The corrections themselves take about 1.5 s and 200 MB for a million lines, and `--rows` lists about 18 million rows a second.
