# Paper Tape Transcriber

`papertape` reads captures of five-hole paper tape, with one byte for each row of holes. It separates the messages, prints the literal transcript of each, and proposes where a lost letters shift has turned words into figures. If you keep a file of corrections, it reads each message with those too.

    stet build -o tmp/papertape
    tmp/papertape --code samples/ita2.txt --words samples/words.txt samples/demo.tape

The last of the demo's three messages comes out like this:

    == samples/demo.tape, message 3, rows 164-191
    PAID £12/6 =%94 )-.0 98)

    -- Proposal: insert LTRS before row 178
       Rows 171-191 score -4 as they are, and 10 with the shift.
       Row 177 (11110) may be that shift, misread.
       literal:  £12/6 =%94 )-.0 98)
       proposed: £12/6 =FOR LAMP OIL

Row 1 is the file's first byte. You can name any number of tapes. Ten or more blank rows separate two messages, and `--leader ROWS` changes that. `--words` can be given any number of times, and a word is listed if it's in any of the lists. Without it, you get just the transcripts. If any list can't be used, each such list is reported, nothing is proposed, and the transcripts are still printed.

The exit code is 0 whether or not anything is proposed. It's 1 if a byte has more than five holes, even once it's corrected. Such a byte is transcribed as `�`. It's 2 for a bad option, a file that can't be used or a mistake in the corrections, and 3 if output was lost. A closed pipe ends the run with 141, and a file that's too large for memory with 102.

## Correcting a tape
Captures are never changed. To find the row to correct, `--rows 176-178` ends each tape's report with those rows' numbers, holes and literal meanings:

    -- Rows:
    176 00100 SPACE
    177 11110 =
    178 01101 %

Keep your decisions in a UTF-8 file, and name it with `--corrections FILE`. Spacing, blank lines and comments are as in the code table.

    tape samples/demo.tape
    insert LTRS before row 100
    replace row 177 with LTRS

| Line | What it does |
|-|-|
| `tape NAME` | says which tape the lines below are for, exactly as it's named on the command line. A name may recur, or not be in this run |
| `insert ROWS before row R` | puts in one or more rows, each `LTRS`, `FIGS` or five binary digits |
| `replace row R with ROWS` | puts them in that row's place |
| `delete row R` | leaves the row out |
| `keep row R` | changes nothing, and rejects a proposal for that row |

Lines come in any order, and row numbers are always the capture's. A row that's put in counts as the row that its line names, so messages are never joined, divided or renumbered. The shift still carries over leaders, so correcting one message can change later ones. Wherever a message's corrected text differs, it follows the literal transcript:

    == samples/demo.tape, message 3, rows 164-191
    PAID £12/6 =%94 )-.0 98)

    -- Corrected:
    PAID £12/6 FOR LAMP OIL

Proposals come after that, with `current:` in place of `literal:`. They're always made for the corrected message, and to accept one, add its `insert LTRS before row R` to the file. A proposal is left out if a line names its row, and that passage gets no other. So is a note that a row may be misread.

A mistake is reported with the first bad line's number, and the tapes are still printed. If the file can't be read, or has a line of no known form, a correction before any `tape` line or two lines for one row of a tape, no corrections are used. If a line names a row that's in no message, just that tape goes without its corrections.

If the file can be used, but no `tape` line in it names a tape on the command line, you're told so once on standard error, after any word list complaints and before any tape. The reports and the exit code stay as they are.

    papertape: ours.txt: names none of this run's tapes, so no corrections are used

Names have to match exactly, so neither `tape ./a.tape` nor `tape a.tape # box 4` names `a.tape`, and a file whose lines end in CR alone is read as one long line. **If any tape of the run is named, a misspelt name for another goes unnoticed.**

## The code table and the word list
Both are UTF-8 text. A word list that has a zero byte, as one in UTF-16 does, can't be used. The table has a line for each of the 32 rows, as in [samples/ita2.txt](samples/ita2.txt). A line has the row's byte as five binary digits, and then its meaning. A line that starts with `#` is a comment.

| Meaning | The row |
|-|-|
| `E 3` | prints the first in letters and the second in figures. Each is one character, a name such as `<BELL>`, or `SPACE`, `LF` or `CR` |
| `SPACE`, or any one of those | prints that in both shifts |
| `LTRS`, `FIGS` | is one of the two shifts |
| `BLANK` | is blank tape. 00000 has to be this or a shift |
| `ERASE` | is a punched-out mistake, which prints nothing and is counted in the heading. ITA2 has none, since its five holes are `LTRS` |

`CR` prints nothing, so write `<CR>` if you want to see it. `<CR>`, `<LF>` and `<SPACE>`, spelt just so and in either column, print as they're written, but count as `CR`, `LF` and `SPACE` do, so they never change a proposal's row or its scores. Any other name is a mark.

In the word list, each run of letters is a word, in either case. A word with a letter that the table lacks, such as the É of "café" in ITA2, is left out. In both files, an accent may be saved with its letter or after it.

## How a shift is proposed
A *passage* is a run of rows in figures, up to the next shift or the end of the message. In its score:
- A listed word gains a point for each letter, and any other word loses 2.
- A group of figures between spaces loses 2 if it's garbled. It's plausible, and scores 0, if it's a number or nothing, and then at most two marks. A number may have one of `. , : / -` between its digits, and up to two characters before the first. Each of those is one of `( £ $ + -`, but the one next to the digit may be a point, as in `-£59`, `(-5)`, `.35` and `£.35`. A decimal digit of any script, such as `٥`, counts as 0 to 9 do, but `²` and `½` are marks.

The shift goes where the passage scores best, or at the earliest such row. It's proposed only if it raises the score, it turns some garbled figures into letters, and the letters after it score at least 2, or the limit that you choose. It never splits a plausible group, or leaves a garbled part of one before it.

A passage's first group is *opening punctuation* if it's one or two marks, or one mark's row repeated any number of times, as in `...` and `-----`. Blank and punched-out rows don't count. That group is scored like any other, but no shift goes in it or before it. The exception is a passage that starts at its message's first row. Its figures were carried over the leader, so there the shift may take in the opening punctuation, and `- :9-:£` becomes `A COACH`.

**Any other first group may be taken in.** So `LIFE-LIKE`, with the shift after the hyphen lost, is offered as `ALIKE` if that's listed, since a letters shift that's misread as FIGS gives the very same tape.

`--min-score POINTS` sets that limit, to a whole number from -99 to 99. Raise it, to 4 say, if sound prose gets stray proposals. Lower it for tapes that are full of unlisted names: `40 TO CREWE` with its shift lost needs 0, since TO gains 2 and CREWE loses 2. The best row is chosen first, and if its letters fall short, no other row is tried, so raising the limit only takes proposals away. However low it is, a shift still has to raise the score, so `40 CREWE` gets no proposal unless CREWE is listed. Without `--words`, it has no effect.

A proposal is a suggestion. Some words look like numbers in figures, as TO does like 59, so a shift can be missed, or put a word early or late. The rule for numbers has a limit on each side:
- **A shift that's lost before ME, MY or MORE alone is missed,** since they read as `.3`, `.6` and `.943`. So is one before any other word that reads as a number, such as MONEY (`.9,36`) or HAT (`£-5`). A garbled word later in the passage can still recover it.
- **Some real numbers still count as garbled,** and can get a proposal on a sound tape. They have three characters before the first digit, as in `(-£35)` and `(£.35)`, or some other one there, as in `'45`. Or they have two characters between digits, as in `£5-£9`, or some other one there, as in `5'6` and `1+2=3`. Or they end in three marks, as in `(5%).` and `10/-,`.

In a trial on English prose, with its own words as the list and 465 shifts cut out, there were 430 proposals, and 412 named the very row. With the same shifts misread by a hole, there were 434, and 368 named the row after the misread one. The undamaged tape got none.

## What's proved and what's tested
**Proved,** of a tape's report, for any tape, code table, word list, corrections and `--min-score`:
- **The transcript** of each message is what a [plain decoder](src/decoder.stet) prints, reading the tape a row at a time, whatever is proposed or corrected.
- **Separating the messages loses nothing.** Every punched row is in exactly one, there's a leader between each two and none inside one, and their transcripts add up to the whole tape's ([src/division.stet](src/division.stet)).
- **A corrected reading** is what the plain decoder prints for that message once the tape's corrections are [spliced into a copy](src/corrected_tape.stet). It's printed just if it differs from the literal text. A tape gets all of its corrections or none.
- **A proposal improves the score.** Its two [scores](src/score.stet) are the true ones for a whole passage of the corrected message: as it stands, and with a shift at the row that's named, which is inside the passage. That the second is higher is checked on every proposal, and one that fails is dropped.
- **A proposal's letters score at least `--min-score`.** At a higher limit, a passage keeps the very same proposal if its letters still score enough, and otherwise has none.
- **A proposal names the exact row.** Its `literal:` or `current:` text is how the passage reads now. Its `proposed:` text is how it reads once you add the `insert` line to your corrections, so long as no other line names that row.
- **A proposal leaves the opening punctuation as it reads.** Unless the passage starts at its message's first row, the shift comes after a first group of one or two marks, or of one mark's row repeated.
- **A passage with no garbled group gets no proposal.** But a few real numbers count as garbled, such as `(-£35)` and `£5-£9`, and those can get one.
- **The report is worded** byte for byte as [src/wording.stet](src/wording.stet) says, with the true row numbers and count of punched-out rows. That leaves out the list that `--rows` prints.
- **No tape can crash these steps,** short of running out of memory: correcting it, splitting off a message, transcribing or searching that, and writing its readings and proposals. Correcting, splitting and searching always end.

**Only tested:**
- **That a lost shift is found, and at the best row.** A program that proposed nothing would meet the claims. So would one that repeated a proposal, or ignored the other rules above on where a shift may go.
- **That a proposal is left out if a correction names its row,** as `keep row R` does, and likewise the note that a row may be misread. The claims ask the program's own test of whether a row is named, so they'd share a mistake in it.
- **That raising `--min-score` changes nothing else in a whole report.** The proof is about one passage at a time.
- **Reading the table and the word lists.** The proofs take both as they were loaded. So it isn't proved that each row means what your table says, or that the listed words are just those in your lists.
- **Which rows count as digits, marks and spaces.** The proofs take those as the program has them, so it isn't proved that writing `<CR>`, `<LF>`, `<SPACE>` or another script's digits leaves the proposals as they were.
- **Which figures count as plausible.** The proofs take that rule as the program has it, so it isn't proved that it covers every number of the forms above.
- **Reading the corrections,** giving each tape its own, and saying when they name none of the run's tapes. That they're refused only for a mistake, and which line is blamed, aren't proved: a program that refused them all would meet the claims.
- **The list that `--rows` prints.**
- **Which row is pointed out as misread,** and how its holes are written.
- **The command around the report:** reading the options and the files, refusing a word list, printing the report, the order of the tapes, the complaints and the exit codes.
- **That a whole run finishes, in good time and without a crash.** Only the steps named above are proved not to crash. Loading the files isn't, and nor is going from one message to the next.
- **The machine code.** The proofs are of the source, and only the scripts in test/ run the real vector instructions, on whichever processor they find.

**The tests** compare the whole report with two plain versions, on generated tapes in generated codes, with and without corrections, and at many limits. Each has its own scorer, and tries a shift at every row. The one in src/ shares only the parsed table and corrections with the program. The other, [test/reference.py](test/reference.py), shares nothing, and test/generated.py compares the built program with it in 200 codes, with over 7,000 proposals, and 4,000 more in corrected readings. test/min_score.sh does so in 100 more codes, each with its own `--min-score`.

## Speed
A museum's collection of 2,000 reels, each named ten times, has 2.4 billion rows. With a list of 100,000 words, on four cores of an EPYC with AVX-512, it takes about 0.3 s and 14 MB if the output is thrown away. That's 0.9 s on one core, or 0.6 s with only AVX2. Printing the 2.4 GB takes longer than making it: about 0.9 s in all to a pipe, and 1.7 s to a file.

    python3 bench/make_load.py tmp/load
    sh bench/time.sh tmp/papertape tmp/load > /dev/null

Tapes are read whole. Those of up to about a million rows are read ahead on all cores, and `STET_CORES=1` keeps to one. A longer tape, or a pipe, is read in its turn on one core, and an ordinary one takes a byte of memory for each row. 200 million rows of prose take 0.1 s that way, and as many random rows take 2 s.

A tape with no corrections takes the same time and memory with `--corrections` as without. One that has some is copied and read again, which takes about twice as much of each. The corrections themselves take about 1.5 s and 200 MB for a million lines, and `--rows` lists about 18 million rows a second.
