# Reviews
Nothing below is still open. Each finding has been fixed, or settled by the owner as README.md and NOTES.md now have it.

## 2027-01-07, of 4f728c6 (after `--min-score`)
One bug was found, and it's a small one. No transcript, corrected reading, score or row number was wrong.

### Bug: a proposal takes in the punctuation that follows a figures shift
README.md says that a shift never "takes in punctuation that opens the passage after a figures shift", and the owner's ticket in d7e506d says that such a passage "keeps its opening punctuation". These two don't keep it. Run each with `papertape --code samples/ita2.txt --words list t`.

**`LIFE-LIKE`, with the letters shift after the hyphen lost:**

    printf '\022\006\015\001\033\003\022\006\017\001' > t; echo life like alike > list

Row 5 is FIGS and row 6 is the hyphen. The right answer is `insert LTRS before row 7`, with `proposed: -LIKE`, as the program gives if ALIKE isn't listed. It gave `insert LTRS before row 6`, with `proposed: ALIKE`, and said that row 5 may be misread. A volunteer who accepts that gets `LIFEALIKE`.

**`WAIT... SEND`, on a sound tape:**

    printf '\023\003\006\020\033\034\034\034\004\037\005\001\014\011' > t; echo wait send mmm > list

The passage is only its opening punctuation, so there should be no proposal. The program gave `insert LTRS before row 6`, with `proposed: MMM`.

It's rare in real prose. Six software licences were punched, with their own words as the list. The sound tape got one proposal, of this kind, which turns the `'.)` after `'HISTORY` into `'.L`. Of 2,546 shifts that were cut out one at a time, 8 got one: `COPYRIGHT-LIKE` became `COPYRIGHTALIKE`, and seven ruled lines became `AAAA…`.

For whoever fixes it: test/reference.py and src/plain_score.tests read the rule as the program does, so the comparisons can't show this. And the first tape is also just what `LIFEALIKE` gives if a LTRS in it is misread as FIGS, while the ticket says "as now". So the owner may prefer a narrower rule in README.md to a change in the program.

### For the owner to decide
Each of these follows README.md or NOTES.md, was seen, and could hurt a volunteer.
1. **Corrections can go unused without a word, and with exit code 0.** For the tape `t`, that happens with `tape ./t`, `tape "t"`, `tape t # box 4`, or a no-break space after the name, since each names a tape that isn't in the run. It also happens to a whole file whose lines end in CR alone, though a code table like that is refused. Should there be a warning, at least if the file names none of the run's tapes?
2. **Sound figures still get proposals,** as README.md warns, and with very common words. With TO and AN listed, `£5-£59` is offered as `£5-£TO`, `'59` as `'TO`, `3@59` as `3@TO`, and `10/-,` as `10/AN`. Ten shillings before a comma seems likely on these tapes.
3. **Some lost shifts get no proposal even at `--min-score -99`.** `40 CREWE`, if CREWE isn't listed, is the open question in NOTES.md. `40 MONEY` is the miss that you've accepted.
4. **A listed word with a letter that the table lacks is dropped without a warning.** With "café" and "Straße" listed, `40 CAFE STRASSE` with its shift lost gets no proposal. You've settled this one too.
5. **A file that's too large for memory ends the run** with 102, as you've settled. The complaint is just `stopped: Memory`, so it doesn't say which file, or that the later tapes weren't read.

### What was tried, and was right
- 1,200 more generated codes against test/reference.py (seeds 5000 to 6199), with and without corrections, and at many limits.
- `--min-score` at and past its ends, in twenty spellings, and twice. On 20 million random rows, the report without it, and with 2, is the previous version's, in the same time. `--leader` and `--rows` at their ends.
- Corrections and tables with CRLF, a byte-order mark, tabs, UTF-16, signed or huge numbers, and two files joined.
- The demo tape cut at every row, a tape replaced while it's read, a link, a loop of links, a folder, names that aren't UTF-8, and the program piped into itself.
- A tape from a pipe that stalls for five minutes, a word list that stalls, and a reader that pauses for three.
- Eleven awkward tapes of 20 million rows, a list of 12 million words, a million corrections, and 100,000 tapes in one run, each in under a second. Row numbers past 2³², with and without corrections.

Only a processor with AVX-512 was used.

## 2027-01-07, of 93d6ccb (a second look, at the same program)
No new bug was found. The one above is still there, with both of its tapes, and its five questions are still open.

### For the owner to decide
Each of these was seen. The first two follow from the scoring rules, but README.md doesn't warn of them, and they strain rule 6 in NOTES.md, that ordinary numbers are left alone.
1. **Showing carriage returns changes what's proposed.** README.md says to write `<CR>` in the table if you want to see them. A CR then counts as a mark and no longer as a space, so a sound number next to one can count as garbled. This tape is `AT 59.` and then CR CR LF, a usual teleprinter line end:

       sed 's/^01000 CR$/01000 <CR>/' samples/ita2.txt > table
       printf '\003\020\004\033\020\030\034\010\010\002' > t; echo to tom > list
       papertape --code table --words list t

   It gets `insert LTRS before row 5`, with `proposed: TOM<CR><CR>`, and with samples/ita2.txt it gets nothing. Likewise, a `59` that opens a line after LF CR is offered as `TO`. Six licences that were punched soundly with CR CR LF got 7 proposals with `<CR>`, and none with `CR`. With CR LF or LF CR, they got none either way. Should `<CR>` divide groups as `CR` does, or should README.md warn of this?
2. **Only 0 to 9 count as digits,** though letters may be in any script. In a table whose digits are ٠ to ٩, a number of three digits is garbled, so a sound `٥٢٩` is offered as `TWO`. This matters only if you have such tapes.
3. **One very long listed word can make the search very slow.** With a word of 100,000 Qs listed, a passage of 400,000 such rows was stopped after a minute. With a word of 100, it takes 0.14 s. No real list is likely to have one, so it isn't counted as a bug.

### What was tried, and was right
- Other builds: `--no-avx512`, `--dev` and `stet release`, each on 200 new generated codes (seeds 7000 to 7399) and on test/large.py. The benchmark's 2.4 GB of reports have the same checksum from the plain, AVX2 and release builds, and on one core.
- Every passage of up to six rows, made of a digit, five kinds of mark, a space, a blank and an unreadable row, both after a figures shift and opening a message. Also each of up to five rows at the edge of a block. That's 1.26 million, compared with test/reference.py on AVX-512 and AVX2.
- A volunteer's whole job, on 400 generated tapes with corrections: accept or reject one proposal, and run again until there's none. All 2,594 that were accepted then read as proposed, by a plain decoder.
- Tables and lists in Greek, Russian, Hebrew, Georgian, Turkish, Devanagari and katakana. Lists of up to 200,000 words of up to 39 letters, against near misses and starts of words.
- Output to a terminal, a non-blocking pipe, a closed descriptor or a file that reaches its size limit. A closed or full standard error, few open files, 1 to 256 cores, and signals.
- A named pipe whose writer comes late or twice, a tape from a terminal, and a tape that's still being captured.
- Millions of spaces, blanks or unreadable rows in one passage, two million proposals in one message, three million rows in one `insert`, corrections for 500,000 tapes, and 5,000 word lists, each in under a second.

Not tried: an ARM processor, or an x86 one without AVX2. README.md's times weren't checked, since this processor is another kind.
