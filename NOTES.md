# Notes

## Open questions about the spec
None.

## Rules that must always hold
1. I always get the literal transcript, and it's exactly what a plain decoder gives, reading my tape a row at a time. No proposal, word list, correction or damaged row changes the rest of it or holds it back.
2. Separating the messages loses nothing: every punched row is in exactly one message, and only a leader divides two.
3. A shift is proposed only if it improves the passage's score against our word list.
4. A proposal names the exact row: if I add its `insert LTRS before row R` to our corrections, its passage reads as proposed, whatever we've corrected already.
5. Figures that all read as ordinary numbers are left alone, and that includes `-£59`, `(-5)`, `.35` and `£.35`.
6. After a figures shift in its message, a proposal leaves the passage's opening punctuation as it reads.
7. Naming several word lists, in any order, gives the same report as one list with all their words, so long as each can be used. So a word never runs from the end of one list into the next.
8. A corrected reading is exactly what a plain decoder prints for that message, once I splice all of the tape's corrections into a copy. A tape that has none is reported as it is without `--corrections`, and as fast.
9. Raising `--min-score` only takes proposals away. It never moves or rewords one, or changes anything else in the report.
10. Writing `<CR>`, `<LF>` or `<SPACE>` for the plain name, or another script's digits for 0 to 9, never adds, removes or moves a proposal, or changes its scores.

## Other rules
### Messages
- A message runs from its first punched row to its last, so a stray hole in a leader is one, and one that has only shifts or punched-out rows still gets a heading. A tape with no punched rows is reported as having no messages.
- Only the start of a tape is taken to be in letters, so each message that one lost shift garbles may get its own proposal. Accepting the first changes the later ones too, which that proposal doesn't show.
- A transcript that doesn't end its last line has a line end added.

### Proposals
- A passage gets at most one proposal, which is always for a letters shift, and it's scored without the text on either side of it.
- A proposal never names a space, a silent row or an unreadable one, so a shift that was lost before a space is proposed after it. In ITA2 it names the first row that would read differently. In another code, the shift may go before a mark that both shifts print.
- If what follows a shift has no letters at all, it scores 0. So with a `--min-score` of 0 or less, a garbled run of marks that both shifts print can get a proposal that reads the same. ITA2 has no such marks.
- In figures, whatever prints and isn't a digit or a space is a mark, even a letter or an unreadable row, so it can be opening punctuation. Two rows that print the same mark aren't one row repeated.
- If blank tape is the figures shift, a leader still isn't part of its message, so the shift may take in the message's opening punctuation. A blank row inside the message counts as a figures shift there.
- A proposal points out a possible misread row if the row just before it, spaces apart, is unreadable or one hole away from LTRS.
- A proposal's two readings leave out the spaces and line ends at each end of the passage, but not those that are shown, such as `<CR>`.

### Word lists
- Each list is checked by itself, and can't be used if it can't be read, isn't UTF-8 text, or has no word that the table can spell.
- A listed word is never respelled, so in ITA2 "Straße" doesn't list STRASSE, and there's no warning. A letter that's only in figures counts as one that the table lacks. And i is paired with I, so a Turkish list needs capitals.
- Soft hyphens and other invisible characters in a listed word are ignored, but a zero-width space or a byte-order mark divides two words.
- A listed word may be of any length, but one of thousands of letters may slow the search.

### Corrections
- A corrected message may be empty, or have blank rows at its ends or a leader's worth inside. Its first row is the first that it has once it's corrected, even if that's blank.
- A message has a corrected reading if its text differs at all, even by a last line end that the layout would have added. One whose text is the same still gets its proposals from the corrected rows.
- Of two lines that name one row, the later is the bad one. A line that isn't UTF-8 text is a bad line, even if it's a comment.
- Row 0 is in no message, like a row past the tape's end. Of a tape's lines that name such rows, the earliest is reported, once for each time that the tape is named.
- A `tape` line names its tape even if no correction follows it, or the tape can't be read. The lines for a tape that can't be read aren't checked against it.

### A run
- If `--code`, `--leader`, `--min-score`, `--corrections` or `--rows` is given twice, the last one is used, and the earlier one isn't checked. A bad `--min-score` stops the run even without `--words`.
- A bad code table stops the run, and so does a file that's too large for memory. A tape that has corrections has to fit twice. A tape that can't be read is reported, and the others are still printed.
- Complaints about word lists come first, in the order that they're named, and then any about the corrections file as a whole. Each tape's report and then its complaints follow, in the order that the tapes are named. A file may be read before the earlier reports are printed, but a pipe isn't opened until its turn.
- `--rows` lists leaders too, and prints `-- Rows:` even if the capture has none of the rows. A tape that can't be read gets no list.
- If a run has several problems, the highest exit code wins.
