# Notes

## Open questions about the spec
- **The volunteers' code table and word list weren't supplied.** Both are read from files, in formats that were chosen here. The samples use ITA2.
- **Should a listed word be respelled if the table lacks one of its letters?** Here it's left out, with no warning, so in ITA2 "été" and "Straße" don't list ETE and STRASSE. A letter that's only in figures counts as lacking. And i is paired with I, so a Turkish list needs capitals.
- **Does a leader reset the shift?** Here it doesn't, since a teleprinter stays in its shift over blank tape. Only the start of a tape is taken to be in letters. But a passage ends with its message, so one lost shift can get a proposal in each message that it garbles, and splicing in the first changes the later ones too, which that proposal doesn't show.
- **Should a file that's too large for memory be passed over?** Tapes are read whole, so here it ends the run with exit code 102, and the tapes after it aren't reported.
- **Should a lost figures shift be proposed too?** Here only letters shifts are. The spec speaks of words that turned into figures, and a word list can't tell a number that turned into letters from a name or a call sign.
- **Should a shift go before or after a mark that both shifts print?** ITA2 has none. In a code that prints `(` in both, a shift that was lost in `(COACH` is proposed before the bracket, though C is the first row to change. The tape reads the same either way.

## Rules that must always hold
1. The transcript is exactly what a plain decoder gives, reading my tape a row at a time.
2. I always get the literal transcript. No proposal, word list or damaged row changes the rest of it or holds it back.
3. Separating the messages loses nothing: every punched row is in exactly one message, and only a leader divides two.
4. A shift is proposed only if it improves the passage's score against our word list.
5. A proposal names the exact row: if I splice the shift in there, the tape reads as proposed.
6. Figures that all read as ordinary numbers are left alone, and that includes `-£59`, `(-5)`, `.35` and `£.35`.
7. Naming several word lists, in any order, gives the same report as one list with all their words, so long as each can be used.

## Other rules
- A message runs from its first punched row to its last, so one that has only shifts or punched-out rows still gets a heading. A stray hole in a leader is a message too.
- A tape with no punched rows is reported as having no messages.
- A transcript that doesn't end its last line has a line end added.
- A passage gets at most one proposal, and is scored by itself, without the text on either side of it.
- A proposal never names a space, a silent row or an unreadable one, so a shift that was lost before a space is proposed after it. In ITA2 it names the first row that would read differently.
- A proposal points out a possible misread row if the row just before it, spaces apart, is unreadable or one hole away from LTRS.
- A bad code table stops the run. A tape that can't be read is reported, and the other tapes are still printed.
- Each word list is checked by itself, and can't be used if it can't be read, isn't UTF-8 text, or has no word that the table can spell. Such lists are reported in the order that they're named, before any tape.
- A word never runs from the end of one list into the next.
- Reports and complaints come in the order that the tapes are named. A file may be read before the earlier reports are printed, but a pipe isn't opened until its turn.
- If `--code` or `--leader` is given twice, the last one is used.
- Soft hyphens and other invisible characters in a listed word are ignored, but a zero-width space or a byte-order mark divides two words.
- If a run has several problems, the highest exit code wins.
