# Notes

## Open questions about the spec
- **Is it acceptable that more words than ME, MY and MORE are missed?** The ticket names those three, but by its rule any word that reads as a number with a point or two signs before it is plausible. That includes MET, MINE, MONEY, MOTOR, HAT, HAIR and HAPPY. Here the rule is followed as it's written, so a shift that's lost before one of them alone gets no proposal.

## Rules that must always hold
1. The transcript is exactly what a plain decoder gives, reading my tape a row at a time.
2. I always get the literal transcript. No proposal, word list or damaged row changes the rest of it or holds it back.
3. Separating the messages loses nothing: every punched row is in exactly one message, and only a leader divides two.
4. A shift is proposed only if it improves the passage's score against our word list.
5. A proposal names the exact row: if I splice the shift in there, the tape reads as proposed.
6. Figures that all read as ordinary numbers are left alone, and that includes `-£59`, `(-5)`, `.35` and `£.35`.
7. Naming several word lists, in any order, gives the same report as one list with all their words, so long as each can be used.

## Other rules
- A message runs from its first punched row to its last, so one that has only shifts or punched-out rows still gets a heading. A stray hole in a leader is a message too.
- Only the start of a tape is taken to be in letters, and the shift carries over a leader. A passage ends with its message, so each message that one lost shift garbles may get its own proposal. Splicing in the first changes the later ones too, which that proposal doesn't show.
- A tape with no punched rows is reported as having no messages.
- A transcript that doesn't end its last line has a line end added.
- Only letters shifts are proposed.
- A passage gets at most one proposal, and is scored by itself, without the text on either side of it.
- A proposal never names a space, a silent row or an unreadable one, so a shift that was lost before a space is proposed after it. In ITA2 it names the first row that would read differently. In another code, the shift may go before a mark that both shifts print.
- If blank tape is the figures shift, a leader still isn't part of its message, so the shift may take in the message's opening punctuation. A blank row inside the message counts as a figures shift there.
- A proposal points out a possible misread row if the row just before it, spaces apart, is unreadable or one hole away from LTRS.
- A bad code table stops the run. A tape that can't be read is reported, and the other tapes are still printed.
- Each word list is checked by itself, and can't be used if it can't be read, isn't UTF-8 text, or has no word that the table can spell. Such lists are reported in the order that they're named, before any tape.
- A word never runs from the end of one list into the next.
- Reports and complaints come in the order that the tapes are named. A file may be read before the earlier reports are printed, but a pipe isn't opened until its turn.
- If `--code` or `--leader` is given twice, the last one is used.
- A listed word is never respelled, so in ITA2 "Straße" doesn't list STRASSE, and there's no warning. A letter that's only in figures counts as one that the table lacks. And i is paired with I, so a Turkish list needs capitals.
- Soft hyphens and other invisible characters in a listed word are ignored, but a zero-width space or a byte-order mark divides two words.
- A file that's too large for memory ends the run, and the tapes after it aren't reported.
- If a run has several problems, the highest exit code wins.
