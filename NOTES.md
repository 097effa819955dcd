# Notes

## Open questions about the spec
- **The volunteers' code table and word list weren't supplied.** Both are read from files, in formats that were chosen here. The samples use ITA2.
- **Does a leader reset the shift?** Here it doesn't, since a teleprinter stays in its shift over blank tape. Only the start of a tape is taken to be in letters.
- **Should a lost figures shift be proposed too?** Here only letters shifts are. The spec speaks of words that turned into figures, and a word list can't tell a number that turned into letters from a name or a call sign.

## Rules that must always hold
1. The transcript is exactly what a plain decoder gives, reading my tape a row at a time.
2. I always get the literal transcript. No proposal, word list or damaged row changes the rest of it or holds it back.
3. Separating the messages loses nothing: every punched row is in exactly one message, and only a leader divides two.
4. A shift is proposed only if it improves the passage's score against our word list.
5. A proposal names the exact row: if I splice the shift in there, the tape reads as proposed.
6. Figures that all read as ordinary numbers are left alone.
