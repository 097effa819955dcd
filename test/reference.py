"""The whole report, as README.md and NOTES.md describe it. It goes a row at a time, tries a shift
at every row, and shares nothing with the program, not even the reading of the table."""
import bisect
import functools
import itertools
import re

NAMED = {"SPACE": " ", "LF": "\n", "CR": "\r"}  # A CR divides words, and is dropped when printed.
SHOWN_SPACES = ["<SPACE>", "<LF>", "<CR>"]
CONTROLS = ["BLANK", "LTRS", "FIGS", "ERASE"]
PLAUSIBLE = re.compile(r"([(£$+-]?[(£$+.-]?\d+([.,:/-]\d+)*)?\D{0,2}")  # In any script.


def words_in(text):
    runs = itertools.groupby(text, str.isalpha)
    return [tuple(letter.upper() for letter in run) for is_word, run in runs if is_word]


def garbled_count(text):
    return sum(not PLAUSIBLE.fullmatch(group) for group in text.split())


def laid_out(text):
    return text + ("\n" if text.endswith("\n") else "\n\n")


class Reference:
    def __init__(self, table, word_list, leader_size, min_score=2):
        self.letters, self.figures, self.controls = ["\ufffd"] * 256, ["\ufffd"] * 256, {}
        self.written = {}
        for holes, *meanings in (line.split() for line in table.splitlines() if line[0] != "#"):
            row = int(holes, 2)
            self.written[row] = meanings
            if meanings[0] in CONTROLS:
                self.controls[meanings[0]], meanings = row, [""]
            self.letters[row] = NAMED.get(meanings[0], meanings[0])
            self.figures[row] = NAMED.get(meanings[-1], meanings[-1])
        self.shifts = {self.controls["LTRS"]: self.letters, self.controls["FIGS"]: self.figures}
        self.words, self.leader_size = set(words_in(word_list)), leader_size
        self.min_score = min_score

    def decode(self, rows):
        """Returns what each row prints, and whether it leaves the machine in figures."""
        column, decoded = self.letters, []
        for row in rows:
            column = self.shifts.get(row, column)
            decoded.append((column[row].replace("\r", ""), column is self.figures))
        return decoded

    def to_score(self, rows, column):
        """The rows' text, with a space or one mark for each named glyph."""
        glyphs = (" " if column[row] in SHOWN_SPACES else column[row] for row in rows)
        return "".join(glyph if len(glyph) < 2 else "*" for glyph in glyphs)

    def is_space_or_silent(self, row):
        return not self.to_score([row], self.figures).strip()

    def letters_score(self, rows):
        words = words_in(self.to_score(rows, self.letters))
        return sum(len(word) if word in self.words else -2 for word in words)

    def score(self, rows, shift_at):
        in_figures = -2 * garbled_count(self.to_score(rows[:shift_at], self.figures))
        return in_figures + self.letters_score(rows[shift_at:])

    def after_opening_punctuation(self, rows):
        printed = [at for at, row in enumerate(rows) if self.figures[row]]
        first = re.match(r"\s*(\S*)", self.to_score(rows, self.figures))
        group = printed[first.start(1):first.end(1)]
        is_marks = group and not re.search(r"\d", first[1])
        if is_marks and (len(group) <= 2 or len({rows[at] for at in group}) == 1):
            return group[-1] + 1
        return 0

    def is_allowed(self, rows, at):
        if rows[at] > 31 or self.is_space_or_silent(rows[at]):
            return False
        before, after = (self.to_score(part, self.figures) for part in (rows[:at], rows[at:]))
        kept = re.split(r"\s", before)[-1]
        group = kept + after.split()[0]
        if kept and (garbled_count(kept) or not garbled_count(group)):
            return False
        return garbled_count(kept + after) > 0

    @functools.lru_cache(maxsize=1000)  # Corrections leave most passages as they were.
    def best_shift(self, rows, opens_message):
        first = 0 if opens_message else self.after_opening_punctuation(rows)
        allowed = [at for at in range(first, len(rows)) if self.is_allowed(rows, at)]
        best = max(allowed, key=lambda at: self.score(rows, at), default=None)
        if best is None or self.letters_score(rows[best:]) < self.min_score:
            return None
        return best if self.score(rows, best) > self.score(rows, len(rows)) else None

    def reading(self, rows):
        """What the rows print on a machine that starts in figures."""
        decoded = self.decode(bytes([self.controls["FIGS"]]) + rows)
        return "".join(text for text, _ in decoded).strip().replace("\n", "\n" + " " * 13)

    def splice(self, tape, corrections):
        """Returns the corrected copy, and the capture's row number for each of its rows. A
        correction is a verb and the rows that it puts in, and they're kept by row number."""
        rows, numbers = bytearray(), []
        for number, row in enumerate(tape, 1):
            verb, put_in = corrections.get(number, ("keep", []))
            more = put_in + [row] * (verb in ["insert", "keep"])
            rows += bytes(more)
            numbers += [number] * len(more)
        return bytes(rows), numbers

    def proposal(self, tape, numbers, named, label, message_start, start, end):
        rows = tape[start:end]
        at = self.best_shift(rows, start == message_start)
        if at is None or numbers[start + at] in named:
            return ""
        text = f"-- Proposal: insert LTRS before row {numbers[start + at]}\n"
        text += f"   Rows {numbers[start]}-{numbers[end - 1]} "
        text += f"score {self.score(rows, len(rows))} as they are, "
        text += f"and {self.score(rows, at)} with the shift.\n"
        for earlier in reversed(range(max(start - 1, message_start), start + at)):
            row = tape[earlier]
            if row > 31 or bin(row ^ self.controls["LTRS"]).count("1") == 1:
                if numbers[earlier] not in named:
                    text += f"   Row {numbers[earlier]} ({row:05b}) may be that shift, misread.\n"
                break
            if not self.is_space_or_silent(row):
                break
        spliced = rows[:at] + bytes([self.controls["LTRS"]]) + rows[at:]
        return text + f"   {label}:  {self.reading(rows)}\n   proposed: {self.reading(spliced)}\n\n"

    def messages(self, tape):
        pattern = rb"[^\0](\0{0,%d}[^\0])*" % (self.leader_size - 1)
        return [found.span() for found in re.finditer(pattern, tape)]

    def report(self, name, tape, corrections={}):
        copy, numbers = self.splice(tape, corrections)
        decoded, corrected, parts = self.decode(tape), self.decode(copy), []
        for number, (start, end) in enumerate(self.messages(tape), 1):
            erased = list(tape[start:end]).count(self.controls.get("ERASE"))
            heading = f"== {name}, message {number}, rows {start + 1}-{end}"
            heading += f", {erased} punched out\n" if erased else "\n"
            literal = "".join(printed for printed, _ in decoded[start:end])
            parts.append(laid_out(heading + literal))

            places = range(bisect.bisect(numbers, start), bisect.bisect(numbers, end))
            current, label = "".join(corrected[at][0] for at in places), "literal"
            if current != literal:
                parts.append(laid_out("-- Corrected:\n" + current))
                label = "current"

            def is_in_passage(at):
                return corrected[at][1] and copy[at] not in self.shifts

            for is_passage, run in itertools.groupby(places, is_in_passage):
                run = list(run)
                if is_passage:
                    where = places.start, run[0], run[-1] + 1
                    parts.append(self.proposal(copy, numbers, corrections, label, *where))
        return "".join(parts) or f"== {name}, no messages\n\n"

    def listing(self, tape, first, last):
        lines = ["-- Rows:\n"]
        for number, (row, (_, in_figures)) in enumerate(zip(tape, self.decode(tape)), 1):
            if first <= number <= last:
                meaning = self.written.get(row, ["\ufffd"])[-1 if in_figures else 0]
                lines.append(f"{number} {row:05b} {meaning}\n")
        return "".join(lines) + "\n"
