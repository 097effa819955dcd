"""The whole report, as README.md and NOTES.md describe it. It goes a row at a time, tries a shift
at every row, and shares nothing with the program, not even the reading of the table."""
import itertools
import re

NAMED = {"SPACE": " ", "LF": "\n", "CR": "\r"}  # A CR divides words, and is dropped when printed.
CONTROLS = ["BLANK", "LTRS", "FIGS", "ERASE"]
PLAUSIBLE = re.compile(r"([(£$+-]?[(£$+.-]?[0-9]+([.,:/-][0-9]+)*)?[^0-9]{0,2}")


def words_in(text):
    runs = itertools.groupby(text, str.isalpha)
    return [tuple(letter.upper() for letter in run) for is_word, run in runs if is_word]


def garbled_count(text):
    return sum(not PLAUSIBLE.fullmatch(group) for group in text.split())


class Reference:
    def __init__(self, table, word_list, leader_size):
        self.letters, self.figures, self.controls = ["\ufffd"] * 256, ["\ufffd"] * 256, {}
        for holes, *meanings in (line.split() for line in table.splitlines() if line[0] != "#"):
            row = int(holes, 2)
            if meanings[0] in CONTROLS:
                self.controls[meanings[0]], meanings = row, [""]
            self.letters[row] = NAMED.get(meanings[0], meanings[0])
            self.figures[row] = NAMED.get(meanings[-1], meanings[-1])
        self.shifts = {self.controls["LTRS"]: self.letters, self.controls["FIGS"]: self.figures}
        self.words, self.leader_size = set(words_in(word_list)), leader_size

    def decode(self, rows):
        """Returns what each row prints, and whether it leaves the machine in figures."""
        column, decoded = self.letters, []
        for row in rows:
            column = self.shifts.get(row, column)
            decoded.append((column[row].replace("\r", ""), column is self.figures))
        return decoded

    def to_score(self, rows, column):
        """The rows' text, with one mark for each named glyph."""
        return "".join(column[row] if len(column[row]) < 2 else "*" for row in rows)

    def letters_score(self, rows):
        words = words_in(self.to_score(rows, self.letters))
        return sum(len(word) if word in self.words else -2 for word in words)

    def score(self, rows, shift_at):
        in_figures = -2 * garbled_count(self.to_score(rows[:shift_at], self.figures))
        return in_figures + self.letters_score(rows[shift_at:])

    def is_allowed(self, rows, at, opens_message):
        if rows[at] > 31 or not self.figures[rows[at]].strip():
            return False
        before, after = (self.to_score(part, self.figures) for part in (rows[:at], rows[at:]))
        kept = re.split(r"\s", before)[-1]
        group = kept + after.split()[0]
        is_punctuation = not garbled_count(group) and not re.search("[0-9]", group)
        if is_punctuation and not before.strip() and not opens_message:
            return False
        if kept and (garbled_count(kept) or not garbled_count(group)):
            return False
        return garbled_count(kept + after) > 0

    def best_shift(self, rows, opens_message):
        allowed = [at for at in range(len(rows)) if self.is_allowed(rows, at, opens_message)]
        best = max(allowed, key=lambda at: self.score(rows, at), default=None)
        if best is None or self.letters_score(rows[best:]) < 2:
            return None
        return best if self.score(rows, best) > self.score(rows, len(rows)) else None

    def reading(self, rows):
        """What the rows print on a machine that starts in figures."""
        decoded = self.decode(bytes([self.controls["FIGS"]]) + rows)
        return "".join(text for text, _ in decoded).strip().replace("\n", "\n" + " " * 13)

    def proposal(self, tape, message_start, start, end):
        rows = tape[start:end]
        at = self.best_shift(rows, start == message_start)
        if at is None:
            return ""
        text = f"-- Proposal: insert LTRS before row {start + at + 1}\n"
        text += f"   Rows {start + 1}-{end} score {self.score(rows, len(rows))} as they are, "
        text += f"and {self.score(rows, at)} with the shift.\n"
        for earlier in reversed(range(max(start - 1, message_start), start + at)):
            row = tape[earlier]
            if row > 31 or bin(row ^ self.controls["LTRS"]).count("1") == 1:
                text += f"   Row {earlier + 1} ({row:05b}) may be that shift, misread.\n"
                break
            if self.figures[row].strip():
                break
        spliced = rows[:at] + bytes([self.controls["LTRS"]]) + rows[at:]
        return text + f"   literal:  {self.reading(rows)}\n   proposed: {self.reading(spliced)}\n\n"

    def report(self, name, tape):
        decoded, parts = self.decode(tape), []
        messages = re.finditer(rb"[^\0](\0{0,%d}[^\0])*" % (self.leader_size - 1), tape)
        for number, (start, end) in enumerate((found.span() for found in messages), 1):
            erased = list(tape[start:end]).count(self.controls.get("ERASE"))
            text = f"== {name}, message {number}, rows {start + 1}-{end}"
            text += f", {erased} punched out\n" if erased else "\n"
            text += "".join(printed for printed, _ in decoded[start:end])
            parts.append(text + ("\n" if text.endswith("\n") else "\n\n"))

            def is_in_passage(at):
                return decoded[at][1] and tape[at] not in self.shifts

            for is_passage, run in itertools.groupby(range(start, end), is_in_passage):
                run = list(run)
                if is_passage:
                    parts.append(self.proposal(tape, start, run[0], run[-1] + 1))
        return "".join(parts) or f"== {name}, no messages\n\n"
