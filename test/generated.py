#!/usr/bin/env python3
"""Compares the whole report of the built program, $PROGRAM, with reference.py's, in generated codes
and on generated tapes. To try more than the gate does, give it other --seeds."""
import argparse
import os
import random
import re
import subprocess
import sys
from pathlib import Path

sys.dont_write_bytecode = True
from reference import Reference

ITA2 = (Path(__file__).resolve().parent.parent / "samples" / "ita2.txt").read_text()
ODD_MEANINGS = [*"EtЖßø07.,-($£€<", "SPACE", "LF", "CR", "<BELL>", "<A_VERY_LONG_NAME_INDEED>"]
ODD_MEANINGS += ["<SPACE>", "<LF>", "<CR>", "<cr>", *"٧²½"]
DIGITS = ["0123456789", "٠١٢٣٤٥٦٧٨٩", "०१२३४५६७८९", "𝟘𝟙𝟚𝟛𝟜𝟝𝟞𝟟𝟠𝟡"]


def any_table(generator):
    """ITA2, with its meanings moved to other rows, and some of them changed."""
    meanings = [line[6:] for line in ITA2.splitlines() if line[0] != "#"]
    script = str.maketrans(DIGITS[0], generator.choice(DIGITS[:1] * 4 + DIGITS))
    meanings = [meaning.translate(script) for meaning in meanings]
    oddness = generator.choice([0, 0, 0.1, 0.4])
    for row, meaning in enumerate(meanings):
        if " " in meaning and generator.random() < oddness:
            meanings[row] = " ".join(generator.choices(ODD_MEANINGS, k=generator.choice([1, 2, 2])))
        if meaning in ["SPACE", "LF", "CR"] and generator.random() < 0.3:
            meanings[row] = generator.choice(["<{0}>", "{0} <{0}>", "<{0}> {0}"]).format(meaning)
    if generator.random() < 0.3:
        meanings[17] = "ERASE"
    if generator.random() < 0.3:
        shift = generator.choice([27, 31])
        meanings[0], meanings[shift] = meanings[shift], "Ø SPACE"
    punched = generator.sample(meanings[1:], 31)
    return "".join(f"{row:05b} {meaning}\n" for row, meaning in enumerate(meanings[:1] + punched))


def any_words(generator, code):
    """Words as rows. Some end in others, and some are as long as a block."""
    letters = [row for row in range(32) if code.letters[row].isalpha()]
    sizes = [*range(1, 8)] * 6 + [*range(8, 24), 61, 62, 63, 64]
    words = [bytes(generator.choices(letters, k=size)) for size in sizes]
    return words + [word[generator.randrange(len(word)):] for word in generator.sample(words, 20)]


def any_tape(generator, code, words):
    """Words and numbers, with many lost shifts and some damaged rows."""
    def rows_for(chars):
        return [row for row in range(32) if code.to_score([row], code.figures) in chars] or [0]

    kinds = ["".join(DIGITS), ".,:/-(£+?", " \n\r"]
    digits, marks, spaces = (rows_for([*chars]) for chars in kinds)
    to_letters, to_figures = code.controls["LTRS"], code.controls["FIGS"]
    pieces = [
        (50, lambda: generator.choice(words)),
        (15, lambda: generator.choices(digits * 3 + marks, k=generator.randint(1, 6))),
        (4, lambda: generator.choices(marks, k=generator.randint(1, 3))),
        (5, lambda: [to_figures]),
        (2, lambda: [to_figures] + generator.choices(marks) * generator.choice([3, 3, 4, 62, 63])),
        (generator.choice([1, 5]), lambda: [to_letters]),
        (1, lambda: [to_letters ^ 1 << generator.randrange(5)]),
        (generator.choice([0, 2]), lambda: [generator.randrange(generator.choice([32, 256]))]),
        (generator.choice([0, 2]), lambda: bytes(generator.choice([1, 2, 9, 10, 63, 64, 130]))),
    ]
    weights, makers = zip(*pieces)
    tape = bytearray(generator.choice([0, 1, 70]))
    for make in generator.choices(makers, weights, k=generator.choice([1, 10, 100, 600])):
        tape += bytes(make())
        tape += bytes(generator.choices(spaces, k=generator.choice([0, 1, 1, 1, 2])))
    return bytes(tape)


def any_corrections(generator, code, tape, report):
    """Many are at the ends of messages, or at the rows that the tape's report names."""
    spans = code.messages(tape)
    inside = [row for start, end in spans for row in range(start + 1, end + 1)]
    ends = [row for start, end in spans for row in (start + 1, end)]
    reported = [int(row) for row in re.findall(r"(?:before row|   Row) (\d+)", report)]
    new_rows = [code.controls["LTRS"], code.controls["FIGS"], 0] * 10 + [*range(32)]
    corrections = {}
    for rows in filter(None, [inside, ends, reported]):
        for row in generator.choices(rows, k=generator.choice([0, 1, 8])):
            verb = generator.choice(["insert", "replace", "delete", "keep"])
            put_in = generator.choices(new_rows, k=generator.choice([1, 1, 3]))
            put_in += [0] * generator.choice([0, 0, 0, 70])
            corrections[row] = verb, put_in if verb in ["insert", "replace"] else []
    return corrections


def corrections_text(generator, code, by_tape):
    forms = {"insert": "insert {1} before row {0}", "replace": "replace row {0} with {1}"}
    shifts = {code.controls[name]: name for name in ["LTRS", "FIGS"]}
    lines = []
    for name, corrections in by_tape.items():
        for row, (verb, put_in) in corrections.items():
            rows = " ".join(shifts.get(new, f"{new:05b}") for new in put_in)
            lines.append(f"tape {name}\n" + forms.get(verb, verb + " row {0}").format(row, rows))
    return "\n".join(generator.sample(lines, len(lines)))


def expect_output(seed, options, tapes, expected):
    run = subprocess.run([os.environ["PROGRAM"], *options, *tapes], capture_output=True, timeout=50)
    is_damaged = any(row > 31 for tape in tapes.values() for row in tape)
    assert run.returncode == int(is_damaged), (seed, run.returncode, run.stderr)
    for line, expected_line in zip(run.stdout.decode().split("\n"), expected.split("\n")):
        assert line == expected_line, (seed, line, expected_line)
    assert run.stdout.decode() == expected, seed


def compare(seed, has_any_min_score):
    """Returns the tapes' reports, without corrections and then with them."""
    generator = random.Random(seed)
    table, leader_size = any_table(generator), generator.choice([1, 2, 10, 10, 64])
    code = Reference(table, "", leader_size)
    words = any_words(generator, code)
    listed = [word for word in words if generator.random() < 0.8]
    spelled = ["".join(code.letters[row] for row in word).lower() for word in listed]
    word_list, list_count = "\n".join(spelled), 1 + seed % 3
    lists = {f"w{at}": "\n".join(spelled[at::list_count]).encode() for at in range(list_count)}
    tapes = {f"t{number}": any_tape(generator, code, words) for number in range(4)}
    for name, contents in {"table": table.encode(), **lists, **tapes}.items():
        Path(name).write_bytes(contents)

    options = ["--code", "table", "--leader", str(leader_size)]
    options += [part for name in lists for part in ("--words", name)]
    min_score = 2
    if has_any_min_score:
        min_score = generator.choice([-99, -3, -2, -1, 0, 1, 3, 4, generator.randint(-99, 99)])
        options += ["--min-score", str(min_score)]
    reference = Reference(table, word_list, leader_size, min_score)
    reports = {name: reference.report(name, tape) for name, tape in tapes.items()}
    expect_output(seed, options, tapes, "".join(reports.values()))

    by_tape = {name: any_corrections(generator, code, tapes[name], reports[name]) for name in tapes}
    Path("ours").write_text(corrections_text(generator, code, by_tape))
    low, high = sorted(generator.choices(range(1, 500), k=2))
    corrected = "".join(
        reference.report(name, tape, by_tape[name]) + reference.listing(tape, low, high)
        for name, tape in tapes.items()
    )
    options += ["--corrections", "ours", "--rows", f"{low}-{high}"]
    expect_output(seed, options, tapes, corrected)
    return "".join(reports.values()), corrected


parser = argparse.ArgumentParser(description=__doc__)
parser.add_argument("--seeds", nargs=2, type=int, default=[1, 200], metavar=("FIRST", "LAST"))
parser.add_argument("--any-min-score", action="store_true", help="give each code its own limit")
arguments = parser.parse_args()
first, last = arguments.seeds
compared = [compare(seed, arguments.any_min_score) for seed in range(first, last + 1)]
literal, corrected = map("".join, zip(*compared))
proposals, current = literal.count("-- Proposal"), corrected.count("   current:  ")
print(f"{proposals} proposals matched, and {current} more in corrected readings")
assert min(proposals, current) >= 10 * (last - first), "the tapes no longer try the search"
