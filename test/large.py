#!/usr/bin/env python3
"""Runs the built program, $PROGRAM, on large tapes, to see that it's still exact and finishes in
time. Like generated.py, it runs the real vector instructions, which the tests in src/ don't."""
import os
import random
import re
import subprocess
import sys
from pathlib import Path

sys.dont_write_bytecode = True
from reference import Reference

SAMPLES = Path(__file__).resolve().parent.parent / "samples"
FIGS, LTRS = 27, 31

# ITA2 is written out again here, so that this decoder shares nothing with the program.
LETTERS = "|E|\n|A| |S|I|U||D|R|J|N|F|C|K|T|Z|L|W|H|Y|P|Q|O|B|G||M|X|V|".split("|")
FIGURES = "|3|\n|-| |'|8|7||<WRU>|4|<BELL>|,|%|:|(|5|+|)|2|£|6|0|1|9|?|@||.|/|=|".split("|")


def plain_decode(rows):
    column, text = LETTERS, []
    for row in rows:
        column = {LTRS: LETTERS, FIGS: FIGURES}.get(row, column)
        text.append(column[row] if row < 32 else "\ufffd")
    return "".join(text)


def punch(word):
    return bytes(LETTERS.index(letter) for letter in word)


def report(rows, *options, exit_code=0):
    Path("t").write_bytes(rows)
    command = [os.environ["PROGRAM"], "--code", SAMPLES / "ita2.txt", *options, "t"]
    run = subprocess.run(command, capture_output=True, timeout=50)
    assert run.returncode == exit_code, (run.returncode, run.stderr)
    return run.stdout.decode()


def proposed_rows(rows, *options):
    text = report(rows, "--words", SAMPLES / "words.txt", *options)
    return [int(row) for row in re.findall(r"-- Proposal: insert LTRS before row (\d+)", text)]


def test_random_rows_match_the_plain_decoder():
    generator = random.Random(1)
    for shift_weight in [0.01, 1, 20]:
        weights = [shift_weight if byte in (FIGS, LTRS) else 1 for byte in range(32)]
        weights += [0.001] * 224  # A few bytes have more than five holes.
        rows = punch("E") + bytes(generator.choices(range(256), weights, k=1_000_000)) + punch("E")
        expected = f"== t, message 1, rows 1-{len(rows)}\n{plain_decode(rows)}\n\n"
        assert report(rows, exit_code=1) == expected


def test_every_row_is_exact_in_a_box_of_reels():
    # This is about a hundred reels of 1,000 feet, and two messages in three have lost a shift.
    demo = (SAMPLES / "demo.tape").read_bytes()
    copies = 12_000_000 // len(demo)
    expected = [copy * len(demo) + row for copy in range(copies) for row in (100, 178)]
    assert proposed_rows(demo * copies) == expected


def test_a_report_that_is_printed_in_parts_is_whole():
    # This is too long to be read ahead, and its row numbers reach seven digits.
    rows = (SAMPLES / "demo.tape").read_bytes() * 5500
    table, words = ((SAMPLES / name).read_text() for name in ["ita2.txt", "words.txt"])
    expected = Reference(table, words, 10).report("t", rows)
    assert report(rows, "--words", SAMPLES / "words.txt") == expected


def test_every_proposal_in_a_box_of_reels_can_be_accepted():
    demo = (SAMPLES / "demo.tape").read_bytes()
    rows = demo * (12_000_000 // len(demo))
    proposed = proposed_rows(rows)
    lines = [f"insert LTRS before row {row}\n" for row in reversed(proposed)]
    Path("ours").write_text("tape t\n" + "".join(lines))
    text = report(rows, "--words", SAMPLES / "words.txt", "--corrections", "ours")
    assert "-- Proposal" not in text and text.count("-- Corrected:") == len(proposed)
    assert text.count("-- Corrected:\nPAID £12/6 =FOR LAMP OIL\n") == len(proposed) // 2


def test_one_shift_corrects_many_messages_and_all_rows_are_listed_in_time():
    # Looking back for the last shift from each message, or from each row, would take hours.
    count = 1_000_000
    Path("ours").write_text("tape t\ninsert FIGS before row 1\n")
    options = ["--leader", "1", "--corrections", "ours", "--rows", f"1-{10**30}"]
    messages, listed = report(bytes([1, 0]) * count, *options).split("-- Rows:\n")
    assert messages.count("\nE\n\n-- Corrected:\n3\n\n") == count
    pairs = (f"{row} 00001 E\n{row + 1} 00000 BLANK\n" for row in range(1, 2 * count, 2))
    assert listed == "".join(pairs) + "\n"


def test_one_enormous_passage_is_searched_in_time():
    # A search that scored the passage again for each row would take days over these.
    size = 4_000_000
    for filler in [punch("Q"), punch("QQ "), bytes([0] * 9) + punch("Q")]:
        figures = bytes([FIGS]) + filler * (size // len(filler))
        assert proposed_rows(figures + punch("STATION")) == [len(figures) + 1]
    assert proposed_rows(bytes([FIGS]) + punch("THE ") * size) == [2]


def test_a_ruled_line_of_any_length_is_left_alone():
    # In letters it's a run of As. The quick search takes a line of up to 62 rows.
    for size in [3, 62, 63, 64, 4_000_000]:
        ruled = bytes([FIGS]) + punch("A") * size + punch(" ")
        Path("list").write_text("a aaa " + "a" * min(size, 64))
        assert proposed_rows(ruled, "--words", "list", "--min-score", "-99") == []
        assert proposed_rows(ruled + punch("STATION"), "--words", "list") == [len(ruled) + 1]


def test_the_lowest_limit_is_exact_in_an_enormous_passage():
    # After a million numbers, OIL scores 3, and each name that isn't listed loses 2.
    figures = bytes([FIGS]) + punch("QQ ") * 1_000_000
    for silent in [b"", bytes(1)]:  # A blank row sends the passage to the search by rows.
        for names, expected in [(51, [len(figures) + 1]), (52, [])]:
            rows = figures + punch("OIL") + silent + punch(" SHAP") * names
            assert proposed_rows(rows, "--min-score", "-99") == expected


def test_tapes_that_are_read_on_several_cores_are_reported_in_order():
    demo = (SAMPLES / "demo.tape").read_bytes()
    for size in [0, 1, 600, 7000]:  # The last is too long to be read ahead.
        Path(f"good{size}").write_bytes(demo * size)
        Path(f"damaged{size}").write_bytes(demo * size + bytes([200]))
    names = [path.name for path in Path().glob("[gd]*")] + ["missing"]
    command = [os.environ["PROGRAM"], "-c", SAMPLES / "ita2.txt", "-w", SAMPLES / "words.txt"]
    # Those with no rows are complained of, and the two with 600 copies have no corrections.
    corrected = [name for name in names if not name.endswith("600")]
    Path("ours").write_text("".join(f"tape {name}\ndelete row 30\n" for name in corrected))

    def run(arguments):
        both = {"stdout": subprocess.PIPE, "stderr": subprocess.STDOUT}
        return subprocess.run(command + arguments, timeout=50, **both)

    def run_alone(options, name):
        printed = run(options + [name]).stdout
        unused = b"papertape: ours: names none of this run's tapes, so no corrections are used\n"
        assert printed.startswith(unused) == ("ours" in options and name not in corrected)
        return printed.removeprefix(unused)

    for options in [[], ["--corrections", "ours", "--rows", "20-40"]]:
        alone = {name: run_alone(options, name) for name in names}
        tapes = random.Random(1).choices(sorted(names), k=100)
        together = run(options + tapes)
        assert together.returncode == 2
        assert together.stdout == b"".join(alone[name] for name in tapes)


test_random_rows_match_the_plain_decoder()
test_every_row_is_exact_in_a_box_of_reels()
test_a_report_that_is_printed_in_parts_is_whole()
test_every_proposal_in_a_box_of_reels_can_be_accepted()
test_one_shift_corrects_many_messages_and_all_rows_are_listed_in_time()
test_one_enormous_passage_is_searched_in_time()
test_a_ruled_line_of_any_length_is_left_alone()
test_the_lowest_limit_is_exact_in_an_enormous_passage()
test_tapes_that_are_read_on_several_cores_are_reported_in_order()
