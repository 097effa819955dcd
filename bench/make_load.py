"""Makes a museum's collection to time the program on: python3 bench/make_load.py FOLDER [REELS]

It writes FOLDER/words.txt, with 100,000 words, and reels of about 120,000 rows in FOLDER/reels.
The commonest words are English, and the rest are made up, with English's letter frequencies."""
import itertools
import random
import sys
from pathlib import Path

FIGS, LTRS = 27, 31
LETTERS = "_E\nA SIU\rDRJNFCKTZLWHYPQOBG_MXV_"
FIGURES = "_3\n- '87\r_4_,%:(5+)2£6019?@_./=_"

COMMON = """THE OF AND TO A IN THAT IS WAS HE FOR IT WITH AS HIS ON BE AT BY I THIS HAD NOT ARE BUT
FROM OR HAVE AN THEY WHICH ONE YOU WERE HER ALL SHE THERE WOULD THEIR WE HIM BEEN HAS WHEN WHO WILL
MORE NO IF OUT SO SAID WHAT UP ITS ABOUT INTO THAN THEM CAN ONLY OTHER NEW SOME COULD TIME THESE TWO
MAY THEN DO FIRST ANY MY NOW SUCH LIKE OUR OVER MAN ME EVEN MOST MADE AFTER ALSO DID MANY BEFORE
MUST THROUGH BACK YEARS WHERE MUCH YOUR WAY WELL DOWN SHOULD BECAUSE EACH JUST THOSE PEOPLE""".split()
LETTER_POOL = "E" * 12 + "T" * 9 + "AO" * 8 + "IN" * 7 + "SHR" * 6 + "DL" * 4 + "CU" * 3
LETTER_POOL += "MWFGYP" * 2 + "BVKJXQZ"

generator = random.Random(1)


def made_up_word(longest):
    return "".join(generator.choices(LETTER_POOL, k=generator.randint(3, longest)))


def word_list():
    words = dict.fromkeys(COMMON)
    while len(words) < 100_000:
        words[made_up_word(8 if len(words) < 2000 else 14)] = None
    return list(words)


def number():
    below = generator.randrange
    return generator.choice([
        f"{below(100)}", f"{below(10_000)}", f"{below(24):02}:{below(60):02}",
        f"£{below(100)}.{below(100):02}",
    ])


def message(words, weights):
    text, column = [], 0
    for word in generator.choices(words, cum_weights=weights, k=generator.randint(15, 300)):
        kind, mark = generator.random(), generator.random()
        word = number() if kind < 0.1 else made_up_word(9) if kind < 0.12 else word
        word += "." if mark < 0.06 else "," if mark < 0.11 else "?" if mark < 0.115 else ""
        column += len(word) + 1
        text.append(word + (" " if column < 62 else "\r\n"))
        column *= column < 62
    return "".join(text).rstrip() + "\r\n"


def punch(text):
    rows, column = bytearray([LTRS]), LETTERS
    for char in text:
        if char not in column:
            column = FIGURES if column is LETTERS else LETTERS
            fate = generator.random()
            if column is FIGURES or fate >= 0.02:
                rows.append(FIGS if column is FIGURES else LTRS)
            elif fate < 0.01:
                rows.append(LTRS ^ 1 << generator.randrange(5))
        rows.append(column.index(char))
    return rows


def main(folder, reel_count="2000"):
    reels = Path(folder, "reels")
    reels.mkdir(parents=True, exist_ok=True)
    words = word_list()
    Path(folder, "words.txt").write_text("\n".join(sorted(words)).lower() + "\n")
    weights = list(itertools.accumulate(1 / rank for rank in range(1, len(words) + 1)))
    for reel in range(int(reel_count)):
        rows = bytearray(generator.randint(20, 200))
        while len(rows) < 119_500:
            rows += punch(message(words, weights)) + bytes(generator.randint(20, 200))
        (reels / f"{reel:04}.tape").write_bytes(rows)


main(*sys.argv[1:])
