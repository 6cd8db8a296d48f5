#!/usr/bin/env python3
"""Works on a list the size of a comparative dictionary, and checks that every word is kept, and
all that's set aside, in saved work and on the sheet."""
import random
import re
import sys

from driver import Program

row_count, language_count = map(int, sys.argv[1:]) if sys.argv[1:] else (2000, 10)
rng = random.Random(1)
consonants, vowels = "ptkbdgmnslrhwj", "aeiou"

# Each language loses one consonant, and changes three sounds before certain others.
languages = [
    (rng.choice(consonants), {(rng.choice(consonants), vowel): rng.choice("fʃθʔ") for vowel in "aei"})
    for _ in range(language_count)
]


def descend(word, lost, changes):
    pairs = zip(word, word[1:] + "#")
    return ["-" if sound == lost else changes.get((sound, after), sound) for sound, after in pairs]


rows, ancestors = [], {}
for _ in range(row_count):
    word = "".join(rng.choice(consonants) + rng.choice(vowels) for _ in range(rng.randint(2, 4)))
    descended = [descend(word, *language) for language in languages]
    ancestors.update(zip(zip(*descended), word))
    rows.append(["".join(cells).replace("-", "") if not rows or rng.random() > 0.15 else "?" for cells in descended])

with open("large.tsv", "w", encoding="utf-8") as file:
    print("meaning", *(f"L{number}" for number in range(language_count)), sep="\t", file=file)
    for number, words in enumerate(rows):
        print(f"word{number}", *words, sep="\t", file=file)
    print("# Ancestral sounds", file=file)
    for pattern, ancestor in ancestors.items():
        print(f"*{ancestor}", *pattern, sep="\t", file=file)


def read_saved():
    """Splits the saved work into lines of cells: those down to the header, the rows, and the rest."""
    with open("large.work.tsv", encoding="utf-8") as file:
        lines = [line.rstrip("\n").split("\t") for line in file]
    firsts = [cells[0] for cells in lines]
    start, end = firsts.index("meaning") + 1, firsts.index("# Ancestral sounds")
    return lines[:start], lines[start:end], lines[end:]


def work_on(path, steps):
    """Times each step, and returns each row's words as they were saved."""
    program = Program(path)
    for name, keys, expected in steps:
        print(f"{name}: {program.press(keys, expected):.2f} s")
    program.quit()
    _, saved_rows, _ = read_saved()
    return [cells[1:] for cells in saved_rows]


def unaligned(saved):
    return [[word.replace(" ", "").replace("-", "") for word in words] for words in saved]


steps = [
    ("open", "", "word0"),
    ("shift, unaligned", ">?", "Help"),
    ("sheet, unaligned", "?w", "Wrote"),
    ("patterns, unaligned", "2", "Kind"),
    ("align all", "1uA", "Realigned"),
    ("shift, aligned", ">?", "Help"),
    ("propose", "?l*x\r3", "Sounds"),
    ("rows", "4", "reconstructed"),
    ("move 20 times", "\x1b[B" * 20, "word20"),
]
assert unaligned(work_on("large.tsv", steps)) == rows


def set_aside(word):
    """Marks a drawn part of a word as saved work does."""
    sounds, draw = word.replace("-", "").split(), rng.random()
    if draw < 0.2 and len(sounds) > 3:
        return " ".join(["(", sounds[0], ")", *sounds[1:-2], "(", *sounds[-2:], ")"])
    return f"{word} [loan]" if draw > 0.9 and word != "?" else word


# The same work again, with much of it set aside in all but the first row.
top, saved_rows, proposals = read_saved()
for cells in saved_rows[1:]:
    cells[1:] = map(set_aside, cells[1:])
with open("large.work.tsv", "w", encoding="utf-8") as file:
    file.writelines("\t".join(cells) + "\n" for cells in top + saved_rows + proposals)

expected = unaligned(cells[1:] for cells in saved_rows)
expected[0][0] += "[unrelated]"
count = sum(word.count("(") + word.count("[") for words in expected for word in words)
steps = [
    ("open, with words set aside", "", "word0"),
    ("set aside", "o", "unrelated"),
    ("align all, with words set aside", "A", "Realigned"),
    ("end of a report", "3\t\x1b[F", "loan"),
    ("rows, with words set aside", "4", f"{count} set aside"),
    ("replace the sheet", "w", "Wrote"),
]
assert unaligned(work_on("large.work.tsv", steps)) == expected

with open("large.txt", encoding="utf-8") as file:
    heading, below = re.split(r"\n  Meaning .*\n", file.read())
exceptions = int(re.search(r"reconstructed, with (\d+) exception", heading)[1])
assert heading.count(" has ") == below.count(" has ") == exceptions
assert len(re.findall(r"’ (loan|unrelated|prefix|suffix)\n", below)) == count
assert len(below.splitlines()) == row_count + exceptions + count + 1  # and the checksum
