#!/usr/bin/env python3
"""Follows the example in README.md, carries on from the work that it saved, and writes its sheet."""
import pathlib
import textwrap

from driver import Program

project = pathlib.Path(__file__).resolve().parent.parent
romance = project / "examples" / "romance.csv"
original = romance.read_bytes()
explanation = "*k > ʃ before [a] in Italian; k elsewhere"

program = Program(str(romance))
program.press("", "goat")
program.press("A", "Realigned")
program.press("*1" + "]" * 6 + "*1" + "3", explanation)
program.quit()
assert romance.read_bytes() == original

program = Program("romance.work.tsv")
program.press("", "goat")
program.press("3", explanation)
program.quit()


def sheet_after_tour(columns, lines):
    program = Program(str(romance), columns=columns, lines=lines)
    program.press("", "goat")
    program.press("A*1" + "]" * 6 + "*1" + "3w", "Wrote")
    program.quit()
    sheet = pathlib.Path("romance.txt")
    written = sheet.read_bytes()
    sheet.unlink()
    return written


sheet = sheet_after_tour(80, 24)
assert sheet == sheet_after_tour(40, 12)
beginning = sheet.decode().partition("~ head")[0]
assert textwrap.indent(beginning, "    ") in (project / "README.md").read_text(encoding="utf-8")
lines = [" ".join(line.split()) for line in sheet.decode().splitlines()]
assert f"✓ French: {explanation}" in lines
rows = lines[lines.index("Meaning Ancestor Italian Spanish Portuguese French") + 1:-1]
assert len(rows) == 24 and "~ dog *k??? kane ? kãu ʃjɛ̃" in rows
