#!/usr/bin/env python3
"""Follows the tour in README.md, and then carries on from the work that it saved."""
import pathlib

from driver import Program

romance = pathlib.Path(__file__).resolve().parent.parent / "examples" / "romance.csv"
original = romance.read_bytes()
explanation = "*k > ʃ before [a] in Italian; k elsewhere"

program = Program(str(romance))
program.press("", "goat")
program.press("A", "Realigned")
program.press("*1" + "]" * 6 + "*1" + "3", explanation)
program.quit()
assert romance.read_bytes() == original

program = Program("romance.work.tsv")
program.press("", "goat")
program.press("3", explanation)
program.quit()
