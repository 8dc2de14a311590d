#!/usr/bin/env python3
"""Reads the largest grid's number of cells and worst skew on the smallest terminal."""
import re

from driver import SQUARE, run

run(SQUARE + "g.5 2\rc2500\rg1 2.5\rc4000\r")

# It's opened again so that the whole screen is drawn.
shown = re.sub(rb"\x1b\[\d+;\d+H", b" ", run("", rows=24, columns=80))  # It may step over a space.
assert b"10,000,000 cells" in shown and b"worst skew 0.00" in shown, shown
