#!/usr/bin/env python3
"""Exports the largest grid that's allowed, which has ten million cells."""
import os
import re
import shutil
import sys

from driver import run

if shutil.disk_usage(".").free < 2e9:
    with open(os.environ["SKIP_FILE"], "w") as file:
        file.write("the export needs 740 MB of disk")
    sys.exit(0)

# The C-grid has 2 * 2,000 * (16 + 24 + 2,460) cells, after one more in the wake proves too many.
run("tg3 0\rc2461\rg-1 0\rc2000\rx")
assert not os.path.exists("wing.su2")
run("g3 0\rc2460\rx")

with open("wing.su2", "rb") as file:
    assert file.read(64).startswith(b"NDIME= 2\nNELEM= 10000000\n")
    file.seek(0)
    lines = sum(piece.count(b"\n") for piece in iter(lambda: file.read(1 << 20), b""))

# A ring of cells has as many points as cells, plus half as many as its boundaries have sides.
boundary = 2 * 40 + 2 * 2500 + 2 * 2000
points = 10_000_000 + boundary // 2
assert lines == 4 + 10_000_000 + points + 2 * 5 + boundary, lines
os.remove("wing.su2")

# The same grid with a wall cell of a given size, and two sizes on the wake's center line. It's
# exported in meters.
os.remove("wing.json")
run("tR6e6\rg3 0\rz1e-4 5e-3\rc2460\rg-1 0\rz- y1\rBc2000\rvC0.1524\rx")
with open("wing.su2", "rb") as file:
    assert file.read(64).startswith(b"NDIME= 2\nNELEM= 10000000\n")

os.remove("wing.su2")

# The number of cells and the worst skew can be read on the smallest terminal. It's opened again
# so that the whole screen is drawn.
os.remove("wing.json")
run("g0 2\r g1 2\r g1 3\r g0 3\r g.5 2\rc2500\rg1 2.5\rc4000\r")
shown = re.sub(rb"\x1b\[\d+;\d+H", b" ", run("", rows=24, columns=80))  # It may step over a space.
assert b"10,000,000 cells" in shown and b"worst skew 0.00" in shown, shown
