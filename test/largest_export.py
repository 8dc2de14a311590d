#!/usr/bin/env python3
"""Exports the largest grid that's allowed, which has ten million cells."""
import os
import shutil
import sys

from driver import check, run

FIRST_LINES = b"NDIME= 2\nNELEM= 10000000\n"

if shutil.disk_usage(".").free < 2e9:
    with open(os.environ["SKIP_FILE"], "w") as file:
        file.write("the export needs 740 MB of disk")
    sys.exit(0)


@check
def the_largest_c_grid_is_exported_whole_and_a_larger_one_is_not():
    # It has 2 * 2,000 * (16 + 24 + 2,460) cells, after one more in the wake proves too many.
    run("tg3 0\rc2461\rg-1 0\rc2000\rx")
    assert not os.path.exists("wing.su2")
    run("g3 0\rc2460\rx")

    with open("wing.su2", "rb") as file:
        assert file.read(64).startswith(FIRST_LINES)
        file.seek(0)
        lines = sum(piece.count(b"\n") for piece in iter(lambda: file.read(1 << 20), b""))

    # A ring of cells has as many points as cells, plus half as many as its boundaries have sides.
    boundary = 2 * 40 + 2 * 2500 + 2 * 2000
    points = 10_000_000 + boundary // 2
    assert lines == 4 + 10_000_000 + points + 2 * 5 + boundary, lines


@check
def it_is_exported_with_sizes_and_in_meters_too():
    # It has a wall cell of a given size, and two sizes on the wake's center line.
    run("tR6e6\rg3 0\rz1e-4 5e-3\rc2460\rg-1 0\rz- y1\rBc2000\rvC0.1524\rx")
    with open("wing.su2", "rb") as file:
        assert file.read(64).startswith(FIRST_LINES)
