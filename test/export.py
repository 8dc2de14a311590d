#!/usr/bin/env python3
"""Makes grids with the built program, and checks each exported file as a solver would read it."""
import hashlib
import math
import os
import shutil
from fractions import Fraction

from driver import run


def read_grid():
    lines = iter(open("wing.su2").read().splitlines())

    def value(name):
        key, text = next(lines).split("= ")
        assert key == name, key
        return text

    def numbered(name):
        rows = [next(lines).split() for _ in range(int(value(name)))]
        assert [int(row[-1]) for row in rows] == list(range(len(rows)))
        return [row[:-1] for row in rows]

    assert value("NDIME") == "2"
    cells = [tuple(map(int, row[1:])) for row in numbered("NELEM") if row[0] == "9"]
    points = [(Fraction(x), Fraction(y)) for x, y in numbered("NPOIN")]
    markers = {}
    for _ in range(int(value("NMARK"))):
        name = value("MARKER_TAG")
        rows = [next(lines).split() for _ in range(int(value("MARKER_ELEMS")))]
        assert name not in markers and all(row[0] == "3" for row in rows)
        markers[name] = [(int(a), int(b)) for _, a, b in rows]

    assert next(lines, None) is None
    return points, cells, markers


def check(names, cell_count, air):
    """`air` is the area that the cells should cover."""
    points, cells, markers = read_grid()
    assert set(markers) == set(names.split()) and len(cells) == cell_count, (markers.keys(), len(cells))

    # Each point is there once, and is used.
    assert len(set(points)) == len(points)
    assert {number for cell in cells for number in cell} == set(range(len(points)))

    # No cell is inside out.
    area = 0
    for cell in cells:
        for at in range(4):
            (ax, ay), (bx, by), (cx, cy) = (points[cell[at - back]] for back in (2, 1, 0))
            turn = (bx - ax) * (cy - by) - (by - ay) * (cx - bx)
            assert turn > 0, cell
            area += float(turn) / 4

    assert math.isclose(area, air, abs_tol=0.002), (area, air)

    # A cell's side is either another cell's too, or on exactly one named boundary.
    sides = {(cell[at - 1], cell[at]) for cell in cells for at in range(4)}
    outer = sorted((a, b) for a, b in sides if (b, a) not in sides)
    assert len(sides) == 4 * len(cells)
    assert outer == sorted(link for links in markers.values() for link in links)

    # By Euler's formula there's one hole, which is the wing.
    assert len(points) - (len(sides) + len(outer)) // 2 + len(cells) == 0
    os.remove("wing.su2")
    return [tuple(map(float, points[a])) for a, _ in markers["wing"]]


def expect_scaled(in_chords, chord):
    points, cells, markers = read_grid()
    assert (cells, markers) == in_chords[1:]
    for point, plain in zip(points, in_chords[0], strict=True):
        for meters, chords in zip(point, plain):
            assert abs(meters - chords * Fraction(chord)) <= Fraction(1, 2 * 10**9), (point, plain)


def thickness(x, last=0.1036):
    return 0.6 * (0.2969 * math.sqrt(x) - 0.126 * x - 0.3516 * x**2 + 0.2843 * x**3 - last * x**4)


WING_AREA = 0.0817
C_GRID_NAMES = "wing inlet top bottom outlet"
# The inlet is 32 sides of a polygon whose radius is 2.
C_GRID_AIR = 64 * math.sin(math.pi / 32) + 3.75 * 4 - WING_AREA

# The C-grid, whose points on the wing have to be on the outline of NACA 0012.
run("tx")

# It has no sizes, so it's exported byte for byte as it was before there were any.
digest = hashlib.sha256(open("wing.su2", "rb").read()).hexdigest()
assert digest == "a5d37393e52859a00f48e6bd38ff452514d2d6aaf2da45a7b1685843cbd29034"
for x, y in check(C_GRID_NAMES, 3072, C_GRID_AIR):
    assert abs(abs(y) - thickness(max(x, 0))) < 1e-5, (x, y)

# In meters, each point is the nearest there is to its exact product with the chord.
run("x")
in_chords = read_grid()
for chord in ["0.001", "0.0012345678901234567", "0.1524", "99.9"]:
    run(f"C{chord}\rx")
    expect_scaled(in_chords, chord)

# The chord was saved, and taking it away gives back the very same file.
run("C\rx")
assert hashlib.sha256(open("wing.su2", "rb").read()).hexdigest() == digest

# The same design, opened again, with more cells in the wake and the nose raised.
run("g3 0\rc40\ra6\rx")
check(C_GRID_NAMES, 3840, C_GRID_AIR)
os.remove("wing.json")

# The README's viscous grid, turned. Seven edges leave the wing or the wake's center line, and each
# has a cell there as long as a y+ of 1.
run("tR6e6\rg-1 0\rc80\rz- y1\rBR1e6\ra10\rc60\rx")
points, cells, _ = read_grid()
corners = set(range(12))  # They're numbered first.
sides = {frozenset((cell[at - 1], cell[at])) for cell in cells for at in range(4)}
lengths = [math.dist(*(points[number] for number in side)) for side in sides if side & corners]
wall_cell = 1 / (1e6 * math.sqrt(0.013 / 1e6 ** (1 / 7)))
assert sum(abs(length - wall_cell) < 2e-9 for length in lengths) == 7, sorted(lengths)
check(C_GRID_NAMES, 7680, C_GRID_AIR)
os.remove("wing.json")

# A blunt trailing edge, from a file.
with open("blunt.dat", "w") as file:
    for step in range(201):
        x = (1 + math.cos(math.pi * step / 100)) / 2
        print(x, thickness(x, 0.1015) * (1 if step < 100 else -1), file=file)

run("tx", "--outline", "blunt.dat")
check(C_GRID_NAMES, 3072 + 4 * 24, C_GRID_AIR)
os.remove("wing.json")

# A design that was made from this file before noses were centered is exported as it was then.
with open("flat.dat", "w") as file:
    file.write("1 0\n0.3 0.06\n0.0001 0.002\n0.0001 -0.002\n0.3 -0.06\n1 0\n")

shutil.copyfile(os.path.join(os.path.dirname(__file__), "uncentered.json"), "wing.json")
for options in [["--outline", "flat.dat"], []]:
    run("x", *options)
    digest = hashlib.sha256(open("wing.su2", "rb").read()).hexdigest()
    assert digest == "d9793592a49e3f92a9dbcf0c4a4a2253e4b4a0c9332869db0d1019c92ae33d92"
    os.remove("wing.su2")

os.remove("wing.json")


def block(*corners):
    return "".join(f"g{x} {y}\r " for x, y in corners)


# A tunnel that's drawn by hand. The two blocks on the wing are snapped to it afterward.
nose, tail = (-0.1, 0), (1.1, 0)
keys = ""
for wall in (1, -1):
    keys += block((-2, 0), nose, (-0.5, wall), (-2, wall))
    keys += block(nose, tail, (1, wall), (-0.5, wall))
    keys += block(tail, (3, 0), (3, wall), (1, wall))

run(keys + "g0.5 0\rc30\rsx")
assert not os.path.exists("wing.su2"), "its boundaries have no names yet"
run("pntunnel\r" * 10 + "x")
check("wing tunnel", 2 * 8 * (8 + 30 + 8), 10 - WING_AREA)
os.remove("wing.json")

# A block that wraps the nose and is strongly bunched. How its lines are drawn doesn't affect this.
keys = block((0.5, -0.06), (0.5, 0.06), (0.4, 1), (0.4, -1)) + "g.6 0\rsg.4 0\r" + ")" * 12
run(keys + "pnf\r" * 3 + "g.45 .5\rc40\rg0 0\rc60\rr1000\rBx")
digest = hashlib.sha256(open("wing.su2", "rb").read()).hexdigest()
assert digest == "37446dcf2469909f8bb9d39ddf8ed5884c9a7a87e672612e23dd6729e32bc412"
os.remove("wing.json")

# A block that's as far from the wing as it can be, and bulges further, has 18 figures in meters.
run(block((-1e6, 1e6), (-1e6, 9e5), (1e6, 9e5), (1e6, 1e6)) + "g0 1e6\r" + ")" * 6 + "pnfar\r" * 4 + "x")
in_chords = read_grid()
for chord in ["100", "99.99999999999999"]:
    run(f"C{chord}\rx")
    expect_scaled(in_chords, chord)
