"""Reads an exported file as a solver would, in exact arithmetic. It shares no code with the program."""
import math
from fractions import Fraction


def read_grid(exported):
    """Returns the points, the cells and the named boundaries."""
    lines = iter(exported.decode().splitlines())

    def value(name):
        key, text = next(lines).split("= ")
        assert key == name, key
        return text

    def numbered(name):
        rows = [next(lines).split() for _ in range(int(value(name)))]
        assert [int(row[-1]) for row in rows] == list(range(len(rows)))
        return [row[:-1] for row in rows]

    assert value("NDIME") == "2"
    cells = [tuple(map(int, row[1:])) for row in numbered("NELEM") if row[0] == "9"]
    points = [(Fraction(x), Fraction(y)) for x, y in numbered("NPOIN")]
    markers = {}
    for _ in range(int(value("NMARK"))):
        name = value("MARKER_TAG")
        rows = [next(lines).split() for _ in range(int(value("MARKER_ELEMS")))]
        assert name not in markers and all(row[0] == "3" for row in rows)
        markers[name] = [(int(a), int(b)) for _, a, b in rows]

    assert next(lines, None) is None
    return points, cells, markers


def expect_sound(grid, names, cell_count, air):
    """`air` is the area that the cells should cover."""
    points, cells, markers = grid
    assert set(markers) == set(names.split()) and len(cells) == cell_count, (markers.keys(), len(cells))

    # Each point is there once, and is used.
    assert len(set(points)) == len(points)
    assert {number for cell in cells for number in cell} == set(range(len(points)))

    # No cell is inside out.
    area = 0
    for cell in cells:
        for at in range(4):
            (ax, ay), (bx, by), (cx, cy) = (points[cell[at - back]] for back in (2, 1, 0))
            turn = (bx - ax) * (cy - by) - (by - ay) * (cx - bx)
            assert turn > 0, cell
            area += float(turn) / 4

    assert math.isclose(area, air, abs_tol=0.002), (area, air)

    # A cell's side is either another cell's too, or on exactly one named boundary.
    sides = {(cell[at - 1], cell[at]) for cell in cells for at in range(4)}
    outer = sorted((a, b) for a, b in sides if (b, a) not in sides)
    assert len(sides) == 4 * len(cells)
    assert outer == sorted(link for links in markers.values() for link in links)

    # By Euler's formula there's one hole, which is the wing.
    assert len(points) - (len(sides) + len(outer)) // 2 + len(cells) == 0
