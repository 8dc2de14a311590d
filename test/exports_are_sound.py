#!/usr/bin/env python3
"""Makes grids with the built program, and checks that a solver could use each exported file."""
import math
import os

from driver import check, export, run, typed_block
from solver import expect_sound, read_grid

WING_AREA = 0.0817
C_GRID_NAMES = "wing inlet top bottom outlet"
# The inlet is 32 sides of a polygon whose radius is 2.
C_GRID_AIR = 64 * math.sin(math.pi / 32) + 3.75 * 4 - WING_AREA


def thickness(x, last=0.1036):
    """The height of NACA 0012's upper surface. With a `last` of 0.1015, its trailing edge is blunt."""
    return 0.6 * (0.2969 * math.sqrt(x) - 0.126 * x - 0.3516 * x**2 + 0.2843 * x**3 - last * x**4)


@check
def the_c_grid_has_its_wall_on_the_outline():
    points, _, markers = grid = read_grid(export("t"))
    expect_sound(grid, C_GRID_NAMES, 3072, C_GRID_AIR)
    for number, _ in markers["wing"]:
        x, y = map(float, points[number])
        assert abs(abs(y) - thickness(max(x, 0))) < 1e-5, (x, y)


@check
def a_design_that_is_opened_again_can_be_refined_and_turned():
    run("t")
    expect_sound(read_grid(export("g3 0\rc40\ra6\r")), C_GRID_NAMES, 3840, C_GRID_AIR)


@check
def the_viscous_grid_keeps_its_y_plus_when_it_is_turned():
    points, cells, _ = grid = read_grid(export("tR6e6\rg-1 0\rc80\rz- y1\rBR1e6\ra10\rc60\r"))
    expect_sound(grid, C_GRID_NAMES, 7680, C_GRID_AIR)

    # Seven edges leave the wing or the wake's center line, and each has a cell there of y+ 1.
    corners = set(range(12))  # They're numbered first.
    sides = {frozenset((cell[at - 1], cell[at])) for cell in cells for at in range(4)}
    lengths = [math.dist(*(points[number] for number in side)) for side in sides if side & corners]
    wall_cell = 1 / (1e6 * math.sqrt(0.013 / 1e6 ** (1 / 7)))
    assert sum(abs(length - wall_cell) < 2e-9 for length in lengths) == 7, sorted(lengths)


@check
def a_blunt_trailing_edge_from_a_file_gets_a_block_behind_it():
    with open("blunt.dat", "w") as file:
        for step in range(201):
            x = (1 + math.cos(math.pi * step / 100)) / 2
            print(x, thickness(x, 0.1015) * (1 if step < 100 else -1), file=file)

    grid = read_grid(export("t", "--outline", "blunt.dat"))
    expect_sound(grid, C_GRID_NAMES, 3072 + 4 * 24, C_GRID_AIR)


@check
def a_tunnel_that_is_drawn_by_hand_is_exported_once_it_is_snapped_and_named():
    nose, tail = (-0.1, 0), (1.1, 0)
    keys = ""
    for wall in (1, -1):
        keys += typed_block((-2, 0), nose, (-0.5, wall), (-2, wall))
        keys += typed_block(nose, tail, (1, wall), (-0.5, wall))
        keys += typed_block(tail, (3, 0), (3, wall), (1, wall))

    run(keys + "g0.5 0\rc30\rsx")
    assert not os.path.exists("wing.su2"), "its boundaries have no names yet"
    grid = read_grid(export("pntunnel\r" * 10))
    expect_sound(grid, "wing tunnel", 2 * 8 * (8 + 30 + 8), 10 - WING_AREA)
