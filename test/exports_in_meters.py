#!/usr/bin/env python3
"""Compares the built program's exports in meters with those in chords, in exact arithmetic."""
from fractions import Fraction

from driver import check, export, typed_block
from solver import read_grid


def expect_scaled(in_chords, chord):
    """Sets the chord. Each point has to be the nearest there is to its exact product with it."""
    plain_points, plain_cells, plain_markers = read_grid(in_chords)
    points, cells, markers = read_grid(export(f"C{chord}\r"))
    assert (cells, markers) == (plain_cells, plain_markers)
    for point, plain in zip(points, plain_points, strict=True):
        for meters, chords in zip(point, plain):
            assert abs(meters - chords * Fraction(chord)) <= Fraction(1, 2 * 10**9), (point, plain)


@check
def the_c_grid_is_scaled_and_taking_the_saved_chord_away_gives_back_the_same_file():
    in_chords = export("t")
    assert export("") == in_chords
    for chord in ["0.001", "0.0012345678901234567", "0.1524", "99.9"]:
        expect_scaled(in_chords, chord)

    assert export("C\r") == in_chords


@check
def the_furthest_block_keeps_all_18_figures():
    # It's as far from the wing as it can be, and bulges further.
    keys = typed_block((-1e6, 1e6), (-1e6, 9e5), (1e6, 9e5), (1e6, 1e6)) + "g0 1e6\r" + ")" * 6
    in_chords = export(keys + "pnfar\r" * 4)
    for chord in ["100", "99.99999999999999"]:
        expect_scaled(in_chords, chord)
