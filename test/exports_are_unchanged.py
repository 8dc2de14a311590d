#!/usr/bin/env python3
"""Checks that the built program exports the very bytes that its earlier versions did."""
import hashlib
import os
import shutil

from driver import check, export, typed_block


def digest(exported):
    return hashlib.sha256(exported).hexdigest()


@check
def the_c_grid():
    assert digest(export("t")) == "a5d37393e52859a00f48e6bd38ff452514d2d6aaf2da45a7b1685843cbd29034"


@check
def a_design_from_before_noses_were_centered_with_or_without_its_outline():
    with open("flat.dat", "w") as file:
        file.write("1 0\n0.3 0.06\n0.0001 0.002\n0.0001 -0.002\n0.3 -0.06\n1 0\n")

    shutil.copyfile(os.path.join(os.path.dirname(__file__), "uncentered.json"), "wing.json")
    for options in [["--outline", "flat.dat"], []]:
        exported = export("", *options)
        assert digest(exported) == "d9793592a49e3f92a9dbcf0c4a4a2253e4b4a0c9332869db0d1019c92ae33d92"


@check
def a_block_that_wraps_the_nose_and_is_strongly_bunched():
    keys = typed_block((0.5, -0.06), (0.5, 0.06), (0.4, 1), (0.4, -1)) + "g.6 0\rsg.4 0\r" + ")" * 12
    exported = export(keys + "pnf\r" * 3 + "g.45 .5\rc40\rg0 0\rc60\rr1000\rB")
    assert digest(exported) == "37446dcf2469909f8bb9d39ddf8ed5884c9a7a87e672612e23dd6729e32bc412"
