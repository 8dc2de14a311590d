#!/usr/bin/env python3
"""Closes the terminal during a key that takes longer than the program has to stop.

Run it as `PROGRAM=$PWD/tmp/main slow/hang_up.py`. It needs 3 GB and depends on the machine's speed,
so the gate leaves it out.
"""
import json
import os
import signal
import sys
import tempfile
import time

sys.dont_write_bytecode = True
sys.path.append(os.path.join(os.path.dirname(os.path.abspath(__file__)), "..", "test"))
from driver import SQUARE, start, wait_for

with tempfile.TemporaryDirectory() as folder:
    os.chdir(folder)
    program, keyboard = start()
    wait_for(keyboard, b"READY")

    # One row of cells is the slowest grid to fill.
    os.write(keyboard, SQUARE.encode() + b"g0 2.5\rc1\rg0.5 2\rc9999999\r")
    wait_for(keyboard, b"9,999,999")
    time.sleep(5)
    os.write(keyboard, b"b")
    wait_for(keyboard, b"Bunched")
    os.write(keyboard, b"b")
    time.sleep(0.3)
    os.close(keyboard)
    program.send_signal(signal.SIGHUP)
    program.wait()

    # The first b bunches the edge at its start, and the second, if it had time, at its end.
    toward = json.load(open("wing.json"))["blocks"][0][0]["side"]["bunching"]["toward"]
    assert toward in ("start", "end"), "the bunching that was shown is lost"
