#!/usr/bin/env python3
"""Leaves the editor after its design's file has been replaced by a pipe, which a fake can't show."""
import os
import signal
import time

from driver import start, wait_for

signal.signal(signal.SIGALRM, signal.default_int_handler)
signal.alarm(60)
program, keyboard = start()
try:
    wait_for(keyboard, b"READY")
    while not os.path.exists("wing.json"):
        time.sleep(0.05)

    os.remove("wing.json")
    os.mkfifo("wing.json")
    os.write(keyboard, b"q")
    assert b'"blocks"' in wait_for(keyboard, b"printed above")
    assert program.wait() == 1 and not os.path.isfile("wing.json")
finally:
    program.kill()
