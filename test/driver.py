"""Types into the built program, $PROGRAM, on a pseudo-terminal."""
import contextlib
import fcntl
import os
import pty
import struct
import subprocess
import tempfile
import termios


def check(function):
    """Runs a function at once, in an empty folder, so that no check can use another's files."""
    with tempfile.TemporaryDirectory(dir=".") as folder, contextlib.chdir(folder):
        function()


def typed_block(*corners):
    """Returns the keys that draw a block."""
    return "".join(f"g{x} {y}\r " for x, y in corners)


SQUARE = typed_block((0, 2), (1, 2), (1, 3), (0, 3))


def wait_for(keyboard, text):
    output = b""
    while text not in output:
        output += os.read(keyboard, 65536)

    return output


def start(*options, rows=40, columns=140):
    """Opens wing.json, and returns the program and its terminal. Any export goes to wing.su2."""
    keyboard, terminal = pty.openpty()
    fcntl.ioctl(terminal, termios.TIOCSWINSZ, struct.pack("4H", rows, columns, 0, 0))
    command = [os.environ["PROGRAM"], "wing.json", "wing.su2", *options]
    program = subprocess.Popen(command, stdin=terminal, stdout=terminal, stderr=terminal)
    os.close(terminal)
    return program, keyboard


def run(keys, *options, **size):
    """Edits wing.json with these keys and quits. Returns all that the program wrote."""
    program, keyboard = start(*options, **size)
    output = wait_for(keyboard, b"READY")
    os.write(keyboard, keys.encode() + b"q")
    try:
        while piece := os.read(keyboard, 65536):
            output += piece
    except OSError:
        pass  # This is how Linux says that the program has closed the terminal.

    os.close(keyboard)
    assert program.wait() == 0 and b"panic" not in output, output[-2000:]
    return output


def export(keys, *options):
    """Edits wing.json with these keys and exports it. Returns the file's bytes, and removes it."""
    run(keys + "x", *options)
    with open("wing.su2", "rb") as file:
        exported = file.read()

    os.remove("wing.su2")
    return exported
