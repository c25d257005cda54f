#!/usr/bin/env python3
"""Types into the built program, $PROGRAM, on a pseudo-terminal, in a room of 96,000 ports."""
import fcntl
import json
import os
import pty
import select
import struct
import subprocess
import termios

RACKS, PANELS, PORTS = range(1, 201), range(1, 11), range(1, 49)
WRITE, QUIT, REDRAW = b"\x13", b"\x11", b"\x0c"

with open("room.json", "w") as file:
    json.dump({
        "slack_mm": 300,
        "stock_mm": [2000, 5000, 10000, 50000],
        "trays": [{"from": f"R{rack - 1}", "to": f"R{rack}", "length_mm": 600} for rack in RACKS[1:]],
        "panels": [
            {
                "name": f"R{rack}-PP{panel}",
                "tray_point": f"R{rack}",
                "drop_mm": 100 * panel,
                "ports": [f"P{port}" for port in PORTS],
                "lit": [f"P{port}" for port in PORTS if port % 4 == 0],
            }
            for rack in RACKS
            for panel in PANELS
        ],
    }, file)

keyboard, terminal = pty.openpty()
fcntl.ioctl(terminal, termios.TIOCSWINSZ, struct.pack("4H", 24, 80, 0, 0))
program = subprocess.Popen([os.environ["PROGRAM"], "room.json", "order.txt"], stdin=terminal, stdout=terminal)
os.close(terminal)


def read():
    assert select.select([keyboard], [], [], 30)[0], "the program has stopped drawing"
    try:
        return os.read(keyboard, 65536)
    except OSError:
        return b""  # On Linux, this is how a read says that the program has closed the terminal.


def press(keys, expected):
    # The program sends only the cells that change, so without a redraw a text may come in pieces.
    os.write(keyboard, keys + REDRAW)
    drawn = b""
    while expected not in drawn:
        more = read()
        assert more, f"the program ended without showing {expected}"
        drawn += more


try:
    press(b"", b"72,000 free ports")
    press(b"r20 pp1 p4\r", b"Refused: R20-PP1-P4 is already lit.")
    press(b"\x15r200-pp10-p47\r", b"71,999 free ports")
    press(b"r1-pp1-p1\r", b"needs 121,100 mm")
    press(b"\x15r190-pp3-p17\r", b"Add this jumper?")
    press(b"\r", b"Added R200-PP10-P47 to R190-PP3-P17, 10,000 mm.")
    press(WRITE, b"Wrote the work order")
    os.write(keyboard, QUIT)
    while read():
        pass
    assert program.wait() == 0
finally:
    program.kill()

with open("order.txt") as file:
    order = file.read()
assert "1  R200-PP10-P47  R190-PP3-P17  10,000 mm   7,300 mm  R200 > R199 >" in order, order
