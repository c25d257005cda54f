#!/usr/bin/env python3
"""Types into the built program, $PROGRAM, on a pseudo-terminal, in a room of 96,000 ports."""
import fcntl
import filecmp
import json
import os
import pty
import select
import shutil
import struct
import subprocess
import termios

RACKS, PANELS, PORTS = range(1, 201), range(1, 11), range(1, 49)
WRITE, QUIT, REDRAW, UNDO, END = b"\x13", b"\x11", b"\x0c", b"\x1a", b"\x1b[F"
TAKE_OUT, PUT_BACK, ESCAPE = b"\x18", b"\x12", b"\x1b"

with open("room.json", "w") as file:
    json.dump({
        "slack_mm": 300,
        "stock_mm": [2000, 5000, 10000, 50000],
        "trays": [{"from": f"R{rack - 1}", "to": f"R{rack}", "length_mm": 600} for rack in RACKS[1:]],
        "panels": [
            {
                "name": f"R{rack}-PP{panel}",
                "tray_point": f"R{rack}",
                "drop_mm": 100 * panel,
                "ports": [f"P{port}" for port in PORTS],
                "lit": [f"P{port}" for port in PORTS if port % 4 == 0],
            }
            for rack in RACKS
            for panel in PANELS
        ],
    }, file)


class Console:
    def __init__(self, *arguments):
        self.keyboard, terminal = pty.openpty()
        fcntl.ioctl(terminal, termios.TIOCSWINSZ, struct.pack("4H", 24, 80, 0, 0))
        self.program = subprocess.Popen([os.environ["PROGRAM"], *arguments], stdin=terminal, stdout=terminal)
        os.close(terminal)

    def __enter__(self):
        return self

    def __exit__(self, *_):
        self.program.kill()

    def read(self):
        assert select.select([self.keyboard], [], [], 30)[0], "the program has stopped drawing"
        try:
            return os.read(self.keyboard, 65536)
        except OSError:
            return b""  # On Linux, this is how a read says that the program has closed the terminal.

    def press(self, keys, expected):
        # The program sends only the cells that change, so without a redraw a text may come in pieces.
        # But a key that comes straight after Esc is read as that key with Alt.
        os.write(self.keyboard, keys if keys == ESCAPE else keys + REDRAW)
        drawn = b""
        while expected not in drawn:
            more = self.read()
            assert more, f"the program ended without showing {expected}"
            drawn += more

    def quit(self):
        os.write(self.keyboard, QUIT)
        while self.read():
            pass
        assert self.program.wait() == 0


def jumper_rows(path):
    """Returns the words of each row of an order's table, less its number."""
    with open(path) as file:
        return [row.split()[1:] for row in file.read().split("\n\n")[1].splitlines()[1:]]


with Console("room.json", "order.txt") as console:
    console.press(b"", b"72,000 free ports")
    console.press(b"r20 pp1 p4\r", b"Refused: R20-PP1-P4 is already lit.")
    console.press(b"\x15r200-pp10-p47\r", b"71,999 free ports")
    console.press(b"r1-pp1-p1\r", b"needs 121,100 mm")
    console.press(b"\x15r190-pp3-p17\r", b"Add this jumper?")
    console.press(b"\r", b"Added R200-PP10-P47 to R190-PP3-P17, 10,000 mm.")
    console.press(WRITE, b"Wrote the work order")
    console.quit()

with open("order.txt") as file:
    order = file.read()
assert "1  R200-PP10-P47  R190-PP3-P17  10,000 mm   7,300 mm  R200 > R199 >" in order, order

# The largest order joins every dark port to the one in the next rack. Its lengths are out of date.
pairs = [
    (f"R{rack}-PP{panel}-P{port}", f"R{rack + 1}-PP{panel}-P{port}", f"R{rack} > R{rack + 1}")
    for rack in RACKS[::2]
    for panel in PANELS
    for port in PORTS
    if port % 4 != 0
]
with open("large.txt", "w") as file:
    file.write("Work order: 36,000 jumpers\nSlack: 300 mm at each end\n\n")
    file.write("  No.  From           To               Jumper  Tray path  Route\n")
    for at, (first, second, route) in enumerate(pairs):
        file.write(f"{at + 1:5}  {first:13}  {second:13}  1,000 mm     400 mm  {route}\n")
    file.write("\nTake from stock\n36000 x  1,000 mm\n")

with Console("--reopen", "room.json", "large.txt", os.path.abspath("large.txt"), "order.txt") as console:
    console.press(b"", b"was written: 36,000 jumpers")
    console.press(b"\r\r" + WRITE + END, b"Dropped: R200-PP10-P47 is reserved by order.txt.")
    console.press(ESCAPE, b"First end")
    console.press(b"", b"Plan: 35,998 jumpers, not written")
    console.press(UNDO, b"Took back R199-PP10-P46 to R200-PP10-P46.")
    console.press(WRITE, b"Wrote the work order, with 35,997 jumpers.")

    shutil.copy("large.txt", "copy.txt")
    console.press(b"r2 pp1 p2" + TAKE_OUT, b"Took out R1-PP1-P2 to R2-PP1-P2.")
    console.press(WRITE, b"Wrote the work order, with 35,996 jumpers.")
    rows = jumper_rows("copy.txt")
    assert jumper_rows("large.txt") == rows[:1] + rows[2:]
    console.press(PUT_BACK, b"Put back R1-PP1-P2 to R2-PP1-P2.")
    console.press(WRITE, b"Wrote the work order, with 35,997 jumpers.")
    assert filecmp.cmp("large.txt", "copy.txt", shallow=False)

    with open("large.txt", "a") as file:
        file.write("Done up to 2\n")
    console.press(WRITE, b"Not written: someone else")

# The other ends of the two dropped jumpers are free, and so are both of the one that was undone.
with Console("room.json", "new.txt", "order.txt", "./new.txt", "copy.txt") as console:
    console.press(b"", b"4 free ports")
    console.press(b"r190 pp3 p17\r", b"Refused: R190-PP3-P17 is reserved by order.txt.")
    console.press(b"\x15r190 pp3 p18\r", b"Refused: R190-PP3-P18 is reserved by copy.txt.")
    console.quit()

with open("large.txt") as file:
    assert file.read().endswith("Done up to 2\n")
with open("order.txt") as file:
    assert file.read() == order
