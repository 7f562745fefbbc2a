#!/usr/bin/env python3
"""Runs the built program on a lifetime's garden: 60 years of 200 patches in 50 beds."""
import fcntl
import json
import os
import pty
import re
import select
import struct
import subprocess
import termios
import time

PROGRAM = os.environ["PROGRAM"]
ROWS, COLUMNS = 60, 200
CROPS = [("Peas", "legume"), ("Kale", "brassica"), ("Leeks", "other"), ("Carrots", "carrot")]
SEASONS = [("03-01", "06-30"), ("07-01", "10-31")]


def area(left, top, width, height):
    return {"left": left, "top": top, "right": left + width, "bottom": top + height}


def write_garden():
    corners = [(column * 300, row * 160) for row in range(10) for column in range(5)]
    beds = [{"name": f"Bed {n}", "area": area(x, y, 240, 120)} for n, (x, y) in enumerate(corners)]
    patches = []
    for year in range(1980, 2040):
        for x, y in corners:
            for first, last in SEASONS:
                for offset in (0, 120):
                    crop, family = CROPS[(len(patches) + year) % 4]
                    patches.append({
                        "crop": crop,
                        "family": family,
                        "spacing": {"across": 25, "down": 35},
                        "stay": {"first": f"{year}-{first}", "last": f"{year}-{last}"},
                        "area": area(x + offset, y, 120, 120),
                    })
    os.mkdir("plot")
    with open("plot/garden.json", "w") as file:
        layouts = [{"since": 0, "beds": beds}]
        json.dump({"beds": {"layouts": layouts}, "plantings": {"patches": patches}}, file)


def calendar(year):
    return subprocess.check_output([PROGRAM, "plot", "--print", str(year)], text=True)


def screen(output):
    """Returns the text that this output leaves on a terminal. Only changed cells are sent."""
    cells, row, column = {}, 1, 1
    pattern = r"\x1b\[(\d+);(\d+)H|\x1b\[[^a-zA-Z]*[a-zA-Z]|([^\x00-\x1f])"
    for to_row, to_column, char in re.findall(pattern, output.decode(errors="replace")):
        if to_row:
            row, column = int(to_row), int(to_column)
        elif char:
            cells[row, column] = char
            column += 1
    return "\n".join(
        "".join(cells.get((y + 1, x + 1), " ") for x in range(COLUMNS)) for y in range(ROWS))


def press(terminal, output, keys, expected):
    """Types the keys, and reads until the screen shows the expected text."""
    os.write(terminal, keys.encode())
    while expected not in screen(output):
        assert select.select([terminal], [], [], 60)[0], f"no {expected} in\n{screen(output)}"
        while select.select([terminal], [], [], 0.02)[0]:
            output.extend(os.read(terminal, 1 << 16))


write_garden()

# Each patch has room for 4 plants by 3.
assert calendar(2039).count("12 plants (4 × 3)") == 200
assert "2,400  in all" in calendar(2039)

terminal, device = pty.openpty()
fcntl.ioctl(device, termios.TIOCSWINSZ, struct.pack("HHHH", ROWS, COLUMNS, 0, 0))
environment = {**os.environ, "TERM": "xterm-256color"}
child = subprocess.Popen(
    [PROGRAM, "plot"], stdin=device, stdout=device, env=environment, start_new_session=True)
output = bytearray()
try:
    press(terminal, output, "", "Kitchen Garden")
    press(terminal, output, "g2039-04-01\rv", "has grown last")
    press(terminal, output, "vP", "Planting calendar for 2039")
    press(terminal, output, "\r", "Wrote plot/calendar-2039.txt")
    press(terminal, output, "y>" + "lh" * 20, "Red ground grew")
    press(terminal, output, "\r", ": 12 plants.")
    press(terminal, output, "g2038-04-01\rc", "Leeks: the last day is now 1 Apr 2038.")
    press(terminal, output, "e\x1b[B\x1b[C\r\r", "2,999 other patches changed to the Onion family.")
    os.write(terminal, b"q")
    deadline = time.monotonic() + 60
    while child.poll() is None and time.monotonic() < deadline:
        if select.select([terminal], [], [], 0.1)[0]:
            os.read(terminal, 1 << 16)
    assert child.poll() == 0
finally:
    child.kill()

assert "12  in all" in calendar(2040)
with open("plot/garden.json") as file:
    saved = json.load(file)["plantings"]["patches"]
assert len(saved) == 12_001
assert sum(patch["family"] == "allium" for patch in saved) == 3_000
assert [patch["days_before_cut"] for patch in saved if "days_before_cut" in patch] == [122]
