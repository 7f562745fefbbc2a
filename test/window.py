"""Writes gardens for the scripts, and runs the built program to print or on a terminal."""
import contextlib
import fcntl
import json
import os
import pty
import re
import select
import struct
import subprocess
import termios
import time

PROGRAM = os.environ["PROGRAM"]
ROWS, COLUMNS = 60, 200


def area(left, top, width, height):
    return {"left": left, "top": top, "right": left + width, "bottom": top + height}


def save_garden(folder, beds, patches, **others):
    os.mkdir(folder)
    with open(f"{folder}/garden.json", "w") as file:
        layouts = [{"since": 0, "beds": beds}]
        json.dump({"beds": {"layouts": layouts}, "plantings": {"patches": patches}, **others}, file)


def calendar(folder, year):
    return subprocess.check_output([PROGRAM, folder, "--print", str(year)], text=True)


def screen(output):
    """Returns the text that this output leaves on a terminal. Only changed cells are sent."""
    cells, row, column = {}, 1, 1
    pattern = r"\x1b\[(\d+);(\d+)H|\x1b\[[^a-zA-Z]*[a-zA-Z]|([^\x00-\x1f])"
    for to_row, to_column, char in re.findall(pattern, output.decode(errors="replace")):
        if to_row:
            row, column = int(to_row), int(to_column)
        elif char:
            cells[row, column] = char
            column += 1
    return "\n".join(
        "".join(cells.get((y + 1, x + 1), " ") for x in range(COLUMNS)) for y in range(ROWS))


@contextlib.contextmanager
def open_garden(folder):
    """Gives a function that presses keys, and then quits the program."""
    terminal, device = pty.openpty()
    fcntl.ioctl(device, termios.TIOCSWINSZ, struct.pack("HHHH", ROWS, COLUMNS, 0, 0))
    environment = {**os.environ, "TERM": "xterm-256color"}
    child = subprocess.Popen(
        [PROGRAM, folder], stdin=device, stdout=device, env=environment, start_new_session=True)
    output = bytearray()

    def press(keys, expected):
        """Types the keys, and reads until the screen shows the expected text."""
        os.write(terminal, keys.encode())
        while expected not in screen(output):
            assert select.select([terminal], [], [], 60)[0], f"no {expected} in\n{screen(output)}"
            while select.select([terminal], [], [], 0.02)[0]:
                output.extend(os.read(terminal, 1 << 16))

    try:
        press("", "Kitchen Garden")
        yield press
        os.write(terminal, b"q")
        deadline = time.monotonic() + 60
        while child.poll() is None and time.monotonic() < deadline:
            if select.select([terminal], [], [], 0.1)[0]:
                os.read(terminal, 1 << 16)
        assert child.poll() == 0
    finally:
        child.kill()
