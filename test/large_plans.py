#!/usr/bin/env python3
"""Times A and a on 60 years of 200 patches, laid out in ways that make a lot of work.

Every patch is one crop, so every pair has to be weighed for a stand-in. Each has ground of its own,
so with a rest of 99 years all 12,000 are in the way of every repeat.
"""
import random
import time

from window import area, open_garden, save_garden

# The aim is one second. This leaves room for a slow machine that's running other scripts too.
SECONDS = 5


def write_garden(folder, beds, corners, width=100, rest=99):
    """Puts a patch near each corner, so that their edges seldom line up and no gap holds another."""
    rng = random.Random(1)
    rng.shuffle(corners)
    patches = [{
        "crop": "Kale",
        "family": "brassica",
        "spacing": {"across": 25, "down": 35},
        "stay": {"first": f"{1980 + n // 200}-04-01", "last": f"{1980 + n // 200}-10-01"},
        "area": area(x + rng.randrange(25), y + rng.randrange(25), width + n % 9, 90 + n % 7),
    } for n, (x, y) in enumerate(corners)]
    named = [{"name": f"Bed {n}", "area": bed} for n, bed in enumerate(beds)]
    save_garden(folder, named, patches, rests=[["brassica", rest]])


def grid(columns, rows, left=0, top=0):
    return [(left + x * 150, top + y * 150) for y in range(rows) for x in range(columns)]


def check(folder, beds, corners, with_ground, **options):
    write_garden(folder, beds, corners, **options)
    with open_garden(folder) as press:
        def timed(keys, expected):
            start = time.monotonic()
            press(keys, expected)
            seconds = time.monotonic() - start
            print(f"{folder}: {keys!r} took {seconds:.2f} s")
            assert seconds < SECONDS

        press("g2040-01-01\r", "1 Jan 2040")
        timed("A", f"{with_ground} with good ground, {200 - with_ground} without")
        if with_ground:
            timed("x", "199 with good ground")
            timed("\r", "199 patches planted, 0 left over.")
            timed("A", "1 with good ground")
            press("y\ry", "That ground is taken")
            timed("a", "Calendar keys move its dates.")
        else:
            press("y", "! Kale grew here")
            timed("a", "There's no good ground")
        press("\x1b", "q quit")  # One q quits only with empty hands.


check("square", [area(0, 0, 120 * 150, 100 * 150)], grid(120, 100), 0)
check("long", [area(0, 0, 6000 * 150, 2 * 150)], grid(6000, 2), 0)
origins = [(x * 2000, y * 1000) for y in range(20) for x in range(10)]
check("many", [area(x, y, 1500, 900) for x, y in origins],
      [corner for x, y in origins for corner in grid(10, 6, x, y)], 0)
check("deep", [area(0, 0, 120 * 150, 1_000_000)], grid(120, 100), 200)
check("vast", [area(-1_000_000, -1_000_000, 2_000_000, 2_000_000)],
      grid(12_000, 1, -1_000_000, -1_000_000), 200)

# A field of long rows has been redrawn as 200 beds, and every row crosses them all.
check("crossed", [area(x * 150, -900_000, 80, 1_800_000) for x in range(200)],
      grid(1, 12_000, 0, -900_000), 0, width=200 * 150, rest=1)
