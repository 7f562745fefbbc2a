#!/usr/bin/env python3
"""Opens two windows on one garden, which the lock allows once its folder has been swapped."""
import os
import shutil

from window import area, calendar, open_garden, save_garden

PEAS = {
    "crop": "Peas",
    "family": "legume",
    "spacing": {"across": 5, "down": 40},
    "stay": {"first": "2027-04-01", "last": "2027-06-30"},
    "area": area(0, 0, 60, 60),
}


save_garden("swapped", [{"name": "North", "area": area(0, 0, 240, 120)}], [PEAS])
with open_garden("swapped") as first:
    os.rename("swapped", "swapped.old")
    shutil.copytree("swapped.old", "swapped")
    with open_garden("swapped") as second:
        second("g2028-04-01\rpkale\r\r\r", "Kale: 1 plant.")
        first("g2027-06-01\rw", "garden-conflict-1.json")
        first("w", "the last day is now 14 Jul 2027")

assert sorted(os.listdir("swapped")) == ["garden-conflict-1.json", "garden.json"]
assert "Plant Kale" in calendar("swapped", 2028)
assert "30  Clear Peas" in calendar("swapped", 2027)
os.mkdir("mine")
shutil.copy("swapped/garden-conflict-1.json", "mine/garden.json")
assert "14  Clear Peas" in calendar("mine", 2027)
assert "Kale" not in calendar("mine", 2028)
