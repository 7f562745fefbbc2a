#!/usr/bin/env python3
"""Runs the built program on a lifetime's garden: 60 years of 200 patches in 50 beds."""
import json

from window import area, calendar, open_garden, save_garden

CROPS = [("Peas", "legume"), ("Kale", "brassica"), ("Leeks", "other"), ("Carrots", "carrot")]
SEASONS = [("03-01", "06-30"), ("07-01", "10-31")]


def write_garden():
    corners = [(column * 300, row * 160) for row in range(10) for column in range(5)]
    beds = [{"name": f"Bed {n}", "area": area(x, y, 240, 120)} for n, (x, y) in enumerate(corners)]
    patches = []
    for year in range(1980, 2040):
        for x, y in corners:
            for first, last in SEASONS:
                for offset in (0, 120):
                    crop, family = CROPS[(len(patches) + year) % 4]
                    patches.append({
                        "crop": crop,
                        "family": family,
                        "spacing": {"across": 25, "down": 35},
                        "stay": {"first": f"{year}-{first}", "last": f"{year}-{last}"},
                        "area": area(x + offset, y, 120, 120),
                    })
    save_garden("plot", beds, patches)


write_garden()

# Each patch has room for 4 plants by 3.
assert calendar("plot", 2039).count("12 plants (4 × 3)") == 200
assert "2,400  in all" in calendar("plot", 2039)

with open_garden("plot") as press:
    press("g2039-04-01\rv", "has grown last")
    press("vP", "Planting calendar for 2039")
    press("\r", "Wrote plot/calendar-2039.txt")
    press(">A", "Plan for 2040")
    press("\ru<", "1 Apr 2039")
    press("y>" + "lh" * 20, "Red ground grew")
    press("\r", ": 12 plants.")
    press("g2038-04-01\rc", "Leeks: the last day is now 1 Apr 2038.")
    press("e\x1b[B\x1b[C\r\r", "2,999 other patches changed to the Onion family.")

assert "12  in all" in calendar("plot", 2040)
with open("plot/garden.json") as file:
    saved = json.load(file)["plantings"]["patches"]
assert len(saved) == 12_001
assert sum(patch["family"] == "allium" for patch in saved) == 3_000
assert [patch["days_before_cut"] for patch in saved if "days_before_cut" in patch] == [122]
