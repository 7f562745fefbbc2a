#!/usr/bin/env python3
"""Times w on 12,000 patches, where every one of them follows on from the first."""
import json
import time
from datetime import date, timedelta

from window import area, open_garden, save_garden

# This leaves room for a slow machine that's running other scripts too.
SECONDS = 5
START = date(1980, 1, 1)


def kale(first, days, place):
    stay = {"first": f"{START + timedelta(first)}", "last": f"{START + timedelta(first + days - 1)}"}
    spacing = {"across": 25, "down": 35}
    return {"crop": "Kale", "family": "brassica", "spacing": spacing, "stay": stay, "area": place}


def check(folder, plots, seasons, days):
    """One patch fills the bed for a day. Then each plot has a crop in every season, with no gap."""
    bed = area(0, 0, plots * 100, 100)

    def patches(delay):
        return [kale(0, 1 + delay, bed)] + [
            kale(1 + delay + season * days, days, area(plot * 100, 0, 100, 100))
            for season in range(seasons) for plot in range(plots)]

    save_garden(folder, [{"name": "Field", "area": bed}], patches(0))
    with open_garden(folder) as press:
        press(f"g{START}\r", "1 Jan 1980")
        start = time.monotonic()
        press("w", "the last day is now 8 Jan 1980. 12,000 follow-on crops moved.")
        seconds = time.monotonic() - start
        print(f"{folder}: w took {seconds:.2f} s")
        assert seconds < SECONDS

    with open(f"{folder}/garden.json") as file:
        assert json.load(file)["plantings"]["patches"] == patches(7)


check("lifetime", plots=100, seasons=120, days=183)
check("chain", plots=1, seasons=12_000, days=2)
check("wide", plots=6_000, seasons=2, days=100)
