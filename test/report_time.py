#!/usr/bin/env python3
"""Checks that writing the report of a very large season adds little to the work of planning it.

`--counts` reads, plans and audits the same season, so it's the measure. Both are timed in CPU
seconds, which keeps the ratio about the same on a slow or busy machine.
"""
import json
import os
import random
import resource
import subprocess
from datetime import date, timedelta

VILLAS, ITEMS, DAYS = 1500, 6, 731


def write_season():
    """The laundry has room for everything, so planning is quick. The stays have all kinds of dates."""
    draw, opens = random.Random(1), date(2027, 1, 2)
    items = [f"item {number}" for number in range(ITEMS)]
    villas = {f"villa {number}": {item: draw.randint(1, 8) for item in items}
              for number in range(VILLAS)}
    with open("agency.json", "w") as file:
        json.dump({"opens": str(opens), "closes": str(opens + timedelta(DAYS - 1)), "bag_kg": 15,
                   "van": {"weekdays": ["mon", "thu", "sat"]}, "villas": villas,
                   "items": {item: {"grams": 500, "owned": 0, "buy": 40, "rent_per_week": 2}
                             for item in items},
                   "laundries": {"Slow": {"turnaround_days": 3, "kg_per_day": 10**6,
                                          "prices": {item: 1 for item in items}}}}, file)
    with open("bookings.csv", "w") as file:
        file.write("villa,arrive,depart\n")
        for villa in villas:
            day = 0
            while (end := day + draw.randint(2, 14)) < DAYS:
                file.write(f"{villa},{opens + timedelta(day)},{opens + timedelta(end)}\n")
                day = end + draw.randint(0, 7)


def cpu_seconds(*options):
    before = resource.getrusage(resource.RUSAGE_CHILDREN).ru_utime
    subprocess.run([os.environ["PROGRAM"], *options, "agency.json", "bookings.csv"],
                   stdout=subprocess.DEVNULL, check=True)
    return resource.getrusage(resource.RUSAGE_CHILDREN).ru_utime - before


write_season()
counts, report = cpu_seconds("--counts"), cpu_seconds()
print(f"the counts took {counts:.1f} s, and the report {report:.1f} s")
assert report <= 2.5 * counts
