#!/usr/bin/env python3
"""Replays the example, as it is and with other laundries, and checks what it costs."""
import json
from decimal import Decimal
from pathlib import Path

from harness.replay import replay, replay_within

EXAMPLE = Path(__file__).resolve().parent.parent / "example"


def example_total(**changes):
    """Replays the example with these fields for its laundries. A new one starts as Slow's copy."""
    with open(f"{EXAMPLE}/agency.json") as file:
        agency = json.load(file)
    known = dict(agency["laundries"])
    for name, fields in changes.items():
        agency["laundries"][name] = {**known.get(name, known["Slow"]), **fields}
    with open("agency.json", "w") as file:
        json.dump(agency, file)
    return replay("agency.json", f"{EXAMPLE}/bookings.csv").total


def check_totals_in_readme():
    assert example_total() == Decimal("7933.20")
    assert example_total(Slow={"min_kg": 10}, Express={"min_kg": 10}) == Decimal("7938.20")
    assert example_total(Slow={"min_kg": 110}, Express={"min_kg": 40}) == Decimal("9065.20")


def check_unused_laundries():
    """A laundry whose minimum is out of reach neither raises the total nor lowers it."""
    bulk = {"kg_per_day": 2000, "min_kg": 1000}
    assert example_total(Slow={"kg_per_day": 60}, Bulk=bulk) <= Decimal("8262.60")
    assert example_total(Slow={"kg_per_day": 60, "min_kg": 10}, Express={"min_kg": 10},
                         Bulk=bulk) <= Decimal("8270.30")

    half_prices = {"double sheet": 0.55, "single sheet": 0.43, "pillowcase": 0.15,
                   "bath towel": 0.33, "pool towel": 0.4}
    plant = {**bulk, "min_kg": 500, "prices": half_prices}
    assert example_total(Plant=plant) == Decimal("7933.20")


def main():
    replay_within(f"{EXAMPLE}/agency.json", f"{EXAMPLE}/bookings.csv", widest_gap=0.001)
    check_totals_in_readme()
    check_unused_laundries()


if __name__ == "__main__":
    main()
