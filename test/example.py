#!/usr/bin/env python3
"""Replays the example, as it is and with other laundries, and checks what it costs."""
import csv
import json
from decimal import Decimal
from pathlib import Path

from harness.program import run, write_files
from harness.replay import replay
from harness.seasons import Season, cents
from harness.trials import replay_within

EXAMPLE = Path(__file__).resolve().parent.parent / "example"
AGENCY, BOOKINGS = EXAMPLE / "agency.json", EXAMPLE / "bookings.csv"


def read_example():
    with open(AGENCY, encoding="utf-8") as agency, open(BOOKINGS, encoding="utf-8") as bookings:
        return Season(json.load(agency, parse_float=Decimal), list(csv.DictReader(bookings)))


def example_total(**changes):
    """Replays the example with these fields for its laundries. A new one starts as Slow's copy."""
    season = read_example()
    known = dict(season.agency["laundries"])
    for name, fields in changes.items():
        season.agency["laundries"][name] = {**known.get(name, known["Slow"]), **fields}
    return replay(season).total


def check_totals_in_readme():
    assert example_total() == Decimal("7933.20")
    assert example_total(Slow={"min_kg": 10}, Express={"min_kg": 10}) == Decimal("7938.20")
    assert example_total(Slow={"min_kg": 110}, Express={"min_kg": 40}) == Decimal("9065.20")


def check_unused_laundries():
    """A laundry whose minimum is out of reach neither raises the total nor lowers it."""
    bulk = {"kg_per_day": 2000, "min_kg": 1000}
    assert example_total(Slow={"kg_per_day": 60}, Bulk=bulk) <= Decimal("8262.60")
    assert example_total(Slow={"kg_per_day": 60, "min_kg": 10}, Express={"min_kg": 10},
                         Bulk=bulk) <= Decimal("8270.30")

    half_prices = {"double sheet": cents(55), "single sheet": cents(43), "pillowcase": cents(15),
                   "bath towel": cents(33), "pool towel": cents(40)}
    plant = {**bulk, "min_kg": 500, "prices": half_prices}
    assert example_total(Plant=plant) == Decimal("7933.20")


def main():
    example = read_example()
    assert run(AGENCY, BOOKINGS) == run(*write_files(example)), "the replay is of the same season"
    replay_within("the example", example, widest_gap=0.001)
    check_totals_in_readme()
    check_unused_laundries()


if __name__ == "__main__":
    main()
