"""The calendars, the closing price and the stays under way, worked out from the files' contents.

These are written from README.md and NOTES.md, and not from the program's code. Keep it so.
"""
import math
from datetime import date

from .seasons import DAY, WEEKDAYS


def van_runs(van, day):
    is_usual = WEEKDAYS[day.weekday()] in van["weekdays"] or str(day) in van.get("extra_dates", [])
    return is_usual and str(day) not in van.get("off_dates", [])


def is_open(laundry, day):
    return (WEEKDAYS[day.weekday()] not in laundry.get("closed_weekdays", [])
            and str(day) not in laundry.get("closed_dates", []))


def days_from(first, agency):
    day = date.fromisoformat(first)
    return [day + n * DAY for n in range((date.fromisoformat(agency["closes"]) - day).days + 1)]


def is_reachable(agency, laundry):
    """Whether a load that's dropped off on the van's first call is ready by its last."""
    open_days = [day for day in days_from(agency["opens"], agency) if is_open(laundry, day)]
    calls = [at for at, day in enumerate(open_days) if van_runs(agency["van"], day)]
    return bool(calls) and calls[-1] - calls[0] >= laundry["turnaround_days"]


def accepts_some_load(agency, laundry):
    """Whether whole pieces can weigh from its minimum to its capacity."""
    least, most = (int(laundry.get(key, 0) * 1000) for key in ["min_kg", "kg_per_day"])
    weights = [agency["items"][name]["grams"] for name in laundry["prices"]]
    if least > most or any(most - most % grams >= max(least, 1) for grams in weights):
        return least <= most
    unit = math.gcd(*weights) or 1
    least, most = -(-least // unit), most // unit
    totals = 1  # This has a bit for each number of units that the pieces can weigh.
    for grams in weights:
        units = grams // unit
        while units <= most:
            totals |= (totals << units) & ((2 << most) - 1)
            units *= 2
    return totals >> max(least, 1) > 0


def is_above_changeover(agency, laundry):
    grams = sum(agency["items"][name]["grams"] * linen.get(name, 0)
                for linen in agency["villas"].values() for name in laundry["prices"])
    return laundry.get("min_kg", 0) * 1000 > grams


def closing_price(agency, name):
    """Returns None if the item has no closing wash, and no laundry can take it."""
    item = agency["items"][name]
    takers = [laundry for laundry in agency["laundries"].values()
              if name in laundry["prices"]
              and item["grams"] <= laundry["kg_per_day"] * 1000
              and is_reachable(agency, laundry) and accepts_some_load(agency, laundry)]
    usual = [laundry for laundry in takers if not is_above_changeover(agency, laundry)]
    prices = [laundry["prices"][name] for laundry in usual or takers]
    return item.get("closing_wash", min(prices, default=None))


def under_way(bookings, day):
    return [booking for booking in bookings if booking["arrive"] < day <= booking["depart"]]
