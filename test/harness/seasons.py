"""Seasons as plain values, and ways to draw them. The same seed always gives the same season."""
import random
from datetime import date, timedelta
from decimal import Decimal
from typing import NamedTuple

DAY = timedelta(days=1)
WEEKDAYS = ["mon", "tue", "wed", "thu", "fri", "sat", "sun"]
BILLION = 10**9  # This is the limit on an item's pieces, and on a laundry's grams.


class Season(NamedTuple):
    """What the agency's file and the bookings hold. A number with a fraction is a Decimal."""
    agency: dict
    bookings: list


def booking(villa, arrive, depart):
    return {"villa": villa, "arrive": str(arrive), "depart": str(depart)}


def cents(count):
    return Decimal(count) / 100


def busy_season(villa_count, item_count, day_count, seed=1):
    """Draws a season whose laundries can't keep up. Most villas change over on Saturdays."""
    draw, opens = random.Random(seed), date(2027, 4, 3)
    items = {}
    for number in range(item_count):
        buy = draw.randint(3, 20)
        items[f"item {number}"] = {
            "grams": draw.randint(100, 900), "owned": villa_count * draw.randint(2, 8), "buy": buy,
            **({"rent_per_week": cents(buy * draw.randint(20, 40))} if number % 4 else {})}
    villas = {f"villa {number}": {item: draw.randint(0, 8) for item in items}
              for number in range(villa_count)}
    weekly_kg = sum(items[item]["grams"] * need
                    for linen in villas.values() for item, need in linen.items()) // 1000
    holidays = ["2027-06-24"] if date(2027, 6, 24) < opens + day_count * DAY else []

    def laundry(days, percent_of_week, price_factor):
        return {"turnaround_days": days, "kg_per_day": weekly_kg * percent_of_week // 100,
                "closed_weekdays": ["sun"], "closed_dates": list(holidays),
                "prices": {name: cents(item["buy"] * draw.randint(5, 8) * price_factor)
                           for name, item in items.items()}}

    agency = {"opens": str(opens), "closes": str(opens + (day_count - 1) * DAY), "bag_kg": 15,
              "van": {"weekdays": ["mon", "tue", "thu", "fri", "sat"]},
              "items": items, "villas": villas,
              "laundries": {"Slow": laundry(4, 10, 1), "Express": laundry(1, 4, 2)}}

    bookings = []
    for villa in villas:
        day, lengths = 0, [7, 7, 7, 14] if draw.random() < 0.8 else range(1, 15)
        while (end := day + draw.choice(lengths)) < day_count:
            if draw.random() > 1.4 * abs(day / day_count - 0.5):
                bookings.append(booking(villa, opens + day * DAY, opens + end * DAY))
            day = end
    return Season(agency, bookings)


def small_season(seed):
    """Draws up to six villas and ten weeks, with odd calendars, prices and capacities.

    The agency may have mistakes, which `mend_mistakes` deals with.
    """
    draw = random.Random(seed)
    opens, day_count = date(2027, 12, 1) + draw.randrange(100) * DAY, draw.randint(2, 70)

    def some_dates():
        count = draw.randint(0, 4)
        return [str(opens + draw.randint(-2, day_count + 1) * DAY) for _ in range(count)]

    def price(most_cents):
        return cents(draw.randint(0, most_cents))

    items = {f"item {number}": {
        "grams": draw.randint(100, 1500), "owned": draw.randint(0, 20),
        "buy": cents(draw.randint(1, 2000)),
        **({"rent_per_week": price(600)} if draw.random() < 0.7 else {})}
        for number in range(draw.randint(1, 4))}
    laundries = {f"laundry {number}": {
        "turnaround_days": draw.randint(1, 5), "kg_per_day": Decimal(draw.randint(0, 120)) / 10,
        "closed_weekdays": draw.sample(WEEKDAYS, draw.randint(0, 2)), "closed_dates": some_dates(),
        "prices": {item: price(250) for item in items if number == 0 or draw.random() < 0.7}}
        for number in range(draw.randint(1, 3))}
    villas = {f"villa {number}": {item: draw.randint(0, 8) for item in items if draw.random() < 0.9}
              for number in range(draw.randint(1, 6))}
    van = {"weekdays": draw.sample(WEEKDAYS, draw.randint(0, 7)),
           "extra_dates": some_dates(), "off_dates": some_dates()}
    agency = {"opens": str(opens), "closes": str(opens + (day_count - 1) * DAY),
              "bag_kg": Decimal(draw.randint(15, 60)) / 10, "van": van, "items": items,
              "villas": villas, "laundries": laundries}

    bookings = []
    for villa in villas:
        day = 0
        while (end := day + draw.choice([1, 2, 3, 7, 7, 7, 7, 8, 14, 15])) < day_count:
            if draw.random() < 0.8:
                bookings.append(booking(villa, opens + day * DAY, opens + end * DAY))
            day = end
    draw.shuffle(bookings)
    return Season(agency, bookings)


def extreme_season(seed):
    """Draws a small season whose prices, weights and counts are at the ends of their ranges."""
    agency, bookings = small_season(seed)
    draw = random.Random(seed)
    most = BILLION // ((len(bookings) + 1) * len(agency["items"]))
    prices = [Decimal("0.01"), 1, Decimal("9999.99"), 10_000]
    agency["bag_kg"] = draw.choice([100, 10**6])
    for item in agency["items"].values():
        item.update(grams=draw.choice([1, 999, 100_000]), owned=draw.choice([0, most, BILLION]),
                    buy=draw.choice(prices), rent_per_week=draw.choice([0, *prices]))
    for laundry in agency["laundries"].values():
        laundry["kg_per_day"] = draw.choice([0, Decimal("0.001"), 100, Decimal("12345.678"), 10**6])
        laundry["prices"] = {item: draw.choice([0, *prices]) for item in laundry["prices"]}
    for linen in agency["villas"].values():
        linen.update({item: draw.choice([0, 1, most]) for item in linen})
    return Season(agency, bookings)


def with_closing_washes(season, prices_in_cents, seed):
    """Returns the season with one of these closing washes for each item."""
    draw = random.Random(seed)
    items = {name: {**item, "closing_wash": cents(draw.choice(prices_in_cents))}
             for name, item in season.agency["items"].items()}
    return Season({**season.agency, "items": items}, season.bookings)


def with_minimums(season, percents, seed=0):
    """Returns the season with a minimum for each laundry, at one of these shares of its capacity."""
    draw = random.Random(f"minimums {seed}")

    def minimum(laundry):
        grams = round(laundry["kg_per_day"] * 10 * draw.choice(percents))
        return Decimal(min(grams, BILLION)) / 1000

    laundries = {name: {**laundry, "min_kg": minimum(laundry)}
                 for name, laundry in season.agency["laundries"].items()}
    return Season({**season.agency, "laundries": laundries}, season.bookings)
