#!/usr/bin/env python3
"""Does what the built program's printed report says, a day at a time, and checks every rule.

It works from the input files and the report's text alone, so it also covers the code that reads
and prints, which the proofs don't. Given VILLAS ITEMS DAYS, it tries just a season of that size.
Given --gaps, it measures how far plans are above the floor, for the table in README.md.
"""
import csv
import json
import os
import random
import re
import subprocess
import sys
from collections import Counter, defaultdict
from datetime import date, timedelta
from decimal import Decimal
from fractions import Fraction

DAY = timedelta(days=1)
WEEKDAYS = ["mon", "tue", "wed", "thu", "fri", "sat", "sun"]
DATE = r"\w{3} (\d{4}-\d\d-\d\d)"


def run(*arguments):
    return subprocess.check_output([os.environ["PROGRAM"], *arguments], encoding="utf-8")


def euros(text):
    return Decimal(re.search(r"€([\d,.]*\d)", text)[1].replace(",", ""))


def cells(line):
    return re.split(r"  +", line.strip())


def groups(lines):
    """Returns each heading with the cells of the indented rows below it."""
    found = []
    for line in lines:
        if line.startswith(" "):
            found[-1][1].append(cells(line))
        elif line != "Nothing.":
            found.append((line, []))
    return found


def van_runs(van, day):
    is_usual = WEEKDAYS[day.weekday()] in van["weekdays"] or str(day) in van.get("extra_dates", [])
    return is_usual and str(day) not in van.get("off_dates", [])


def is_open(laundry, day):
    return (WEEKDAYS[day.weekday()] not in laundry.get("closed_weekdays", [])
            and str(day) not in laundry.get("closed_dates", []))


def is_reachable(agency, laundry):
    """Whether a load that's dropped off on the van's first call is ready by its last."""
    opens = date.fromisoformat(agency["opens"])
    days = [opens + n * DAY for n in range((date.fromisoformat(agency["closes"]) - opens).days + 1)]
    open_days = [day for day in days if is_open(laundry, day)]
    calls = [at for at, day in enumerate(open_days) if van_runs(agency["van"], day)]
    return bool(calls) and calls[-1] - calls[0] >= laundry["turnaround_days"]


def closing_price(agency, name):
    """Returns None if the item has no closing wash, and no laundry can take it."""
    item = agency["items"][name]
    prices = [laundry["prices"][name] for laundry in agency["laundries"].values()
              if name in laundry["prices"]
              and item["grams"] <= Decimal(str(laundry["kg_per_day"])) * 1000
              and is_reachable(agency, laundry)]
    return item.get("closing_wash", min(prices, default=None))


def read_rentals(agency, lines):
    """Returns the pieces that are rented for each villa, stay and item, and their price."""
    rented, price = Counter(), 0
    for heading, rows in groups(lines):
        arrive, depart = map(date.fromisoformat, re.findall(DATE, heading))
        weeks = ((depart - arrive).days + 6) // 7
        for total, item, villas in rows:
            parts = [part.split(" for ") for part in villas.split(", ")]
            assert sum(int(pieces) for pieces, _ in parts) == int(total)
            for pieces, villa in parts:
                rented[villa, arrive, depart, item] += int(pieces)
            price += int(total) * weeks * agency["items"][item]["rent_per_week"]
    return rented, price


def read_loads(agency, lines, moves):
    """Checks each load's days, weight and bags, adds it to the moves, and returns the price."""
    price, seen = 0, set()
    for heading, rows in groups(lines):
        match = re.fullmatch(rf"{DATE} to (.+): ([\d,]+) bags?, ([\d.]+) kg, back {DATE}", heading)
        sent, back = date.fromisoformat(match[1]), date.fromisoformat(match[5])
        assert (sent, match[2]) not in seen, heading
        seen.add((sent, match[2]))
        laundry = agency["laundries"][match[2]]
        assert agency["opens"] <= str(sent) and str(back) <= agency["closes"], heading
        assert all(van_runs(agency["van"], day) and is_open(laundry, day) for day in (sent, back))
        worked = sum(is_open(laundry, sent + (n + 1) * DAY) for n in range((back - sent).days))
        assert worked >= laundry["turnaround_days"], heading

        grams = bag_count = 0
        for pieces, item, packing in rows:
            weight = agency["items"][item]["grams"]
            bags = re.findall(r"(\d+) bags? of (\d+)", packing.replace(",", ""))
            assert sum(int(count) * int(each) for count, each in bags) == int(pieces), heading
            assert all(int(each) * weight <= agency["bag_kg"] * 1000 for _, each in bags), heading
            bag_count += sum(int(count) for count, _ in bags)
            grams += int(pieces) * weight
            price += int(pieces) * laundry["prices"][item]
            moves[sent, item]["sent"] += int(pieces)
            moves[back, item]["back"] += int(pieces)
        assert bag_count == int(match[3].replace(",", "")), heading
        assert grams == Decimal(match[4]) * 1000 <= laundry["kg_per_day"] * 1000, heading
    return price


def add_stays(agency, bookings, rented, moves):
    has_own = set()
    for booking in sorted(bookings, key=lambda booking: booking["villa"]):
        arrive, depart = date.fromisoformat(booking["arrive"]), date.fromisoformat(booking["depart"])
        for item, need in agency["villas"][booking["villa"]].items():
            hired = rented.pop((booking["villa"], arrive, depart, item), 0)
            assert hired <= need
            assert not (hired and (arrive, depart, item) in has_own), "the first villas rent"
            if hired < need:
                has_own.add((arrive, depart, item))
            moves[arrive, item].update(own_on=need - hired, rented_on=hired)
            moves[depart, item].update(own_off=need - hired, rented_off=hired)
    assert not rented, "these are rented for no booking"


def follow(agency, item, stock, moves):
    """Returns the item's clean, in-use, dirty, at-laundry, held and rented counts for each day."""
    clean, own, dirty, away, rented, counts = stock, 0, 0, 0, 0, {}
    day = date.fromisoformat(agency["opens"])
    while str(day) <= agency["closes"]:
        moved = moves[day, item]
        assert moved["sent"] <= dirty, f"{day}: {item} is sent before it's dirty"
        assert moved["own_on"] <= clean + moved["back"], f"{day}: {item} is used before it's back"
        clean += moved["back"] - moved["own_on"]
        own += moved["own_on"] - moved["own_off"]
        dirty += moved["own_off"] - moved["sent"]
        away += moved["sent"] - moved["back"]
        rented += moved["rented_on"] - moved["rented_off"]
        counts[str(day), item] = [clean, own + rented, dirty, away, stock + rented, rented]
        day += DAY
    return counts


def tightest_rows(agency, moves, counts):
    """Returns the cells that the list of tightest dates should have."""
    by_day = defaultdict(list)
    for (day, item), moved in moves.items():
        if needed := moved["own_on"] + moved["rented_on"]:
            left, place = counts[str(day), item][0], list(agency["items"]).index(item)
            rank = (Fraction(left - moved["rented_on"], needed), -needed, day, place)
            numbers = map(str, [needed, moved["rented_on"], moved["back"], left])
            by_day[day].append((rank, [f"{day:%a %Y-%m-%d}", item, *numbers]))
    return [row for _, row in sorted(map(min, by_day.values()))[:10]]


def replay(agency_path, bookings_path):
    """Returns the plan's cost and the floor."""
    with open(agency_path, encoding="utf-8") as file:
        agency = json.load(file, parse_float=Decimal)
    with open(bookings_path, encoding="utf-8") as file:
        bookings = list(csv.DictReader(file))
    parts = [part.splitlines() for part in run(agency_path, bookings_path).split("\n\n")]
    report = {part[0]: part[1:] for part in parts}

    moves = defaultdict(Counter)
    rented, renting = read_rentals(agency, report["RENT"])
    washing = read_loads(agency, report["BAGS TO SEND"], moves)
    add_stays(agency, bookings, rented, moves)

    buying, closing, counts = 0, 0, {}
    purchases = {name: row for name, *row in map(cells, report["BUY BEFORE THE SEASON"][1:])}
    for name, item in agency["items"].items():
        owned, bought, stock = map(int, purchases[name][:3])
        assert (owned, stock) == (item["owned"], owned + bought), name
        assert euros(purchases[name][3]) == bought * item["buy"], name
        counts.update(follow(agency, name, stock, moves))
        buying += bought * item["buy"]
        closing += counts[agency["closes"], name][2] * closing_price(agency, name)

    printed = list(csv.reader(run("--counts", agency_path, bookings_path).splitlines()))[1:]
    assert {(day, item): list(map(int, row)) for day, item, *row in printed} == counts

    assert list(map(cells, report["TIGHTEST DATES"][1:])) == tightest_rows(agency, moves, counts)

    *lines, verdict = report["COST"]
    total = buying + renting + washing + closing
    assert list(map(euros, lines)) == [buying, renting, washing, closing, total]
    floor = total if verdict == "No plan is cheaper." else euros(verdict)
    assert floor < total or verdict == "No plan is cheaper."
    return total, floor


def replay_within(agency_path, bookings_path, widest_gap):
    total, floor = replay(agency_path, bookings_path)
    print(f"{bookings_path} costs {total}, and the floor is {floor}")
    assert (total - floor) / total <= widest_gap


def write_busy_season(villa_count, item_count, day_count, seed=1):
    """Writes a season whose laundries can't keep up. Most villas change over on Saturdays."""
    draw, opens = random.Random(seed), date(2027, 4, 3)
    items = {}
    for number in range(item_count):
        buy = draw.randint(3, 20)
        items[f"item {number}"] = {
            "grams": draw.randint(100, 900), "owned": villa_count * draw.randint(2, 8), "buy": buy,
            **({"rent_per_week": buy * draw.randint(20, 40) / 100} if number % 4 else {})}
    villas = {f"villa {number}": {item: draw.randint(0, 8) for item in items}
              for number in range(villa_count)}
    weekly_kg = sum(items[item]["grams"] * need
                    for linen in villas.values() for item, need in linen.items()) // 1000
    holidays = ["2027-06-24"] if date(2027, 6, 24) < opens + day_count * DAY else []

    def laundry(days, percent_of_week, price_factor):
        return {"turnaround_days": days, "kg_per_day": weekly_kg * percent_of_week // 100,
                "closed_weekdays": ["sun"], "closed_dates": holidays,
                "prices": {name: item["buy"] * draw.randint(5, 8) * price_factor / 100
                           for name, item in items.items()}}

    with open("agency.json", "w") as file:
        json.dump({"opens": str(opens), "closes": str(opens + (day_count - 1) * DAY), "bag_kg": 15,
                   "van": {"weekdays": ["mon", "tue", "thu", "fri", "sat"]},
                   "items": items, "villas": villas,
                   "laundries": {"Slow": laundry(4, 10, 1), "Express": laundry(1, 4, 2)}}, file)
    with open("bookings.csv", "w") as file:
        file.write("villa,arrive,depart\n")
        for villa in villas:
            day, lengths = 0, [7, 7, 7, 14] if draw.random() < 0.8 else range(1, 15)
            while (end := day + draw.choice(lengths)) < day_count:
                if draw.random() > 1.4 * abs(day / day_count - 0.5):
                    file.write(f"{villa},{opens + day * DAY},{opens + end * DAY}\n")
                day = end


def write_small_season(seed):
    """Writes up to six villas and ten weeks, with odd calendars, prices and capacities."""
    draw = random.Random(seed)
    opens, day_count = date(2027, 12, 1) + draw.randrange(100) * DAY, draw.randint(2, 70)

    def some_dates():
        count = draw.randint(0, 4)
        return [str(opens + draw.randint(-2, day_count + 1) * DAY) for _ in range(count)]

    def price(most_cents):
        return draw.randint(0, most_cents) / 100

    items = {f"item {number}": {
        "grams": draw.randint(100, 1500), "owned": draw.randint(0, 20),
        "buy": draw.randint(1, 2000) / 100,
        **({"rent_per_week": price(600)} if draw.random() < 0.7 else {})}
        for number in range(draw.randint(1, 4))}
    laundries = {f"laundry {number}": {
        "turnaround_days": draw.randint(1, 5), "kg_per_day": draw.randint(0, 120) / 10,
        "closed_weekdays": draw.sample(WEEKDAYS, draw.randint(0, 2)), "closed_dates": some_dates(),
        "prices": {item: price(250) for item in items if number == 0 or draw.random() < 0.7}}
        for number in range(draw.randint(1, 3))}
    villas = {f"villa {number}": {item: draw.randint(0, 8) for item in items if draw.random() < 0.9}
              for number in range(draw.randint(1, 6))}
    van = {"weekdays": draw.sample(WEEKDAYS, draw.randint(0, 7)),
           "extra_dates": some_dates(), "off_dates": some_dates()}
    with open("agency.json", "w") as file:
        json.dump({"opens": str(opens), "closes": str(opens + (day_count - 1) * DAY),
                   "bag_kg": draw.randint(15, 60) / 10, "van": van, "items": items,
                   "villas": villas, "laundries": laundries}, file)

    rows = []
    for villa in villas:
        day = 0
        while (end := day + draw.choice([1, 2, 3, 7, 7, 7, 7, 8, 14, 15])) < day_count:
            if draw.random() < 0.8:
                rows.append(f"{villa},{opens + day * DAY},{opens + end * DAY}\n")
            day = end
    draw.shuffle(rows)
    with open("bookings.csv", "w") as file:
        file.writelines(["villa,arrive,depart\n", *rows])


def write_extreme_season(seed):
    """Writes a small season whose prices, weights and counts are at the ends of their ranges."""
    write_small_season(seed)
    with open("agency.json") as file, open("bookings.csv") as bookings:
        agency, draw = json.load(file), random.Random(seed)
        most = 10**9 // (len(bookings.readlines()) * len(agency["items"]))

    prices = [0.01, 1, 9999.99, 10_000]
    agency["bag_kg"] = draw.choice([100, 10**6])
    for item in agency["items"].values():
        item.update(grams=draw.choice([1, 999, 100_000]), owned=draw.choice([0, most, 10**9]),
                    buy=draw.choice(prices), rent_per_week=draw.choice([0, *prices]))
    for laundry in agency["laundries"].values():
        laundry["kg_per_day"] = draw.choice([0, 0.001, 100, 12_345.678, 10**6])
        laundry["prices"] = {item: draw.choice([0, *prices]) for item in laundry["prices"]}
    for linen in agency["villas"].values():
        linen.update({item: draw.choice([0, 1, most]) for item in linen})
    with open("agency.json", "w") as file:
        json.dump(agency, file)


def with_closing_washes(write_season, prices):
    """Returns a writer of the same seasons, in which each item's closing wash is one of these."""
    def write(seed):
        write_season(seed)
        with open("agency.json") as file:
            agency, draw = json.load(file), random.Random(seed)
        for item in agency["items"].values():
            item["closing_wash"] = draw.choice(prices)
        with open("agency.json", "w") as file:
            json.dump(agency, file)
    return write


def expect_refusal(agency, *words):
    with open("refused.json", "w") as file:
        json.dump(agency, file)
    ended = subprocess.run([os.environ["PROGRAM"], "refused.json", "bookings.csv"],
                           capture_output=True, encoding="utf-8")
    assert (ended.returncode, ended.stdout) == (1, ""), ended
    assert all(word in ended.stderr for word in words), ended


def mend_mistakes():
    """Checks that each mistake in the drawn agency is refused, and mends it as its writer would."""
    with open("agency.json") as file:
        agency = json.load(file)
    lists = [(agency["van"][key], [key]) for key in ["extra_dates", "off_dates"]
             if key in agency["van"]]
    lists += [(laundry["closed_dates"], ["closed_dates", name])
              for name, laundry in agency["laundries"].items()]
    for dates, words in lists:
        for stray in [day for day in dates if not agency["opens"] <= day <= agency["closes"]]:
            expect_refusal(agency, stray, *words)
            dates.remove(stray)
    for name, item in agency["items"].items():
        if closing_price(agency, name) is None:
            expect_refusal(agency, name, "closing_wash")
            item["closing_wash"] = min(laundry["prices"][name]
                                       for laundry in agency["laundries"].values()
                                       if name in laundry["prices"])
    with open("agency.json", "w") as file:
        json.dump(agency, file)


def replay_many(title, count, write_season):
    """Replays a season for each seed, and returns how far each plan is above its floor, sorted."""
    gaps = []
    for seed in range(count):
        write_season(seed)
        try:
            mend_mistakes()
            total, floor = replay("agency.json", "bookings.csv")
        except Exception:
            print(f"{title}: seed {seed} failed", file=sys.stderr)
            raise
        gaps.append(total / floor - 1 if total > floor else 0)
    gaps.sort()
    print(f"{title}: {count} seasons, median {gaps[count // 2]:.1%}, worst {gaps[-1]:.1%}")
    return gaps


if sys.argv[1:] == ["--gaps"]:
    replay_many("up to 6 villas and 10 weeks", 3000, write_small_season)
    for villas, weeks in [(6, 10), (20, 20), (50, 20), (100, 26)]:
        replay_many(f"{villas} villas, {weeks} weeks, overloaded", 30,
                    lambda seed: write_busy_season(villas, 5, 7 * weeks, seed))
    sys.exit()

if len(sys.argv) == 1:
    example = os.path.join(os.path.dirname(os.path.abspath(__file__)), "..", "example")
    replay_within(f"{example}/agency.json", f"{example}/bookings.csv", widest_gap=0.001)
    small_gaps = replay_many("small seasons", 100, write_small_season)
    assert small_gaps.count(0) >= 80 and small_gaps[-1] <= 0.03
    replay_many("extreme seasons", 100, write_extreme_season)
    replay_many("small seasons with closing washes", 100,
                with_closing_washes(write_small_season, [0, 0.4, 1, 2.5, 6, 30]))
    replay_many("extreme seasons with closing washes", 100,
                with_closing_washes(write_extreme_season, [0, 0.01, 9999.99, 10_000]))
write_busy_season(*(list(map(int, sys.argv[1:])) or [100, 6, 183]))
replay_within("agency.json", "bookings.csv", widest_gap=0.02)
