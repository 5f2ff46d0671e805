"""Does what the built program's printed report says, a day at a time, and checks every rule.

It works from the input files and the report's text alone, so it also covers the code that reads
and prints, which the proofs don't.
"""
import csv
import json
import math
import random
import re
import sys
from collections import Counter, defaultdict, namedtuple
from datetime import date
from decimal import Decimal
from fractions import Fraction

from .program import expect_refusal, run, write_files
from .seasons import BILLION, DAY, WEEKDAYS

DATE = r"\w{3} (\d{4}-\d\d-\d\d)"

# Pieces that are at a laundry, or are rented for a villa, from one day to another.
Spell = namedtuple("Spell", "first last place item pieces price")

# `counts` has each item's for each day, and for the day before the first.
Plan = namedtuple("Plan", "total floor closing counts loads rentals")


def euros(text):
    return Decimal(re.search(r"€([\d,.]*\d)", text)[1].replace(",", ""))


def cells(line):
    return re.split(r"  +", line.strip())


def groups(lines):
    """Returns each heading with the cells of the indented rows below it."""
    found = []
    for line in lines:
        if line.startswith(" "):
            found[-1][1].append(cells(line))
        elif line != "Nothing.":
            found.append((line, []))
    return found


def van_runs(van, day):
    is_usual = WEEKDAYS[day.weekday()] in van["weekdays"] or str(day) in van.get("extra_dates", [])
    return is_usual and str(day) not in van.get("off_dates", [])


def is_open(laundry, day):
    return (WEEKDAYS[day.weekday()] not in laundry.get("closed_weekdays", [])
            and str(day) not in laundry.get("closed_dates", []))


def days_from(first, agency):
    day = date.fromisoformat(first)
    return [day + n * DAY for n in range((date.fromisoformat(agency["closes"]) - day).days + 1)]


def is_reachable(agency, laundry):
    """Whether a load that's dropped off on the van's first call is ready by its last."""
    open_days = [day for day in days_from(agency["opens"], agency) if is_open(laundry, day)]
    calls = [at for at, day in enumerate(open_days) if van_runs(agency["van"], day)]
    return bool(calls) and calls[-1] - calls[0] >= laundry["turnaround_days"]


def accepts_some_load(agency, laundry):
    """Whether whole pieces can weigh from its minimum to its capacity."""
    least, most = (int(laundry.get(key, 0) * 1000) for key in ["min_kg", "kg_per_day"])
    weights = [agency["items"][name]["grams"] for name in laundry["prices"]]
    if least > most or any(most - most % grams >= max(least, 1) for grams in weights):
        return least <= most
    unit = math.gcd(*weights) or 1
    least, most = -(-least // unit), most // unit
    totals = 1  # This has a bit for each number of units that the pieces can weigh.
    for grams in weights:
        units = grams // unit
        while units <= most:
            totals |= (totals << units) & ((2 << most) - 1)
            units *= 2
    return totals >> max(least, 1) > 0


def is_above_changeover(agency, laundry):
    grams = sum(agency["items"][name]["grams"] * linen.get(name, 0)
                for linen in agency["villas"].values() for name in laundry["prices"])
    return laundry.get("min_kg", 0) * 1000 > grams


def closing_price(agency, name):
    """Returns None if the item has no closing wash, and no laundry can take it."""
    item = agency["items"][name]
    takers = [laundry for laundry in agency["laundries"].values()
              if name in laundry["prices"]
              and item["grams"] <= laundry["kg_per_day"] * 1000
              and is_reachable(agency, laundry) and accepts_some_load(agency, laundry)]
    usual = [laundry for laundry in takers if not is_above_changeover(agency, laundry)]
    prices = [laundry["prices"][name] for laundry in usual or takers]
    return item.get("closing_wash", min(prices, default=None))


def read_rentals(agency, lines):
    rentals = []
    for heading, rows in groups(lines):
        arrive, depart = map(date.fromisoformat, re.findall(DATE, heading))
        weeks = ((depart - arrive).days + 6) // 7
        for total, item, villas in rows:
            parts = [part.split(" for ") for part in villas.split(", ")]
            assert sum(int(pieces) for pieces, _ in parts) == int(total)
            price = weeks * agency["items"][item]["rent_per_week"]
            rentals += [Spell(arrive, depart, villa, item, int(pieces), int(pieces) * price)
                        for pieces, villa in parts]
    return rentals


def read_loads(agency, first, lines):
    """Checks each load's days, weight and bags."""
    loads, seen = [], set()
    for heading, rows in groups(lines):
        match = re.fullmatch(rf"{DATE} to (.+): ([\d,]+) bags?, ([\d.]+) kg, back {DATE}", heading)
        sent, back = date.fromisoformat(match[1]), date.fromisoformat(match[5])
        assert (sent, match[2]) not in seen, heading
        seen.add((sent, match[2]))
        laundry = agency["laundries"][match[2]]
        assert first <= str(sent) and str(back) <= agency["closes"], heading
        assert all(van_runs(agency["van"], day) and is_open(laundry, day) for day in (sent, back))
        worked = sum(is_open(laundry, sent + (n + 1) * DAY) for n in range((back - sent).days))
        assert worked >= laundry["turnaround_days"], heading

        grams = bag_count = 0
        for pieces, item, packing in rows:
            weight = agency["items"][item]["grams"]
            bags = re.findall(r"(\d+) bags? of (\d+)", packing.replace(",", ""))
            assert sum(int(count) * int(each) for count, each in bags) == int(pieces), heading
            assert all(int(each) * weight <= agency["bag_kg"] * 1000 for _, each in bags), heading
            bag_count += sum(int(count) for count, _ in bags)
            grams += int(pieces) * weight
            price = int(pieces) * laundry["prices"][item]
            loads.append(Spell(sent, back, match[2], item, int(pieces), price))
        assert bag_count == int(match[3].replace(",", "")), heading
        assert grams == Decimal(match[4]) * 1000 <= laundry["kg_per_day"] * 1000, heading
        assert grams >= laundry.get("min_kg", 0) * 1000, heading
    return loads


def add_stays(agency, bookings, rentals, moves):
    has_own, rented = set(), Counter()
    for rental in rentals:
        rented[rental.place, rental.first, rental.last, rental.item] += rental.pieces
    for booking in sorted(bookings, key=lambda booking: booking["villa"]):
        arrive, depart = date.fromisoformat(booking["arrive"]), date.fromisoformat(booking["depart"])
        for item, need in agency["villas"][booking["villa"]].items():
            hired = rented.pop((booking["villa"], arrive, depart, item), 0)
            assert hired <= need
            assert not (hired and (arrive, depart, item) in has_own), "the first villas rent"
            if hired < need:
                has_own.add((arrive, depart, item))
            moves[arrive, item].update(own_on=need - hired, rented_on=hired)
            moves[depart, item].update(own_off=need - hired, rented_off=hired)
    assert not rented, "these are rented for no booking"


def under_way(bookings, day):
    return [booking for booking in bookings if booking["arrive"] < day <= booking["depart"]]


def counted(agency, bookings, stocktake, item):
    """Returns the item's clean, own in-use, dirty, away and rented pieces at the stocktake."""
    needed = sum(agency["villas"][booking["villa"]].get(item, 0)
                 for booking in under_way(bookings, stocktake["date"]))
    rented = sum(linen.get(item, 0) for linen in stocktake["rented"].values())
    away = sum(load["pieces"].get(item, 0) for load in stocktake["away"])
    return stocktake["clean"][item], needed - rented, stocktake["dirty"][item], away, rented


def add_stocktake(agency, bookings, stocktake, loads, rentals, moves):
    """Adds the loads that are away and the stays that are under way, which are already paid for."""
    eve = date.fromisoformat(stocktake["date"]) - DAY
    for load in stocktake["away"]:
        loads += [Spell(eve, date.fromisoformat(load["back"]), load["laundry"], item, pieces, 0)
                  for item, pieces in load["pieces"].items()]
    for booking in under_way(bookings, stocktake["date"]):
        villa, depart = booking["villa"], date.fromisoformat(booking["depart"])
        for item, need in agency["villas"][villa].items():
            hired = stocktake["rented"].get(villa, {}).get(item, 0)
            rentals.append(Spell(eve, depart, villa, item, hired, 0))
            moves[depart, item].update(own_off=need - hired, rented_off=hired)


def follow(days, item, start, bought, moves):
    """Returns the item's clean, in-use, dirty, at-laundry, held and rented counts for each day."""
    clean, own, dirty, away, rented = start
    clean += bought
    stock, eve = clean + own + dirty + away, str(days[0] - DAY)
    counts = {(eve, item): [clean, own + rented, dirty, away, stock + rented, rented]}
    for day in days:
        moved = moves[day, item]
        assert moved["sent"] <= dirty, f"{day}: {item} is sent before it's dirty"
        assert moved["own_on"] <= clean + moved["back"], f"{day}: {item} is used before it's back"
        clean += moved["back"] - moved["own_on"]
        own += moved["own_on"] - moved["own_off"]
        dirty += moved["own_off"] - moved["sent"]
        away += moved["sent"] - moved["back"]
        rented += moved["rented_on"] - moved["rented_off"]
        counts[str(day), item] = [clean, own + rented, dirty, away, stock + rented, rented]
    return counts


def tightest_rows(agency, moves, counts):
    """Returns the cells that the list of tightest dates should have."""
    by_day = defaultdict(list)
    for (day, item), moved in moves.items():
        if needed := moved["own_on"] + moved["rented_on"]:
            left, place = counts[str(day), item][0], list(agency["items"]).index(item)
            rank = (Fraction(left - moved["rented_on"], needed), -needed, day, place)
            numbers = map(str, [needed, moved["rented_on"], moved["back"], left])
            by_day[day].append((rank, [f"{day:%a %Y-%m-%d}", item, *numbers]))
    return [row for _, row in sorted(map(min, by_day.values()))[:10]]


def replay(season, stocktake=None):
    agency, bookings = season
    arguments = write_files(season, stocktake)
    parts = [part.splitlines() for part in run(*arguments).split("\n\n")]
    report = {part[0]: part[1:] for part in parts}
    start = stocktake or {
        "date": agency["opens"], "dirty": Counter(), "away": [], "rented": {},
        "clean": {name: item["owned"] for name, item in agency["items"].items()}}
    first = start["date"]
    assert re.findall(DATE, parts[0][0]) == [first, agency["closes"]]
    stay_count = sum(booking["depart"] >= first for booking in bookings)
    assert int(parts[0][0].split()[3].replace(",", "")) == stay_count

    moves = defaultdict(Counter)
    rentals = read_rentals(agency, report["RENT"])
    loads = read_loads(agency, first, report["BAGS TO SEND"])
    add_stays(agency, [stay for stay in bookings if stay["arrive"] >= first], rentals, moves)
    add_stocktake(agency, bookings, start, loads, rentals, moves)
    for load in loads:
        moves[load.first, load.item]["sent"] += load.pieces
        moves[load.last, load.item]["back"] += load.pieces

    buying, closing, counts = 0, 0, {}
    table = report["BUY NOW" if stocktake else "BUY BEFORE THE SEASON"]
    purchases = {name: row for name, *row in map(cells, table[1:])}
    for name, item in agency["items"].items():
        pieces = counted(agency, bookings, start, name)
        *shown, bought, stock = map(int, purchases[name][:-1])
        assert shown == [item["owned"], *([sum(pieces[:4])] if stocktake else [])], name
        assert stock == shown[-1] + bought, name
        assert euros(purchases[name][-1]) == bought * item["buy"], name
        counts.update(follow(days_from(first, agency), name, pieces, bought, moves))
        buying += bought * item["buy"]
        closing += counts[agency["closes"], name][2] * closing_price(agency, name)

    printed = list(csv.reader(run("--counts", *arguments).splitlines()))[1:]
    assert ({(day, item): list(map(int, row)) for day, item, *row in printed}
            == {(day, item): row for (day, item), row in counts.items() if day >= first})

    assert list(map(cells, report["TIGHTEST DATES"][1:])) == tightest_rows(agency, moves, counts)

    *lines, verdict = report["COST"]
    renting, washing = (sum(spell.price for spell in spells) for spells in (rentals, loads))
    total = buying + renting + washing + closing
    assert list(map(euros, lines)) == [buying, renting, washing, closing, total]
    floor = total if verdict == "No plan is cheaper." else euros(verdict)
    assert floor < total or verdict == "No plan is cheaper."
    return Plan(total, floor, closing, counts, loads, rentals)


def check_expected(season, plan, day, stocktake=None):
    """Checks that --expect prints what the plan has that morning, in order, and returns that."""
    def pieces_by(key, spells):
        found = defaultdict(Counter)
        for spell in sorted(spells, key=lambda spell: list(agency["items"]).index(spell.item)):
            if spell.first < day <= spell.last and spell.pieces:
                found[key(spell)][spell.item] += spell.pieces
        return sorted(found.items())

    agency, bookings = season
    laundries = list(agency["laundries"])
    away = pieces_by(lambda load: (load.last, laundries.index(load.place)), plan.loads)
    rented = {stay["villa"]: {} for stay in under_way(bookings, str(day))}
    rented.update(pieces_by(lambda rental: rental.place, plan.rentals))
    expected = {
        "date": str(day),
        "clean": {item: plan.counts[str(day - DAY), item][0] for item in agency["items"]},
        "dirty": {item: plan.counts[str(day - DAY), item][2] for item in agency["items"]},
        "away": [{"laundry": laundries[at], "back": str(back), "pieces": pieces}
                 for (back, at), pieces in away],
        "rented": dict(sorted(rented.items()))}
    printed = json.loads(run("--expect", str(day), *write_files(season, stocktake)))
    assert json.dumps(printed) == json.dumps(expected), (printed, expected)
    return printed


def upset(agency, bookings, stocktake, draw):
    """Loses and soils pieces, moves and repeats loads, and changes what's rented."""
    for item in agency["items"]:
        soiled = draw.randint(0, stocktake["clean"][item])
        stocktake["clean"][item] = draw.randint(0, stocktake["clean"][item] - soiled)
        stocktake["dirty"][item] = draw.randint(0, stocktake["dirty"][item]) + soiled
    stocktake["away"] += map(dict, stocktake["away"][:draw.randint(0, 1)])
    for load in stocktake["away"]:
        laundry = agency["laundries"][load["laundry"]]
        calls = [day for day in days_from(stocktake["date"], agency)
                 if van_runs(agency["van"], day) and is_open(laundry, day)]
        load["back"] = str(draw.choice(calls[:4]))
    stocktake["rented"] = {
        stay["villa"]: {item: draw.randint(0, need)
                        for item, need in agency["villas"][stay["villa"]].items()
                        if "rent_per_week" in agency["items"][item]}
        for stay in under_way(bookings, stocktake["date"]) if draw.random() < 0.5}


def replay_again(season, plan, seed):
    """Goes through the weekly round on a drawn day. Returns the plan from the upset stocktake."""
    agency, bookings = season
    draw = random.Random(f"stocktake {seed}")
    day = draw.choice(days_from(agency["opens"], agency))
    stocktake = check_expected(season, plan, day)

    # The rest of the first plan is one way to go on, and any way to go on completes the first plan.
    left = plan.closing + sum(spell.price for spell in plan.loads + plan.rentals
                              if spell.first >= day)
    rest = replay(season, stocktake)
    assert rest.floor <= left and plan.floor <= plan.total - left + rest.total

    upset(agency, bookings, stocktake, draw)
    for item in agency["items"]:
        if sum(counted(agency, bookings, stocktake, item)[:4]) > BILLION:
            expect_refusal(season, [item, "stock"], stocktake)
            for pieces in [stocktake["clean"], stocktake["dirty"],
                           *(load["pieces"] for load in stocktake["away"])]:
                pieces[item] = 0
    rest = replay(season, stocktake)
    later = draw.choice(days_from(str(day), agency)[:10])
    check_expected(season, rest, later, stocktake)
    return rest


def replay_within(title, season, widest_gap):
    whole = replay(season)
    rest = replay_again(season, whole, seed=0)
    for name, plan in [(title, whole), ("the rest of it", rest)]:
        print(f"{name} costs {plan.total}, and the floor is {plan.floor}")
        assert (plan.total - plan.floor) / plan.total <= widest_gap


def mend_mistakes(season):
    """Checks that each mistake in the drawn agency is refused, and mends it as its writer would."""
    agency = season.agency
    lists = [(agency["van"][key], [key]) for key in ["extra_dates", "off_dates"]
             if key in agency["van"]]
    lists += [(laundry["closed_dates"], ["closed_dates", name])
              for name, laundry in agency["laundries"].items()]
    for dates, words in lists:
        for stray in [day for day in dates if not agency["opens"] <= day <= agency["closes"]]:
            expect_refusal(season, [stray, *words])
            dates.remove(stray)
    for name, item in agency["items"].items():
        if closing_price(agency, name) is None:
            expect_refusal(season, [name, "closing_wash"])
            item["closing_wash"] = min(laundry["prices"][name]
                                       for laundry in agency["laundries"].values()
                                       if name in laundry["prices"])


def replay_many(title, count, draw_season, again=False):
    """Replays a season for each seed, and returns how far each plan is above its floor, sorted."""
    gaps = []
    for seed in range(count):
        season = draw_season(seed)
        try:
            mend_mistakes(season)
            plan = replay(season)
            if again:
                plan = replay_again(season, plan, seed)
        except Exception:
            print(f"{title}: seed {seed} failed", file=sys.stderr)
            raise
        gaps.append(plan.total / plan.floor - 1 if plan.total > plan.floor else 0)
    gaps.sort()
    print(f"{title}: {count} seasons, median {gaps[count // 2]:.1%}, worst {gaps[-1]:.1%}")
    return gaps
