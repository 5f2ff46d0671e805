"""Does what the built program's printed report says, a day at a time, and checks every rule.

It works from the input files and the report's text alone, so it also covers the code that reads
and prints, which the proofs don't.
"""
import csv
import re
from collections import Counter, defaultdict, namedtuple
from datetime import date
from decimal import Decimal
from fractions import Fraction

from .program import run, write_files
from .rules import closing_price, days_from, is_open, under_way, van_runs
from .seasons import DAY

DATE = r"\w{3} (\d{4}-\d\d-\d\d)"

# Pieces that are at a laundry, or are rented for a villa, from one day to another.
Spell = namedtuple("Spell", "first last place item pieces price")

# `counts` has each item's Counts for each day, and for the day before the first.
Plan = namedtuple("Plan", "total floor closing counts loads rentals")


class Counts(namedtuple("Counts", "clean in_use dirty at_laundry held rented")):
    """One item's row of `--counts`. Rented pieces are part of both `in_use` and `held`."""

    @property
    def stock(self):
        """The pieces that are ours."""
        return self.held - self.rented


def euros(text):
    return Decimal(re.search(r"€([\d,.]*\d)", text)[1].replace(",", ""))


def cells(line):
    return re.split(r"  +", line.strip())


def groups(lines):
    """Returns each heading with the cells of the indented rows below it."""
    found = []
    for line in lines:
        if line.startswith(" "):
            found[-1][1].append(cells(line))
        elif line != "Nothing.":
            found.append((line, []))
    return found


def read_rentals(agency, lines):
    rentals = []
    for heading, rows in groups(lines):
        arrive, depart = map(date.fromisoformat, re.findall(DATE, heading))
        weeks = ((depart - arrive).days + 6) // 7
        for total, item, villas in rows:
            parts = [part.split(" for ") for part in villas.split(", ")]
            assert sum(int(pieces) for pieces, _ in parts) == int(total)
            price = weeks * agency["items"][item]["rent_per_week"]
            rentals += [Spell(arrive, depart, villa, item, int(pieces), int(pieces) * price)
                        for pieces, villa in parts]
    return rentals


def read_loads(agency, first, lines):
    """Checks each load's days, weight and bags."""
    loads, seen = [], set()
    for heading, rows in groups(lines):
        match = re.fullmatch(rf"{DATE} to (.+): ([\d,]+) bags?, ([\d.]+) kg, back {DATE}", heading)
        sent, back = date.fromisoformat(match[1]), date.fromisoformat(match[5])
        assert (sent, match[2]) not in seen, heading
        seen.add((sent, match[2]))
        laundry = agency["laundries"][match[2]]
        assert first <= str(sent) and str(back) <= agency["closes"], heading
        assert all(van_runs(agency["van"], day) and is_open(laundry, day) for day in (sent, back))
        worked = sum(is_open(laundry, sent + (n + 1) * DAY) for n in range((back - sent).days))
        assert worked >= laundry["turnaround_days"], heading

        grams = bag_count = 0
        for pieces, item, packing in rows:
            weight = agency["items"][item]["grams"]
            bags = re.findall(r"(\d+) bags? of (\d+)", packing.replace(",", ""))
            assert sum(int(count) * int(each) for count, each in bags) == int(pieces), heading
            assert all(int(each) * weight <= agency["bag_kg"] * 1000 for _, each in bags), heading
            bag_count += sum(int(count) for count, _ in bags)
            grams += int(pieces) * weight
            price = int(pieces) * laundry["prices"][item]
            loads.append(Spell(sent, back, match[2], item, int(pieces), price))
        assert bag_count == int(match[3].replace(",", "")), heading
        assert grams == Decimal(match[4]) * 1000 <= laundry["kg_per_day"] * 1000, heading
        assert grams >= laundry.get("min_kg", 0) * 1000, heading
    return loads


def add_stays(agency, bookings, rentals, moves):
    has_own, rented = set(), Counter()
    for rental in rentals:
        rented[rental.place, rental.first, rental.last, rental.item] += rental.pieces
    for booking in sorted(bookings, key=lambda booking: booking["villa"]):
        arrive, depart = date.fromisoformat(booking["arrive"]), date.fromisoformat(booking["depart"])
        for item, need in agency["villas"][booking["villa"]].items():
            hired = rented.pop((booking["villa"], arrive, depart, item), 0)
            assert hired <= need
            assert not (hired and (arrive, depart, item) in has_own), "the first villas rent"
            if hired < need:
                has_own.add((arrive, depart, item))
            moves[arrive, item].update(own_on=need - hired, rented_on=hired)
            moves[depart, item].update(own_off=need - hired, rented_off=hired)
    assert not rented, "these are rented for no booking"


def counted(agency, bookings, stocktake, item):
    """Returns the item's counts at the stocktake."""
    needed = sum(agency["villas"][booking["villa"]].get(item, 0)
                 for booking in under_way(bookings, stocktake["date"]))
    rented = sum(linen.get(item, 0) for linen in stocktake["rented"].values())
    away = sum(load["pieces"].get(item, 0) for load in stocktake["away"])
    clean, dirty = stocktake["clean"][item], stocktake["dirty"][item]
    return Counts(clean=clean, in_use=needed, dirty=dirty, at_laundry=away,
                  held=clean + needed + dirty + away, rented=rented)


def add_stocktake(agency, bookings, stocktake, loads, rentals, moves):
    """Adds the loads that are away and the stays that are under way, which are already paid for."""
    eve = date.fromisoformat(stocktake["date"]) - DAY
    for load in stocktake["away"]:
        loads += [Spell(eve, date.fromisoformat(load["back"]), load["laundry"], item, pieces, 0)
                  for item, pieces in load["pieces"].items()]
    for booking in under_way(bookings, stocktake["date"]):
        villa, depart = booking["villa"], date.fromisoformat(booking["depart"])
        for item, need in agency["villas"][villa].items():
            hired = stocktake["rented"].get(villa, {}).get(item, 0)
            rentals.append(Spell(eve, depart, villa, item, hired, 0))
            moves[depart, item].update(own_off=need - hired, rented_off=hired)


def follow(days, item, start, bought, moves):
    """Returns the item's counts for each day, and for the day before the first."""
    now = start._replace(clean=start.clean + bought, held=start.held + bought)
    counts = {(str(days[0] - DAY), item): now}
    for day in days:
        moved = moves[day, item]
        on_shelf = now.clean + moved["back"]
        assert moved["sent"] <= now.dirty, f"{day}: {item} is sent before it's dirty"
        assert moved["own_on"] <= on_shelf, f"{day}: {item} is used before it's back"
        more_rented = moved["rented_on"] - moved["rented_off"]
        now = Counts(clean=on_shelf - moved["own_on"],
                     in_use=now.in_use + moved["own_on"] - moved["own_off"] + more_rented,
                     dirty=now.dirty + moved["own_off"] - moved["sent"],
                     at_laundry=now.at_laundry + moved["sent"] - moved["back"],
                     held=now.held + more_rented,
                     rented=now.rented + more_rented)
        counts[str(day), item] = now
    return counts


def tightest_rows(agency, moves, counts):
    """Returns the cells that the list of tightest dates should have."""
    by_day = defaultdict(list)
    for (day, item), moved in moves.items():
        if needed := moved["own_on"] + moved["rented_on"]:
            left, place = counts[str(day), item].clean, list(agency["items"]).index(item)
            rank = (Fraction(left - moved["rented_on"], needed), -needed, day, place)
            numbers = map(str, [needed, moved["rented_on"], moved["back"], left])
            by_day[day].append((rank, [f"{day:%a %Y-%m-%d}", item, *numbers]))
    return [row for _, row in sorted(map(min, by_day.values()))[:10]]


def replay(season, stocktake=None):
    """Checks the report and the daily counts that the program prints, and returns their Plan."""
    agency, bookings = season
    arguments = write_files(season, stocktake)
    parts = [part.splitlines() for part in run(*arguments).split("\n\n")]
    report = {part[0]: part[1:] for part in parts}
    start = stocktake or {
        "date": agency["opens"], "dirty": Counter(), "away": [], "rented": {},
        "clean": {name: item["owned"] for name, item in agency["items"].items()}}
    first = start["date"]
    assert re.findall(DATE, parts[0][0]) == [first, agency["closes"]]
    stay_count = sum(booking["depart"] >= first for booking in bookings)
    assert int(parts[0][0].split()[3].replace(",", "")) == stay_count

    moves = defaultdict(Counter)
    rentals = read_rentals(agency, report["RENT"])
    loads = read_loads(agency, first, report["BAGS TO SEND"])
    add_stays(agency, [stay for stay in bookings if stay["arrive"] >= first], rentals, moves)
    add_stocktake(agency, bookings, start, loads, rentals, moves)
    for load in loads:
        moves[load.first, load.item]["sent"] += load.pieces
        moves[load.last, load.item]["back"] += load.pieces

    buying, closing, counts = 0, 0, {}
    table = report["BUY NOW" if stocktake else "BUY BEFORE THE SEASON"]
    purchases = {name: row for name, *row in map(cells, table[1:])}
    for name, item in agency["items"].items():
        pieces = counted(agency, bookings, start, name)
        *shown, bought, stock = map(int, purchases[name][:-1])
        assert shown == [item["owned"], *([pieces.stock] if stocktake else [])], name
        assert stock == shown[-1] + bought, name
        assert euros(purchases[name][-1]) == bought * item["buy"], name
        counts.update(follow(days_from(first, agency), name, pieces, bought, moves))
        buying += bought * item["buy"]
        closing += counts[agency["closes"], name].dirty * closing_price(agency, name)

    printed = list(csv.reader(run("--counts", *arguments).splitlines()))[1:]
    assert ({(day, item): Counts(*map(int, row)) for day, item, *row in printed}
            == {(day, item): row for (day, item), row in counts.items() if day >= first})

    assert list(map(cells, report["TIGHTEST DATES"][1:])) == tightest_rows(agency, moves, counts)

    *lines, verdict = report["COST"]
    renting, washing = (sum(spell.price for spell in spells) for spells in (rentals, loads))
    total = buying + renting + washing + closing
    assert list(map(euros, lines)) == [buying, renting, washing, closing, total]
    floor = total if verdict == "No plan is cheaper." else euros(verdict)
    assert floor < total or verdict == "No plan is cheaper."
    return Plan(total, floor, closing, counts, loads, rentals)
