"""Plans a season again, from the stocktake that's expected and from a changed one."""
import json
import random
from collections import Counter, defaultdict

from .program import expect_refusal, run, write_files
from .replay import counted, replay
from .rules import days_from, is_open, under_way, van_runs
from .seasons import BILLION, DAY


def check_expected(season, plan, day, stocktake=None):
    """Checks that --expect prints what the plan has that morning, in order, and returns that."""
    def pieces_by(key, spells):
        found = defaultdict(Counter)
        for spell in sorted(spells, key=lambda spell: list(agency["items"]).index(spell.item)):
            if spell.first < day <= spell.last and spell.pieces:
                found[key(spell)][spell.item] += spell.pieces
        return sorted(found.items())

    agency, bookings = season
    laundries = list(agency["laundries"])
    away = pieces_by(lambda load: (load.last, laundries.index(load.place)), plan.loads)
    rented = {stay["villa"]: {} for stay in under_way(bookings, str(day))}
    rented.update(pieces_by(lambda rental: rental.place, plan.rentals))
    expected = {
        "date": str(day),
        "clean": {item: plan.counts[str(day - DAY), item].clean for item in agency["items"]},
        "dirty": {item: plan.counts[str(day - DAY), item].dirty for item in agency["items"]},
        "away": [{"laundry": laundries[at], "back": str(back), "pieces": pieces}
                 for (back, at), pieces in away],
        "rented": dict(sorted(rented.items()))}
    printed = json.loads(run("--expect", str(day), *write_files(season, stocktake)))
    assert json.dumps(printed) == json.dumps(expected), (printed, expected)
    return printed


def upset(agency, bookings, stocktake, draw):
    """Loses and soils pieces, moves and repeats loads, and changes what's rented."""
    for item in agency["items"]:
        soiled = draw.randint(0, stocktake["clean"][item])
        stocktake["clean"][item] = draw.randint(0, stocktake["clean"][item] - soiled)
        stocktake["dirty"][item] = draw.randint(0, stocktake["dirty"][item]) + soiled
    stocktake["away"] += map(dict, stocktake["away"][:draw.randint(0, 1)])
    for load in stocktake["away"]:
        laundry = agency["laundries"][load["laundry"]]
        calls = [day for day in days_from(stocktake["date"], agency)
                 if van_runs(agency["van"], day) and is_open(laundry, day)]
        load["back"] = str(draw.choice(calls[:4]))
    stocktake["rented"] = {
        stay["villa"]: {item: draw.randint(0, need)
                        for item, need in agency["villas"][stay["villa"]].items()
                        if "rent_per_week" in agency["items"][item]}
        for stay in under_way(bookings, stocktake["date"]) if draw.random() < 0.5}


def replay_again(season, plan, seed):
    """Goes through the weekly round on a drawn day. Returns the plan from the upset stocktake."""
    agency, bookings = season
    draw = random.Random(f"stocktake {seed}")
    day = draw.choice(days_from(agency["opens"], agency))
    stocktake = check_expected(season, plan, day)

    # The rest of the first plan is one way to go on, and any way to go on completes the first plan.
    left = plan.closing + sum(spell.price for spell in plan.loads + plan.rentals
                              if spell.first >= day)
    rest = replay(season, stocktake)
    assert rest.floor <= left and plan.floor <= plan.total - left + rest.total

    upset(agency, bookings, stocktake, draw)
    for item in agency["items"]:
        if counted(agency, bookings, stocktake, item).stock > BILLION:
            expect_refusal(season, [item, "stock"], stocktake)
            for pieces in [stocktake["clean"], stocktake["dirty"],
                           *(load["pieces"] for load in stocktake["away"])]:
                pieces[item] = 0
    rest = replay(season, stocktake)
    later = draw.choice(days_from(str(day), agency)[:10])
    check_expected(season, rest, later, stocktake)
    return rest
