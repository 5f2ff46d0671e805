#!/usr/bin/env python3
"""Replays drawn seasons whose laundries have minimum loads."""
import random

from harness.replay import replay
from harness.seasons import (busy_season, extreme_season, small_season, with_closing_washes,
                             with_minimums)
from harness.trials import replay_many, replay_within

PERCENTS_OF_CAPACITY = [0, 10, 25, 50, 75, 100, 110]


def small_with_minimums(seed):
    return with_minimums(small_season(seed), PERCENTS_OF_CAPACITY, seed)


def extreme_with_minimums(seed):
    return with_minimums(extreme_season(seed), PERCENTS_OF_CAPACITY, seed)


def check_newcomers(seed):
    """Adds laundries with ever higher minimums to a busy season, none of which may cost anything."""
    draw = random.Random(f"newcomers {seed}")
    season = with_closing_washes(busy_season(6, 3, 42, seed), [50, 100, 300], seed)
    season = with_minimums(season, [0, 0, 50], seed)
    total = replay(season).total
    for name in ["Bulk", "Plant"]:
        laundries = list(season.agency["laundries"].items())
        least = max(laundry["min_kg"] for _, laundry in laundries) + draw.choice([1, 10, 30, 1000])
        _, model = draw.choice(laundries)
        newcomer = {**model, "min_kg": least, "kg_per_day": 2 * least}
        laundries.insert(draw.randint(0, len(laundries)), (name, newcomer))
        season.agency["laundries"] = dict(laundries)
        before, total = total, replay(season).total
        assert total <= before, f"seed {seed}: {name} raises the total from {before} to {total}"


def main():
    replay_within("a busy season", with_minimums(busy_season(50, 4, 70), [80]), widest_gap=0.03)
    for seed in range(15):
        check_newcomers(seed)

    replay_many("small seasons from a stocktake", 100, small_with_minimums, again=True)
    replay_many("extreme seasons from a stocktake", 100, extreme_with_minimums, again=True)


if __name__ == "__main__":
    main()
