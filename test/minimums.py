#!/usr/bin/env python3
"""Replays drawn seasons whose laundries have minimum loads."""
import json
import random

from harness.replay import (read_files, replay, replay_many, replay_within, with_closing_washes,
                            with_minimums, write_busy_season, write_extreme_season,
                            write_small_season)


def check_newcomers(seed):
    """Adds laundries with ever higher minimums to a busy season, none of which may cost anything."""
    draw = random.Random(f"newcomers {seed}")
    write_busy = with_closing_washes(lambda seed: write_busy_season(6, 3, 42, seed), [0.5, 1, 3])
    with_minimums(write_busy, [0, 0, 50])(seed)
    agency, _ = read_files("agency.json", "bookings.csv")
    total = replay("agency.json", "bookings.csv").total
    for name in ["Bulk", "Plant"]:
        laundries = list(agency["laundries"].items())
        least = max(laundry["min_kg"] for _, laundry in laundries) + draw.choice([1, 10, 30, 1000])
        newcomer = {**draw.choice(laundries)[1], "min_kg": least, "kg_per_day": 2 * least}
        laundries.insert(draw.randint(0, len(laundries)), (name, newcomer))
        agency["laundries"] = dict(laundries)
        with open("agency.json", "w") as file:
            json.dump(agency, file, default=float)
        before, total = total, replay("agency.json", "bookings.csv").total
        assert total <= before, f"seed {seed}: {name} raises the total from {before} to {total}"


def main():
    with_minimums(lambda _: write_busy_season(50, 4, 70), [80])(0)
    replay_within("agency.json", "bookings.csv", widest_gap=0.03)
    for seed in range(15):
        check_newcomers(seed)

    for title, write in [("small", write_small_season), ("extreme", write_extreme_season)]:
        replay_many(f"{title} seasons with minimums, and from a stocktake", 100,
                    with_minimums(write, [0, 10, 25, 50, 75, 100, 110]), again=True)


if __name__ == "__main__":
    main()
