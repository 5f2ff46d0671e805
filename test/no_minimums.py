#!/usr/bin/env python3
"""Replays drawn seasons whose laundries have no minimums: 600 small ones, and a large one."""
from harness.replay import (replay_many, replay_within, with_closing_washes, write_busy_season,
                            write_extreme_season, write_small_season)


def main():
    small_gaps = replay_many("small seasons", 100, write_small_season)
    assert small_gaps.count(0) >= 80 and small_gaps[-1] <= 0.03
    replay_many("extreme seasons", 100, write_extreme_season)
    replay_many("small seasons with closing washes", 100,
                with_closing_washes(write_small_season, [0, 0.4, 1, 2.5, 6, 30]))
    replay_many("extreme seasons with closing washes", 100,
                with_closing_washes(write_extreme_season, [0, 0.01, 9999.99, 10_000]))
    replay_many("small seasons from a stocktake", 100, write_small_season, again=True)
    replay_many("extreme seasons from a stocktake", 100, write_extreme_season, again=True)
    write_busy_season(100, 6, 183)
    replay_within("agency.json", "bookings.csv", widest_gap=0.02)


if __name__ == "__main__":
    main()
