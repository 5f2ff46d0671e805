#!/usr/bin/env python3
"""Replays drawn seasons whose laundries have no minimums: 600 small ones, and a large one."""
from harness.seasons import busy_season, extreme_season, small_season, with_closing_washes
from harness.trials import replay_many, replay_within


def small_with_closing_washes(seed):
    return with_closing_washes(small_season(seed), [0, 40, 100, 250, 600, 3000], seed)


def extreme_with_closing_washes(seed):
    return with_closing_washes(extreme_season(seed), [0, 1, 999_999, 1_000_000], seed)


def main():
    small_gaps = replay_many("small seasons", 100, small_season)
    assert small_gaps.count(0) >= 80 and small_gaps[-1] <= 0.03
    replay_many("extreme seasons", 100, extreme_season)
    replay_many("small seasons with closing washes", 100, small_with_closing_washes)
    replay_many("extreme seasons with closing washes", 100, extreme_with_closing_washes)
    replay_many("small seasons from a stocktake", 100, small_season, again=True)
    replay_many("extreme seasons from a stocktake", 100, extreme_season, again=True)
    replay_within("a busy season", busy_season(100, 6, 183), widest_gap=0.02)


if __name__ == "__main__":
    main()
