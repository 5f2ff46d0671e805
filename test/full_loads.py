#!/usr/bin/env python3
"""Replays drawn seasons in which each laundry's `min_kg` is its `kg_per_day`."""
from harness.seasons import busy_season, with_minimums
from harness.trials import replay_within


def main():
    # The search has enough steps to finish the first season, but not the second.
    replay_within("ten weeks", with_minimums(busy_season(10, 5, 70), [100]), widest_gap=0.35)
    replay_within("a year", with_minimums(busy_season(20, 4, 365), [100]), widest_gap=0.35)


if __name__ == "__main__":
    main()
