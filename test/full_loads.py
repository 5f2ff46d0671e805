#!/usr/bin/env python3
"""Replays drawn seasons in which each laundry's `min_kg` is its `kg_per_day`."""
from harness.replay import replay_within, with_minimums, write_busy_season


def main():
    # The search has enough steps to finish the first season, but not the second.
    for size in [(10, 5, 70), (20, 4, 365)]:
        with_minimums(lambda _: write_busy_season(*size), [100])(0)
        replay_within("agency.json", "bookings.csv", widest_gap=0.35)


if __name__ == "__main__":
    main()
