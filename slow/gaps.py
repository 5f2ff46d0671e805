#!/usr/bin/env python3
"""Measures how far plans are above the floor, for the table in README.md.

Set PROGRAM to the built program's full path, and run this in an empty folder.
It takes about eight minutes.
"""
import sys
from pathlib import Path

sys.path.insert(0, str(Path(__file__).resolve().parent.parent / "test"))
from harness.seasons import busy_season, small_season
from harness.trials import replay_many


def main():
    replay_many("up to 6 villas and 10 weeks", 3000, small_season)
    for villas, weeks in [(6, 10), (20, 20), (50, 20), (100, 26)]:
        replay_many(f"{villas} villas, {weeks} weeks, overloaded", 30,
                    lambda seed: busy_season(villas, 5, 7 * weeks, seed))


if __name__ == "__main__":
    main()
