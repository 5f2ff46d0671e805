#!/usr/bin/env python3
"""Replays the longest season that's allowed, for 300 villas, without minimums and then with them.

Set PROGRAM to the built program's full path, and run this in an empty folder.
It takes a few minutes. To try another size, give it VILLAS ITEMS DAYS.
"""
import sys
from pathlib import Path

sys.path.insert(0, str(Path(__file__).resolve().parent.parent / "test"))
from harness.seasons import busy_season, with_minimums
from harness.trials import replay_within


def main():
    size = [int(word) for word in sys.argv[1:]] or [300, 5, 731]
    season = busy_season(*size)
    replay_within("the season", season, widest_gap=0.02)
    replay_within("the season with minimums", with_minimums(season, [80]), widest_gap=0.03)


if __name__ == "__main__":
    main()
