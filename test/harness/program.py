"""Runs the built program, whose path is in PROGRAM, on files that it writes in the working folder."""
import csv
import json
import os
import subprocess


def write_json(path, value):
    # No Decimal here has so many digits that a float would change it.
    with open(path, "w", encoding="utf-8") as file:
        json.dump(value, file, default=float)


def write_files(season, stocktake=None):
    """Returns the arguments that name the files."""
    write_json("agency.json", season.agency)
    with open("bookings.csv", "w", encoding="utf-8") as file:
        writer = csv.DictWriter(file, ["villa", "arrive", "depart"], lineterminator="\n")
        writer.writeheader()
        writer.writerows(season.bookings)
    if stocktake is None:
        return ["agency.json", "bookings.csv"]
    write_json("stocktake.json", stocktake)
    return ["--stocktake", "stocktake.json", "agency.json", "bookings.csv"]


def run(*arguments):
    """Returns what the program prints. It has to exit with 0."""
    return subprocess.check_output([os.environ["PROGRAM"], *arguments], encoding="utf-8")


def expect_refusal(season, words, stocktake=None):
    """Checks that the files are refused, with a message that has all these words."""
    ended = subprocess.run([os.environ["PROGRAM"], *write_files(season, stocktake)],
                           capture_output=True, encoding="utf-8")
    assert (ended.returncode, ended.stdout) == (1, ""), ended
    assert all(word in ended.stderr for word in words), ended
