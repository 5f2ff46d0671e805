#!/bin/sh
set -e
# Measures how far plans are above the floor, for the table in README.md. Set PROGRAM to the built
# program's full path, and run this in an empty folder. It takes about eight minutes.
exec "$(dirname "$0")/../test/replay.py" --gaps
