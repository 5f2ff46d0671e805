#!/bin/sh
set -e
# Replays the longest season that's allowed, for 300 villas and laundries with minimum loads. Set
# PROGRAM to the built program's full path, and run this in an empty folder. It takes a few minutes.
exec "$(dirname "$0")/../test/replay.py" --minimums 300 5 731
