#!/bin/sh
set -e
# Replays seasons whose laundries have minimum loads.
exec "$(dirname "$0")/replay.py" --minimums
