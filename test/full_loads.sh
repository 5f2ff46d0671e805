#!/bin/sh
set -e
# Replays seasons whose laundries only take full loads.
exec "$(dirname "$0")/replay.py" --full-loads
