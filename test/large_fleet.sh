#!/bin/sh
# Runs a large fleet's reports through the built server. large_fleet.py says what's checked.
exec python3 "$(dirname "$0")/support/large_fleet.py" "$PROGRAM"
