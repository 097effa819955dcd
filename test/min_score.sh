#!/bin/sh
# Compares the built program with reference.py in 100 more codes, each with its own --min-score.
exec python3 "$(dirname "$0")/generated.py" --any-min-score --seeds 201 300
