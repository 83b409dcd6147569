#!/bin/sh
# Runs all of the garages in test/largest.py and test/hard_choices.py, which takes a few minutes. Like
# the scripts in test/, it needs PROGRAM, a free PORT and an empty database in DATABASE_URL, and writes
# its log where it's run.
set -e
"$(dirname "$0")/../test/largest.py" --all
"$(dirname "$0")/../test/hard_choices.py" --all
