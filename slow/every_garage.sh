#!/bin/sh
# Runs all of test/largest.py's garages, which takes about a minute. Like the scripts in test/, it
# needs PROGRAM, a free PORT and an empty database in DATABASE_URL, and writes its log where it's run.
set -e
exec "$(dirname "$0")/../test/largest.py" --all
