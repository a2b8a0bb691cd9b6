#!/bin/sh
# Runs test/year_ends.py on five drafted years of 200,000 cards each. It takes several minutes, and
# needs what full_year.sh does.
set -e
exec "$(dirname "$0")/../test/year_ends.py" 200000
