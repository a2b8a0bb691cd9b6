#!/bin/sh
# Runs test/corrections.py on two drafted years of the largest size. It takes a few minutes, and
# needs what full_year.sh does.
set -e
exec "$(dirname "$0")/../test/corrections.py" 250000
