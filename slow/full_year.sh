#!/bin/sh
# Runs test/filing.py on the largest year that the server allows, which takes a few minutes. It
# needs the built server in PROGRAM, two free ports from PORT, and an empty database in DATABASE_URL.
set -e
exec "$(dirname "$0")/../test/filing.py" 250000
