#!/bin/sh
set -e
# Runs the built program, $PROGRAM, in an empty folder.

printf 'time,10\n2026-07-01 06:00,20\n' > readings.csv
"$PROGRAM" readings.csv --roots 60 | grep -q '10 cm'
