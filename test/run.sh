#!/bin/sh
set -e
# Runs the built program, $PROGRAM, on the example. It starts in an empty folder.

example=$(dirname "$0")/../example
soiltrace() { "$PROGRAM" "$example/readings.csv" --log "$example/log.csv" --roots 80 "$@"; }

soiltrace --summary > summary.txt
grep -qx '3 waterings and 2 rains logged. 2 seen to sink below the roots. 1 unexplained rise.' summary.txt

soiltrace -o chart.svg
python3 -c 'import xml.dom.minidom as dom; dom.parse("chart.svg")'
