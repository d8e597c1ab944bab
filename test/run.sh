#!/bin/sh
set -e
# Runs the built program, $PROGRAM, on the example. It starts in an empty folder.

example=$(dirname "$0")/../example
soiltrace() { "$PROGRAM" "$example/readings.csv" --log "$example/log.csv" --roots 80 "$@"; }

soiltrace --summary > summary.txt
grep -qx '3 waterings and 2 rains logged. 2 seen to sink below the roots. 1 unexplained rise.' summary.txt
grep -qx '10 cm: full 27.1%, thirsty 20.9%' summary.txt
grep -qx '30 cm: full 28.5%, thirsty 21.1%' summary.txt
grep -qx '50 cm: full 29.7%, thirsty 21.9%' summary.txt
grep -qx '70 cm: full 30.9%, thirsty not revealed' summary.txt
grep -qx '100 cm: full 32.2%, below the roots' summary.txt

soiltrace -o chart.svg
python3 -c 'import xml.dom.minidom as dom; dom.parse("chart.svg")'

soiltrace --advise > advice.txt
grep -qx 'Water by 2026-08-12.' advice.txt
grep -qx "There's room now for 34 mm, counting 4 of 4 probes." advice.txt

soiltrace --advise --rate 2.5 > timed.txt
echo "That's 13 h 30 min of watering." | cat advice.txt - | cmp - timed.txt

# The nearest quarter hour would put on 35 mm.
soiltrace --advise --rate 10 | grep -qx "That's 3 h 15 min of watering."

"$PROGRAM" --help | grep -q -e '--rate MM'

# The vines were thirsty until they were watered on the 22nd.
soiltrace --advise --to 2026-07-25 > advice.txt
grep -qx 'Water by 2026-07-28.' advice.txt

# So they were if the logger was off for 25 hours, over that watering.
awk -F, 'NR == 1 || $1 <= "2026-07-22 00:00" || $1 >= "2026-07-23 01:00"' "$example/readings.csv" > outage.csv
interrupted() { "$PROGRAM" outage.csv --log "$example/log.csv" --roots 80 "$@"; }
interrupted --summary > summary.txt
grep -q '^10 cm: .*, thirsty 20.9%$' summary.txt
grep -q '^30 cm: .*, thirsty 21.1%$' summary.txt
interrupted --advise --to 2026-08-05 | grep -qx 'Water by 2026-08-07.'
