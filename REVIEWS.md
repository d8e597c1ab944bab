# Reviews

## 2027-01-08, at f77cbec

I tried the edges of `--rate`, `--from`, `--to` and `--roots`; files that are doubled, reversed, cut short, or have a BOM or a stray year; `-o` through links to an input; 2,500 random records in all three outputs; several hundred seasons in a copy of the simulated vineyard, with other soils and schedules; and loggers that round. Nothing panicked, and no input was overwritten. Ten years of five-minute readings from eight probes, with 7,300 entries, take 4 s. I found two bugs.

### Bug 1. A slow rise is swallowed by the one a day before it, which hides lost water and leaks

```python
import datetime as d
def at(corners, h):
    return next(x + (y - x) * (h - a) / (b - a) for (a, x), (b, y) in zip(corners, corners[1:]) if h <= b)
top = [(0, 22), (30, 22), (32, 30), (200, 22)]
deep = [(0, 30), (16, 30), (18, 31.5), (40, 30.7), (64, 34.3), (200, 32)]
print("time,30,100")
for i in range(601):
    print(f"{d.datetime(2026, 7, 1) + d.timedelta(minutes=20 * i)},{at(top, i / 3):.2f},{at(deep, i / 3):.2f}")
```

Run that file with `--roots 80 --summary` and this log:

    start,end,kind,mm
    2026-07-02 06:00,2026-07-02 10:00,watering,30

The probe at 100 cm gains 1.5 points on the day before the watering, and then falls for 22 hours. Ten hours after the watering starts, it begins to climb 3.6 points in a day.

**Right answer:** an unexplained rise of 1.5 points, and a watering that's lost below the roots. NOTES.md only makes one rise of "one unbroken climb", and this one is broken by 22 hours of falling. Without the earlier rise, the program does call the same climb lost water.

**What it did:** the watering isn't called lost, and has no warning. Its water is added to a rise from before it began.

    1 watering and 0 rains logged. 0 seen to sink below the roots. 1 unexplained rise.
    2026-07-02 06:00 watering of 30 mm: 30 cm +20 min
    2026-07-01 16:20 unexplained rise of 4.3 points at 100 cm

It happens in two other ways:
- **A leak goes unmarked.** Take `deep = [(0, 30), (40, 30), (44, 32), (66, 31.2), (96, 35.7), (200, 35.7)]`. The watering's rise peaks and falls for 22 hours, and then the probe gains 4.5 points with no water above it. SPEC.md has that marked as unexplained, and NOTES.md gives a watering a second rise only if its water was still arriving above. The summary and the chart say "0 unexplained rises".
- **A second watering's loss is missed.** In my copy of the simulated vineyard, with a permeability of 0.3 and no noise, put on 46 mm from 04:00 to 10:00 on 2 July, and 25 mm two days later. The probe at 100 cm peaks at 34.8, falls for 22 hours to 34.0, and climbs to 35.4. Both waterings should be called lost. The second stops at 70 cm, with no warning.

### Bug 2. One extra reading lets a logger's rounding be read as thirst

```python
import datetime as d, random
r, m = random.Random(19), 30
print("time,30")
for h in range(504):
    if 6 < h % 24 <= 20: m -= 0.2 / 14
    print(f"{d.datetime(2026, 7, 1) + d.timedelta(hours=h)},{round(2 * r.gauss(m, 0.05)) / 2}")
print("2026-07-01 02:30,30.1")
```

Run that file with `--roots 80 --summary`. The vines drink a steady 0.2 points a day for three weeks, and the logger rounds to half points. The last row is one reading that was entered by hand.

**Right answer:** "thirsty not revealed", as it is without that row, since uptake never slows. NOTES.md says that noise alone reveals nothing (rule 4), and that noise is never taken as less than the logger's rounding. With its rounding, this probe's noise is 0.15, for which README.md promises a level in fewer than 1 record in 100.

**What it did:** `30 cm: full not revealed, thirsty 27.0%`, which the soil reaches two weeks after that row. Of seeds 0 to 1,999, 55 get a level with the row, and none without it. A repeated time does it too, as when the clocks go back: with `2026-07-01 02:00,30.5` as the extra row, 13 get a level, such as seed 243.

### For the owner to decide

These follow the written rules, but could hurt. I saw each one. The roots are 80 cm deep, and the advice in 1 to 7 is for given levels of 30 and 20.

"No need to water within 14 days", when there may be:
1. **After a long, slow rise.** A span is only skipped near a rise's start, so the rest of the climb counts as negative use. A probe climbs from 21% to 27% in five days, and then falls to 23% in two. It'll be thirsty in under two days, and the advice is "No need". README.md's limits don't name this. Should a span be skipped until the rise has peaked?
2. **From a stuck probe.** One that has read 24.8% for 12 days, in soil that was losing 0.8 a day, gives "No need". Should it count as having no recent reading?
3. **From one probe of three.** With those at 10 and 30 cm dead, a slow one at 70 cm gives "No need" by itself. Should it take half of the root zone?

Too much water:

4. **One bad last reading** of 5%, after a two-hour gap, turns about 48 mm into 200 mm, due today.
5. **One column in fractions,** beside another in percent, is read as 0.3%. That slice alone advises 178 mm.
6. **Water on its way down is counted as room.** Fourteen hours after a logged 40 mm, which hasn't reached the lower of two probes, there's "room now for 39 mm".
7. **A wet day in small entries.** With 1.5 mm logged in each of the last 24 hours, and none of it at the probe yet, the advice is 48 mm and doesn't wait.

Losses:

8. **A checked watering can hide a large loss in one unbroken climb.** In simulated soil with a permeability of 0.1, the probe at 100 cm is creeping up from 40 mm when 80 mm follows, five days later. It gains 10.6 points, which is listed as unexplained, and neither watering is called lost or warned of. Should a watering get a warning if a deep probe was climbing during its check?
9. **A stuck deep probe counts as a check,** even of 300 mm.
10. **One bad deep reading,** between two gaps of three hours, is called lost water.
11. **A tiny entry can explain any rise.** A rain of 0.2 mm is credited with 8 points at 30 cm and a loss at 100 cm, so the unlogged water that did it isn't marked.

Others:

12. **Weather is read as thirst.** Three hot days at the start put the thirsty level at 29.8%, in soil that slowed at 21.8%. Three dull days at the end give one of 27.0%, in soil that never got thirsty. The advice trusts both.
13. **An entry that's logged 11 weeks ahead** makes the advice "Wait for logged water to settle."
14. **A run time isn't always the nearest quarter hour,** as the ticket asks. That's question 1 in NOTES.md.

## 2027-01-08, at 573b5bb

This one looked where the first didn't. I tried small gains just before a watering, outages of over a day, two seasons in one file, a daily ripple from temperature, logs with only dates or starts, odd notes in the log, pipes, outputs that can't be written, the years 1900 to 9999, and 400 simulated seasons against their true levels. I looked at the chart in a browser, and checked that the lines of 120 close-ups stay on the page. Nothing panicked. Two years of one-minute readings from four probes, with 35,000 entries, take 7 s. I found two more bugs, and number them on from those above.

### Bug 3. A small gain the evening before takes a watering's rise away from it, which can hide its loss

```python
import datetime as d
def at(corners, h):
    return next(x + (y - x) * (h - a) / (b - a) for (a, x), (b, y) in zip(corners, corners[1:]) if h <= b)
top = [(0, 22), (19, 22), (20, 22.8), (30, 22.8), (40, 32), (200, 24)]
deep = [(0, 30), (62, 30), (74, 33), (200, 32)]
print("time,30,100")
for i in range(601):
    print(f"{d.datetime(2026, 7, 1) + d.timedelta(minutes=20 * i)},{at(top, i / 3):.2f},{at(deep, i / 3):.2f}")
```

Run that file with `--roots 80 --summary` and this log:

    start,end,kind,mm
    2026-07-02 06:00,2026-07-02 16:00,watering,40

The probe at 30 cm gains 0.8 points in the evening, which is too little to be a rise, and is then flat for ten hours. It climbs 9.2 points just while the watering runs, and the deep probe follows.

**Right answer:** `30 cm +20 min, 100 cm +32 h; water lost below the roots`, with nothing unexplained. That's what it says when both 22.8s are 22. The trace hadn't gained a point until the watering began, and ten flat hours aren't one unbroken climb. Unlike bug 1, this has no earlier rise, and the climb is steep.

**What it did:** it dates the climb 11 hours early. The watering isn't called lost, and has no warning.

    1 watering and 0 rains logged. 0 seen to sink below the roots. 2 unexplained rises.
    2026-07-02 06:00 watering of 40 mm: no rise credited
    2026-07-01 19:20 unexplained rise of 10.0 points at 30 cm
    2026-07-03 14:20 unexplained rise of 3.0 points at 100 cm

Log the shower too, as `2026-07-01 19:00,2026-07-01 20:00,rain,0.8`, and the loss is blamed on it. Rule 9 in NOTES.md forbids that, since the watering has 50 times its amount.

    2026-07-01 19:00 rain of 0.8 mm: 30 cm +20 min, 100 cm +43 h; water lost below the roots
    2026-07-02 06:00 watering of 40 mm: no rise credited

It's commoner with frequent readings. In my copy of the simulated vineyard, read every 5 minutes, an evening rain of 0.8 mm took the rise at 10 cm from the next morning's 60 mm in 38 of 40 records, and in none of those read every 15 minutes. The loss was still found there, through the other probes. A daily ripple of 0.5 points each way does it too, with no rain.

### Bug 4. A day's outage over a watering erases thirsty levels that were revealed weeks before

Take 25 hours out of the example, around the watering of 22 July:

    awk -F, 'NR == 1 || $1 <= "2026-07-22 00:00" || $1 >= "2026-07-23 01:00"' example/readings.csv > tmp/outage.csv
    tmp/main tmp/outage.csv --log example/log.csv --roots 80 --summary

**Right answer:** thirsty 20.9% at 10 cm, and 21.1% at 30 cm. Uptake slowed there around 9 and 12 July, and stayed slow until the outage. The program gives both levels for the whole file, for an outage of 23 hours, and for a file that ends where the outage starts. The later readings don't contradict them. Rule 5 in NOTES.md says that a level that stands well clear of the noise is still drawn.

**What it did:** both probes say "thirsty not revealed", so their lanes lose the line and the shading. With `--advise --to 2026-08-05`, it says "Water by 2026-08-11", where the whole file says 2026-08-07.

    10 cm: full 27.1%, thirsty not revealed
    30 cm: full 28.4%, thirsty not revealed

Other water that makes no rise does the same, once the vines drink briskly again:
- **A logger that's off for the winter.** Follow the example's 1 to 21 July with its 4 to 8 July, dated a year later. All three thirsty levels go.
- **A slow refill, with no gap.** Soil that slowed at 22.9% gains 0.7 points a day for ten days. The level is there until the refill ends, and gone three days later.

### For the owner to decide

These follow the written rules, or are among README.md's limits, but could hurt. I saw each one, with roots of 80 cm.

15. **A daily ripple is read as drainage.** Real probes swing with the soil's temperature. I added a swing to the example's top two probes, of about 0.2 points each way and varying from day to day. In 15 of 40 records a full level came out over 2 points too low. With 0.3, one was 17.5% in place of 27.1%, which is about the driest that the soil gets. README.md only says that a probe may "wander for hours". Should a full level need a rise before it, and a stop within a few nights?
16. **A log with only dates hides most levels.** Such an entry lasts until midnight, so the night after it isn't measured. With the times taken out of the example's log, all four full levels in the root zone go, and one thirsty level. The advice is "Can't tell how much." README.md offers such dates with no warning.
17. **A missed reading on an hourly logger spoils a whole night.** Read hourly, the example has 8 levels. With 1 row in 20 missed, it has 5 on average. Read every 2 hours, it has none, and nothing says why.
18. **An entry with no end is over at once.** Thirteen hours into a 20-hour watering of 50 mm that's logged by its start, the advice is to water today, with room for 43 mm. Should such an entry make it wait longer?
19. **A burst pipe's loss is blamed on an earlier watering.** Two days after 5 mm, unlogged water lifts the probe at 30 cm by 10 points, which is marked. When it reaches 100 cm ten hours later, the 5 mm is called lost. Should an unexplained rise above count as a rival?
20. **Two stuck probes hide every loss.** With those at 50 and 70 cm stuck, the example says "0 seen to sink below the roots", and neither lost watering has a warning. The deep rises are listed as unexplained.
21. **One noisy week hides an earlier loss.** Noise of 0.6 at 100 cm from 11 to 17 July makes the example's watering of 2 July checked and not lost, though the probe was quiet then, and gained 2.8 points. Only the probe's line warns of it.
22. **A brief dropout is called lost water.** A deep probe reads 5% for 40 minutes on the day after a watering, and then goes back to the same 30% as before.
23. **Ditto marks in a column of notes drop entries.** A lone `"` in two rows of the log is read as one quoted cell, so the second row is lost with no message. An inch mark, as in `2" pipe`, or two extra columns with one name, gets the log refused, though NOTES.md says that extra columns are ignored.

## Since these reviews

Bugs 1 to 4 and case 11 are fixed. The owner has settled the other cases as the program works today.
