# Reviews

## 2027-01-08, at f77cbec

I tried the edges of `--rate`, `--from`, `--to` and `--roots`; files that are doubled, reversed, cut short, or have a BOM or a stray year; `-o` through links to an input; 2,500 random records in all three outputs; several hundred seasons in a copy of the simulated vineyard, with other soils and schedules; and loggers that round. Nothing panicked, and no input was overwritten. Ten years of five-minute readings from eight probes, with 7,300 entries, take 4 s. I found two bugs.

### Bug 1. A slow rise is swallowed by the one a day before it, which hides lost water and leaks

```python
import datetime as d
def at(corners, h):
    return next(x + (y - x) * (h - a) / (b - a) for (a, x), (b, y) in zip(corners, corners[1:]) if h <= b)
top = [(0, 22), (30, 22), (32, 30), (200, 22)]
deep = [(0, 30), (16, 30), (18, 31.5), (40, 30.7), (64, 34.3), (200, 32)]
print("time,30,100")
for i in range(601):
    print(f"{d.datetime(2026, 7, 1) + d.timedelta(minutes=20 * i)},{at(top, i / 3):.2f},{at(deep, i / 3):.2f}")
```

Run that file with `--roots 80 --summary` and this log:

    start,end,kind,mm
    2026-07-02 06:00,2026-07-02 10:00,watering,30

The probe at 100 cm gains 1.5 points on the day before the watering, and then falls for 22 hours. Ten hours after the watering starts, it begins to climb 3.6 points in a day.

**Right answer:** an unexplained rise of 1.5 points, and a watering that's lost below the roots. NOTES.md only makes one rise of "one unbroken climb", and this one is broken by 22 hours of falling. Without the earlier rise, the program does call the same climb lost water.

**What it did:** the watering isn't called lost, and has no warning. Its water is added to a rise from before it began.

    1 watering and 0 rains logged. 0 seen to sink below the roots. 1 unexplained rise.
    2026-07-02 06:00 watering of 30 mm: 30 cm +20 min
    2026-07-01 16:20 unexplained rise of 4.3 points at 100 cm

It happens in two other ways:
- **A leak goes unmarked.** Take `deep = [(0, 30), (40, 30), (44, 32), (66, 31.2), (96, 35.7), (200, 35.7)]`. The watering's rise peaks and falls for 22 hours, and then the probe gains 4.5 points with no water above it. SPEC.md has that marked as unexplained, and NOTES.md gives a watering a second rise only if its water was still arriving above. The summary and the chart say "0 unexplained rises".
- **A second watering's loss is missed.** In my copy of the simulated vineyard, with a permeability of 0.3 and no noise, put on 46 mm from 04:00 to 10:00 on 2 July, and 25 mm two days later. The probe at 100 cm peaks at 34.8, falls for 22 hours to 34.0, and climbs to 35.4. Both waterings should be called lost. The second stops at 70 cm, with no warning.

### Bug 2. One extra reading lets a logger's rounding be read as thirst

```python
import datetime as d, random
r, m = random.Random(19), 30
print("time,30")
for h in range(504):
    if 6 < h % 24 <= 20: m -= 0.2 / 14
    print(f"{d.datetime(2026, 7, 1) + d.timedelta(hours=h)},{round(2 * r.gauss(m, 0.05)) / 2}")
print("2026-07-01 02:30,30.1")
```

Run that file with `--roots 80 --summary`. The vines drink a steady 0.2 points a day for three weeks, and the logger rounds to half points. The last row is one reading that was entered by hand.

**Right answer:** "thirsty not revealed", as it is without that row, since uptake never slows. NOTES.md says that noise alone reveals nothing (rule 4), and that noise is never taken as less than the logger's rounding. With its rounding, this probe's noise is 0.15, for which README.md promises a level in fewer than 1 record in 100.

**What it did:** `30 cm: full not revealed, thirsty 27.0%`, which the soil reaches two weeks after that row. Of seeds 0 to 1,999, 55 get a level with the row, and none without it. A repeated time does it too, as when the clocks go back: with `2026-07-01 02:00,30.5` as the extra row, 13 get a level, such as seed 243.

### For the owner to decide

These follow the written rules, but could hurt. I saw each one. The roots are 80 cm deep, and the advice in 1 to 7 is for given levels of 30 and 20.

"No need to water within 14 days", when there may be:
1. **After a long, slow rise.** A span is only skipped near a rise's start, so the rest of the climb counts as negative use. A probe climbs from 21% to 27% in five days, and then falls to 23% in two. It'll be thirsty in under two days, and the advice is "No need". README.md's limits don't name this. Should a span be skipped until the rise has peaked?
2. **From a stuck probe.** One that has read 24.8% for 12 days, in soil that was losing 0.8 a day, gives "No need". Should it count as having no recent reading?
3. **From one probe of three.** With those at 10 and 30 cm dead, a slow one at 70 cm gives "No need" by itself. Should it take half of the root zone?

Too much water:

4. **One bad last reading** of 5%, after a two-hour gap, turns about 48 mm into 200 mm, due today.
5. **One column in fractions,** beside another in percent, is read as 0.3%. That slice alone advises 178 mm.
6. **Water on its way down is counted as room.** Fourteen hours after a logged 40 mm, which hasn't reached the lower of two probes, there's "room now for 39 mm".
7. **A wet day in small entries.** With 1.5 mm logged in each of the last 24 hours, and none of it at the probe yet, the advice is 48 mm and doesn't wait.

Losses:

8. **A checked watering can hide a large loss in one unbroken climb.** In simulated soil with a permeability of 0.1, the probe at 100 cm is creeping up from 40 mm when 80 mm follows, five days later. It gains 10.6 points, which is listed as unexplained, and neither watering is called lost or warned of. Should a watering get a warning if a deep probe was climbing during its check?
9. **A stuck deep probe counts as a check,** even of 300 mm.
10. **One bad deep reading,** between two gaps of three hours, is called lost water.
11. **A tiny entry can explain any rise.** A rain of 0.2 mm is credited with 8 points at 30 cm and a loss at 100 cm, so the unlogged water that did it isn't marked.

Others:

12. **Weather is read as thirst.** Three hot days at the start put the thirsty level at 29.8%, in soil that slowed at 21.8%. Three dull days at the end give one of 27.0%, in soil that never got thirsty. The advice trusts both.
13. **An entry that's logged 11 weeks ahead** makes the advice "Wait for logged water to settle."
14. **A run time isn't always the nearest quarter hour,** as the ticket asks. That's question 1 in NOTES.md.
