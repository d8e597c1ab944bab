# Notes

## Open questions about the spec
None.

## Rules that must always hold
1. Each rise is credited to at most one logged watering or rain, and a rise that's credited to none is marked.
2. An entry isn't credited with a rise that came before it, give or take an hour for the log's clock, or with one that an entry of ten times its amount could explain.
3. An entry that adds up to under 1 mm with its neighbors never explains a rise, and is never called lost.
4. Water is called lost only when a probe below the roots responded to it. Every other entry that's shown was checked, or the output says that its loss couldn't be checked or seen.
5. Water that comes after a clear break is a rise of its own, dated when it came. That's exact only on a quiet probe, since noise blurs a break.
6. Steady noise of up to 1 point makes a rise in at most 1 in 100 three-week records, unless the logger is read over 90 minutes apart, or rounds to half or whole points. A sudden, lasting gain of twice a probe's least rise is always found.
7. A level is drawn if it stands well clear of the noise, and left undrawn if the record never reveals it. Noise alone reveals nothing.
8. An outage never erases a thirsty level that was revealed before it, unless later readings contradict that level.
9. The thirsty level is always below the full level, in the advice too.
10. The traces are stacked in depth order, however the file's columns are arranged.
11. Following the advice, by its amount or by its run time, never fills the counted slices past full, taken together.
12. Advice never rests on a stale moisture, on a level that was neither revealed nor given, or on a span with an end at or below that slice's thirsty level.
13. While any slice says "use not measured", the advice never says that there's no need to water.
14. A run time is always a whole number of quarter hours, and never comes without an amount.

## Other rules
Files
- A time with a zone is refused, because day and night have to be local.
- One moisture of 1 or more, in any column, makes them all percentages.
- Rows and columns may be in any order, and readings with the same time are averaged.
- A moisture outside 0 to 100 is refused, and so is a readings column that isn't a depth. Extra columns in the log are ignored, and so is an entry of 0 mm.
- More than 90 minutes between readings is a gap, and the trace breaks there.
- A glitch of about 20 minutes (one to four readings, going by the interval at that time) is removed before anything is measured or drawn. That also trims the tip of a sharp peak. Between gaps, it takes a majority of good readings to remove one.

A probe's least rise
- If five times the noise of its noisiest week is more than `--min-rise`, that's rounded up to a multiple of 0.5, and is its least rise. Its summary line and its lane then say "noisy, so rises under 2.0 points are ignored".
- It comes from the raw readings of the whole record, also in a close-up. A week is any seven days in a row, and runs on if it has fewer than 48 readings. A shorter record is one week.
- A jump of more than about five times the flicker around it is water or a glitch, and isn't noise. A one-reading blip of up to 1 point that comes back to the same value is always noise, since that's how a logger that rounds flickers.
- Apart from such blips, a probe only flickers where it turns up or down at least 5 times in 24 readings.

Rises
- A climb that's dated from its own foot, after a small gain and 6 flat hours, has its own size too.
- If noise lifts those flat hours to the least rise, and the climb still joins them, it's dated from its own foot, but the limits on its delay go by when they got there.
- Hours are flat if the trace stays less than a quarter of the least rise above where they began, so it may fall. In the last 5 it also has to gain less than it did before them, and at under a third of the later climb's pace.
- A climb that never gains the least rise in 6 hours carries on the last rise, if it starts within a day of that one's peak, and less than a least rise below it.
- Level hours at either end of a fall count toward the 18 that end a rise, if it takes 15 without them. So a day's drinking and a still night aren't such a fall. A gap in the middle of one counts as falling.

Credit
- A probe at exactly the root depth isn't below the roots.
- An entry's neighbors may start before it or after, and exactly 24 hours away is within. Their amounts are added to 12 decimal places.
- One probe has to check an entry by itself, so two that take turns don't. A gap of over 6 hours spoils the check even if only a part of it falls between the entry's start and 72 hours after its end.
- An unexplained rise below the roots isn't lost water, since it may be groundwater.
- A rise can span a gap of up to a day, and a gain across a longer one is no rise. Water that came in a gap is dated by the first reading after it.
- Waterings that make one unbroken climb are one rise, so only one of them is credited. A climb is unbroken if the trace goes into a gap climbing, and comes out higher.
- Water may take 4 hours plus 20 minutes a centimeter from the end of a watering, or 4 hours plus an hour a centimeter from its peak at the probe above. It never takes more than 72 hours for one step.
- Water may pass probes that weren't recording, which means that they had a gap of over 6 hours, or no reading before or after it passed. It may pass one working probe that didn't rise, if it takes at most 12 hours. Such a link is dotted.
- If several waterings could explain a rise, any whose amount is a tenth of another's or less is passed over. One that has no amount, or adds up to under 1 mm, is compared with no other. Of the rest, the one that was seen nearest above wins, then one that had already got there, and then the latest.
- A watering explains a second rise at the same probe only if its water was still arriving above when the first one peaked.

Levels
- Levels come from the spells between a probe's rises. A night's fall is that of the line that's fitted to its readings.
- For levels, a probe's noise is measured from its raw readings within a day of each night, leaving out glitches. It's never taken as less than the logger's rounding.
- The logger rounds to the largest step of up to 1 point that the readings take at least three times, and that 19 in 20 of them keep to. If there's none, it rounds to their finest step.
- A drying spell's days count from whichever of its first three nights falls fastest, if that's by more than two standard errors. Drainage may still be speeding up until then. If it's also two standard errors faster than the first, it's taken as the first night.
- Drainage shows only if the first night after a rise, or of the record, falls by 0.35 points, by more than its own unevenness, and by four standard errors more than the nights once it has stopped. It has stopped on the first night that falls by at most 0.15, with no night missing before it. So soil that always finishes draining before dark reveals no full level.
- A stop counts only if noise couldn't be hiding a fall of 0.35, going by that night alone or by its mean with the spell's later nights. It's only a pause, and the spell reveals no full level, if one of the three nights after the first still one falls by four standard errors more than 0.15.
- Uptake has slowed after the last day at 80% of a drying spell's best pace, if three measured days in a row are later at 60% or less, before the soil is ever wetter than at the start of that day.
- A spell is also judged as if the record ended at each refill, and wherever more than two days in a row weren't measured. A refill is a gain of half a point from the driest night so far, and clear of the noise, however slowly it came. After a slowdown, the next is looked for once the soil is wetter than that.
- A day's seepage isn't judged from nights beyond an outage, unless that took just one night, and the soil came out of it no wetter.
- A slowdown counts only if the mean uptake of up to 14 days before it is above that of the days after it, allowing 2.5 standard errors on each. It's 1.5 if the total daily loss held up and then dropped, which tailing drainage doesn't do.
- A slowdown doesn't count if the nights changed too, by more than two standard errors and by enough to explain over half of the drop in the daily loss. That's seepage starting or stopping.
- A day that only noise may have put under 80% of the pace comes before the slowdown, so doubt moves the thirsty level lower.
- The full level is the upper quartile of a probe's stops, and the thirsty level is the median of its slowdowns.

The chart
- All lanes have the same scale. A lane's range is shaded only where both of its levels are known.
- `--from` and `--to` choose what's shown and counted, and are refused if they leave none of the record. Levels, credit and whether an entry was checked always come from the whole record. A watering that was on its way down in those days is counted whole, with a loss that came before or after them.
- The delays of an entry with only a date count from 00:00, which is where it's shown.
- An unchecked entry says so in its summary line and its hover text, and the headline counts it. But if no probe below the roots has readings in the days shown, the headline only says that losses can't be seen.

Advice
- Now is the time of the latest reading from any probe, up to the end of any `--to` day. `--from` doesn't change the advice.
- Entries that start after the `--to` day are ignored, and so is each one under 2 mm, but not one with no amount. If any other ends later than 12 hours before now, the date, the amount and any run time give way to "Wait for logged water to settle."
- A slice reaches from its probe halfway to each neighbor in the root zone, or else to the surface or the root depth. It's counted if its trace has a moisture from the last 6 hours.
- Its room is its full level minus its moisture, at 1 mm per point in 10 cm. That's shown rounded down, so -1.51 mm is -1.6. The rooms are added and then rounded down, to no less than 0.
- Its daily use is the median fall in the seven 24-hour spans before its latest reading. The median of an even number is halfway between the middle two, unrounded.
- A span is skipped if an end has no reading in the 90 minutes up to it, or is at or below the slice's thirsty level. So is one with an entry under way or any rise arriving, during it or the 24 hours before.
- If fewer than two spans are left, it looks 28 back, including those seven, and takes up to seven of the latest that are left. With fewer than two of those, it says "use not measured".
- A slice is due after as many whole days' use as it has above its thirsty level, if that's 14 or fewer. The date to water by is the first when half is due, by thickness, of the counted slices that have a thirsty level.
- Moistures are compared with a level to a hundredth, though the level is shown to a tenth.
- In "counting 1 of 3 probes", the 1 have a recent reading and a full level, and the 3 aren't below the roots.
- The run time is the amount shown divided by the rate, to the nearest quarter hour, and halfway goes up. But it's rounded down where rounding up would put on more than the slices' unrounded room. If it comes to no time, the line is "That's too little to run the water."
- `--rate` is more than 0 and at most 100, with up to two decimal places. It goes by its value, as `--min-rise` does, so `2.500` is 2.5, and `2.501` is refused.
- `--rate` and `--levels` are refused without `--advise`, and `--summary` is refused with it.

Given levels
- The file needs all three columns, and others are ignored. A depth may be written as `30cm`, and is refused if it's repeated or has no probe. Levels for a probe below the roots are checked, and not used.
- A level has to be from 1 to 100 as it's written, and is then rounded to a hundredth, like a reading.
- A given level replaces a revealed one, and is marked "(given)". If thirsty is then less than 2 points below full, the revealed one is dropped, or the file is refused if both were given.
- A thirsty level that the record dropped, for being too near its full level, doesn't come back when a higher full level is given.
