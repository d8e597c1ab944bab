# Notes

## Open questions about the spec
None.

## Rules that must always hold
1. Each rise is credited to at most one logged watering or rain, and a rise that's credited to none is marked.
2. An entry isn't credited with a rise that came before it, give or take an hour for the log's clock, or with one that an entry of ten times its amount could explain.
3. An entry that adds up to under 1 mm with its neighbors never explains a rise, and is never called lost.
4. Water is called lost only when a probe below the roots responded to it. Every other entry that's shown was checked, or the output says that its loss couldn't be checked or seen.
5. Water that comes after a clear break is a rise of its own, dated when it came. That's exact only on a quiet probe, since noise blurs a break.
6. Steady noise of up to 1 point makes a rise in at most 1 in 100 three-week records, unless the logger is read over 90 minutes apart, or rounds to half or whole points. A sudden, lasting gain of twice a probe's least rise is always found.
7. A level is drawn if it stands well clear of the noise, and left undrawn if the record never reveals it. Noise alone reveals nothing.
8. An outage never erases a thirsty level that was revealed before it, unless later readings contradict that level.
9. The thirsty level is always below the full level, in the advice too.
10. The traces are stacked in depth order, however the file's columns are arranged.
11. Following the advice, by its amount or by its run time, never fills the counted slices past full, taken together.
12. Advice never rests on a stale moisture, on a level that was neither revealed nor given, or on a span with an end at or below that slice's thirsty level.
13. While any slice says "use not measured", the advice never says that there's no need to water.
14. A run time is always a whole number of quarter hours, and never comes without an amount.

## Other rules
Files
- A time with a zone is refused, because day and night have to be local.
- Rows and columns may be in any order, and readings with the same time are averaged.
- A moisture outside 0 to 100 is refused, and so is a readings column that isn't a depth. Extra columns in the log are ignored, and so is an entry of 0 mm.
- More than 90 minutes between readings is a gap, and the trace breaks there.
- A glitch of about 20 minutes (one to four readings, going by the interval at that time) is removed before anything is measured or drawn. That also trims the tip of a sharp peak. Between gaps, it takes a majority of good readings to remove one.

A probe's least rise
- It comes from the raw readings of the whole record, also in a close-up. A week is any seven days in a row, and runs on if it has fewer than 48 readings.
- A jump of more than about five times the flicker around it is water or a glitch, and isn't noise. A one-reading blip of up to 1 point that comes back to the same value is always noise, since that's how a logger that rounds flickers.
- Apart from such blips, a probe only flickers where it turns up or down at least 5 times in 24 readings.

Rises
- A climb that's a rise by itself isn't dated from a gain that was too small to be one, and ended 6 flat hours or more before. Where that moves its date, its size is its own too.
- If noise lifts those flat hours to the least rise, and the climb still joins them, it's dated from its own foot, but the limits on its delay go by when they got there.
- Hours are flat if the trace stays less than a quarter of the least rise above where they began, so it may fall. In the last 5 it also has to gain less than it did before them, and at under a third of the later climb's pace.
- A climb that never gains the least rise in 6 hours carries on the last rise, if it starts within a day of that one's peak, and less than a least rise below it. But after 18 hours of falling it's a new rise, however slow.
- Level hours at either end of a fall count toward the 18, if it takes 15 without them. So a day's drinking and a still night aren't such a fall. A gap in the middle of one counts as falling.

Credit
- A probe at exactly the root depth isn't below the roots.
- An entry's neighbors are those that start within 24 hours of its start, before or after, and exactly 24 hours is within. Exactly 1 mm is enough, and so is any of them having no amount. Amounts are added to 12 decimal places.
- One probe has to check an entry by itself, so two that take turns don't. A gap of over 6 hours spoils the check even if only a part of it falls between the entry's start and 72 hours after its end.
- An unexplained rise below the roots isn't lost water, since it may be groundwater.
- A rise can span a gap of up to a day, and a gain across a longer one is no rise. Water that came in a gap is dated by the first reading after it.
- Waterings that make one unbroken climb are one rise, so only one of them is credited. A climb is unbroken if the trace goes into a gap climbing, and comes out higher.
- Water may take 4 hours plus 20 minutes a centimeter from the end of a watering, or 4 hours plus an hour a centimeter from its peak at the probe above. It never takes more than 72 hours for one step.
- Water may pass probes that weren't recording, which means that they had a gap of over 6 hours, or no reading before or after it passed. It may pass one working probe that didn't rise, if it takes at most 12 hours. Such a link is dotted.
- If several waterings could explain a rise, any whose amount is a tenth of another's or less is passed over. An entry with no amount is compared with none, and nor is one that adds up to under 1 mm. Of the rest, the one that was seen nearest above wins, then one that had already got there, and then the latest.
- A watering explains a second rise at the same probe only if its water was still arriving above when the first one peaked.

Levels
- Night is 22:00 to 05:00. It's measured if at least 3 hours of it were recorded, with no gap and no logged water.
- For levels, a probe's noise is measured from its raw readings within a day of each night, leaving out glitches. It's never taken as less than the logger's rounding.
- The logger rounds to the largest step of up to 1 point that the readings take at least three times, and that 19 in 20 of them keep to. If there's none, it rounds to their finest step.
- A drying spell's days count from whichever of its first three nights falls fastest, if that's by more than two standard errors. Drainage may still be speeding up until then. If it's also two standard errors faster than the first, it's taken as the first night.
- Drainage shows only if the first night after a rise, or of the record, falls by 0.35 points, by more than its own unevenness, and by four standard errors more than the nights once it has stopped. It has stopped on the first night that falls by at most 0.15, with no night missing before it. So soil that always finishes draining before dark reveals no full level.
- A stop counts only if noise couldn't be hiding a fall of 0.35, going by that night alone or by its mean with the spell's later nights. It's only a pause, and the spell reveals no full level, if one of the three nights after the first still one falls by four standard errors more than 0.15.
- Uptake has slowed after the last day at 80% of a drying spell's best pace, if three measured days in a row are later at 60% or less, before the soil is ever wetter than at the start of that day. That's discounted if the vines ever drank briskly from soil that was a point drier, or if it's less than 2 points below the full level.
- A spell is also judged as if the record ended at each refill, and wherever more than two days in a row weren't measured. A refill is a gain of half a point from the driest night so far, and clear of the noise, however slowly it came. After a slowdown, the next is looked for once the soil is wetter than that.
- A day's seepage isn't judged from nights beyond an outage, unless that took just one night, and the soil came out of it no wetter.
- A slowdown counts only if the mean uptake of up to 14 days before it is above that of the days after it, allowing 2.5 standard errors on each. It's 1.5 if the total daily loss held up and then dropped, which tailing drainage doesn't do.
- A slowdown doesn't count if the nights changed too, by more than two standard errors and by enough to explain over half of the drop in the daily loss. That's seepage starting or stopping.
- A day that only noise may have put under 80% of the pace comes before the slowdown, so doubt moves the thirsty level lower.
- The full level is the upper quartile of a probe's stops, and the thirsty level is the median of its slowdowns.

The chart
- All lanes have the same scale. A lane's range is shaded only where both of its levels are known.
- `--from` and `--to` choose what's shown and counted, and are refused if they leave none of the record. Levels, credit and whether an entry was checked always come from the whole record. A watering that was on its way down in those days is counted whole, with a loss that came before or after them.
- An entry with only a date is shown at 00:00, and its delays count from then.
- If no probe below the roots has readings in the days shown, the headline says that losses can't be seen, and no entry is marked as unchecked.

Advice
- A reading from any probe can set now, even one below the roots. `--from` doesn't change the advice.
- An entry with no amount isn't ignored, as one under 2 mm is.
- Rounding down takes a negative room away from 0, so -1.51 mm is shown as -1.6.
- A span's ends are compared with the thirsty level to a hundredth, as the due date is, though the level is shown to a tenth.
- The median of an even number of falls is halfway between the middle two, unrounded.
- In "counting 1 of 3 probes", the 1 have a recent reading and a full level, and the 3 aren't below the roots.
- The levels file needs all three columns, and others are ignored. A depth may be written as `30cm`. A level has to be from 1 to 100 as it's written, and is then rounded to a hundredth, like a reading.
- Levels that are given for a probe below the roots are checked, and not used.
- A thirsty level that the record dropped, for being too near its full level, doesn't come back when a higher full level is given.
- `--rate` goes by its value, as `--min-rise` does, so `2.500` is 2.5, and `2.501` is refused.
