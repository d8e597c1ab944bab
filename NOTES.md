# Notes

## Open questions about the spec
- **What do the files look like?** The spec names no format. We read two CSV files, with moisture in percent by volume, depths in centimeters, and times on the vineyard's own clock. A time with a zone is refused, because day and night have to be local.
- **Is a probe at exactly the root depth below the roots?** We say no.
- **Is an unexplained rise below the roots lost water?** We say no, since it may be groundwater. It's marked as unexplained.
- **Does each depth have its own levels?** We say yes, since soil changes with depth.

## Rules that must always hold
1. Each rise is credited to at most one logged watering or rain, and a rise that's credited to none is marked.
2. A watering isn't credited with a rise that came before it, give or take an hour for the log's clock.
3. Water is called lost only when a probe below the roots responded to it, and then it always is.
4. A level that the record never reveals is left undrawn.
5. The thirsty level is always below the full level.
6. The traces are stacked in depth order, however the file's columns are arranged.
