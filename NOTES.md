# Notes

## Open questions
- **Does a day with a missing reading restart a recovery, or only pause it?** Here it restarts it, since nobody knows how low the water was that day. Entering the reading late mends the run.
- **May a stage ease by several steps at once?** Here it may, but only as far as every day of the recovery supports.
- **May the duty manager choose another stage than the recommended one?** The spec only says "confirm", so here they may not.
- **How is a reservoir that serves two zones shared?** Here all of its usable water counts in each.

## Rules that must always hold
1. Water below the outlets is never counted, and a zone's fullness is its summed usable water over its summed usable capacity, in whole cubic metres.
2. A stage tightens on the very day that its trigger is crossed.
3. A stage eases only after a sustained recovery. Once it's confirmed, no edit to readings, tables, triggers or the zone gets around that.
4. A day with a missing reading never counts toward a recovery, and a missing reading is never taken for zero.
5. A day is ranked only against the same dates in earlier years.
6. Only a duty manager confirms a stage, only the one that's recommended at that moment, and the record of it never changes.

## Other rules
