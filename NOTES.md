# Notes

There are no open questions.

## Rules that must always hold
1. Water below the outlets is never counted, and a zone's fullness is its summed usable water over its summed usable capacity, in whole cubic metres.
2. A rank compares the same reservoirs, on the same date, in earlier years alone. A tie with an empty year never lifts an empty zone's rank.
3. A stage tightens on the very day that its trigger is crossed. No storage percentile trigger is crossed while the zone, or its ranked reservoirs, are at or over `ample_fullness`.
4. A stage eases only after a sustained recovery. The latest confirmed stage stands until the readings show one, even if what triggered it has since been withdrawn. It takes the place of earlier confirmations, and only a crossed trigger can take the stage above it.
5. A day with a missing reading never counts toward a recovery, however full the zone is. A missing reading is never taken for zero or filled in from another day, except in the second look, which can only hold a stage.
6. An estimate is still a missing reading, and never overrides a level that was read. A report always says which levels for its day are estimates.
7. A measure that has crossed a trigger is never waiting on a later day, and a day never counts toward easing below the stage of a trigger that fails its second look. So a gap in the record doesn't lift a stage, apart from what README.md says a second look can miss. This goes by the records as they stand now.
8. Saving, replacing or removing a change never alters the report for an earlier day, and a change never eases a stage by itself. No day before it counts toward a recovery that ends on or after its day. The exception is a confirmed easing from a stage that only an earlier confirmation held, which a backdated change doesn't undo.
9. Normal is never recommended or confirmed for a day whose fullness is unknown.
10. Only a duty manager confirms a stage, only the one that's recommended at that moment, and the record of it never changes.
11. A token that has been reported as revoked or replaced no longer works.

## Other rules
These are the ones that neither SPEC.md nor README.md gives.

### Readings and tables
- A batch of readings is saved whole or not at all. It's refused if an inflow is negative, or if a level or an estimate has no table for its day or is above the whole table. A level below the table counts as empty, however far below it is.
- If an edit to the tables leaves a saved level or estimate without one, or above its top, it counts as missing but keeps its day on record. An estimate for a day that has a level is accepted and ignored, even if that level can't be used.
- A reading names whoever last changed any of its values, even by adding an estimate. Sending the same values again isn't a change. Earlier values aren't kept.

### Totals, ranks and seasons
- Water above the full level isn't counted, and a reservoir that serves several zones counts in full in each.
- Volumes, means and percentages are rounded down, and percentages have two places. The volume at an outlet is rounded down too, so usable water can be over the exact figure by less than 1 m³.
- A mean over 30 days or a season leaves out each day on which any reservoir lacks its inflow, and needs four days in five. A year with fewer is left out of that comparison.
- The 29th of February is compared with the 28th in years that don't have it. Of two years that are equally similar, the later comes first.
- A season's inflow total leaves out the days that lack one, and says how many. It's ranked by its daily mean.
- A season's change in storage is from the day before it began, and is null unless the same reservoirs serve the zone on both days. A new table's effect on the volume counts as a gain or a loss.

### Missing readings and estimates
- A day is missing a reading, and has `is_complete` false, if any reservoir that serves the zone then, ranked or not, lacks its level or its inflow. That restarts a recovery, even with every trigger `clear`, and entering the reading late mends the run.
- With a level neither read nor estimated, the report has no total for the zone, and storage triggers take that reservoir to be full. That can still cross a trigger or end a wait.
- One reservoir can leave a zone's triggers `unknown`. With no table it does that to the fullness triggers. If it's ranked, it does so to the storage percentile's too, and seven missing inflows in 30 days do it to the inflow's.
- Waits and ample water go by an estimate as they do by a level. Only `estimated_ids` marks one, so earlier years, `/season` and the fullness that a confirmation records have no mark. A day can count toward a recovery though it's ranked against estimates.

### Triggers and stages
- A zone has no recommendation until it has a policy. A policy is refused if it has a trigger for normal, if one of its stages has no trigger in some month, or if a threshold and the margin add up to over 100.
- A stage may ease by several steps at once, as far as every day of the recovery supports. It can ease in a month when its only trigger is waiting.
- Ranked reservoirs that are ample clear a storage percentile trigger, even if the rest of the zone is empty or unread. Otherwise an unread reservoir that could make the zone ample leaves it `unknown`, even if they rank well.
- In the second look, an earlier year's usable water is from one day on which every ranked reservoir has a level or an estimate, which may be in the year before. This year's inflow counts one reservoir's reading on a day when another's is missing.
- An inflow trigger that fails its second look is `unknown`, and not `within_margin`, even while the reported mean is 0.
- A reading only puts a day on a zone's record if its reservoir served the zone that day, and normal goes back no further than the first such day. A change's days are judged even before that, since its ranked reservoirs' earlier readings can cross a trigger or end a wait there.

### Corrections and changes
- A correction works the past out again. Replacing what's undated applies to every day before the first change that gives the same thing, and editing a change applies from its day on. If the records then show a recovery, even a confirmed stage lifts at once. A correction, such as a withdrawn reading, can also put a percentile back to waiting.
- A change restarts a recovery even if it gives what the zone already had, and even if it's backdated past an easing that was confirmed. The stage then comes back if its trigger is still on record.

### Requests and accounts
- A `PUT` replaces the whole thing, and drops what it leaves out with no warning. So a change that gives only a policy drops the reservoirs that the same day's change gave.
- A change's ids are listed in rising order, with `ranked_ids` filled in. What it doesn't give is null, and may be sent as null.
- A path whose day isn't a date, or is before 1900, gets 404. The exception is saving a change for a day before 1900, which gets 400.
- Confirming the same day and stage twice in a row gets 409.
- Each account has one role, and no role includes another. An admin only manages accounts, but can act as anyone by replacing their token, and the records then name that person.
- `/healthz` only says that the server is up. While the database is down, other routes get 503.
