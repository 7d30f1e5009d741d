# Notes

## Open questions
There are none.

## Rules that must always hold
1. Water below the outlets is never counted, and a zone's fullness is its summed usable water over its summed usable capacity, in whole cubic metres.
2. A stage tightens on the very day that its trigger is crossed.
3. A stage eases only after a sustained recovery. The latest confirmed stage stands until the readings show one, even if what triggered it has since been withdrawn.
4. A day with a missing reading never counts toward a recovery, however full the zone is, and a level that's only estimated is still a missing reading. Nor is a missing reading ever taken for zero, except for the day's own mean inflow in the second look, since that only holds a stage.
5. A day is ranked only against the same dates in earlier years. The second look may fill a year's gap from the 90 days before, since it only holds a stage.
6. Only a duty manager confirms a stage, only the one that's recommended at that moment, and the record of it never changes.
7. A confirmation takes the place of the earlier ones. Only a crossed trigger can take the stage above it.
8. A token that has been reported as revoked or replaced no longer works.
9. A measure that has ever crossed a trigger is never waiting on a later day, so neither a gap in an earlier year's record nor a change can lift the stage that way. Nor can a gap lift it by raising a percentile, as far as the second look can tell. That's a guess, which misses a year with no value in the 90 days before, a year that got wetter during its gap, and up to six days missing from an earlier year's mean. This goes by the records as they stand now.
10. No storage percentile trigger is crossed on a day when the zone, or its ranked reservoirs, are at or over `ample_fullness`.
11. Saving, replacing or removing a change never alters the report for a day before it.
12. A rank always compares the same reservoirs in every year.
13. A change never eases a stage by itself, and no day before it counts toward a recovery that ends on or after its day. The exception is a confirmed easing from a stage that only an earlier confirmation held, which a backdated change doesn't undo (rule 7).
14. An estimate never overrides a level that was read.
15. A report always says which reservoirs' levels for its day are estimates.
16. A tie with an empty year never lifts an empty zone's rank.
17. A day never counts toward easing below the stage of a trigger that fails its second look.
18. Normal is never recommended or confirmed for a day whose fullness is unknown.

## Other rules
- Replacing a zone's undated reservoirs or policy is a correction, and applies to every day before the first change that gives the same thing. Saving, replacing or removing a change is a correction only from its day on.
- A correction may put a percentile back to waiting. If a withdrawn reading, a replaced reservoir or a higher `min_years` leaves a measure with no value so far, it has never crossed a trigger. A stage that was confirmed for it then eases after a recovery by the other triggers alone.
- A correction can lift even a confirmed stage at once, if the records then show a recovery.
- A `PUT` replaces the whole thing, and drops what it leaves out with no warning. A change that gives only a policy drops the reservoirs that the same day's change gave, and a zone that's sent without `season_starts` gets the usual seasons.
- Every change restarts a recovery, even one that gives what the zone already had.
- A backdated change restarts even a recovery whose easing has been confirmed. The stage comes back if its trigger is still on record. If only an earlier confirmation held it, the confirmed easing stands.
- A change's ids are listed in rising order, with `ranked_ids` filled in. What it doesn't give is null, and may be sent as null.
- Saving a change for a day before 1900 gets 400. A path that has no date in it gets 404.
- The limit of 50 different reservoirs counts the undated ones, and those of changes that are still to come.
- A reading only puts a day on the zone's record if its reservoir served the zone that day. A zone that has always been normal has been so since its first day on record.
- A change's days are judged even before the zone's first on record, since its ranked reservoirs' earlier readings can cross a trigger or end a wait there.
- If the zone would only be ample with an unread reservoir full, a storage percentile trigger is `unknown`, even when the ranked reservoirs were all read and rank well.
- Ranked reservoirs that are ample clear a storage percentile trigger, even if they're only a pond and the rest of the zone is empty.
- A stage can ease in a month when its only trigger is waiting, so long as the day has some other trigger to go by.
- One reservoir can leave a zone's triggers unjudged. Seven missing inflows in 30 days at a ranked pond do that to the inflow triggers. A pond with no table does it to the fullness triggers, and if it's ranked, to the storage percentile's too.
- A missing reading restarts a recovery, and entering it late mends the run. A zone whose gaps come more often than every `recovery_days` never eases, however full it is.
- A stage may ease by several steps at once, as far as every day of the recovery supports.
- The duty manager only confirms, and can't choose another stage.
- A reservoir that serves several zones counts in full in each.
- The volume at an outlet is rounded down, like every other. So with an outlet between two of the table's points, a reservoir's usable water can be over the exact figure, by less than 1 m³.
- `/healthz` only says that the server is up. While the database is down, other routes get 503.
- A day is missing a reading if any reservoir that serves the zone that day, ranked or not, lacks its level or its inflow. Its report has `is_complete` false, even if an estimate gives it a fullness.
- An estimated day doesn't count toward a recovery. So an estimate can tighten a stage, but that can't ease until the gauge has been back for a whole recovery, or the levels are entered.
- Triggers and ample water go by an estimate as they do by a level, so a reservoir that has one isn't taken as full. A trigger can then show as `clear` on a day that doesn't count toward a recovery.
- A day with all its own readings can count toward a recovery even if it's ranked against earlier years' estimates. So entering those can lift a stage at once, with no mark in the report.
- Only `estimated_ids` marks an estimate in a report. Earlier years, the days of `/season` and a confirmation's fullness have no such mark.
- With a level neither read nor estimated, a storage trigger is still crossed if it would be with that reservoir full. The report shows no zone total for that day.
- Storage stops waiting on its first day with a value, even if that takes an unread reservoir as full.
- A trigger that isn't waiting but can't be judged, for lack of readings or of earlier years, shows as `unknown`. It doesn't tighten the stage, but no day counts toward easing below its stage.
- A zone has no recommendation until it has a policy.
- In the second look, an earlier year's latest usable water is from one day on which every ranked reservoir has a level or an estimate. That day may be in the year before.
- The second look counts one reservoir's inflow on a day when another's is missing. Every other mean leaves that whole day out.
- An inflow trigger that fails its second look is `unknown`, and not `within_margin`, even while the mean is 0. That's the reported mean, which is rounded down and leaves missing days out.
- A policy is refused if one of its stages has no trigger in some month, or if a threshold and the margin add up to over 100.
- Water above the full level isn't counted. A level or an estimate above the whole table is refused as a likely slip, and one below it is accepted as empty, however far below.
- A level is refused for a day that has no table. If a later edit to the tables leaves a saved level without one, or above its top, it counts as missing, and that day's estimate is still ignored. An estimate that's left so isn't used, but keeps its day on record, as a level does.
- An estimate for a day that has a level is accepted with no warning, even if that level can't be used.
- An inflow can't be negative.
- A batch of readings is saved whole or not at all. A reading names whoever last changed it, which sending the same values again doesn't do. Adding an estimate is a change, so it replaces the level's author. Its earlier values aren't kept.
- A mean over 30 days or a season needs four days in five to have been read. A year with fewer is left out of that comparison.
- A season's inflow total leaves out the days that lack one, and says how many. It's ranked by its daily mean. Its change in storage is from the day before it began, and is null unless the same reservoirs serve the zone on both days. A new table's effect on the volume counts as a gain or a loss.
- The 29th of February is compared with the 28th in years that don't have it.
- Of two years that are equally similar, the later comes first.
- Percentages have two places, and are rounded down.
- Confirming the same day and stage twice in a row gets 409.
- Each account has one role, and no role includes another. An admin only manages accounts, but can act as anyone by replacing their token, and the records then name that person.
- An older build still starts on an upgraded database. One from before estimates erases a day's estimate when it saves that day.
