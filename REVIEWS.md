# Reviews
Both bugs below have since been fixed, and the owner has settled the 16 questions. The answers to 1, 11 and 13 changed. README.md and NOTES.md have today's rules.

## 2027-01-08, at 82114c2
One bug was found. In the cases below, tables are as in the tickets: from 2000, straight from 0 m³ at 0 mm to 1,200,000 m³ at 12,000 mm, with the outlet at 1,000 mm and the full level at 11,000 mm. So p% is 1,000 + 100p mm. Only the days given have entries, each has an inflow, and they're in 2025 unless a year is given.

### Bug: a gap in an earlier year's record lifts a confirmed stage
**Input.** The zone has one reservoir, and this policy, so `min_years` is 5 and the margin is 0:

```json
{"recovery_days":14,"triggers":[
  {"stage":"watch","measure":"fullness","below":60},
  {"stage":"severe","measure":"storage_percentile","below":20}]}
```

1 to 16 June are 50% in 2019, and 90% in each of 2020 to 2024, except that 2 to 15 June 2022 have no readings. In 2025, 1 June is 80%, which is percentile 16.66, and severe is confirmed. The water then falls by a point a day, to 65% on 16 June. Ask for the report for 15 June.

**The right answer** is severe since 1 June. Rule 9 in NOTES.md says that a gap in an earlier year's record can't lift the stage, as the owner asked in the ticket on percentile triggers ("Must hold" 1). Nothing recovered: the water fell every day. With 2022's gap filled at 90%, the program does say severe, with 0 recovery days counted.

**The program** said normal, with both triggers `clear`, and confirming normal got 201. It gave 2 to 15 June a percentile of 20 from five years, and counted all 14 as a recovery. On 16 June it was severe again.

The first half of rule 9 holds, since the trigger never shows as `waiting`. README.md's rules for ranks and for easing lead to the program's answer, so they disagree with the second half too.

### For the owner to decide
Each of these was seen, and follows from README.md or NOTES.md, but could hurt a user. Unless it says otherwise, the policy has watch, warning and severe below a fullness of 60, 45 and 30, `recovery_days` 3, a margin of 5 and `min_years` 2. "The percentile policy" has watch below 60, and severe below a storage percentile of 10.

1. **Should a zone be called normal when no trigger can be judged?** A is 70% on 1 June. A pond with no table joins on 2 June, unranked. On 3 June A is empty, every trigger is `unknown`, and normal is recommended and can be confirmed. So it is with A at 21% and B neither read nor estimated for seven weeks, as the last ticket's case 1 asks.
2. **Should a stage ease when its only trigger for the month is waiting?** Severe goes by a fullness of 30 in June, and by a storage percentile in the other months. Watch is below 10. A zone with no earlier years stays at 20% from 30 June, and goes from severe to normal on 3 July.
3. **Should earlier years' estimates be able to lift a stage, unmarked?** With the percentile policy, 1 to 4 June are 90% in 2023 and 70% in 2025, and 1 June 2024 is 90%. Severe is confirmed on 4 June. Estimating 2 to 4 June 2024 at 65% makes it normal at once, with `is_complete` true and no `estimated_ids`.
4. **Should an estimate that can't be used be accepted silently?** 1 June is 70%, and 2 June is read at 11,500 mm. The table is then cut to end at 11,000 mm. An estimate of 10% for 2 June gets 204, but the report has no fullness and says normal.
5. **Should an estimated day count toward a recovery?** This is the open question in NOTES.md. After a day read at 20% and 49 estimated at 100%, the zone is severe, with every trigger `clear`.
6. **Should a correction lift a confirmed stage at once?** With the percentile policy, 1 to 4 June are 90% in 2023 and 2024, and 70% in 2025. Severe is confirmed on 4 June. Raising the undated `min_years` to 3 makes it "normal since 2023-06-01". The owner has accepted this rule, and README.md warns of it.
7. **Should a level far below the table be refused, as one above it is?** An estimate of -8000 mm, typed for 8000, is taken as empty, and makes the zone severe.
8. **Should a confirmation and `/season` mark an estimate?** A zone whose only entry is an estimate of 70% can be confirmed normal, and the lasting record shows 70 as if it had been read.
9. **Should adding an estimate replace a level's author?** One operator enters a level, and another adds an estimate for that day. The list then names only the second, though the level is what's used.
10. **Should a new survey count as a loss of water?** With 70% on 31 May and 2 June, and a table from 2 June that holds a tenth less, the season's `storage_change_m3` is -70,000, though the level never moved.

### What was tried
All of it ran on the built program and Postgres, and found nothing else.
- A new model of the whole report, by README.md's rules, agreed on 16,400 reports from 82 random zones. They had gaps, estimates, replaced and removed tables, changes, confirmations, leap days and new years.
- Odd names, numbers, dates and cursors, misspelt and repeated fields, paging, time zones, and README.md's examples.
- Every route but `/healthz` as a stranger, with a wrong token, and in each role. Repeats with one idempotency key, by the same caller and by others.
- Two copies on one database, racing to enter a day's three values, confirm a stage, take a name, and pass the limits on tables and changes. A token revoked on one stopped working on the other.
- A kill during 4,000-day batches, and a restart. Each batch that was answered was kept, and none was kept in part.
- The largest zone, with random levels, estimates and inflows from 1900 to today. A report took 2.9 s, or 4.2 s with 20 changes, and a confirmation 4.4 s while readings came in. Sixteen reports at once took up to 18 s and under 1 GB, and kept a small zone's waiting for 9 s.

## 2027-01-08, second review, at 79d37cb
One more bug was found. The code hasn't changed since the review above, so its bug is still open. Tables, days and the usual policy are as they are there.

### Bug: running dry counts as a recovery, and lifts a confirmed emergency
**Input.** The zone has one reservoir, and the policy from the ticket on percentile triggers:

```json
{"recovery_days":3,"recovery_margin":5,"min_years":2,"triggers":[
  {"stage":"watch","measure":"fullness","below":60},
  {"stage":"emergency","measure":"storage_percentile","below":10}]}
```

These are its levels in mm, each with an inflow of 0. The outlet is at 1,000 mm.

| Year | 1 June | 2 June | 3 June | 4 June |
|-|-|-|-|-|
| 2023 | 10,000 | 10,000 | 10,000 | 10,000 |
| 2024 | 1,200 | 1,000 | 1,000 | 1,000 |
| 2025 | 1,100 | 900 | 700 | 500 |

On 1 June 2025 the zone is 1% full, and emergency is confirmed. Enter the next three days, and ask for the report.

**The right answer** is emergency since 1 June. SPEC.md and rule 3 in NOTES.md say that a stage eases only after a sustained recovery. Here the level fell every day to its lowest on record, nothing flowed in, and there's no usable water left. With 2 to 4 June 2024 a millimetre higher, the program does say emergency.

**The program** said watch since 4 June, with a fullness of 0, a storage percentile of 25 and the emergency trigger `clear`. Confirming watch got 201. With only the emergency trigger in the policy, it said normal, and confirming that got 201.

No reading on those dates is missing, estimated or corrected, so this isn't the bug above. README.md's rules for ties and for easing lead to the program's answer. A long record doesn't prevent it: with 3 empty years in 30, an empty reservoir was `clear` of a trigger below 5, with no margin. Inflow is alike: 30 days of none were `clear` of a trigger below 10, when one of two earlier years had none.

### For the owner to decide
Each of these was seen, and could hurt a user. The numbers go on from the list above.

11. **Should a gap in this year's inflows be able to lift a stage?** The only trigger is severe below an inflow percentile of 10. From April to June, 2023 and 2024 have 100 m³ a day. In 2025 it's 0 from 1 April, but for 2,700 on 30 May, and severe is confirmed on 31 May. 1 to 4 June lack an inflow, and 5 to 7 June have 0. The gap raises the mean from 90 to 103, so 7 June is normal, and that can be confirmed. With the gap filled by zeros, it's severe.
12. **Should the build from before estimates still start on an upgraded database?** It does, and it erases estimates. In the last ticket's case 1, B's estimate was entered first, and then its inflow through a copy of 08d33be, which answered 204. The estimate was gone, and the report went from severe to normal. README.md doesn't say to stop older copies before an upgrade.
13. **Should a new drought need a new confirmation?** Severe is confirmed at 20% on 1 June 2022. The zone is then at 90% for three years, and nobody confirms normal. At 20% on 1 June 2025 it's severe since that day, and `needs_confirmation` turns from true to false.
14. **Should a ranked pond make an empty zone's water ample?** The only trigger is severe below a storage percentile of 10. A pond was full on 1 June 2023 and 2024. A lake a hundred times its size joins it, unranked, as README.md advises. With the pond at 95% and the lake empty, the zone is 0.94% full, the trigger is `clear` and the stage is normal.
15. **Should a `PUT` drop what it leaves out, without warning?** A is 70%, and a change adds B at 10%, so the zone is at warning. Saving a policy from the same day replaces that change, so B is gone and the zone is normal. Renaming a zone without `season_starts` likewise ends its water year, and one season's inflow went from 24,500 to 200.
16. **Should an admin be able to act as someone else?** An admin replaced a duty manager's token, and confirmed a stage with the new one. The lasting record names the manager.

### What was tried
All of it ran on the built program and Postgres, and found no other bug.
- Upgrades from the databases of four earlier builds: f950c99, 025f881, 2c1c821 and 08d33be. About 590 replies from each were the same afterwards, but for new fields. A token that the first had stored for account 1 stopped working. A dump and restore kept the reports and the guards on confirmations.
- Database connections cut at random during 450 writes, each retried with its idempotency key. Each was saved just once.
- 1,905 reports while the zone's readings, table, policy and changes were being replaced. Each matched a state that the zone had been in.
- Midnight passing in a running server, a reading on 1900-01-01, changes and tables from that day and from 9999-12-31, and the largest table repeated with one key.
- Sixteen imports at once, and 40 zones confirmed at once. The largest zone, with 20 changes and 200 triggers, was reported in about a second.
- Confirming the largest zones while another zone's readings came in. One took under a second, at 30 readings a second. Six at once took up to 28 s, and some got 503. At about 1,000 readings a second, one run used up Postgres's memory for locks, and two in five writes got 503.
