# Reviews

## 2027-01-08, at 82114c2
One bug was found. In the cases below, tables are as in the tickets: from 2000, straight from 0 m³ at 0 mm to 1,200,000 m³ at 12,000 mm, with the outlet at 1,000 mm and the full level at 11,000 mm. So p% is 1,000 + 100p mm. Only the days given have entries, each has an inflow, and they're in 2025 unless a year is given.

### Bug: a gap in an earlier year's record lifts a confirmed stage
**Input.** The zone has one reservoir, and this policy, so `min_years` is 5 and the margin is 0:

```json
{"recovery_days":14,"triggers":[
  {"stage":"watch","measure":"fullness","below":60},
  {"stage":"severe","measure":"storage_percentile","below":20}]}
```

1 to 16 June are 50% in 2019, and 90% in each of 2020 to 2024, except that 2 to 15 June 2022 have no readings. In 2025, 1 June is 80%, which is percentile 16.66, and severe is confirmed. The water then falls by a point a day, to 65% on 16 June. Ask for the report for 15 June.

**The right answer** is severe since 1 June. Rule 9 in NOTES.md says that a gap in an earlier year's record can't lift the stage, as the owner asked in the ticket on percentile triggers ("Must hold" 1). Nothing recovered: the water fell every day. With 2022's gap filled at 90%, the program does say severe, with 0 recovery days counted.

**The program** said normal, with both triggers `clear`, and confirming normal got 201. It gave 2 to 15 June a percentile of 20 from five years, and counted all 14 as a recovery. On 16 June it was severe again.

The first half of rule 9 holds, since the trigger never shows as `waiting`. README.md's rules for ranks and for easing lead to the program's answer, so they disagree with the second half too.

### For the owner to decide
Each of these was seen, and follows from README.md or NOTES.md, but could hurt a user. Unless it says otherwise, the policy has watch, warning and severe below a fullness of 60, 45 and 30, `recovery_days` 3, a margin of 5 and `min_years` 2. "The percentile policy" has watch below 60, and severe below a storage percentile of 10.

1. **Should a zone be called normal when no trigger can be judged?** A is 70% on 1 June. A pond with no table joins on 2 June, unranked. On 3 June A is empty, every trigger is `unknown`, and normal is recommended and can be confirmed. So it is with A at 21% and B neither read nor estimated for seven weeks, as the last ticket's case 1 asks.
2. **Should a stage ease when its only trigger for the month is waiting?** Severe goes by a fullness of 30 in June, and by a storage percentile in the other months. Watch is below 10. A zone with no earlier years stays at 20% from 30 June, and goes from severe to normal on 3 July.
3. **Should earlier years' estimates be able to lift a stage, unmarked?** With the percentile policy, 1 to 4 June are 90% in 2023 and 70% in 2025, and 1 June 2024 is 90%. Severe is confirmed on 4 June. Estimating 2 to 4 June 2024 at 65% makes it normal at once, with `is_complete` true and no `estimated_ids`.
4. **Should an estimate that can't be used be accepted silently?** 1 June is 70%, and 2 June is read at 11,500 mm. The table is then cut to end at 11,000 mm. An estimate of 10% for 2 June gets 204, but the report has no fullness and says normal.
5. **Should an estimated day count toward a recovery?** This is the open question in NOTES.md. After a day read at 20% and 49 estimated at 100%, the zone is severe, with every trigger `clear`.
6. **Should a correction lift a confirmed stage at once?** With the percentile policy, 1 to 4 June are 90% in 2023 and 2024, and 70% in 2025. Severe is confirmed on 4 June. Raising the undated `min_years` to 3 makes it "normal since 2023-06-01". The owner has accepted this rule, and README.md warns of it.
7. **Should a level far below the table be refused, as one above it is?** An estimate of -8000 mm, typed for 8000, is taken as empty, and makes the zone severe.
8. **Should a confirmation and `/season` mark an estimate?** A zone whose only entry is an estimate of 70% can be confirmed normal, and the lasting record shows 70 as if it had been read.
9. **Should adding an estimate replace a level's author?** One operator enters a level, and another adds an estimate for that day. The list then names only the second, though the level is what's used.
10. **Should a new survey count as a loss of water?** With 70% on 31 May and 2 June, and a table from 2 June that holds a tenth less, the season's `storage_change_m3` is -70,000, though the level never moved.

### What was tried
All of it ran on the built program and Postgres, and found nothing else.
- A new model of the whole report, by README.md's rules, agreed on 16,400 reports from 82 random zones. They had gaps, estimates, replaced and removed tables, changes, confirmations, leap days and new years.
- Odd names, numbers, dates and cursors, misspelt and repeated fields, paging, time zones, and README.md's examples.
- Every route but `/healthz` as a stranger, with a wrong token, and in each role. Repeats with one idempotency key, by the same caller and by others.
- Two copies on one database, racing to enter a day's three values, confirm a stage, take a name, and pass the limits on tables and changes. A token revoked on one stopped working on the other.
- A kill during 4,000-day batches, and a restart. Each batch that was answered was kept, and none was kept in part.
- The largest zone, with random levels, estimates and inflows from 1900 to today. A report took 2.9 s, or 4.2 s with 20 changes, and a confirmation 4.4 s while readings came in. Sixteen reports at once took up to 18 s and under 1 GB, and kept a small zone's waiting for 9 s.
