# Reservoir Drought Stage Report

An HTTP service on Postgres for a water authority. It totals the usable water in each supply zone, ranks storage and inflow against the same dates in earlier years, and recommends a drought stage for the duty manager to confirm.

## Running it
It needs Postgres 14 or later to be installed.

```sh
stet build
export ADMIN_TOKEN=$(openssl rand -hex 16)
kit/bin/with-database tmp/main &
```

That serves http://127.0.0.1:8080 on a development database. In production, set `DATABASE_URL` and run the program itself, which creates its tables. `HOST` and `PORT` say where it listens, `HOSTS` lists the names it answers to, and `TZ` is the time zone that decides what "today" is.

**Stop all older copies before an upgrade.** They still run on the upgraded database, but they recommend stages by their own rules, and one from before estimates erases a day's estimate when it saves that day.

```sh
call() { curl -s -X "$2" "127.0.0.1:8080$3" -H "Authorization: Bearer $1" ${4:+--json} ${4:+"$4"}; echo; }
hire() {
  id=$(call $ADMIN_TOKEN POST /accounts "{\"name\":\"$1\",\"role\":\"$2\"}" | jq .id)
  call $ADMIN_TOKEN POST /accounts/$id/token | jq -r .token
}
hana=$(hire Hana hydrologist) omar=$(hire Omar operator) dee=$(hire Dee duty_manager)

call $hana POST /reservoirs '{"name":"High Tarn"}'
call $hana PUT /reservoirs/1/tables/2000-01-01 '{"outlet_level_mm":2000,"full_level_mm":20000,"points":[
  {"level_mm":0,"volume_m3":0},{"level_mm":10000,"volume_m3":1000000},{"level_mm":22000,"volume_m3":4600000}]}'
call $hana POST /zones '{"name":"North","reservoir_ids":[1]}'
call $hana PUT /zones/1/policy '{"recovery_days":14,"recovery_margin":5,"triggers":[
  {"stage":"watch","measure":"storage_percentile","below":20},
  {"stage":"warning","measure":"fullness","below":60,"months":[3,4,5]},
  {"stage":"warning","measure":"fullness","below":35}]}'
call $omar PATCH /reservoirs/1/readings '{"readings":[
  {"day":"2025-04-15","level_mm":19000,"inflow_m3":42000},{"day":"2026-04-15","level_mm":13000,"inflow_m3":9000}]}'

call $dee GET /zones/1/report    # 44.73% full in April, so it recommends a warning
call $dee POST /zones/1/confirmations '{"day":"2026-04-15","stage":"warning"}'
```

### Adding a reservoir and keeping the ranks
A new reservoir has no earlier years to be ranked against. So add it from the day that it joins, and leave it out of `ranked_ids`.

```sh
call $hana POST /reservoirs '{"name":"Mill Pond"}'
call $hana PUT /reservoirs/2/tables/2026-04-01 '{"outlet_level_mm":0,"full_level_mm":3000,"points":[
  {"level_mm":0,"volume_m3":0},{"level_mm":3000,"volume_m3":30000}]}'
call $omar PATCH /reservoirs/2/readings '{"readings":[{"day":"2026-04-15","level_mm":1500,"inflow_m3":100}]}'
call $hana PUT /zones/1/changes/2026-04-01 '{"reservoir_ids":[1,2],"ranked_ids":[1]}'

call $dee GET /zones/1/report    # The totals have both, and High Tarn is still ranked against 2025
```

Once the pond has `min_years` years on record, save another change that leaves out `ranked_ids`, to rank both. Any sooner, percentile triggers that have stopped waiting become `unknown`, and can hold a stage until there are enough years.

### Estimating a level while a gauge is out
An operator enters `estimated_level_mm` just as they would `level_mm`.

```sh
call $omar PATCH /reservoirs/1/readings '{"readings":[{"day":"2026-04-16","estimated_level_mm":12900,"inflow_m3":8000}]}'
call $omar PATCH /reservoirs/2/readings '{"readings":[{"day":"2026-04-16","level_mm":1500,"inflow_m3":100}]}'

call $dee GET /zones/1/report    # 43.99% full, and `estimated_ids` is [1]
```

An estimate can tighten a stage, but its day is still missing a reading. So it doesn't count toward a recovery until the real level is entered.

## Routes
Levels are whole millimetres and volumes whole cubic metres. An inflow is the day's volume. Any account, including a `viewer`, may read everything but the accounts.

| Route | Who writes | What it's for |
|-|-|-|
| `GET`, `POST /accounts` | `admin` | People and their roles |
| `POST`, `DELETE /accounts/:id/token` | `admin` | Replaces or revokes a token. Account 1 gets 409: its only token is `ADMIN_TOKEN`, so change that and restart |
| `GET`, `POST /reservoirs` | `hydrologist` | |
| `GET /reservoirs/:id/tables`, and `PUT`, `DELETE …/tables/:from_day` | `hydrologist` | Level-to-volume tables. Each applies until the next. Up to 50, of 2,000 points |
| `GET`, `PATCH /reservoirs/:id/readings` | `operator` | Enters or corrects up to 4,000 days, from 1900 to today, each with any of `level_mm`, `estimated_level_mm` and `inflow_m3`. A value that's left out is kept, and null withdraws it. `GET` takes `from` and `to` |
| `GET`, `POST /zones`, and `GET`, `PUT /zones/:id` | `hydrologist` | The undated reservoirs, up to 50. `season_starts` is `[3,6,9,12]` unless given; `[10]` is a water year |
| `GET`, `PUT /zones/:id/policy` | `hydrologist` | The undated policy. Up to 200 triggers, and a recovery of up to 366 days |
| `GET /zones/:id/changes`, and `PUT`, `DELETE …/changes/:from_day` | `hydrologist` | `reservoir_ids` with any `ranked_ids`, a whole `policy`, or both, from a day in 1900 or later, which may be in the future. The zone needs a policy first. Up to 20, with 50 different reservoirs across all dates |
| `GET /zones/:id/report` | | Totals, ranks, the season, similar years and the stage, for `?day=` or else the latest day on record |
| `GET /zones/:id/season` | | The running totals on each day of the season, up to the same day |
| `GET`, `POST /zones/:id/confirmations` | `duty_manager` | Confirms the current report's day and stage, or gets 409 if either has changed |

A list that has more to come has a `next`, to pass as `?after=`. In a report, a value that isn't known is null.

## How a report is worked out
- **A change's** reservoirs or policy apply from its day until the next change that gives the same thing. Before any does, the undated ones apply. Each day is totalled by the reservoirs that serve the zone that day, and judged by that day's policy. `changed_on` is the day of the latest change up to the report's.
- **Ranked reservoirs** are a change's `ranked_ids`, or else all that serve the zone. A day's ranks, percentile triggers and similar years are worked out as if the zone had always been just that day's ranked reservoirs, with their readings from before they joined.
- **Usable water** is what lies between the outlet and the full level, on straight lines between the table's points. The volumes at the level and at the outlet are each rounded down. **Fullness** is the zone's summed usable water over its summed usable capacity.
- **An estimate** stands in when a reservoir has no `level_mm` for a day, in totals, fullness, ranks, the season, similar years and triggers, and in earlier years too. It isn't used if it's left without a table, or above the top. `estimated_ids` lists the zone's reservoirs whose estimate was used for the report's day, and `is_complete` is false if there are any.
- **Ranks** compare usable water, and the mean daily inflow of the last 30 days, with the same date in each earlier year. The percentile is the share of those years that were lower, with a tie as half. Storage with no usable water has percentile 0, whatever the ties.
- **No inflow is no recovery.** While the ranked reservoirs' 30-day mean is 0, an inflow trigger that would be `clear` is `within_margin`. Its rank still counts ties as half, since some rivers dry up every summer.
- **Similar years** are the three closest over those 30 days, by the mean gap in usable water plus the gap in inflow.
- **The stages** are `normal`, `watch`, `warning`, `severe` and `emergency`. A trigger is crossed when its measure (`fullness`, `storage_percentile` or `inflow_percentile`) is under its threshold in one of its months. A percentile is only acted on with `min_years` earlier years behind it, which is 5 unless the policy says otherwise.
- **A percentile waits** until the first day on which it has a value with that many years behind it, by that day's own policy and ranked reservoirs, and never again. A later change that leaves too few years makes it `unknown`. Storage and inflow wait separately. Until then its triggers show as `waiting`, and neither tighten a stage nor hold one. If all of a day's triggers are waiting, the day doesn't count toward a recovery.
- **Ample water** sets the storage rank aside. When the fullness of the whole zone, or of its ranked reservoirs, is at least the policy's `ample_fullness`, each `storage_percentile` trigger that isn't waiting is `clear`, whatever the rank, the margin or that date's number of earlier years. If neither is that full with all its own levels read or estimated, but one would be with its other reservoirs full, they're `unknown`. `ample_fullness` is over 0 and up to 100, with up to two places, and is 95 unless given. Ranks are reported by volume all the same.
- **A second look** keeps a gap in the record from clearing a percentile trigger. If its rank would make it `clear`, the day is ranked again, and each earlier year with no value for the date takes the ranked reservoirs' latest from the 90 days before. A year with none stays out. The day's own mean is then the least it could be: all the inflow read in its 30 days, divided by 30 and rounded down. Unless that percentile also reaches the threshold plus the margin, the trigger is `unknown`. A second look never crosses a trigger, alters a reported rank or counts toward `min_years`, and ample water clears a trigger without one.
- **A stage eases** after `recovery_days` days in a row that have every reading, with none estimated, and are `clear` of every trigger of a stricter stage than the one it eases to, which takes being at least `recovery_margin` points over it. That includes stages that the zone never reached, but not triggers that are waiting, and ample water needs no margin. A stage carries over a change, and every change restarts a recovery: only days from the change on count, and the policy then in force says how many are needed.
- **Normal is only recommended** for a day that has a fullness, read or estimated, and some trigger that's neither `waiting` nor `unknown`. Otherwise, where it would be normal, the recommendation is null, `needs_confirmation` is false, and confirming gets 409. Stricter stages are still reported, and `since` runs on through such days.
- **`needs_confirmation`** is true if the recommended stage isn't the latest to be confirmed. For a stage stricter than normal, it's also true if that confirmation is for a day before `since`.

## What a second look can miss
It's a guess at an earlier year's gap, so enter that year's readings if you have them.
- **A gap can still lift a stage** if the year has no value in the 90 days before, or if it got wetter during the gap, so that its latest value is too low.
- **It can hold a stage needlessly** if that year got drier during the gap, or if water did flow in on this year's unread days.
- **It takes any value that a year does have,** even an estimate, or a mean with up to six days missing.
- **It never tightens a stage,** so a gap can still hide a trigger that would have been crossed.

## Before you replace a zone's undated reservoirs or policy
That's a correction, so the zone's past is worked out again with it. A change that's backdated does the same from its own day on. For a reservoir that's commissioned or retired, or a plan that's revised, save a change from the day that it happens.
- **A stage that hasn't been confirmed can vanish with no recovery.** At 45% full, lowering a threshold from 50 to 44 ends it. So does adding a reservoir that has no table for the days on which it was triggered.
- **A drought that was lifted can come back,** if its trigger is still on record and its recovery no longer is. Adding a pond with an old table and no old readings does that, until there's a new recovery. Adding the pond by a change, from the day of its first reading, avoids it.
- **The zone loses its ranks** and similar years for the years in which an added reservoir has no readings, unless a change leaves it unranked.
- **A percentile's wait is worked out again.** Losing those years, or raising `min_years`, can leave it waiting. Even a confirmed stage then eases after a recovery that goes by the other triggers alone, and that may be on record already.

## What's proved, and what's tested
A proof can't see which rows a SQL statement reads or writes. So these are proved for whatever rows the database returns, and for the requests that succeed:
- **Usable water** is the table's volume at the level, less its volume at the outlet, also when either is between two points. There's none at or below the outlet, no more is counted above the full level, and it never rises as the level falls.
- **A change's** reservoirs and policy apply from its day until the next that gives the same thing. A report's totals, ranks, season, similar years and stage are worked out from the changes up to its day alone.
- **A zone's totals** on each day are the sum of the reservoirs that serve it that day, each counted once, from that day's own reading and the table that was in force. Fullness is the summed water over the summed capacity, rounded down.
- **An estimate** never overrides a level that was read. With no level, it's used and converted as a level is, unless the day has no table or it's above the table's top. `estimated_ids` has just the reservoirs serving the zone whose estimate was used for the report's day.
- **A missing reading** leaves the zone's day incomplete, even if it has an estimate. A reservoir with a table but no level or estimate to use counts as full for the triggers, and the report shows no volume for the zone. If one has no table, no fullness trigger is judged that day, and if it's ranked, the storage percentile has no value. Inflow totals and reported means leave out the days that lack one.
- **The stage in a report** is the mildest that the rules allow. Every calendar day is judged by its own policy, and each confirmation counts on its own day. In particular:
  - A zone whose fullness is under one of that month's triggers gets at least that stage, the same day.
  - A stage that was triggered, or the latest to be confirmed, stands until a full recovery ends on that day or a later one, and then it does ease.
  - It's only above the latest confirmation if a trigger that strict was crossed, on some day up to the report's.
  - It doesn't ease on a day with a missing reading, or until a whole recovery after one. The exception is an easing that was confirmed before the reading went missing.
  - Nor does it ease on or after a change until there's been a whole recovery from the change's day. The exception is an easing that was confirmed, which holds only as far as the readings allow.
  - Confirming it doesn't change it. Nor do readings, confirmations and changes for later days, so long as they don't move the day from which the records are loaded, which is only tested.
  - Above normal, the recovery days that it shows are the whole run that counts toward the next stage down, and none comes before the latest change.
- **Normal** is only recommended for a day that has a fullness and a trigger that's neither `waiting` nor `unknown`, and is never confirmed without a fullness. With a policy, those are the only reasons for a report to have no recommendation, and a stricter stage always has one.
- **Running dry.** When the ranked reservoirs have no usable water, the storage rank has percentile 0. That day doesn't count toward easing below a storage percentile trigger, unless its threshold is 0 or the whole zone has ample water. A day whose 30-day mean inflow is 0 doesn't count toward easing below an inflow trigger. Both leave out triggers that are waiting.
- **The second look** goes by each earlier year's latest value from its date or the 90 days before, and by the day's own inflow as read, over 30. A day never counts toward easing below the stage of a trigger that fails it, unless that's waiting or ample water clears it. It has no part in crossing a trigger, in a wait or in a reported rank.
- **Waiting.** A report shows a trigger as `waiting` exactly when its measure is a percentile that has never yet had a value with `min_years` years behind it. So a measure that has crossed a trigger is never waiting on a later day, whatever changes come after. A day whose triggers are all waiting isn't part of any recovery, and isn't reported as normal.
- **Ample water.** With the zone or its ranked reservoirs at or over `ample_fullness`, a storage percentile trigger never tightens the stage. Unless it's waiting, it shows as `clear`, or as `unknown` if the water is only ample with an unread reservoir taken as full. Whatever the policy, only an inflow trigger can be crossed in a brim-full zone.
- **Ranks** of storage, recent inflow and the season's inflow go by the same date in each earlier year that has a value. Every year of a rank is the sum of the same reservoirs, which are that day's ranked ones. Their counts are exact, their percentiles are rounded down to two places, and triggers act on the same percentiles. A similar year is always an earlier one.
- **Confirming.** A confirmation is only saved if its stage is the one recommended for the current day at that moment. It records that day's fullness, read or estimated. `needs_confirmation` is true just when a recommended stage isn't the latest to be confirmed, or is stricter than normal and began after that confirmation's day.
- **Roles.** A route that asks for a duty manager, an operator or a hydrologist lets in that role alone.

These proofs don't promise that a stage only eases when the water rises. They go by the records as they stand now, so a correction can lift even a confirmed stage at once. And a recovery goes by the triggers, which can stop holding a stage for other reasons:
- A percentile moves when an earlier year is given estimates, or has a gap that the second look misses. So either can lift a stage, if `min_years` years have a value.
- A percentile can rise while the water falls, if earlier years fell faster. Only no water at all, or a mean inflow of 0, is kept from beating a dry year.
- A trigger that's waiting holds nothing, even if it's a stage's only trigger for the month.

Only tested:
- Every SQL statement, and finding and loading a zone's reservoirs, tables, readings, policy, changes, confirmations, their order, the first day on record and the current day.
- That the records are loaded from early enough to have every ranked reading and every day that could cross a trigger, and that a later change doesn't move that start.
- The rules that a change has to meet, and the limits of 20 changes and 50 reservoirs.
- Signing in, ending a token, which role each route takes, and that only an admin can tell who has been given an account.
- That `ample_fullness` is 95 where a policy, new or saved, leaves it out.
- That valid requests are accepted, entering, checking and correcting readings, estimates and other data, races and retries.
- Which triggers a report lists, and their statuses, apart from what's said above of normal, waiting and ample water.
- That the second look is enough: an earlier year's gap of up to 90 days, ending on the date, doesn't free a stage if that year's water was falling, and no gap in this year's inflows clears a record low.
- Which years are most similar, a season's change in storage, the `/season` route, the order of `estimated_ids`, and a report's JSON and its other fields, such as `is_complete`, `reservoirs` and `changed_on`.

src/main.tests compares two zones with a plain model over generated edits, estimates, changes and confirmations, and test/model.py compares the built program with another over ten years, for zones with changes, estimates, long gaps and dry spells. slow/largest.py runs 50 reservoirs over 125 years, where a report takes about 3 seconds, or 4 with 20 changes.

Checked at run time: the range of every input, that no sum overflows, that a reservoir's tables and a zone's changes are loaded in order, that ranked reservoirs serve the zone, that the readings and confirmations loaded fall within the history, and (by the database) that a confirmation is never changed or deleted.

NOTES.md has the open questions and the finer rules.
