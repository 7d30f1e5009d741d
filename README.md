# Reservoir Drought Stage Report

This service tells a water authority how close each of its supply zones is to a drought. A half-full reservoir can be normal in autumn and alarming in spring. So the service adds up the usable water in a zone's reservoirs, compares it with the same date in earlier years, and recommends a drought stage.

Hydrologists describe the reservoirs and set the thresholds, operators enter each day's levels and inflows, and a duty manager reads the report and confirms the stage. They all do that over HTTP, and the data is kept in Postgres.

## Try it
You need Stet, Postgres 14 or later, bash, curl, jq and openssl. Run the commands from this folder, in order. They also work as one script.

First, build the server, start it on an empty database, and wait until it answers.

```sh
stet build
export ADMIN_TOKEN=$(openssl rand -hex 16)
DATA=$(mktemp -d) kit/bin/with-database tmp/main > server.log 2>&1 &
server=$!
url=http://127.0.0.1:${PORT:-8080}
curl -s -o /dev/null --retry 60 --retry-delay 1 --retry-connrefused $url/healthz || cat server.log
```

The admin gives a token to a hydrologist, an operator and a duty manager.

```sh
call() {  # call TOKEN METHOD PATH [BODY]
  curl -sS -X "$2" "$url$3" -H "Authorization: Bearer $1" -H "Content-Type: application/json" ${4:+-d "$4"}
}
hire() {
  id=$(call $ADMIN_TOKEN POST /accounts "{\"name\":\"$1\",\"role\":\"$2\"}" | jq .id)
  call $ADMIN_TOKEN POST /accounts/$id/token | jq -r .token
}
hana=$(hire Hana hydrologist) omar=$(hire Omar operator) dee=$(hire Dee duty_manager)
```

Hana adds a reservoir, a table that converts its level to a volume, a zone for it to serve, and that zone's drought policy. Omar enters the readings for 15 April in two years. Levels are whole millimetres, volumes are whole cubic metres, and an inflow is the day's volume.

```sh
call $hana POST /reservoirs '{"name":"High Tarn"}' > /dev/null
call $hana PUT /reservoirs/1/tables/2000-01-01 '{"outlet_level_mm":2000,"full_level_mm":20000,"points":[
  {"level_mm":0,"volume_m3":0},
  {"level_mm":10000,"volume_m3":1000000},
  {"level_mm":22000,"volume_m3":4600000}]}' > /dev/null
call $hana POST /zones '{"name":"North","reservoir_ids":[1]}' > /dev/null
call $hana PUT /zones/1/policy '{"recovery_days":14,"recovery_margin":5,"triggers":[
  {"stage":"watch","measure":"storage_percentile","below":20},
  {"stage":"warning","measure":"fullness","below":60,"months":[3,4,5]},
  {"stage":"warning","measure":"fullness","below":35}]}' > /dev/null
call $omar PATCH /reservoirs/1/readings '{"readings":[
  {"day":"2025-04-15","level_mm":19000,"inflow_m3":42000},
  {"day":"2026-04-15","level_mm":13000,"inflow_m3":9000}]}'
```

Dee asks for the report. These are its main parts.

```sh
call $dee GET /zones/1/report | jq '{day, totals, storage_rank, recommendation, needs_confirmation}'
```

```json
{
  "day": "2026-04-15",
  "totals": {
    "usable_m3": 1700000,
    "usable_capacity_m3": 3800000,
    "fullness_percent": 44.73,
    "inflow_m3": 9000
  },
  "storage_rank": {
    "value_m3": 1700000,
    "years_lower": 0,
    "years_equal": 0,
    "years_higher": 1,
    "percentile": 0
  },
  "recommendation": {
    "stage": "warning",
    "since": "2026-04-15",
    "recovery_days_counted": 0,
    "recovery_days_needed": 14,
    "triggers": [
      {
        "stage": "watch",
        "measure": "storage_percentile",
        "below": 20,
        "status": "waiting"
      },
      {
        "stage": "warning",
        "measure": "fullness",
        "below": 60,
        "status": "crossed"
      },
      {
        "stage": "warning",
        "measure": "fullness",
        "below": 35,
        "status": "clear"
      }
    ]
  },
  "needs_confirmation": true
}
```

- The report is for the zone's latest `day` on record. Anything in it that isn't known is null.
- `totals` says that the zone has 1,700,000 m³ of usable water, which makes it 44.73% full.
- `storage_rank` says that the one earlier year had more water on 15 April, so this year is at percentile 0.
- `recommendation` is a warning, because the zone is under its spring threshold of 60%. The percentile's trigger is `waiting` until there are five earlier years. None of the 14 days that it takes to ease the warning has been counted yet.
- `needs_confirmation` says that no duty manager has confirmed that stage. So Dee does.

```sh
call $dee POST /zones/1/confirmations '{"day":"2026-04-15","stage":"warning"}' | jq -c '{day, stage}'
```

```json
{"day":"2026-04-15","stage":"warning"}
```

The whole report also has each reservoir's totals, the inflow's rank, the season's running totals and the most similar years. The example goes on under "Estimates and changes". To stop here, run `kill $server`.

## How a stage is decided

### Fullness and ranks
A reservoir's **usable water** is what lies between its outlet and its full level. Volumes lie on straight lines between the points of its table. A zone's **fullness** is its reservoirs' summed usable water, as a percentage of their summed usable capacity.

A report **ranks** the zone's usable water, and its mean daily inflow over the last 30 days, against the same date in each earlier year. The **percentile** is the share of those years that were lower, and a tie counts as half. With no usable water, the storage percentile is 0 whatever the ties. The **similar years** are the three that were closest over those 30 days, by the mean gap in usable water plus the gap in inflow.

### Triggers and stages
The **stages** are `normal`, `watch`, `warning`, `severe` and `emergency`. A zone's policy lists its **triggers**. Each calls for a stage when a measure is under a threshold, either all year or in certain `months`. The measures are `fullness`, `storage_percentile` and `inflow_percentile`. A report gives each of that month's triggers one of five statuses.

| Status | What it means | What it does |
|-|-|-|
| `crossed` | The measure is under the threshold. | It tightens the stage that very day. |
| `within_margin` | The measure has reached the threshold, but is less than `recovery_margin` points over it. An inflow trigger that would be `clear` also gets this while the mean inflow is 0. | It holds the stage. |
| `clear` | The measure is at least the margin over the threshold, or the water is ample. | It lets the stage ease. |
| `unknown` | There are too few readings or earlier years to judge it, or it failed its second look. | It holds the stage. |
| `waiting` | Its percentile has never yet had enough earlier years. | It neither tightens a stage nor holds one. |

A stage only eases after a **recovery**, which is `recovery_days` days in a row that have every reading. On each of them, every trigger of a stricter stage than the one that it eases to has to be `clear` or `waiting`. That includes stages that the zone never reached. A day whose triggers are all waiting doesn't count.

Normal is only recommended for a day that has a fullness, and some trigger that's neither `waiting` nor `unknown`. Otherwise, where it would be normal, the recommendation is null, `needs_confirmation` is false, and confirming gets 409. Stricter stages are still reported, and `since` runs on through such days.

`needs_confirmation` is true if the recommended stage isn't the latest to be confirmed. For a stage stricter than normal, it's also true if that confirmation is for a day before `since`.

### When a percentile is trusted
**It needs enough years.** A percentile is only acted on with `min_years` earlier years behind it, which is 5 unless the policy says otherwise. Storage and inflow each wait until their first day with such a value, and never wait again.

**Ample water sets the storage rank aside.** A nearly full zone isn't short of water, even if every earlier year was fuller. So at or over the policy's `ample_fullness`, each `storage_percentile` trigger that isn't waiting is `clear`, whatever the rank, the margin or the number of earlier years. If the water would only be ample with an unread reservoir taken as full, those triggers are `unknown`. The rank is reported either way. `ample_fullness` is 95 unless it's given, and has to be over 0 and at most 100, with up to two places.

**A second look keeps a gap from clearing a trigger.** A wet year that has no value for the date drops out of the rank, which flatters this year. So before a rank makes a trigger `clear`, the day is ranked again, and each such year takes its latest value from the 90 days before. A year with none stays out. The day's own mean inflow is then the least it could be, which is all the inflow read in its 30 days, divided by 30 and rounded down. Unless that percentile also reaches the threshold plus the margin, the trigger is `unknown`. A second look never alters a reported rank or counts toward `min_years`, and ample water clears a trigger without one.

### What a second look can miss
It's a guess at an earlier year's gap, so enter that year's readings if you have them.
- **A gap can still lift a stage** if the year has no value in the 90 days before, or if it got wetter during the gap, so that its latest value is too low.
- **It can hold a stage needlessly** if that year got drier during the gap, or if water did flow in on this year's unread days.
- **It takes any value that a year does have,** even an estimate, or a mean with up to six days missing.
- **It never tightens a stage,** so a gap can still hide a trigger that would have been crossed.

## Estimates and changes

### Estimating a level while a gauge is out
An operator enters `estimated_level_mm` just as they would `level_mm`.

```sh
call $omar PATCH /reservoirs/1/readings '{"readings":[{"day":"2026-04-16","estimated_level_mm":12900,"inflow_m3":8000}]}'
call $dee GET /zones/1/report | jq -c '{fullness: .totals.fullness_percent, estimated_ids, is_complete}'
```

```json
{"fullness":43.94,"estimated_ids":[1],"is_complete":false}
```

On a day with no `level_mm`, the estimate stands in for it in totals, fullness, ranks, the season, similar years and triggers, and in earlier years too. `estimated_ids` lists the zone's reservoirs whose estimate was used for the report's day. An estimate can tighten a stage, but its day is still missing a reading. So that day doesn't count toward a recovery until the real level is entered.

### Adding a reservoir, or revising a policy
A **change** gives a zone other reservoirs, another policy, or both, from a certain day until the next change that gives the same thing. Before any does, the zone's own **undated** reservoirs and policy apply. Each day is totalled and judged by what applies that day, and a report's `changed_on` is the day of the latest change up to its own. A stage carries over a change, but every change restarts a recovery, and the policy then in force says how many days it needs.

A new reservoir has no earlier years to be ranked against. So add it from the day that it joins, and leave it out of `ranked_ids`.

```sh
call $hana POST /reservoirs '{"name":"Mill Pond"}' > /dev/null
call $hana PUT /reservoirs/2/tables/2026-04-01 '{"outlet_level_mm":0,"full_level_mm":3000,"points":[
  {"level_mm":0,"volume_m3":0},{"level_mm":3000,"volume_m3":30000}]}' > /dev/null
call $omar PATCH /reservoirs/2/readings '{"readings":[{"day":"2026-04-15","level_mm":1500,"inflow_m3":100}]}'
call $hana PUT /zones/1/changes/2026-04-01 '{"reservoir_ids":[1,2],"ranked_ids":[1]}' > /dev/null
call $dee GET '/zones/1/report?day=2026-04-15' | jq -c '{usable_m3: .totals.usable_m3, ranked_m3: .storage_rank.value_m3}'
kill $server  # That's the end of the example.
```

```json
{"usable_m3":1715000,"ranked_m3":1700000}
```

The totals now have both reservoirs, and High Tarn is still ranked against 2025. The **ranked reservoirs** are a change's `ranked_ids`, or else all that serve the zone. A day's ranks, percentile triggers and similar years are worked out as if the zone had always been just those, with their readings from before they joined. The water is ample if either they or the whole zone are full enough.

Once the pond has `min_years` years on record, save another change that leaves out `ranked_ids`, to rank both. If you do that any sooner, percentile triggers that have stopped waiting become `unknown`, and can hold a stage until there are enough years.

### Before you replace a zone's undated reservoirs or policy
That's a correction, so the zone's past is worked out again with it. A change that's backdated does the same from its own day on. For a reservoir that's commissioned or retired, or a plan that's revised, save a change from the day that it happens.
- **A stage that hasn't been confirmed can vanish with no recovery.** At 45% full, lowering a threshold from 50 to 44 ends it. So does adding a reservoir that has no table for the days on which it was triggered.
- **A drought that was lifted can come back,** if its trigger is still on record and its recovery no longer is. Adding a pond with an old table and no old readings does that, until there's a new recovery. Adding the pond by a change, from the day of its first reading, avoids it.
- **The zone loses its ranks** and similar years for the years in which an added reservoir has no readings, unless a change leaves it unranked.
- **A percentile's wait is worked out again.** Losing those years, or raising `min_years`, can leave it waiting. Even a confirmed stage then eases after a recovery that goes by the other triggers alone, and that may be on record already.

## Routes
Any account, including a `viewer`, may read everything but the accounts. A list that has more to come has a `next`, which you pass as `?after=`.

| Route | Who writes | What it's for |
|-|-|-|
| `GET`, `POST /accounts` | `admin` | People and their roles |
| `POST`, `DELETE /accounts/:id/token` | `admin` | Replaces or revokes a token. Account 1 gets 409: its only token is `ADMIN_TOKEN`, so change that and restart |
| `GET`, `POST /reservoirs` | `hydrologist` | The reservoirs and their names |
| `GET /reservoirs/:id/tables`, and `PUT`, `DELETE …/tables/:from_day` | `hydrologist` | Level-to-volume tables. Each applies until the next. Up to 50, of 2,000 points |
| `GET`, `PATCH /reservoirs/:id/readings` | `operator` | Enters or corrects up to 4,000 days, from 1900 to today, each with any of `level_mm`, `estimated_level_mm` and `inflow_m3`. A value that's left out is kept, and null withdraws it. `GET` takes `from` and `to` |
| `GET`, `POST /zones`, and `GET`, `PUT /zones/:id` | `hydrologist` | The undated reservoirs, up to 50. `season_starts` is `[3,6,9,12]` unless given; `[10]` is a water year |
| `GET`, `PUT /zones/:id/policy` | `hydrologist` | The undated policy. Up to 200 triggers, and a recovery of up to 366 days |
| `GET /zones/:id/changes`, and `PUT`, `DELETE …/changes/:from_day` | `hydrologist` | `reservoir_ids` with any `ranked_ids`, a whole `policy`, or both, from a day in 1900 or later, which may be in the future. The zone needs a policy first. Up to 20, with 50 different reservoirs across all dates, counting the undated ones and those still to come |
| `GET /zones/:id/report` | | Totals, ranks, the season, similar years and the stage, for `?day=` or else the latest day on record |
| `GET /zones/:id/season` | | The running totals on each day of the season, up to the same day |
| `GET`, `POST /zones/:id/confirmations` | `duty_manager` | Confirms the current report's day and stage, or gets 409 if either has changed |

## Running it in production
Set `DATABASE_URL` and `ADMIN_TOKEN`, and run the built program, which creates its own tables. `HOST` and `PORT` say where it listens, `HOSTS` lists the names that it answers to, and `TZ` is the time zone that decides what "today" is.

**Stop all older copies before an upgrade.** They still run on the upgraded database, but they recommend stages by their own rules, and one from before estimates erases a day's estimate when it saves that day.

## What's proved, and what's only tested
A proof covers every input, but it can't see what a SQL statement reads or writes. So these are **proved** for whatever rows the database returns, and for the requests that succeed.
- **The water is added up correctly.** Nothing below an outlet or above the full level is counted, and each of the day's reservoirs is counted once. An estimate never overrides a level, and a report names the estimates that it used for its day.
- **Ranks are fair.** They compare the same reservoirs on the same date in earlier years.
- **The recommended stage is the mildest that the rules above allow,** including those on waits, ample water, running dry and the second look.
- **A stage tightens at once, and eases only after a whole recovery.** No recovery includes a day with a missing reading, or runs across a change. An easing that was already confirmed can stand, as far as the readings allow.
- **Normal is never recommended or confirmed while the fullness is unknown.**
- **A report is worked out from the changes up to its own day alone.**
- **Only the stage that's recommended at that moment can be confirmed,** and confirming it doesn't change it. `needs_confirmation` follows its rule above.
- **A route that asks for a duty manager, an operator or a hydrologist lets in that role alone.**

The proofs don't promise that a stage only eases when the water rises. A correction, an earlier year's estimates or a gap that the second look misses can each lift even a confirmed stage. A percentile can also rise while the water falls, if earlier years fell faster, and a trigger that's waiting holds nothing.

The rest is **only tested**.
- The SQL saves and loads the right rows, in the right order and from early enough, and finds the zone's first and current days.
- People can sign in, an ended token stops working, each route asks for the right role, and only an admin can tell who has an account.
- Valid requests are accepted, invalid ones and those past a limit are refused, and races and retries do no harm.
- The second look is enough when an earlier year's water fell through a gap of up to 90 days, or when this year's record low inflow has gaps.
- A report's other details are right. Those include which triggers it lists and most of their statuses, the similar years, the season's change in storage, the `/season` route and the JSON itself.

A few things are checked as the server runs. Inputs have to be in range, sums can't overflow, and ranked reservoirs have to serve their zone. Tables and changes have to be loaded in order, and readings and confirmations have to fall within the history. The database refuses to change or delete a confirmation.

## Working on it
Run `stet prove --thorough`, and then `stet test --thorough --scripts`. `stet prove --list-claims` prints exactly what's proved, and NOTES.md has the rules that must always hold.

To follow a report, start at `show_report` in src/reports.stet. src/records.stet loads the zone's history, src/triggers.stet judges each day, src/stages.stet moves the stage from day to day, and src/recommendation.stet puts those together. src/rules/ states the rules that the triggers and the stage are proved to follow, and src/proofs/ has only the steps of those proofs.

Tests are beside the module that they test, or in a file named for their subject, such as src/ample_water.tests. They share the helpers in src/scenes.tests and src/samples.tests. src/main.tests and test/model.py each compare the server with a plain model, and test/readme.py runs the example above. slow/largest.py runs 50 reservoirs over 125 years, where a report takes about 3 seconds, or 4 with 20 changes.
