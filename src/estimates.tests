// Reports on a zone that has estimated levels.
import keys
import server/scenarios
import ./scenes { Team, a, b, cautious_policy, enter, lake_table, with_lakes }

with scenarios
with Keys, keys.KeyChecks = scenes.test_keys()

const by_fullness: Str = `{"recovery_days":2,"triggers":[{"stage":"watch","measure":"fullness","below":60},{"stage":"warning","measure":"fullness","below":45},{"stage":"severe","measure":"fullness","below":30}]}`

// Replaces the table with one that ends at the full level.
fn Team.shorten_table(self, id: Int) {
  @set_table(id, "2000-01-01", lake_table.replace("12000", "11000"))
}

// The fullness, the stage or else null, and `estimated_ids`.
fn Team.summary(self, day: Str = "") -> Text {
  report = @report(day)
  fullness = report.json_at("totals.fullness_percent")
  stage = if report.json_at("recommendation") == "null" { "null" } else { @stage(day) }
  "{fullness} {stage} {report.json_at("estimated_ids")}"
}

test "an estimate shows a drought that a broken gauge hid, and can be confirmed" {
  with_lakes([a, b], by_fullness, team => {
    for id in [a, b] { team.gauge(id, 70, "2025-05-31") }
    team.gauge(a, 21, "2025-06-01")
    expect enter(team.operator, b, `{"day":"2025-06-01","inflow_m3":10}`).status() == 204
    expect team.summary() == "null null []"

    team.estimate(b, 25, "2025-06-01")
    expect team.summary() == "23.00 severe [2]"
    report = team.report()
    expect report.int_at("totals.usable_m3") == 460_000
    expect report.int_at("reservoirs.1.totals.usable_m3") == 250_000
    expect report.text_at("recommendation.since") == "2025-06-01"

    confirmed = team.try_to_confirm("2025-06-01", :severe)
    expect confirmed.status() == 201 and confirmed.json_at("fullness_percent") == "23.00"
  })
}

test "an estimate is ignored for as long as the day has a level" {
  with_lakes([a, b], by_fullness, team => {
    team.gauge(a, 50, "2025-06-01")
    team.estimate(b, 20, "2025-06-01")
    expect team.summary() == "35.00 warning [2]"

    team.gauge(b, 60, "2025-06-01")
    expect team.summary() == "55.00 watch []"
    listed = team.viewer.get("/reservoirs/2/readings")
    expect listed.contains(`"level_mm":7000,"estimated_level_mm":3000`)

    expect enter(team.operator, b, `{"day":"2025-06-01","level_mm":null}`).status() == 204
    expect team.summary() == "35.00 warning [2]"
  })
}

test "an estimate alone puts a day on record" {
  with_lakes([a], by_fullness, team => {
    team.gauge(a, 70, "2025-06-01")
    expect enter(team.operator, a, `{"day":"2025-06-02","estimated_level_mm":5000}`).status() == 204
    expect team.report().text_at("day") == "2025-06-02" and team.summary() == "40.00 warning [1]"
    expect team.report().json_at("totals.inflow_m3") == "null"

    expect enter(team.operator, a, `{"day":"2025-06-02","estimated_level_mm":null}`).status() == 204
    expect team.report().text_at("day") == "2025-06-01" and team.summary() == "70.00 normal []"
    expect team.viewer.get("/reservoirs/1/readings?from=2025-06-02").int_at("items.size") == 0
  })
}

test "ranks and the season go by the estimates of earlier days" {
  with_lakes([a], by_fullness, team => {
    team.gauge(a, 90, "2023-06-01")
    team.estimate(a, 65, "2024-06-01")
    team.estimate(a, 85, "2025-05-31")
    team.gauge(a, 80, "2025-06-01")
    expect team.summary() == "80.00 normal []"
    expect team.report().json_at("storage_rank")
      == `{"value_m3":800000,"years_lower":1,"years_equal":0,"years_higher":1,"percentile":50.00}`
    expect team.report().int_at("season.storage_change_m3") == -50_000

    summer = team.viewer.get("/zones/1/season?day=2024-06-01")
    expect summer.int_at("days.0.totals.usable_m3") == 650_000
  })
}

test "an estimate is converted as a level is, and isn't used once no table covers it" {
  with_lakes([b, a], by_fullness, team => {
    team.estimate(a, -5, "2025-06-01")
    team.estimate(b, 105, "2025-06-01")
    expect team.summary() == "50.00 watch [1,2]"
    expect team.report().int_at("reservoirs.0.totals.usable_m3") == 0
    expect team.report().int_at("reservoirs.1.totals.usable_m3") == 1_000_000

    team.shorten_table(b)
    expect team.summary() == "null watch [1]"
    expect team.hydrologist.delete("/reservoirs/1/tables/2000-01-01").status() == 204
    expect team.report().json_at("estimated_ids") == "[]"
    expect team.report().text_at("day") == "2025-06-01"
  })
}

test "an estimate is refused where a level would be, along with its batch" {
  with_lakes([a], by_fullness, team => {
    good = `{"day":"2025-06-01","estimated_level_mm":12000}`
    for (bad, status) in [
      (`{"day":"2025-06-02","estimated_level_mm":12001}`, 400),
      (`{"day":"2027-03-02","estimated_level_mm":5000}`, 400),
      (`{"day":"1999-12-31","estimated_level_mm":5000}`, 409),
    ] {
      expect enter(team.operator, a, bad).status() == status
      expect enter(team.operator, a, "{good},{bad}").status() == status
    }

    expect enter(team.hydrologist, a, good).status() == 403
    expect team.viewer.get("/reservoirs/1/readings").int_at("items.size") == 0
    expect enter(team.operator, a, good).status() == 204
  })
}

test "an estimate doesn't take the place of a level that's left above the table" {
  with_lakes([a], by_fullness, team => {
    team.gauge(a, 70, "2025-05-31")
    team.gauge(a, 105, "2025-06-01")
    team.estimate(a, 20, "2025-06-01")
    team.shorten_table(a)
    expect team.summary() == "null null []"
  })
}

test "an estimated day restarts a recovery, until its level is entered" {
  with_lakes([a, b], by_fullness, team => {
    for id in [a, b] { team.gauge(id, 50, "2025-06-01") }
    for n in 2..=5 { team.gauge(a, 90, "2025-06-0{n}") }
    for n in [2, 5] { team.gauge(b, 90, "2025-06-0{n}") }
    for n in [3, 4] { team.estimate(b, 90, "2025-06-0{n}") }

    expect team.summary("2025-06-04") == "90.00 watch [2]" and team.summary() == "90.00 watch []"
    report = team.report("2025-06-04")
    expect report.json_at("is_complete") == "false"
    expect report.int_at("recommendation.recovery_days_counted") == 0
    expect report.text_at("recommendation.triggers.0.status") == "clear"

    team.gauge(b, 90, "2025-06-04")
    expect team.summary() == "90.00 normal []"
  })
}

test "a percentile trigger goes by estimates, in its wait, its rank and its ample water" {
  by_rank = `{"recovery_days":2,"min_years":2,"triggers":[{"stage":"severe","measure":"storage_percentile","below":60}]}`
  with_lakes([a], by_rank, team => {
    team.estimate(a, 50, "2023-06-01")
    for (last_year, now, status) in [(70, 60, "crossed"), (70, 80, "clear"), (99, 96, "clear")] {
      team.estimate(a, last_year, "2024-06-01")
      team.estimate(a, now, "2025-06-01")
      expect team.report().text_at("recommendation.triggers.0.status") == status
    }
  })
}

test "an earlier year's estimates can lift a stage, with no mark in the report" {
  with_lakes([a], cautious_policy, team => {
    team.gauge(a, 90, "2023-06-01", "2023-06-04")
    team.gauge(a, 90, "2024-06-01")
    team.gauge(a, 70, "2025-06-01", "2025-06-04")
    expect team.trigger("2025-06-04") == :unknown
    expect team.standing("2025-06-04") == "severe since 2025-06-01, 0 counted"

    team.estimate(a, 65, "2024-06-02", "2024-06-04")
    expect team.trigger("2025-06-04") == :clear
    expect team.standing("2025-06-04") == "normal since 2025-06-04, 0 counted"
    expect team.report().json_at("is_complete") == "true"
    expect team.report().json_at("estimated_ids") == "[]"
  })
}

test "an estimate is only the zone's while its reservoir serves it, but is ranked from before" {
  with_lakes([a], by_fullness, team => {
    change = team.hydrologist.put("/zones/1/changes/2025-06-02", `{"reservoir_ids":[2]}`)
    expect change.status() == 200
    team.estimate(b, 65, "2024-06-02")
    for n in 1..=3 { team.estimate(a, 70, "2025-06-0{n}") }
    for n in 1..=2 { team.estimate(b, 80, "2025-06-0{n}") }

    expect team.summary("2025-06-01") == "70.00 normal [1]"
    expect team.report().text_at("day") == "2025-06-02" and team.summary() == "80.00 normal [2]"
    expect team.report().int_at("storage_rank.years_lower") == 1
  })
}
