import keys
import server/scenarios
import ./scenes { a, cautious_policy, enter, lake_table, simple_table, with_lakes, with_zone }

with scenarios
with Keys, keys.KeyChecks = scenes.test_keys()

test "a report sums the usable water on the latest day" {
  with_zone(team => {
    team.fill("2027-02-26", "2027-02-27", 450)
    expect enter(team.operator, 2, `{"day":"2027-02-27","level_mm":-10}`).status() == 204
    report = team.report()
    expect report.text_at("day") == "2027-02-27" and report.int_at("days_old") == 2
    expect report.json_at("totals")
      == `{"usable_m3":4500,"usable_capacity_m3":20000,"fullness_percent":22.50,"inflow_m3":20}`
    expect report.int_at("reservoirs.1.totals.usable_m3") == 0
    expect team.report("2027-02-26").int_at("totals.usable_m3") == 9000
  })
}

test "a missing reading leaves the zone's total unknown" {
  with_zone(team => {
    expect team.report().text_at("day") == "2027-03-01"
    team.fill("2027-02-27", "2027-02-27", 450)
    expect enter(team.operator, 2, `{"day":"2027-02-27","level_mm":null}`).status() == 204
    report = team.report()
    expect report.json_at("is_complete") == "false" and report.json_at("totals.usable_m3") == "null"
    expect report.int_at("reservoirs.0.totals.usable_m3") == 4500
    expect team.report("1900-01-01").json_at("totals.inflow_m3") == "null"
    expect team.report("2027-03-02").text_at("code") == "future_day"
    expect team.viewer.get("/zones/2/report").status() == 404
  })
}

test "each day is converted by the table that was in force" {
  with_zone(team => {
    team.fill("2027-02-26", "2027-02-27", 400)
    silted = simple_table.replace("11500", "5750")
    team.set_table(1, "2027-02-27", silted)
    expect team.report("2027-02-26").int_at("totals.usable_m3") == 8000
    expect team.report("2027-02-27").int_at("totals.usable_m3") == 6000
  })
}

test "a table that's entered late applies only until the next" {
  with_zone(team => {
    team.fill("2027-02-25", "2027-02-27", 400)
    for (day, most) in [("2027-02-27", "2300"), ("2027-02-26", "5750")] {
      surveyed = simple_table.replace("11500", most)
      team.set_table(1, "{day}", surveyed)
    }

    usable = [25, 26, 27].map(day => team.report("2027-02-{day}").int_at("totals.usable_m3"))
    expect usable == [8000, 6000, 4800]
  })
}

test "a saved level counts as missing once no table covers it" {
  with_zone(team => {
    team.fill("2027-02-27", "2027-02-27", 1100)
    path = "/reservoirs/1/tables/1900-01-01"
    expect team.hydrologist.put(path, simple_table.replace("1100", "1099")).status() == 200
    expect team.report().json_at("is_complete") == "false"
    expect team.report().json_at("totals.usable_m3") == "null"

    expect team.hydrologist.delete(path).status() == 204
    expect team.report().json_at("totals.usable_capacity_m3") == "null"
  })
}

test "a report ranks storage and inflow against earlier years" {
  with_zone(team => {
    team.fill("2025-01-01", "2025-03-01", 900, inflow: 5)
    team.fill("2026-01-01", "2026-03-01", 800, inflow: 50)
    team.fill("2027-01-01", "2027-03-01", 500, inflow: 20)
    report = team.report()
    expect report.json_at("storage_rank")
      == `{"value_m3":10000,"years_lower":0,"years_equal":0,"years_higher":2,"percentile":0.00}`
    expect report.json_at("inflow_rank")
      == `{"value_m3":40,"years_lower":1,"years_equal":0,"years_higher":1,"percentile":50.00}`
    expect report.int_at("similar_years.size") == 2
      and report.int_at("similar_years.0.year") == 2026
    expect team.report("2025-03-01").json_at("storage_rank") == "null"
  })
}

test "the season's totals run on from day to day, and start again with the next" {
  with_zone(team => {
    team.fill("2026-11-30", "2026-11-30", 600)
    team.fill("2026-12-02", "2027-03-01", 500)
    winter = team.viewer.get("/zones/1/season?day=2027-02-28")
    expect winter.int_at("days.size") == 90 and winter.text_at("days.0.day") == "2026-12-01"
    expect winter.json_at("days.0.totals.usable_m3") == "null"
    expect winter.int_at("days.1.totals.usable_m3") == 10_000
    expect winter.int_at("days.2.season.inflow_m3") == 40
    expect winter.int_at("days.89.season.inflow_m3") == 89 * 20
    expect winter.int_at("days.89.season.storage_change_m3") == -2000
    expect winter.json_at("days.89.season") == team.report("2027-02-28").json_at("season")
    expect team.report().int_at("season.inflow_m3") == 20
  })
}

test "a new table's effect on the volume counts in the season's change in storage" {
  with_lakes([a], cautious_policy, team => {
    team.gauge(a, 70, "2025-05-31", "2025-06-02")
    team.set_table(a, "2025-06-02", lake_table.replace("1200000", "1080000"))
    for (day, change) in [("2025-06-01", 0), ("2025-06-02", -70_000)] {
      expect team.report(day).int_at("season.storage_change_m3") == change
      expect team.report(day).json_at("totals.fullness_percent") == "70.00"
    }
  })
}
