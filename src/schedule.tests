// Reports on a zone that has changes.
import keys
import server/scenarios
import ./scenes { Team, a, b, enter, pond, usual_policy, with_lakes }

with scenarios
with Keys, keys.KeyChecks = scenes.test_keys()

// ## Policies

test "each day is judged by its own policy" {
  with_lakes([a], team => {
    team.gauge(a, 55, "2025-06-01", "2025-06-06")
    for (day, below) in [("2025-06-03", "50"), ("2025-06-06", "56"), ("2099-01-01", "90")] {
      team.revise(day, "60", below)
    }

    expect team.standing("2025-06-02") == "watch since 2025-06-01, 0 counted"
    expect team.standing("2025-06-03") == "watch since 2025-06-01, 1 counted"
    expect team.standing("2025-06-04") == "watch since 2025-06-01, 2 counted"
    expect team.stage("2025-06-05") == "normal"
    expect team.standing("2025-06-06") == "watch since 2025-06-06, 0 counted"
    expect team.report("2025-06-02").json_at("changed_on") == "null"
    expect team.report("2025-06-05").text_at("changed_on") == "2025-06-03"
    expect team.report().text_at("changed_on") == "2025-06-06"
    expect team.report().json_at("recommendation.triggers.0.below") == "56.00"

    expect team.hydrologist.delete("/zones/1/changes/2025-06-03").status() == 204
    expect team.standing("2025-06-05") == "watch since 2025-06-01, 0 counted"
  })
}

test "even a change that alters nothing restarts a recovery, confirmed or not" {
  with_lakes([a], team => {
    team.gauge(a, 50, "2025-06-01")
    team.gauge(a, 80, "2025-06-02", "2025-06-04")
    expect team.stage("2025-06-04") == "normal"
    if each(false, true) { team.confirm("2025-06-04", :normal) }
    team.gauge(a, 80, "2025-06-05", "2025-06-06")

    team.change("2025-06-04", `{"reservoir_ids":[1]}`)
    expect team.standing("2025-06-03") == "watch since 2025-06-01, 2 counted"
    expect team.standing("2025-06-04") == "watch since 2025-06-01, 1 counted"
    expect team.standing("2025-06-05") == "watch since 2025-06-01, 2 counted"
    expect team.stage("2025-06-06") == "normal"
  })
}

test "a confirmed easing outlasts a backdated change if no trigger is left on record" {
  with_lakes([a], team => {
    team.gauge(a, 50, "2025-06-01")
    team.confirm("2025-06-01", :watch)
    team.gauge(a, 80, "2025-06-01", "2025-06-04")
    team.confirm("2025-06-04", :normal)
    team.change("2025-06-03", `{"reservoir_ids":[1]}`)
    expect team.stage("2025-06-03") == "watch" and team.stage("2025-06-04") == "normal"
  })
}

test "a policy lasts through a change of reservoirs, and says how long the recovery is" {
  with_lakes([a], team => {
    team.gauge(a, 50, "2025-06-01")
    team.gauge(a, 80, "2025-06-02", "2025-06-06")
    team.revise("2025-06-03", `"recovery_days":3`, `"recovery_days":2`)
    team.change("2025-06-04", `{"reservoir_ids":[1]}`)
    for (day, needed) in [("2025-06-02", 3), ("2025-06-03", 2), ("2025-06-04", 2)] {
      expect team.standing(day) == "watch since 2025-06-01, 1 counted"
      expect team.report(day).int_at("recommendation.recovery_days_needed") == needed
    }

    expect team.stage("2025-06-05") == "normal"
  })
}

// ## Totals

test "each day's totals go by the reservoirs that serve the zone that day" {
  with_lakes([a], team => {
    team.gauge(a, 70, "2025-06-01", "2025-06-02")
    team.gauge(pond, 50, "2025-06-02", "2025-06-03")
    team.change("2025-06-02", `{"reservoir_ids":[3,1]}`)
    team.change("2025-06-03", `{"reservoir_ids":[3]}`)
    for (day, usable, count) in [("01", 700_000, 1), ("02", 705_000, 2), ("03", 5000, 1)] {
      report = team.report("2025-06-{day}")
      expect report.json_at("is_complete") == "true" and report.int_at("totals.usable_m3") == usable
      expect report.int_at("reservoirs.size") == count
    }

    expect team.report("2025-06-02").int_at("reservoirs.1.id") == pond
    expect team.report("2025-06-03").int_at("reservoirs.0.totals.usable_m3") == 5000
  })
}

test "a reading from outside a reservoir's time in the zone puts no day on its record" {
  with_lakes([a], team => {
    team.change("2025-06-05", `{"reservoir_ids":[2]}`)
    team.gauge(a, 80, "2025-06-05", "2025-06-06")
    team.gauge(b, 80, "2025-06-01", "2025-06-04")
    expect team.report().text_at("day") == "2027-03-01"

    team.gauge(a, 80, "2025-06-04")
    expect team.report().text_at("day") == "2025-06-04"
    team.gauge(b, 80, "2025-06-05")
    expect team.report().text_at("day") == "2025-06-05"
    expect team.standing("2025-06-05") == "normal since 2025-06-04, 0 counted"
    team.confirm("2025-06-05", :normal)
  })
}

test "a season has a change in storage only if it began with the day's reservoirs" {
  with_lakes([a], team => {
    team.gauge(a, 80, "2025-05-31")
    team.gauge(a, 70, "2025-06-01", "2025-06-04", inflow: 200)
    team.gauge(pond, 50, "2025-05-31", "2025-06-04", inflow: 1000)
    team.change("2025-06-01", `{"reservoir_ids":[1,3]}`)
    team.change("2025-06-03", `{"reservoir_ids":[1]}`)
    season = team.viewer.get("/zones/1/season")
    expect [0, 1, 2, 3].map(i => season.json_at("days.{i}.season.storage_change_m3"))
      == ["null", "null", "-100000", "-100000"]
    expect [0, 1, 2, 3].map(i => season.int_at("days.{i}.season.inflow_m3"))
      == [1200, 2400, 2600, 2800]
  })
}

// ## Ranks

const with_pond: Str = `{"reservoir_ids":[1,3],"ranked_ids":[1]}`

test "a pond joins a zone, which keeps its ranks and its past" {
  with_lakes([a], team => {
    for (year, percent) in [(2023, 90), (2024, 80), (2025, 70)] {
      team.gauge(a, percent, "{year}-06-01")
    }

    team.gauge(pond, 50, "2025-06-01")
    before = team.report("2024-06-01").body
    team.change("2025-01-01", with_pond)
    report = team.report("2025-06-01")
    expect report.int_at("totals.usable_m3") == 705_000
    expect report.json_at("totals.fullness_percent") == "69.80"
    expect report.json_at("storage_rank")
      == `{"value_m3":700000,"years_lower":0,"years_equal":0,"years_higher":2,"percentile":0.00}`
    expect team.stage() == "severe"
    expect report.json_at("ranked_ids") == "[1]" and report.text_at("changed_on") == "2025-01-01"

    earlier = team.report("2024-06-01")
    expect earlier.body == before and earlier.json_at("totals.fullness_percent") == "80.00"
    expect team.stage("2024-06-01") == "normal" and earlier.json_at("changed_on") == "null"
  })
}

test "a reservoir that takes over is ranked against its own earlier years" {
  with_lakes([a], team => {
    for day in ["2023-06-01", "2024-06-01"] { team.gauge(a, 70, day) }
    team.gauge(a, 10, "2025-06-02")
    for (year, percent) in [(2023, 65), (2024, 90), (2025, 80)] {
      team.gauge(b, percent, "{year}-06-01")
    }

    team.change("2025-01-01", `{"reservoir_ids":[2]}`)
    report = team.report()
    expect report.text_at("day") == "2025-06-01" and report.json_at("is_complete") == "true"
    expect report.json_at("totals.fullness_percent") == "80.00"
    expect team.standing("2025-06-01") == "normal since 2023-06-01, 0 counted"
    expect report.json_at("storage_rank")
      == `{"value_m3":800000,"years_lower":1,"years_equal":0,"years_higher":1,"percentile":50.00}`
    expect team.report("2024-06-01").json_at("totals.fullness_percent") == "70.00"

    // Years from before the zone's own record count too, and don't lengthen that.
    team.gauge(b, 95, "2010-06-01")
    expect team.report().int_at("storage_rank.years_higher") == 2
    expect team.standing("2025-06-01") == "normal since 2023-06-01, 0 counted"
  })
}

test "an unranked pond counts in the totals, but not in the ranks or the similar years" {
  with_lakes([a], team => {
    for (year, inflow) in [(2023, 100), (2024, 300), (2025, 200)] {
      team.gauge(a, 80, "{year}-05-01", "{year}-06-10", inflow)
    }

    team.gauge(pond, 50, "2025-06-06", "2025-06-10", inflow: 1000)
    team.change("2025-06-06", with_pond)
    report = team.report("2025-06-10")
    for rank in ["inflow_rank", "season.inflow_rank"] {
      expect report.int_at("{rank}.value_m3") == 200
      expect report.json_at("{rank}.percentile") == "50.00"
    }

    expect report.int_at("season.inflow_m3") == 7000 and report.int_at("season.days_missing") == 0
    expect report.json_at("season.storage_change_m3") == "null"
    expect report.int_at("similar_years.size") == 2
    for i, year in [2024, 2023] {
      expect report.int_at("similar_years.{i}.year") == year
      expect report.int_at("similar_years.{i}.difference_m3") == 3000
      expect report.json_at("similar_years.{i}.fullness_percent") == "80.00"
    }

    expect enter(team.operator, pond, `{"day":"2025-06-10","level_mm":null}`).status() == 204
    unread = team.report("2025-06-10")
    expect unread.json_at("is_complete") == "false"
    expect unread.json_at("totals.fullness_percent") == "null"
    expect unread.json_at("recommendation") == "null"
    expect unread.int_at("storage_rank.value_m3") == 800_000
    expect unread.json_at("storage_rank.percentile") == "50.00"

    // At a stricter stage the triggers are shown, and the pond doesn't affect the rank's.
    team.gauge(a, 50, "2025-06-09")
    expect team.report("2025-06-10").text_at("recommendation.triggers.0.status") == "unknown"
    expect team.trigger("2025-06-10") == :clear
  })
}

test "each day of a season is ranked by its own reservoirs" {
  with_lakes([a], team => {
    for year in [2024, 2025] {
      team.gauge(a, 80, "{year}-06-01", "{year}-06-02", inflow: 100)
      team.gauge(b, 80, "{year}-06-01", "{year}-06-02", inflow: 7)
    }

    team.change("2025-06-02", `{"reservoir_ids":[2]}`)
    season = team.viewer.get("/zones/1/season")
    expect [0, 1].map(i => season.int_at("days.{i}.season.inflow_rank.value_m3")) == [100, 7]
  })
}

test "ranking a pond with no record holds the stage, and doesn't put the rank back to waiting" {
  with_lakes([a], team => {
    for year in [2023, 2024] { team.gauge(a, 90, "{year}-06-01", "{year}-06-05") }
    team.gauge(a, 70, "2025-06-01")
    team.gauge(a, 92, "2025-06-02", "2025-06-05")
    team.gauge(pond, 50, "2025-06-02", "2025-06-05")
    team.change("2025-06-02", `{"reservoir_ids":[1,3]}`)
    expect team.report().json_at("ranked_ids") == "[1,3]"
    expect team.report().json_at("storage_rank") == "null"
    expect team.trigger("2025-06-05") == :unknown
    expect team.standing("2025-06-05") == "severe since 2025-06-01, 0 counted"

    team.change("2025-06-02", with_pond)
    expect team.stage("2025-06-03") == "severe" and team.stage("2025-06-04") == "normal"
  })
}

test "a stage that's triggered before the zone's first day on record stands after it" {
  with_lakes([a], team => {
    for (year, inflow) in [(2023, 100), (2024, 100), (2025, 1)] {
      team.gauge(b, 80, "{year}-05-01", "{year}-05-31", inflow)
    }

    team.change("2025-06-01", `{"reservoir_ids":[2]}`)
    team.revise("2025-05-01", "storage_percentile", "inflow_percentile")
    team.gauge(b, 80, "2025-07-01")
    expect team.stage("2025-06-01") == "severe"
    expect team.standing("2025-07-01") == "severe since 2025-06-01, 0 counted"
    expect team.trigger("2025-07-01", :inflow_percentile) == :unknown
  })
}
