// A percentile's triggers wait until it first has enough earlier years behind it.
import keys
import server/scenarios
import ./day_totals { Totals }
import ./policy { Trigger }
import ./samples { history_of, judge, policy_of, reading }
import ./scenes { a, emergency_policy, enter, low_rank, policy_with, with_lakes }
import ./stages { Stage }
import ./storage { Storage }

with scenarios
with Keys, keys.KeyChecks = scenes.test_keys()

// ## When a wait ends

test "a percentile neither tightens nor holds a stage until it has enough years behind it" {
  policy = policy_of([
    Trigger { stage: :watch, measure: :inflow_percentile, below: 20 },
    Trigger { stage: :severe, measure: :storage_percentile, below: 20 },
  ])

  past = history_of("2022-01-01", "2026-04-15", day => match day.year {
    2022 => reading(800, 50)
    2023 => reading(700, 40)
    2024 => reading(750, 30)
    2025 => reading(600, 45)
    else => reading(900, 60)
  })

  expect judge(policy, past, "2023-04-15") == (:normal, :normal)
  expect judge(policy, past, "2024-04-15") == (:watch, :watch)
  expect judge(policy, past, "2025-04-15") == (:severe, :severe)
  expect judge(policy, past, "2026-04-15") == (:normal, :normal)
}

test "storage and inflow wait separately" {
  policy = policy_of([
    Trigger { stage: :severe, measure: :inflow_percentile, below: 20 },
    Trigger { stage: :watch, measure: :storage_percentile, below: 20 },
  ])

  // Each year is a record low. The first mean inflow takes 24 days of readings.
  past = history_of("2022-01-01", "2024-02-01", day => reading(2100 - day.year, 2100 - day.year))
  expect judge(policy, past, "2023-12-31") == (:normal, :normal)
  expect judge(policy, past, each("2024-01-01", "2024-01-23")) == (:watch, :watch)
  expect judge(policy, past, "2024-01-24") == (:severe, :severe)
}

test "a day with an unread reservoir ends the wait, but not one with no table" {
  policy = policy_of([Trigger { stage: :severe, measure: :storage_percentile, below: 20 }])
  unread = Totals {
    stock: :at_most(Storage { usable: 1000, capacity: 1000 }),
    inflow: :at_least(0),
  }

  for (first_day, held) in [(unread, Stage.severe), (day_totals.no_readings, Stage.normal)] {
    past = history_of("2022-01-01", "2024-01-02", day => match "{day}" {
      "2022-01-02" => day_totals.no_readings
      "2024-01-01" => first_day
      else => reading(500)
    })

    expect judge(policy, past, "2024-01-02") == (:normal, held)
  }
}

test "once a percentile has had a value, a gap in an earlier year holds the stage" {
  with_lakes([a], emergency_policy, team => {
    team.gauge(a, 90, "2023-06-01")
    team.gauge(a, 90, "2024-06-01", "2024-06-04")
    team.gauge(a, 70, "2025-06-01", "2025-06-04")
    expect team.outcome("2025-06-01") == (:emergency, 0, :crossed)
    expect team.outcome("2025-06-04") == (:emergency, 0, :unknown)
  })
}

test "the wait goes by the records as they've been corrected" {
  with_lakes([a], emergency_policy, team => {
    for day in ["2023-06-01", "2024-06-01"] { team.gauge(a, 90, day) }
    team.gauge(a, 70, "2025-06-01")
    team.confirm("2025-06-01", :emergency)
    team.gauge(a, 70, "2025-06-02", "2025-06-03")
    expect enter(team.operator, 1, `{"day":"2023-06-01","level_mm":null}`).status() == 204
    expect team.outcome("2025-06-02") == (:emergency, 2, :waiting)
    expect team.outcome("2025-06-03") == (:normal, 0, :waiting)
  })
}

test "a change that asks for more years can't put a percentile back to waiting" {
  with_lakes([a], team => {
    for year in [2023, 2024] { team.gauge(a, 90, "{year}-06-01", "{year}-06-04") }
    team.gauge(a, 70, "2025-06-01")
    team.gauge(a, 92, "2025-06-02", "2025-06-04")
    expect team.stage("2025-06-01") == "severe" and team.stage("2025-06-04") == "normal"

    team.revise("2025-06-02", `"min_years":2`, `"min_years":5`)
    expect team.stage("2025-06-01") == "severe"
    expect team.trigger("2025-06-04") == :unknown
    expect team.standing("2025-06-04") == "severe since 2025-06-01, 0 counted"
  })
}

test "a change that asks for fewer years ends no wait before its day" {
  with_lakes([a], team => {
    team.gauge(a, 90, "2024-06-01")
    team.gauge(a, 70, "2025-06-01", "2025-06-02")
    team.revise("2025-06-02", `"min_years":2`, `"min_years":1`)
    expect team.trigger("2025-06-02") == :waiting and team.stage() == "normal"
  })
}

// ## While triggers are waiting

test "a young zone eases once it has refilled" {
  with_lakes([a], emergency_policy, team => {
    team.gauge(a, 50, "2025-06-01")
    team.gauge(a, 80, "2025-06-02", "2025-06-04")
    expect team.outcome("2025-06-03") == (:watch, 2, :waiting)
    expect team.outcome("2025-06-04") == (:normal, 0, :waiting)
  })
}

test "a zone whose triggers are all waiting isn't called normal" {
  with_lakes([a], policy_with([low_rank(:emergency)]), team => {
    team.gauge(a, 0, "2025-06-01", "2025-06-04")
    expect team.report().json_at("recommendation") == "null"
    refusal = team.try_to_confirm("2025-06-04", :normal)
    expect refusal.status() == 409 and refusal.text_at("code") == "not_recommended"
  })
}

test "a day whose triggers are all waiting doesn't count toward a recovery" {
  with_lakes([a], emergency_policy, team => {
    team.gauge(a, 50, "2025-06-01")
    team.confirm("2025-06-01", :watch)
    team.set_policy(policy_with([low_rank(:emergency)]))
    team.gauge(a, 80, "2025-06-02", "2025-06-04")
    expect team.outcome("2025-06-04") == (:watch, 0, :waiting)
  })
}

test "a trigger for another month is nothing to go by" {
  in_may = `{"stage":"emergency","measure":"fullness","below":60,"months":[5]}`
  with_lakes([a], policy_with([low_rank(:emergency), in_may]), team => {
    team.gauge(a, 80, "2025-05-30", "2025-06-04")
    expect team.stage("2025-05-31") == "normal"
    expect team.report("2025-06-01").json_at("recommendation") == "null"

    team.gauge(a, 50, "2025-05-30")
    expect team.outcome("2025-05-31") == (:emergency, 1, :waiting)
    expect team.outcome("2025-06-04") == (:emergency, 0, :waiting)
  })
}
