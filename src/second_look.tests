// A second look keeps a gap in the record from clearing a percentile's trigger.
import json
import keys
import time
import server/scenarios
import ./day_totals { Totals }
import ./history { History }
import ./policy { Measure, Policy, Trigger }
import ./samples { date, history_of, judge, policy_of, reading }
import ./scenes {
  Team, a, b, cautious_policy, enter, inflow_policy, low_fullness, low_rank, policy_with,
  with_lakes,
}
import ./values { Percent }

with scenarios
with Keys, keys.KeyChecks = scenes.test_keys()

// Severe is below percentile 40, with no margin. 1 to 4 June are 50% in 2022 and 90% in 2023.
fn with_two_years(scene: fn(Team)) {
  with_lakes([a], policy_with([low_fullness, low_rank(:severe, below: 40)], margin: 0), team => {
    team.gauge(a, 50, "2022-06-01", "2022-06-04")
    team.gauge(a, 90, "2023-06-01", "2023-06-04")
    scene(team)
  })
}

test "a gap in a wetter year doesn't lift a stage" {
  with_two_years(team => {
    team.gauge(a, 90, "2024-06-01")
    team.gauge(a, 80, "2025-06-01")
    expect team.report().json_at("storage_rank.percentile") == "33.33"
    team.confirm("2025-06-01", :severe)
    for day in 2..=4 { team.gauge(a, 81 - day, "2025-06-0{day}") }

    expect team.standing("2025-06-04") == "severe since 2025-06-01, 0 counted"
    expect team.trigger("2025-06-04") == :unknown
    expect team.report().json_at("storage_rank")
      == `{"value_m3":770000,"years_lower":1,"years_equal":0,"years_higher":1,"percentile":50.00}`

    team.gauge(a, 70, "2024-06-02")
    expect team.trigger("2025-06-04") == :clear and team.stage() == "normal"
  })
}

test "the second look goes back 90 days, and never tightens a stage" {
  with_two_years(team => {
    team.gauge(a, 90, "2024-03-03")
    team.gauge(a, 80, "2025-06-01", "2025-06-02")
    expect team.trigger("2025-06-01") == :unknown and team.stage("2025-06-01") == "normal"
    expect team.trigger("2025-06-02") == :clear and team.stage("2025-06-02") == "normal"
  })
}

test "a year's stand-in may come from the December before" {
  with_lakes([a], cautious_policy, team => {
    for (year, percent) in [(2022, 70), (2023, 90), (2025, 80)] {
      team.gauge(a, percent, "{year}-01-10")
    }

    expect team.report().json_at("storage_rank.percentile") == "50.00"
    expect team.trigger("2025-01-10") == :clear and team.stage() == "normal"

    team.gauge(a, 90, "2023-12-20")
    expect team.report().json_at("storage_rank.percentile") == "50.00"
    expect team.trigger("2025-01-10") == :unknown and team.stage() == "normal"
  })
}

test "a stand-in takes one day on which every ranked reservoir has a level or an estimate" {
  with_lakes([a, b], cautious_policy, team => {
    for (year, percent) in [(2022, 70), (2023, 90), (2025, 80)] {
      for id in [a, b] { team.gauge(id, percent, "{year}-06-01") }
    }

    team.gauge(a, 90, "2024-05-30")
    team.gauge(b, 90, "2024-05-31")
    expect team.trigger("2025-06-01") == :clear

    team.estimate(b, 90, "2024-05-30")
    expect team.trigger("2025-06-01") == :unknown
  })
}

test "an inflow trigger that fails its second look is unknown, even while the mean is 0" {
  by_inflow = policy_with([low_fullness, low_rank(:severe, :inflow_percentile, below: 40)])
  with_lakes([a], by_inflow, team => {
    for year in [2022, 2023, 2025] { team.gauge(a, 70, "{year}-06-01", "{year}-06-30", inflow: 0) }
    tied = `{"value_m3":0,"years_lower":0,"years_equal":2,"years_higher":0,"percentile":50.00}`
    expect team.report().json_at("inflow_rank") == tied
    expect team.trigger("2025-06-30", :inflow_percentile) == :within_margin

    team.gauge(a, 70, "2024-05-01", "2024-05-31", inflow: 100)
    expect team.report().json_at("inflow_rank") == tied
    expect team.trigger("2025-06-30", :inflow_percentile) == :unknown
  })
}

// Severe is confirmed after two months with no inflow but 2,700 m³ on 30 May. Earlier years had 100
// a day. Then 1 to 4 June have no inflow entered, and 5 to 7 June have 0.
fn with_unread_inflows(scene: fn(Team)) {
  with_lakes([a], inflow_policy, team => {
    for year in [2023, 2024] {
      team.gauge(a, 50, "{year}-04-01", "{year}-06-30", inflow: 100)
    }

    team.gauge(a, 50, "2025-04-01", "2025-05-31", inflow: 0)
    team.gauge(a, 50, "2025-05-30", inflow: 2700)
    team.confirm("2025-05-31", :severe)
    for day in 1..=4 {
      entry = json.object().put("day", "2025-06-0{day}").put("level_mm", 6000)
      expect enter(team.operator, a, entry.finish()).status() == 204
    }

    team.gauge(a, 50, "2025-06-05", "2025-06-07", inflow: 0)
    scene(team)
  })
}

test "unread inflows that raise this year's mean don't lift a stage" {
  with_unread_inflows(team => {
    expect team.standing("2025-06-07") == "severe since 2025-04-24, 0 counted"
    expect team.trigger("2025-06-07", :inflow_percentile) == :unknown
    expect team.report().json_at("inflow_rank")
      == `{"value_m3":103,"years_lower":2,"years_equal":0,"years_higher":0,"percentile":100.00}`

    team.gauge(a, 50, "2025-05-30", inflow: 3000)
    expect team.report().int_at("inflow_rank.value_m3") == 115
    expect team.trigger("2025-06-07", :inflow_percentile) == :clear
    expect team.standing("2025-06-07") == "normal since 2025-06-07, 0 counted"
  })
}

test "the second look counts one reservoir's inflow on a day when another's is unread" {
  with_lakes([a, b], policy_with([low_fullness, low_rank(:severe, :inflow_percentile)]), team => {
    for year in 2023..=2025 {
      team.gauge(a, 50, "{year}-06-01", "{year}-06-30", inflow: 100)
      team.gauge(b, 50, "{year}-06-01", "{year}-06-30", inflow: 0)
    }

    unread = `{"day":"2025-06-10","inflow_m3":null}`
    expect enter(team.operator, b, unread).status() == 204
    expect team.trigger("2025-06-30", :inflow_percentile) == :clear
    expect enter(team.operator, a, unread).status() == 204
    expect team.trigger("2025-06-30", :inflow_percentile) == :unknown
  })
}

// ## Generated gaps

type Tenths = Int where 0 <= it <= 9
type Gap = Int where 0 <= it <= 90

// A year whose water and inflow start at `start` hundred on 1 March, and fall daily to 28 June.
// Its last `gap` days may go unread.
data DrySeason { start: Tenths, daily_fall: Tenths, gap: Gap }

type DrySeasons = List<DrySeason> where 3 <= it.size <= 6

// The last season is this year's, which has no gap.
fn dry_seasons(seasons: DrySeasons, has_gaps: Bool) -> History {
  history_of("2020-03-01", "{2019 + seasons.size}-06-28", day => {
    season = seasons[day.year - 2020]
    elapsed = time.days_between(date("{day.year}-03-01"), day)
    gap = if has_gaps and day.year < 2019 + seasons.size { season.gap } else { 0 }
    amount = max(100 * season.start - season.daily_fall * elapsed, 0)
    if 0 <= elapsed < 120 - gap { reading(amount, amount) } else { day_totals.no_readings }
  })
}

test "while the water falls, a gap in earlier years never frees a stage" (
  seasons: DrySeasons,
  measure: Measure,
) {
  day = "{2019 + seasons.size}-06-28"
  (whole, patchy) = (dry_seasons(seasons, false), dry_seasons(seasons, true))
  for below in [Percent(20), 40, 60, 80] {
    policy = policy_of([Trigger { stage: :severe, measure, below }])
    (_, held) = judge(policy, whole, day)
    expect held.is_at_most(judge(policy, patchy, day).1)
  }
}

// A day's inflow at one reservoir, in hundreds, and whether it was read.
data Gauged { inflow: Tenths, is_read: Bool }

fn Gauged.totals(self) -> Totals {
  Totals {
    ..reading(250),
    inflow: day_totals.inflow_of(if @is_read { 100 * @inflow } else { none }),
  }
}

// Two reservoirs' inflows on each of up to six days, which is as many as a mean can do without.
type LastDays = List<(Gauged, Gauged)> where it.size <= 6

test "a record low inflow is never clear, whichever of this year's inflows go unread" (
  usual: Tenths,
  last_days: LastDays,
) {
  true_total = 100 * usual * (30 - last_days.size)
    + last_days.sum(((first, second)) => 100 * (first.inflow + second.inflow))
  past = history_of("2024-01-01", "2025-01-30", day => {
    if day.year == 2024 { return reading(500, true_total / 30 + 1) }
    (first, second) = last_days.get(30 - day.day) else return reading(500, 100 * usual)
    first.totals().plus(second.totals())
  })

  trigger = Trigger { stage: :severe, measure: :inflow_percentile, below: 10 }
  (_, held) = judge(Policy { ..policy_of([trigger]), min_years: 1 }, past, "2025-01-30")
  expect held == :severe
}
