import ./history { History, Totals }
import ./samples { date, history_of, reading, unchanged }
import ./storage { Storage }

fn policy_of(take triggers: Triggers) -> Policy {
  Policy { triggers, recovery_days: 3, recovery_margin: 5, min_years: 2 }
}

const warn_under_half = Trigger { stage: :warning, measure: :fullness, below: 50 }

// The stages that a day triggers and holds.
fn judge(policy: Policy, past: History, day: Str) -> (Stage, Stage) {
  plan = Plan { undated: policy }
  evidence = plan.evidence(unchanged(past), plan.starts(unchanged(past), date(day)), date(day))
  (evidence.triggered, evidence.held)
}

fn judge_alone(policy: Policy, totals: Totals, day: Str = "2026-04-15") -> (Stage, Stage) {
  judge(policy, history_of(day, day, _ => totals), day)
}

test "a trigger is crossed under its threshold, and clear from the top of the margin" {
  policy = policy_of([warn_under_half])
  expect judge_alone(policy, reading(499)) == (:warning, :warning)
  expect judge_alone(policy, reading(each(500, 549))) == (:normal, :warning)
  expect judge_alone(policy, reading(550)) == (:normal, :normal)
}

test "thresholds follow the month" {
  policy = policy_of([
    Trigger { stage: :severe, measure: :fullness, below: 60, months: [3, 4, 5] },
    Trigger { stage: :severe, measure: :fullness, below: 30 },
  ])

  expect judge_alone(policy, reading(500), "2026-04-15") == (:severe, :severe)
  expect judge_alone(policy, reading(500), "2026-10-15") == (:normal, :normal)
}

test "with a level missing, a trigger is crossed if no level could have avoided it" {
  policy = policy_of([warn_under_half])
  for (usable, triggered) in [(499, Stage.warning), (900, Stage.normal)] {
    totals = Totals { stock: :at_most(Storage { usable, capacity: 1000 }), inflow: none }
    expect judge_alone(policy, totals) == (triggered, :warning)
  }
}

test "a percentile neither tightens nor holds a stage until it has enough years behind it" {
  policy = policy_of([
    Trigger { stage: :watch, measure: :inflow_percentile, below: 20 },
    Trigger { stage: :severe, measure: :storage_percentile, below: 20 },
  ])

  past = history_of("2022-01-01", "2026-04-15", day => match day.year {
    2022 => reading(800, 50)
    2023 => reading(700, 40)
    2024 => reading(750, 30)
    2025 => reading(600, 45)
    else => reading(900, 60)
  })

  expect judge(policy, past, "2023-04-15") == (:normal, :normal)
  expect judge(policy, past, "2024-04-15") == (:watch, :watch)
  expect judge(policy, past, "2025-04-15") == (:severe, :severe)
  expect judge(policy, past, "2026-04-15") == (:normal, :normal)
}

test "storage and inflow wait separately" {
  policy = policy_of([
    Trigger { stage: :severe, measure: :inflow_percentile, below: 20 },
    Trigger { stage: :watch, measure: :storage_percentile, below: 20 },
  ])

  // Each year is a record low. The first mean inflow takes 24 days of readings.
  past = history_of("2022-01-01", "2024-02-01", day => reading(2100 - day.year, 2100 - day.year))
  expect judge(policy, past, "2023-12-31") == (:normal, :normal)
  expect judge(policy, past, each("2024-01-01", "2024-01-23")) == (:watch, :watch)
  expect judge(policy, past, "2024-01-24") == (:severe, :severe)
}

test "a day with an unread reservoir ends the wait, but not one with no table" {
  policy = policy_of([Trigger { stage: :severe, measure: :storage_percentile, below: 20 }])
  unread = Totals { stock: :at_most(Storage { usable: 1000, capacity: 1000 }), inflow: none }
  for (first_day, held) in [(unread, Stage.severe), (history.no_readings, Stage.normal)] {
    past = history_of("2022-01-01", "2024-01-02", day => match "{day}" {
      "2022-01-02" => history.no_readings
      "2024-01-01" => first_day
      else => reading(500)
    })

    expect judge(policy, past, "2024-01-02") == (:normal, held)
  }
}

test "ample water doesn't affect a fullness or an inflow trigger" {
  trigger = Trigger { stage: :watch, measure: each(:fullness, :inflow_percentile), below: 60 }
  policy = Policy { ..policy_of([trigger]), ample_fullness: 40 }
  past = history_of("2022-01-01", "2024-04-15", day => reading(500, 2100 - day.year))
  expect judge(policy, past, "2024-04-15") == (:watch, :watch)
}

test "a policy that makes no sense has a flaw" {
  expect policy_of([warn_under_half]).flaw() is none
  expect policy_of([Trigger { ..warn_under_half, stage: :normal }]).flaw() == :normal_trigger
  expect policy_of([Trigger { ..warn_under_half, below: 95.01 }]).flaw() == :unreachable_recovery
  expect policy_of([Trigger { ..warn_under_half, months: [4] }]).flaw() == :uncovered_month
}

// ## Gaps

type Tenths = Int where 0 <= it <= 9
type Gap = Int where 0 <= it <= 90

// A year whose water and inflow start at `start` hundred on 1 March, and fall daily to 28 June.
// Its last `gap` days may go unread.
data DrySeason { start: Tenths, daily_fall: Tenths, gap: Gap }

type DrySeasons = List<DrySeason> where 3 <= it.size <= 6

// The last season is this year's, which has no gap.
fn dry_seasons(seasons: DrySeasons, has_gaps: Bool) -> History {
  history_of("2020-03-01", "{2019 + seasons.size}-06-28", day => {
    season = seasons[day.year - 2020]
    elapsed = time.days_between(date("{day.year}-03-01"), day)
    gap = if has_gaps and day.year < 2019 + seasons.size { season.gap } else { 0 }
    amount = max(100 * season.start - season.daily_fall * elapsed, 0)
    if 0 <= elapsed < 120 - gap { reading(amount, amount) } else { history.no_readings }
  })
}

test "while the water falls, a gap in earlier years never frees a stage" (
  seasons: DrySeasons,
  measure: Measure,
) {
  day = "{2019 + seasons.size}-06-28"
  (whole, patchy) = (dry_seasons(seasons, false), dry_seasons(seasons, true))
  for below in [Percent(20), 40, 60, 80] {
    policy = policy_of([Trigger { stage: :severe, measure, below }])
    (_, held) = judge(policy, whole, day)
    expect held.is_at_most(judge(policy, patchy, day).1)
  }
}

// A day's inflow at one reservoir, in hundreds, and whether it was read.
data Gauged { inflow: Tenths, is_read: Bool }

fn Gauged.totals(self) -> Totals {
  Totals { ..reading(250), inflow: if @is_read { 100 * @inflow } else { none } }
}

// Two reservoirs' inflows on each of up to six days, which is as many as a mean can do without.
type LastDays = List<(Gauged, Gauged)> where it.size <= 6

test "a record low inflow is never clear, whichever of this year's inflows go unread" (
  usual: Tenths,
  last_days: LastDays,
) {
  true_total = 100 * usual * (30 - last_days.size)
    + last_days.sum(((first, second)) => 100 * (first.inflow + second.inflow))
  past = history_of("2024-01-01", "2025-01-30", day => {
    if day.year == 2024 { return reading(500, true_total / 30 + 1) }
    (first, second) = last_days.get(30 - day.day) else return reading(500, 100 * usual)
    first.totals().plus(second.totals())
  })

  trigger = Trigger { stage: :severe, measure: :inflow_percentile, below: 10 }
  (_, held) = judge(Policy { ..policy_of([trigger]), min_years: 1 }, past, "2025-01-30")
  expect held == :severe
}
