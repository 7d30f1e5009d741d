import ./day_totals { Totals }
import ./policy { Policy, Trigger }
import ./samples { history_of, judge, policy_of, reading }
import ./storage { Storage }

const warn_under_half = Trigger { stage: :warning, measure: :fullness, below: 50 }

fn judge_alone(policy: Policy, totals: Totals, day: Str = "2026-04-15") -> (Stage, Stage) {
  judge(policy, history_of(day, day, _ => totals), day)
}

test "a trigger is crossed under its threshold, and clear from the top of the margin" {
  policy = policy_of([warn_under_half])
  expect judge_alone(policy, reading(499)) == (:warning, :warning)
  expect judge_alone(policy, reading(each(500, 549))) == (:normal, :warning)
  expect judge_alone(policy, reading(550)) == (:normal, :normal)
}

test "thresholds follow the month" {
  policy = policy_of([
    Trigger { stage: :severe, measure: :fullness, below: 60, months: [3, 4, 5] },
    Trigger { stage: :severe, measure: :fullness, below: 30 },
  ])

  expect judge_alone(policy, reading(500), "2026-04-15") == (:severe, :severe)
  expect judge_alone(policy, reading(500), "2026-10-15") == (:normal, :normal)
}

test "with a level missing, a trigger is crossed if no level could have avoided it" {
  policy = policy_of([warn_under_half])
  for (usable, triggered) in [(499, Stage.warning), (900, Stage.normal)] {
    totals = Totals { stock: :at_most(Storage { usable, capacity: 1000 }), inflow: :at_least(0) }
    expect judge_alone(policy, totals) == (triggered, :warning)
  }
}
