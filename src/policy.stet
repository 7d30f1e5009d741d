// A drought policy, which is a zone's triggers and its rule for recovery.
import json { Json }
import time
import ./stages { RecoveryDays, Stage }
import ./values { Hundredths, Months, Percent }

pub type Measure = fullness | storage_percentile | inflow_percentile
pub Measure is Json

const all_year: Months = [1, 2, 3, 4, 5, 6, 7, 8, 9, 10, 11, 12]

// Calls for `stage` on a day in one of `months` when `measure` is under `below`.
pub data Trigger is Json {
  stage: Stage,
  measure: Measure,
  below: Percent,
  months: Months = all_year,
}

pub type Triggers = List<Trigger> where 1 <= it.size <= 200
pub type Years = Int where it >= 1
pub type PositivePercent = Hundredths where 0 < it <= 100

pub data Policy {
  triggers: Triggers,
  recovery_days: RecoveryDays,
  // How far over a trigger a day has to be to count as recovery.
  recovery_margin: Percent = 0,
  min_years: Years = 5,  // How many earlier years a percentile needs before it's acted on.

  // A zone that's this full isn't short of stored water, however low that ranks.
  ample_fullness: PositivePercent = 95,
}

pub Policy is Json { is_saved = true }

pub table Flaw         | message: Literal {
  normal_trigger       | "the normal stage can't have a trigger"
  unreachable_recovery | "a threshold and the recovery margin can't add up to over 100"
  uncovered_month      | "a stage that has a trigger needs one in every month"
}

pub fn Policy.flaw(self) -> Flaw? {
  claim (result is none) == every trigger in @triggers {
    trigger.stage != :normal
      and trigger.below.units + @recovery_margin.units <= 10_000
      and every month: time.Month {
        any other in @triggers { other.stage == trigger.stage and other.months.has(month) }
      }
  }

  for trigger in @triggers {
    if trigger.stage == :normal { return :normal_trigger }
    if trigger.below + @recovery_margin > 100 { return :unreachable_recovery }

    // Otherwise the stage would ease in that month, however little water there was.
    same_stage = @triggers.filter(other => other.stage == trigger.stage)
    if not all_year.all(month => same_stage.any(other => other.months.has(month))) {
      return :uncovered_month
    }
  }

  none
}
