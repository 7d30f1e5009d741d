// The stage that's recommended for a day, with the reasons for it.
import json { Json }
import sql { Row }
import time { Date }
import ./history { History }
import ./stages { Stage }
import ./triggers { Measure, Policy, Status }
import ./values { Percent }

pub data TriggerView is Json { stage: Stage, measure: Measure, below: Percent, status: Status }

pub data Recommendation is Json {
  stage: Stage,
  since: Date,
  recovery_days_counted: Int,
  recovery_days_needed: Int,
  triggers: List<TriggerView>,  // Those for the day's month.
}

pub data ConfirmedStage is Row { day: Date, stage: Stage }

// Works through the whole history, since a stage can outlast its trigger by any length of time.
// With no storage on record there's no recommendation, since "normal" would be false comfort.
pub fn recommend(
  policy: Policy,
  past: History,
  confirmed: [ConfirmedStage],
  day: Date,
) -> Recommendation? {
  days = past.first.through(day)
  var evidence = days.map(each => policy.evidence(past, each))
  for confirmation in confirmed {
    edit that_day = evidence[time.days_between(past.first, confirmation.day)]
    that_day.confirmed = stages.stricter(that_day.confirmed, confirmation.stage)
  }

  replayed = stages.replay(evidence, policy.recovery_days)
  stage = try replayed.last()
  if stage == :normal and days.all(each => past.storage(each) is none) { return none }

  last_different = replayed.find_last_where(earlier => earlier != stage) else -1
  measures = policy.measures(past, day)
  in_force = policy.triggers.filter(trigger => trigger.months.has(day.month))
  Recommendation {
    stage,
    since: days[last_different + 1],
    recovery_days_counted: stages.days_recovered(evidence, stage),
    recovery_days_needed: policy.recovery_days,
    triggers: in_force.map(trigger => TriggerView {
      stage: trigger.stage,
      measure: trigger.measure,
      below: trigger.below,
      status: policy.status(trigger, measures),
    }),
  }
}
