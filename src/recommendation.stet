// The stage that's recommended for a day, with the reasons for it.
part rules/recommendation, proofs/recommendation

import json { Json }
import sql { Row }
import time { Date }
import ./history { History }
import ./policy { Measure }
import ./ranking
import ./stages { Evidence, Stage, Standing }
import ./triggers { Plan, Waits, Status }
import ./values { Percent }
import ./zone_history { ZoneHistory }

pub data TriggerView is Json { stage: Stage, measure: Measure, below: Percent, status: Status }

pub data Recommendation is Json {
  stage: Stage,
  since: Date,
  recovery_days_counted: Int,
  recovery_days_needed: Int,
  triggers: List<TriggerView>,  // Those for the day's month.
}

pub data ConfirmedStage is Row { day: Date, stage: Stage }

// What each day says, from the first of the history to `last`.
fn daily_evidence(
  plan: Plan,
  past: ZoneHistory,
  waits: Waits,
  confirmed: [ConfirmedStage],
  last: Date,
) -> List<Evidence> {
  proved require every day in past.own.first.through(last) { waits.is_right_on(plan, past, day) }
  spec facts = Facts { plan, past, confirmed }
  claim result.size == max(facts.position(last) + 1, 0)
  claim every i, each in result { facts.shows(i, each) }

  days = past.own.first.through(last)
  prove every i, each in days { each == facts.date(i) } by { time.epoch_day_round_trip(each) }
  var evidence = days.map(each => plan.evidence(past, waits, each))
  for done, confirmation in confirmed {
    invariant every i, each in evidence {
      each.confirmed == confirmed[..done].last_where(other => facts.position(other.day) == i)?.stage
    }

    evidence[time.days_between(past.own.first, confirmation.day)].confirmed = confirmation.stage
  }

  evidence
}

fn judge_triggers(plan: Plan, past: ZoneHistory, waits: Waits, day: Date) -> List<TriggerView> {
  proved require waits.is_right_on(plan, past, day)
  claim shows_waits(plan, past, day, result)
  claim shows_ample_water(plan, past, day, result)
  claim spares_a_full_zone(past, day, result)
  claim can_judge_nothing(plan, past, day)
    == every shown in result { shown.status is :waiting | :unknown }

  proof a_full_zone_is_ample(plan, past, day)
  policy = plan.on(day)
  measures = plan.measures(past, waits, day)
  policy.triggers.filter(trigger => trigger.months.has(day.month)).map(trigger => TriggerView {
    stage: trigger.stage,
    measure: trigger.measure,
    below: trigger.below,
    status: measures.status(trigger, policy.recovery_margin),
  })
}

// Works through the whole history, since a stage can outlast its trigger by any length of time.
// On a day with no fullness, or no trigger that can be judged, "normal" would be false comfort, so
// there's no recommendation instead.
pub fn recommend(
  plan: Plan,
  past: ZoneHistory,
  confirmed: [ConfirmedStage],
  day: Date,
) -> Recommendation? {
  spec facts = Facts { plan, past, confirmed }
  spec today = facts.position(day)
  spec recommended = result?.stage else :normal

  // The stage is the mildest that the rules allow.
  claim if result is some(found) { found.stage == facts.stage(today) }
  claim if result is some(found) and past.first_on_record <= day {
    facts.has_stood_since(found.since, today, found.stage)
  }

  // It tightens on the day that a trigger is crossed, and only for a trigger.
  claim facts.heeds_fullness(day, recommended)
  claim facts.has_a_reason(today, recommended)

  // It eases only after a whole recovery, and then it does.
  claim facts.keeps_triggered_stages(today, recommended)
  claim facts.keeps_confirmed_stage(today, recommended)
  claim if facts.has_recent_gap(day) { facts.has_held(today, recommended) }
  claim if facts.has_recent_change(day) { facts.has_held(today, recommended) }
  claim facts.heeds_recovery(today, recommended)

  // The recovery days that it shows are just those that count.
  claim if result is some(found) {
    found.recovery_days_needed == plan.on(day).recovery_days
      and facts.is_unbroken(today, found.recovery_days_counted)
      and facts.is_whole_run(today, found.recovery_days_counted, found.stage)
  }

  // Nobody is told that all is well unless the day's water is known, and a trigger was judged.
  claim (result is none)
    == (facts.stage(today) == :normal
      and (past.own.storage(day) is none or can_judge_nothing(plan, past, day)))
  claim if result is some(found) and found.stage == :normal {
    past.own.storage(day) is not none
      and any shown in found.triggers { shown.status is not :waiting | :unknown }
  }

  // Each trigger's status allows for waits and for ample water.
  claim if result is some(found) { shows_waits(plan, past, day, found.triggers) }
  claim if result is some(found) { shows_ample_water(plan, past, day, found.triggers) }
  claim if result is some(found) { spares_a_full_zone(past, day, found.triggers) }

  days = past.own.first.through(day)
  waits = plan.waits(past, day)
  evidence = daily_evidence(plan, past, waits, confirmed, day)
  replayed = stages.replay(evidence)

  proof a_replay_follows_the_rules(facts, evidence, replayed, evidence.size)
  proof a_stage_keeps_the_rules(facts, day)
  proof easing_takes_a_whole_recovery(facts, day)
  proof a_run_is_counted(facts, evidence, today, facts.stage(today))

  stage = (try replayed.last()).stage
  listed = judge_triggers(plan, past, waits, day)
  is_unjudged = listed.all(shown => shown.status is :waiting | :unknown)
  if stage == :normal and (past.own.storage(day) is none or is_unjudged) { return none }

  last_different = replayed.find_last_where(earlier => earlier.stage != stage) else -1
  since = days[last_different + 1]
  Recommendation {
    stage,
    since: if stage == :normal { max(since, past.first_on_record) } else { since },
    recovery_days_counted: stages.days_recovered(evidence, stage),
    recovery_days_needed: plan.on(day).recovery_days,
    triggers: listed,
  }
}
