// The stage that's recommended for a day, with the reasons for it.
part proofs/recommendation

import json { Json }
import sql { Row }
import time { Date }
import ./history { History }
import ./policy { Measure }
import ./ranking
import ./stages { Evidence, Stage, Standing }
import ./triggers { Plan, Waits, Status }
import ./values { Percent }
import ./zone_history { ZoneHistory }

pub data TriggerView is Json { stage: Stage, measure: Measure, below: Percent, status: Status }

pub data Recommendation is Json {
  stage: Stage,
  since: Date,
  recovery_days_counted: Int,
  recovery_days_needed: Int,
  triggers: List<TriggerView>,  // Those for the day's month.
}

pub data ConfirmedStage is Row { day: Date, stage: Stage }

// ## The rules, in terms of the records
// A day is given by its position in the history, so these go through every day of the calendar.

pub spec data Facts { plan: Plan, past: ZoneHistory, confirmed: List<ConfirmedStage> }

spec fn Facts.position(self, day: Date) -> Int {
  time.epoch_day(day) - time.epoch_day(@past.own.first)
}

spec fn Facts.date(self, position: Int) -> Date {
  time.date_of_epoch_day(time.epoch_day(@past.own.first) + position)
}

// Whether the number of days in a row that this day's policy asks for, up to this one, all count
// toward this stage, and none comes before a change.
spec fn Facts.has_recovered(self, day: Int, stage: Stage) -> Bool {
  start = day + 1 - @plan.on(@date(day)).recovery_days
  start >= 0 and every i in start..day + 1 {
    @plan.counts_toward(@past, @date(i), stage)
      and (i == start or not @plan.has_change_on(@date(i)))
  }
}

// Confirmations are in the order that they were made, and a day goes by its last.
spec fn Facts.confirmed_on(self, day: Int) -> Stage? {
  @confirmed.last_where(each => @position(each.day) == day)?.stage
}

// The duty manager's latest word, as of this day.
spec fn Facts.last_confirmed(self, day: Int) -> Stage {
  decreases max(day + 1, 0)

  if day < 0 { :normal } else { @confirmed_on(day) else @last_confirmed(day - 1) }
}

// Whether this stage is strict enough for a day that begins at the stage `before`.
spec fn Facts.is_enough(self, day: Int, before: Stage, stage: Stage) -> Bool {
  @plan.allows(@past, @date(day), stage)
    and (Int(stage) >= Int(before) or @has_recovered(day, stage))
}

// Each day's stage is the mildest that's strict enough.
spec fn Facts.mildest(self, day: Int, before: Stage) -> Stage {
  if @is_enough(day, before, :normal) { return :normal }
  if @is_enough(day, before, :watch) { return :watch }
  if @is_enough(day, before, :warning) { return :warning }
  if @is_enough(day, before, :severe) { return :severe }
  :emergency
}

// What the stage would be if nothing had ever been confirmed.
spec fn Facts.by_readings(self, day: Int) -> Stage {
  decreases max(day + 1, 0)

  if day < 0 { :normal } else { @mildest(day, @by_readings(day - 1)) }
}

// A day with a confirmation begins afresh, from that and the readings.
spec fn Facts.stage(self, day: Int) -> Stage {
  decreases max(day + 1, 0)

  if day < 0 { return :normal }
  signed = @confirmed_on(day) else return @mildest(day, @stage(day - 1))
  shown = @by_readings(day - 1)
  @mildest(day, if Int(signed) > Int(shown) { signed } else { shown })
}

// Whether this is just what the records say of this day.
spec fn Facts.shows(self, day: Int, evidence: Evidence) -> Bool {
  evidence.confirmed == @confirmed_on(day)
    and evidence.needed == @plan.on(@date(day)).recovery_days
    and evidence.has_change == @plan.has_change_on(@date(day))
    and every stage: Stage {
      (Int(evidence.triggered) <= Int(stage)) == @plan.allows(@past, @date(day), stage)
        and (evidence.can_count and Int(evidence.held) <= Int(stage))
          == @plan.counts_toward(@past, @date(day), stage)
    }
}

// Whether these have the same records, and the same policies and changes, up to this day.
spec fn Facts.agrees_with(self, other: Facts, last: Int) -> Bool {
  @past.own.first == other.past.own.first and every day in 0..last + 1 {
    @past.own.days.get(day) == other.past.own.days.get(day)
      and @confirmed_on(day) == other.confirmed_on(day)
      and @past.ranked_on(@date(day)).agrees_with(other.past.ranked_on(@date(day)), @date(day))
      and @plan.on(@date(day)) == other.plan.on(@date(day))
      and @plan.has_change_on(@date(day)) == other.plan.has_change_on(@date(day))
  }
}

// ## Working it out

// What each day says, from the first of the history to `last`.
fn daily_evidence(
  plan: Plan,
  past: ZoneHistory,
  waits: Waits,
  confirmed: [ConfirmedStage],
  last: Date,
) -> List<Evidence> {
  proved require every day in past.own.first.through(last) { waits.is_right_on(plan, past, day) }
  spec facts = Facts { plan, past, confirmed }
  claim result.size == max(facts.position(last) + 1, 0)
  claim every i, each in result { facts.shows(i, each) }

  days = past.own.first.through(last)
  prove every i, each in days { each == facts.date(i) } by { time.epoch_day_round_trip(each) }
  var evidence = days.map(each => plan.evidence(past, waits, each))
  for done, confirmation in confirmed {
    invariant every i, each in evidence {
      each.confirmed == confirmed[..done].last_where(other => facts.position(other.day) == i)?.stage
    }

    evidence[time.days_between(past.own.first, confirmation.day)].confirmed = confirmation.stage
  }

  evidence
}

// Works through the whole history, since a stage can outlast its trigger by any length of time.
// On a day with no fullness, or no trigger that can be judged, "normal" would be false comfort, so
// there's no recommendation instead.
pub fn recommend(
  plan: Plan,
  past: ZoneHistory,
  confirmed: [ConfirmedStage],
  day: Date,
) -> Recommendation? {
  spec facts = Facts { plan, past, confirmed }
  spec today = facts.position(day)
  claim if result is some(found) { found.stage == facts.stage(today) }
  claim (result is none)
    == (facts.stage(today) == :normal
      and (past.own.storage(day) is none or every trigger in plan.on(day).triggers {
        not trigger.months.has(day.month) or not plan.can_judge(past, day, trigger)
      }))

  // Nobody is told that all is well unless the day's water is known, and a trigger was judged.
  claim if result is some(found) and found.stage == :normal {
    past.own.storage(day) is not none
      and any shown in found.triggers { shown.status is not :waiting | :unknown }
  }

  // A zone that's under a trigger is never told anything milder, and never told nothing.
  claim every trigger in plan.on(day).triggers {
    stock = past.own.on(day).stock
    is_under = stock.most() * 10_000 < trigger.below.units * stock.capacity()
    if trigger.measure == :fullness
        and trigger.months.has(day.month)
        and is_under
        and trigger.stage != :normal {
      result is some(found) and Int(found.stage) >= Int(trigger.stage)
    }
  }

  // A stage that was triggered, however long ago, stands until there's been a recovery. Nothing
  // that's confirmed gets around that.
  spec recommended = result?.stage else :normal
  claim every earlier in 0..today + 1 {
    if not plan.allows(past, facts.date(earlier), recommended) {
      any later in earlier..today + 1 { facts.has_recovered(later, recommended) }
    }
  }

  // So does one that was confirmed, until a later confirmation takes its place.
  claim every earlier in 0..today + 1 {
    if facts.confirmed_on(earlier) is some(signed)
        and Int(signed) > Int(recommended)
        and every later in earlier + 1..today + 1 { facts.confirmed_on(later) is none } {
      any later in earlier..today + 1 { facts.has_recovered(later, recommended) }
    }
  }

  // It never eases on a day with a missing reading, or until a whole recovery after one, beyond
  // what was confirmed for that day before the reading went missing.
  claim every gap in today + 1 - plan.on(day).recovery_days..today + 1 {
    past.own.on(facts.date(gap)).is_complete()
      or Int(recommended) >= Int(facts.stage(today - 1))
      or (facts.confirmed_on(today) is some(signed) and Int(recommended) >= Int(signed))
  }

  // Nor does it ease on the day of a change, or until a whole recovery from that day, beyond what
  // was confirmed before the change was saved. No day before a change is shown as part of a
  // recovery.
  claim every change in plan.changes {
    days_since = today + 1 - facts.position(change.from_day)
    days_since < 1
      or days_since >= plan.on(day).recovery_days
      or Int(recommended) >= Int(facts.stage(today - 1))
      or (facts.confirmed_on(today) is some(signed)
        and Int(recommended) >= max(Int(signed), Int(facts.by_readings(today - 1))))
  }

  claim every change in plan.changes {
    days_since = today + 1 - facts.position(change.from_day)
    days_since < 1 or (result?.recovery_days_counted else 0) <= days_since
  }

  // It never outlasts a recovery.
  claim every stage: Stage {
    if facts.has_recovered(today, stage) { Int(recommended) <= Int(stage) }
  }

  // It takes a crossed trigger to go above the latest confirmation, whatever was confirmed before.
  claim every milder: Stage {
    if Int(facts.last_confirmed(today)) <= Int(milder) < Int(recommended) {
      any earlier in 0..today + 1 { not plan.allows(past, facts.date(earlier), milder) }
    }
  }

  // The stage has been the same ever since `since`, and no longer. Normal goes back no further than
  // the zone's first day on record.
  claim if result is some(found) and past.first_on_record <= day {
    start = facts.position(found.since)
    0 <= start <= today
      and (found.stage != :normal or past.first_on_record <= found.since)
      and (start == 0
        or facts.stage(start - 1) != found.stage
        or (found.stage == :normal and found.since == past.first_on_record))
      and every i in start..today + 1 { facts.stage(i) == found.stage }
  }

  // No day with a missing reading is shown as part of a recovery.
  claim if result is some(found) {
    found.recovery_days_needed == plan.on(day).recovery_days
      and every i in today + 1 - found.recovery_days_counted..today + 1 {
        past.own.on(facts.date(i)).is_complete()
      }
  }

  // It's the whole run of days that count toward the next stage down, since the latest change.
  claim if result is some(found) {
    setback = today - found.recovery_days_counted
    every milder: Stage {
      if Int(milder) + 1 == Int(found.stage) {
        (setback < 0
            or not plan.counts_toward(past, facts.date(setback), milder)
            or (setback < today and plan.has_change_on(facts.date(setback + 1))))
          and every i in setback + 1..today + 1 {
            plan.counts_toward(past, facts.date(i), milder)
              and (i == setback + 1 or not plan.has_change_on(facts.date(i)))
          }
      }
    }
  }

  // A trigger shows as waiting just while its measure is, and it takes a value to cross one.
  claim if result is some(found) {
    every shown in found.triggers {
      (shown.status == :waiting) == plan.is_waiting(past, day, shown.measure)
        and (shown.status != :crossed or plan.value_on(past, day, shown.measure) is not none)
    }
  }

  // With ample water no storage percentile is crossed, but it takes the levels to be clear.
  claim if result is some(found) {
    every shown in found.triggers {
      if plan.could_be_ample_for(past, day, shown.measure) and shown.status != :waiting {
        shown.status == if plan.is_surely_ample(past, day) { :clear } else { :unknown }
      }
    }
  }

  // Whatever the policy, a brim-full zone is never told that it's short of stored water.
  claim if result is some(found)
      and past.own.storage(day) is some(stored)
      and stored.usable == stored.capacity {
    every shown in found.triggers {
      shown.status != :crossed or shown.measure == :inflow_percentile
    }
  }

  days = past.own.first.through(day)
  prove every i, each in days { each == facts.date(i) }
  waits = plan.waits(past, day)
  evidence = daily_evidence(plan, past, waits, confirmed, day)
  replayed = stages.replay(evidence)
  proof a_replay_follows_the_rules(facts, evidence, replayed, evidence.size)
  prove if today >= 0 { plan.allows(past, day, facts.stage(today)) }

  prove every earlier in 0..today + 1 {
    if not plan.allows(past, facts.date(earlier), facts.stage(today)) {
      any later in earlier..today + 1 { facts.has_recovered(later, facts.stage(today)) }
    }
  } by {
    a_trigger_stands_until_a_recovery(facts, earlier, today, facts.stage(today))
    a_stage_is_at_least_the_readings(facts, today)
  }

  prove every earlier in 0..today + 1 {
    if facts.confirmed_on(earlier) is some(signed)
        and Int(signed) > Int(facts.stage(today))
        and every later in earlier + 1..today + 1 { facts.confirmed_on(later) is none } {
      any later in earlier..today + 1 { facts.has_recovered(later, facts.stage(today)) }
    }
  } by {
    a_confirmation_stands_until_a_recovery(facts, earlier, today, facts.stage(today))
  }

  proof a_stage_has_a_reason(facts, today)
  proof fullness_speaks_for_itself(plan, past, day, facts.stage(today))
  proof easing_takes_a_whole_recovery(facts, day)
  proof a_run_is_counted(facts, evidence, today, facts.stage(today))

  stage = (try replayed.last()).stage
  measures = plan.measures(past, waits, day)
  policy = plan.on(day)
  in_force = policy.triggers.filter(trigger => trigger.months.has(day.month))
  if stage == :normal {
    if past.own.storage(day) is none { return none }
    if in_force.all(
      trigger => measures.status(trigger, policy.recovery_margin) is :waiting | :unknown
    ) {
      return none
    }
  }

  last_different = replayed.find_last_where(earlier => earlier.stage != stage) else -1
  since = days[last_different + 1]
  Recommendation {
    stage,
    since: if stage == :normal { max(since, past.first_on_record) } else { since },
    recovery_days_counted: stages.days_recovered(evidence, stage),
    recovery_days_needed: policy.recovery_days,
    triggers: in_force.map(trigger => TriggerView {
      stage: trigger.stage,
      measure: trigger.measure,
      below: trigger.below,
      status: measures.status(trigger, policy.recovery_margin),
    }),
  }
}

// Each report loads a history that ends on its own day. Later readings and confirmations make no
// difference, so the stage that today's report starts from is the one that yesterday's gives.
pub proof fn a_stage_never_depends_on_later_days(then: Facts, now: Facts, day: Date) {
  require then.agrees_with(now, then.position(day))
  claim then.stage(then.position(day)) == now.stage(then.position(day))

  stages_agree(then, now, then.position(day), then.position(day))
}

// Once a report has shown a measure as crossing a trigger, no later day's shows it as waiting,
// whatever gaps there are in the earlier years.
pub proof fn a_crossed_measure_never_waits_again(then: Facts, now: Facts, day: Date, later: Date) {
  require then.agrees_with(now, then.position(day)) and then.position(day) <= then.position(later)
  require max(then.confirmed.size, now.confirmed.size) <= Size.max_items()  // as in any real list
  claim if recommend(then.plan, then.past, then.confirmed, day) is some(first)
      and recommend(now.plan, now.past, now.confirmed, later) is some(second) {
    every was in first.triggers {
      every shown in second.triggers {
        if was.status == :crossed and shown.measure == was.measure { shown.status != :waiting }
      }
    }
  }

  if then.position(day) >= 0 { values_agree(then, now, then.position(day), day) }
}

// Confirming what's recommended changes nothing on that day, so it's no way to skip a recovery.
pub proof fn confirming_never_moves_the_stage(then: Facts, now: Facts, signed: ConfirmedStage) {
  spec today = then.position(signed.day)

  require today >= 0 and signed.stage == then.stage(today)
  require identical(now, Facts { ..then, confirmed: then.confirmed + [signed] })

  claim now.stage(today) == signed.stage

  prove now.confirmed_on(today) == signed.stage
  stages_agree(then, now, today - 1, today - 1)
  a_stage_is_at_least_the_readings(then, today)
  prove every before: Stage { now.mildest(today, before) == then.mildest(today, before) }
}
