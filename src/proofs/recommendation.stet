// Lemmas for the claims on `recommend`.
part of recommendation

proof fn one_day_follows_the_rules(
  facts: Facts,
  evidence: [Evidence],
  day: Int,
  before: Stage,
  after: Stage,
) {
  require 0 <= day < evidence.size
  require every i, each in evidence { facts.shows(i, each) }
  require stages.obeys_rules(evidence, day, before, after)
  claim after == facts.mildest(day, before)

  prove every stage: Stage {
    stages.has_recovered(evidence, day, stage) == facts.has_recovered(day, stage)
  }
}

proof fn a_replay_follows_the_rules(
  facts: Facts,
  evidence: [Evidence],
  replayed: [Standing],
  count: Int,
) {
  require 0 <= count <= evidence.size and replayed.size == evidence.size
  require every i, each in evidence { facts.shows(i, each) }
  require every day, standing in replayed {
    eve = stages.eve_of(replayed, day)
    start = eve.start_of_next(evidence[day].confirmed)
    stages.obeys_rules(evidence, day, start, standing.stage)
      and stages.obeys_rules(evidence, day, eve.by_readings, standing.by_readings)
  }

  claim every day in 0..count {
    replayed[day].stage == facts.stage(day) and replayed[day].by_readings == facts.by_readings(day)
  }

  if count > 0 {
    last = count - 1
    a_replay_follows_the_rules(facts, evidence, replayed, last)
    eve = stages.eve_of(replayed, last)
    start = eve.start_of_next(evidence[last].confirmed)
    one_day_follows_the_rules(facts, evidence, last, start, replayed[last].stage)
    one_day_follows_the_rules(facts, evidence, last, eve.by_readings, replayed[last].by_readings)
  }
}

proof fn a_stage_is_enough(facts: Facts, day: Int) {
  require day >= 0
  claim facts.is_enough(day, facts.confirmed_on(day) else facts.stage(day - 1), facts.stage(day))
}

proof fn a_stage_is_at_least_the_readings(facts: Facts, day: Int) {
  claim Int(facts.stage(day)) >= Int(facts.by_readings(day))
  decreases max(day + 1, 0)

  if day >= 0 { a_stage_is_at_least_the_readings(facts, day - 1) }
}

proof fn a_stage_has_a_reason(facts: Facts, day: Int) {
  claim Int(facts.stage(day)) <= max(Int(facts.by_readings(day)), Int(facts.last_confirmed(day)))
  claim every milder: Stage {
    if Int(milder) < Int(facts.by_readings(day)) {
      any earlier in 0..day + 1 {
        not facts.plan.allows(facts.past, facts.date(earlier), milder)
      }
    }
  }

  decreases max(day + 1, 0)

  if day >= 0 { a_stage_has_a_reason(facts, day - 1) }
}

proof fn a_trigger_stands_until_a_recovery(facts: Facts, from: Int, to: Int, milder: Stage) {
  require 0 <= from <= to
  require not facts.plan.allows(facts.past, facts.date(from), milder)
  claim Int(facts.by_readings(to)) > Int(milder)
    or any day in from..to + 1 { facts.has_recovered(day, milder) }

  // Naming the last day's recovery keeps the search short.
  prove facts.is_enough(to, facts.by_readings(to - 1), facts.by_readings(to))
  prove if facts.has_recovered(to, facts.by_readings(to))
      and Int(facts.by_readings(to)) <= Int(milder) {
    facts.has_recovered(to, milder)
  }

  if from < to {
    a_trigger_stands_until_a_recovery(facts, from, to - 1, milder)
  }
}

proof fn a_confirmation_stands_until_a_recovery(facts: Facts, from: Int, to: Int, milder: Stage) {
  require 0 <= from <= to
  require facts.confirmed_on(from) is some(signed) and Int(signed) > Int(milder)
  require every day in from + 1..to + 1 { facts.confirmed_on(day) is none }
  claim Int(facts.stage(to)) > Int(milder)
    or any day in from..to + 1 { facts.has_recovered(day, milder) }

  a_stage_is_enough(facts, to)
  if from < to {
    a_confirmation_stands_until_a_recovery(facts, from, to - 1, milder)
  }
}

// Whether the stage is no milder than its eve's, or than a confirmation and the readings call for.
spec fn Facts.has_held(self, day: Int) -> Bool {
  Int(@stage(day)) >= Int(@stage(day - 1))
    or (@confirmed_on(day) is some(signed)
      and Int(@stage(day)) >= max(Int(signed), Int(@by_readings(day - 1))))
}

proof fn easing_takes_a_whole_recovery(facts: Facts, day: Date) {
  spec today = facts.position(day)
  spec needed = facts.plan.on(day).recovery_days
  claim every gap in today + 1 - needed..today + 1 {
    facts.past.own.on(facts.date(gap)).is_complete() or facts.has_held(today)
  }

  claim every change in facts.plan.changes {
    not (1 <= today + 1 - facts.position(change.from_day) < needed) or facts.has_held(today)
  }

  claim every stage: Stage {
    if facts.has_recovered(today, stage) { Int(facts.stage(today)) <= Int(stage) }
  }

  prove facts.date(today) == day
  prove facts.has_held(today) or facts.has_recovered(today, facts.stage(today))
  prove every change in facts.plan.changes {
    facts.date(facts.position(change.from_day)) == change.from_day
      and facts.plan.has_change_on(change.from_day)
  }

  prove every stage: Stage {
    if facts.has_recovered(today, stage) {
      facts.plan.counts_toward(facts.past, day, stage) and facts.plan.allows(facts.past, day, stage)
    }
  }
}

proof fn a_run_is_counted(facts: Facts, evidence: [Evidence], today: Int, stage: Stage) {
  require evidence.size == max(today + 1, 0) and evidence.size <= Size.max_items()
  require every i, each in evidence { facts.shows(i, each) }

  spec setback = today - stages.days_recovered(evidence, stage)
  claim every i in setback + 1..today + 1 { facts.past.own.on(facts.date(i)).is_complete() }
  claim every change in facts.plan.changes {
    not (setback + 1 < facts.position(change.from_day) <= today)
  }

  claim every milder: Stage {
    if Int(milder) + 1 == Int(stage) {
      (setback < 0
          or not facts.plan.counts_toward(facts.past, facts.date(setback), milder)
          or (setback < today and facts.plan.has_change_on(facts.date(setback + 1))))
        and every i in setback + 1..today + 1 {
          facts.plan.counts_toward(facts.past, facts.date(i), milder)
            and (i == setback + 1 or not facts.plan.has_change_on(facts.date(i)))
        }
    }
  }

  prove every change in facts.plan.changes {
    facts.date(facts.position(change.from_day)) == change.from_day
      and facts.plan.has_change_on(change.from_day)
  }
}

proof fn fullness_speaks_for_itself(plan: Plan, past: ZoneHistory, day: Date, stage: Stage) {
  spec stock = past.own.on(day).stock
  claim every trigger in plan.on(day).triggers {
    if trigger.measure == :fullness
        and trigger.months.has(day.month)
        and stock.most() * 10_000 < trigger.below.units * stock.capacity() {
      stock is not :unknown
        and (Int(stage) >= Int(trigger.stage) or not plan.allows(past, day, stage))
    }
  }

  claim if past.own.storage(day) is some(stored) and stored.usable == stored.capacity {
    plan.value_on(past, day, :fullness) == 10_000
      and plan.could_be_ample_for(past, day, :storage_percentile)
  }
}

proof fn values_agree(a: Facts, b: Facts, last: Int, day: Date) {
  require a.agrees_with(b, last) and 0 <= a.position(day) <= last
  claim a.past.own.on(day) == b.past.own.on(day) and a.plan.on(day) == b.plan.on(day)
  claim a.past.ranked_on(day).on(day) == b.past.ranked_on(day).on(day)
  claim a.past.ranked_on(day).recent_inflow(day) == b.past.ranked_on(day).recent_inflow(day)
  claim every measure: Measure {
    a.plan.value_on(a.past, day, measure) == b.plan.value_on(b.past, day, measure)
  }

  time.epoch_day_round_trip(day)
  prove a.date(a.position(day)) == day
  ours = a.past.ranked_on(day)
  theirs = b.past.ranked_on(day)
  history.a_day_never_depends_on_later_ones(ours, theirs, day)
  prove every other in ranking.earlier_dates(ours, day) {
    ours.storage(other) == theirs.storage(other)
      and ours.recent_inflow(other) == theirs.recent_inflow(other)
  } by {
    history.a_day_never_depends_on_later_ones(ours, theirs, other)
  }

  prove ranking.earlier_storage(ours, day) == ranking.earlier_storage(theirs, day)
  prove ranking.earlier_inflows(ours, day) == ranking.earlier_inflows(theirs, day)
}

proof fn second_looks_agree(ours: History, theirs: History, day: Date) {
  require ours.agrees_with(theirs, day)
  claim ranking.second_storage_share(ours, day) == ranking.second_storage_share(theirs, day)
  claim ranking.second_inflow_share(ours, day) == ranking.second_inflow_share(theirs, day)

  history.a_day_never_depends_on_later_ones(ours, theirs, day)
  prove every other in ranking.earlier_dates(ours, day) {
    ours.latest_storage(other) == theirs.latest_storage(other)
      and ours.latest_inflow(other) == theirs.latest_inflow(other)
  } by {
    history.a_day_never_depends_on_later_ones(ours, theirs, other)
  }
}

proof fn judgments_agree(a: Facts, b: Facts, last: Int, day: Date) {
  require a.agrees_with(b, last) and 0 <= a.position(day) <= last
  claim every stage: Stage {
    a.plan.allows(a.past, day, stage) == b.plan.allows(b.past, day, stage)
      and a.plan.counts_toward(a.past, day, stage) == b.plan.counts_toward(b.past, day, stage)
  }

  values_agree(a, b, last, day)
  prove a.date(a.position(day)) == day
  second_looks_agree(a.past.ranked_on(day), b.past.ranked_on(day), day)
  prove every other: Date {
    if time.epoch_day(a.past.own.first) <= time.epoch_day(other) <= time.epoch_day(day) {
      every measure: Measure {
        a.plan.value_on(a.past, other, measure) == b.plan.value_on(b.past, other, measure)
      }
    }
  } by {
    values_agree(a, b, last, other)
  }

  prove every measure: Measure {
    a.plan.is_waiting(a.past, day, measure) == b.plan.is_waiting(b.past, day, measure)
  }
}

proof fn stages_agree(a: Facts, b: Facts, last: Int, day: Int) {
  require a.agrees_with(b, last) and day <= last
  claim a.stage(day) == b.stage(day) and a.by_readings(day) == b.by_readings(day)
  decreases max(day + 1, 0)

  if day >= 0 {
    stages_agree(a, b, last, day - 1)
    time.epoch_day_round_trip(a.past.own.first)
    prove every i in 0..day + 1 {
      every stage: Stage {
        a.plan.allows(a.past, a.date(i), stage) == b.plan.allows(b.past, b.date(i), stage)
          and a.plan.counts_toward(a.past, a.date(i), stage)
            == b.plan.counts_toward(b.past, b.date(i), stage)
      }
    } by {
      judgments_agree(a, b, last, a.date(i))
    }

    prove every stage: Stage { a.has_recovered(day, stage) == b.has_recovered(day, stage) }
  }
}
