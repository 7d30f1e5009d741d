// Steps in the proof that the code follows rules/recommendation.stet. These state no rules of their
// own.
part of recommendation

// ## The replay

// Whether this is just what the records say of this day.
spec fn Facts.shows(self, day: Int, evidence: Evidence) -> Bool {
  evidence.confirmed == @confirmed_on(day)
    and evidence.needed == @plan.on(@date(day)).recovery_days
    and evidence.has_change == @plan.has_change_on(@date(day))
    and every stage: Stage {
      (Int(evidence.triggered) <= Int(stage)) == @plan.allows(@past, @date(day), stage)
        and (evidence.can_count and Int(evidence.held) <= Int(stage))
          == @plan.counts_toward(@past, @date(day), stage)
    }
}

proof fn one_day_follows_the_rules(
  facts: Facts,
  evidence: [Evidence],
  day: Int,
  before: Stage,
  after: Stage,
) {
  require 0 <= day < evidence.size
  require every i, each in evidence { facts.shows(i, each) }
  require stages.obeys_rules(evidence, day, before, after)
  claim after == facts.mildest(day, before)

  prove every stage: Stage {
    stages.has_recovered(evidence, day, stage) == facts.has_recovered(day, stage)
  }
}

proof fn a_replay_follows_the_rules(
  facts: Facts,
  evidence: [Evidence],
  replayed: [Standing],
  count: Int,
) {
  require 0 <= count <= evidence.size and replayed.size == evidence.size
  require every i, each in evidence { facts.shows(i, each) }
  require every day, standing in replayed {
    eve = stages.eve_of(replayed, day)
    start = eve.start_of_next(evidence[day].confirmed)
    stages.obeys_rules(evidence, day, start, standing.stage)
      and stages.obeys_rules(evidence, day, eve.by_readings, standing.by_readings)
  }

  claim every day in 0..count {
    replayed[day].stage == facts.stage(day) and replayed[day].by_readings == facts.by_readings(day)
  }

  if count > 0 {
    last = count - 1
    a_replay_follows_the_rules(facts, evidence, replayed, last)
    eve = stages.eve_of(replayed, last)
    start = eve.start_of_next(evidence[last].confirmed)
    one_day_follows_the_rules(facts, evidence, last, start, replayed[last].stage)
    one_day_follows_the_rules(facts, evidence, last, eve.by_readings, replayed[last].by_readings)
  }
}

// ## Tightening and easing

proof fn a_stage_is_enough(facts: Facts, day: Int) {
  require day >= 0
  claim facts.is_enough(day, facts.confirmed_on(day) else facts.stage(day - 1), facts.stage(day))
}

proof fn a_stage_is_at_least_the_readings(facts: Facts, day: Int) {
  claim Int(facts.stage(day)) >= Int(facts.by_readings(day))
  decreases max(day + 1, 0)

  if day >= 0 { a_stage_is_at_least_the_readings(facts, day - 1) }
}

proof fn a_stage_has_a_reason(facts: Facts, day: Int) {
  claim Int(facts.stage(day)) <= max(Int(facts.by_readings(day)), Int(facts.last_confirmed(day)))
  claim every milder: Stage {
    if Int(milder) < Int(facts.by_readings(day)) {
      any earlier in 0..day + 1 {
        not facts.plan.allows(facts.past, facts.date(earlier), milder)
      }
    }
  }

  decreases max(day + 1, 0)

  if day >= 0 { a_stage_has_a_reason(facts, day - 1) }
}

proof fn a_trigger_stands_until_a_recovery(facts: Facts, from: Int, to: Int, milder: Stage) {
  require 0 <= from <= to
  require not facts.plan.allows(facts.past, facts.date(from), milder)
  claim Int(facts.by_readings(to)) > Int(milder)
    or any day in from..to + 1 { facts.has_recovered(day, milder) }

  // Naming the last day's recovery keeps the search short.
  prove facts.is_enough(to, facts.by_readings(to - 1), facts.by_readings(to))
  prove if facts.has_recovered(to, facts.by_readings(to))
      and Int(facts.by_readings(to)) <= Int(milder) {
    facts.has_recovered(to, milder)
  }

  if from < to {
    a_trigger_stands_until_a_recovery(facts, from, to - 1, milder)
  }
}

proof fn a_confirmation_stands_until_a_recovery(facts: Facts, from: Int, to: Int, milder: Stage) {
  require 0 <= from <= to
  require facts.confirmed_on(from) is some(signed) and Int(signed) > Int(milder)
  require every day in from + 1..to + 1 { facts.confirmed_on(day) is none }
  claim Int(facts.stage(to)) > Int(milder)
    or any day in from..to + 1 { facts.has_recovered(day, milder) }

  a_stage_is_enough(facts, to)
  if from < to {
    a_confirmation_stands_until_a_recovery(facts, from, to - 1, milder)
  }
}

proof fn easing_takes_a_whole_recovery(facts: Facts, day: Date) {
  spec today = facts.position(day)
  claim if facts.has_recent_gap(day) or facts.has_recent_change(day) {
    facts.has_held(today, facts.stage(today))
  }

  claim facts.heeds_recovery(today, facts.stage(today))

  prove facts.date(today) == day
  prove facts.has_held(today, facts.stage(today)) or facts.has_recovered(today, facts.stage(today))
  prove every change in facts.plan.changes {
    facts.date(facts.position(change.from_day)) == change.from_day
      and facts.plan.has_change_on(change.from_day)
  }

  prove every stage: Stage {
    if facts.has_recovered(today, stage) {
      facts.plan.counts_toward(facts.past, day, stage) and facts.plan.allows(facts.past, day, stage)
    }
  }
}

proof fn a_stage_keeps_the_rules(facts: Facts, day: Date) {
  spec today = facts.position(day)
  spec stage = facts.stage(today)
  claim facts.heeds_fullness(day, stage)
  claim facts.has_a_reason(today, stage)
  claim facts.keeps_triggered_stages(today, stage)
  claim facts.keeps_confirmed_stage(today, stage)

  prove facts.date(today) == day
  prove if today >= 0 { facts.plan.allows(facts.past, day, stage) }
  a_stage_has_a_reason(facts, today)

  prove every earlier in 0..today + 1 {
    if not facts.plan.allows(facts.past, facts.date(earlier), stage) {
      facts.has_recovered_between(earlier, today, stage)
    }
  } by {
    a_trigger_stands_until_a_recovery(facts, earlier, today, stage)
    a_stage_is_at_least_the_readings(facts, today)
  }

  prove every earlier in 0..today + 1 {
    if facts.confirmed_on(earlier) is some(signed)
        and Int(signed) > Int(stage)
        and every later in earlier + 1..today + 1 { facts.confirmed_on(later) is none } {
      facts.has_recovered_between(earlier, today, stage)
    }
  } by {
    a_confirmation_stands_until_a_recovery(facts, earlier, today, stage)
  }
}

// ## What's shown with the stage

proof fn a_run_is_counted(facts: Facts, evidence: [Evidence], today: Int, stage: Stage) {
  require evidence.size == max(today + 1, 0) and evidence.size <= Size.max_items()
  require every i, each in evidence { facts.shows(i, each) }

  spec counted = stages.days_recovered(evidence, stage)
  claim facts.is_unbroken(today, counted) and facts.is_whole_run(today, counted, stage)

  prove every change in facts.plan.changes {
    facts.date(facts.position(change.from_day)) == change.from_day
      and facts.plan.has_change_on(change.from_day)
  }
}

proof fn a_full_zone_is_ample(plan: Plan, past: ZoneHistory, day: Date) {
  claim if past.own.storage(day) is some(stored) and stored.usable == stored.capacity {
    plan.value_on(past, day, :fullness) == 10_000
      and plan.could_be_ample_for(past, day, :storage_percentile)
  }
}

// ## Later days

proof fn values_agree(a: Facts, b: Facts, last: Int, day: Date) {
  require a.agrees_with(b, last) and 0 <= a.position(day) <= last
  claim a.past.own.on(day) == b.past.own.on(day) and a.plan.on(day) == b.plan.on(day)
  claim a.past.ranked_on(day).on(day) == b.past.ranked_on(day).on(day)
  claim a.past.ranked_on(day).mean_inflow(day) == b.past.ranked_on(day).mean_inflow(day)
  claim every measure: Measure {
    a.plan.value_on(a.past, day, measure) == b.plan.value_on(b.past, day, measure)
  }

  time.epoch_day_round_trip(day)
  prove a.date(a.position(day)) == day
  ours = a.past.ranked_on(day)
  theirs = b.past.ranked_on(day)
  history.a_day_never_depends_on_later_ones(ours, theirs, day)
  prove every other in ranking.earlier_dates(ours, day) {
    ours.storage(other) == theirs.storage(other)
      and ours.mean_inflow(other) == theirs.mean_inflow(other)
  } by {
    history.a_day_never_depends_on_later_ones(ours, theirs, other)
  }

  prove ranking.earlier_storage(ours, day) == ranking.earlier_storage(theirs, day)
  prove ranking.earlier_inflows(ours, day) == ranking.earlier_inflows(theirs, day)
}

proof fn second_looks_agree(ours: History, theirs: History, day: Date) {
  require ours.agrees_with(theirs, day)
  claim ranking.second_storage_share(ours, day) == ranking.second_storage_share(theirs, day)
  claim ranking.second_inflow_share(ours, day) == ranking.second_inflow_share(theirs, day)

  history.a_day_never_depends_on_later_ones(ours, theirs, day)
  prove every other in ranking.earlier_dates(ours, day) {
    ours.latest_usable(other) == theirs.latest_usable(other)
      and ours.latest_mean_inflow(other) == theirs.latest_mean_inflow(other)
  } by {
    history.a_day_never_depends_on_later_ones(ours, theirs, other)
  }
}

proof fn judgments_agree(a: Facts, b: Facts, last: Int, day: Date) {
  require a.agrees_with(b, last) and 0 <= a.position(day) <= last
  claim every stage: Stage {
    a.plan.allows(a.past, day, stage) == b.plan.allows(b.past, day, stage)
      and a.plan.counts_toward(a.past, day, stage) == b.plan.counts_toward(b.past, day, stage)
  }

  values_agree(a, b, last, day)
  prove a.date(a.position(day)) == day
  second_looks_agree(a.past.ranked_on(day), b.past.ranked_on(day), day)
  prove every other: Date {
    if time.epoch_day(a.past.own.first) <= time.epoch_day(other) <= time.epoch_day(day) {
      every measure: Measure {
        a.plan.value_on(a.past, other, measure) == b.plan.value_on(b.past, other, measure)
      }
    }
  } by {
    values_agree(a, b, last, other)
  }

  prove every measure: Measure {
    a.plan.is_waiting(a.past, day, measure) == b.plan.is_waiting(b.past, day, measure)
  }
}

proof fn stages_agree(a: Facts, b: Facts, last: Int, day: Int) {
  require a.agrees_with(b, last) and day <= last
  claim a.stage(day) == b.stage(day) and a.by_readings(day) == b.by_readings(day)
  decreases max(day + 1, 0)

  if day >= 0 {
    stages_agree(a, b, last, day - 1)
    time.epoch_day_round_trip(a.past.own.first)
    prove every i in 0..day + 1 {
      every stage: Stage {
        a.plan.allows(a.past, a.date(i), stage) == b.plan.allows(b.past, b.date(i), stage)
          and a.plan.counts_toward(a.past, a.date(i), stage)
            == b.plan.counts_toward(b.past, b.date(i), stage)
      }
    } by {
      judgments_agree(a, b, last, a.date(i))
    }

    prove every stage: Stage { a.has_recovered(day, stage) == b.has_recovered(day, stage) }
  }
}
