// The rules for a stage, in terms of the records. None of this runs. The claims on `recommend` say
// that it agrees with these, so don't make either one call the other.
part of recommendation

// ## The records
// A day that's an Int is a position in the history, which has every day of the calendar.

pub spec data Facts { plan: Plan, past: ZoneHistory, confirmed: List<ConfirmedStage> }

spec fn Facts.position(self, day: Date) -> Int {
  time.epoch_day(day) - time.epoch_day(@past.own.first)
}

spec fn Facts.date(self, position: Int) -> Date {
  time.date_of_epoch_day(time.epoch_day(@past.own.first) + position)
}

// ## Each day's stage

// Whether the number of days in a row that this day's policy asks for, up to this one, all count
// toward this stage, and none comes before a change.
spec fn Facts.has_recovered(self, day: Int, stage: Stage) -> Bool {
  start = day + 1 - @plan.on(@date(day)).recovery_days
  start >= 0 and every i in start..day + 1 {
    @plan.counts_toward(@past, @date(i), stage)
      and (i == start or not @plan.has_change_on(@date(i)))
  }
}

// Confirmations are in the order that they were made, and a day goes by its last.
spec fn Facts.confirmed_on(self, day: Int) -> Stage? {
  @confirmed.last_where(each => @position(each.day) == day)?.stage
}

// The duty manager's latest word, as of this day.
spec fn Facts.last_confirmed(self, day: Int) -> Stage {
  decreases max(day + 1, 0)

  if day < 0 { :normal } else { @confirmed_on(day) else @last_confirmed(day - 1) }
}

// Whether this stage is strict enough for a day that begins at the stage `before`.
spec fn Facts.is_enough(self, day: Int, before: Stage, stage: Stage) -> Bool {
  @plan.allows(@past, @date(day), stage)
    and (Int(stage) >= Int(before) or @has_recovered(day, stage))
}

// Each day's stage is the mildest that's strict enough.
spec fn Facts.mildest(self, day: Int, before: Stage) -> Stage {
  if @is_enough(day, before, :normal) { return :normal }
  if @is_enough(day, before, :watch) { return :watch }
  if @is_enough(day, before, :warning) { return :warning }
  if @is_enough(day, before, :severe) { return :severe }
  :emergency
}

// What the stage would be if nothing had ever been confirmed.
spec fn Facts.by_readings(self, day: Int) -> Stage {
  decreases max(day + 1, 0)

  if day < 0 { :normal } else { @mildest(day, @by_readings(day - 1)) }
}

// A day with a confirmation begins afresh, from that and the readings.
spec fn Facts.stage(self, day: Int) -> Stage {
  decreases max(day + 1, 0)

  if day < 0 { return :normal }
  signed = @confirmed_on(day) else return @mildest(day, @stage(day - 1))
  shown = @by_readings(day - 1)
  @mildest(day, if Int(signed) > Int(shown) { signed } else { shown })
}

// ## Tightening

// Whether this stage is at least that of every fullness trigger that the zone is under.
spec fn Facts.heeds_fullness(self, day: Date, stage: Stage) -> Bool {
  stock = @past.own.on(day).stock
  every trigger in @plan.on(day).triggers {
    is_under = stock.most() * 10_000 < trigger.below.units * stock.capacity()
    if trigger.measure == :fullness and trigger.months.has(day.month) and is_under {
      Int(stage) >= Int(trigger.stage)
    }
  }
}

// It takes a crossed trigger to go above the latest confirmation, whatever was confirmed before.
spec fn Facts.has_a_reason(self, today: Int, stage: Stage) -> Bool {
  every milder: Stage {
    if Int(@last_confirmed(today)) <= Int(milder) < Int(stage) {
      any earlier in 0..today + 1 { not @plan.allows(@past, @date(earlier), milder) }
    }
  }
}

// ## Easing

spec fn Facts.has_recovered_between(self, from: Int, to: Int, stage: Stage) -> Bool {
  any day in from..to + 1 { @has_recovered(day, stage) }
}

// A stage that was triggered, however long ago, stands until there's been a recovery. Nothing
// that's confirmed gets around that.
spec fn Facts.keeps_triggered_stages(self, today: Int, stage: Stage) -> Bool {
  every earlier in 0..today + 1 {
    if not @plan.allows(@past, @date(earlier), stage) {
      @has_recovered_between(earlier, today, stage)
    }
  }
}

// So does one that was confirmed, until a later confirmation takes its place.
spec fn Facts.keeps_confirmed_stage(self, today: Int, stage: Stage) -> Bool {
  every earlier in 0..today + 1 {
    if @confirmed_on(earlier) is some(signed)
        and Int(signed) > Int(stage)
        and every later in earlier + 1..today + 1 { @confirmed_on(later) is none } {
      @has_recovered_between(earlier, today, stage)
    }
  }
}

// Whether a reading is missing on one of the days that a recovery would need, to end on this one.
spec fn Facts.has_recent_gap(self, day: Date) -> Bool {
  today = @position(day)
  any gap in today + 1 - @plan.on(day).recovery_days..today + 1 {
    not @past.own.on(@date(gap)).is_complete()
  }
}

// Whether a change has applied for fewer days than a recovery takes.
spec fn Facts.has_recent_change(self, day: Date) -> Bool {
  any change in @plan.changes {
    1 <= @position(day) + 1 - @position(change.from_day) < @plan.on(day).recovery_days
  }
}

// Whether this stage is no milder than its eve's. The exception is an easing that was confirmed for
// this day, before a reading went missing or a change was saved, as far as the readings allow it.
spec fn Facts.has_held(self, day: Int, stage: Stage) -> Bool {
  Int(stage) >= Int(@stage(day - 1))
    or (@confirmed_on(day) is some(signed)
      and Int(stage) >= max(Int(signed), Int(@by_readings(day - 1))))
}

// A stage never outlasts a recovery.
spec fn Facts.heeds_recovery(self, today: Int, stage: Stage) -> Bool {
  every milder: Stage {
    if @has_recovered(today, milder) { Int(stage) <= Int(milder) }
  }
}

// ## What's shown with the stage

// Whether the stage has been the same ever since `since`, and no longer. Normal goes back no
// further than the zone's first day on record.
spec fn Facts.has_stood_since(self, since: Date, today: Int, stage: Stage) -> Bool {
  start = @position(since)
  0 <= start <= today
    and (stage != :normal or @past.first_on_record <= since)
    and (start == 0
      or @stage(start - 1) != stage
      or (stage == :normal and since == @past.first_on_record))
    and every i in start..today + 1 { @stage(i) == stage }
}

// Whether the last `counted` days all have every reading, and none comes before a change.
spec fn Facts.is_unbroken(self, today: Int, counted: Int) -> Bool {
  has_every_reading = every i in today + 1 - counted..today + 1 {
    @past.own.on(@date(i)).is_complete()
  }

  has_every_reading and every change in @plan.changes {
    days_since = today + 1 - @position(change.from_day)
    days_since < 1 or counted <= days_since
  }
}

// Whether they're the whole run that counts toward the next stage down, since the latest change.
spec fn Facts.is_whole_run(self, today: Int, counted: Int, stage: Stage) -> Bool {
  setback = today - counted
  every milder: Stage {
    if Int(milder) + 1 == Int(stage) {
      (setback < 0
          or not @plan.counts_toward(@past, @date(setback), milder)
          or (setback < today and @plan.has_change_on(@date(setback + 1))))
        and every i in setback + 1..today + 1 {
          @plan.counts_toward(@past, @date(i), milder)
            and (i == setback + 1 or not @plan.has_change_on(@date(i)))
        }
    }
  }
}

// ## The triggers' statuses

// A trigger shows as waiting just while its measure is, and it takes a value to cross one.
spec fn shows_waits(plan: Plan, past: ZoneHistory, day: Date, listed: [TriggerView]) -> Bool {
  every shown in listed {
    (shown.status == :waiting) == plan.is_waiting(past, day, shown.measure)
      and (shown.status != :crossed or plan.value_on(past, day, shown.measure) is not none)
  }
}

// With ample water no storage percentile is crossed, but it takes the levels to be clear.
spec fn shows_ample_water(plan: Plan, past: ZoneHistory, day: Date, listed: [TriggerView]) -> Bool {
  every shown in listed {
    if plan.could_be_ample_for(past, day, shown.measure) and shown.status != :waiting {
      shown.status == if plan.is_surely_ample(past, day) { :clear } else { :unknown }
    }
  }
}

// Whatever the policy, a brim-full zone is never told that it's short of stored water.
spec fn spares_a_full_zone(past: ZoneHistory, day: Date, listed: [TriggerView]) -> Bool {
  is_full = past.own.storage(day) is some(stored) and stored.usable == stored.capacity
  not is_full or every shown in listed {
    shown.status != :crossed or shown.measure == :inflow_percentile
  }
}

spec fn can_judge_nothing(plan: Plan, past: ZoneHistory, day: Date) -> Bool {
  every trigger in plan.on(day).triggers {
    not trigger.months.has(day.month) or not plan.can_judge(past, day, trigger)
  }
}

// ## How two reports compare

// Whether these have the same records, and the same policies and changes, up to this day.
spec fn Facts.agrees_with(self, other: Facts, last: Int) -> Bool {
  @past.own.first == other.past.own.first and every day in 0..last + 1 {
    @past.own.days.get(day) == other.past.own.days.get(day)
      and @confirmed_on(day) == other.confirmed_on(day)
      and @past.ranked_on(@date(day)).agrees_with(other.past.ranked_on(@date(day)), @date(day))
      and @plan.on(@date(day)) == other.plan.on(@date(day))
      and @plan.has_change_on(@date(day)) == other.plan.has_change_on(@date(day))
  }
}

// Each report loads a history that ends on its own day. Later readings and confirmations make no
// difference, so the stage that today's report starts from is the one that yesterday's gives.
pub proof fn a_stage_never_depends_on_later_days(then: Facts, now: Facts, day: Date) {
  require then.agrees_with(now, then.position(day))
  claim then.stage(then.position(day)) == now.stage(then.position(day))

  stages_agree(then, now, then.position(day), then.position(day))
}

// Once a report has shown a measure as crossing a trigger, no later day's shows it as waiting,
// whatever gaps there are in the earlier years.
pub proof fn a_crossed_measure_never_waits_again(then: Facts, now: Facts, day: Date, later: Date) {
  require then.agrees_with(now, then.position(day)) and then.position(day) <= then.position(later)
  require max(then.confirmed.size, now.confirmed.size) <= Size.max_items()  // as in any real list
  claim if recommend(then.plan, then.past, then.confirmed, day) is some(first)
      and recommend(now.plan, now.past, now.confirmed, later) is some(second) {
    every was in first.triggers {
      every shown in second.triggers {
        if was.status == :crossed and shown.measure == was.measure { shown.status != :waiting }
      }
    }
  }

  if then.position(day) >= 0 { values_agree(then, now, then.position(day), day) }
}

// Confirming what's recommended changes nothing on that day, so it's no way to skip a recovery.
pub proof fn confirming_never_moves_the_stage(then: Facts, now: Facts, signed: ConfirmedStage) {
  spec today = then.position(signed.day)

  require today >= 0 and signed.stage == then.stage(today)
  require identical(now, Facts { ..then, confirmed: then.confirmed + [signed] })

  claim now.stage(today) == signed.stage

  prove now.confirmed_on(today) == signed.stage
  stages_agree(then, now, today - 1, today - 1)
  a_stage_is_at_least_the_readings(then, today)
  prove every before: Stage { now.mildest(today, before) == then.mildest(today, before) }
}
