// The rules for judging a day, in terms of the records. None of this runs. The code's claims say
// that it agrees with these, so don't make either one call the other.
part of triggers

// ## What a trigger goes by

// What a trigger on this measure goes by, in hundredths of a percent, if it can be judged at all.
pub spec fn Plan.value_on(self, past: ZoneHistory, day: Date, measure: Measure) -> Int? {
  ranked = past.ranked_on(day)
  match measure {
    :fullness => {
      stock = past.own.on(day).stock
      if stock is :unknown { none } else { stock.most() * 10_000 / stock.capacity() }
    }
    :storage_percentile => {
      stock = ranked.on(day).stock
      earlier = ranking.earlier_storage(ranked, day)
      if stock is :unknown or earlier.size < @on(day).min_years { return none }
      ranking.storage_share(stock.most(), earlier)
    }
    :inflow_percentile => {
      earlier = ranking.earlier_inflows(ranked, day)
      if earlier.size < @on(day).min_years { return none }
      ranking.share_lower(try ranked.mean_inflow(day), earlier)
    }
  }
}

// Whether a reservoir that this measure goes by has neither a level nor an estimate.
spec fn lacks_a_level(past: ZoneHistory, day: Date, measure: Measure) -> Bool {
  match measure {
    :fullness => not past.own.on(day).stock.has_levels()
    :storage_percentile => not past.ranked_on(day).on(day).stock.has_levels()
    :inflow_percentile => false
  }
}

// ## Waiting

// A percentile waits until the first day on which it has a value, by that day's own policy and
// ranked reservoirs.
pub spec fn Plan.is_waiting(self, past: ZoneHistory, day: Date, measure: Measure) -> Bool {
  measure != :fullness and every other: Date {
    if time.epoch_day(past.own.first) <= time.epoch_day(other) <= time.epoch_day(day) {
      @value_on(past, other, measure) is none
    }
  }
}

pub spec fn Plan.is_all_waiting(self, past: ZoneHistory, day: Date) -> Bool {
  every trigger in @on(day).triggers {
    if trigger.months.has(day.month) { @is_waiting(past, day, trigger.measure) }
  }
}

// ## Ample water

spec fn could_be_ample(policy: Policy, stock: Stock) -> Bool {
  stock is not :unknown and stock.most() * 10_000 >= policy.ample_fullness.units * stock.capacity()
}

// Whether the water could be ample, as far as a trigger on this measure goes. Only the storage
// percentile's go by that. It takes the whole zone or its ranked reservoirs to be that full, with
// any that are unread taken as full.
pub spec fn Plan.could_be_ample_for(self, past: ZoneHistory, day: Date, measure: Measure) -> Bool {
  measure == :storage_percentile
    and (could_be_ample(@on(day), past.own.on(day).stock)
      or could_be_ample(@on(day), past.ranked_on(day).on(day).stock))
}

// Whether one of the two has ample water with all its own levels read or estimated.
pub spec fn Plan.is_surely_ample(self, past: ZoneHistory, day: Date) -> Bool {
  whole = past.own.on(day).stock
  ranked = past.ranked_on(day).on(day).stock
  (whole.has_levels() and could_be_ample(@on(day), whole))
    or (ranked.has_levels() and could_be_ample(@on(day), ranked))
}

// ## The second look

// Whether this trigger's second look falls short of its threshold and the margin.
pub spec fn Plan.fails_second_look(self, past: ZoneHistory, day: Date, trigger: Trigger) -> Bool {
  share = match trigger.measure {
    :fullness => return false
    :storage_percentile => ranking.second_storage_share(past.ranked_on(day), day)
    :inflow_percentile => ranking.second_inflow_share(past.ranked_on(day), day)
  }

  not (share is some(value) and value >= trigger.below.units + @on(day).recovery_margin.units)
}

// ## One trigger

// Whether the records say how this day stands against this trigger.
pub spec fn Plan.can_judge(self, past: ZoneHistory, day: Date, trigger: Trigger) -> Bool {
  if @is_waiting(past, day, trigger.measure) { return false }
  if @could_be_ample_for(past, day, trigger.measure) { return @is_surely_ample(past, day) }
  value = @value_on(past, day, trigger.measure) else return false
  is_past_margin = value >= trigger.below.units + @on(day).recovery_margin.units
  value < trigger.below.units
    or (not lacks_a_level(past, day, trigger.measure)
      and not (is_past_margin and @fails_second_look(past, day, trigger)))
}

// Whether ample water sets this trigger aside, or else its measure is over it by the margin, at a
// second look too. An inflow trigger also takes some inflow.
spec fn Plan.clears(self, past: ZoneHistory, day: Date, trigger: Trigger) -> Bool {
  if @could_be_ample_for(past, day, trigger.measure) { return @is_surely_ample(past, day) }
  @value_on(past, day, trigger.measure) is some(value)
    and value >= trigger.below.units + @on(day).recovery_margin.units
    and (trigger.measure != :storage_percentile or past.ranked_on(day).on(day).stock.has_levels())
    and not @fails_second_look(past, day, trigger)
    and (trigger.measure != :inflow_percentile or past.ranked_on(day).mean_inflow(day) != 0)
}

// ## A whole day

// Whether no trigger of a stricter stage than this one is crossed on this day.
pub spec fn Plan.allows(self, past: ZoneHistory, day: Date, stage: Stage) -> Bool {
  every trigger in @on(day).triggers {
    if Int(trigger.stage) > Int(stage) and trigger.months.has(day.month) {
      @could_be_ample_for(past, day, trigger.measure)
        or not (@value_on(past, day, trigger.measure) is some(value)
          and value < trigger.below.units)
    }
  }
}

// Whether this day has every reading, and clears every stricter stage's triggers.
// Those that are waiting are left out, so long as the day has some other trigger to go by.
pub spec fn Plan.counts_toward(self, past: ZoneHistory, day: Date, stage: Stage) -> Bool {
  past.own.on(day).stock is :measured(_)
    and past.own.on(day).inflow is :measured(_)
    and not @is_all_waiting(past, day)
    and every trigger in @on(day).triggers {
      if Int(trigger.stage) > Int(stage) and trigger.months.has(day.month) {
        @is_waiting(past, day, trigger.measure) or @clears(past, day, trigger)
      }
    }
}

// ## Days that are no recovery

// Whether this trigger stands between the zone and a milder stage on this day.
pub spec fn Plan.bars(self, past: ZoneHistory, day: Date, trigger: Trigger, milder: Stage) -> Bool {
  @on(day).triggers.has(trigger)
    and trigger.months.has(day.month)
    and Int(milder) < Int(trigger.stage)
    and not @is_waiting(past, day, trigger.measure)
}

// However dry the earlier years were, having no water or no inflow doesn't get past a trigger on
// it.
pub proof fn running_dry_is_no_recovery(
  plan: Plan,
  past: ZoneHistory,
  day: Date,
  trigger: Trigger,
  milder: Stage,
) {
  require plan.bars(past, day, trigger, milder)

  spec ranked = past.ranked_on(day)
  claim if trigger.measure == :storage_percentile
      and ranked.storage(day)?.usable == 0
      and trigger.below > 0
      and not plan.could_be_ample_for(past, day, trigger.measure) {
    not plan.counts_toward(past, day, milder)
      and (plan.value_on(past, day, trigger.measure) is none or not plan.allows(past, day, milder))
  }

  claim if trigger.measure == :inflow_percentile and ranked.mean_inflow(day) == 0 {
    not plan.counts_toward(past, day, milder)
  }
}

// Only ample water gets past a trigger without a second look.
pub proof fn a_failed_second_look_is_no_recovery(
  plan: Plan,
  past: ZoneHistory,
  day: Date,
  trigger: Trigger,
  milder: Stage,
) {
  require plan.bars(past, day, trigger, milder) and plan.fails_second_look(past, day, trigger)
  claim not plan.counts_toward(past, day, milder)
    or (trigger.measure == :storage_percentile and plan.is_surely_ample(past, day))
}
