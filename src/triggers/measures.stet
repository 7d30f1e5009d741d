// What the records say of each measure on a day.
part of triggers

// A day's measures. With a level neither read nor estimated, those of storage are the most that
// they could be.
pub data Measures {
  fullness: Percent?,
  storage_percentile: Percent?,
  inflow_percentile: Percent?,
  storage_second_look: Percent?,
  inflow_second_look: Percent?,
  has_every_level: Bool,
  has_ranked_levels: Bool,
  is_ample: Bool,
  is_surely_ample: Bool,  // It's ample without taking any unread reservoir as full.
  has_no_inflow: Bool,    // The ranked reservoirs' recent inflow is 0.
  is_storage_waiting: Bool,
  is_inflow_waiting: Bool,
}

pub fn Measures.value(self, measure: Measure) -> Percent? {
  match measure {
    :fullness => @fullness
    :storage_percentile => @storage_percentile
    :inflow_percentile => @inflow_percentile
  }
}

pub fn Measures.is_waiting(self, measure: Measure) -> Bool {
  match measure {
    :fullness => false
    :storage_percentile => @is_storage_waiting
    :inflow_percentile => @is_inflow_waiting
  }
}

fn Measures.is_exact(self, measure: Measure) -> Bool {
  match measure {
    :fullness => @has_every_level
    :storage_percentile => @has_ranked_levels
    :inflow_percentile => true
  }
}

fn Measures.is_waived(self, measure: Measure) -> Bool {
  measure == :storage_percentile and @is_ample
}

// Whether a percentile reaches this bar at its second look. Fullness doesn't need one.
fn Measures.passes_second_look(self, measure: Measure, bar: Hundredths) -> Bool {
  percentile = match measure {
    :fullness => return true
    :storage_percentile => @storage_second_look
    :inflow_percentile => @inflow_second_look
  }

  percentile is some(value) and value >= bar
}

// Some rivers dry up every summer, so no inflow can rank well. It's still no recovery.
fn Measures.is_dry(self, measure: Measure) -> Bool {
  measure == :inflow_percentile and @has_no_inflow
}

fn is_ample(policy: Policy, stored: Storage?) -> Bool {
  stored is some(known) and known.fullness() >= policy.ample_fullness
}

// A rank is only acted on if it has enough years behind it.
fn percentile(policy: Policy, rank: Rank?) -> Percent? {
  found = try rank
  if found.years() >= policy.min_years { found.percentile } else { none }
}

fn Plan.value(self, past: ZoneHistory, day: Date, measure: Measure) -> Percent? {
  claim result?.units == @value_on(past, day, measure)

  ranked = past.ranked_on(day)
  match measure {
    :fullness => past.own.on(day).stock.upper_bound()?.fullness()
    :storage_percentile => {
      most = try ranked.on(day).stock.upper_bound()
      percentile(@on(day), ranking.of_volume(ranked, day, most.usable))
    }
    :inflow_percentile => percentile(@on(day), ranking.of_inflow(ranked, day))
  }
}

// A second look is slow across long gaps, so a measure only gets one if it has a trigger.
fn Plan.second_look(self, past: ZoneHistory, day: Date, measure: Measure) -> Percent? {
  if not @on(day).triggers.any(trigger => trigger.measure == measure) { return none }
  match measure {
    :fullness => none
    :storage_percentile => ranking.second_look_at_storage(past.ranked_on(day), day)
    :inflow_percentile => ranking.second_look_at_inflow(past.ranked_on(day), day)
  }
}

pub fn Plan.measures(self, past: ZoneHistory, starts: Starts, day: Date) -> Measures {
  proved require starts.is_right_on(self, past, day)
  claim every measure: Measure {
    result.value(measure)?.units == @value_on(past, day, measure)
      and result.is_waiting(measure) == @is_waiting(past, day, measure)
      and result.is_waived(measure) == @is_waived(past, day, measure)
  }

  claim result.has_every_level == past.own.on(day).stock.has_levels()
  claim result.has_ranked_levels == past.ranked_on(day).on(day).stock.has_levels()
  claim result.is_surely_ample == @is_surely_ample(past, day)
  claim result.storage_second_look == @second_look(past, day, :storage_percentile)
  claim result.inflow_second_look == @second_look(past, day, :inflow_percentile)
  claim result.has_no_inflow == (past.ranked_on(day).recent_inflow(day) == 0)
  claim every trigger in @on(day).triggers {
    (result.status(trigger, @on(day).recovery_margin) is :waiting | :unknown)
      == not @can_judge(past, day, trigger)
  }

  policy = @on(day)
  whole = past.own.on(day).stock
  ranked = past.ranked_on(day).on(day).stock
  Measures {
    fullness: @value(past, day, :fullness),
    storage_percentile: @value(past, day, :storage_percentile),
    inflow_percentile: @value(past, day, :inflow_percentile),
    storage_second_look: @second_look(past, day, :storage_percentile),
    inflow_second_look: @second_look(past, day, :inflow_percentile),
    has_every_level: whole.has_levels(),
    has_ranked_levels: ranked.has_levels(),
    is_ample: is_ample(policy, whole.upper_bound()) or is_ample(policy, ranked.upper_bound()),
    is_surely_ample: is_ample(policy, whole.exact()) or is_ample(policy, ranked.exact()),
    has_no_inflow: past.ranked_on(day).recent_inflow(day) == 0,
    is_storage_waiting: starts.is_waiting(day, :storage_percentile),
    is_inflow_waiting: starts.is_waiting(day, :inflow_percentile),
  }
}
