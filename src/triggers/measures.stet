// What the records say of each measure on a day.
part of triggers

// Whether the water is ample. It `could_be` if that takes an unread reservoir to be full.
type Ample = no | could_be | surely

// All that a trigger needs to know of its measure.
type Finding {
  value: Percent?,
  second_look: Percent?,
  is_upper_bound: Bool = false,  // `value` takes a reservoir with no level or estimate to be full.
  is_waiting: Bool = false,
  ample: Ample = :no,
  is_dry: Bool = false,  // Nothing has flowed in. That can rank well, but it's no recovery.
}

pub type Measures { fullness: Finding, storage_percentile: Finding, inflow_percentile: Finding }

fn Measures.finding(self, measure: Measure) -> read Finding {
  match measure {
    :fullness => @fullness
    :storage_percentile => @storage_percentile
    :inflow_percentile => @inflow_percentile
  }
}

fn is_ample(policy: Policy, stored: Storage?) -> Bool {
  stored is some(known) and known.fullness() >= policy.ample_fullness
}

// It's enough that either the whole zone or its ranked reservoirs are that full.
fn ample_water(policy: Policy, whole: Stock, ranked: Stock) -> Ample {
  claim (result != :no) == (could_be_ample(policy, whole) or could_be_ample(policy, ranked))
  claim (result == :surely)
    == ((whole.has_levels() and could_be_ample(policy, whole))
      or (ranked.has_levels() and could_be_ample(policy, ranked)))

  if is_ample(policy, whole.read_or_estimated()) or is_ample(policy, ranked.read_or_estimated()) {
    return :surely
  }

  if is_ample(policy, whole.upper_bound()) or is_ample(policy, ranked.upper_bound()) {
    return :could_be
  }

  :no
}

// A rank is only acted on if it has enough years behind it.
fn percentile(policy: Policy, rank: Rank?) -> Percent? {
  found = try rank
  if found.years() >= policy.min_years { found.percentile } else { none }
}

fn Plan.value(self, past: ZoneHistory, day: Date, measure: Measure) -> Percent? {
  claim result?.units == @value_on(past, day, measure)

  ranked = past.ranked_on(day)
  match measure {
    :fullness => past.own.on(day).stock.upper_bound()?.fullness()
    :storage_percentile => {
      most = try ranked.on(day).stock.upper_bound()
      percentile(@on(day), ranking.of_volume(ranked, day, most.usable))
    }
    :inflow_percentile => percentile(@on(day), ranking.of_inflow(ranked, day))
  }
}

// A second look is slow across long gaps, so a measure only gets one if it has a trigger.
fn Plan.second_look(self, past: ZoneHistory, day: Date, measure: Measure) -> Percent? {
  if not @on(day).triggers.any(trigger => trigger.measure == measure) { return none }
  match measure {
    :fullness => none
    :storage_percentile => ranking.second_look_at_storage(past.ranked_on(day), day)
    :inflow_percentile => ranking.second_look_at_inflow(past.ranked_on(day), day)
  }
}

pub fn Plan.measures(self, past: ZoneHistory, waits: Waits, day: Date) -> Measures {
  proved require waits.is_right_on(self, past, day)
  claim every measure: Measure { result.finding(measure).is_right(self, past, day, measure) }
  claim result.fullness.second_look == result.fullness.value
  claim result.storage_percentile.second_look == @second_look(past, day, :storage_percentile)
  claim result.inflow_percentile.second_look == @second_look(past, day, :inflow_percentile)
  claim every trigger in @on(day).triggers {
    (result.status(trigger, @on(day).recovery_margin) is :waiting | :unknown)
      == not @can_judge(past, day, trigger)
  }

  whole = past.own.on(day).stock
  ranked = past.ranked_on(day).on(day).stock
  fullness = @value(past, day, :fullness)
  Measures {
    fullness: Finding {
      value: fullness,
      second_look: fullness,  // No gap in another day's record can move it.
      is_upper_bound: not whole.has_levels(),
    },
    storage_percentile: Finding {
      value: @value(past, day, :storage_percentile),
      second_look: @second_look(past, day, :storage_percentile),
      is_upper_bound: not ranked.has_levels(),
      is_waiting: waits.is_waiting(day, :storage_percentile),
      ample: ample_water(@on(day), whole, ranked),
    },
    inflow_percentile: Finding {
      value: @value(past, day, :inflow_percentile),
      second_look: @second_look(past, day, :inflow_percentile),
      is_waiting: waits.is_waiting(day, :inflow_percentile),
      is_dry: past.ranked_on(day).mean_inflow(day) == 0,
    },
  }
}
