// Steps in the proof that the code follows rules/triggers.stet. These state no rules of their own.
part of triggers

pub spec fn Waits.is_right_on(self, plan: Plan, past: ZoneHistory, day: Date) -> Bool {
  every measure: Measure {
    @is_waiting(day, measure) == plan.is_waiting(past, day, measure)
  }
}

spec fn Finding.is_right(self, plan: Plan, past: ZoneHistory, day: Date, measure: Measure) -> Bool {
  @value?.units == plan.value_on(past, day, measure)
    and @is_upper_bound == lacks_a_level(past, day, measure)
    and @is_waiting == plan.is_waiting(past, day, measure)
    and (@ample != :no) == plan.could_be_ample_for(past, day, measure)
    and (@ample == :surely) == (measure == :storage_percentile and plan.is_surely_ample(past, day))
    and @is_dry == (measure == :inflow_percentile and past.ranked_on(day).mean_inflow(day) == 0)
}

// ## The rules again, in terms of a finding
// With these, `status` and `weigh` are proved without looking at the records.

spec fn Finding.is_under(self, below: Percent) -> Bool {
  not @is_waiting and @ample == :no and @value is some(value) and value < below
}

spec fn Finding.is_over(self, below: Percent, margin: Percent) -> Bool {
  if @is_waiting { return false }
  if @ample != :no { return @ample == :surely }
  @value is some(value) and value.units >= below.units + margin.units and not @is_upper_bound
}

// Whether the rank would clear this threshold, but the second look doesn't bear that out.
spec fn Finding.is_in_doubt(self, below: Percent, margin: Percent) -> Bool {
  @is_over(below, margin)
    and @ample == :no
    and not (@second_look is some(value) and value.units >= below.units + margin.units)
}

spec fn Finding.is_clear(self, below: Percent, margin: Percent) -> Bool {
  @is_over(below, margin) and not @is_in_doubt(below, margin) and (@ample == :surely or not @is_dry)
}

spec fn Measures.tightens(self, trigger: Trigger) -> Bool {
  @finding(trigger.measure).is_under(trigger.below)
}

spec fn Measures.holds(self, trigger: Trigger, margin: Percent) -> Bool {
  found = @finding(trigger.measure)
  not found.is_waiting and not found.is_clear(trigger.below, margin)
}
