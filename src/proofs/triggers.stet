// Steps in the proof that the code follows rules/triggers.stet. These state no rules of their own.
part of triggers

pub spec fn Starts.is_right_on(self, plan: Plan, past: ZoneHistory, day: Date) -> Bool {
  every measure: Measure {
    @is_waiting(day, measure) == plan.is_waiting(past, day, measure)
  }
}

spec fn is_under(measures: Measures, trigger: Trigger) -> Bool {
  if measures.is_waiting(trigger.measure) or measures.is_waived(trigger.measure) { return false }
  measures.value(trigger.measure) is some(value) and value < trigger.below
}

spec fn is_over(measures: Measures, trigger: Trigger, margin: Percent) -> Bool {
  if measures.is_waiting(trigger.measure) { return false }
  if measures.is_waived(trigger.measure) { return measures.is_surely_ample }
  measures.value(trigger.measure) is some(value)
    and value.units >= trigger.below.units + margin.units
    and (measures.has_every_level or trigger.measure != :fullness)
    and (measures.has_ranked_levels or trigger.measure != :storage_percentile)
}

// Whether its rank would clear this trigger, but the second look doesn't bear that out.
spec fn is_in_doubt(measures: Measures, trigger: Trigger, margin: Percent) -> Bool {
  is_over(measures, trigger, margin)
    and not measures.is_waived(trigger.measure)
    and not measures.passes_second_look(trigger.measure, trigger.below + margin)
}

spec fn is_clear(measures: Measures, trigger: Trigger, margin: Percent) -> Bool {
  is_over(measures, trigger, margin)
    and not is_in_doubt(measures, trigger, margin)
    and not measures.is_dry(trigger.measure)
}
