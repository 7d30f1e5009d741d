// A zone's trigger thresholds, and how a day stands against them.
import json { Json }
import time { Date }
import ./history { Stock }
import ./ranking { Rank }
import ./schedule { Changes }
import ./stages { Evidence, RecoveryDays, Stage }
import ./storage { Storage }
import ./values { Hundredths, Months, Percent }
import ./zone_history { ZoneHistory }

pub type Measure = fullness | storage_percentile | inflow_percentile
pub Measure is Json

const all_year: Months = [1, 2, 3, 4, 5, 6, 7, 8, 9, 10, 11, 12]

// Calls for `stage` on a day in one of `months` when `measure` is under `below`.
pub data Trigger is Json {
  stage: Stage,
  measure: Measure,
  below: Percent,
  months: Months = all_year,
}

pub type Triggers = List<Trigger> where 1 <= it.size <= 200
pub type Years = Int where it >= 1
pub type PositivePercent = Hundredths where 0 < it <= 100

pub data Policy {
  triggers: Triggers,
  recovery_days: RecoveryDays,
  recovery_margin: Percent = 0,  // How far over a trigger a day has to be to count as recovery.
  min_years: Years = 5,          // How many earlier years a percentile needs before it's acted on.

  // A zone that's this full isn't short of stored water, however low that ranks.
  ample_fullness: PositivePercent = 95,
}

pub Policy is Json { is_saved = true }

pub table Flaw         | message: Literal {
  normal_trigger       | "the normal stage can't have a trigger"
  unreachable_recovery | "a threshold and the recovery margin can't add up to over 100"
  uncovered_month      | "a stage that has a trigger needs one in every month"
}

pub fn Policy.flaw(self) -> Flaw? {
  claim (result is none) == every trigger in @triggers {
    trigger.stage != :normal
      and trigger.below.units + @recovery_margin.units <= 10_000
      and every month: time.Month {
        any other in @triggers { other.stage == trigger.stage and other.months.has(month) }
      }
  }

  for trigger in @triggers {
    if trigger.stage == :normal { return :normal_trigger }
    if trigger.below + @recovery_margin > 100 { return :unreachable_recovery }

    // Otherwise the stage would ease in that month, however little water there was.
    same_stage = @triggers.filter(other => other.stage == trigger.stage)
    if not all_year.all(month => same_stage.any(other => other.months.has(month))) {
      return :uncovered_month
    }
  }

  none
}

// A zone's policies. `undated` applies until a change gives another.
pub data Plan { undated: Policy, changes: Changes = [] }

pub fn Plan.on(self, day: Date) -> read Policy {
  @changes.last_where(change => change.from_day <= day and change.policy is not none)?.policy
    else @undated
}

pub proof fn a_policy_applies_until_the_next(plan: Plan, day: Date) {
  claim if every change in plan.changes { change.policy is none or day < change.from_day } {
    plan.on(day) == plan.undated
  }

  claim every change in plan.changes {
    is_replaced = any next in plan.changes {
      next.policy is not none and change.from_day < next.from_day <= day
    }

    if change.policy is some(policy) and change.from_day <= day and not is_replaced {
      plan.on(day) == policy
    }
  }
}

pub fn Plan.has_change_on(self, day: Date) -> Bool {
  @changes.any(change => change.from_day == day)
}

// A day's measures. With a level neither read nor estimated, those of storage are the most that
// they could be.
pub data Measures {
  fullness: Percent?,
  storage_percentile: Percent?,
  inflow_percentile: Percent?,
  storage_second_look: Percent?,
  inflow_second_look: Percent?,
  has_every_level: Bool,
  has_ranked_levels: Bool,
  is_ample: Bool,
  is_surely_ample: Bool,  // It's ample without taking any unread reservoir as full.
  has_no_inflow: Bool,    // The ranked reservoirs' recent inflow is 0.
  is_storage_waiting: Bool,
  is_inflow_waiting: Bool,
}

pub fn Measures.value(self, measure: Measure) -> Percent? {
  match measure {
    :fullness => @fullness
    :storage_percentile => @storage_percentile
    :inflow_percentile => @inflow_percentile
  }
}

pub fn Measures.is_waiting(self, measure: Measure) -> Bool {
  match measure {
    :fullness => false
    :storage_percentile => @is_storage_waiting
    :inflow_percentile => @is_inflow_waiting
  }
}

fn Measures.is_exact(self, measure: Measure) -> Bool {
  match measure {
    :fullness => @has_every_level
    :storage_percentile => @has_ranked_levels
    :inflow_percentile => true
  }
}

fn Measures.is_waived(self, measure: Measure) -> Bool {
  measure == :storage_percentile and @is_ample
}

// Whether a percentile reaches this bar at its second look. Fullness doesn't need one.
fn Measures.passes_second_look(self, measure: Measure, bar: Hundredths) -> Bool {
  percentile = match measure {
    :fullness => return true
    :storage_percentile => @storage_second_look
    :inflow_percentile => @inflow_second_look
  }

  percentile is some(value) and value >= bar
}

// Some rivers dry up every summer, so no inflow can rank well. It's still no recovery.
fn Measures.is_dry(self, measure: Measure) -> Bool {
  measure == :inflow_percentile and @has_no_inflow
}

fn Policy.is_ample(self, stored: Storage?) -> Bool {
  stored is some(known) and known.fullness() >= @ample_fullness
}

fn Policy.percentile(self, rank: Rank?) -> Percent? {
  found = try rank
  if found.years() >= @min_years { found.percentile } else { none }
}

// What a trigger on this measure goes by, in hundredths of a percent, if it can be judged at all.
pub spec fn Plan.value_on(self, past: ZoneHistory, day: Date, measure: Measure) -> Int? {
  ranked = past.ranked_on(day)
  match measure {
    :fullness => {
      stock = past.own.on(day).stock
      if stock is :unknown { none } else { stock.most() * 10_000 / stock.capacity() }
    }
    :storage_percentile => {
      stock = ranked.on(day).stock
      earlier = ranking.earlier_storage(ranked, day)
      if stock is :unknown or earlier.size < @on(day).min_years { return none }
      ranking.storage_share(stock.most(), earlier)
    }
    :inflow_percentile => {
      earlier = ranking.earlier_inflows(ranked, day)
      if earlier.size < @on(day).min_years { return none }
      ranking.share_lower(try ranked.recent_inflow(day), earlier)
    }
  }
}

// A percentile waits until the first day on which it has a value, by that day's own policy and
// ranked reservoirs.
pub spec fn Plan.is_waiting(self, past: ZoneHistory, day: Date, measure: Measure) -> Bool {
  measure != :fullness and every other: Date {
    if time.epoch_day(past.own.first) <= time.epoch_day(other) <= time.epoch_day(day) {
      @value_on(past, other, measure) is none
    }
  }
}

pub spec fn Plan.is_all_waiting(self, past: ZoneHistory, day: Date) -> Bool {
  every trigger in @on(day).triggers {
    if trigger.months.has(day.month) { @is_waiting(past, day, trigger.measure) }
  }
}

fn Plan.value(self, past: ZoneHistory, day: Date, measure: Measure) -> Percent? {
  claim result?.units == @value_on(past, day, measure)

  ranked = past.ranked_on(day)
  match measure {
    :fullness => past.own.on(day).stock.upper_bound()?.fullness()
    :storage_percentile => {
      most = try ranked.on(day).stock.upper_bound()
      @on(day).percentile(ranking.of_volume(ranked, day, most.usable))
    }
    :inflow_percentile => @on(day).percentile(ranking.of_inflow(ranked, day))
  }
}

// A second look is slow across long gaps, so a measure only gets one if it has a trigger.
fn Plan.second_look(self, past: ZoneHistory, day: Date, measure: Measure) -> Percent? {
  if not @on(day).triggers.any(trigger => trigger.measure == measure) { return none }
  match measure {
    :fullness => none
    :storage_percentile => ranking.second_look_at_storage(past.ranked_on(day), day)
    :inflow_percentile => ranking.second_look_at_inflow(past.ranked_on(day), day)
  }
}

// The first day on which each percentile has a value, if there is one.
pub type Starts { storage: Date?, inflow: Date? }

fn Starts.is_waiting(self, day: Date, measure: Measure) -> Bool {
  start = match measure {
    :fullness => return false
    :storage_percentile => @storage
    :inflow_percentile => @inflow
  }

  time.days_between(day, start else return true) > 0
}

pub spec fn Starts.is_right_on(self, plan: Plan, past: ZoneHistory, day: Date) -> Bool {
  every measure: Measure {
    @is_waiting(day, measure) == plan.is_waiting(past, day, measure)
  }
}

fn Plan.start_of(self, past: ZoneHistory, last: Date, measure: Measure) -> Date? {
  claim if result is some(start) {
    time.epoch_day(past.own.first) <= time.epoch_day(start)
      and @value_on(past, start, measure) is not none
  }

  claim every day: Date {
    if time.epoch_day(past.own.first) <= time.epoch_day(day) <= time.epoch_day(last)
        and @value_on(past, day, measure) is not none {
      result is some(start) and time.epoch_day(start) <= time.epoch_day(day)
    }
  }

  past.own.first.through(last).first_where(day => @value(past, day, measure) is not none)
}

pub fn Plan.starts(self, past: ZoneHistory, last: Date) -> Starts {
  claim every day: Date {
    if time.epoch_day(day) <= time.epoch_day(last) { result.is_right_on(self, past, day) }
  }

  Starts {
    storage: @start_of(past, last, :storage_percentile),
    inflow: @start_of(past, last, :inflow_percentile),
  }
}

pub fn Plan.measures(self, past: ZoneHistory, starts: Starts, day: Date) -> Measures {
  proved require starts.is_right_on(self, past, day)
  claim every measure: Measure {
    result.value(measure)?.units == @value_on(past, day, measure)
      and result.is_waiting(measure) == @is_waiting(past, day, measure)
      and result.is_waived(measure) == @is_waived(past, day, measure)
  }

  claim result.has_every_level == past.own.on(day).stock.has_levels()
  claim result.has_ranked_levels == past.ranked_on(day).on(day).stock.has_levels()
  claim result.is_surely_ample == @is_surely_ample(past, day)
  claim result.storage_second_look == @second_look(past, day, :storage_percentile)
  claim result.inflow_second_look == @second_look(past, day, :inflow_percentile)
  claim result.has_no_inflow == (past.ranked_on(day).recent_inflow(day) == 0)
  claim every trigger in @on(day).triggers {
    (@on(day).status(trigger, result) is :waiting | :unknown) == not @can_judge(past, day, trigger)
  }

  policy = @on(day)
  whole = past.own.on(day).stock
  ranked = past.ranked_on(day).on(day).stock
  Measures {
    fullness: @value(past, day, :fullness),
    storage_percentile: @value(past, day, :storage_percentile),
    inflow_percentile: @value(past, day, :inflow_percentile),
    storage_second_look: @second_look(past, day, :storage_percentile),
    inflow_second_look: @second_look(past, day, :inflow_percentile),
    has_every_level: whole.has_levels(),
    has_ranked_levels: ranked.has_levels(),
    is_ample: policy.is_ample(whole.upper_bound()) or policy.is_ample(ranked.upper_bound()),
    is_surely_ample: policy.is_ample(whole.exact()) or policy.is_ample(ranked.exact()),
    has_no_inflow: past.ranked_on(day).recent_inflow(day) == 0,
    is_storage_waiting: starts.is_waiting(day, :storage_percentile),
    is_inflow_waiting: starts.is_waiting(day, :inflow_percentile),
  }
}

pub type Status = crossed | within_margin | clear | unknown | waiting
pub Status is Json

spec fn is_under(measures: Measures, trigger: Trigger) -> Bool {
  if measures.is_waiting(trigger.measure) or measures.is_waived(trigger.measure) { return false }
  measures.value(trigger.measure) is some(value) and value < trigger.below
}

spec fn is_over(measures: Measures, trigger: Trigger, margin: Percent) -> Bool {
  if measures.is_waiting(trigger.measure) { return false }
  if measures.is_waived(trigger.measure) { return measures.is_surely_ample }
  measures.value(trigger.measure) is some(value)
    and value.units >= trigger.below.units + margin.units
    and (measures.has_every_level or trigger.measure != :fullness)
    and (measures.has_ranked_levels or trigger.measure != :storage_percentile)
}

// Whether its rank would clear this trigger, but the second look doesn't bear that out.
spec fn is_in_doubt(measures: Measures, trigger: Trigger, margin: Percent) -> Bool {
  is_over(measures, trigger, margin)
    and not measures.is_waived(trigger.measure)
    and not measures.passes_second_look(trigger.measure, trigger.below + margin)
}

spec fn is_clear(measures: Measures, trigger: Trigger, margin: Percent) -> Bool {
  is_over(measures, trigger, margin)
    and not is_in_doubt(measures, trigger, margin)
    and not measures.is_dry(trigger.measure)
}

pub fn Policy.status(self, trigger: Trigger, measures: Measures) -> Status {
  claim (result == :crossed) == is_under(measures, trigger)
  claim (result == :clear) == is_clear(measures, trigger, @recovery_margin)
  claim (result is :clear | :within_margin)
    == (is_over(measures, trigger, 0) and not is_in_doubt(measures, trigger, @recovery_margin))
  claim (result == :waiting) == measures.is_waiting(trigger.measure)

  if measures.is_waiting(trigger.measure) { return :waiting }
  if measures.is_waived(trigger.measure) {
    return if measures.is_surely_ample { :clear } else { :unknown }
  }

  value = measures.value(trigger.measure) else return :unknown
  if value < trigger.below { return :crossed }
  if not measures.is_exact(trigger.measure) { return :unknown }
  bar = trigger.below + @recovery_margin
  if value < bar { return :within_margin }
  if not measures.passes_second_look(trigger.measure, bar) { return :unknown }
  if measures.is_dry(trigger.measure) { :within_margin } else { :clear }
}

fn Policy.weigh(self, measures: Measures, month: time.Month, is_complete: Bool) -> Evidence {
  claim result.needed == @recovery_days
  claim result.can_count
    == (is_complete and any trigger in @triggers {
      trigger.months.has(month) and not measures.is_waiting(trigger.measure)
    })

  // No trigger that's crossed is passed over, and each holds its stage unless it's clear or
  // waiting.
  claim every trigger in @triggers {
    if trigger.months.has(month) {
      (not is_under(measures, trigger) or Int(result.triggered) >= Int(trigger.stage))
        and (is_clear(measures, trigger, @recovery_margin)
          or measures.is_waiting(trigger.measure)
          or Int(result.held) >= Int(trigger.stage))
    }
  }

  // No stage is called for without a trigger of its own.
  claim result.triggered == :normal or any trigger in @triggers {
    trigger.stage == result.triggered and trigger.months.has(month) and is_under(measures, trigger)
  }

  // Nor is one held by a trigger that's clear or waiting.
  claim result.held == :normal or any trigger in @triggers {
    trigger.stage == result.held
      and trigger.months.has(month)
      and not is_clear(measures, trigger, @recovery_margin)
      and not measures.is_waiting(trigger.measure)
  }

  var triggered = Stage.normal, held = Stage.normal, is_all_waiting = true
  for trigger in @triggers {
    if not trigger.months.has(month) { continue }
    status = @status(trigger, measures)
    if status == :waiting { continue }
    is_all_waiting = false
    if status == :crossed { triggered = stages.stricter(triggered, trigger.stage) }
    if status != :clear { held = stages.stricter(held, trigger.stage) }
  }

  Evidence {
    can_count: is_complete and not is_all_waiting,
    triggered,
    held,
    needed: @recovery_days,
  }
}

spec fn Policy.could_be_ample(self, stock: Stock) -> Bool {
  stock is not :unknown and stock.most() * 10_000 >= @ample_fullness.units * stock.capacity()
}

// Whether this measure is the storage percentile, on a day when the whole zone or its ranked
// reservoirs have ample water, or would have with those that are unread full.
pub spec fn Plan.is_waived(self, past: ZoneHistory, day: Date, measure: Measure) -> Bool {
  measure == :storage_percentile
    and (@on(day).could_be_ample(past.own.on(day).stock)
      or @on(day).could_be_ample(past.ranked_on(day).on(day).stock))
}

// Whether one of the two has ample water with all its own levels read or estimated.
pub spec fn Plan.is_surely_ample(self, past: ZoneHistory, day: Date) -> Bool {
  whole = past.own.on(day).stock
  ranked = past.ranked_on(day).on(day).stock
  (whole.has_levels() and @on(day).could_be_ample(whole))
    or (ranked.has_levels() and @on(day).could_be_ample(ranked))
}

// Whether no trigger of a stricter stage than this one is crossed on this day.
pub spec fn Plan.allows(self, past: ZoneHistory, day: Date, stage: Stage) -> Bool {
  every trigger in @on(day).triggers {
    if Int(trigger.stage) > Int(stage) and trigger.months.has(day.month) {
      @is_waived(past, day, trigger.measure)
        or not (@value_on(past, day, trigger.measure) is some(value)
          and value < trigger.below.units)
    }
  }
}

// Whether this trigger's second look falls short of its threshold and the margin.
pub spec fn Plan.fails_second_look(self, past: ZoneHistory, day: Date, trigger: Trigger) -> Bool {
  share = match trigger.measure {
    :fullness => return false
    :storage_percentile => ranking.second_storage_share(past.ranked_on(day), day)
    :inflow_percentile => ranking.second_inflow_share(past.ranked_on(day), day)
  }

  not (share is some(value) and value >= trigger.below.units + @on(day).recovery_margin.units)
}

// Whether the records say how this day stands against this trigger.
pub spec fn Plan.can_judge(self, past: ZoneHistory, day: Date, trigger: Trigger) -> Bool {
  if @is_waiting(past, day, trigger.measure) { return false }
  if @is_waived(past, day, trigger.measure) { return @is_surely_ample(past, day) }
  value = @value_on(past, day, trigger.measure) else return false
  is_exact = match trigger.measure {
    :fullness => past.own.on(day).stock.has_levels()
    :storage_percentile => past.ranked_on(day).on(day).stock.has_levels()
    :inflow_percentile => true
  }

  is_past_margin = value >= trigger.below.units + @on(day).recovery_margin.units
  value < trigger.below.units
    or (is_exact and not (is_past_margin and @fails_second_look(past, day, trigger)))
}

// Whether ample water sets this trigger aside, or else its measure is over it by the margin, at a
// second look too. An inflow trigger also takes some inflow.
spec fn Plan.clears(self, past: ZoneHistory, day: Date, trigger: Trigger) -> Bool {
  if @is_waived(past, day, trigger.measure) { return @is_surely_ample(past, day) }
  @value_on(past, day, trigger.measure) is some(value)
    and value >= trigger.below.units + @on(day).recovery_margin.units
    and (trigger.measure != :storage_percentile or past.ranked_on(day).on(day).stock.has_levels())
    and not @fails_second_look(past, day, trigger)
    and (trigger.measure != :inflow_percentile or past.ranked_on(day).recent_inflow(day) != 0)
}

// Whether this day has every reading, and clears every stricter stage's triggers.
// Those that are waiting are left out, so long as the day has some other trigger to go by.
pub spec fn Plan.counts_toward(self, past: ZoneHistory, day: Date, stage: Stage) -> Bool {
  past.own.on(day).stock is :measured(_)
    and past.own.on(day).inflow is not none
    and not @is_all_waiting(past, day)
    and every trigger in @on(day).triggers {
      if Int(trigger.stage) > Int(stage) and trigger.months.has(day.month) {
        @is_waiting(past, day, trigger.measure) or @clears(past, day, trigger)
      }
    }
}

pub fn Plan.evidence(self, past: ZoneHistory, starts: Starts, day: Date) -> Evidence {
  proved require time.epoch_day(past.own.first) <= time.epoch_day(day)
  proved require starts.is_right_on(self, past, day)
  claim result.can_count
    == (past.own.on(day).stock is :measured(_)
      and past.own.on(day).inflow is not none
      and not @is_all_waiting(past, day))
  claim result.needed == @on(day).recovery_days and result.has_change == @has_change_on(day)
  claim result.confirmed is none
  claim every stage: Stage {
    (Int(result.triggered) <= Int(stage)) == @allows(past, day, stage)
  }

  claim every stage: Stage {
    (result.can_count and Int(result.held) <= Int(stage)) == @counts_toward(past, day, stage)
  }

  weighed = @on(day).weigh(@measures(past, starts, day), day.month, past.own.on(day).is_complete())
  Evidence { ..weighed, has_change: @has_change_on(day) }
}

// ## Days that are no recovery

// Whether this trigger stands between the zone and a milder stage on this day.
pub spec fn Plan.bars(self, past: ZoneHistory, day: Date, trigger: Trigger, milder: Stage) -> Bool {
  @on(day).triggers.has(trigger)
    and trigger.months.has(day.month)
    and Int(milder) < Int(trigger.stage)
    and not @is_waiting(past, day, trigger.measure)
}

// However dry the earlier years were, having no water or no inflow doesn't get past a trigger on
// it.
pub proof fn running_dry_is_no_recovery(
  plan: Plan,
  past: ZoneHistory,
  day: Date,
  trigger: Trigger,
  milder: Stage,
) {
  require plan.bars(past, day, trigger, milder)

  spec ranked = past.ranked_on(day)
  claim if trigger.measure == :storage_percentile
      and ranked.storage(day)?.usable == 0
      and trigger.below > 0
      and not plan.is_waived(past, day, trigger.measure) {
    not plan.counts_toward(past, day, milder)
      and (plan.value_on(past, day, trigger.measure) is none or not plan.allows(past, day, milder))
  }

  claim if trigger.measure == :inflow_percentile and ranked.recent_inflow(day) == 0 {
    not plan.counts_toward(past, day, milder)
  }
}

// Only ample water gets past a trigger without a second look.
pub proof fn a_failed_second_look_is_no_recovery(
  plan: Plan,
  past: ZoneHistory,
  day: Date,
  trigger: Trigger,
  milder: Stage,
) {
  require plan.bars(past, day, trigger, milder) and plan.fails_second_look(past, day, trigger)
  claim not plan.counts_toward(past, day, milder)
    or (trigger.measure == :storage_percentile and plan.is_surely_ample(past, day))
}
