// How a day stands against a zone's triggers.
part triggers/plan, triggers/measures, triggers/waits
part rules/triggers, proofs/triggers

import json { Json }
import time { Date }
import ./day_totals { Stock }
import ./policy { Measure, Policy, Trigger }
import ./ranking { Rank }
import ./schedule { Changes }
import ./stages { Evidence, Stage }
import ./storage { Storage }
import ./values { Percent }
import ./zone_history { ZoneHistory }

pub type Status = crossed | within_margin | clear | unknown | waiting
pub Status is Json

pub fn Measures.status(self, trigger: Trigger, margin: Percent) -> Status {
  spec said = @finding(trigger.measure)
  claim (result == :crossed) == said.is_under(trigger.below)
  claim (result == :clear) == said.is_clear(trigger.below, margin)
  claim (result is :clear | :within_margin)
    == (said.is_over(trigger.below, 0) and not said.is_in_doubt(trigger.below, margin))
  claim (result == :waiting) == said.is_waiting

  found = @finding(trigger.measure)
  if found.is_waiting { return :waiting }
  match found.ample {
    :surely => return :clear
    :could_be => return :unknown
    :no => {}
  }

  value = found.value else return :unknown
  if value < trigger.below { return :crossed }
  if found.is_upper_bound { return :unknown }
  bar = trigger.below + margin
  if value < bar { return :within_margin }
  if not (found.second_look is some(second) and second >= bar) { return :unknown }
  if found.is_dry { :within_margin } else { :clear }
}

fn Measures.weigh(self, policy: Policy, month: time.Month, is_complete: Bool) -> Evidence {
  claim result.needed == policy.recovery_days
  claim result.can_count
    == (is_complete and any trigger in policy.triggers {
      trigger.months.has(month) and not @finding(trigger.measure).is_waiting
    })

  // No trigger that's crossed is passed over, and each holds its stage unless it's clear or
  // waiting.
  claim every trigger in policy.triggers {
    if trigger.months.has(month) {
      (not @tightens(trigger) or Int(result.triggered) >= Int(trigger.stage))
        and (not @holds(trigger, policy.recovery_margin) or Int(result.held) >= Int(trigger.stage))
    }
  }

  // No stage is called for without a trigger of its own.
  claim result.triggered == :normal or any trigger in policy.triggers {
    trigger.stage == result.triggered and trigger.months.has(month) and @tightens(trigger)
  }

  // Nor is one held by a trigger that's clear or waiting.
  claim result.held == :normal or any trigger in policy.triggers {
    trigger.stage == result.held
      and trigger.months.has(month)
      and @holds(trigger, policy.recovery_margin)
  }

  var triggered = Stage.normal, held = Stage.normal, is_all_waiting = true
  for trigger in policy.triggers {
    if not trigger.months.has(month) { continue }
    status = @status(trigger, policy.recovery_margin)
    if status == :waiting { continue }
    is_all_waiting = false
    if status == :crossed { triggered = stages.stricter(triggered, trigger.stage) }
    if status != :clear { held = stages.stricter(held, trigger.stage) }
  }

  Evidence {
    can_count: is_complete and not is_all_waiting,
    triggered,
    held,
    needed: policy.recovery_days,
  }
}

pub fn Plan.evidence(self, past: ZoneHistory, waits: Waits, day: Date) -> Evidence {
  proved require time.epoch_day(past.own.first) <= time.epoch_day(day)
  proved require waits.is_right_on(self, past, day)
  claim result.can_count
    == (past.own.on(day).stock is :measured(_)
      and past.own.on(day).inflow is :measured(_)
      and not @is_all_waiting(past, day))
  claim result.needed == @on(day).recovery_days and result.has_change == @has_change_on(day)
  claim result.confirmed is none
  claim every stage: Stage {
    (Int(result.triggered) <= Int(stage)) == @allows(past, day, stage)
  }

  claim every stage: Stage {
    (result.can_count and Int(result.held) <= Int(stage)) == @counts_toward(past, day, stage)
  }

  weighed = @measures(past, waits, day).weigh(@on(day), day.month, past.own.on(day).is_complete())
  Evidence { ..weighed, has_change: @has_change_on(day) }
}
