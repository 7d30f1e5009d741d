// How the drought stage moves from day to day. It tightens at once, and eases slowly.
import json { Json }
import sql { Row }

// From the mildest to the strictest.
pub type Stage = normal | watch | warning | severe | emergency
pub Stage is Json
pub Stage is Row

pub fn Stage.is_at_most(self, other: Stage) -> Bool { Int(self) <= Int(other) }

pub fn stricter(a: Stage, b: Stage) -> Stage {
  if a.is_at_most(b) { b } else { a }
}

// What one day says about the stage.
pub data Evidence {
  can_count: Bool,  // Every level and inflow was read, and some trigger isn't waiting.
  triggered: Stage,  // The strictest stage with a trigger that's crossed.
  held: Stage,  // The strictest stage with a trigger that the zone isn't shown to be clear of.
  needed: RecoveryDays,  // How long a recovery that ends on this day has to be.
  has_change: Bool = false,  // The zone's reservoirs or policy change from this day.
  confirmed: Stage? = none,  // The last stage that was confirmed for this day.
}

pub type RecoveryDays = Int where 1 <= it <= 366

// Whether the days up to `last` make a sustained recovery to `stage`. It may begin on the day of a
// change, but can't run across one.
pub spec fn has_recovered(days: [Evidence], last: Int, stage: Stage) -> Bool {
  today = days.get(last) else return false
  start = last + 1 - today.needed
  0 <= start and every i in start..last + 1 {
    days[i].can_count and Int(days[i].held) <= Int(stage) and (i == start or not days[i].has_change)
  }
}

// The mildest stage that the days up to `last` are a recovery to, if they're one at all.
fn recovered_to(days: [Evidence], last: Int) -> Stage? {
  require 0 <= last < days.size
  claim every stage: Stage {
    has_recovered(days, last, stage) == (result is some(mildest) and Int(mildest) <= Int(stage))
  }

  start = last + 1 - days[last].needed
  if start < 0 { return none }
  var mildest = Stage.normal
  for i in start..last + 1 {
    if not days[i].can_count or (days[i].has_change and i > start) { return none }
    mildest = stricter(mildest, days[i].held)
  }

  mildest
}

// The rules for one day, on which the stage goes from `before` to `after`.
pub spec fn obeys_rules(days: [Evidence], day: Int, before: Stage, after: Stage) -> Bool {
  today = days.get(day) else return false
  tightens_at_once = Int(after) >= Int(today.triggered)
  tightens_only_for_a_trigger = Int(after) <= Int(before) or after == today.triggered
  eases_only_after_recovery = Int(after) >= Int(before) or has_recovered(days, day, after)
  eases_once_recovered = every stage: Stage {
    if has_recovered(days, day, stage) { Int(after) <= max(Int(stage), Int(today.triggered)) }
  }

  tightens_at_once
    and tightens_only_for_a_trigger
    and eases_only_after_recovery
    and eases_once_recovered
}

fn next_stage(days: [Evidence], day: Int, before: Stage) -> Stage {
  require 0 <= day < days.size
  claim obeys_rules(days, day, before, result)

  var stage = before
  if recovered_to(days, day) is some(milder) and milder.is_at_most(stage) { stage = milder }
  stricter(stage, days[day].triggered)
}

// A day's recommended stage, and what that would be if nothing had ever been confirmed.
pub data Standing { stage: Stage = :normal, by_readings: Stage = :normal }

// The stage that the next day begins at. A confirmation takes the place of all earlier ones, but
// not of what the readings call for.
pub fn Standing.start_of_next(self, confirmed: Stage?) -> Stage {
  stricter(confirmed else return @stage, @by_readings)
}

pub spec fn eve_of(standings: [Standing], day: Int) -> Standing {
  standings.get(day - 1) else Standing {}
}

// How the zone stands on each of these consecutive days.
pub fn replay(days: [Evidence]) -> List<Standing> {
  claim result.size == days.size
  claim every day, standing in result {
    eve = eve_of(result, day)
    obeys_rules(days, day, eve.start_of_next(days[day].confirmed), standing.stage)
      and obeys_rules(days, day, eve.by_readings, standing.by_readings)
  }

  // Restrictions are never lifted on a day with a missing reading, or within a recovery of one,
  // beyond what was confirmed for that day.
  claim every gap in 0..days.size {
    every day in gap..days.size {
      days[gap].can_count
        or day >= gap + days[day].needed
        or Int(result[day].stage) >= Int(days[day].confirmed else eve_of(result, day).stage)
    }
  }

  var standings = List<Standing>()
  for day in 0..days.size {
    eve = standings.last() else Standing {}
    standings.push(Standing {
      stage: next_stage(days, day, eve.start_of_next(days[day].confirmed)),
      by_readings: next_stage(days, day, eve.by_readings),
    })
  }

  standings
}

// How many days in a row, up to the last, count toward easing this stage.
pub fn days_recovered(days: [Evidence], stage: Stage) -> Int {
  claim 0 <= result <= days.size
  claim every day in days[days.size - result..] { day.can_count and Int(day.held) < Int(stage) }
  claim every i in days.size - result + 1..days.size { not days[i].has_change }
  claim if days.get(days.size - result - 1) is some(eve) {
    not eve.can_count
      or Int(eve.held) >= Int(stage)
      or days.get(days.size - result)?.has_change == true
  }

  setback = days.find_last_where(day => not day.can_count or stage.is_at_most(day.held)) else -1
  last_change = days.find_last_where(day => day.has_change) else 0
  days.size - max(setback + 1, last_change)
}
