// Helpers that make and judge sample data, for the tests that need no server.
import time { Date }
import ./day_totals { Totals }
import ./history { History }
import ./policy { Policy, Triggers }
import ./schedule { Lineup, Schedule }
import ./stages { Stage }
import ./storage { Storage }
import ./triggers { Plan }
import ./zone_history { ZoneHistory }

pub fn date(text: Str) -> Date { Date.parse(text) else panic("that isn't a date") }

// A complete day in a zone that can hold 1000 m³.
pub fn reading(usable: Int, inflow: Int = 10) -> Totals {
  Totals { stock: :measured(Storage { usable, capacity: 1000 }), inflow: :measured(inflow) }
}

pub fn history_of(from: Str, to: Str, totals_on: fn(Date) -> Totals) -> History {
  History(date(from), date(from).through(date(to)).map(totals_on))
}

// A zone that has always had the one reservoir with this history.
pub fn unchanged(past: History) -> ZoneHistory {
  undated = Lineup { reservoir_ids: [1], ranked_ids: [1] }
  schedule = Schedule { zone_id: 1, undated, changes: [] }
  ZoneHistory { schedule, first_on_record: past.first, own: past, undated: past, ranked: [] }
}

pub fn policy_of(take triggers: Triggers) -> Policy {
  Policy { triggers, recovery_days: 3, recovery_margin: 5, min_years: 2 }
}

// The stages that a day triggers and holds.
pub fn judge(policy: Policy, past: History, day: Str) -> (Stage, Stage) {
  plan = Plan { undated: policy }
  evidence = plan.evidence(unchanged(past), plan.waits(unchanged(past), date(day)), date(day))
  (evidence.triggered, evidence.held)
}
