// The running sum of several reservoirs' days.
import ./day_totals { Totals, no_readings }

// Daily totals, added up one reservoir at a time so that only one's days need be in memory.
pub type Tally {
  pub readonly days: List<Totals> = [],
  pub readonly parts: ProofOnly<List<List<Totals>>> = proof_only([]),
}
  claim @days.is_empty() == @parts.is_empty()
  claim every part in @parts { part.size == @days.size }
  claim every i, totals in @days { totals.is_sum_of(on_day(@parts, i)) }

// Each part's totals for the day at this position.
pub spec fn on_day(parts: [List<Totals>], position: Int) -> [Totals] {
  parts.map(part => part.get(position) else no_readings)
}

pub fn Tally.new() -> Tally { Tally {} }

pub fn Tally.add(edit self, part: [Totals]) {
  require not part.is_empty() and (@days.is_empty() or part.size == @days.size)
  claim @parts == old @parts + [part]

  if @days.is_empty() {
    @days = part
  } else {
    for i, more in part { @days[i] = @days[i].plus(more) }
  }

  @parts = proof_only(@parts + [part])
}
