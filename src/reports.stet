// The control room's reports. A value that isn't known is null.
import json { Json }
import time { Date }
import server/db { Tx }
import server/http { SignedIn }
import server/verbs { Verbs }
import ./calendar
import ./changes
import ./confirmation_log { Confirmation }
import ./day_totals { Totals }
import ./policies
import ./ranking { Rank }
import ./recommendation { Recommendation }
import ./records { LastDay }
import ./route_limits
import ./seasons { SeasonTotals }
import ./similar_years { SimilarYear }
import ./triggers { Plan }
import ./values { Percent, RecordDay }
import ./zone_history { ZoneHistory }
import ./zones

pub fn add_routes(edit router: http.Router<Text>) {
  router.with(route_limits.whole_history, group => {
    group.query("GET /zones/:id/report", show_report)
    group.query("GET /zones/:id/season", show_season)
  })
}

data AsOf is http.Query { day: RecordDay? = none }

fn AsOf.last_day(self) -> LastDay { :given(@day else return :current) }

pub fn recommend(edit tx: Tx, zone_id: Int, past: ZoneHistory, day: Date) -> Recommendation? {
  claim if succeeds {
    last policies.load(_, zone_id) returned found
      and if found is some(undated) {
        plan = Plan { undated, changes: past.schedule.changes }
        last confirmation_log.confirmed_stages(_, zone_id, day) returned confirmed
          and result == recommendation.recommend(plan, past, confirmed, day)
      } else {
        result is none
      }
  }

  plan = Plan { undated: try policies.load(edit tx, zone_id), changes: past.schedule.changes }
  recommendation.recommend(
    plan,
    past,
    confirmation_log.confirmed_stages(edit tx, zone_id, day),
    day,
  )
}

// A drought that has come back is a new one, even if nobody confirmed the end of the last.
fn needs_confirmation(recommended: Recommendation?, confirmed: Confirmation?) -> Bool {
  found = recommended else return false
  latest = confirmed else return true
  latest.stage != found.stage or (found.stage != :normal and latest.day < found.since)
}

data TotalsView {
  usable_m3: Int?,
  usable_capacity_m3: Int?,
  fullness_percent: Percent?,
  inflow_m3: Int?,
}

TotalsView is Json { writes_null = true }

fn totals_view(totals: Totals) -> TotalsView {
  claim result.inflow_m3 == totals.inflow.total()
  claim (result.usable_capacity_m3 else 0) == totals.stock.capacity()

  // The most that there could be is never shown as if it had been measured.
  claim if totals.stock is :measured(stored) | :estimated(stored) {
    result.usable_m3 == stored.usable and result.fullness_percent == stored.fullness()
  } else {
    result.usable_m3 is none and result.fullness_percent is none
  }

  TotalsView {
    usable_m3: totals.stock.read_or_estimated()?.usable,
    usable_capacity_m3: totals.stock.upper_bound()?.capacity,
    fullness_percent: totals.stock.read_or_estimated()?.fullness(),
    inflow_m3: totals.inflow.total(),
  }
}

data ReservoirView is Json { id: Int, totals: TotalsView }

data Report {
  zone: Text,
  day: Date,
  days_old: Int,
  changed_on: Date?,
  is_complete: Bool,
  recommendation: Recommendation?,
  confirmed: Confirmation?,
  needs_confirmation: Bool,
  totals: TotalsView,
  reservoirs: List<ReservoirView>,
  estimated_ids: List<Int>,
  ranked_ids: List<Int>,
  storage_rank: Rank?,
  inflow_rank: Rank?,
  season: SeasonTotals,
  similar_years: List<SimilarYear>,
}

Report is Json { writes_null = true }

fn show_report(_: SignedIn<Text>, edit tx: Tx, id: Int, as_of: AsOf) -> Report {
  claim if succeeds and as_of.day is some(asked) { result.day == asked }

  // It all comes from this zone's history up to the report's day.
  claim if succeeds {
    last zones.load(_, id) returned zone
      and last changes.load(_, zone) returned planned
      and last records.load(_, planned.up_to(result.day), result.day) returned loaded
      and last recommend(_, id, loaded.history, result.day) returned recommended
      and result.recommendation == recommended
      and result.totals == totals_view(loaded.history.own.on(result.day))
      and result.ranked_ids == loaded.history.schedule.on(result.day).ranked_ids
      and result.storage_rank
        == ranking.of_storage(loaded.history.ranked_on(result.day), result.day)
      and result.inflow_rank == ranking.of_inflow(loaded.history.ranked_on(result.day), result.day)
      and result.season == seasons.totals(loaded.history, result.day, zone.season_starts)
      and result.similar_years
        == similar_years.closest(loaded.history.ranked_on(result.day), result.day)
  }

  // It names each of the zone's reservoirs whose level for the day is an estimate, and no other.
  claim if succeeds {
    last records.load(_, _, result.day) returned loaded and every source: Int {
      result.estimated_ids.has(source)
        == (loaded.history.schedule.on(result.day).reservoir_ids.has(source)
          and loaded.reservoirs.get(source)?.stock is some(:estimated(_)))
    }
  }

  // A stage is flagged unless it's the latest to be confirmed, and for a drought, since it began.
  claim if succeeds {
    last confirmation_log.latest(_, id, result.day) returned latest
      and if result.recommendation is some(found) {
        is_confirmed = latest is some(signed)
          and signed.stage == found.stage
          and (found.stage == :normal or found.since <= signed.day)
        result.needs_confirmation != is_confirmed
      } else {
        not result.needs_confirmation
      }
  }

  (zone, day, loaded) = records.load_zone(edit tx, id, as_of.last_day())
  past = loaded.history
  ranked = past.ranked_on(day)
  recommended = recommend(edit tx, id, past, day)
  confirmed = confirmation_log.latest(edit tx, id, day)
  Report {
    zone: zone.name,
    day,
    days_old: time.days_between(day, calendar.today()),
    changed_on: past.schedule.changes.last()?.from_day,
    is_complete: past.own.on(day).is_complete(),
    recommendation: recommended,
    confirmed,
    needs_confirmation: needs_confirmation(recommended, confirmed),
    totals: totals_view(past.own.on(day)),
    reservoirs: loaded.reservoirs.map((source, own) => ReservoirView {
      id: source,
      totals: totals_view(own),
    }),
    estimated_ids: past.schedule.on(day).reservoir_ids
      .filter(source => loaded.reservoirs[source].stock is :estimated(_)),
    ranked_ids: past.schedule.on(day).ranked_ids,
    storage_rank: ranking.of_storage(ranked, day),
    inflow_rank: ranking.of_inflow(ranked, day),
    season: seasons.totals(past, day, zone.season_starts),
    similar_years: similar_years.closest(ranked, day),
  }
}

data SeasonDay { day: Date, totals: TotalsView, season: SeasonTotals }
SeasonDay is Json { writes_null = true }

data Season is Json { zone: Text, days: List<SeasonDay> }

// The running totals on each day of the season so far.
fn show_season(_: SignedIn<Text>, edit tx: Tx, id: Int, as_of: AsOf) -> Season {
  (zone, last, loaded) = records.load_zone(edit tx, id, as_of.last_day())
  past = loaded.history
  days = seasons.start_of(last, zone.season_starts).through(last).map(day => SeasonDay {
    day,
    totals: totals_view(past.own.on(day)),
    season: seasons.totals(past, day, zone.season_starts),
  })

  Season { zone: zone.name, days }
}
