// Decides where a zone's histories begin, and builds them from the sums.
part of records

// ## Where they begin

data FirstDays {
  on_record: Date,     // The zone's first day with a reading or a confirmation.
  judged: Date,        // The zone's own history begins here.
  ranked: List<Date>,  // For each change, the history of its ranked reservoirs begins here.
}

// No ranked history begins after the zone's own.
fn FirstDays.earliest(self) -> Date { @ranked.min() else @judged }

fn find_first_days(edit tx: Tx, so_far: Schedule, last: Date) -> FirstDays {
  claim if succeeds {
    any span(_, asked) returned found {
      identical(asked, so_far) and result.on_record == min(found.first else last, last)
    }
  }

  claim if succeeds { result.judged <= result.on_record }

  on_record = min(span(edit tx, so_far).first else last, last)
  read_since = so_far.changes.map(change => {
    first_reading(edit tx, so_far.on(change.from_day).ranked_ids)
  })

  // What a reservoir read before it joined can cross a trigger before the zone has a record.
  var judged = on_record
  for i, change in so_far.changes {
    if read_since[i] is some(day) { judged = min(judged, max(day, change.from_day)) }
  }

  FirstDays { on_record, judged, ranked: read_since.map(day => min(day else judged, judged)) }
}

// ## Building them

// Whether the day at this position in `past` has these reservoirs' totals for that day.
spec fn Sums.gives(self, past: History, position: Int, ids: [Int]) -> Bool {
  @groups.get(ids)?.days.get(time.days_between(@first, past.first) + position)
    == past.days.get(position)
}

// Whether `past` runs to the last day, and has the totals of the same reservoirs on every day.
spec fn Sums.is_history_of(self, past: History, ids: [Int]) -> Bool {
  past.days.size == time.days_between(past.first, @last) + 1
    and every i in 0..past.days.size { @gives(past, i, ids) }
}

fn Sums.since(self, first: Date, ids: [Int]) -> [Totals] {
  @groups[ids].days[time.days_between(@first, first)..time.days_between(@first, @last) + 1]
}

fn Sums.history_of(self, first: Date, ids: [Int]) -> History {
  claim result.first == first and @is_history_of(result, ids)

  History(first, @since(first, ids))
}

// Whether `past` runs to the last day, and has on each the reservoirs that served the zone then.
spec fn Sums.is_served_by(self, past: History, planned: Schedule) -> Bool {
  past.days.size == time.days_between(past.first, @last) + 1
    and every i, day in past.first.through(@last) { @gives(past, i, planned.on(day).reservoir_ids) }
}

fn Sums.served(self, first: Date, planned: Schedule) -> History {
  require first <= @last
  claim result.first == first and @is_served_by(result, planned)

  days = first.through(@last)
  totals = List.filled_by(days.size, i => @since(first, planned.on(days[i]).reservoir_ids)[i])
  History(first, totals)
}

fn Sums.zone_history(self, planned: Schedule, first: FirstDays) -> ZoneHistory {
  require first.ranked.size == planned.changes.size
  claim result.schedule == planned and result.first_on_record == first.on_record
  claim result.own.first == first.judged and @is_served_by(result.own, planned)

  // Whichever day is ranked, all of its years have the same reservoirs, which are that day's.
  claim every day: Date {
    @is_history_of(result.ranked_on(day), planned.on(day).ranked_ids)
  }

  undated = @history_of(first.judged, planned.undated.ranked_ids)
  own = if planned.changes.is_empty() { undated } else { @served(first.judged, planned) }
  ranked = List.filled_by(first.ranked.size, i => {
    from_day = planned.changes[i].from_day
    Ranked { from_day, history: @history_of(first.ranked[i], planned.on(from_day).ranked_ids) }
  })

  ZoneHistory { schedule: planned, first_on_record: first.on_record, own, undated, ranked }
}
