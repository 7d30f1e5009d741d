// The SQL that finds which days a zone's records cover, and fetches their readings.
part of records

// The first and the last day that have a confirmation, or a reading of a reservoir that served the
// zone then. Confirmations count so that withdrawing readings can't leave one outside the history.
pub data Span is Row { first: Date?, last: Date? }

fn span(edit tx: Tx, planned: Schedule) -> Span {
  spells = planned.spells()

  // Asking for each spell apart lets the database use the ends of its index.
  row.required(tx.one<Span>("""
    select min(first) as first, max(last) as last from (
      select read.first, read.last
      from unnest(
        {spells.map(spell => spell.reservoir_id)}::int8[],
        {spells.map(spell => spell.from)}::date[],
        {spells.map(spell => spell.to)}::date[]
      ) as spell (id, from_day, to_day), lateral (
        select min(day) as first, max(day) as last from {access.readings()}
        where reservoir_id = spell.id and day between spell.from_day and spell.to_day
      ) as read
      union all
      select min(day), max(day) from {access.confirmations()} where zone_id = {planned.zone_id}
    ) as spans
    """))
}

// The first day on which any of these reservoirs was read, whatever zone it served then.
fn first_reading(edit tx: Tx, ids: [Int]) -> Date? {
  tx.one<Date>("""
    select day from unnest({ids}::int8[]) as source (id), lateral (
      select day from {access.readings()} where reservoir_id = source.id order by day limit 1
    ) as firsts
    order by day limit 1
    """)
}

data Reading is Row {
  position: Int,
  level_mm: Level?,
  estimated_level_mm: Level?,
  inflow_m3: Volume?,
}

// One reservoir's readings on these consecutive days, each with its day's position among them.
fn load_readings(edit tx: Tx, id: Int, days: [Date]) -> List<Reading> {
  require not days.is_empty()

  tx.all<Reading>("""
    select day - {days[0]}::date as position, level_mm, estimated_level_mm, inflow_m3
    from {access.readings()}
    where reservoir_id = {id} and day between {days[0]} and {days[days.size - 1]}
    """)
}
