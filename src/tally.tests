import ./samples { reading }
import ./storage { Storage }

test "a tally lacks whatever one of its reservoirs lacks, wherever that one comes" {
  ungauged = Totals {
    stock: :at_most(Storage { usable: 1000, capacity: 1000 }),
    inflow: :measured(1),
  }

  var parts: List<List<Totals>> = List.filled(2, [reading(100), reading(200), reading(300)])
  parts.insert(each(0..=2), [reading(7, 1), ungauged, no_readings])
  var tally = Tally()
  for part in parts { tally.add(part) }

  expect tally.days == [
    Totals { stock: :measured(Storage { usable: 207, capacity: 3000 }), inflow: :measured(21) },
    Totals { stock: :at_most(Storage { usable: 1400, capacity: 3000 }), inflow: :measured(21) },
    Totals { ..no_readings, inflow: :at_least(20) },
  ]
}
