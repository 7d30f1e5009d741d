import ./storage { Point }

test "a reservoir without a level is taken to be at most full, and never empty" {
  points = [Point { level_mm: 0, volume_m3: 0 }, Point { level_mm: 100, volume_m3: 100 }]
  volumes = VolumeTable(points, 20, 100)
  gauged = Totals { stock: stock_of(volumes, 30), inflow: :measured(5) }
  ungauged = Totals { stock: stock_of(volumes, none), inflow: :at_least(0) }

  expect gauged.plus(gauged)
    == Totals { stock: :measured(Storage { usable: 20, capacity: 160 }), inflow: :measured(10) }
  expect gauged.plus(ungauged)
    == Totals { stock: :at_most(Storage { usable: 90, capacity: 160 }), inflow: :at_least(5) }

  expect gauged.plus(no_readings) == Totals { ..no_readings, inflow: :at_least(5) }
  expect stock_of(volumes, 101) == ungauged.stock
  expect stock_of(none, 30) == :unknown
}

test "an estimate stands in for a level that wasn't read, and marks any total that it's in" {
  points = [Point { level_mm: 0, volume_m3: 0 }, Point { level_mm: 100, volume_m3: 100 }]
  volumes = VolumeTable(points, 20, 100)
  guessed = stock_of(volumes, none, 50)

  expect guessed == :estimated(Storage { usable: 30, capacity: 80 })
  expect stock_of(volumes, 30, 50).plus(guessed)
    == :estimated(Storage { usable: 40, capacity: 160 })
  expect guessed.plus(stock_of(volumes, none)) == :at_most(Storage { usable: 110, capacity: 160 })
  expect stock_of(volumes, none, 101) == stock_of(volumes, none)
  expect stock_of(volumes, 101, 50) == stock_of(volumes, none)
  expect stock_of(none, none, 50) == :unknown
}
