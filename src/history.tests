import ./storage { Point }

test "a reservoir without a level is taken to be at most full, and never empty" {
  points = [Point { level_mm: 0, volume_m3: 0 }, Point { level_mm: 100, volume_m3: 100 }]
  volumes = VolumeTable(points, 20, 100)
  gauged = Totals { stock: stock_of(volumes, 30), inflow: 5 }
  ungauged = Totals { stock: stock_of(volumes, none), inflow: none }

  expect gauged.plus(gauged)
    == Totals { stock: :measured(Storage { usable: 20, capacity: 160 }), inflow: 10 }
  expect gauged.plus(ungauged)
    == Totals { stock: :at_most(Storage { usable: 90, capacity: 160 }), inflow: none }
  expect gauged.plus(no_readings) == no_readings
  expect stock_of(volumes, 101) == ungauged.stock
  expect stock_of(none, 30) == :unknown
}
