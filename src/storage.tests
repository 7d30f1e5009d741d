fn points(rows: [(Level, Volume)]) -> List<Point> {
  rows.map(((level_mm, volume_m3)) => Point { level_mm, volume_m3 })
}

test "usable water is what lies between the outlet and the full level" {
  volumes = VolumeTable(points([(0, 0), (1000, 100), (2000, 1100), (3000, 4100)]), 500, 2500)
  expect volumes.capacity() == 2550
  expect volumes.usable(each(-20, 0, 499, 500, 509)) == 0
  expect volumes.usable(510) == 1
  expect volumes.usable(1000) == 50
  expect volumes.usable(1500) == 550
  expect volumes.usable(each(2500, 3000)) == 2550
  expect volumes.usable(3001) is none
}

test "the volumes at the level and at the outlet are each rounded down" {
  volumes = VolumeTable(points([(0, 0), (1000, 100)]), 509, 1000)
  expect volumes.capacity() == 50
  expect volumes.usable(509) == 0
  expect volumes.usable(each(510, 519)) == 1
}

test "the widest table doesn't overflow" {
  rows = points([(-1_000_000, 0), (9_000_000, 500_000_000_000)])
  expect VolumeTable(rows, -1_000_000, 9_000_000).usable(8_999_999) == 499_999_950_000
}

test "a table that makes no sense is refused" {
  expect VolumeTable([], 0, 10) fails :too_few_points
  expect VolumeTable(points([(0, 0), (0, 5), (10, 9)]), 0, 10) fails :not_rising
  expect VolumeTable(points([(0, 0), (5, 9), (10, 8)]), 0, 10) fails :not_rising
  expect VolumeTable(points([(0, 0), (10, 9)]), -1, 10) fails :not_covered
  expect VolumeTable(points([(0, 0), (10, 9)]), 0, 11) fails :not_covered
  expect VolumeTable(points([(0, 0), (10, 9)]), 7, 3) fails :no_capacity
  expect VolumeTable(points([(0, 9), (10, 9)]), 0, 10) fails :no_capacity
}

test "a full pond doesn't hide an empty lake" {
  pond = Storage { usable: 100, capacity: 100 }
  lake = Storage { usable: 0, capacity: 9900 }
  expect pond.plus(lake).fullness() == 1
}
