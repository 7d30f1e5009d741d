import ./day_totals
import ./samples { date, history_of, reading, unchanged }

test "a season runs from the latest of its starting months" {
  expect start_of(date("2027-02-28"), [12, 3, 9, 6]) == date("2026-12-01")
  expect start_of(date("2027-03-01"), [12, 3, 9, 6]) == date("2027-03-01")
  expect start_of(date("2027-11-30"), [12, 3, 9, 6]) == date("2027-09-01")
  expect start_of(date("2027-09-30"), [10]) == date("2026-10-01")
}

test "a gap is reported, and doesn't make a season rank drier" {
  past = history_of("2025-12-01", "2027-01-09", day => {
    if day == date("2026-12-25") { day_totals.no_readings } else { reading(500 + day.day, 10) }
  })

  so_far = totals(unchanged(past), date("2027-01-09"), [12, 6])
  expect so_far.inflow_m3 == 390 and so_far.days_read == 39 and so_far.days_missing == 1
  expect so_far.storage_change_m3 == -21
  expect so_far.inflow_rank?.years_equal == 1 and so_far.inflow_rank?.percentile == 50
}

test "a season with no readings has no totals" {
  past = history_of("2027-01-09", "2027-01-09", _ => day_totals.no_readings)
  so_far = totals(unchanged(past), date("2027-01-09"), [1])
  expect so_far.inflow_m3 is none and so_far.storage_change_m3 is none and so_far.days_missing == 9
}
