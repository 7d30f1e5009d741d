import ./samples { date, history_of, reading }
import ./day_totals

test "a percentile is the share of years that were lower, with ties as half" {
  expect rank(1, [30, 10, 20])?.percentile == 0
  expect rank(15, [30, 10, 20])?.percentile == 33.33
  expect rank(20, [30, 10, 20])?.percentile == 50
  expect rank(31, [30, 10, 20])?.percentile == 100
  expect rank(7, [7, 7, 7])?.percentile == 50
  expect rank(7, []) is none
}

test "half full is normal in autumn and a record low in spring" {
  past = history_of("2020-01-01", "2026-12-31", day => {
    reading(if day.year < 2026 and day.month <= 6 { 900 } else { 500 })
  })

  expect of_storage(past, date("2026-04-15"))?.percentile == 0
  expect of_storage(past, date("2026-10-15"))?.percentile == 50
}

test "later years, and years without a reading, are left out" {
  past = history_of("2020-06-01", "2026-12-31", day => {
    if day.year == 2022 { day_totals.no_readings } else { reading(day.year - 2000) }
  })

  expect of_storage(past, date("2024-03-01"))
    == Rank { value_m3: 24, years_lower: 2, years_equal: 0, years_higher: 0, percentile: 100 }
  expect of_storage(past, date("2021-03-01")) is none
}

test "a leap day is compared with the last day of February" {
  past = history_of("2020-01-01", "2024-03-01", day => reading(day.day))
  leap_day = of_storage(past, date("2024-02-29"))
  expect leap_day?.years_equal == 1 and leap_day?.years_lower == 3
  expect of_storage(past, date("2024-03-01"))?.years_equal == 4
}
