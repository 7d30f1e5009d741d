import ./day_totals
import ./samples { date, history_of, reading }

test "years are compared by both storage and inflow" {
  past = history_of("2021-01-01", "2026-04-30", day => {
    match day.year {
      2021 => if day.month <= 4 { reading(490, 10) } else { reading(120, 0) }
      2022 => reading(540, 10)
      2023 => reading(490, 11)
      2024 => reading(500, 50)
      2025 => reading(900, 10)
      else => reading(500, 10)
    }
  })

  found = closest(past, date("2026-04-30"))
  expect found.map(each => (each.year, each.difference_m3)) == [(2021, 10), (2023, 40), (2022, 40)]
  expect found[0].fullness_percent == 49 and found[0].fullness_90_days_later_percent == 12
}

test "a year with few readings isn't called similar" {
  past = history_of("2024-01-01", "2026-04-30", day => {
    if day.year == 2025 and day.day <= 7 {
      day_totals.Totals { stock: :unknown, inflow: :measured(10) }
    } else {
      reading(500)
    }
  })

  expect closest(past, date("2026-04-30")).map(similar => similar.year) == [2024]
  expect closest(past, date("2024-04-30")).is_empty()
}
