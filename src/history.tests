import ./samples { date, history_of, reading }

test "the mean inflow goes by the days that were read, if there are 24 in 30" {
  past = history_of("2026-01-01", "2026-01-31", day => {
    match day.day {
      1 => reading(500, 340)
      2..=7 => no_readings
      else => reading(500, 100)
    }
  })

  expect past.mean_inflow(date("2026-01-29")) is none
  expect past.mean_inflow(date("2026-01-30")) == 110
  expect past.mean_inflow(date("2026-01-31")) == 100
}
