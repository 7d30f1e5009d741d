// Dates, as the authority counts them.
import settings
import time { Date }
import zone

// In the time zone that main was started in.
pub fn today() -> Date { settings.Given<zone.Zone>.get().to_local(Clock.now()).date }

// Days come from the records or the clock, so they're nowhere near the ends of the calendar.
pub fn shifted(day: Date, days: Int) -> Date {
  day.plus_days(days) else panic("a day near the records is in the calendar")
}

// The same date in another year. The 28th of February stands in for a 29th that it doesn't have.
pub fn in_year(day: Date, year: time.Year) -> Date {
  claim result.year == year and result.month == day.month
  claim result.day == day.day or (day.month == 2 and day.day == 29 and result.day == 28)
  claim if Date.of(year, day.month, day.day) is some(same) { result == same }

  Date { year, month: day.month, day: 1 }.with_day(day.day)
}
