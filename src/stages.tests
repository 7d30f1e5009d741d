// A digit is a day that triggers that stage, and ? is one with a missing reading. On an m, the zone
// is over stage 2's trigger, but not by the margin.
fn days_of(story: Str) -> List<Evidence> {
  story.bytes.map(mark => match mark {
    '?' => Evidence { can_count: false, triggered: :normal, held: :normal, needed: 3 }
    'm' => Evidence { can_count: true, triggered: :normal, held: :warning, needed: 3 }
    else => {
      stage = Stage.all[mark - '0']
      Evidence { can_count: true, triggered: stage, held: stage, needed: 3 }
    }
  })
}

fn digits(days: [Evidence]) -> Text { replay(days).map(day => "{Int(day.stage)}").join("") }

test "a stage tightens on the day, by as many steps as it takes" {
  expect digits(days_of("00144")) == "00144"
  expect digits([]) == ""
}

test "a stage eases on the last day of a recovery" { expect digits(days_of("20000")) == "22200" }

test "a relapse, a missing reading or a day inside the margin restarts the recovery" {
  expect digits(days_of(each("2002000", "200?000", "200m000"))) == "2222220"
  expect digits(days_of("2??????")) == "2222222"
}

test "neither a missing reading nor the margin tightens a stage" {
  expect digits(days_of("0?mm0")) == "00000"
}

test "a stage eases only as far as the whole recovery supports" {
  expect digits(days_of("4121000")) == "4442210"
}

test "a confirmed stage stands after its readings are gone" {
  var days = days_of("???000")
  days[1].confirmed = :severe
  expect digits(days) == "033330"
}

test "a confirmation takes the place of earlier ones, but not of what the readings call for" {
  var days = days_of("1?????")
  days[1].confirmed = :severe
  days[4].confirmed = :normal
  expect digits(days) == "133311"
}

test "the days of a recovery are counted back to the last setback" {
  expect days_recovered(days_of("200?01"), :warning) == 2
  expect days_recovered(days_of("200m"), :warning) == 0
  expect days_recovered(days_of("000"), :normal) == 0
}

test "a change restarts a recovery, wherever it falls" {
  for (day, shown, counted) in [(1, "222000", 5), (2, "222200", 4), (3, "222220", 3)] {
    var days = days_of("200000")
    days[day].has_change = true
    expect digits(days) == shown and days_recovered(days, :warning) == counted
  }
}

test "a change to a shorter recovery can't use the days before it" {
  var days = days_of("20000")
  days[2].has_change = true
  for edit day in days[2..] { day.needed = 2 }
  expect digits(days) == "22200"
}
