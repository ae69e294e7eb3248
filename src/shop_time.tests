import ./samples { date, now_at }

fn hour_at(time: Str) -> Text { "{starts_at(now_at(time).hour)}" }

test "a time in the shop's day is in that hour, and any other is in the next that it's open" {
  expect hour_at("2027-03-01T09:59") == "2027-03-01T09:00:00"
  expect hour_at("2027-03-01T03:00") == "2027-03-01T08:00:00"
  expect hour_at("2027-03-01T16:00") == "2027-03-02T08:00:00"
  expect hour_at(each("2027-03-05T16:30", "2027-03-06T12:00", "2027-03-07T23:00"))
    == "2027-03-08T08:00:00"
}

test "work that's begun on Friday goes on after the weekend" {
  start = now_at("2027-03-05T14:00").hour
  expect "{ends_at(start + 2)}" == "2027-03-05T16:00:00"
  expect "{ends_at(start + 3)}" == "2027-03-08T09:00:00"
}

test "the date and the hour are the shop's local ones" {
  denver = zone.parse_posix("MST7MDT,M3.2.0,M11.1.0") else panic("that's a zone")
  expect Now(now_at("2027-03-02T03:00").at, denver).today == date("2027-03-01")
  expect "{starts_at(Now(now_at("2027-03-15T16:00").at, denver).hour)}" == "2027-03-15T10:00:00"
}

test "each weekday has eight hours of its own, and a weekend has none" {
  for day in date("2026-12-01").through(date("2028-03-31")) {
    open = hours_on(day)
    expect open.end - open.start == if day.weekday() <= 5 { 8 } else { 0 }
    for hour in open.start..open.end {
      expect starts_at(hour).date == day and ends_at(hour + 1).date == day
    }
  }
}
