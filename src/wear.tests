import ./samples { catalog, date, reading }

// When the oil service is due, and why, if it was last done on 1 January at 1,000 miles and 10
// hours.
fn oil_due(readings: [Reading]) -> Text {
  book = Logbook { readings, last_done: Map.of_pairs([("oil", reading("2027-01-01", 1_000, 10))]) }
  [job] = project(catalog(), book) else panic("there's one service")
  "{job.due} {job.trigger.name}"
}

test "whichever of mileage, pump hours and time comes first sets the date" {
  expect oil_due([reading("2027-01-11", 2_000, 20)]) == "2027-02-20 mileage"
  expect oil_due([reading("2027-01-11", 2_000, 60)]) == "2027-02-10 pump_hours"
  expect oil_due([reading("2027-01-11", 1_010, 11)]) == "2027-06-30 time"
}

test "a vehicle that has no readings or stands idle is due by time" {
  expect oil_due([]) == "2027-06-30 time"
  expect oil_due([reading("2027-03-01", 1_000, 10)]) == "2027-06-30 time"
  expect oil_due([reading("2027-01-01", 1_200, 10)]) == "2027-06-30 time"
}

test "part of a day's wear doesn't earn another day" {
  expect oil_due([reading("2027-01-11", 2_001, 10)]) == "2027-02-19 mileage"
}

test "a meter at its limit is due that day, and one that's over was due before" {
  expect oil_due([reading("2027-02-01", 6_000, 10)]) == "2027-02-01 mileage"
  expect oil_due([reading("2027-02-01", 6_001, 10)]) == "2027-01-31 mileage"
  expect oil_due([reading("2027-02-01", 1_000, 210.1), reading("2027-03-01", 1_000, 300)])
    == "2027-01-31 pump_hours"
}

test "recent use counts, and not a quiet spell long ago" {
  expect oil_due([reading("2027-05-01", 1_000, 10), reading("2027-05-15", 3_800, 10)])
    == "2027-05-26 mileage"
}

test "one busy day isn't taken for a trend" {
  expect oil_due([reading("2027-05-01", 1_000, 10), reading("2027-05-02", 1_200, 10)])
    == "2027-06-30 time"
}

test "a service with only a mileage interval has no date until the vehicle moves" {
  tires = Service { every_miles: 10_000_000, work_hours: 1 }
  only_tires = Catalog { services: Map.of_pairs([("tires", tires)]) }
  var book = Logbook { last_done: Map.of_pairs([("tires", reading("2027-01-01", 0, 0))]) }
  expect project(only_tires, book).is_empty()

  book.readings = [reading("2027-03-01", 1, 0)]  // At this rate it's due after the year 9999.
  expect project(only_tires, book).is_empty() and undated(only_tires, book) == ["tires"]

  book.readings = [reading("2027-03-01", 300, 0)]  // And at this one, in about 5,000 years.
  expect undated(only_tires, book).is_empty()
}

test "steady use is due on the last day that a day-by-day count stays within the interval" (
  miles_a_day: u8,
  days_read: u8,
) {
  start = date("2027-01-01")
  days = Int(days_read) % 19 + 1
  read_on = start.plus_days(days) else panic("that's a date")

  var last_day = 0
  while last_day < 180 and (last_day + 1) * miles_a_day <= 5_000 { last_day += 1 }

  due = oil_due([Reading { date: read_on, miles: 1_000 + days * miles_a_day, pump_hours: 10 }])
  expect due.starts_with("{start.plus_days(last_day) else panic("that's a date")}")
}
