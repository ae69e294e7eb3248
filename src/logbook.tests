import ./samples { catalog, date, reading }

const today = date("2027-03-01")

fn serviced_in_january() -> Logbook {
  done = reading("2027-01-01", 1_000, 10)
  Logbook { last_done: Map.of(catalog().services.keys(), id => (id, done)) }
}

test "a reading has to fit between those before and after it" {
  var book = serviced_in_january()
  book.record(reading("2027-03-01", 2_000, 20), today)
  book.record(reading("2027-02-01", 1_000, 20), today)
  expect book.readings.map(it => it.miles) == [1_000, 2_000]

  expect book.record(reading("2027-01-15", 999, 10), today) fails :against_service("oil", _)
  expect book.record(reading("2027-02-15", 2_001, 20), today) fails :runs_backward
  expect book.record(reading("2027-02-15", 1_500, 19.9), today) fails :runs_backward
  expect book.record(reading("2027-03-02", 2_000, 20), today) fails :in_the_future
}

test "a mistyped reading is corrected by another for the same day" {
  var book = serviced_in_january()
  book.record(reading("2027-02-01", 150_000, 15), today)
  book.record(reading("2027-02-01", 1_500, 15), today)
  expect book.readings == [reading("2027-02-01", 1_500, 15)]
}

test "the date of a last service can be corrected, but not against the other readings" {
  var book = Logbook {}
  book.set_last_done("oil", reading("2027-01-01", 90_000, 10), today)
  book.set_last_done("oil", reading("2027-01-02", 9_000, 10), today)
  expect book.set_last_done("pump", reading("2027-02-01", 8_000, 10), today) fails :against_service(
    "oil",
    _,
  )
  expect book.last_done.keys() == ["oil"]
}

test "only the recent readings are kept, and the one before them" {
  var book = Logbook {}
  for day in ["2026-09-01", "2026-11-30", "2026-12-01", "2027-03-01"] {
    book.record(reading(day, 1, 1), today)
  }

  expect book.readings.map(it => "{it.date}") == ["2026-11-30", "2026-12-01", "2027-03-01"]
}

test "a major service resets its parts and leaves the rest" {
  var book = serviced_in_january()
  book.complete(catalog(), ["major"], reading("2027-03-01", 2_000, 20))
  expect book.last_done.filter_map((id, done) => if done.date == today { some(id) } else { none })
    == ["oil", "brakes", "major"]
}

test "a service doesn't put the vehicle on schedules that it wasn't on" {
  var book = Logbook {}
  book.set_last_done("major", reading("2027-01-01", 1_000, 10), today)
  book.complete(catalog(), ["major"], reading("2027-03-01", 2_000, 20))
  expect book.last_done.keys() == ["major"]
}
