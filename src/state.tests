// These tests break the rules in `State.rules` on purpose. The routes never do, so nothing else
// would notice if one were weakened.
import ./outages { Breakdown }
import ./samples { now_at, oil_visit, reading, small_fleet }
import ./shop_time { Span }
import ./visits { Booking }

// The small fleet, where Ann is on the north station's crew.
fn department() -> State {
  var state = State {}
  sample = small_fleet()
  for id, station in sample.stations { state.stations.put(id, station) }
  for id, bay in sample.bays { state.bays.put(id, bay) }
  for id, mechanic in sample.mechanics { state.mechanics.put(id, mechanic) }
  for id, vehicle in sample.vehicles {
    state.vehicles.put(id, vehicle)
    state.logbooks.put(id, Logbook {})
  }

  state.crews.put("ann", Crew { name: "ann", station: "north" })
  state
}

// The name of the rule that stops Ann from making this edit, or "" if none does.
fn broken_rule(make_edit: fn(edit State)) -> Text {
  before = department()
  var after = copy before, tx = saved_state.fake_tx("ann", Moment.epoch())
  make_edit(edit after)
  saved_state.run_rules(before, after, edit tx)
  if tx.broken_rule is some(rule) { "{rule.text()}" } else { "" }
}

test "only the chief edits the registers" {
  expect broken_rule(state => state.bays.remove("B1")).contains("only the chief")
  expect broken_rule(state => state.crews.put("ann", Crew { name: "ann", station: "south" }))
    .contains("only the chief")
}

test "a crew only adds readings, for its own vehicles" {
  taken = reading("2027-03-01", 1, 1)
  with_reading = Logbook { readings: [taken] }
  with_service = Logbook { last_done: Map.of_pairs([("oil", taken)]) }
  expect broken_rule(state => state.logbooks.put("E1", with_reading)) == ""
  expect broken_rule(state => state.logbooks.put("E2", with_reading)).contains("only adds readings")
  expect broken_rule(state => state.logbooks.put("E1", with_service)).contains("only adds readings")
}

test "a visit that leaves its station uncovered isn't saved" {
  work = Span { start: 10, end: 13 }
  booking = Booking { bay: "B1", mechanic: "ada", stand_in: "R1", work, away: work.widened(2) }
  covered = Visit { ..oil_visit("E1", "2027-03-31"), booking }
  uncovered = Visit { ..covered, booking: Booking { ..booking, stand_in: none } }
  expect broken_rule(state => state.set_planned([covered])) == ""
  expect broken_rule(state => state.set_planned([uncovered])).contains("uncovered")
}

test "only the chief starts and completes visits" {
  now = now_at("2027-03-01T08:00")
  outage = Outage {
    cause: :returning(now.at),
    since: now,
    station: "north",
    stand_in: "R1",
    free_from: now.hour,
  }

  expect broken_rule(state => state.outages.put("E1", outage)).contains("only the chief takes")
}

fn break_down(edit state: State, vehicle: Str, tells_chief: Bool) {
  now = now_at("2027-03-01T08:00")
  before = state.calendar(now.today)
  breakdown = Breakdown { problem: "no start", expected_back: none }
  var fleet = state.fleet()
  outages.break_down(edit fleet, vehicle, breakdown, now) catch _ { panic("it's in service") }
  state.set_outages(fleet.outages)
  if tells_chief and calendar.revise(before, state.calendar(now.today), now.at) is some(revision) {
    state.add_revision(revision)
  }
}

test "a crew reports only its own breakdowns" {
  expect broken_rule(state => break_down(edit state, "E2", true)).contains("own breakdowns")
  expect broken_rule(state => break_down(edit state, "E1", true)) == ""
}

test "a breakdown isn't saved without a revised calendar" {
  expect broken_rule(state => break_down(edit state, "E1", false)).contains("revised calendar")
}

test "the latest 100 revisions are kept" {
  var state = State {}
  now = now_at("2027-03-01T08:00")
  for _ in 0..102 {
    state.add_revision(Revision {
      at: now.at,
      because_of: [],
      moves: [],
      calendar: state.calendar(now.today),
    })
  }

  expect state.revisions.size() == 100 and state.revisions.has(3) and state.last_revision() == 102
}
