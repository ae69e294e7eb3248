import ./samples { now_at, oil_visit, small_fleet }
import ./fleet { Leave }
import ./outages

const now = now_at("2027-03-01T08:00")

// Each visit's vehicle and when it leaves its station.
fn times(planned: [Visit]) -> List<Text> {
  expect safety.is_safe(small_fleet(), planned)
  visits.in_time_order(planned).map(visit => {
    booking = visit.booking else return "{visit.vehicle} unbooked"
    flag = if visit.is_late(now.today) { " late" } else { "" }
    "{visit.vehicle} {"{shop_time.starts_at(booking.away.start)}"[5..16]}{flag}"
  })
}

// A major service that takes `days` shop days, with its changeovers.
fn long_visit(vehicle: Str, due: Str, days: Int) -> Visit {
  Visit { ..oil_visit(vehicle, due), work_hours: days * 8 - 4 }
}

test "a visit is booked a week before it's due" {
  expect times(plan(small_fleet(), [oil_visit("E1", "2027-03-24")], [], now)) == ["E1 03-17T08:00"]
}

test "two engines take turns with one reserve, and the one that's due first goes first" {
  wanted = [oil_visit("E1", "2027-03-03"), oil_visit("E2", "2027-03-02")]
  expect times(plan(small_fleet(), wanted, [], now)) == ["E2 03-01T08:00", "E1 03-01T15:00"]
}

test "a visit is booked earlier rather than late" {
  wanted = [long_visit("E1", "2027-04-23", 5), long_visit("E2", "2027-04-23", 6)]
  expect times(plan(small_fleet(), wanted, [], now)) == ["E2 04-02T08:00", "E1 04-12T08:00"]
}

test "a visit that can't be on time gets the first free time, and is late" {
  wanted = [oil_visit("E1", "2027-03-01"), oil_visit("E2", "2027-03-01")]
  expect times(plan(small_fleet(), wanted, [], now)) == ["E1 03-01T08:00", "E2 03-01T15:00 late"]
}

test "a visit with no suitable reserve stays on the calendar, unbooked" {
  var fleet = small_fleet()
  fleet.vehicles["E1"].duties = ["ladder"]
  [visit] = plan(fleet, [oil_visit("E1", "2027-03-24")], [], now) else panic("there's one visit")
  expect visit.booking is none and visit.waiting_for == :reserve
}

test "a booking stands when its due date drifts, until it would be late or far too early" {
  earlier = plan(small_fleet(), [oil_visit("E1", "2027-03-24")], [], now)
  for (due, expected) in [
    ("2027-03-17", "E1 03-17T08:00"),
    ("2027-04-09", "E1 03-17T08:00"),
    ("2027-03-16", "E1 03-09T08:00"),
    ("2027-04-21", "E1 04-14T08:00"),
  ] {
    expect times(plan(small_fleet(), [oil_visit("E1", due)], earlier, now)) == [expected]
  }
}

test "a booking gives way to a more urgent visit only if that one would be late" {
  standing = oil_visit("E1", "2027-03-08")
  earlier = plan(small_fleet(), [standing], [], now)
  expect times(plan(small_fleet(), [standing, oil_visit("E2", "2027-03-02")], earlier, now))
    == ["E1 03-01T08:00", "E2 03-01T15:00"]
  expect times(plan(small_fleet(), [standing, oil_visit("E2", "2027-03-01")], earlier, now))
    == ["E2 03-01T08:00", "E1 03-01T15:00"]
}

test "a visit that wasn't started on time is booked again" {
  wanted = [oil_visit("E1", "2027-03-08")]
  earlier = plan(small_fleet(), wanted, [], now)
  expect times(plan(small_fleet(), wanted, earlier, now_at("2027-03-01T08:59")))
    == ["E1 03-01T08:00"]
  expect times(plan(small_fleet(), wanted, earlier, now_at("2027-03-01T09:00")))
    == ["E1 03-01T09:00"]
}

test "work that runs over pushes back the next visit that needs its reserve" {
  var fleet = small_fleet()
  [first, second] = plan(
    fleet,
    [oil_visit("E1", "2027-03-01"), oil_visit("E2", "2027-03-02")],
    [],
    now,
  ) else panic("there are two visits")
  outages.start_visit(edit fleet, first, first.booking else panic("it's booked"), now)

  later = now_at("2027-03-02T11:00")
  outages.settle(edit fleet, later)
  expect times(plan(fleet, [oil_visit("E2", "2027-03-02")], [second], later))
    == ["E2 03-02T14:00 late"]
}

test "a reserve that a stranded station is waiting for isn't promised to a visit" {
  var fleet = small_fleet()
  fleet.vehicles["E3"] = fleet.vehicles["E1"]
  for (vehicle, back) in [("E1", "2027-03-02"), ("E3", "2027-03-10")] {
    breakdown = outages.Breakdown { problem: "no start", expected_back: samples.date(back) }
    outages.break_down(edit fleet, vehicle, breakdown, now)
  }

  expect times(plan(fleet, [oil_visit("E2", "2027-03-05")], [], now)) == ["E2 03-11T10:00 late"]
}

test "leave on a weekend doesn't get in the way of work that spans it" {
  var fleet = small_fleet()
  saturday = samples.date("2027-03-06")
  for _, edit mechanic in fleet.mechanics {
    mechanic.leave = [Leave { first: saturday, last: saturday }]
  }

  planned = plan(fleet, [long_visit("E1", "2027-03-09", 7)], [], now)
  expect safety.is_safe(fleet, planned) and times(planned) == ["E1 03-01T08:00"]
}
