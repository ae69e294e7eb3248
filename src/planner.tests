import random { Rng }
import time
import ./fleet { Bay, Leave, Mechanic, Posting, Vehicle }
import ./lateness { booked_at, lent_until, needlessly_late, needlessly_waiting }
import ./outages
import ./samples { breaks, days_from_now, monday, now_at, oil_visit, small_fleet, standard, tall }
import ./shop_floor
import ./wear { Job }

// Each visit's vehicle and when it leaves its station.
pub fn times(planned: [Visit]) -> List<Text> {
  expect safety.is_safe(small_fleet(), planned)
  visits.in_time_order(planned).map(visit => {
    booking = visit.booking else return "{visit.vehicle} unbooked"
    flag = if visit.is_late(monday.today) { " late" } else { "" }
    "{visit.vehicle} {"{shop_time.starts_at(booking.away.start)}"[5..16]}{flag}"
  })
}

pub fn stand_ins(planned: [Visit]) -> List<Text> {
  planned.filter_map(visit => "{visit.vehicle} {try visit.booking?.stand_in}").sorted()
}

// A major service that takes `days` shop days, with its changeovers.
pub fn long_visit(vehicle: Str, due: Str, days: Int) -> Visit {
  Visit { ..oil_visit(vehicle, due), work_hours: days * 8 - 4 }
}

// Six engines and four reserves, of mixed sizes and duties, with some leave and perhaps a
// breakdown.
pub fn drawn_fleet(edit rng: Rng) -> Fleet {
  var fleet = small_fleet()
  for i in 1..=6 {
    fleet.vehicles["E{i}"] = Vehicle {
      size: standard,
      duties: [if rng.below(4) == 0 { "ladder" } else { "pump" }],
      posting: Posting {
        station: if rng.below(2) == 0 { "north" } else { "south" },
        changeover_hours: 1 + rng.below(3),
      },
    }
  }

  for i in 1..=4 {
    fleet.vehicles["R{i}"] = Vehicle {
      size: if rng.below(3) == 0 { tall } else { standard },
      duties: if rng.below(2) == 0 { ["pump", "ladder"] } else { ["pump"] },
    }
  }

  for i in 0..rng.below(4) {
    day_off = days_from_now(rng.below(10))
    fleet.bays["bay-{i}"] = Bay { max_size: tall }
    fleet.mechanics["M{i}"] = Mechanic { leave: [Leave { first: day_off, last: day_off }] }
  }

  if rng.below(2) == 0 {
    expected_back = days_from_now(rng.below(4))
    breaks(edit fleet, fleet.vehicles.keys()[rng.below(10)], expected_back)
  }

  fleet
}

// Each vehicle has a visit that's due within about a week.
pub fn drawn_visits(edit rng: Rng, fleet: Fleet) -> List<Visit> {
  var wanted = List<Visit>()
  for id in fleet.vehicles.keys() {
    due = days_from_now(rng.below(10))
    wanted.push(Visit { ..oil_visit(id, "{due}"), work_hours: 1 + rng.below(20) })
  }

  rng.shuffle(edit wanted)
  wanted
}

// Most of the reserves and some engines break down, and their repairs are booked.
pub fn with_repairs(edit rng: Rng) -> Fleet {
  var fleet = drawn_fleet(edit rng)
  for id in ["R1", "R2", "R3", "R4", "E1", "E2", "E3"] {
    if fleet.outages.has(id) or rng.below(3) == 0 { continue }
    samples.order_repair(edit fleet, id, 1 + rng.below(12))
  }

  fleet
}

// Which time a visit gets.

test "a visit is booked a week before it's due" {
  expect times(plan(small_fleet(), [oil_visit("E1", "2027-03-24")], [], monday))
    == ["E1 03-17T08:00"]
}

test "two engines take turns with one reserve, and the one that's due first goes first" {
  wanted = [oil_visit("E1", "2027-03-03"), oil_visit("E2", "2027-03-02")]
  expect times(plan(small_fleet(), wanted, [], monday)) == ["E2 03-01T08:00", "E1 03-01T15:00"]
}

test "a visit is booked earlier rather than late" {
  wanted = [long_visit("E1", "2027-04-23", 5), long_visit("E2", "2027-04-23", 6)]
  expect times(plan(small_fleet(), wanted, [], monday)) == ["E2 04-02T08:00", "E1 04-12T08:00"]
}

test "a visit that can't be on time gets the first free time, and is late" {
  wanted = [oil_visit("E1", "2027-03-01"), oil_visit("E2", "2027-03-01")]
  expect times(plan(small_fleet(), wanted, [], monday)) == ["E1 03-01T08:00", "E2 03-01T15:00 late"]
}

test "a visit with no suitable reserve stays on the calendar, unbooked" {
  var fleet = small_fleet()
  fleet.vehicles["E1"].duties = ["ladder"]
  [visit] = plan(fleet, [oil_visit("E1", "2027-03-24")], [], monday) else panic("there's one visit")
  expect visit.booking is none and visit.waiting_for == :reserve
}

test "leave on a weekend doesn't get in the way of work that spans it" {
  var fleet = small_fleet()
  saturday = samples.date("2027-03-06")
  for _, edit mechanic in fleet.mechanics {
    mechanic.leave = [Leave { first: saturday, last: saturday }]
  }

  planned = plan(fleet, [long_visit("E1", "2027-03-09", 7)], [], monday)
  expect safety.is_safe(fleet, planned) and times(planned) == ["E1 03-01T08:00"]
}

// A service with a short cycle, which was last done within the past few days.
fn recent_visit(edit rng: Rng, vehicle: Str) -> Visit {
  job = Job {
    ..samples.job("oil", "{days_from_now(1 + rng.below(40))}"),
    last_done: days_from_now(-rng.below(3)),
  }

  Visit { vehicle, jobs: [job], perform: ["oil"], work_hours: 1 + rng.below(12) }
}

fn with_long_leave(edit rng: Rng) -> Fleet {
  var fleet = drawn_fleet(edit rng)
  away = rng.below(20)
  for _, edit mechanic in fleet.mechanics {
    first = away + rng.below(3)
    mechanic.leave.push(Leave { first: days_from_now(first), last: days_from_now(first + 20) })
  }

  fleet
}

// If a visit leaves before the day that would have it done a week early, or a quarter of its cycle,
// no later day has room for it to be on time.
fn expect_latest_day(fleet: Fleet, visit: Visit, others: [Visit]) {
  booking = visit.booking else return
  Job { due, last_done, .. } = visit.first_job()
  aim = due.plus_days(-min(7, time.days_between(last_done, due) / 4)) else panic("that's a date")
  next_morning = shop_time.hours_on(shop_time.starts_at(booking.away.start).date).end
  length = booking.work.end - booking.away.start
  if next_morning + length > shop_time.hours_on(aim).end { return }

  until = lent_until(fleet, monday)
  for hour in next_morning..shop_time.hours_on(due).end - length + 1 {
    expect booked_at(hour, visit, fleet, others, until) is none
  }
}

test "a visit that goes early takes the latest day, and never the one it was last done" (
  seed: u32,
) {
  set_time_limit(120s)
  var rng = random.new(seed), wanted = List<Visit>(), planned = List<Visit>()
  fleet = with_long_leave(edit rng)
  for id in ["E1", "R1", "E2", "R2", "E3"] {
    wanted.push(recent_visit(edit rng, id))
    earlier = copy planned
    planned = plan(fleet, wanted, earlier, monday)
    expect safety.is_safe(fleet, planned)
    expect needlessly_late(fleet, planned, monday) is none
    expect needlessly_waiting(fleet, planned, monday) is none

    // If others moved, they may have left room since.
    others = planned.filter(it => it.vehicle != id)
    if not others.all(it => earlier.has(it)) { continue }
    for visit in planned.filter(it => it.vehicle == id) { expect_latest_day(fleet, visit, others) }
  }
}

test "whatever is freed, no late visit waits while there's an earlier time for it" (seed: u32) {
  set_time_limit(120s)
  var rng = random.new(seed), planned = List<Visit>()
  var fleet = drawn_fleet(edit rng)
  var wanted = drawn_visits(edit rng, fleet)
  for round in 0..4 {
    // Everyone has leave at first. Then some of it goes, or a visit does.
    for _, edit mechanic in fleet.mechanics {
      if round == 0 {
        mechanic.leave = [Leave { first: monday.today, last: days_from_now(9) }]
      }

      if round > 0 and rng.below(3) == 0 { mechanic.leave = [] }
    }

    _ = wanted.pop()
    planned = plan(fleet, wanted, planned, monday)
    expect planned.size == wanted.size and safety.is_safe(fleet, planned)
    expect needlessly_waiting(fleet, planned, monday) is none
    expect needlessly_late(fleet, planned, monday) is none
    expect_it_stands(fleet, wanted, planned)
  }
}

// When a booking stays put.

test "a booking stands when its due date drifts, until it would be late or far too early" {
  earlier = plan(small_fleet(), [oil_visit("E1", "2027-03-24")], [], monday)
  for (due, expected) in [
    ("2027-03-17", "E1 03-17T08:00"),
    ("2027-04-09", "E1 03-17T08:00"),
    ("2027-03-16", "E1 03-09T08:00"),
    ("2027-04-21", "E1 04-14T08:00"),
  ] {
    expect times(plan(small_fleet(), [oil_visit("E1", due)], earlier, monday)) == [expected]
  }
}

test "a booking gives way to a more urgent visit only if that one would be late" {
  standing = oil_visit("E1", "2027-03-08")
  earlier = plan(small_fleet(), [standing], [], monday)
  expect times(plan(small_fleet(), [standing, oil_visit("E2", "2027-03-02")], earlier, monday))
    == ["E1 03-01T08:00", "E2 03-01T15:00"]
  expect times(plan(small_fleet(), [standing, oil_visit("E2", "2027-03-01")], earlier, monday))
    == ["E2 03-01T08:00", "E1 03-01T15:00"]
}

test "a visit that wasn't started on time is booked again" {
  wanted = [oil_visit("E1", "2027-03-08")]
  earlier = plan(small_fleet(), wanted, [], monday)
  expect times(plan(small_fleet(), wanted, earlier, now_at("2027-03-01T08:59")))
    == ["E1 03-01T08:00"]
  expect times(plan(small_fleet(), wanted, earlier, now_at("2027-03-01T09:00")))
    == ["E1 03-01T09:00"]
}

test "work that runs over pushes back the next visit that needs its reserve" {
  var fleet = small_fleet()
  [first, second] = plan(
    fleet,
    [oil_visit("E1", "2027-03-01"), oil_visit("E2", "2027-03-02")],
    [],
    monday,
  ) else panic("there are two visits")
  shop_floor.start_visit(edit fleet, first, first.booking else panic("it's booked"), monday)

  later = now_at("2027-03-02T11:00")
  outages.settle(edit fleet, later)
  expect times(plan(fleet, [oil_visit("E2", "2027-03-02")], [second], later))
    == ["E2 03-02T14:00 late"]
}

fn would_still_do(booking: Booking, visit: Visit) -> Bool {
  days_early = time.days_between(shop_time.ends_at(booking.work.end).date, visit.first_job().due)
  0 <= days_early < 30 and booking.work.end - booking.work.start == visit.work_hours
}

// One due date changes at a time. They're all three weeks off or more, so there's always room.
test "however jobs are regrouped, none is booked afresh while its booking would do" (seed: u32) {
  var rng = random.new(seed), planned = List<Visit>()
  var jobs = samples.catalog().services.keys().map(service => samples.job(service, "2027-05-20"))
  for _ in 0..40 {
    jobs[rng.below(jobs.size)].due = days_from_now(21 + rng.below(70))
    by_due = jobs.sorted_by(it => it.due)
    wanted = visits.fold(samples.catalog(), "E1", by_due, monday.today, (_, _) => false)
    earlier = copy planned
    planned = plan(small_fleet(), wanted, earlier, monday)
    for was in earlier {
      booking = was.booking else panic("there's room")
      afresh = planned.filter(visit => not earlier.any(it => it.booking == visit.booking))
      heirs =
        afresh.filter(it => it.jobs.any(job => was.jobs.any(its => its.service == job.service)))
      expect planned.any(it => it.booking == booking)
        or not heirs.any(visit => would_still_do(booking, visit))
    }
  }
}

test "a service that's done again is planned as if it had never had a booking" (seed: u32) {
  var rng = random.new(seed)
  fleet = drawn_fleet(edit rng)
  var visit = recent_visit(edit rng, "E1")
  visit.jobs[0].last_done = days_from_now(-3 - rng.below(20))

  // One that it includes may come along, and stay as it was.
  if rng.below(2) == 0 {
    visit.jobs = visit.jobs + [samples.job("brakes", "2027-08-01")]
  }

  earlier = plan(fleet, [visit], [], monday)

  renewed = recent_visit(edit rng, "E1").jobs[0]
  visit.jobs[0] = renewed
  expect plan(fleet, [visit], earlier, monday) == plan(fleet, [visit], [], monday)
}

test "when a service is done again, the other jobs of its visit keep their booking" {
  pump = samples.job("pump", "2027-03-26")
  both = Visit { ..oil_visit("E1", "2027-03-24"), jobs: [samples.job("oil", "2027-03-24"), pump] }
  renewed = Job { ..samples.job("oil", "2027-04-02"), last_done: samples.date("2026-03-10") }
  earlier = plan(small_fleet(), [both], [], monday)
  expect times(plan(small_fleet(), [Visit { ..both, jobs: [pump, renewed] }], earlier, monday))
    == ["E1 03-17T08:00"]
}

// A calendar is replaced only by one that's less late.
fn expect_it_stands(fleet: Fleet, wanted: [Visit], planned: [Visit]) {
  again = plan(fleet, wanted, planned, monday)
  is_less_late = total_hours_late(again) < total_hours_late(planned)
  expect is_less_late or again.all(visit => planned.has(visit))
}

test "an overloaded shop's bookings aren't moved when nothing has changed" {
  var rng = random.new(370_431_785)
  fleet = drawn_fleet(edit rng)
  wanted = drawn_visits(edit rng, fleet)
  expect_it_stands(fleet, wanted, plan(fleet, wanted, plan(fleet, wanted[..5], [], monday), monday))
}

fn expect_each_calendar_stands(seed: u32) {
  var rng = random.new(seed), planned = List<Visit>()
  fleet = drawn_fleet(edit rng)
  var wanted = drawn_visits(edit rng, fleet)
  for visit in drawn_visits(edit rng, fleet) {
    due = days_from_now(rng.below(20))
    wanted.push(Visit { ..visit, jobs: [samples.job("pump", "{due}")], perform: ["pump"] })
  }

  for count in 1..=wanted.size {
    planned = plan(fleet, wanted[..count], planned, monday)
    expect_it_stands(fleet, wanted[..count], planned)
  }
}

test "however work comes due, planning again moves nothing unless that's less late" (seed: u32) {
  set_time_limit(120s)
  expect_each_calendar_stands(seed)
}

test "planning again doesn't make two late visits that are due on one day trade places" {
  expect_each_calendar_stands(3_287_573_006)
}
