import random { Rng }
import time
import zone { Zone }
import ./backlog
import ./breakdowns
import ./fleet { Bay, Leave, Mechanic, Posting, Vehicle }
import ./lateness { booked_at, jumps_the_queue, lent_until, needlessly_late, needlessly_waiting }
import ./outages
import ./repairs
import ./samples { breaks, days_from_now, monday, now_at, oil_visit, small_fleet, standard, tall }
import ./shop_floor
import ./wear { Job }

// Each visit's vehicle and when it leaves its station.
fn times(planned: [Visit]) -> List<Text> {
  expect safety.is_safe(small_fleet(), planned)
  visits.in_time_order(planned).map(visit => {
    booking = visit.booking else return "{visit.vehicle} unbooked"
    flag = if visit.is_late(monday.today) { " late" } else { "" }
    "{visit.vehicle} {"{shop_time.starts_at(booking.away.start)}"[5..16]}{flag}"
  })
}

// A major service that takes `days` shop days, with its changeovers.
fn long_visit(vehicle: Str, due: Str, days: Int) -> Visit {
  Visit { ..oil_visit(vehicle, due), work_hours: days * 8 - 4 }
}

test "a visit is booked a week before it's due" {
  expect times(plan(small_fleet(), [oil_visit("E1", "2027-03-24")], [], monday))
    == ["E1 03-17T08:00"]
}

test "two engines take turns with one reserve, and the one that's due first goes first" {
  wanted = [oil_visit("E1", "2027-03-03"), oil_visit("E2", "2027-03-02")]
  expect times(plan(small_fleet(), wanted, [], monday)) == ["E2 03-01T08:00", "E1 03-01T15:00"]
}

test "a visit is booked earlier rather than late" {
  wanted = [long_visit("E1", "2027-04-23", 5), long_visit("E2", "2027-04-23", 6)]
  expect times(plan(small_fleet(), wanted, [], monday)) == ["E2 04-02T08:00", "E1 04-12T08:00"]
}

test "a visit that can't be on time gets the first free time, and is late" {
  wanted = [oil_visit("E1", "2027-03-01"), oil_visit("E2", "2027-03-01")]
  expect times(plan(small_fleet(), wanted, [], monday)) == ["E1 03-01T08:00", "E2 03-01T15:00 late"]
}

test "a visit with no suitable reserve stays on the calendar, unbooked" {
  var fleet = small_fleet()
  fleet.vehicles["E1"].duties = ["ladder"]
  [visit] = plan(fleet, [oil_visit("E1", "2027-03-24")], [], monday) else panic("there's one visit")
  expect visit.booking is none and visit.waiting_for == :reserve
}

test "a booking stands when its due date drifts, until it would be late or far too early" {
  earlier = plan(small_fleet(), [oil_visit("E1", "2027-03-24")], [], monday)
  for (due, expected) in [
    ("2027-03-17", "E1 03-17T08:00"),
    ("2027-04-09", "E1 03-17T08:00"),
    ("2027-03-16", "E1 03-09T08:00"),
    ("2027-04-21", "E1 04-14T08:00"),
  ] {
    expect times(plan(small_fleet(), [oil_visit("E1", due)], earlier, monday)) == [expected]
  }
}

test "a booking gives way to a more urgent visit only if that one would be late" {
  standing = oil_visit("E1", "2027-03-08")
  earlier = plan(small_fleet(), [standing], [], monday)
  expect times(plan(small_fleet(), [standing, oil_visit("E2", "2027-03-02")], earlier, monday))
    == ["E1 03-01T08:00", "E2 03-01T15:00"]
  expect times(plan(small_fleet(), [standing, oil_visit("E2", "2027-03-01")], earlier, monday))
    == ["E2 03-01T08:00", "E1 03-01T15:00"]
}

test "a visit that wasn't started on time is booked again" {
  wanted = [oil_visit("E1", "2027-03-08")]
  earlier = plan(small_fleet(), wanted, [], monday)
  expect times(plan(small_fleet(), wanted, earlier, now_at("2027-03-01T08:59")))
    == ["E1 03-01T08:00"]
  expect times(plan(small_fleet(), wanted, earlier, now_at("2027-03-01T09:00")))
    == ["E1 03-01T09:00"]
}

test "work that runs over pushes back the next visit that needs its reserve" {
  var fleet = small_fleet()
  [first, second] = plan(
    fleet,
    [oil_visit("E1", "2027-03-01"), oil_visit("E2", "2027-03-02")],
    [],
    monday,
  ) else panic("there are two visits")
  shop_floor.start_visit(edit fleet, first, first.booking else panic("it's booked"), monday)

  later = now_at("2027-03-02T11:00")
  outages.settle(edit fleet, later)
  expect times(plan(fleet, [oil_visit("E2", "2027-03-02")], [second], later))
    == ["E2 03-02T14:00 late"]
}

test "a reserve that a stranded station is waiting for isn't promised to a visit" {
  var fleet = small_fleet()
  fleet.vehicles["E3"] = fleet.vehicles["E1"]
  for (vehicle, back) in [("E1", "2027-03-02"), ("E3", "2027-03-10")] {
    breaks(edit fleet, vehicle, samples.date(back))
  }

  expect times(plan(fleet, [oil_visit("E2", "2027-03-05")], [], monday)) == ["E2 03-11T10:00 late"]
}

test "leave on a weekend doesn't get in the way of work that spans it" {
  var fleet = small_fleet()
  saturday = samples.date("2027-03-06")
  for _, edit mechanic in fleet.mechanics {
    mechanic.leave = [Leave { first: saturday, last: saturday }]
  }

  planned = plan(fleet, [long_visit("E1", "2027-03-09", 7)], [], monday)
  expect safety.is_safe(fleet, planned) and times(planned) == ["E1 03-01T08:00"]
}

// Six engines and four reserves, of mixed sizes and duties, with some leave and perhaps a
// breakdown.
fn drawn_fleet(edit rng: Rng) -> Fleet {
  var fleet = small_fleet()
  for i in 1..=6 {
    fleet.vehicles["E{i}"] = Vehicle {
      size: standard,
      duties: [if rng.below(4) == 0 { "ladder" } else { "pump" }],
      posting: Posting {
        station: if rng.below(2) == 0 { "north" } else { "south" },
        changeover_hours: 1 + rng.below(3),
      },
    }
  }

  for i in 1..=4 {
    fleet.vehicles["R{i}"] = Vehicle {
      size: if rng.below(3) == 0 { tall } else { standard },
      duties: if rng.below(2) == 0 { ["pump", "ladder"] } else { ["pump"] },
    }
  }

  for i in 0..rng.below(4) {
    day_off = days_from_now(rng.below(10))
    fleet.bays["bay-{i}"] = Bay { max_size: tall }
    fleet.mechanics["M{i}"] = Mechanic { leave: [Leave { first: day_off, last: day_off }] }
  }

  if rng.below(2) == 0 {
    expected_back = days_from_now(rng.below(4))
    breaks(edit fleet, fleet.vehicles.keys()[rng.below(10)], expected_back)
  }

  fleet
}

// Each vehicle has a visit that's due within about a week.
fn drawn_visits(edit rng: Rng, fleet: Fleet) -> List<Visit> {
  var wanted = List<Visit>()
  for id in fleet.vehicles.keys() {
    due = days_from_now(rng.below(10))
    wanted.push(Visit { ..oil_visit(id, "{due}"), work_hours: 1 + rng.below(20) })
  }

  rng.shuffle(edit wanted)
  wanted
}

test "no visit is late when handing others to free reserves would put it on time" (seed: u32) {
  set_time_limit(120s)
  var rng = random.new(seed), planned = List<Visit>()
  fleet = drawn_fleet(edit rng)
  wanted = drawn_visits(edit rng, fleet)

  // They come due a few at a time, so that some have bookings to keep.
  for count in [4, 7, 10] {
    planned = plan(fleet, wanted[..count], planned, monday)
    expect planned.size == count and safety.is_safe(fleet, planned)
    expect needlessly_late(fleet, planned, monday) is none
  }
}

// Vehicles break down until no reserve is idle, so that stations have to wait for one.
test "no visit is late because stranded stations hold more reserves than they'll take" (seed: u32) {
  set_time_limit(120s)
  var rng = random.new(seed), planned = List<Visit>()
  var fleet = drawn_fleet(edit rng)
  for id in ["R1", "R2", "R3", "R4", "E1", "E2", "E3"] {
    if fleet.outages.has(id) or rng.below(4) == 0 { continue }
    days = rng.below(if fleet.vehicles[id].is_reserve() { 3 } else { 10 })
    back = if rng.below(6) == 0 { none } else { some(days_from_now(days)) }
    breaks(edit fleet, id, back)
  }

  wanted = drawn_visits(edit rng, fleet)
  for count in [5, 10] {
    planned = plan(fleet, wanted[..count], planned, monday)
    expect planned.size == count and safety.is_safe(fleet, planned)
    expect backlog.books_all_it_can(fleet, planned)
    expect not jumps_the_queue(fleet, planned, monday)
    expect needlessly_late(fleet, planned, monday) is none
  }
}

test "whatever is freed, no late visit waits while there's an earlier time for it" (seed: u32) {
  set_time_limit(120s)
  var rng = random.new(seed), planned = List<Visit>()
  var fleet = drawn_fleet(edit rng)
  var wanted = drawn_visits(edit rng, fleet)
  for round in 0..4 {
    // Everyone has leave at first. Then some of it goes, or a visit does.
    for _, edit mechanic in fleet.mechanics {
      if round == 0 {
        mechanic.leave = [Leave { first: monday.today, last: days_from_now(9) }]
      }

      if round > 0 and rng.below(3) == 0 { mechanic.leave = [] }
    }

    _ = wanted.pop()
    planned = plan(fleet, wanted, planned, monday)
    expect planned.size == wanted.size and safety.is_safe(fleet, planned)
    expect needlessly_waiting(fleet, planned, monday) is none
    expect needlessly_late(fleet, planned, monday) is none
    expect_it_stands(fleet, wanted, planned)
  }
}

test "a stranded station takes one reserve, and the search knows that the other is free" {
  var fleet = small_fleet()
  fleet.vehicles["R2"] = samples.reserve()
  for (vehicle, days) in [("R1", 0), ("R2", 1), ("E1", 20)] {
    breaks(edit fleet, vehicle, days_from_now(days))
  }

  wanted = oil_visit("E2", "2027-03-05")
  expect stand_ins(plan(fleet, [wanted], [], monday)) == ["E2 R2"]
  expect needlessly_late(fleet, [wanted], monday)?.booking?.stand_in == "R2"

  // Once the station is expected to be done with it, the first is free again too.
  _ = fleet.vehicles.swap_remove("R2")
  _ = fleet.outages.swap_remove("R2")
  expect needlessly_late(fleet, [wanted], monday) is none
  breakdowns.expect_back(edit fleet, "E1", days_from_now(2), monday)
  expect needlessly_late(fleet, [wanted], monday)?.booking?.stand_in == "R1"
}

test "of two reserves that are due back together, a visit gets the one that won't be lent" {
  var fleet = small_fleet()
  fleet.vehicles["R2"] = Vehicle { ..samples.reserve(), size: tall }
  for (vehicle, days) in [("R1", 0), ("R2", 0), ("E1", 20)] {
    breaks(edit fleet, vehicle, days_from_now(days))
  }

  planned = plan(fleet, [oil_visit("E2", "2027-03-05")], [], monday)
  expect stand_ins(planned) == ["E2 R1"] and not planned[0].is_late(monday.today)
}

fn stand_ins(planned: [Visit]) -> List<Text> {
  planned.filter_map(visit => "{visit.vehicle} {try visit.booking?.stand_in}").sorted()
}

test "each visit in a reserve's way gets a reserve that suits it, and keeps the rest of its booking" {
  var fleet = small_fleet()
  fleet.vehicles["E2"].duties = ["ladder"]
  fleet.vehicles["R1"].duties = ["pump", "ladder"]
  engines = [long_visit("E1", "2027-03-02", 2), long_visit("E2", "2027-03-04", 2)]
  earlier = plan(fleet, engines, [], monday)
  expect stand_ins(earlier) == ["E1 R1", "E2 R1"]

  fleet.vehicles["R2"] = Vehicle { size: standard, duties: ["pump"] }
  fleet.vehicles["R3"] = Vehicle { size: standard, duties: ["ladder"] }
  wanted = engines[..] + [long_visit("R1", "2027-03-05", 5)]
  planned = plan(fleet, wanted, earlier, monday)
  expect stand_ins(planned) == ["E1 R2", "E2 R3"]
    and not planned.any(it => it.is_late(monday.today))
  for i, was in earlier {
    expect planned[i].booking?.away == was.booking?.away
    expect planned[i].booking?.bay == was.booking?.bay
    expect planned[i].booking?.mechanic == was.booking?.mechanic
  }

  expect plan(fleet, wanted, planned, monday).all(it => planned.has(it))

  // If one of them has no other reserve, the rest aren't handed over for nothing.
  _ = fleet.vehicles.swap_remove("R3")
  expect stand_ins(plan(fleet, wanted, earlier, monday)) == ["E1 R1", "E2 R1"]
}

test "a reserve isn't handed a visit unless it's free for both changeovers too" {
  var fleet = small_fleet()
  fleet.vehicles["R2"] = samples.reserve()
  fleet.bays["B3"] = Bay { max_size: tall }
  fleet.mechanics["cy"] = Mechanic {}

  // R2's own service takes the first hour, which is when E1's equipment would be moved to it.
  wanted = [
    Visit { ..oil_visit("R2", "2027-03-01"), work_hours: 1 },
    long_visit("E1", "2027-03-02", 2),
    long_visit("R1", "2027-03-03", 3),
  ]

  planned = plan(fleet, wanted, [], monday)
  expect stand_ins(planned) == ["E1 R1"]
  expect planned.filter(it => it.is_late(monday.today)).map(it => it.vehicle) == ["R1"]
}

test "a visit that's still late moves up into the time that a handover frees" {
  var fleet = small_fleet()
  fleet.vehicles["R2"] = Vehicle { ..samples.reserve(), size: tall }
  fleet.vehicles["E3"] = samples.engine("south")
  wanted = ["E1", "E2", "E3"].map(id => long_visit(id, "2027-03-03", 3))
  planned = plan(fleet, wanted, [], monday)
  expect stand_ins(planned) == ["E1 R2", "E2 R1", "E3 R1"]
  expect planned[2].booking?.away.start == now_at("2027-03-04T08:00").hour
}

test "a handover that frees a reserve makes way for another handover" {
  var fleet = small_fleet()
  fleet.vehicles["E2"].duties = ["ladder"]
  fleet.vehicles["R2"] = Vehicle { size: standard, duties: ["pump", "ladder"] }
  for i in 0..2 {
    fleet.bays["bay-{i}"] = Bay { max_size: tall }
    fleet.mechanics["M{i}"] = Mechanic {}
  }

  // E2 has R2 from Monday to Thursday, and E1 has R1 for the last two of those days.
  (e1, e2) = (long_visit("E1", "2027-03-04", 2), long_visit("E2", "2027-03-04", 4))
  earlier = plan(fleet, [e1], [], now_at("2027-03-03T08:00"))
  standing = plan(fleet, [e1, e2], earlier, monday)
  expect stand_ins(standing) == ["E1 R1", "E2 R2"]

  fleet.vehicles["R3"] = Vehicle { size: standard, duties: ["ladder"] }
  wanted = [e1, e2, long_visit("R1", "2027-03-04", 3), long_visit("R2", "2027-03-04", 2)]
  planned = plan(fleet, wanted, standing, monday)
  expect stand_ins(planned) == ["E1 R2", "E2 R3"]
    and not planned.any(it => it.is_late(monday.today))
}

// The start of a shop hour, or some minutes into it.
fn during(hour: ShopHour, minutes: Int) -> Now {
  Now(now_at("{shop_time.starts_at(hour)}"[..16]).at + 1m * minutes, Zone.new_utc())
}

// Completes the visits and the repairs that are expected to end with this hour.
fn finish_on_time(edit fleet: Fleet, last_minute: Now) {
  for id, outage in copy fleet.outages {
    repair_ends = outage.breakdown()?.expected_back.map(date => shop_time.hours_on(date).end)
    if outage.repair() is none and repair_ends == last_minute.hour + 1 {
      breakdowns.mark_repaired(edit fleet, id, last_minute)
    }

    if outage.under_way()?.work.end == last_minute.hour + 1 {
      _ = shop_floor.finish_work(edit fleet, id, last_minute)
    }
  }
}

test "a shop that keeps to the calendar can do every visit just as it's booked" (seed: u32) {
  set_time_limit(120s)
  var rng = random.new(seed)
  var fleet = drawn_fleet(edit rng)
  planned = plan(fleet, drawn_visits(edit rng, fleet), [], monday)
  last_end = planned.filter_map(it => it.booking?.away.end).max() else monday.hour
  for hour in monday.hour..last_end {
    for visit in planned {
      booking = visit.booking else continue
      if booking.away.start != hour { continue }
      shop_floor.start_visit(edit fleet, visit, booking, during(hour, 0))
      expect fleet.outages[visit.vehicle].visit(visit.vehicle) == visit
    }

    // What has started takes nothing from the visits that are still to come.
    expect safety.is_safe(fleet, planned.filter(it => (it.booking?.away.start else 0) > hour))
    finish_on_time(edit fleet, during(hour, 59))
  }
}

// Most of the reserves and some engines break down, and their repairs are booked.
fn with_repairs(edit rng: Rng) -> Fleet {
  var fleet = drawn_fleet(edit rng)
  for id in ["R1", "R2", "R3", "R4", "E1", "E2", "E3"] {
    if fleet.outages.has(id) or rng.below(3) == 0 { continue }
    samples.order_repair(edit fleet, id, 1 + rng.below(12))
  }

  fleet
}

fn expect_a_fair_calendar_among_repairs(seed: u32) {
  var rng = random.new(seed)
  fleet = with_repairs(edit rng)
  planned = plan(fleet, drawn_visits(edit rng, fleet), [], monday)
  expect safety.is_safe(fleet, planned) and backlog.books_all_it_can(fleet, planned)
  expect not jumps_the_queue(fleet, planned, monday)
  expect needlessly_late(fleet, planned, monday) is none
}

test "no visit is needlessly late among repairs, or counts on what they'll hold" (seed: u32) {
  set_time_limit(120s)
  expect_a_fair_calendar_among_repairs(seed)
}

test "no visit is needlessly late when two reserves come back just after a station's repair" {
  expect_a_fair_calendar_among_repairs(2_264_619_951)
}

fn expect_all_start_in_their_hours(take fleet: Fleet, edit rng: Rng) {
  planned = plan(fleet, drawn_visits(edit rng, fleet), [], monday)
  last_end = planned.filter_map(it => it.booking?.away.end).max() else monday.hour
  for hour in monday.hour..last_end {
    for id, outage in copy fleet.outages {
      if outage.repair()?.booked()?.work.start == hour {
        repairs.start(edit fleet, id, during(hour, 0))
      }
    }

    for visit in planned {
      booking = visit.booking else continue
      if booking.away.start == hour {
        shop_floor.start_visit(edit fleet, visit, booking, during(hour, 0))
      }
    }

    outages.settle(edit fleet, during(hour, 59))  // As each change and each quarter hour does.
    finish_on_time(edit fleet, during(hour, 59))
  }
}

// There's one reserve. If two came free in the same hour or night, the calendar couldn't tell which
// a stranded station would get.
test "a shop that keeps to the calendar can start every repair and visit in its hour" (seed: u32) {
  set_time_limit(120s)
  var rng = random.new(seed), fleet = small_fleet()
  for id in ["E1", "E2", "E3", "E4"] {
    posting = Posting { station: "north", changeover_hours: 1 + rng.below(5) }
    fleet.vehicles[id] = Vehicle { ..samples.engine("north"), posting }
  }

  for id in ["R1", "E1", "E2", "E3"] {
    if rng.below(3) > 0 { samples.order_repair(edit fleet, id, 1 + rng.below(12)) }
  }

  expect_all_start_in_their_hours(fleet, edit rng)
}

test "a reserve that comes after one station's repair is held for the next station" {
  var rng = random.new(1_467_265_455)
  expect_all_start_in_their_hours(with_repairs(edit rng), edit rng)
}

fn would_still_do(booking: Booking, visit: Visit) -> Bool {
  days_early = time.days_between(shop_time.ends_at(booking.work.end).date, visit.first_job().due)
  0 <= days_early < 30 and booking.work.end - booking.work.start == visit.work_hours
}

// One due date changes at a time. They're all three weeks off or more, so there's always room.
test "however jobs are regrouped, none is booked afresh while its booking would do" (seed: u32) {
  var rng = random.new(seed), planned = List<Visit>()
  var jobs = samples.catalog().services.keys().map(service => samples.job(service, "2027-05-20"))
  for _ in 0..40 {
    jobs[rng.below(jobs.size)].due = days_from_now(21 + rng.below(70))
    by_due = jobs.sorted_by(it => it.due)
    wanted = visits.fold(samples.catalog(), "E1", by_due, monday.today, (_, _) => false)
    earlier = copy planned
    planned = plan(small_fleet(), wanted, earlier, monday)
    for was in earlier {
      booking = was.booking else panic("there's room")
      afresh = planned.filter(visit => not earlier.any(it => it.booking == visit.booking))
      heirs =
        afresh.filter(it => it.jobs.any(job => was.jobs.any(its => its.service == job.service)))
      expect planned.any(it => it.booking == booking)
        or not heirs.any(visit => would_still_do(booking, visit))
    }
  }
}

// A service with a short cycle, which was last done within the past few days.
fn recent_visit(edit rng: Rng, vehicle: Str) -> Visit {
  job = Job {
    ..samples.job("oil", "{days_from_now(1 + rng.below(40))}"),
    last_done: days_from_now(-rng.below(3)),
  }

  Visit { vehicle, jobs: [job], perform: ["oil"], work_hours: 1 + rng.below(12) }
}

fn with_long_leave(edit rng: Rng) -> Fleet {
  var fleet = drawn_fleet(edit rng)
  away = rng.below(20)
  for _, edit mechanic in fleet.mechanics {
    first = away + rng.below(3)
    mechanic.leave.push(Leave { first: days_from_now(first), last: days_from_now(first + 20) })
  }

  fleet
}

// If a visit leaves before the day that would have it done a week early, or a quarter of its cycle,
// no later day has room for it to be on time.
fn expect_latest_day(fleet: Fleet, visit: Visit, others: [Visit]) {
  booking = visit.booking else return
  Job { due, last_done, .. } = visit.first_job()
  aim = due.plus_days(-min(7, time.days_between(last_done, due) / 4)) else panic("that's a date")
  next_morning = shop_time.hours_on(shop_time.starts_at(booking.away.start).date).end
  length = booking.work.end - booking.away.start
  if next_morning + length > shop_time.hours_on(aim).end { return }

  until = lent_until(fleet, monday)
  for hour in next_morning..shop_time.hours_on(due).end - length + 1 {
    expect booked_at(hour, visit, fleet, others, until) is none
  }
}

test "a visit that goes early takes the latest day, and never the one it was last done" (
  seed: u32,
) {
  set_time_limit(120s)
  var rng = random.new(seed), wanted = List<Visit>(), planned = List<Visit>()
  fleet = with_long_leave(edit rng)
  for id in ["E1", "R1", "E2", "R2", "E3"] {
    wanted.push(recent_visit(edit rng, id))
    earlier = copy planned
    planned = plan(fleet, wanted, earlier, monday)
    expect safety.is_safe(fleet, planned)
    expect needlessly_late(fleet, planned, monday) is none
    expect needlessly_waiting(fleet, planned, monday) is none

    // If others moved, they may have left room since.
    others = planned.filter(it => it.vehicle != id)
    if not others.all(it => earlier.has(it)) { continue }
    for visit in planned.filter(it => it.vehicle == id) { expect_latest_day(fleet, visit, others) }
  }
}

test "a service that's done again is planned as if it had never had a booking" (seed: u32) {
  var rng = random.new(seed)
  fleet = drawn_fleet(edit rng)
  var visit = recent_visit(edit rng, "E1")
  visit.jobs[0].last_done = days_from_now(-3 - rng.below(20))

  // One that it includes may come along, and stay as it was.
  if rng.below(2) == 0 {
    visit.jobs = visit.jobs + [samples.job("brakes", "2027-08-01")]
  }

  earlier = plan(fleet, [visit], [], monday)

  renewed = recent_visit(edit rng, "E1").jobs[0]
  visit.jobs[0] = renewed
  expect plan(fleet, [visit], earlier, monday) == plan(fleet, [visit], [], monday)
}

test "when a service is done again, the other jobs of its visit keep their booking" {
  pump = samples.job("pump", "2027-03-26")
  both = Visit { ..oil_visit("E1", "2027-03-24"), jobs: [samples.job("oil", "2027-03-24"), pump] }
  renewed = Job { ..samples.job("oil", "2027-04-02"), last_done: samples.date("2026-03-10") }
  earlier = plan(small_fleet(), [both], [], monday)
  expect times(plan(small_fleet(), [Visit { ..both, jobs: [pump, renewed] }], earlier, monday))
    == ["E1 03-17T08:00"]
}

// A calendar is replaced only by one that's less late.
fn expect_it_stands(fleet: Fleet, wanted: [Visit], planned: [Visit]) {
  again = plan(fleet, wanted, planned, monday)
  is_less_late = total_hours_late(again) < total_hours_late(planned)
  expect is_less_late or again.all(visit => planned.has(visit))
}

test "an overloaded shop's bookings aren't moved when nothing has changed" {
  var rng = random.new(370_431_785)
  fleet = drawn_fleet(edit rng)
  wanted = drawn_visits(edit rng, fleet)
  expect_it_stands(fleet, wanted, plan(fleet, wanted, plan(fleet, wanted[..5], [], monday), monday))
}

fn expect_each_calendar_stands(seed: u32) {
  var rng = random.new(seed), planned = List<Visit>()
  fleet = drawn_fleet(edit rng)
  var wanted = drawn_visits(edit rng, fleet)
  for visit in drawn_visits(edit rng, fleet) {
    due = days_from_now(rng.below(20))
    wanted.push(Visit { ..visit, jobs: [samples.job("pump", "{due}")], perform: ["pump"] })
  }

  for count in 1..=wanted.size {
    planned = plan(fleet, wanted[..count], planned, monday)
    expect_it_stands(fleet, wanted[..count], planned)
  }
}

test "however work comes due, planning again moves nothing unless that's less late" (seed: u32) {
  set_time_limit(120s)
  expect_each_calendar_stands(seed)
}

test "planning again doesn't make two late visits that are due on one day trade places" {
  expect_each_calendar_stands(3_287_573_006)
}
