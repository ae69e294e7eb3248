// Runs a small, busy department through generated days, and checks the whole calendar at each step.
import random
import server/saved_state
import ./breakdowns
import ./fleet { ChangeoverHours, Leave, Name, Posting, Vehicle }
import ./lateness { jumps_the_queue, needlessly_late, needlessly_waiting }
import ./logbook { Reading }
import ./repairs { Order }
import ./safety
import ./samples { breaks, days_after, engine, monday, now_at, small_fleet, state_of, tall }
import ./services { Service }
import ./shop_floor
import ./shop_time { Span }
import ./state { chief_role }
import ./turns { expect_repairs_are_in_turn }
import ./visits { Booking }

const utc = Zone.new_utc()

table Unit     | id: Str {
  north_engine | "E1"
  south_engine | "E2"
  ladder       | "L1"
  reserve      | "R1"
  quint        | "Q1"
}

type Days = Int where 0 <= it <= 12

type Step =
  | drive(Unit, u8)
  | start(Unit)
  | complete(Unit)
  | break_down(Unit, Days?)
  | repair(Unit)
  | order(Unit, hours: Days, parts_in: Days?, Kind?)
  | withdraw(Unit)
  | give(Unit, to_ada: Bool)
  | take_leave(Days, Days)
  | wait_hours(Days)
  | wait_days(Days)

// Two engines and a ladder share two reserves, of which only the tall one has a ladder. The
// services were last done so long ago that most are due within weeks.
fn department(now: Now, stagger: Days) -> State {
  var sample = small_fleet()
  sample.vehicles["L1"] = Vehicle { ..engine("north"), size: tall, duties: ["ladder"] }
  sample.vehicles["Q1"] = Vehicle { size: tall, duties: ["pump", "ladder"] }
  var state = state_of(sample)
  for id, service in samples.catalog().services { state.services.put(id, service) }
  for i, unit in Unit.all {
    var book = Logbook {}
    for (service, age) in [("oil", 178), ("brakes", 140), ("pump", 360), ("major", 330)] {
      book.last_done[service] = Reading {
        date: days_after(now, i * stagger - age),
        miles: 0,
        pump_hours: 0,
      }
    }

    state.logbooks.put(unit.id, book)
  }

  state
}

fn next_reading(book: Logbook, miles: Int, now: Now) -> Reading {
  so_far = book.known_readings().map(it => it.miles).max() else 0
  Reading { date: now.today, miles: so_far + miles, pump_hours: 0 }
}

// Does what the step's route does. A step that's refused fails, and changes nothing.
fn take_step(edit state: State, step: Step, edit now: Now) {
  var fleet = state.fleet()
  match step {
    :drive(unit, miles) => {
      var book = state.logbook(unit.id)
      book.record(next_reading(book, Int(miles) * 20, now), now.today)
      state.logbooks.put(unit.id, book)
    }
    :start(unit) if fleet.outages.get(unit.id)?.repair() is not none =>
      repairs.start(edit fleet, unit.id, now)
    :start(unit) => {
      visit = state.next_visit(unit.id) else return
      shop_floor.start_visit(edit fleet, visit, visit.booking else return, now)
    }
    :complete(unit) => {
      under_way = shop_floor.finish_work(edit fleet, unit.id, now)
      var book = state.logbook(unit.id)
      book.complete(state.catalog(), under_way.perform, next_reading(book, 0, now))
      state.logbooks.put(unit.id, book)
    }
    :break_down(unit, days) => breaks(edit fleet, unit.id, days.map(it => days_after(now, it)), now)
    :repair(unit) => breakdowns.mark_repaired(edit fleet, unit.id, now)
    :order(unit, hours, parts_in, kind) => {
      // Few vehicles would be broken down by chance.
      if not fleet.outages.has(unit.id) { breaks(edit fleet, unit.id, at: now) }
      perform: List<Text> = if kind is some(it) { [it.id] } else { [] }
      not_before = parts_in.map(it => days_after(now, it))
      order = Order { work_hours: 1 + hours, not_before, perform }
      repairs.place_order(edit fleet, state.catalog(), unit.id, order, now)
    }
    :withdraw(unit) => repairs.withdraw(edit fleet, unit.id)
    :give(unit, to_ada) =>
      shop_floor.reassign(edit fleet, unit.id, if to_ada { "ada" } else { "bo" }, now)
    :take_leave(after, days) => state.mechanics.put("ada", Mechanic {
      leave: [Leave { first: days_after(now, after), last: days_after(now, after + days) }],
    })
    :wait_hours(hours) => now = Now(now.at + 50m * hours, utc)
    :wait_days(days) => now = Now(now.at + 24h * days, utc)
  }

  state.set_outages(fleet.outages)
}

fn expect_no_job_is_missing(state: State, now: Now) {
  shown = state.planned() + state.fleet().outages.filter_map((id, outage) => outage.visit(id))
  for unit in Unit.all {
    for job in wear.project(state.catalog(), state.logbook(unit.id)) {
      holders = shown.filter(visit => visit.vehicle == unit.id and visit.jobs.has(job))
      expect holders.size == 1 or (holders.is_empty() and job.due > days_after(now, 90))
      expect job.due >= now.today or holders.all(visit => visit.is_late(now.today))
    }
  }
}

fn expect_nothing_is_held_back(state: State, now: Now) {
  fleet = state.fleet()
  for id, outage in fleet.outages {
    if outage.stand_in is none {
      expect not fleet.stand_ins_for(fleet.vehicles[id]).any(reserve => fleet.is_idle(reserve))
    }
  }

  // Everything here has a bay and a reserve, so only a repair with no date can stop a booking.
  is_held_up =
    fleet.outages.any((_, outage) => outage.breakdown() is some(it) and it.expected_back is none)
  for visit in state.planned() {
    expect if visit.booking is some(booking) { booking.away.start >= now.hour } else { is_held_up }
  }
}

// A mechanic who had a vehicle's work until that hour. `deleted` has their leave as it last stood.
data Stint { vehicle: Text, until: Int, mechanic: Text, deleted: Mechanic? = none }

// Watches for work that has changed hands and for deleted mechanics, and forgets work that's over.
fn note_stints(edit stints: List<Stint>, before: Fleet, after: Fleet, now: Now) {
  for vehicle, outage in before.outages {
    had_it = outage.under_way()?.mechanic else continue
    match after.outages.get(vehicle)?.under_way()?.mechanic {
      some(has_it) => if has_it != had_it {
        stints.push(Stint { vehicle, until: now.hour, mechanic: had_it })
      }
      none => stints.retain(it => it.vehicle != vehicle)
    }
  }

  for edit stint in stints {
    if stint.deleted is none and not after.mechanics.has(stint.mechanic) {
      stint.deleted = before.mechanics[stint.mechanic]
    }
  }
}

// Walks through the work's hours, and counts those in which whoever had it is at the shop.
fn end_of(booking: Booking, work_hours: Int, earlier: [Stint], fleet: Fleet, now: Now) -> Int {
  var end = booking.work.start, left = work_hours
  loop {
    stint = earlier.first_where(it => end < it.until)
    leave = stint?.deleted?.leave else fleet.mechanics[stint?.mechanic else booking.mechanic].leave
    day = shop_time.starts_at(end).date
    is_at_work = not leave.any(it => it.first <= day <= it.last)
    if is_at_work { left -= 1 }
    end += 1
    if is_at_work and left <= 0 and end > now.hour { return end }
  }
}

fn hours_of(perform: [Text], state: State) -> Int {
  perform.sum(id => state.catalog().service(id).work_hours)
}

fn expect_repairs_have_their_hours(state: State, stints: [Stint], now: Now) {
  fleet = state.fleet()
  for id, outage in fleet.outages {
    order = outage.repair()?.order else continue
    booking = outage.booking() else panic("every vehicle has a bay")
    earlier = stints.filter(it => it.vehicle == id)
    end = end_of(booking, order.work_hours + hours_of(order.perform, state), earlier, fleet, now)
    changeover = if outage.stand_in is none { 0 } else { fleet.vehicles[id].changeover_hours() }
    expect booking.work.end == end
    expect booking.away == Span { start: booking.work.start, end: end + changeover }
    visit = outage.visit(id) else continue
    expect visit.is_late(now.today) == visit.jobs.any(job => job.due < shop_time.ends_at(end).date)
  }
}

fn expect_no_work_is_done_on_leave(state: State, stints: [Stint], now: Now) {
  fleet = state.fleet()
  under_way = fleet.outages.filter((_, outage) => outage.cause is :service(_))
  started = under_way.filter_map((id, outage) => outage.visit(id))
  for visit in state.planned() + started {
    booking = visit.booking else continue
    earlier = stints.filter(it => it.vehicle == visit.vehicle and started.has(visit))
    end = end_of(booking, hours_of(visit.perform, state), earlier, fleet, now)
    expect booking.work.end == end
    expect booking.away.end == end + fleet.vehicles[visit.vehicle].changeover_hours()
    done_on = shop_time.ends_at(end).date
    expect visit.is_late(now.today) == visit.jobs.any(job => job.due < done_on)
  }
}

// A rule that's too strict would refuse a real change, such as the report of a breakdown.
fn expect_rules_accept(before: State, after: State, now: Now) {
  var tx = saved_state.fake_tx("chief", now.at, chief_role)
  saved_state.run_rules(before, after, edit tx)
  expect tx.broken_rule.map(rule => "{rule.text()}") is none
}

test "whatever happens, the calendar is safe and complete" (stagger: Days, steps: List<Step>) {
  set_time_limit(120s)
  var now = monday, state = department(now, stagger), stints = List<Stint>()
  replan(edit state, Calendar { today: now.today, outages: Map(), planned: [] }, now, utc)
  for step in steps {
    was = copy state
    before = state.calendar(now.today)
    take_step(edit state, step, edit now) catch _ { continue }
    replan(edit state, before, now, utc)
    note_stints(edit stints, was.fleet(), state.fleet(), now)
    expect_rules_accept(was, state, now)
    expect safety.is_safe(state.fleet(), state.planned())
    expect_no_job_is_missing(state, now)
    expect_nothing_is_held_back(state, now)
    expect_no_work_is_done_on_leave(state, stints, now)
    expect_repairs_are_in_turn(state.fleet(), now)
    expect_repairs_have_their_hours(state, stints, now)
    expect not jumps_the_queue(state.fleet(), state.planned(), now)
    expect needlessly_late(state.fleet(), state.planned(), now) is none
    expect needlessly_waiting(state.fleet(), state.planned(), now) is none
  }
}

table Kind | id: Str {
  oil      | "oil"
  brakes   | "brakes"
  pump     | "pump"
  major    | "major"
}

// Edits to the registers, which may leave a visit with nothing to book, or change work under way.
type Edit =
  | step(Step)
  | define(Kind, part: Kind?)
  | schedule(Unit, Kind, days_ago: u8)
  | unschedule(Unit, Kind)
  | close_bay(is_tall: Bool)
  | set_duties(Unit, has_ladder: Bool)

fn make_edit(edit state: State, change: Edit, edit now: Now) {
  match change {
    :step(step) => take_step(edit state, step, edit now)
    :define(kind, part) => {
      includes: List<Name> = if part is some(it) { [it.id] } else { [] }
      given = Service { every_days: 180, work_hours: 4, includes }
      _ = state.define_service(kind.id, given)
    }
    :schedule(unit, kind, days_ago) => {
      var book = state.logbook(unit.id)
      done = Reading { date: days_after(now, -2 * Int(days_ago)), miles: 0, pump_hours: 0 }
      book.set_last_done(kind.id, done, now.today)
      state.logbooks.put(unit.id, book)
    }
    :unschedule(unit, kind) => state.unschedule(unit.id, kind.id)
    :close_bay(is_tall) => state.bays.remove(if is_tall { "B1" } else { "B2" })
    :set_duties(unit, has_ladder) => _ =
      state.vehicles.update(unit.id, it => it.duties = [if has_ladder { "ladder" } else { "pump" }])
  }
}

fn expect_edits_are_accepted(edits: [Edit]) {
  var now = monday, state = department(now, 0)
  replan(edit state, state.calendar(now.today), now, utc)
  for change in edits {
    var after = copy state
    make_edit(edit after, change, edit now) catch _ { continue }
    if not safety.can_support_outages(after.fleet()) { continue }
    replan(edit after, state.calendar(now.today), now, utc)
    expect_rules_accept(state, after, now)
    expect_repairs_are_in_turn(after.fleet(), now)
    state = after
  }
}

test "the store's rules accept every edit that a route does" (in_shop: Unit, edits: List<Edit>) {
  set_time_limit(120s)
  expect_edits_are_accepted([Edit.define(:pump, :oil), :step(:start(in_shop))][..] + edits)
}

test "the store's rules accept every edit while a repair is on order or under way" (
  unit: Unit,
  kind: Kind,
  is_started: Bool,
  edits: List<Edit>,
) {
  set_time_limit(120s)
  opening = [Edit.step(:order(unit, 9, 2, kind)), :step(:start(unit))]
  expect_edits_are_accepted(opening[..1 + Int(is_started)] + edits)
}

test "a job that an earlier release let drop from the work under way is planned again" {
  var now = monday, state = department(now, 0)
  for change in [Edit.define(:pump, :oil), :step(:start(:north_engine))] {
    make_edit(edit state, change, edit now)
    replan(edit state, state.calendar(now.today), now, utc)
  }

  expect state.outages.get("E1")?.under_way()?.perform == some(["pump"])
  expect state.logbooks.update("E1", book => book.last_done.retain((id, _) => id != "pump"))
  expect state.services.update("pump", pump => pump.includes = [])
  saved = copy state
  replan(edit state, state.calendar(now.today), now, utc)
  expect_rules_accept(saved, state, now)
  expect state.next_visit("E1")?.first_job().service == some("oil")
}

// Some hours pass, and then the leave is replaced. Each is a first day, counted from the Friday
// before the visit starts, and a length. They may overlap, be out of order or lie in the past.
data LeaveEdit { after_hours: u8, leave: List<(Days, Days)> } where leave.size <= 3
type LeaveEdits = List<LeaveEdit> where it.size <= 6

test "however its mechanic's leave changes, a visit under way gets all of its hours" (
  unit: Unit,
  work_hours: Days,
  edits: LeaveEdits,
) {
  set_time_limit(120s)
  var now = monday, state = department(now, 0)
  state.services.put("oil", Service { every_days: 180, work_hours: 1 + 3 * work_hours })
  replan(edit state, Calendar { today: now.today, outages: Map(), planned: [] }, now, utc)
  var fleet = state.fleet()
  visit = state.next_visit(unit.id) else panic("its oil is due")
  booking = visit.booking else panic("nothing is broken down")
  shop_floor.start_visit(edit fleet, visit, booking, now)
  state.set_outages(fleet.outages)

  for LeaveEdit { after_hours, leave } in edits {
    now = Now(now.at + 20m * after_hours, utc)
    replan(edit state, state.calendar(now.today), now, utc)
    expect_no_work_is_done_on_leave(state, [], now)

    state.mechanics.put(booking.mechanic, Mechanic {
      leave: leave.map(((first, days)) => Leave {
        first: days_after(monday, first - 3),
        last: days_after(monday, first - 3 + days / 3),
      }),
    })

    replan(edit state, state.calendar(now.today), now, utc)
    expect_no_work_is_done_on_leave(state, [], now)
    expect safety.is_safe(state.fleet(), state.planned())
  }
}

test "however often work changes hands, each of its hours is one in which its mechanic is there" (
  unit: Unit,
  is_repair: Bool,
  seed: u32,
) {
  set_time_limit(120s)
  var rng = random.new(seed), stints = List<Stint>()
  var now = monday, state = department(now, 0)
  state.services.put("oil", Service { every_days: 180, work_hours: 30 })
  if is_repair {
    take_step(edit state, :order(unit, rng.below(13), none, :oil), edit now)
  }

  replan(edit state, state.calendar(now.today), now, utc)
  take_step(edit state, :start(unit), edit now)
  replan(edit state, state.calendar(now.today), now, utc)

  for _ in 0..8 {
    now = Now(now.at + 20m * rng.below(120), utc)

    // The leave may lie in the past, and a mechanic who was deleted is replaced by a namesake.
    for id in ["ada", "bo"] {
      first = rng.below(9) - 4
      leave = Leave { first: days_after(now, first), last: days_after(now, first + rng.below(3)) }
      state.mechanics.put(id, Mechanic { leave: [leave] })
    }

    replan(edit state, state.calendar(now.today), now, utc)
    was = copy state
    take_step(edit state, :give(unit, rng.below(2) == 0), edit now) catch :mechanic_busy {}
    replan(edit state, was.calendar(now.today), now, utc)
    note_stints(edit stints, was.fleet(), state.fleet(), now)
    expect_rules_accept(was, state, now)
    expect_no_work_is_done_on_leave(state, stints, now)
    expect_repairs_have_their_hours(state, stints, now)
    if rng.below(4) > 0 { continue }

    staffed = copy state
    has_it = state.outages.get(unit.id)?.under_way()?.mechanic
    state.remove_mechanic(if has_it == some("ada") { "bo" } else { "ada" })
    replan(edit state, staffed.calendar(now.today), now, utc)
    note_stints(edit stints, staffed.fleet(), state.fleet(), now)
    expect_rules_accept(staffed, state, now)
    expect_no_work_is_done_on_leave(state, stints, now)
    expect_repairs_have_their_hours(state, stints, now)
  }
}

test "a visit that the first release saved gets its hours, even if it had run over" {
  var state = department(monday, 0), fleet = state.fleet()
  work = Span { start: monday.hour + 2, end: monday.hour + 5 }
  booking = Booking { bay: "B1", mechanic: "ada", stand_in: "R1", work, away: work.widened(2) }
  shop_floor.start_visit(edit fleet, samples.oil_visit("E1", "2027-03-03"), booking, monday)

  // Before it runs over, the catalog isn't needed, so it may have changed.
  (time, listed_hours) = each(("2027-03-01T09:00", 1), ("2027-03-02T11:00", 3))
  now = now_at(time)
  outages.settle(edit fleet, now)
  if edit fleet.outages["E1"].cause is :service(under_way) { under_way.work_hours = none }
  state.set_outages(fleet.outages)
  state.services.put("oil", Service { every_days: 180, work_hours: listed_hours })

  leave = Leave { first: monday.today, last: days_after(monday, 1) }
  state.mechanics.put("ada", Mechanic { leave: [leave] })
  replan(edit state, state.calendar(now.today), now, utc)
  expect state.outages.get("E1")?.under_way()?.work.end == now_at("2027-03-03T11:00").hour
}

// When each booked job's vehicle leaves its station.
fn starts_by_job(state: State) -> Map<(Text, Text), Int> {
  var starts = Map<(Text, Text), Int>()
  for visit in state.planned() {
    booking = visit.booking else continue
    for job in visit.jobs { starts[(visit.vehicle, job.service)] = booking.away.start }
  }

  starts
}

// Some services are overdue, and the others will soon be within 30 days. Both mechanics have leave.
fn with_overdue_visits(edit rng: random.Rng, now: Now) -> State {
  var state = department(now, 0)
  for unit in Unit.all {
    var book = Logbook {}
    for (service, cycle) in [("oil", 180), ("brakes", 180), ("pump", 365), ("major", 365)] {
      due_in = if rng.below(4) == 0 { 2 - rng.below(12) } else { 31 + rng.below(1 + rng.below(40)) }
      book.last_done[service] = Reading {
        date: days_after(now, due_in - cycle),
        miles: 0,
        pump_hours: 0,
      }
    }

    state.logbooks.put(unit.id, book)
  }

  for id in ["ada", "bo"] {
    leave = [rng.below(3), 6 + rng.below(12)].map(first => {
      Leave { first: days_after(now, first), last: days_after(now, first + rng.below(8)) }
    })

    state.mechanics.put(id, Mechanic { leave })
  }

  state
}

// Plans until that changes nothing, as the timer would.
fn replan_until_steady(edit state: State, now: Now) {
  loop {
    was = copy state
    replan(edit state, was.calendar(now.today), now, utc)
    expect_rules_accept(was, state, now)
    if state.calendar(now.today) == was.calendar(now.today) { return }
  }
}

// The shop is closed on both sides of midnight, so no visit's hour comes in between.
test "a change of date alone puts off no visit" (seed: u32) {
  set_time_limit(120s)
  var rng = random.new(seed), evening = now_at("2027-02-28T23:50")
  var state = with_overdue_visits(edit rng, evening)
  for _ in 0..5 {
    replan_until_steady(edit state, evening)
    promised = starts_by_job(state)
    morning = Now(evening.at + 15m, utc)
    replan(edit state, state.calendar(morning.today), morning, utc, is_edited: rng.below(2) == 0)
    replan(edit state, state.calendar(morning.today), morning, utc)
    starts = starts_by_job(state)
    expect promised.all((job, hour) => starts[job] <= hour)
    expect_no_job_is_missing(state, morning)
    expect needlessly_waiting(state.fleet(), state.planned(), morning) is none
    evening = Now(evening.at + 24h, utc)
  }
}

// The third zone's clocks go forward in the night before Friday 03-26.
const zones = ["UTC0", "IST-5:30", "IST-2IDT,M3.4.4/26,M10.5.0"]

test "a changeover back holds its vehicles until the first shop hour that begins after it" (
  is_breakdown: Bool,
  changeover_hours: ChangeoverHours,
  seed: u32,
) {
  var rng = random.new(seed)
  local = zone.parse_posix(zones[rng.below(3)]) else panic("that's a zone")
  minutes = 15m * rng.below(4 * 24 * 5) + 1s * rng.below(2)
  var now = Now(now_at("2027-03-24T00:00").at + minutes, local), state = department(now, 0)
  expect state.vehicles.update("E1", it => it.posting = Posting {
    station: "north",
    changeover_hours,
  })

  steps: [Step; 2] = if is_breakdown {
    [:break_down(:north_engine, none), :repair(:north_engine)]
  } else {
    [:start(:north_engine), :complete(:north_engine)]
  }

  replan(edit state, state.calendar(now.today), now, local)
  for step in steps {
    was = copy state
    take_step(edit state, step, edit now)
    replan(edit state, was.calendar(now.today), now, local)
    expect_rules_accept(was, state, now)
  }

  var first = now.hour
  while local.to_moment(shop_time.starts_at(first)) is :unique(begins)
      and begins < now.at + 1h * changeover_hours {
    first += 1
  }

  expect state.outages.get("E1")?.free_from == some(first)
}
