// A small, busy department for generated tests, which takes the routes' steps with no server.
import zone { Zone }
import server/saved_state
import ./breakdowns
import ./fleet { Leave, Mechanic, Vehicle }
import ./logbook { Logbook, Reading }
import ./repairs { Order }
import ./replanning
import ./samples { breaks, days_after, engine, small_fleet, state_of, tall }
import ./shop_floor
import ./shop_time { Now }
import ./state { State, chief_role }
import ./wear

pub const utc = Zone.new_utc()

pub table Unit | id: Str {
  north_engine | "E1"
  south_engine | "E2"
  ladder       | "L1"
  reserve      | "R1"
  quint        | "Q1"
}

pub table Kind | id: Str {
  oil          | "oil"
  brakes       | "brakes"
  pump         | "pump"
  major        | "major"
}

pub type Days = Int where 0 <= it <= 12

pub type Step =
  | drive(Unit, u8)
  | start(Unit)
  | complete(Unit)
  | break_down(Unit, Days?)
  | repair(Unit)
  | order(Unit, hours: Days, parts_in: Days?, Kind?)
  | withdraw(Unit)
  | give(Unit, to_ada: Bool)
  | take_leave(Days, Days)
  | wait_hours(Days)
  | wait_days(Days)

// Two engines and a ladder share two reserves, of which only the tall one has a ladder. The
// services were last done so long ago that most are due within weeks.
pub fn department(now: Now, stagger: Days) -> State {
  var sample = small_fleet()
  sample.vehicles["L1"] = Vehicle { ..engine("north"), size: tall, duties: ["ladder"] }
  sample.vehicles["Q1"] = Vehicle { size: tall, duties: ["pump", "ladder"] }
  var state = state_of(sample)
  for id, service in samples.catalog().services { state.services.put(id, service) }
  for i, unit in Unit.all {
    var book = Logbook {}
    for (service, age) in [("oil", 178), ("brakes", 140), ("pump", 360), ("major", 330)] {
      book.last_done[service] = Reading {
        date: days_after(now, i * stagger - age),
        miles: 0,
        pump_hours: 0,
      }
    }

    state.logbooks.put(unit.id, book)
  }

  state
}

fn next_reading(book: Logbook, miles: Int, now: Now) -> Reading {
  so_far = book.known_readings().map(it => it.miles).max() else 0
  Reading { date: now.today, miles: so_far + miles, pump_hours: 0 }
}

// Does what the step's route does. A step that's refused fails, and changes nothing.
pub fn take_step(edit state: State, step: Step, edit now: Now) {
  var fleet = state.fleet()
  match step {
    :drive(unit, miles) => {
      var book = state.logbook(unit.id)
      book.record(next_reading(book, Int(miles) * 20, now), now.today)
      state.logbooks.put(unit.id, book)
    }
    :start(unit) if fleet.outages.get(unit.id)?.repair() is not none =>
      repairs.start(edit fleet, unit.id, now)
    :start(unit) => {
      visit = state.next_visit(unit.id) else return
      shop_floor.start_visit(edit fleet, visit, visit.booking else return, now)
    }
    :complete(unit) => {
      under_way = shop_floor.finish_work(edit fleet, unit.id, now)
      var book = state.logbook(unit.id)
      book.complete(state.catalog(), under_way.perform, next_reading(book, 0, now))
      state.logbooks.put(unit.id, book)
    }
    :break_down(unit, days) => breaks(edit fleet, unit.id, days.map(it => days_after(now, it)), now)
    :repair(unit) => breakdowns.mark_repaired(edit fleet, unit.id, now)
    :order(unit, hours, parts_in, kind) => {
      // Few vehicles would be broken down by chance.
      if not fleet.outages.has(unit.id) { breaks(edit fleet, unit.id, at: now) }
      perform: List<Text> = if kind is some(it) { [it.id] } else { [] }
      not_before = parts_in.map(it => days_after(now, it))
      order = Order { work_hours: 1 + hours, not_before, perform }
      repairs.place_order(edit fleet, state.catalog(), unit.id, order, now)
    }
    :withdraw(unit) => repairs.withdraw(edit fleet, unit.id)
    :give(unit, to_ada) =>
      shop_floor.reassign(edit fleet, unit.id, if to_ada { "ada" } else { "bo" }, now)
    :take_leave(after, days) => state.mechanics.put("ada", Mechanic {
      leave: [Leave { first: days_after(now, after), last: days_after(now, after + days) }],
    })
    :wait_hours(hours) => now = Now(now.at + 50m * hours, utc)
    :wait_days(days) => now = Now(now.at + 24h * days, utc)
  }

  state.set_outages(fleet.outages)
}

// Plans after an edit that left the calendar as it was.
pub fn plan_again(edit state: State, now: Now) {
  replanning.replan(edit state, state.calendar(now.today), now, utc, :edited)
}

pub fn expect_no_job_is_missing(state: State, now: Now) {
  shown = state.planned() + state.fleet().outages.filter_map((id, outage) => outage.visit(id))
  for unit in Unit.all {
    for job in wear.project(state.catalog(), state.logbook(unit.id)) {
      holders = shown.filter(visit => visit.vehicle == unit.id and visit.jobs.has(job))
      expect holders.size == 1 or (holders.is_empty() and job.due > days_after(now, 90))
      expect job.due >= now.today or holders.all(visit => visit.is_late(now.today))
    }
  }
}

// A rule that's too strict would refuse a real change, such as the report of a breakdown.
pub fn expect_rules_accept(before: State, after: State, now: Now) {
  var tx = saved_state.fake_tx("chief", now.at, chief_role)
  saved_state.run_rules(before, after, edit tx)
  expect tx.broken_rule.map(rule => "{rule.text()}") is none
}
