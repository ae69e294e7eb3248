// Values that the tests of several modules share.
import time { Date }
import zone { Zone }
import ./breakdowns
import ./fleet { Bay, Dimensions, Fleet, Mechanic, Name, Posting, Station, Vehicle }
import ./logbook { Logbook, Reading }
import ./outages { Breakdown, Outage }
import ./repairs { Order, Queued }
import ./services { Catalog, Miles, PumpHours, Service }
import ./shop_floor
import ./shop_time { Now, Span }
import ./state { State }
import ./under_way { UnderWay }
import ./visits { Booking, Visit }
import ./wear { Job }

pub fn date(text: Str) -> Date { Date.read(text) else panic("that isn't a date") }

// Takes a time such as "2027-03-01T09:00", for a shop that keeps UTC.
pub fn now_at(text: Str) -> Now {
  Now(time.parse("{text}:00Z") else panic("that isn't a time"), Zone.new_utc())
}

// Most tests begin as the shop opens on this day.
pub const monday = now_at("2027-03-01T08:00")

pub fn days_after(now: Now, days: Int) -> Date {
  now.today.plus_days(days) else panic("that's a date")
}

pub fn days_from_now(days: Int) -> Date { days_after(monday, days) }

pub fn reading(day: Str, miles: Miles, pump_hours: PumpHours) -> Reading {
  Reading { date: date(day), miles, pump_hours }
}

// A job with a cycle that's long enough to bring it forward by the full 30 days.
pub fn job(service: Str, due: Str) -> Job {
  Job { service, due: date(due), trigger: :time, last_done: date("2026-03-01") }
}

pub fn oil_visit(vehicle: Str, due: Str) -> Visit {
  Visit { vehicle, jobs: [job("oil", due)], perform: ["oil"], work_hours: 3 }
}

pub const standard = Dimensions { length_cm: 900, width_cm: 250, height_cm: 300, weight_kg: 18_000 }
pub const tall = Dimensions { ..standard, height_cm: 380 }

pub fn engine(station: Name) -> Vehicle {
  Vehicle { size: standard, duties: ["pump"], posting: Posting { station, changeover_hours: 2 } }
}

pub fn reserve() -> Vehicle { Vehicle { size: standard, duties: ["pump"] } }

// Two engines share one reserve. Only the north station takes a tall vehicle.
pub fn small_fleet() -> Fleet {
  Fleet {
    stations: Map.of_pairs([
      ("north", Station { max_size: tall }),
      ("south", Station { max_size: standard }),
    ]),
    vehicles: Map.of_pairs([("E1", engine("north")), ("E2", engine("south")), ("R1", reserve())]),
    bays: Map.of_pairs([("B1", Bay { max_size: tall }), ("B2", Bay { max_size: standard })]),
    mechanics: Map.of_pairs([("ada", Mechanic {}), ("bo", Mechanic {})]),
  }
}

pub fn catalog() -> Catalog {
  Catalog {
    services: Map.of_pairs([
      (
        "oil",
        Service { every_miles: 5_000, every_pump_hours: 200, every_days: 180, work_hours: 3 },
      ),
      ("brakes", Service { every_days: 180, work_hours: 4 }),
      ("pump", Service { every_pump_hours: 500, every_days: 365, work_hours: 5 }),
      ("major", Service { every_days: 365, work_hours: 12, includes: ["brakes", "oil"] }),
    ]),
  }
}

// The fleet as the store would hold it, with an empty logbook for each vehicle.
pub fn state_of(fleet: Fleet) -> State {
  var state = State {}
  for id, station in fleet.stations { state.stations.put(id, station) }
  for id, bay in fleet.bays { state.bays.put(id, bay) }
  for id, mechanic in fleet.mechanics { state.mechanics.put(id, mechanic) }
  for id, vehicle in fleet.vehicles {
    state.vehicles.put(id, vehicle)
    state.logbooks.put(id, Logbook {})
  }

  state.set_outages(fleet.outages)
  state
}

// Starts an oil service on Monday morning. When it was booked for doesn't matter.
pub fn start_oil(
  edit fleet: Fleet,
  vehicle: Str,
  bay: Str,
  mechanic: Str,
  stand_in: Text?,
  work_hours: Int = 3,
) {
  sometime = Span { start: 0, end: 1 }
  booking = Booking { bay, mechanic, stand_in, work: sometime, away: sometime }
  visit = Visit { ..oil_visit(vehicle, "2027-03-31"), work_hours }
  shop_floor.start_visit(edit fleet, visit, booking, monday)
}

// E1 is in bay B1 with Ada until 13:00 on Monday, and has R1 until 15:00.
pub fn with_e1_in_shop() -> Fleet {
  var fleet = small_fleet()
  start_oil(edit fleet, "E1", "B1", "ada", "R1") catch _ { panic("it's all free") }
  fleet
}

pub fn breaks(edit fleet: Fleet, vehicle: Str, expected_back: Date? = none, at: Now = monday) {
  breakdowns.break_down(edit fleet, vehicle, Breakdown { problem: "no start", expected_back }, at)
}

// The vehicle breaks down on Monday morning, and its repair is ordered and booked.
pub fn order_repair(edit fleet: Fleet, vehicle: Str, work_hours: Int) {
  {
    breaks(edit fleet, vehicle)
    repairs.place_order(edit fleet, catalog(), vehicle, Order { work_hours }, monday)
  } catch _ {
    panic("it was in service")
  }

  repairs.book(edit fleet, catalog(), monday)
}

// These two are for a test that spoils an outage on purpose.
pub fn edit_queued(edit outage: Outage, make_edit: fn(edit Queued)) {
  edit repair = outage.repair() else panic("it's on order")
  edit queued = repair.queued() else panic("it hasn't started")
  make_edit(edit queued)
}

pub fn edit_under_way(edit outage: Outage, make_edit: fn(edit UnderWay)) {
  edit under_way = outage.under_way() else panic("it has started")
  make_edit(edit under_way)
}
