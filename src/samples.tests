// Values that the tests of several modules share.
import time { Date }
import zone { Zone }
import ./fleet { Bay, Dimensions, Fleet, Mechanic, Name, Posting, Station, Vehicle }
import ./logbook { Reading }
import ./outages { Breakdown }
import ./repairs { Order }
import ./services { Catalog, Miles, PumpHours, Service }
import ./shop_time { Now }
import ./visits { Visit }
import ./wear { Job }

pub fn date(text: Str) -> Date { Date.read(text) else panic("that isn't a date") }

// Takes a time such as "2027-03-01T09:00", for a shop that keeps UTC.
pub fn now_at(text: Str) -> Now {
  Now(time.parse("{text}:00Z") else panic("that isn't a time"), Zone.new_utc())
}

pub fn reading(day: Str, miles: Miles, pump_hours: PumpHours) -> Reading {
  Reading { date: date(day), miles, pump_hours }
}

// A job with a cycle that's long enough to bring it forward by the full 30 days.
pub fn job(service: Str, due: Str) -> Job {
  Job { service, due: date(due), trigger: :time, last_done: date("2026-03-01") }
}

pub fn oil_visit(vehicle: Str, due: Str) -> Visit {
  Visit { vehicle, jobs: [job("oil", due)], perform: ["oil"], work_hours: 3 }
}

pub const standard = Dimensions { length_cm: 900, width_cm: 250, height_cm: 300, weight_kg: 18_000 }
pub const tall = Dimensions { ..standard, height_cm: 380 }

pub fn engine(station: Name) -> Vehicle {
  Vehicle { size: standard, duties: ["pump"], posting: Posting { station, changeover_hours: 2 } }
}

pub fn reserve() -> Vehicle { Vehicle { size: standard, duties: ["pump"] } }

// Two engines share one reserve. Only the north station takes a tall vehicle.
pub fn small_fleet() -> Fleet {
  Fleet {
    stations: Map.of_pairs([
      ("north", Station { max_size: tall }),
      ("south", Station { max_size: standard }),
    ]),
    vehicles: Map.of_pairs([("E1", engine("north")), ("E2", engine("south")), ("R1", reserve())]),
    bays: Map.of_pairs([("B1", Bay { max_size: tall }), ("B2", Bay { max_size: standard })]),
    mechanics: Map.of_pairs([("ada", Mechanic {}), ("bo", Mechanic {})]),
  }
}

pub fn catalog() -> Catalog {
  Catalog {
    services: Map.of_pairs([
      (
        "oil",
        Service { every_miles: 5_000, every_pump_hours: 200, every_days: 180, work_hours: 3 },
      ),
      ("brakes", Service { every_days: 180, work_hours: 4 }),
      ("pump", Service { every_pump_hours: 500, every_days: 365, work_hours: 5 }),
      ("major", Service { every_days: 365, work_hours: 12, includes: ["brakes", "oil"] }),
    ]),
  }
}

// The vehicle breaks down at 08:00 on Monday, and its repair is ordered and booked.
pub fn order_repair(edit fleet: Fleet, vehicle: Str, work_hours: Int) {
  now = now_at("2027-03-01T08:00")
  breakdown = Breakdown { problem: "gearbox", expected_back: none }
  {
    outages.break_down(edit fleet, vehicle, breakdown, now)
    repairs.place_order(edit fleet, catalog(), vehicle, Order { work_hours }, now)
  } catch _ {
    panic("it was in service")
  }

  repairs.book(edit fleet, catalog(), now)
}
