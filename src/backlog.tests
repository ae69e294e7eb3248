import ./planner
import ./samples {
  breaks, catalog, date, edit_queued, engine, monday, oil_visit, reading, reserve, small_fleet,
  tall,
}

const horizon = date("2027-05-30")

// Its oil is due on 03-17, its major service on 04-01, and its pump's in December.
fn book() -> Logbook {
  done = [("oil", "2026-09-18"), ("major", "2026-04-01"), ("pump", "2026-12-01")]
  Logbook { last_done: Map.of(done, ((service, day)) => (service, reading(day, 0, 0))) }
}

fn right_visit() -> Visit {
  Visit {
    vehicle: "E1",
    jobs: wear.project(catalog(), book()).first_items(2),
    perform: ["major"],
    work_hours: 12,
  }
}

test "a vehicle's visits have each job that's coming due, once" {
  right = right_visit()
  expect matches_logbook(catalog(), book(), none, [right], horizon)
  expect not matches_logbook(catalog(), book(), none, [], horizon)
  expect not matches_logbook(catalog(), book(), none, [right, right], horizon)

  expect matches_logbook(catalog(), book(), none, [], date("2027-03-16"))
  expect not matches_logbook(catalog(), book(), none, [], date("2027-03-17"))
}

test "a visit has its jobs' present due dates, soonest first, and the work to reset them" {
  var wrong = right_visit()
  match each(0..5) {
    0 => wrong.jobs = [wrong.jobs[0]]
    1 => wrong.jobs = wrong.jobs + [samples.job("oil", "2027-03-18")]
    2 => wrong.jobs = wrong.jobs.reversed()
    3 => wrong.work_hours = 11
    else => wrong = Visit { ..wrong, perform: ["oil"], work_hours: 3 }
  }

  expect not matches_logbook(catalog(), book(), none, [wrong], horizon)
}

test "a job that's under way isn't planned too" {
  right = right_visit()
  under_way = Work { jobs: right.jobs, perform: right.perform }
  expect matches_logbook(catalog(), book(), under_way, [], horizon)
  expect not matches_logbook(catalog(), book(), under_way, [right], horizon)
}

fn may_wait(fleet: Fleet, vehicle: Str, shortage: Shortage?) -> Bool {
  books_all_it_can(fleet, [Visit { ..oil_visit(vehicle, "2027-03-31"), waiting_for: shortage }])
}

test "a visit waits only for what there's none of" {
  var fleet = small_fleet()
  expect not may_wait(fleet, each("E1", "R1"), each(none, :bay, :mechanic, :reserve, :repair))

  fleet.vehicles["E1"].duties = ["ladder"]
  fleet.vehicles["E1"].size = tall
  _ = fleet.bays.swap_remove("B1")
  expect may_wait(fleet, "E1", :reserve) and not may_wait(fleet, "E2", :reserve)
  expect may_wait(fleet, "E1", :bay) and not may_wait(fleet, "E2", :bay)

  fleet.mechanics.clear()
  expect may_wait(fleet, "E2", :mechanic)
}

test "a breakdown holds a visit up only while it has no estimate" {
  var fleet = small_fleet()
  estimate: Date? = each(none, some(date("2999-12-31")))
  breaks(edit fleet, "E1", estimate)
  expect may_wait(fleet, each("E1", "R1"), :repair) == (estimate is none)
  expect may_wait(fleet, "E2", :reserve) == (estimate is none)
}

test "a stranded station excuses one reserve, and not two" {
  var fleet = small_fleet()
  breaks(edit fleet, "R1", date("2027-03-02"))
  breaks(edit fleet, "E1")
  expect may_wait(fleet, "E2", :reserve) and may_wait(fleet, "R1", :repair)

  fleet.vehicles["R2"] = reserve()
  breaks(edit fleet, "R2", date("2027-03-02"))
  expect not may_wait(fleet, "E2", :reserve)
}

test "a shop that's booked for thousands of years may run out of room" {
  var fleet = small_fleet()
  fleet.vehicles["E3"] = engine("north")
  wanted =
    ["E1", "E2", "E3"].map(id => Visit { ..oil_visit(id, "2027-03-31"), work_hours: no_end / 2 })
  planned = planner.plan(fleet, wanted, [], monday)
  expect planned[2].booking is none and books_all_it_can(fleet, planned)
}

test "a repair waits only for a bay or a mechanic, and only if there's none" {
  var fleet = small_fleet()
  (has_bays, has_mechanics) = each((false, true), (true, false))
  if not has_bays { fleet.bays.clear() }
  if not has_mechanics { fleet.mechanics.clear() }
  samples.order_repair(edit fleet, "E1", 5)
  expect books_all_it_can(fleet, [])

  fleet = Fleet { ..small_fleet(), outages: fleet.outages }
  expect not books_all_it_can(fleet, [])
  edit_queued(edit fleet.outages["E1"], queued => {
    queued.turn = each(:ordered, :waiting(:repair), :waiting(:reserve))
  })

  expect not books_all_it_can(fleet, [])
}

test "a shop may run out of room for repairs too" {
  var fleet = small_fleet()
  fleet.mechanics.retain((id, _) => id == "ada")
  for id in ["E1", "E2", "R1"] { samples.order_repair(edit fleet, id, no_end / 2) }
  expect fleet.outages["R1"].repair()?.slot() is none and books_all_it_can(fleet, [])
}

test "a repair has the catalog's hours for its services, until it starts" {
  order = repairs.Order { work_hours: 10, perform: ["major"] }
  work_hours = each(10, 22, 23)
  repair = Repair { order, stage: :queued(repairs.Queued { work_hours }) }
  expect has_hours_for_services(catalog(), repair) == (work_hours == 22)
}
