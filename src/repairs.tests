import bytes
import codec
import random { Rng }
import ./fleet { Bay, Leave, Mechanic }
import ./samples {
  breaks, catalog, days_from_now, engine, monday, reserve, small_fleet, standard, start_oil, tall,
}
import ./turns { expect_repairs_are_in_turn }
import ./under_way { Stint }

fn after_minutes(minutes: Int) -> Now { Now { ..monday, at: monday.at + 1m * minutes } }

// The small fleet with only bay B1 and Ada, where these vehicles broke down a minute apart.
fn with_breakdowns(vehicles: [Str]) -> Fleet {
  var fleet = small_fleet()
  _ = fleet.bays.swap_remove("B2")
  _ = fleet.mechanics.swap_remove("bo")
  fleet.vehicles["R2"] = reserve()
  for i, vehicle in vehicles { breaks(edit fleet, vehicle, at: after_minutes(i)) }
  fleet
}

fn start_of(fleet: Fleet, vehicle: Str) -> Int? {
  (try fleet.outages[vehicle].repair()?.slot()).work.start - monday.hour
}

test "the oldest breakdown is repaired first, whichever was ordered first" {
  var fleet = with_breakdowns(["E2", "E1"])
  for vehicle in ["E1", "E2"] {
    place_order(edit fleet, catalog(), vehicle, Order { work_hours: 10 }, monday)
  }

  book(edit fleet, catalog(), monday)
  expect start_of(fleet, "E2") == 0 and start_of(fleet, "E1") == 10
}

test "a repair uses the time before another's parts arrive, if all of it fits" {
  var fleet = with_breakdowns(["E1", "E2"])
  place_order(
    edit fleet,
    catalog(),
    "E1",
    Order { work_hours: 10, not_before: days_from_now(1) },
    monday,
  )
  (work_hours, start) = each((8, 0), (9, 18))
  place_order(edit fleet, catalog(), "E2", Order { work_hours }, monday)
  book(edit fleet, catalog(), monday)
  expect start_of(fleet, "E1") == 8 and start_of(fleet, "E2") == start
}

test "a repair that can't be booked says what's missing, and has no estimate" {
  var fleet = with_breakdowns(["E1"])
  place_order(edit fleet, catalog(), "E1", Order { work_hours: 10 }, monday)
  book(edit fleet, catalog(), monday)
  shortage: Shortage = each(:bay, :mechanic)
  if shortage is :bay { fleet.bays.clear() } else { fleet.mechanics.clear() }
  book(edit fleet, catalog(), monday)
  expect fleet.outages["E1"].repair()?.queued()?.turn == some(:waiting(shortage))
  expect fleet.outages["E1"].breakdown()?.expected_back is none
  expect fleet.outages["E1"].free_from == no_end
}

// Engines and reserves of two sizes, some leave, and perhaps a visit under way.
fn drawn_fleet(edit rng: Rng) -> Fleet {
  var fleet = small_fleet()
  fleet.vehicles["R2"] = reserve()
  for i in 3..=6 {
    fleet.vehicles["E{i}"] = engine("north")
    if rng.below(2) == 0 { fleet.vehicles["E{i}"].size = tall }
  }

  if rng.below(2) == 0 { start_oil(edit fleet, "E1", "B2", "bo", "R1") }
  if rng.below(4) == 0 { fleet.bays["B1"] = Bay { max_size: standard } }
  for _, edit mechanic in fleet.mechanics {
    days_off = List.filled_by(rng.below(4), _ => days_from_now(rng.below(14)))
    mechanic = Mechanic { leave: days_off.map(day => Leave { first: day, last: day }) }
  }

  fleet
}

test "each repair has the first hours that are free in its turn" (seed: u32) {
  var rng = random.new(seed), fleet = drawn_fleet(edit rng), vehicles = fleet.vehicles.keys()
  rng.shuffle(edit vehicles)
  for vehicle in vehicles {
    if fleet.outages.has(vehicle) { continue }
    breaks(edit fleet, vehicle, at: after_minutes(rng.below(5)))
    not_before = if rng.below(2) == 0 { none } else { some(days_from_now(rng.below(9))) }
    place_order(
      edit fleet,
      catalog(),
      vehicle,
      Order { work_hours: 1 + rng.below(20), not_before },
      monday,
    )
    book(edit fleet, catalog(), monday)
    expect_repairs_are_in_turn(fleet, monday)
  }
}

// The same repair as the release before version 2 saved it: waiting, booked, and started.
const saved_waiting = "hXcS3i27Y/d0evTBcujAWAPgg/d0IJmnvgphQ29pbOANoQT5HkJHu4gE+xkhUMDYxkNvaWwZrFE="
const saved_booked = "hXcS3i27Y/d0evTBL9qDWAP4iffEQkIxgiQf9GEXCkJib+CD93Qgmae+CmFDb2ls4A2hBPkeQke7iAT7GSFQwNjGQ29pbBmsUQ=="
const saved_started = "hXcS3i27Y/d0evTBx9uDWAP4iffEQkIxgiQf9GEXCkJib4NYaQya1dShAsCr98SCJB/0YQ4LQ2FkYQ4Bg/d0IJmnvgphQ29pbOANoQT5HkJHu4gE+xkhUMDYxkNvaWwZrFE="

fn opened(saved: Str) -> Repair? { bytes.read_row<Repair>(try codec.from_base64(saved)) }

test "a repair that an earlier release saved opens with all that it had" {
  order = Order { work_hours: 10, perform: ["oil"] }
  jobs: List<Job> = [samples.job("oil", "2027-03-31")]
  work = Span { start: 10, end: 23 }
  (saved, turn) = each(
    (saved_waiting, Turn.waiting(:bay)),
    (saved_booked, Turn.booked(Slot { bay: "B1", mechanic: "bo", work })),
  )
  expect opened(saved) == Repair { order, stage: :queued(Queued { work_hours: 13, jobs, turn }) }

  stint = Stint { mechanic: "ada", span: Span { start: 11, end: 14 } }
  takeover = Takeover { hour: 14, hours_done: 1, stints: [stint] }
  started = UnderWay {
    jobs,
    perform: ["oil"],
    bay: "B1",
    mechanic: "bo",
    work,
    work_hours: 13,
    takeover,
  }

  expect opened(saved_started) == Repair { order, stage: :started(started) }
}
