// The reserves that uncovered stations are expected to be lent, which visits are planned around.
import random
import ./backlog
import ./breakdowns
import ./fleet { Vehicle }
import ./lateness { jumps_the_queue, needlessly_late }
import ./planner { drawn_fleet, drawn_visits, plan, stand_ins, times, with_repairs }
import ./safety
import ./samples { breaks, days_from_now, monday, oil_visit, small_fleet, tall }
import ./visits { Visit }

test "a reserve that a stranded station is waiting for isn't promised to a visit" {
  var fleet = small_fleet()
  fleet.vehicles["E3"] = fleet.vehicles["E1"]
  for (vehicle, back) in [("E1", "2027-03-02"), ("E3", "2027-03-10")] {
    breaks(edit fleet, vehicle, samples.date(back))
  }

  expect times(plan(fleet, [oil_visit("E2", "2027-03-05")], [], monday)) == ["E2 03-11T10:00 late"]
}

test "a stranded station takes one reserve, and the search knows that the other is free" {
  var fleet = small_fleet()
  fleet.vehicles["R2"] = samples.reserve()
  for (vehicle, days) in [("R1", 0), ("R2", 1), ("E1", 20)] {
    breaks(edit fleet, vehicle, days_from_now(days))
  }

  wanted = oil_visit("E2", "2027-03-05")
  expect stand_ins(plan(fleet, [wanted], [], monday)) == ["E2 R2"]
  expect needlessly_late(fleet, [wanted], monday)?.booking?.stand_in == "R2"

  // Once the station is expected to be done with it, the first is free again too.
  _ = fleet.vehicles.swap_remove("R2")
  _ = fleet.outages.swap_remove("R2")
  expect needlessly_late(fleet, [wanted], monday) is none
  breakdowns.expect_back(edit fleet, "E1", days_from_now(2), monday)
  expect needlessly_late(fleet, [wanted], monday)?.booking?.stand_in == "R1"
}

test "of two reserves that are due back together, a visit gets the one that won't be lent" {
  var fleet = small_fleet()
  fleet.vehicles["R2"] = Vehicle { ..samples.reserve(), size: tall }
  for (vehicle, days) in [("R1", 0), ("R2", 0), ("E1", 20)] {
    breaks(edit fleet, vehicle, days_from_now(days))
  }

  planned = plan(fleet, [oil_visit("E2", "2027-03-05")], [], monday)
  expect stand_ins(planned) == ["E2 R1"] and not planned[0].is_late(monday.today)
}

// Vehicles break down until no reserve is idle, so that stations have to wait for one.
test "no visit is late because stranded stations hold more reserves than they'll take" (seed: u32) {
  set_time_limit(120s)
  var rng = random.new(seed), planned = List<Visit>()
  var fleet = drawn_fleet(edit rng)
  for id in ["R1", "R2", "R3", "R4", "E1", "E2", "E3"] {
    if fleet.outages.has(id) or rng.below(4) == 0 { continue }
    days = rng.below(if fleet.vehicles[id].is_reserve() { 3 } else { 10 })
    back = if rng.below(6) == 0 { none } else { some(days_from_now(days)) }
    breaks(edit fleet, id, back)
  }

  wanted = drawn_visits(edit rng, fleet)
  for count in [5, 10] {
    planned = plan(fleet, wanted[..count], planned, monday)
    expect planned.size == count and safety.is_safe(fleet, planned)
    expect backlog.books_all_it_can(fleet, planned)
    expect not jumps_the_queue(fleet, planned, monday)
    expect needlessly_late(fleet, planned, monday) is none
  }
}

fn expect_a_fair_calendar_among_repairs(seed: u32) {
  var rng = random.new(seed)
  fleet = with_repairs(edit rng)
  planned = plan(fleet, drawn_visits(edit rng, fleet), [], monday)
  expect safety.is_safe(fleet, planned) and backlog.books_all_it_can(fleet, planned)
  expect not jumps_the_queue(fleet, planned, monday)
  expect needlessly_late(fleet, planned, monday) is none
}

test "no visit is needlessly late among repairs, or counts on what they'll hold" (seed: u32) {
  set_time_limit(120s)
  expect_a_fair_calendar_among_repairs(seed)
}

test "no visit is needlessly late when two reserves come back just after a station's repair" {
  expect_a_fair_calendar_among_repairs(2_264_619_951)
}
