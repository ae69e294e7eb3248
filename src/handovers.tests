import random
import ./fleet { Bay, Mechanic, Vehicle }
import ./lateness { needlessly_late }
import ./planner { drawn_fleet, drawn_visits, long_visit, plan, stand_ins }
import ./safety
import ./samples { monday, now_at, oil_visit, small_fleet, standard, tall }
import ./visits { Visit }

test "each visit in a reserve's way gets a reserve that suits it, and keeps the rest of its booking" {
  var fleet = small_fleet()
  fleet.vehicles["E2"].duties = ["ladder"]
  fleet.vehicles["R1"].duties = ["pump", "ladder"]
  engines = [long_visit("E1", "2027-03-02", 2), long_visit("E2", "2027-03-04", 2)]
  earlier = plan(fleet, engines, [], monday)
  expect stand_ins(earlier) == ["E1 R1", "E2 R1"]

  fleet.vehicles["R2"] = Vehicle { size: standard, duties: ["pump"] }
  fleet.vehicles["R3"] = Vehicle { size: standard, duties: ["ladder"] }
  wanted = engines[..] + [long_visit("R1", "2027-03-05", 5)]
  planned = plan(fleet, wanted, earlier, monday)
  expect stand_ins(planned) == ["E1 R2", "E2 R3"]
    and not planned.any(it => it.is_late(monday.today))
  for i, was in earlier {
    expect planned[i].booking?.away == was.booking?.away
    expect planned[i].booking?.bay == was.booking?.bay
    expect planned[i].booking?.mechanic == was.booking?.mechanic
  }

  expect plan(fleet, wanted, planned, monday).all(it => planned.has(it))

  // If one of them has no other reserve, the rest aren't handed over for nothing.
  _ = fleet.vehicles.swap_remove("R3")
  expect stand_ins(plan(fleet, wanted, earlier, monday)) == ["E1 R1", "E2 R1"]
}

test "a reserve isn't handed a visit unless it's free for both changeovers too" {
  var fleet = small_fleet()
  fleet.vehicles["R2"] = samples.reserve()
  fleet.bays["B3"] = Bay { max_size: tall }
  fleet.mechanics["cy"] = Mechanic {}

  // R2's own service takes the first hour, which is when E1's equipment would be moved to it.
  wanted = [
    Visit { ..oil_visit("R2", "2027-03-01"), work_hours: 1 },
    long_visit("E1", "2027-03-02", 2),
    long_visit("R1", "2027-03-03", 3),
  ]

  planned = plan(fleet, wanted, [], monday)
  expect stand_ins(planned) == ["E1 R1"]
  expect planned.filter(it => it.is_late(monday.today)).map(it => it.vehicle) == ["R1"]
}

test "a visit that's still late moves up into the time that a handover frees" {
  var fleet = small_fleet()
  fleet.vehicles["R2"] = Vehicle { ..samples.reserve(), size: tall }
  fleet.vehicles["E3"] = samples.engine("south")
  wanted = ["E1", "E2", "E3"].map(id => long_visit(id, "2027-03-03", 3))
  planned = plan(fleet, wanted, [], monday)
  expect stand_ins(planned) == ["E1 R2", "E2 R1", "E3 R1"]
  expect planned[2].booking?.away.start == now_at("2027-03-04T08:00").hour
}

test "a handover that frees a reserve makes way for another handover" {
  var fleet = small_fleet()
  fleet.vehicles["E2"].duties = ["ladder"]
  fleet.vehicles["R2"] = Vehicle { size: standard, duties: ["pump", "ladder"] }
  for i in 0..2 {
    fleet.bays["bay-{i}"] = Bay { max_size: tall }
    fleet.mechanics["M{i}"] = Mechanic {}
  }

  // E2 has R2 from Monday to Thursday, and E1 has R1 for the last two of those days.
  (e1, e2) = (long_visit("E1", "2027-03-04", 2), long_visit("E2", "2027-03-04", 4))
  earlier = plan(fleet, [e1], [], now_at("2027-03-03T08:00"))
  standing = plan(fleet, [e1, e2], earlier, monday)
  expect stand_ins(standing) == ["E1 R1", "E2 R2"]

  fleet.vehicles["R3"] = Vehicle { size: standard, duties: ["ladder"] }
  wanted = [e1, e2, long_visit("R1", "2027-03-04", 3), long_visit("R2", "2027-03-04", 2)]
  planned = plan(fleet, wanted, standing, monday)
  expect stand_ins(planned) == ["E1 R2", "E2 R3"]
    and not planned.any(it => it.is_late(monday.today))
}

test "no visit is late when handing others to free reserves would put it on time" (seed: u32) {
  set_time_limit(120s)
  var rng = random.new(seed), planned = List<Visit>()
  fleet = drawn_fleet(edit rng)
  wanted = drawn_visits(edit rng, fleet)

  // They come due a few at a time, so that some have bookings to keep.
  for count in [4, 7, 10] {
    planned = plan(fleet, wanted[..count], planned, monday)
    expect planned.size == count and safety.is_safe(fleet, planned)
    expect needlessly_late(fleet, planned, monday) is none
  }
}
