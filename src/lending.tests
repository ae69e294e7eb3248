import random
import zone { Zone }
import ./breakdowns
import ./fleet { Name, Vehicle }
import ./samples {
  breaks, engine, monday, now_at, reserve, small_fleet, standard, tall, with_e1_in_shop,
}
import ./shop_floor
import ./shop_time { Now }

test "a breakdown doesn't take a reserve from another station, but gets it next" {
  var fleet = with_e1_in_shop()
  breaks(edit fleet, "E2", at: now_at("2027-03-01T09:00"))
  expect fleet.borrower_of("R1") == "E1" and uncovered(fleet) == ["E2"]

  _ = shop_floor.finish_work(edit fleet, "E1", now_at("2027-03-01T13:00"))
  expect fleet.borrower_of("R1") == "E1"
  outages.settle(edit fleet, now_at("2027-03-01T15:00"))
  expect fleet.borrower_of("R1") == "E2"
}

test "when a stand-in breaks down, its station gets another if there's one" {
  var fleet = with_e1_in_shop()
  fleet.vehicles["R2"] = reserve()
  breaks(edit fleet, "R1", at: now_at("2027-03-01T09:00"))
  expect fleet.borrower_of("R2") == "E1" and fleet.borrower_of("R1") is none

  breaks(edit fleet, "R2", at: now_at("2027-03-01T10:00"))
  expect uncovered(fleet) == ["E1"]
}

test "the station that has waited longest gets the next reserve" {
  var fleet = small_fleet()
  breaks(edit fleet, "R1", at: now_at("2027-03-01T09:00"))
  breaks(edit fleet, "E2", at: now_at("2027-03-01T10:00"))
  breaks(edit fleet, "E1", at: now_at("2027-03-01T11:00"))
  breakdowns.mark_repaired(edit fleet, "R1", now_at("2027-03-06T12:00"))
  expect fleet.borrower_of("R1") == "E2"
}

// The waits are timed here, by watching which stations are shown as uncovered.
test "whatever breaks down, no station gets a reserve while another has waited longer" (seed: u32) {
  var rng = random.new(seed), fleet = with_e1_in_shop(), waiting_since = Map<Text, Int>()
  fleet.vehicles["E3"] = engine("north")
  fleet.vehicles["R2"] = reserve()
  for step in 1..=60 {
    now = Now(monday.at + 20m * step, Zone.new_utc())
    vehicle = fleet.vehicles.keys()[rng.below(5)]
    was = copy fleet
    match fleet.outages.get(vehicle)?.cause {
      some(:service(_)) => _ = shop_floor.finish_work(edit fleet, vehicle, now)
      some(:breakdown(_)) => breakdowns.mark_repaired(edit fleet, vehicle, now)
      else => breaks(edit fleet, vehicle, at: now)
    }

    waiting_since.retain((id, _) => fleet.outages.has(id))
    for id, outage in fleet.outages {
      if outage.leaves_station_uncovered() { _ = waiting_since.get_or_insert(id, step) }
    }

    served = fleet.outages.filter_map((id, outage) => {
      is_new = outage.stand_in is not none and outage.stand_in != was.outages.get(id)?.stand_in
      if is_new { some(waiting_since.get(id) else step) } else { none }
    })

    waiting_since.retain((id, _) => fleet.outages[id].leaves_station_uncovered())
    expect served.all(since => waiting_since.all((_, other) => since <= other))
  }
}

// Only north takes a tall vehicle, and every vehicle is otherwise the same size.
fn would_suit(spare: Vehicle, posted: Vehicle) -> Bool {
  spare.posting is none
    and posted.posting is some(posting)
    and (posting.station == "north" or spare.size == standard)
    and posted.duties.all(duty => spare.duties.has(duty))
}

test "whatever breaks down, a station is lent the idle reserve that suits the fewest" (seed: u32) {
  var rng = random.new(seed), fleet = small_fleet()
  kinds: List<List<Name>> = [["pump"], ["ladder"], ["pump", "ladder"], ["pump", "foam"]]
  for i in 1..=5 {
    station: Name = if rng.below(2) == 0 { "north" } else { "south" }
    size = if rng.below(2) == 0 { tall } else { standard }
    fleet.vehicles["E{i}"] = Vehicle { ..engine(station), duties: kinds[rng.below(3)] }
    fleet.vehicles["R{i}"] = Vehicle { size, duties: kinds[rng.below(4)] }
  }

  for step in 1..=40 {
    now = Now(monday.at + 50m * step, Zone.new_utc())
    vehicle = fleet.vehicles.keys()[rng.below(10)]
    was = copy fleet
    if fleet.outages.get(vehicle)?.breakdown() is none {
      breaks(edit fleet, vehicle, at: now)
    } else {
      breakdowns.mark_repaired(edit fleet, vehicle, now)
    }

    for id, outage in fleet.outages {
      lent = outage.stand_in else continue

      // A stand-in is never swapped, unless it's the one that broke down.
      if was.outages.get(id)?.stand_in is some(earlier) and earlier != vehicle {
        expect lent == earlier
        continue
      }

      offers = fleet.vehicles.filter_map((other, spare) => {
        is_offered = other == lent or fleet.is_idle(other)
        if not is_offered or not would_suit(spare, fleet.vehicles[id]) { return none }
        (fleet.vehicles.count((_, it) => would_suit(spare, it)), spare.duties.size, other)
      })

      expect offers.min()?.2 == some(lent)
    }
  }
}
