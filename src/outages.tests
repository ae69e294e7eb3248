import random
import zone { Zone }
import ./fleet { Leave, Mechanic, Name }
import ./repairs
import ./samples {
  breaks, date, engine, monday, now_at, reserve, small_fleet, standard, start_oil, tall,
  with_e1_in_shop,
}

test "a visit can't start with anything that another is using" {
  var fleet = with_e1_in_shop()
  fleet.vehicles["R2"] = reserve()
  expect start_oil(edit fleet, "E1", "B2", "bo", "R2") fails :already_out
  expect start_oil(edit fleet, "R1", "B2", "bo", none) fails :lent_out
  expect start_oil(edit fleet, "E2", "B2", "bo", "R1") fails :stand_in_busy
  expect start_oil(edit fleet, "E2", "B1", "bo", "R2") fails :bay_busy
  expect start_oil(edit fleet, "E2", "B2", "ada", "R2") fails :mechanic_busy
  start_oil(edit fleet, "E2", "B2", "bo", "R2")
  expect fleet.outages.size == 2
}

test "a visit can't start early in its mechanic's leave" {
  var fleet = small_fleet()
  fleet.mechanics["ada"] = Mechanic { leave: [Leave { first: monday.today, last: monday.today }] }
  expect start_oil(edit fleet, "E1", "B1", "ada", "R1") fails :mechanic_busy
}

test "work that runs over keeps its stand-in for longer" {
  var fleet = with_e1_in_shop()
  settle(edit fleet, now_at("2027-03-01T12:59"))
  expect fleet.outages["E1"].free_from == monday.hour + 7

  settle(edit fleet, now_at("2027-03-02T09:30"))
  expect fleet.outages["E1"].under_way()?.work.end == monday.hour + 10
  expect fleet.outages["E1"].free_from == monday.hour + 12
}

test "the stand-in stays until the equipment is back, even after closing time" {
  var fleet = with_e1_in_shop()
  expect finish_work(edit fleet, "E1", now_at("2027-03-01T15:30")).perform == ["oil"]
  expect finish_work(edit fleet, "E1", now_at("2027-03-01T15:31")) fails :not_in_shop

  settle(edit fleet, now_at("2027-03-01T17:29"))
  expect fleet.borrower_of("R1") == "E1"
  settle(edit fleet, now_at("2027-03-01T17:30"))
  expect fleet.is_idle("R1") and fleet.is_idle("E1")
}

test "a reserve is free as soon as its own service is done" {
  var fleet = small_fleet()
  start_oil(edit fleet, "R1", "B1", "ada", none)
  expect not fleet.is_idle("R1")
  _ = finish_work(edit fleet, "R1", now_at("2027-03-01T10:30"))
  expect fleet.is_idle("R1")
}

test "a breakdown doesn't take a reserve from another station, but gets it next" {
  var fleet = with_e1_in_shop()
  breaks(edit fleet, "E2", at: now_at("2027-03-01T09:00"))
  expect fleet.borrower_of("R1") == "E1" and uncovered(fleet) == ["E2"]

  _ = finish_work(edit fleet, "E1", now_at("2027-03-01T13:00"))
  expect fleet.borrower_of("R1") == "E1"
  settle(edit fleet, now_at("2027-03-01T15:00"))
  expect fleet.borrower_of("R1") == "E2"
}

test "when a stand-in breaks down, its station gets another if there's one" {
  var fleet = with_e1_in_shop()
  fleet.vehicles["R2"] = reserve()
  breaks(edit fleet, "R1", at: now_at("2027-03-01T09:00"))
  expect fleet.borrower_of("R2") == "E1" and fleet.borrower_of("R1") is none

  breaks(edit fleet, "R2", at: now_at("2027-03-01T10:00"))
  expect uncovered(fleet) == ["E1"]
}

test "the station that has waited longest gets the next reserve" {
  var fleet = small_fleet()
  breaks(edit fleet, "R1", at: now_at("2027-03-01T09:00"))
  breaks(edit fleet, "E2", at: now_at("2027-03-01T10:00"))
  breaks(edit fleet, "E1", at: now_at("2027-03-01T11:00"))
  mark_repaired(edit fleet, "R1", now_at("2027-03-06T12:00"))
  expect fleet.borrower_of("R1") == "E2"
}

test "an engine that breaks down on its way back keeps its stand-in" {
  var fleet = with_e1_in_shop()
  expect breaks(edit fleet, "E1", at: now_at("2027-03-01T09:00")) fails :already_out
  breaks(edit fleet, "E2", at: now_at("2027-03-01T09:00"))
  _ = finish_work(edit fleet, "E1", now_at("2027-03-01T13:00"))
  breaks(edit fleet, "E1", at: now_at("2027-03-01T14:00"))
  expect fleet.borrower_of("R1") == "E1"
}

test "an estimate frees the stand-in for planning, until it passes" {
  var fleet = small_fleet()
  breaks(edit fleet, "E1", at: now_at("2027-03-01T09:00"))
  expect expect_back(edit fleet, "E1", date("2027-02-28"), monday) fails :in_the_past
  expect_back(edit fleet, "E1", date("2027-03-02"), monday)
  settle(edit fleet, now_at("2027-03-02T23:00"))
  expect fleet.outages["E1"].free_from == monday.hour + 18

  settle(edit fleet, now_at("2027-03-03T00:00"))
  expect fleet.outages["E1"].free_from == no_end
}

// The waits are timed here, by watching which stations are shown as uncovered.
test "whatever breaks down, no station gets a reserve while another has waited longer" (seed: u32) {
  var rng = random.new(seed), fleet = with_e1_in_shop(), waiting_since = Map<Text, Int>()
  fleet.vehicles["E3"] = engine("north")
  fleet.vehicles["R2"] = reserve()
  for step in 1..=60 {
    now = Now(monday.at + 20m * step, Zone.new_utc())
    vehicle = fleet.vehicles.keys()[rng.below(5)]
    was = copy fleet
    match fleet.outages.get(vehicle)?.cause {
      some(:service(_)) => _ = finish_work(edit fleet, vehicle, now)
      some(:breakdown(_)) => mark_repaired(edit fleet, vehicle, now)
      else => breaks(edit fleet, vehicle, at: now)
    }

    waiting_since.retain((id, _) => fleet.outages.has(id))
    for id, outage in fleet.outages {
      if outage.leaves_station_uncovered() { _ = waiting_since.get_or_insert(id, step) }
    }

    served = fleet.outages.filter_map((id, outage) => {
      is_new = outage.stand_in is not none and outage.stand_in != was.outages.get(id)?.stand_in
      if is_new { some(waiting_since.get(id) else step) } else { none }
    })

    waiting_since.retain((id, _) => fleet.outages[id].leaves_station_uncovered())
    expect served.all(since => waiting_since.all((_, other) => since <= other))
  }
}

// Only north takes a tall vehicle, and every vehicle is otherwise the same size.
fn would_suit(spare: Vehicle, posted: Vehicle) -> Bool {
  spare.posting is none
    and posted.posting is some(posting)
    and (posting.station == "north" or spare.size == standard)
    and posted.duties.all(duty => spare.duties.has(duty))
}

test "whatever breaks down, a station is lent the idle reserve that suits the fewest" (seed: u32) {
  var rng = random.new(seed), fleet = small_fleet()
  kinds: List<List<Name>> = [["pump"], ["ladder"], ["pump", "ladder"], ["pump", "foam"]]
  for i in 1..=5 {
    station: Name = if rng.below(2) == 0 { "north" } else { "south" }
    size = if rng.below(2) == 0 { tall } else { standard }
    fleet.vehicles["E{i}"] = Vehicle { ..engine(station), duties: kinds[rng.below(3)] }
    fleet.vehicles["R{i}"] = Vehicle { size, duties: kinds[rng.below(4)] }
  }

  for step in 1..=40 {
    now = Now(monday.at + 50m * step, Zone.new_utc())
    vehicle = fleet.vehicles.keys()[rng.below(10)]
    was = copy fleet
    if fleet.outages.get(vehicle)?.breakdown() is none {
      breaks(edit fleet, vehicle, at: now)
    } else {
      mark_repaired(edit fleet, vehicle, now)
    }

    for id, outage in fleet.outages {
      lent = outage.stand_in else continue

      // A stand-in is never swapped, unless it's the one that broke down.
      if was.outages.get(id)?.stand_in is some(earlier) and earlier != vehicle {
        expect lent == earlier
        continue
      }

      offers = fleet.vehicles.filter_map((other, spare) => {
        is_offered = other == lent or fleet.is_idle(other)
        if not is_offered or not would_suit(spare, fleet.vehicles[id]) { return none }
        (fleet.vehicles.count((_, it) => would_suit(spare, it)), spare.duties.size, other)
      })

      expect offers.min()?.2 == some(lent)
    }
  }
}

fn leave(first: Str, last: Str) -> Mechanic {
  Mechanic { leave: [Leave { first: date("2027-{first}"), last: date("2027-{last}") }] }
}

// Ada has 24 hours of work on E1 in B2 from 10:00 on Monday, which is a visit or else a repair.
fn with_three_days_of_work(is_repair: Bool) -> Fleet {
  var fleet = small_fleet()
  if is_repair {
    samples.order_repair(edit fleet, "E1", 24)
    repairs.start(edit fleet, "E1", now_at("2027-03-01T10:00"))
  } else {
    start_oil(edit fleet, "E1", "B2", "ada", "R1", work_hours: 24)
  }

  fleet
}

// Gives E1 to that mechanic at that time, and returns when its work then ends.
fn give(edit fleet: Fleet, mechanic: Text, time: Str) -> Text {
  now = now_at("2027-{time}")
  reassign(edit fleet, "E1", mechanic, now)
  settle(edit fleet, now)
  under_way = fleet.outages["E1"].under_way() else panic("it's under way")
  expect under_way.mechanic == mechanic and under_way.work.start == monday.hour + 2
  "{shop_time.ends_at(under_way.work.end)}"[5..16]
}

test "the new mechanic has the hours that the old one's leave left undone" {
  var fleet = with_three_days_of_work(each(false, true))
  fleet.mechanics["ada"] = leave("03-02", "03-12")
  expect give(edit fleet, "bo", "03-04T08:30") == "03-08T10:00"  // She did 6 hours on Monday.

  // From that hour on, her leave no longer matters, and his does.
  fleet.mechanics["ada"] = leave("03-02", each("03-03", "03-31"))
  fleet.mechanics["bo"] = leave("03-05", "03-05")
  expect give(edit fleet, "bo", "03-04T09:00") == "03-09T10:00"

  // Before it, hers still does.
  fleet.mechanics["ada"] = leave("03-01", "03-12")
  expect give(edit fleet, "bo", "03-04T09:00") == "03-09T16:00"
  fleet.mechanics["ada"] = Mechanic {}
  expect give(edit fleet, "bo", "03-04T09:00") == "03-04T10:00"
}

test "hours that an earlier release counted stay, and later ones follow the leave" {
  var fleet = with_three_days_of_work(each(false, true))
  samples.edit_under_way(edit fleet.outages["E1"], it => {
    it.mechanic = "bo"
    it.takeover = Takeover { hour: monday.hour + 8, hours_done: 6 }
  })

  expect give(edit fleet, "ada", "03-03T08:00") == "03-04T10:00"
  fleet.mechanics["ada"] = leave("03-01", "03-01")
  fleet.mechanics["bo"] = leave("03-02", "03-02")
  expect give(edit fleet, "ada", "03-03T08:00") == "03-05T10:00"
}

test "leave that the new mechanic has already had undoes no work" {
  var fleet = with_three_days_of_work(each(false, true))
  fleet.mechanics["bo"] = leave("02-22", "03-02")
  expect give(edit fleet, "bo", "03-03T08:00") == "03-04T10:00"
}

test "the hours that each mechanic did add up, however often the work changes hands" {
  var fleet = with_three_days_of_work(each(false, true))
  fleet.mechanics["ada"] = leave("03-02", "03-02")
  fleet.mechanics["bo"] = leave("03-03", "03-03")
  expect give(edit fleet, "bo", "03-02T12:00") == "03-05T14:00"   // 6 are done.
  expect give(edit fleet, "ada", "03-03T15:10") == "03-05T13:00"  // 10 are.
  expect give(edit fleet, "bo", "03-04T18:00") == "03-05T13:00"   // 19 are.
  expect give(edit fleet, "ada", "03-08T09:59") == "03-08T10:00"  // It has run over.
}

test "naming the mechanic who has the work changes nothing, even during their leave" {
  var fleet = with_three_days_of_work(each(false, true))
  fleet.mechanics["ada"] = leave("03-02", "03-03")
  was = copy fleet
  reassign(edit fleet, "E1", "ada", now_at("2027-03-03T09:00"))
  expect fleet == was
}

test "work isn't given to a mechanic who's on leave that day, even if the shop is closed" {
  var fleet = with_three_days_of_work(each(false, true))
  day = each("03-02", "03-06")
  fleet.mechanics["bo"] = leave(day, day)
  expect give(edit fleet, "bo", "{day}T{each("00:00", "12:00", "23:59")}") fails :mechanic_busy
  expect give(edit fleet, "bo", "03-07T00:00") == "03-08T09:00"
}

test "work isn't given to a mechanic with other work under way, but a booking is no obstacle" {
  var fleet = with_three_days_of_work(each(false, true))
  if each(false, true) {
    samples.order_repair(edit fleet, "E2", 5)
    expect fleet.outages["E2"].booking()?.mechanic == some("bo")
    reassign(edit fleet, "E1", "bo", monday)
    reassign(edit fleet, "E1", "ada", monday)
    repairs.start(edit fleet, "E2", monday)
  } else {
    start_oil(edit fleet, "E2", "B1", "bo", none)
  }

  expect give(edit fleet, "bo", "03-09T09:00") fails :mechanic_busy
}
