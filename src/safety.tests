import ./fleet { Leave, Mechanic }
import ./samples {
  date, edit_queued, edit_under_way, monday, oil_visit, reserve, small_fleet, tall, with_e1_in_shop,
}

// A booking for three hours' work, `after` shop hours from Monday's opening.
fn booking(after: Int) -> Booking {
  start = monday.hour + after
  work = Span { start, end: start + 3 }
  Booking { bay: "B1", mechanic: "ada", stand_in: "R1", work, away: work.widened(2) }
}

fn visit(vehicle: Str, booking: Booking) -> Visit {
  Visit { ..oil_visit(vehicle, "2027-03-31"), booking }
}

test "a reserve isn't free until the equipment has been moved back, and across again" {
  first = visit("E1", booking(2))
  expect is_safe(small_fleet(), [first, visit("E2", booking(9))])
  expect not is_safe(small_fleet(), [first, visit("E2", booking(8))])
}

test "an engine needs a suitable stand-in for the work and both changeovers" {
  var fleet = small_fleet()
  fleet.vehicles["tall"] = Vehicle { ..reserve(), size: tall }
  fleet.vehicles["van"] = Vehicle { ..reserve(), duties: ["rescue"] }
  good = booking(2)
  bad = each(
    Booking { ..good, stand_in: none },
    Booking { ..good, stand_in: each("tall", "van", "E1", "gone") },
    Booking { ..good, away: Span { ..good.away, start: good.work.start } },
    Booking { ..good, away: Span { ..good.away, end: good.work.end } },
  )

  expect is_safe(fleet, [visit("E2", good)]) and not is_safe(fleet, [visit("E2", bad)])
}

test "no hour of a visit is on the day that its first job was last done" {
  start = each(2..=12)
  var repeat = visit("E1", booking(start))
  repeat.jobs[0].last_done = date("2027-03-01")
  expect is_safe(small_fleet(), [repeat]) == (start >= 10)
}

test "a reserve can't stand in while it's being serviced" {
  serviced = Booking {
    ..booking(5),
    bay: "B2",
    mechanic: "bo",
    stand_in: none,
    away: booking(5).work,
  }

  expect is_safe(small_fleet(), [visit("R1", serviced)])
  expect not is_safe(small_fleet(), [visit("R1", serviced), visit("E1", booking(2))])
}

test "a bay, a mechanic and an engine each take one visit at a time" {
  var fleet = small_fleet()
  fleet.vehicles["R2"] = reserve()
  first = visit("E1", booking(2))
  other = Booking { ..booking(4), bay: "B2", mechanic: "bo", stand_in: "R2" }
  expect is_safe(fleet, [first, visit("E2", other)])
  expect not is_safe(fleet, [first, visit("E2", Booking { ..other, bay: "B1" })])
  expect not is_safe(fleet, [first, visit("E2", Booking { ..other, mechanic: "ada" })])
  expect not is_safe(fleet, [first, visit("E1", other)])
}

test "a visit needs its bay and its mechanic from its first changeover, but not for the other" {
  var fleet = small_fleet()
  fleet.vehicles["R2"] = reserve()
  first = visit("E1", booking(2))
  expect is_safe(fleet, [first, visit("E2", Booking { ..booking(7), stand_in: "R2" })])

  sooner = Booking { ..booking(6), stand_in: "R2" }
  shares_one = each(Booking { ..sooner, bay: "B2" }, Booking { ..sooner, mechanic: "bo" })
  expect not is_safe(fleet, [first, visit("E2", shares_one)])
}

test "the bay has to be large enough, and the mechanic at work" {
  var fleet = small_fleet()
  fleet.vehicles["E1"].size = tall
  fleet.mechanics["bo"] = Mechanic {
    leave: [Leave { first: date("2027-03-02"), last: date("2027-03-02") }],
  }

  expect is_safe(fleet, [visit("E1", Booking { ..booking(5), mechanic: "bo" })])
  expect not is_safe(fleet, [visit("E1", Booking { ..booking(6), mechanic: "bo" })])
  expect not is_safe(fleet, [visit("E1", Booking { ..booking(2), bay: "B2" })])
}

test "a visit waits for what a visit that's under way is using" {
  var fleet = with_e1_in_shop()
  expect is_safe(fleet, [visit("E2", booking(9))])
  expect not is_safe(fleet, [visit("E2", booking(8))])

  fleet.vehicles["R2"] = reserve()
  expect is_safe(fleet, [visit("E2", Booking { ..booking(7), stand_in: "R2" })])
  expect not is_safe(fleet, [visit("E1", Booking { ..booking(7), stand_in: "R2" })])
  expect not is_safe(fleet, [visit("E2", Booking { ..booking(6), stand_in: "R2", bay: "B2" })])
  expect not is_safe(fleet, [visit("E2", Booking { ..booking(6), stand_in: "R2", mechanic: "bo" })])
}

test "what a visit under way is using has to exist and suit it, and be its alone" {
  var fleet = with_e1_in_shop()
  expect is_safe(fleet, [])
  e1 = copy fleet.outages["E1"]
  match each(0..6) {
    0 => fleet.vehicles["R1"].duties = ["rescue"]
    1 => fleet.bays.clear()
    2 => fleet.mechanics.clear()
    3 => fleet.outages["E2"] = Outage { ..e1, station: "south", stand_in: none }
    4 => fleet.outages["E2"] = Outage { ..e1, station: "south", cause: :returning(Moment.epoch()) }
    else => fleet.outages["R1"] = Outage {
      ..e1,
      cause: :returning(Moment.epoch()),
      station: none,
      stand_in: none,
    }
  }

  expect not is_safe(fleet, [])
}

test "a visit under way names its station, and holds its stand-in for both changeovers" {
  var fleet = with_e1_in_shop()
  match each(0..3) {
    0 => fleet.outages["E1"].station = none
    1 => fleet.outages["E1"].since.hour += 1
    else => fleet.outages["E1"].free_from -= 1
  }

  expect not is_safe(fleet, [])
}

// E1's repair has bay B2 and Ada until 13:00 on Monday, and R1 stands in until 15:00.
fn with_e1_on_order() -> Fleet {
  var fleet = small_fleet()
  samples.order_repair(edit fleet, "E1", 5)
  fleet.vehicles["R2"] = reserve()
  fleet
}

test "a visit keeps clear of a repair's bay and mechanic, and waits for its stand-in" {
  fleet = with_e1_on_order()
  expect is_safe(fleet, [visit("E2", booking(9))]) and not is_safe(fleet, [visit("E2", booking(8))])
  expect is_safe(fleet, [visit("E2", Booking { ..booking(7), bay: "B2", stand_in: "R2" })])

  sooner = Booking { ..booking(6), mechanic: "bo", stand_in: "R2" }
  expect is_safe(fleet, [visit("E2", sooner)])
  shares_one = each(Booking { ..sooner, bay: "B2" }, Booking { ..sooner, mechanic: "ada" })
  expect not is_safe(fleet, [visit("E2", shares_one)])
}

test "a repair has its hours and its parts, and the breakdown lasts until it's over" {
  var fleet = with_e1_on_order()
  expect is_safe(fleet, [])
  match each(0..8) {
    0 => fleet.bays["B2"].max_size.height_cm = 1
    1 => fleet.mechanics["ada"].leave = [Leave { first: monday.today, last: monday.today }]
    2 => fleet.mechanics.clear()
    3 => edit_queued(edit fleet.outages["E1"], it => it.work_hours = 6)
    4 => if edit fleet.outages["E1"].repair() is some(it) {
      it.order.not_before = date("2027-03-02")
    }
    5 => edit_queued(edit fleet.outages["E1"], it => it.turn = :waiting(:bay))
    6 => fleet.outages["E1"].free_from -= 1
    else => if edit fleet.outages["E1"].cause is :breakdown(it) { it.expected_back = none }
  }

  expect not is_safe(fleet, [])
}

test "a repair under way has a bay and a mechanic, and no other work has them" {
  var fleet = with_e1_on_order()
  repairs.start(edit fleet, "E1", monday)
  samples.order_repair(edit fleet, "E2", 5)
  repairs.start(edit fleet, "E2", monday)
  expect is_safe(fleet, []) and can_support_outages(fleet)
  match each(0..3) {
    0 => fleet.bays.clear()
    1 => fleet.mechanics.clear()
    else => edit_under_way(edit fleet.outages["E2"], it => {
      if each(true, false) { it.mechanic = "ada" } else { it.bay = "B2" }
    })
  }

  expect not is_safe(fleet, []) and not can_support_outages(fleet)
}

test "a repair shares no bay or mechanic with another, or with a visit under way" {
  var fleet = each(with_e1_on_order(), with_e1_in_shop())
  samples.order_repair(edit fleet, "E2", 5)
  expect is_safe(fleet, [])
  edit_queued(edit fleet.outages["E2"], queued => {
    if edit queued.turn is :booked(slot) {
      if each(true, false) {
        slot.mechanic = "ada"
      } else {
        slot.bay = if slot.bay == "B1" { "B2" } else { "B1" }
      }
    }
  })

  expect not is_safe(fleet, [])
}
