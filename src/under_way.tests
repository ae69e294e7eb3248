import random
import ./department { Days, Unit, department, expect_rules_accept, plan_again, take_step, utc }
import ./fleet { Fleet, Leave }
import ./hours {
  Spell, expect_no_work_is_done_on_leave, expect_repairs_have_their_hours, note_spells,
}
import ./outages
import ./replanning
import ./safety
import ./samples { date, days_after, monday, now_at, small_fleet, start_oil, with_e1_in_shop }
import ./services { Service }
import ./shop_floor
import ./visits { Booking }

test "work that runs over keeps its stand-in for longer" {
  var fleet = with_e1_in_shop()
  outages.settle(edit fleet, now_at("2027-03-01T12:59"))
  expect fleet.outages["E1"].free_from == monday.hour + 7

  outages.settle(edit fleet, now_at("2027-03-02T09:30"))
  expect fleet.outages["E1"].under_way()?.work.end == monday.hour + 10
  expect fleet.outages["E1"].free_from == monday.hour + 12
}

fn leave(first: Str, last: Str) -> Mechanic {
  Mechanic { leave: [Leave { first: date("2027-{first}"), last: date("2027-{last}") }] }
}

// Ada has 24 hours of work on E1 in B2 from 10:00 on Monday, which is a visit or else a repair.
fn with_three_days_of_work(is_repair: Bool) -> Fleet {
  var fleet = small_fleet()
  if is_repair {
    samples.order_repair(edit fleet, "E1", 24)
    repairs.start(edit fleet, "E1", now_at("2027-03-01T10:00"))
  } else {
    start_oil(edit fleet, "E1", "B2", "ada", "R1", work_hours: 24)
  }

  fleet
}

// Gives E1 to that mechanic at that time, and returns when its work then ends.
fn give(edit fleet: Fleet, mechanic: Text, time: Str) -> Text {
  now = now_at("2027-{time}")
  shop_floor.reassign(edit fleet, "E1", mechanic, now)
  outages.settle(edit fleet, now)
  under_way = fleet.outages["E1"].under_way() else panic("it's under way")
  expect under_way.mechanic == mechanic and under_way.work.start == monday.hour + 2
  "{shop_time.ends_at(under_way.work.end)}"[5..16]
}

test "the new mechanic has the hours that the old one's leave left undone" {
  var fleet = with_three_days_of_work(each(false, true))
  fleet.mechanics["ada"] = leave("03-02", "03-12")
  expect give(edit fleet, "bo", "03-04T08:30") == "03-08T10:00"  // She did 6 hours on Monday.

  // From that hour on, her leave no longer matters, and his does.
  fleet.mechanics["ada"] = leave("03-02", each("03-03", "03-31"))
  fleet.mechanics["bo"] = leave("03-05", "03-05")
  expect give(edit fleet, "bo", "03-04T09:00") == "03-09T10:00"

  // Before it, hers still does.
  fleet.mechanics["ada"] = leave("03-01", "03-12")
  expect give(edit fleet, "bo", "03-04T09:00") == "03-09T16:00"
  fleet.mechanics["ada"] = Mechanic {}
  expect give(edit fleet, "bo", "03-04T09:00") == "03-04T10:00"
}

test "hours that an earlier release counted stay, and later ones follow the leave" {
  var fleet = with_three_days_of_work(each(false, true))
  samples.edit_under_way(edit fleet.outages["E1"], it => {
    it.mechanic = "bo"
    it.takeover = Takeover { hour: monday.hour + 8, hours_done: 6 }
  })

  expect give(edit fleet, "ada", "03-03T08:00") == "03-04T10:00"
  fleet.mechanics["ada"] = leave("03-01", "03-01")
  fleet.mechanics["bo"] = leave("03-02", "03-02")
  expect give(edit fleet, "ada", "03-03T08:00") == "03-05T10:00"
}

test "leave that the new mechanic has already had undoes no work" {
  var fleet = with_three_days_of_work(each(false, true))
  fleet.mechanics["bo"] = leave("02-22", "03-02")
  expect give(edit fleet, "bo", "03-03T08:00") == "03-04T10:00"
}

test "the hours that each mechanic did add up, however often the work changes hands" {
  var fleet = with_three_days_of_work(each(false, true))
  fleet.mechanics["ada"] = leave("03-02", "03-02")
  fleet.mechanics["bo"] = leave("03-03", "03-03")
  expect give(edit fleet, "bo", "03-02T12:00") == "03-05T14:00"   // 6 are done.
  expect give(edit fleet, "ada", "03-03T15:10") == "03-05T13:00"  // 10 are.
  expect give(edit fleet, "bo", "03-04T18:00") == "03-05T13:00"   // 19 are.
  expect give(edit fleet, "ada", "03-08T09:59") == "03-08T10:00"  // It has run over.
}

test "naming the mechanic who has the work changes nothing, even during their leave" {
  var fleet = with_three_days_of_work(each(false, true))
  fleet.mechanics["ada"] = leave("03-02", "03-03")
  was = copy fleet
  shop_floor.reassign(edit fleet, "E1", "ada", now_at("2027-03-03T09:00"))
  expect fleet == was
}

test "work isn't given to a mechanic who's on leave that day, even if the shop is closed" {
  var fleet = with_three_days_of_work(each(false, true))
  day = each("03-02", "03-06")
  fleet.mechanics["bo"] = leave(day, day)
  expect give(edit fleet, "bo", "{day}T{each("00:00", "12:00", "23:59")}") fails :mechanic_busy
  expect give(edit fleet, "bo", "03-07T00:00") == "03-08T09:00"
}

test "work isn't given to a mechanic with other work under way, but a booking is no obstacle" {
  var fleet = with_three_days_of_work(each(false, true))
  if each(false, true) {
    samples.order_repair(edit fleet, "E2", 5)
    expect fleet.outages["E2"].booking()?.mechanic == some("bo")
    shop_floor.reassign(edit fleet, "E1", "bo", monday)
    shop_floor.reassign(edit fleet, "E1", "ada", monday)
    repairs.start(edit fleet, "E2", monday)
  } else {
    start_oil(edit fleet, "E2", "B1", "bo", none)
  }

  expect give(edit fleet, "bo", "03-09T09:00") fails :mechanic_busy
}

// Some hours pass, and then the leave is replaced. Each is a first day, counted from the Friday
// before the visit starts, and a length. They may overlap, be out of order or lie in the past.
data LeaveEdit { after_hours: u8, leave: List<(Days, Days)> } where leave.size <= 3

type LeaveEdits = List<LeaveEdit> where it.size <= 6

test "however its mechanic's leave changes, a visit under way gets all of its hours" (
  unit: Unit,
  work_hours: Days,
  edits: LeaveEdits,
) {
  set_time_limit(120s)
  var now = monday, state = department(now, 0)
  state.services.put("oil", Service { every_days: 180, work_hours: 1 + 3 * work_hours })
  plan_again(edit state, now)
  var fleet = state.fleet()
  visit = state.next_visit(unit.id) else panic("its oil is due")
  booking = visit.booking else panic("nothing is broken down")
  shop_floor.start_visit(edit fleet, visit, booking, now)
  state.set_outages(fleet.outages)

  for LeaveEdit { after_hours, leave } in edits {
    now = Now(now.at + 20m * after_hours, utc)
    plan_again(edit state, now)
    expect_no_work_is_done_on_leave(state, [], now)

    state.mechanics.put(booking.mechanic, Mechanic {
      leave: leave.map(((first, days)) => Leave {
        first: days_after(monday, first - 3),
        last: days_after(monday, first - 3 + days / 3),
      }),
    })

    plan_again(edit state, now)
    expect_no_work_is_done_on_leave(state, [], now)
    expect safety.is_safe(state.fleet(), state.planned())
  }
}

test "however often work changes hands, each of its hours is one in which its mechanic is there" (
  unit: Unit,
  is_repair: Bool,
  seed: u32,
) {
  set_time_limit(120s)
  var rng = random.new(seed), spells = List<Spell>()
  var now = monday, state = department(now, 0)
  state.services.put("oil", Service { every_days: 180, work_hours: 30 })
  if is_repair {
    take_step(edit state, :order(unit, rng.below(13), none, :oil), edit now)
  }

  plan_again(edit state, now)
  take_step(edit state, :start(unit), edit now)
  plan_again(edit state, now)

  for _ in 0..8 {
    now = Now(now.at + 20m * rng.below(120), utc)

    // The leave may lie in the past, and a mechanic who was deleted is replaced by a namesake.
    for id in ["ada", "bo"] {
      first = rng.below(9) - 4
      leave = Leave { first: days_after(now, first), last: days_after(now, first + rng.below(3)) }
      state.mechanics.put(id, Mechanic { leave: [leave] })
    }

    plan_again(edit state, now)
    was = copy state
    take_step(edit state, :give(unit, rng.below(2) == 0), edit now) catch :mechanic_busy {}
    replanning.replan(edit state, was.calendar(now.today), now, utc, :edited)
    note_spells(edit spells, was.fleet(), state.fleet(), now)
    expect_rules_accept(was, state, now)
    expect_no_work_is_done_on_leave(state, spells, now)
    expect_repairs_have_their_hours(state, spells, now)
    if rng.below(4) > 0 { continue }

    staffed = copy state
    has_it = state.outages.get(unit.id)?.under_way()?.mechanic
    state.remove_mechanic(if has_it == some("ada") { "bo" } else { "ada" })
    replanning.replan(edit state, staffed.calendar(now.today), now, utc, :edited)
    note_spells(edit spells, staffed.fleet(), state.fleet(), now)
    expect_rules_accept(staffed, state, now)
    expect_no_work_is_done_on_leave(state, spells, now)
    expect_repairs_have_their_hours(state, spells, now)
  }
}

test "a visit that the first release saved gets its hours, even if it had run over" {
  var state = department(monday, 0), fleet = state.fleet()
  work = Span { start: monday.hour + 2, end: monday.hour + 5 }
  booking = Booking { bay: "B1", mechanic: "ada", stand_in: "R1", work, away: work.widened(2) }
  shop_floor.start_visit(edit fleet, samples.oil_visit("E1", "2027-03-03"), booking, monday)

  // Before it runs over, the catalog isn't needed, so it may have changed.
  (time, listed_hours) = each(("2027-03-01T09:00", 1), ("2027-03-02T11:00", 3))
  now = now_at(time)
  outages.settle(edit fleet, now)
  if edit fleet.outages["E1"].cause is :service(under_way) { under_way.work_hours = none }
  state.set_outages(fleet.outages)
  state.services.put("oil", Service { every_days: 180, work_hours: listed_hours })

  leave = Leave { first: monday.today, last: days_after(monday, 1) }
  state.mechanics.put("ada", Mechanic { leave: [leave] })
  plan_again(edit state, now)
  expect state.outages.get("E1")?.under_way()?.work.end == now_at("2027-03-03T11:00").hour
}
