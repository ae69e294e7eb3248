import random
import ./department { Step, department, expect_rules_accept, take_step }
import ./fleet { ChangeoverHours, Posting }
import ./replanning
import ./samples { breaks, now_at, small_fleet, start_oil, with_e1_in_shop }
import ./shop_floor

test "the stand-in stays until the equipment is back, even after closing time" {
  var fleet = with_e1_in_shop()
  expect shop_floor.finish_work(edit fleet, "E1", now_at("2027-03-01T15:30")).perform == ["oil"]
  expect shop_floor.finish_work(edit fleet, "E1", now_at("2027-03-01T15:31")) fails :not_in_shop

  outages.settle(edit fleet, now_at("2027-03-01T17:29"))
  expect fleet.borrower_of("R1") == "E1"
  outages.settle(edit fleet, now_at("2027-03-01T17:30"))
  expect fleet.is_idle("R1") and fleet.is_idle("E1")
}

test "a reserve is free as soon as its own service is done" {
  var fleet = small_fleet()
  start_oil(edit fleet, "R1", "B1", "ada", none)
  expect not fleet.is_idle("R1")
  _ = shop_floor.finish_work(edit fleet, "R1", now_at("2027-03-01T10:30"))
  expect fleet.is_idle("R1")
}

test "an engine that breaks down on its way back keeps its stand-in" {
  var fleet = with_e1_in_shop()
  expect breaks(edit fleet, "E1", at: now_at("2027-03-01T09:00")) fails :already_out
  breaks(edit fleet, "E2", at: now_at("2027-03-01T09:00"))
  _ = shop_floor.finish_work(edit fleet, "E1", now_at("2027-03-01T13:00"))
  breaks(edit fleet, "E1", at: now_at("2027-03-01T14:00"))
  expect fleet.borrower_of("R1") == "E1"
}

// The third zone's clocks go forward in the night before Friday 03-26.
const zones = ["UTC0", "IST-5:30", "IST-2IDT,M3.4.4/26,M10.5.0"]

test "a changeover back holds its vehicles until the first shop hour that begins after it" (
  is_breakdown: Bool,
  changeover_hours: ChangeoverHours,
  seed: u32,
) {
  var rng = random.new(seed)
  local = zone.parse_posix(zones[rng.below(3)]) else panic("that's a zone")
  minutes = 15m * rng.below(4 * 24 * 5) + 1s * rng.below(2)
  var now = Now(now_at("2027-03-24T00:00").at + minutes, local), state = department(now, 0)
  expect state.vehicles.update("E1", it => it.posting = Posting {
    station: "north",
    changeover_hours,
  })

  steps: [Step; 2] = if is_breakdown {
    [:break_down(:north_engine, none), :repair(:north_engine)]
  } else {
    [:start(:north_engine), :complete(:north_engine)]
  }

  replanning.replan(edit state, state.calendar(now.today), now, local, :edited)
  for step in steps {
    was = copy state
    take_step(edit state, step, edit now)
    replanning.replan(edit state, was.calendar(now.today), now, local, :edited)
    expect_rules_accept(was, state, now)
  }

  var first = now.hour
  while local.to_moment(shop_time.starts_at(first)) is :unique(begins)
      and begins < now.at + 1h * changeover_hours {
    first += 1
  }

  expect state.outages.get("E1")?.free_from == some(first)
}
