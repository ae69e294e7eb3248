// A shop that does everything just when the calendar says is never refused a start.
import random { Rng }
import zone { Zone }
import ./breakdowns
import ./fleet { Fleet, Posting, Vehicle }
import ./outages
import ./planner { drawn_fleet, drawn_visits, plan, with_repairs }
import ./repairs
import ./safety
import ./samples { monday, now_at, small_fleet }
import ./shop_floor
import ./shop_time { Now, ShopHour }

// The start of a shop hour, or some minutes into it.
fn during(hour: ShopHour, minutes: Int) -> Now {
  Now(now_at("{shop_time.starts_at(hour)}"[..16]).at + 1m * minutes, Zone.new_utc())
}

// Completes the visits and the repairs that are expected to end with this hour.
fn finish_on_time(edit fleet: Fleet, last_minute: Now) {
  for id, outage in copy fleet.outages {
    repair_ends = outage.breakdown()?.expected_back.map(date => shop_time.hours_on(date).end)
    if outage.repair() is none and repair_ends == last_minute.hour + 1 {
      breakdowns.mark_repaired(edit fleet, id, last_minute)
    }

    if outage.under_way()?.work.end == last_minute.hour + 1 {
      _ = shop_floor.finish_work(edit fleet, id, last_minute)
    }
  }
}

test "a shop that keeps to the calendar can do every visit just as it's booked" (seed: u32) {
  set_time_limit(120s)
  var rng = random.new(seed)
  var fleet = drawn_fleet(edit rng)
  planned = plan(fleet, drawn_visits(edit rng, fleet), [], monday)
  last_end = planned.filter_map(it => it.booking?.away.end).max() else monday.hour
  for hour in monday.hour..last_end {
    for visit in planned {
      booking = visit.booking else continue
      if booking.away.start != hour { continue }
      shop_floor.start_visit(edit fleet, visit, booking, during(hour, 0))
      expect fleet.outages[visit.vehicle].visit(visit.vehicle) == visit
    }

    // What has started takes nothing from the visits that are still to come.
    expect safety.is_safe(fleet, planned.filter(it => (it.booking?.away.start else 0) > hour))
    finish_on_time(edit fleet, during(hour, 59))
  }
}

fn expect_all_start_in_their_hours(take fleet: Fleet, edit rng: Rng) {
  planned = plan(fleet, drawn_visits(edit rng, fleet), [], monday)
  last_end = planned.filter_map(it => it.booking?.away.end).max() else monday.hour
  for hour in monday.hour..last_end {
    for id, outage in copy fleet.outages {
      if outage.repair()?.booked()?.work.start == hour {
        repairs.start(edit fleet, id, during(hour, 0))
      }
    }

    for visit in planned {
      booking = visit.booking else continue
      if booking.away.start == hour {
        shop_floor.start_visit(edit fleet, visit, booking, during(hour, 0))
      }
    }

    outages.settle(edit fleet, during(hour, 59))  // As each change and each quarter hour does.
    finish_on_time(edit fleet, during(hour, 59))
  }
}

// There's one reserve. If two came free in the same hour or night, the calendar couldn't tell which
// a stranded station would get.
test "a shop that keeps to the calendar can start every repair and visit in its hour" (seed: u32) {
  set_time_limit(120s)
  var rng = random.new(seed), fleet = small_fleet()
  for id in ["E1", "E2", "E3", "E4"] {
    posting = Posting { station: "north", changeover_hours: 1 + rng.below(5) }
    fleet.vehicles[id] = Vehicle { ..samples.engine("north"), posting }
  }

  for id in ["R1", "E1", "E2", "E3"] {
    if rng.below(3) > 0 { samples.order_repair(edit fleet, id, 1 + rng.below(12)) }
  }

  expect_all_start_in_their_hours(fleet, edit rng)
}

test "a reserve that comes after one station's repair is held for the next station" {
  var rng = random.new(1_467_265_455)
  expect_all_start_in_their_hours(with_repairs(edit rng), edit rng)
}
