import random
import ./department {
  Unit, department, expect_no_job_is_missing, expect_rules_accept, plan_again, utc,
}
import ./fleet { Leave, Mechanic }
import ./lateness { needlessly_waiting }
import ./logbook { Logbook, Reading }
import ./replanning
import ./samples { days_after, now_at }
import ./state { State }

// When each booked job's vehicle leaves its station.
fn starts_by_job(state: State) -> Map<(Text, Text), Int> {
  var starts = Map<(Text, Text), Int>()
  for visit in state.planned() {
    booking = visit.booking else continue
    for job in visit.jobs { starts[(visit.vehicle, job.service)] = booking.away.start }
  }

  starts
}

// Some services are overdue, and the others will soon be within 30 days. Both mechanics have leave.
fn with_overdue_visits(edit rng: random.Rng, now: Now) -> State {
  var state = department(now, 0)
  for unit in Unit.all {
    var book = Logbook {}
    for (service, cycle) in [("oil", 180), ("brakes", 180), ("pump", 365), ("major", 365)] {
      due_in = if rng.below(4) == 0 { 2 - rng.below(12) } else { 31 + rng.below(1 + rng.below(40)) }
      book.last_done[service] = Reading {
        date: days_after(now, due_in - cycle),
        miles: 0,
        pump_hours: 0,
      }
    }

    state.logbooks.put(unit.id, book)
  }

  for id in ["ada", "bo"] {
    leave = [rng.below(3), 6 + rng.below(12)].map(first => {
      Leave { first: days_after(now, first), last: days_after(now, first + rng.below(8)) }
    })

    state.mechanics.put(id, Mechanic { leave })
  }

  state
}

// Plans until that changes nothing, as the timer would.
fn replan_until_steady(edit state: State, now: Now) {
  loop {
    was = copy state
    replanning.replan(edit state, was.calendar(now.today), now, utc, :edited)
    expect_rules_accept(was, state, now)
    if state.calendar(now.today) == was.calendar(now.today) { return }
  }
}

// The shop is closed on both sides of midnight, so no visit's hour comes in between.
test "a change of date alone puts off no visit" (seed: u32) {
  set_time_limit(120s)
  var rng = random.new(seed), evening = now_at("2027-02-28T23:50")
  var state = with_overdue_visits(edit rng, evening)
  for _ in 0..5 {
    replan_until_steady(edit state, evening)
    promised = starts_by_job(state)
    morning = Now(evening.at + 15m, utc)
    occasion: Occasion = if rng.below(2) == 0 { :edited } else { :time_passed }
    replanning.replan(edit state, state.calendar(morning.today), morning, utc, occasion)
    plan_again(edit state, morning)
    starts = starts_by_job(state)
    expect promised.all((job, hour) => starts[job] <= hour)
    expect_no_job_is_missing(state, morning)
    expect needlessly_waiting(state.fleet(), state.planned(), morning) is none
    evening = Now(evening.at + 24h, utc)
  }
}
