// Gives each visit a time. It's a heuristic: safety.stet decides whether what it proposes is saved.
import ./diary { Choices, Diary }
import ./fleet { Fleet }
import ./handovers { Draft }
import ./safety
import ./shop_time { Now, ShopHour, hours_a_day }
import ./visits { Booking, Visit, days_early_allowed, max_days_early }

// A visit aims to be done this many days before it's due, so that it can slip without being late.
const margin_days = 7

// The end of the shop's hours, `days` before the visit is due.
fn days_before_due(visit: Visit, days: Int) -> ShopHour {
  day = visit.first_job().due.plus_days(-days) else panic("a due date is after the year 1")
  shop_time.hours_on(day).end
}

fn hours_late(visit: Visit, booking: Booking) -> Int {
  max(booking.work.end - days_before_due(visit, 0), 0)
}

fn total_hours_late(visits: [Visit]) -> Int {
  visits.sum(visit => if visit.booking is some(booking) { hours_late(visit, booking) } else { 0 })
}

// No visit is booked for the day on which its first job was last done, even if it's then late.
fn earliest_start(visit: Visit, now: Now) -> ShopHour {
  max(now.hour, shop_time.hours_on(visit.first_job().last_done).end)
}

// The vehicle leaves its station at `from` or later, and its work ends by `deadline`.
data Window { from: ShopHour, deadline: ShopHour }

// Where to look for a time that isn't late, best first. That's from the morning that the visit aims
// for until it's due, and then on each earlier day, back to the hour `soonest`.
fn windows(visit: Visit, choices: Choices, soonest: ShopHour) -> List<Window> {
  length = choices.changeover_hours + visit.work_hours
  aim = days_before_due(visit, min(margin_days, days_early_allowed(visit.first_job())))
  var morning = (aim - length).floor_div(hours_a_day) * hours_a_day
  var found: List<Window> = [
    Window { from: max(morning, soonest), deadline: days_before_due(visit, 0) },
  ]
  while morning > soonest {
    last_start = morning - 1
    morning -= hours_a_day
    found.push(Window { from: max(morning, soonest), deadline: last_start + length })
  }

  found
}

// The best time that isn't late if there's one, or else the first that's free.
fn find_booking(diary: Diary, visit: Visit, choices: Choices, now: Now) -> Booking {
  first = diary.first_booking(visit, choices, earliest_start(visit, now))
  if hours_late(visit, first) > 0 { return first }

  for Window { from, deadline } in windows(visit, choices, first.away.start) {
    if diary.first_booking_by(deadline, visit, choices, from) is some(booking) { return booking }
  }

  panic("the last window has the first time")
}

// Whether a booking from the last calendar is still possible, and not too early.
pub fn would_still_suit(fleet: Fleet, visit: Visit, booking: Booking, now: Now) -> Bool {
  booking.away.start >= now.hour
    and booking.work.end >= days_before_due(visit, max_days_early)
    and safety.is_suitable(fleet, visit, booking)
}

// The least late of the bookings that the visit's jobs had on the last calendar, and could keep.
fn earlier_booking(fleet: Fleet, visit: Visit, earlier: [Visit], now: Now) -> Booking? {
  possible = earlier.filter_map(other => {
    if not visit.may_keep_booking_of(other) { return none }
    booking = try other.booking
    if would_still_suit(fleet, visit, booking, now) { booking } else { none }
  })

  possible.min_by(booking => hours_late(visit, booking))
}

// A visit that's waiting for its time. `kept` is the one that it would rather have.
data Request { visit: Visit, choices: Frozen<Choices>, kept: Booking? }

fn Request.without_late_booking(self) -> Request {
  is_late = @kept is some(booking) and hours_late(@visit, booking) > 0
  Request { ..self, kept: if is_late { none } else { @kept } }
}

spec fn asks_for(requests: [Request], wanted: [Visit]) -> Bool {
  (every visit in wanted {
    any request in requests { request.visit == visit }
  }) and every request in requests { wanted.has(request.visit) }
}

fn requests_for(fleet: Fleet, wanted: [Visit], earlier: [Visit], now: Now) -> List<Request> {
  claim asks_for(result, wanted)

  earlier_by_vehicle = earlier.group_by(it => it.vehicle)
  var requests = List<Request>()
  wanted_by_vehicle = wanted.group_by(it => it.vehicle)
  for vehicle, its_visits in wanted_by_vehicle {
    invariant every request in requests { wanted.has(request.visit) }
    invariant every visit in wanted {
      _rest.has(visit.vehicle) or any request in requests { request.visit == visit }
    }

    spec so_far = requests
    choices = Frozen.of(Choices(fleet, vehicle))
    its_earlier = earlier_by_vehicle.get(vehicle) else []
    for at, visit in its_visits {
      invariant requests.map(it => it.visit) == so_far.map(it => it.visit) + its_visits[..at]

      requests.push(Request {
        visit,
        choices,
        kept: earlier_booking(fleet, visit, its_earlier, now),
      })
    }
  }

  requests
}

spec fn answers(booked: [Visit], requests: [Request]) -> Bool {
  booked.size == requests.size and every i, visit in booked { visit.has_work_of(requests[i].visit) }
}

// One try at the calendar. Each of `booked` is the visit of the request at the same position.
type Attempt { requests: List<Request>, booked: List<Visit> }
  claim answers(@booked, @requests)

// Books the visits one after another, so the earlier ones have first choice.
fn book_in_order(take diary: Diary, take requests: List<Request>, now: Now) -> Attempt {
  claim identical(result.requests, old requests)

  var booked = List<Visit>()
  for Request { visit, choices, kept } in requests {
    booking = if kept is some(same) and diary.has_room_for(visit.vehicle, same) {
      same
    } else {
      find_booking(diary, visit, choices, now) catch shortage {
        booked.push(Visit { ..visit, waiting_for: shortage })
        continue
      }
    }

    diary.book(visit.vehicle, booking)
    booked.push(Visit { ..visit, booking })
  }

  Attempt { requests, booked }
}

fn Attempt.hours_late(self) -> Int { total_hours_late(@booked) }

// Keeps the rule that no visit is late if handing others to free reserves would put it on time.
// Each that's put on time can open the way for another, so it goes on until none is.
fn Attempt.leave_none_late_for_a_reserve(edit self, diary: Diary, now: Now) {
  claim identical(@requests, old @requests)

  while @hours_late() > 0 {
    if not @try_handovers(diary, now) { break }
  }
}

// Books the late visits again, the most urgent first, around those that are on time, which keep
// their times. Returns whether any has stopped being late.
fn Attempt.try_handovers(edit self, diary: Diary, now: Now) -> Bool {
  claim identical(@requests, old @requests)

  var draft = Draft(diary), has_gained = false
  for i, visit in @booked {
    if visit.booking is some(booking) and hours_late(visit, booking) == 0 {
      draft.book(i, visit.vehicle, booking, @requests[i].choices)
    }
  }

  for i in by_urgency(@booked) {
    Request { visit, choices, .. } = @requests[i]
    var booking = @booked[i].booking else continue
    if hours_late(visit, booking) == 0 { continue }
    {
      if on_time_by_handovers(edit draft, visit, choices, now) is some(on_time) {
        booking = on_time
        has_gained = true
      } else if has_gained {
        // Its time may have been taken, or a sooner one freed.
        booking = draft.diary.first_booking(visit, choices, earliest_start(visit, now))
      }
    } catch shortage {
      @booked[i] = Visit { ..visit, waiting_for: shortage }
      continue
    }

    draft.book(i, visit.vehicle, booking, choices)
  }

  for i, booking in draft.bookings { @booked[i].booking = booking }
  has_gained
}

// A booking that isn't late. If it takes handovers to free a reserve for one, this makes them.
fn on_time_by_handovers(edit draft: Draft, visit: Visit, choices: Choices, now: Now) -> Booking? {
  // In a shop that's overloaded, this one search rules out most visits.
  due = days_before_due(visit, 0)
  first = try draft.hopeful.first_booking_by(due, visit, choices, earliest_start(visit, now))

  for window in windows(visit, choices, first.away.start) {
    var from = window.from
    while draft.hopeful.first_booking_by(window.deadline, visit, choices, from) is some(booking) {
      if draft.free_up(booking.stand_in else visit.vehicle, booking.away) { return booking }
      from = booking.away.start
    }
  }

  none
}

// The visits' positions, in an order that doesn't depend on the one that they were booked in. So a
// calendar that `try_handovers` couldn't improve stays as it is when it's next planned.
fn by_urgency(visits: [Visit]) -> List<Int> {
  List.filled_by(visits.size, i => i).sorted_by(i => {
    (visits[i].first_job().due, visits[i].vehicle[..], visits[i].first_job().service[..])
  })
}

// Keeps the rule that no late visit waits while there's an earlier time for it. Each move frees a
// time, which another late visit may then have, perhaps after a handover.
fn Attempt.leave_none_late_and_waiting(edit self, diary: Diary, now: Now) {
  claim identical(@requests, old @requests)

  while @hours_late() > 0 {
    if not @try_earlier_times(diary, now) { break }
    @leave_none_late_for_a_reserve(diary, now)
  }
}

// Moves up each late visit that has an earlier time with no other moving. It goes in order of time,
// so that a queue closes up behind its first visit. Returns whether any has moved.
fn Attempt.try_earlier_times(edit self, take diary: Diary, now: Now) -> Bool {
  claim identical(@requests, old @requests)

  diary.book_visits(@booked)
  var queue = List<(Int, Booking)>(), has_moved = false
  for i, visit in @booked {
    if visit.booking is some(booking) and hours_late(visit, booking) > 0 {
      queue.push((i, booking))
    }
  }

  queue.sort_by(((_, booking)) => booking.away.start)
  for (i, booking) in queue {
    Request { visit, choices, .. } = @requests[i]
    diary.cancel(visit.vehicle, booking)
    found = find_booking(diary, visit, choices, now) catch _ { panic("its own time is free") }
    if found.work.end < booking.work.end {
      diary.book(visit.vehicle, found)
      @booked[i].booking = found
      has_moved = true
    } else {
      diary.book(visit.vehicle, booking)
    }
  }

  has_moved
}

// Those with a booking to keep have first choice, and then those that are due soonest.
fn kept_first(take requests: List<Request>) -> List<Request> {
  requests.sort_by(it => (it.kept is none, it.visit.first_job().due))
  requests
}

// Books the visits in up to three orders, and returns the attempt that's least late.
fn best_attempt(diary: Diary, take requests: List<Request>, now: Now) -> Attempt {
  claim asks_for(result.requests, (old requests).map(it => it.visit))

  // Bookings that are on time stay, and the late visits are booked afresh.
  var steady = book_in_order(diary, kept_first(requests.map(it => it.without_late_booking())), now)
  steady.leave_none_late_for_a_reserve(diary, now)
  if steady.hours_late() == 0 { return steady }

  // Bookings that are on time give way to more urgent visits, if that's less late.
  var urgent = book_in_order(diary, steady.requests.sorted_by(it => it.visit.first_job().due), now)
  urgent.leave_none_late_for_a_reserve(diary, now)
  afresh = if urgent.hours_late() < steady.hours_late() { urgent } else { steady }

  // Even the late bookings stay, unless one of those two is less late.
  var unmoved = book_in_order(diary, kept_first(requests), now)
  if afresh.hours_late() < unmoved.hours_late() { return afresh }
  unmoved.leave_none_late_for_a_reserve(diary, now)
  unmoved
}

// No visit is dropped or made up, and none brings its jobs from an earlier calendar.
pub spec fn has_same_work(planned: [Visit], wanted: [Visit]) -> Bool {
  (every visit in wanted {
    any it in planned { it.has_work_of(visit) }
  })
    and every it in planned {
      any visit in wanted { it.has_work_of(visit) }
    }
}

// Returns each of `wanted` with a booking, or else with what it's waiting for.
//
// People plan around the calendar, so the bookings of `earlier` stand. They take another stand-in
// if that puts a late visit on time, and move only if that makes the calendar less late.
pub fn plan(fleet: Fleet, wanted: [Visit], earlier: [Visit], now: Now) -> List<Visit> {
  claim has_same_work(result, wanted)

  requests = requests_for(fleet, wanted, earlier, now)
  diary = Diary.for_visits(fleet)
  var best = best_attempt(diary, requests, now)
  best.leave_none_late_and_waiting(diary, now)
  best.booked
}
