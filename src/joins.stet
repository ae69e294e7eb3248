// Joins a job to an overdue visit that it has come near as days passed, if no visit is put off.
import time { Date }
import ./diary { Choices, Diary }
import ./fleet { Fleet }
import ./planner
import ./services { Catalog }
import ./shop_time { Now, ShopHour, Span, no_end }
import ./visits { Booking, Precedent, Visit, is_near }
import ./wear { Job }

// `job` is near the overdue visit whose first job is `first`, but has a later visit.
data Latecomer { first: Job, job: Job }

// Takes one vehicle's visits, in order of their due dates.
fn latecomers(plan: [Visit], today: Date) -> List<Latecomer> {
  var found = List<Latecomer>()
  for at, overdue in plan {
    if overdue.first_job().due >= today { break }
    for later in plan[at + 1..] {
      for job in later.jobs {
        if is_near(job, today) { found.push(Latecomer { first: overdue.first_job(), job }) }
      }
    }
  }

  found
}

// A booking for the visit's hours that starts when `was` does, with the same bay, mechanic and
// stand-in if they're free.
fn from_same_hour(diary: Diary, visit: Visit, choices: Choices, was: Booking) -> Booking? {
  work = Span { start: was.work.start, end: was.work.start + visit.work_hours }
  same = Booking { ..was, work, away: work.widened(choices.changeover_hours) }
  if diary.has_room_for(visit.vehicle, same) { return same }
  diary.first_booking_by(work.end, visit, choices, was.away.start) catch _ { none }
}

// What one vehicle's visits are fitted into. `diary` has every booking but its own.
data Room { fleet: read Fleet, diary: read Diary, choices: Choices, now: Now }

// Gives each of `wanted` the soonest start that its jobs have in `plan`, or returns none if one
// can't have it.
fn Room.refit(self, wanted: [Visit], plan: [Visit]) -> List<Visit>? {
  var fitted = List<Visit>()
  for visit in wanted {
    bookings = plan.filter_map(it => if visit.inherits_from(it) { it.booking } else { none })
    was = bookings.min_by(it => it.away.start) else {
      fitted.push(visit)
      continue
    }

    booking = try from_same_hour(@diary, visit, @choices, was)
    refitted = Visit { ..visit, booking }
    would_stay = plan.has(refitted) or planner.would_still_suit(@fleet, visit, booking, @now)
    clashes = fitted.any(it => it.booking is some(other) and other.away.overlaps(booking.away))
    if clashes or not would_stay { return none }
    fitted.push(refitted)
  }

  fitted
}

// The vehicle's visits once the latecomer has joined, or none if there's no room for that.
fn Room.join(
  self,
  latecomer: Latecomer,
  plan: [Visit],
  catalog: Catalog,
  jobs: fn() -> List<Job>,
) -> List<Visit>? {
  at = try plan.find_where(it => it.first_job() == latecomer.first)
  if plan[at].jobs.has(latecomer.job) { return none }

  // In a busy shop this rules out most, before the vehicle's jobs are folded again.
  service = latecomer.job.service
  kept = plan[at].perform.filter(id => not catalog.includes(service, id))
  work_hours = (kept + [service]).sum(id => catalog.service(id).work_hours)
  longer = Visit { ..plan[at], jobs: plan[at].jobs + [latecomer.job], work_hours }
  if longer.booking is some(was) and from_same_hour(@diary, longer, @choices, was) is none {
    return none
  }

  var joined = copy plan
  joined[at] = longer
  precedent = Precedent { visits: joined, is_edited: false }
  @refit(visits.fold(catalog, plan[at].vehicle, jobs(), @now.today, precedent), plan)
}

// `planned` with each latecomer joined that has room where its overdue visit stands, or none if
// none has. It's only a proposal, for the planner to start from. `jobs_of` gives a vehicle's jobs.
pub fn propose(
  fleet: Fleet,
  catalog: Catalog,
  planned: [Visit],
  now: Now,
  jobs_of: fn(Text) -> List<Job>,
) -> List<Visit>? {
  var plans = planned.sorted_by(it => it.first_job().due).group_by(it => it.vehicle)
  if plans.all((_, plan) => latecomers(plan, now.today).is_empty()) { return none }

  var diary = Diary.for_visits(fleet), has_joined = false
  diary.book_visits(planned)
  for vehicle, edit plan in plans {
    waiting = latecomers(plan, now.today)
    if waiting.is_empty() { continue }
    for visit in plan {
      if visit.booking is some(booking) { diary.cancel(vehicle, booking) }
    }

    under_way = fleet.outages.get(vehicle)?.work()?.jobs else []
    room = Room { fleet, diary, choices: Choices(fleet, vehicle), now }
    for latecomer in waiting {
      plan = room.join(latecomer, plan, catalog, () => {
        jobs_of(vehicle).filter(job => not under_way.has(job))
      }) else continue

      has_joined = true
    }

    diary.book_visits(plan)
  }

  if has_joined { plans.values().flat_map(plan => plan) } else { none }
}

fn start_of(visit: Visit) -> ShopHour { visit.booking?.away.start else no_end }

// Whether a job's visit starts later in `after` than in `before`.
pub fn puts_off(before: [Visit], after: [Visit]) -> Bool {
  plans = before.group_by(it => it.vehicle)
  after.any(visit => {
    plan = plans.get(visit.vehicle) else []
    plan.any(was => start_of(was) < start_of(visit) and visit.inherits_from(was))
  })
}
