// The midnight rule: a change of date alone puts off no visit. A job that comes near an overdue
// visit only as days pass is kept apart from it at first, and joins it if that puts nothing off.
import time { Date }
import ./diary { Choices, Diary }
import ./fleet { Fleet }
import ./planner
import ./services { Catalog }
import ./shop_time { Now, ShopHour, Span, no_end }
import ./visits { Booking, Visit, is_near, is_same_job }
import ./wear { Job }

// Why the calendar is being planned again.
pub type Occasion = edited | time_passed

// Each vehicle's jobs that need a planned visit, in order of their due dates.
pub type OpenJobs = Map<Text, List<Job>>

// Each job that's due within 90 days is in a visit that will reset it, and no visit has any other.
pub spec fn has_visits_for(
  open: OpenJobs,
  planned: [Visit],
  catalog: Catalog,
  today: Date,
) -> Bool {
  (every vehicle, jobs in open {
    every job in jobs {
      time.days_between(today, job.due) > 90 or is_planned(job, vehicle, planned, catalog)
    }
  })
    and every visit in planned {
      open.get(visit.vehicle) is some(jobs) and every job in visit.jobs { jobs.has(job) }
    }
}

spec fn is_planned(job: Job, vehicle: Text, planned: [Visit], catalog: Catalog) -> Bool {
  any visit in planned {
    visit.vehicle == vehicle and visit.jobs.has(job) and catalog.covers(visit.perform, job.service)
  }
}

// The visits for those jobs, with their bookings. `earlier` are those of the last calendar.
pub fn plan_visits(
  fleet: Fleet,
  catalog: Catalog,
  open: OpenJobs,
  earlier: [Visit],
  occasion: Occasion,
  now: Now,
) -> List<Visit> {
  claim has_visits_for(open, result, catalog, now.today)

  apart = planner.plan(fleet, fold_all(catalog, open, earlier, occasion, now.today), earlier, now)
  proposal = propose_joins(fleet, catalog, open, apart, now) else return apart

  // The proposal stands in for the last calendar, and nothing has been edited since it was made.
  wanted = fold_all(catalog, open, proposal, :time_passed, now.today)
  joined = planner.plan(fleet, wanted, proposal, now)
  if puts_off(apart, joined) { apart } else { joined }
}

fn fold_all(
  catalog: Catalog,
  open: OpenJobs,
  earlier: [Visit],
  occasion: Occasion,
  today: Date,
) -> List<Visit> {
  claim has_visits_for(open, result, catalog, today)

  earlier_by_vehicle = earlier.group_by(it => it.vehicle)
  var wanted = List<Visit>()
  for vehicle, jobs in open {
    precedent = Precedent { visits: earlier_by_vehicle.get(vehicle) else [], occasion }
    wanted.append(precedent.fold(catalog, vehicle, jobs, today))
  }

  wanted
}

// One vehicle's visits on the last calendar, and what has happened since.
data Precedent { visits: [Visit], occasion: Occasion }

fn Precedent.fold(self, catalog: Catalog, vehicle: Str, jobs: [Job], today: Date) -> List<Visit> {
  visits.fold(catalog, vehicle, jobs, today, (first, job) => @keeps_apart(first, job, today))
}

// Whether the overdue job `first` had a visit without `job`, and only days have brought that near.
fn Precedent.keeps_apart(self, first: Job, job: Job, today: Date) -> Bool {
  overdue = @visits.first_where(it => it.jobs.any(was => is_same_job(first, was))) else return false
  if overdue.job_for(job.service) is not none { return false }
  for visit in @visits {
    if visit.job_for(job.service) is some(was) {
      return is_near(was, today) and was.last_done <= job.last_done
    }
  }

  // It had no visit. With no edit, it came from out of view while the server was down.
  @occasion is :time_passed
}

// `job` is near the overdue visit whose first job is `first`, but has a later visit.
data Latecomer { first: Job, job: Job }

// Takes one vehicle's visits, in order of their due dates.
fn latecomers(plan: [Visit], today: Date) -> List<Latecomer> {
  var found = List<Latecomer>()
  for at, overdue in plan {
    if overdue.first_job().due >= today { break }
    for later in plan[at + 1..] {
      for job in later.jobs {
        if is_near(job, today) { found.push(Latecomer { first: overdue.first_job(), job }) }
      }
    }
  }

  found
}

// A booking for the visit's hours that starts when `was` does, with the same bay, mechanic and
// stand-in if they're free.
fn from_same_hour(diary: Diary, visit: Visit, choices: Choices, was: Booking) -> Booking? {
  work = Span { start: was.work.start, end: was.work.start + visit.work_hours }
  same = Booking { ..was, work, away: work.widened(choices.changeover_hours) }
  if diary.has_room_for(visit.vehicle, same) { return same }
  diary.first_booking_by(work.end, visit, choices, was.away.start) catch _ { none }
}

// What one vehicle's visits are fitted into. `diary` has every booking but its own.
data Room { fleet: read Fleet, diary: read Diary, choices: Choices, now: Now }

// Gives each of `wanted` the soonest start that its jobs have in `plan`, or returns none if one
// can't have it.
fn Room.refit(self, wanted: [Visit], plan: [Visit]) -> List<Visit>? {
  var fitted = List<Visit>()
  for visit in wanted {
    bookings = plan.filter_map(it => if visit.may_keep_booking_of(it) { it.booking } else { none })
    was = bookings.min_by(it => it.away.start) else {
      fitted.push(visit)
      continue
    }

    booking = try from_same_hour(@diary, visit, @choices, was)
    refitted = Visit { ..visit, booking }
    would_stay = plan.has(refitted) or planner.would_still_suit(@fleet, visit, booking, @now)
    clashes = fitted.any(it => it.booking is some(other) and other.away.overlaps(booking.away))
    if clashes or not would_stay { return none }
    fitted.push(refitted)
  }

  fitted
}

// The vehicle's visits once the latecomer has joined, or none if there's no room for that.
fn Room.join(
  self,
  latecomer: Latecomer,
  plan: [Visit],
  catalog: Catalog,
  jobs: [Job],
) -> List<Visit>? {
  at = try plan.find_where(it => it.first_job() == latecomer.first)
  if plan[at].jobs.has(latecomer.job) { return none }

  // In a busy shop this rules out most, before the vehicle's jobs are folded again.
  service = latecomer.job.service
  kept = plan[at].perform.filter(id => not catalog.includes(service, id))
  work_hours = (kept + [service]).sum(id => catalog.service(id).work_hours)
  longer = Visit { ..plan[at], jobs: plan[at].jobs + [latecomer.job], work_hours }
  if longer.booking is some(was) and from_same_hour(@diary, longer, @choices, was) is none {
    return none
  }

  var joined = copy plan
  joined[at] = longer
  precedent = Precedent { visits: joined, occasion: :time_passed }
  @refit(precedent.fold(catalog, plan[at].vehicle, jobs, @now.today), plan)
}

// `planned` with each latecomer joined that has room where its overdue visit stands, or none if
// none has. It's only a proposal, for the planner to start from.
fn propose_joins(
  fleet: Fleet,
  catalog: Catalog,
  open: OpenJobs,
  planned: [Visit],
  now: Now,
) -> List<Visit>? {
  var plans = planned.sorted_by(it => it.first_job().due).group_by(it => it.vehicle)
  if plans.all((_, plan) => latecomers(plan, now.today).is_empty()) { return none }

  var diary = Diary.for_visits(fleet), has_joined = false
  diary.book_visits(planned)
  for vehicle, edit plan in plans {
    waiting = latecomers(plan, now.today)
    if waiting.is_empty() { continue }
    for visit in plan {
      if visit.booking is some(booking) { diary.cancel(vehicle, booking) }
    }

    room = Room { fleet, diary, choices: Choices(fleet, vehicle), now }
    for latecomer in waiting {
      plan = room.join(latecomer, plan, catalog, open[vehicle]) else continue
      has_joined = true
    }

    diary.book_visits(plan)
  }

  if has_joined { plans.values().flat_map(plan => plan) } else { none }
}

fn start_of(visit: Visit) -> ShopHour { visit.booking?.away.start else no_end }

// Whether a job's visit starts later in `after` than in `before`.
fn puts_off(before: [Visit], after: [Visit]) -> Bool {
  plans = before.group_by(it => it.vehicle)
  after.any(visit => {
    plan = plans.get(visit.vehicle) else []
    plan.any(was => start_of(was) < start_of(visit) and visit.may_keep_booking_of(was))
  })
}
