// Folds a vehicle's jobs into visits to the workshop, and says when a visit is late.
import time { Date }
import ./services { Catalog }
import ./shop_time { Span }
import ./wear { Job }

// A visit is on the calendar once its first job is due within this many days.
pub const horizon_days = 90
pub const max_days_early = 30

// `work` is the time in the bay. `away` is that and the changeover of equipment on each side of it,
// and the stand-in is at the station for all of `away`. Only a reserve's visit has no stand-in.
pub data Booking { bay: Text, mechanic: Text, stand_in: Text?, work: Span, away: Span }

// When the bay and the mechanic are this visit's alone. Starting it takes them, so that's from the
// first changeover.
pub fn Booking.held(self) -> Span { Span { start: @away.start, end: @work.end } }

// What a visit lacks, if it can't be booked at all.
pub type Shortage = bay | mechanic | reserve | repair

pub type Jobs = List<Job> where it.size > 0

// `jobs` are all that the visit takes care of, soonest first. `perform` are the services that the
// mechanic does for them, which leaves out any that another one includes.
pub data Visit {
  vehicle: Text,
  jobs: Jobs,
  perform: List<Text>,
  work_hours: Int,
  booking: Booking? = none,
  waiting_for: Shortage? = none,
}

pub fn Visit.first_job(self) -> read Job { @jobs[0] }

// They differ at most in their bookings, or in what they're waiting for.
pub spec fn Visit.has_work_of(self, other: Visit) -> Bool {
  @vehicle == other.vehicle
    and @jobs == other.jobs
    and @perform == other.perform
    and @work_hours == other.work_hours
}

pub fn Visit.job_for(self, service: Str) -> read Job? {
  @jobs.first_where(job => job.service == service)
}

// Whether `job` is the one that `was` is on an earlier calendar, and not its next occurrence.
pub fn is_same_job(job: Job, was: Job) -> Bool {
  job.service == was.service and job.last_done <= was.last_done
}

// Whether this visit may keep the booking that `earlier` had on the last calendar. It may for a job
// that they share, unless it's there first of all for the next occurrence of another. So when jobs
// are regrouped, several visits may have a claim on one booking. A revision needs a single match
// for each visit, and has `calendar.is_reported_as` for that.
pub fn Visit.may_keep_booking_of(self, earlier: Visit) -> Bool {
  @vehicle == earlier.vehicle
    and @jobs.any(job => earlier.jobs.any(was => is_same_job(job, was)))
    and (earlier.job_for(@first_job().service) is not some(was) or is_same_job(@first_job(), was))
}

// Doing a job early wastes the rest of its interval. So it's brought forward by 30 days at most,
// and by no more than a quarter of its cycle.
pub fn days_early_allowed(job: Job) -> Int {
  (time.days_between(job.last_done, job.due) / 4).clamp(0, max_days_early)
}

// Whether a job may be brought forward to that day.
pub fn is_near(job: Job, day: Date) -> Bool {
  time.days_between(day, job.due) <= days_early_allowed(job)
}

// Groups a vehicle's jobs, which are in order of their due dates, into visits that aren't booked
// yet. A job that's near today joins an overdue visit too, unless `keeps_apart` says otherwise of
// that visit's first job and this one.
pub fn fold(
  catalog: Catalog,
  vehicle: Str,
  jobs: [Job],
  today: Date,
  keeps_apart: fn(Job, Job) -> Bool,
) -> List<Visit> {
  // No job that's coming due is left out, and no visit lists a job that its work won't reset.
  claim every job in jobs {
    if time.days_between(today, job.due) <= horizon_days {
      any visit in result { visit.jobs.has(job) }
    }
  }

  claim every visit in result {
    visit.vehicle == vehicle
      and every job in visit.jobs { catalog.covers(visit.perform, job.service) }
  }

  claim every visit in result {
    every job in visit.jobs { jobs.has(job) }
  }

  var visits = List<Visit>(), left = copy jobs
  while left.min_by(job => job.due) is some(first)
      and time.days_between(today, first.due) <= horizon_days {
    invariant every job in jobs {
      left.has(job) or any visit in visits { visit.jobs.has(job) }
    }

    invariant every job in left { jobs.has(job) }

    nearby = left.filter(job => {
      is_near(job, first.due) or (is_near(job, today) and not keeps_apart(first, job))
    })

    perform = catalog.largest_of(nearby.map(job => job.service))
    visits.push(Visit {
      vehicle,
      jobs: left.filter(job => catalog.resets(perform, job.service)),
      work_hours: perform.sum(id => catalog.service(id).work_hours),
      perform,
    })

    left.retain(job => not catalog.resets(perform, job.service))
  }

  visits
}

// Whether the work won't be done by the due date, as things stand. That includes a visit that can't
// be booked, and one whose due date has gone by while it waited.
pub fn Visit.is_late(self, today: Date) -> Bool {
  claim result
    == not (@booking is some(booking) and every job in @jobs {
      today <= job.due and shop_time.ends_at(booking.work.end).date <= job.due
    })

  booking = @booking else return true
  done_on = max(today, shop_time.ends_at(booking.work.end).date)
  @jobs.any(job => job.due < done_on)
}

// Those that can't be booked come first, since they need attention.
pub fn in_time_order(visits: [Visit]) -> List<Visit> {
  visits.sorted_by(it => (it.booking is not none, it.booking?.away.start else 0, it.vehicle[..]))
}
