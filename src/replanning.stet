// Plans the whole calendar again, after an edit or because time has passed.
import time { Date }
import zone { Zone }
import server/store
import ./calendar { Calendar }
import ./changeovers
import ./fleet { Fleet, Mechanic }
import ./logbook { Logbook }
import ./midnight { Occasion, OpenJobs }
import ./outages { Outage }
import ./repairs
import ./services { Catalog }
import ./shop_time { Now }
import ./state { State }
import ./under_way { UnderWay }
import ./visits { Visit }
import ./wear { Job }

// `before` is the calendar as it was when this change began.
pub fn replan(edit state: State, before: Calendar, now: Now, in_zone: Zone, occasion: Occasion) {
  // The calendar that's saved is the one that the saved logbooks call for.
  claim every vehicle: Text {
    if state.logbooks.row(vehicle) is some(book) {
      jobs = wear.project((old state).catalog(), book)
      has_jobs(
        (old state).catalog(),
        vehicle,
        jobs,
        state.outages.row(vehicle),
        state.plans.row(vehicle) else [],
        now.today,
      )
    }
  }

  claim every vehicle: Text {
    if state.plans.row(vehicle) is some(plan) {
      every visit in plan { state.logbooks.row(visit.vehicle) is not none }
    }
  }

  claim every vehicle: Text {
    is_brought_up_to_date(
      (old state).outages.row(vehicle),
      state.outages.row(vehicle),
      (old state).fleet().mechanics,
      now,
    )
  }

  // The planner is offered a returning vehicle and its stand-in neither too soon nor too late.
  claim every vehicle: Text {
    if state.outages.row(vehicle) is some(outage) and outage.cause is :returning(until) {
      outage.free_from == shop_time.first_hour_from(until, in_zone)
    }
  }

  // The chief's revision holds the calendar that's saved.
  claim every vehicle: Text {
    if calendar.needs_revision(before.outages.get(vehicle), state.outages.row(vehicle)) {
      any number: Int {
        number > (old state).last_revision()
          and state.revisions.row(number) is some(revision)
          and revision.because_of.has(vehicle)
          and revision.calendar == state.calendar(now.today)
      }
    }
  }

  claim identical(state, State {
    ..old state,
    plans: state.plans,
    outages: state.outages,
    revisions: state.revisions,
  })

  var fleet = state.fleet()
  catalog = state.catalog()
  bring_up_to_date(edit fleet, catalog, now)
  changeovers.time_changeovers(edit fleet.outages, in_zone)
  open = share_out_jobs(edit fleet.outages, catalog, state.logbooks)
  planned = midnight.plan_visits(fleet, catalog, open, before.planned, occasion, now)

  // So each job is with its vehicle's outage, or else in one of the visits.
  prove every vehicle: Text {
    if state.logbooks.row(vehicle) is some(book) {
      has_jobs(
        catalog,
        vehicle,
        wear.project(catalog, book),
        fleet.outages.get(vehicle),
        planned,
        now.today,
      )
    }
  }

  state.set_outages(fleet.outages)
  state.set_planned(planned)
  if calendar.revise(before, state.calendar(now.today), now.at) is some(revision) {
    state.add_revision(revision)
  }
}

// A visit or a repair that's under way keeps its start, its hours and its mechanic, and has the end
// that the mechanic's leave gives it.
spec fn is_brought_up_to_date(
  before: Outage?,
  after: Outage?,
  mechanics: Map<Text, Mechanic>,
  now: Now,
) -> Bool {
  was = before?.under_way() else return after?.under_way() is none
  after is some(outage)
    and outage.under_way() is some(under_way)
    and (outage.cause is :service(_)) == (before?.cause is some(:service(_)))
    and under_way.work.start == was.work.start
    and under_way.mechanic == was.mechanic
    and under_way.takeover == was.takeover
    and under_way.work_hours is some(hours)
    and hours == (was.work_hours else hours)
    and outage.follows_leave(mechanics, now)
}

fn bring_up_to_date(edit fleet: Fleet, catalog: Catalog, now: Now) {
  claim every vehicle: Text {
    is_brought_up_to_date(
      (old fleet).outages.get(vehicle),
      fleet.outages.get(vehicle),
      (old fleet).mechanics,
      now,
    )
  }

  for _, edit outage in fleet.outages { recover_work_hours(edit outage, catalog, now) }
  outages.settle(edit fleet, now)
  repairs.book(edit fleet, catalog, now)
}

// Only a visit that the first release saved lacks its hours.
fn recover_work_hours(edit outage: Outage, catalog: Catalog, now: Now) {
  claim match (old outage).under_way() {
    some(was) => outage.under_way() is some(it)
      and it.work_hours is some(hours)
      and it == UnderWay { ..was, work_hours: was.work_hours else hours }
      and (outage.cause is :service(_)) == ((old outage).cause is :service(_))
    none => outage == old outage
  }

  if edit outage.under_way() is some(under_way) { under_way.recover_work_hours(catalog, now) }
}

// Each of a vehicle's jobs that's due within 90 days is in a repair or a visit that will reset it,
// under way or planned, and its planned visits have no others. A job includes its due date.
spec fn has_jobs(
  catalog: Catalog,
  vehicle: Text,
  jobs: [Job],
  outage: Outage?,
  planned: [Visit],
  today: Date,
) -> Bool {
  (every job in jobs {
    time.days_between(today, job.due) > 90
      or (outage?.work() is some(work) and does(catalog, work.perform, work.jobs, job))
      or any visit in planned {
        visit.vehicle == vehicle and does(catalog, visit.perform, visit.jobs, job)
      }
  })
    and every visit in planned {
      visit.vehicle != vehicle or every job in visit.jobs { jobs.has(job) }
    }
}

spec fn does(catalog: Catalog, perform: [Text], listed: [Job], job: Job) -> Bool {
  listed.has(job) and catalog.covers(perform, job.service)
}

spec fn differs_only_in_jobs(after: Outage?, before: Outage?) -> Bool {
  (some(outage), some(was)) = (after, before) else return after == before
  outage.differs_only_in_jobs(was)
}

// Each of `jobs` is either in the outage's work, which will reset it, or in `left`.
spec fn is_shared_out(jobs: [Job], outage: Outage?, left: [Job], catalog: Catalog) -> Bool {
  (every job in jobs {
    left.has(job) or (outage?.work() is some(work) and does(catalog, work.perform, work.jobs, job))
  }) and every job in left { jobs.has(job) }
}

// Projects each vehicle's jobs. Its repair or its visit under way takes on those that it will
// reset, and the rest are returned.
fn share_out_jobs(
  edit out: Map<Text, Outage>,
  catalog: Catalog,
  logbooks: store.Table<Text, Logbook>,
) -> OpenJobs {
  claim every vehicle: Text {
    match logbooks.row(vehicle) {
      some(book) => result.get(vehicle) is some(left)
        and is_shared_out(wear.project(catalog, book), out.get(vehicle), left, catalog)
      none => not result.has(vehicle)
    }
  }

  claim every vehicle: Text {
    differs_only_in_jobs(out.get(vehicle), (old out).get(vehicle))
  }

  var open = Map<Text, List<Job>>()
  for row in logbooks.all() {
    invariant every id: Text {
      if logbooks.row(id) is some(book) and not _rest.rows_left().has(id) {
        open.get(id) is some(left)
          and is_shared_out(wear.project(catalog, book), out.get(id), left, catalog)
      } else {
        not open.has(id)
      }
    }

    vehicle = row.key()
    var jobs = wear.project(catalog, row.value())
    if edit out.get(vehicle) is some(outage) { outage.take_on(catalog, edit jobs) }
    open[vehicle] = jobs
  }

  open
}
