// Plans the whole calendar again, after an edit or because time has passed.
import time { Date }
import zone { Zone }
import server/store
import ./calendar { Calendar }
import ./changeovers
import ./fleet { Fleet, Mechanic }
import ./joins
import ./logbook { Logbook }
import ./outages { Outage }
import ./planner
import ./repairs
import ./services { Catalog }
import ./shop_time { Now }
import ./state { State }
import ./visits { Precedent, Visit }
import ./wear { Job }

// `before` is the calendar as it was when this change began.
pub fn replan(
  edit state: State,
  before: Calendar,
  now: Now,
  in_zone: Zone,
  is_edited: Bool = true,
) {
  // The calendar that's saved is the one that the saved logbooks call for.
  claim every vehicle: Text {
    if state.logbooks.row(vehicle) is some(book) {
      jobs = wear.project((old state).catalog(), book)
      has_jobs(
        (old state).catalog(),
        vehicle,
        jobs,
        state.outages.row(vehicle),
        state.plans.row(vehicle) else [],
        now.today,
      )
    }
  }

  claim every vehicle: Text {
    if state.plans.row(vehicle) is some(plan) {
      every visit in plan { state.logbooks.row(visit.vehicle) is not none }
    }
  }

  claim every vehicle: Text {
    is_brought_up_to_date(
      (old state).outages.row(vehicle),
      state.outages.row(vehicle),
      (old state).fleet().mechanics,
      now,
    )
  }

  // The planner is offered a returning vehicle and its stand-in neither too soon nor too late.
  claim every vehicle: Text {
    if state.outages.row(vehicle) is some(outage) and outage.cause is :returning(until) {
      outage.free_from == shop_time.first_hour_from(until, in_zone)
    }
  }

  // The chief's revision holds the calendar that's saved.
  claim every vehicle: Text {
    if calendar.needs_revision(before.outages.get(vehicle), state.outages.row(vehicle)) {
      any number: Int {
        number > (old state).last_revision()
          and state.revisions.row(number) is some(revision)
          and revision.because_of.has(vehicle)
          and revision.calendar == state.calendar(now.today)
      }
    }
  }

  claim identical(state, State {
    ..old state,
    plans: state.plans,
    outages: state.outages,
    revisions: state.revisions,
  })

  var fleet = state.fleet()
  catalog = state.catalog()
  bring_up_to_date(edit fleet, catalog, now)
  changeovers.time_changeovers(edit fleet.outages, in_zone)
  planned = plan_and_join(edit fleet, catalog, state.logbooks, before.planned, is_edited, now)
  state.set_outages(fleet.outages)
  state.set_planned(planned)
  if calendar.revise(before, state.calendar(now.today), now.at) is some(revision) {
    state.add_revision(revision)
  }
}

// A visit or a repair that's under way keeps its start, its hours and its mechanic, and has the end
// that the mechanic's leave gives it.
spec fn is_brought_up_to_date(
  before: Outage?,
  after: Outage?,
  mechanics: Map<Text, Mechanic>,
  now: Now,
) -> Bool {
  was = before?.under_way() else return after?.under_way() is none
  after is some(outage)
    and outage.under_way() is some(under_way)
    and (outage.cause is :service(_)) == (before?.cause is some(:service(_)))
    and under_way.work.start == was.work.start
    and under_way.mechanic == was.mechanic
    and under_way.takeover == was.takeover
    and under_way.work_hours is some(hours)
    and hours == (was.work_hours else hours)
    and outage.follows_leave(mechanics, now)
}

fn bring_up_to_date(edit fleet: Fleet, catalog: Catalog, now: Now) {
  claim every vehicle: Text {
    is_brought_up_to_date(
      (old fleet).outages.get(vehicle),
      fleet.outages.get(vehicle),
      (old fleet).mechanics,
      now,
    )
  }

  for _, edit outage in fleet.outages {
    if edit outage.under_way() is some(under_way) { under_way.recover_work_hours(catalog, now) }
  }

  outages.settle(edit fleet, now)
  repairs.book(edit fleet, catalog, now)
}

// Each of a vehicle's jobs that's due within 90 days is in a repair or a visit that will reset it,
// under way or planned, and its planned visits have no others. A job includes its due date.
spec fn has_jobs(
  catalog: Catalog,
  vehicle: Text,
  jobs: [Job],
  outage: Outage?,
  planned: [Visit],
  today: Date,
) -> Bool {
  (every job in jobs {
    time.days_between(today, job.due) > 90
      or (outage?.work() is some(work) and does(catalog, work.perform, work.jobs, job))
      or any visit in planned {
        visit.vehicle == vehicle and does(catalog, visit.perform, visit.jobs, job)
      }
  })
    and every visit in planned {
      visit.vehicle != vehicle or every job in visit.jobs { jobs.has(job) }
    }
}

spec fn does(catalog: Catalog, perform: [Text], listed: [Job], job: Job) -> Bool {
  listed.has(job) and catalog.covers(perform, job.service)
}

spec fn differs_only_in_jobs(after: Outage?, before: Outage?) -> Bool {
  (some(outage), some(was)) = (after, before) else return after == before
  outage.differs_only_in_jobs(was)
}

// `planned` and the outages have the jobs of the logbooks, and the outages are otherwise as they
// were.
spec fn has_all_jobs(
  planned: [Visit],
  out: Map<Text, Outage>,
  was_out: Map<Text, Outage>,
  catalog: Catalog,
  logbooks: store.Table<Text, Logbook>,
  today: Date,
) -> Bool {
  (every vehicle: Text {
    if logbooks.row(vehicle) is some(book) {
      has_jobs(catalog, vehicle, wear.project(catalog, book), out.get(vehicle), planned, today)
    }
  })
    and (every visit in planned { logbooks.row(visit.vehicle) is not none })
    and every vehicle: Text { differs_only_in_jobs(out.get(vehicle), was_out.get(vehicle)) }
}

// Jobs that have come near an overdue visit as days passed are kept apart from it at first. They
// join it if the calendar that's planned with them there puts nothing off.
fn plan_and_join(
  edit fleet: Fleet,
  catalog: Catalog,
  logbooks: store.Table<Text, Logbook>,
  earlier: [Visit],
  is_edited: Bool,
  now: Now,
) -> List<Visit> {
  claim has_all_jobs(result, fleet.outages, (old fleet).outages, catalog, logbooks, now.today)

  apart = plan_visits(edit fleet, catalog, logbooks, earlier, is_edited, now)
  proposal = joins.propose(fleet, catalog, apart, now, vehicle => {
    wear.project(catalog, logbooks.get(vehicle) else panic("a vehicle with a visit has a logbook"))
  }) else return apart

  var trial = copy fleet
  joined = plan_visits(edit trial, catalog, logbooks, proposal, false, now)
  if joins.puts_off(apart, joined) { return apart }
  fleet = trial
  joined
}

fn plan_visits(
  edit fleet: Fleet,
  catalog: Catalog,
  logbooks: store.Table<Text, Logbook>,
  earlier: [Visit],
  is_edited: Bool,
  now: Now,
) -> List<Visit> {
  claim has_all_jobs(result, fleet.outages, (old fleet).outages, catalog, logbooks, now.today)

  wanted = all_visits_needed(edit fleet.outages, catalog, logbooks, earlier, is_edited, now.today)
  planner.plan(fleet, wanted, earlier, now)
}

fn all_visits_needed(
  edit out: Map<Text, Outage>,
  catalog: Catalog,
  logbooks: store.Table<Text, Logbook>,
  earlier: [Visit],
  is_edited: Bool,
  today: Date,
) -> List<Visit> {
  claim has_all_jobs(result, out, old out, catalog, logbooks, today)

  earlier_by_vehicle = earlier.group_by(it => it.vehicle)
  var wanted = List<Visit>()
  for row in logbooks.all() {
    invariant every visit in wanted {
      logbooks.row(visit.vehicle) is not none and not _rest.rows_left().has(visit.vehicle)
    }

    invariant every id: Text {
      if logbooks.row(id) is some(book) and not _rest.rows_left().has(id) {
        has_jobs(catalog, id, wear.project(catalog, book), out.get(id), wanted, today)
      }
    }

    vehicle = row.key()
    jobs = wear.project(catalog, row.value())
    precedent = Precedent { visits: earlier_by_vehicle.get(vehicle) else [], is_edited }
    wanted.append(visits_needed(edit out, catalog, vehicle, jobs, precedent, today))
  }

  wanted
}

// The visits for those of `jobs` that a repair or the visit under way won't take care of.
fn visits_needed(
  edit out: Map<Text, Outage>,
  catalog: Catalog,
  vehicle: Text,
  take jobs: List<Job>,
  precedent: Precedent,
  today: Date,
) -> List<Visit> {
  claim has_jobs(catalog, vehicle, old jobs, out.get(vehicle), result, today)
  claim every visit in result { visit.vehicle == vehicle }
  claim every other: Text { other == vehicle or out.get(other) == (old out).get(other) }
  claim differs_only_in_jobs(out.get(vehicle), (old out).get(vehicle))

  if edit out.get(vehicle) is some(outage) { outage.take_on(catalog, edit jobs) }
  visits.fold(catalog, vehicle, jobs, today, precedent)
}
