// The one path by which the workshop's data changes, so that the calendar is never out of date.
import error
import settings
import zone { Zone }
import server/http { Request, Response }
import server/jobs
import server/saved_state { Author, Tx }
import ./calendar { Calendar }
import ./outages
import ./planner
import ./safety
import ./shop_time { Now }
import ./state { State, database }
import ./visits { Visit }
import ./wear

// The time at the shop, in the zone that main read.
pub fn local(moment: Moment) -> Now { Now(moment, settings.Given<Zone>.get()) }

// Makes a route's edit, and plans the calendar again in the same change.
pub fn write(
  request: Request,
  caller: any Author,
  make_edit: fn(edit State, Tx, Now) -> Response fails error.Error,
) -> Response {
  database.write(request, caller, (state, tx) => {
    now = local(tx.now)
    before = state.calendar(now.today)
    response = make_edit(edit state, tx, now)
    if not safety.can_support_outages(state.fleet()) {
      fail error.conflict("That's needed as it is until a vehicle is back in service.", "in_use")
    }

    replan(edit state, before, now)
    response
  })
}

// Time alone changes the calendar too, as when a job comes into view or a visit isn't started.
pub fn replan_regularly() {
  jobs.every(database, "replan", 15m, (state, tx) => {
    now = local(tx.now)
    before = state.calendar(now.today)
    replan(edit state, before, now)
  })
}

// `before` is the calendar as it was when this change began.
fn replan(edit state: State, before: Calendar, now: Now) {
  var fleet = state.fleet(), wanted = List<Visit>()
  catalog = state.catalog()
  for _, edit outage in fleet.outages {
    if edit outage.cause is :service(in_shop) { in_shop.recover_work_hours(catalog, now) }
  }

  outages.settle(edit fleet, now)
  for row in state.logbooks.all() {
    vehicle = row.key()
    var jobs = wear.project(catalog, row.value())
    if edit fleet.outages.get(vehicle) is some(outage) and edit outage.cause is :service(in_shop) {
      in_shop.take_on(catalog, edit jobs)
    }

    wanted.append(visits.fold(catalog, vehicle, jobs, now.today))
  }

  state.set_outages(fleet.outages)
  state.set_planned(planner.plan(fleet, wanted, before.planned, now))
  if calendar.revise(before, state.calendar(now.today), now.at) is some(revision) {
    state.add_revision(revision)
  }
}
