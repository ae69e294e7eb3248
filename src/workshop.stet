// The one path by which the workshop's data changes, so that the calendar is never out of date.
import error
import settings
import zone { Zone }
import server/http { Request, Response }
import server/jobs
import server/saved_state { Author, Tx }
import ./planner
import ./shop_time { Now }
import ./state { State, database }
import ./visits
import ./wear

// The time at the shop, in the zone that main read.
pub fn local(moment: Moment) -> Now { Now(moment, settings.Given<Zone>.get()) }

// Makes a route's edit, and plans the calendar again in the same change.
pub fn write(
  request: Request,
  caller: any Author,
  make_edit: fn(edit State, Tx, Now) -> Response fails error.Error,
) -> Response {
  database.write(request, caller, (state, tx) => {
    now = local(tx.now)
    response = make_edit(edit state, tx, now)
    replan(edit state, now)
    response
  })
}

// Time alone changes the calendar too, as when a job comes into view or a visit isn't started.
pub fn replan_regularly() {
  jobs.every(database, "replan", 15m, (state, tx) => replan(edit state, local(tx.now)))
}

pub fn replan(edit state: State, now: Now) {
  catalog = state.catalog()
  wanted = state.logbooks.all().to_list().flat_map(((vehicle, book)) => {
    visits.fold(catalog, vehicle, wear.project(catalog, book), now.today)
  })

  state.set_planned(planner.plan(state.fleet(), wanted, state.planned(), now))
}
