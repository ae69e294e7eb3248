// The one path by which the workshop's data changes, so that the calendar is never out of date.
import error
import settings
import zone { Zone }
import server/http { Request, Response }
import server/jobs
import server/rules
import server/saved_state { Author, Tx }
import ./changeovers
import ./replanning
import ./safety
import ./shop_time { Now }
import ./state { State, database }

// The zone that main read.
fn shop_zone() -> Frozen<Zone> { settings.Given<Zone>.get() }

pub fn local(moment: Moment) -> Now { Now(moment, shop_zone()) }

// Makes a route's edit, and plans the calendar again in the same change.
pub fn write(
  request: Request,
  caller: any Author,
  make_edit: fn(edit State, Tx, Now) -> Response fails error.Error,
) -> Response {
  write_then(request, caller, make_edit, (response, _, _) => response)
}

// The same, for a route whose reply shows what was planned.
pub fn write_then<T>(
  request: Request,
  caller: any Author,
  make_edit: fn(edit State, Tx, Now) -> T fails error.Error,
  reply: fn(take T, State, Now) -> Response,
) -> Response {
  database.write(request, caller, (state, tx) => {
    now = local(tx.now)
    before = state.calendar(now.today)
    var out = copy before.outages
    changeovers.end_changeovers(edit out, now)
    state.set_outages(out)

    made = apply_edit(edit state, tx, now, make_edit)
    replanning.replan(edit state, before, now, shop_zone(), :edited)
    reply(made, state, now)
  })
}

fn apply_edit<T>(
  edit state: State,
  tx: Tx,
  now: Now,
  make_edit: fn(edit State, Tx, Now) -> T fails error.Error,
) -> T {
  // No route decides anything by a changeover that has ended since the calendar was planned.
  proved require every vehicle: Text {
    state.outages.row(vehicle) is not some(outage) or not outage.is_over(now)
  }

  made = make_edit(edit state, tx, now)
  if not safety.can_support_outages(state.fleet()) {
    fail error.conflict("That's needed as it is until a vehicle is back in service.", "in_use")
  }

  made
}

// Time alone changes the calendar too, as when a job comes into view or a visit isn't started.
pub fn replan_regularly() {
  jobs.every(database, "replan", 15m, (state, tx) => replan_at(edit state, tx.now))
}

// A calendar that an earlier release saved may not pass today's rules, and would then stop every
// change that doesn't plan it again. If this fails, as on a full disk, it can still be read.
pub fn replan_at_start() {
  database.change(rules.no_caller(), (state, tx) => replan_at(edit state, tx.now)) catch e {
    Log.line("couldn't plan the calendar at the start: {e}")
  }
}

fn replan_at(edit state: State, moment: Moment) {
  now = local(moment)
  before = state.calendar(now.today)
  replanning.replan(edit state, before, now, shop_zone(), :time_passed)
}
