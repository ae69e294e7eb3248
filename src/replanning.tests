// Runs the department through generated days, and checks the whole calendar at each step.
import ./department {
  Days, Kind, Step, Unit, department, expect_no_job_is_missing, expect_rules_accept, plan_again,
  take_step, utc,
}
import ./fleet { Name }
import ./hours {
  Spell, expect_no_work_is_done_on_leave, expect_repairs_have_their_hours, note_spells,
}
import ./lateness { jumps_the_queue, needlessly_late, needlessly_waiting }
import ./logbook { Reading }
import ./safety
import ./samples { days_after, monday }
import ./services { Service }
import ./turns { expect_repairs_are_in_turn }

fn expect_nothing_is_held_back(state: State, now: Now) {
  fleet = state.fleet()
  for id, outage in fleet.outages {
    if outage.stand_in is none {
      expect not fleet.stand_ins_for(fleet.vehicles[id]).any(reserve => fleet.is_idle(reserve))
    }
  }

  // Everything here has a bay and a reserve, so only a repair with no date can stop a booking.
  is_held_up =
    fleet.outages.any((_, outage) => outage.breakdown() is some(it) and it.expected_back is none)
  for visit in state.planned() {
    expect if visit.booking is some(booking) { booking.away.start >= now.hour } else { is_held_up }
  }
}

test "whatever happens, the calendar is safe and complete" (stagger: Days, steps: List<Step>) {
  set_time_limit(120s)
  var now = monday, state = department(now, stagger), spells = List<Spell>()
  plan_again(edit state, now)
  for step in steps {
    was = copy state
    before = state.calendar(now.today)
    take_step(edit state, step, edit now) catch _ { continue }
    replan(edit state, before, now, utc, :edited)
    note_spells(edit spells, was.fleet(), state.fleet(), now)
    expect_rules_accept(was, state, now)
    expect safety.is_safe(state.fleet(), state.planned())
    expect_no_job_is_missing(state, now)
    expect_nothing_is_held_back(state, now)
    expect_no_work_is_done_on_leave(state, spells, now)
    expect_repairs_are_in_turn(state.fleet(), now)
    expect_repairs_have_their_hours(state, spells, now)
    expect not jumps_the_queue(state.fleet(), state.planned(), now)
    expect needlessly_late(state.fleet(), state.planned(), now) is none
    expect needlessly_waiting(state.fleet(), state.planned(), now) is none
  }
}

// Edits to the registers, which may leave a visit with nothing to book, or change work under way.
type Edit =
  | step(Step)
  | define(Kind, part: Kind?)
  | schedule(Unit, Kind, days_ago: u8)
  | unschedule(Unit, Kind)
  | close_bay(is_tall: Bool)
  | set_duties(Unit, has_ladder: Bool)

fn make_edit(edit state: State, change: Edit, edit now: Now) {
  match change {
    :step(step) => take_step(edit state, step, edit now)
    :define(kind, part) => {
      includes: List<Name> = if part is some(it) { [it.id] } else { [] }
      given = Service { every_days: 180, work_hours: 4, includes }
      _ = state.define_service(kind.id, given)
    }
    :schedule(unit, kind, days_ago) => {
      var book = state.logbook(unit.id)
      done = Reading { date: days_after(now, -2 * Int(days_ago)), miles: 0, pump_hours: 0 }
      book.set_last_done(kind.id, done, now.today)
      state.logbooks.put(unit.id, book)
    }
    :unschedule(unit, kind) => state.unschedule(unit.id, kind.id)
    :close_bay(is_tall) => state.bays.remove(if is_tall { "B1" } else { "B2" })
    :set_duties(unit, has_ladder) => _ =
      state.vehicles.update(unit.id, it => it.duties = [if has_ladder { "ladder" } else { "pump" }])
  }
}

fn expect_edits_are_accepted(edits: [Edit]) {
  var now = monday, state = department(now, 0)
  plan_again(edit state, now)
  for change in edits {
    var after = copy state
    make_edit(edit after, change, edit now) catch _ { continue }
    if not safety.can_support_outages(after.fleet()) { continue }
    replan(edit after, state.calendar(now.today), now, utc, :edited)
    expect_rules_accept(state, after, now)
    expect_repairs_are_in_turn(after.fleet(), now)
    state = after
  }
}

test "the store's rules accept every edit that a route does" (in_shop: Unit, edits: List<Edit>) {
  set_time_limit(120s)
  expect_edits_are_accepted([Edit.define(:pump, :oil), :step(:start(in_shop))][..] + edits)
}

test "the store's rules accept every edit while a repair is on order or under way" (
  unit: Unit,
  kind: Kind,
  is_started: Bool,
  edits: List<Edit>,
) {
  set_time_limit(120s)
  opening = [Edit.step(:order(unit, 9, 2, kind)), :step(:start(unit))]
  expect_edits_are_accepted(opening[..1 + Int(is_started)] + edits)
}

test "a job that an earlier release let drop from the work under way is planned again" {
  var now = monday, state = department(now, 0)
  for change in [Edit.define(:pump, :oil), :step(:start(:north_engine))] {
    make_edit(edit state, change, edit now)
    plan_again(edit state, now)
  }

  expect state.outages.get("E1")?.under_way()?.perform == some(["pump"])
  expect state.logbooks.update("E1", book => book.last_done.retain((id, _) => id != "pump"))
  expect state.services.update("pump", pump => pump.includes = [])
  saved = copy state
  plan_again(edit state, now)
  expect_rules_accept(saved, state, now)
  expect state.next_visit("E1")?.first_job().service == some("oil")
}
