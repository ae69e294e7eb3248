// The rules that every change to the stored data has to pass, by subject. `State.rules` runs them.
import time { Date }
import server/saved_state { Tx }
import server/store
import ./backlog
import ./fleet { Fleet }
import ./outages { Outage }
import ./safety
import ./services { Catalog }
import ./state { Completed, State, chief_role }
import ./visits { Visit }

// No station loses its cover, and the chief hears when a breakdown takes a reserve. `fleet` and
// `planned` are those of `after`.
pub fn guard_cover(before: State, after: State, fleet: Fleet, planned: [Visit], edit tx: Tx) {
  tx.guard_rule(
    "no visit leaves a station uncovered, and nothing is booked twice",
    safety.is_safe(fleet, planned),
  )

  tx.guard_rule(
    "a visit starts with a stand-in, which stays until the equipment is back or it breaks down",
    after.outages.all_changes(
      before.outages,
      (id, was, _) => safety.keeps_cover(fleet, id, was, tx.now),
    ),
  )

  tx.guard_rule(
    "the chief gets a revised calendar when a breakdown takes a reserve",
    after.outages.all_changes(before.outages, (_, was, now) => takes_no_reserve(was, now))
      or after.last_revision() > before.last_revision(),
  )
}

// Whether a change to one outage is neither a new breakdown nor a loan that a breakdown caused.
fn takes_no_reserve(was: read Outage?, now: read Outage?) -> Bool {
  if now?.breakdown() is not none {
    return was?.breakdown() is not none and was?.stand_in == now?.stand_in
  }

  // Once a visit has started, only its stand-in's breakdown gets it another.
  starts_visit = was is none or (now?.under_way() is not none and was?.under_way() is none)
  starts_visit or now?.stand_in is none or was?.stand_in == now?.stand_in
}

// What anyone but the chief may change.
pub fn guard_access(before: State, after: State, edit tx: Tx) {
  if tx.role >= chief_role { return }

  tx.guard_rule("only the chief edits the registers", has_same_registers(before, after))
  tx.guard_rule(
    "a crew only adds readings, for its own vehicles",
    adds_only_own_readings(before, after, tx),
  )

  tx.guard_rule(
    "only the chief takes vehicles in and out of service, apart from a crew's own breakdowns",
    adds_only_own_breakdowns(before, after, tx)
      and after.history.all_changes(before.history, (_, _, _) => false),
  )

  tx.guard_rule("only the chief gives work to another mechanic", keeps_mechanics(before, after))
}

fn has_same_registers(before: State, after: State) -> Bool {
  // A new table won't compile until it's listed here.
  State {
    stations,
    vehicles,
    bays,
    mechanics,
    services,
    crews,
    logbooks: _,
    plans: _,
    outages: _,
    history: _,
    revisions: _,
  } = after

  is_unchanged(stations, before.stations)
    and is_unchanged(vehicles, before.vehicles)
    and is_unchanged(bays, before.bays)
    and is_unchanged(mechanics, before.mechanics)
    and is_unchanged(services, before.services)
    and is_unchanged(crews, before.crews)
}

fn is_unchanged<V: Copy + Owned + Equal>(
  after: store.Table<Text, V>,
  before: store.Table<Text, V>,
) -> Bool {
  after.all_changes(before, (_, was, now) => was == now)
}

fn adds_only_own_readings(before: State, after: State, tx: Tx) -> Bool {
  after.logbooks.all_changes(before.logbooks, (id, was, now) => {
    before.may_report(tx, id) and was?.last_done == now?.last_done
  })
}

// Any change may also find that time has moved an outage on, or has ended a changeover.
fn adds_only_own_breakdowns(before: State, after: State, tx: Tx) -> Bool {
  after.outages.all_changes(before.outages, (id, was, now) => match (was?.cause, now?.cause) {
    (some(:service(_)), some(:service(_))) => true
    (some(:breakdown(one)), some(:breakdown(other))) => one.repair?.order == other.repair?.order
      and one.repair?.is_started() == other.repair?.is_started()
    (some(:returning(_)), none | some(:returning(_))) => true
    (none | some(:returning(_)), some(:breakdown(_))) => before.may_report(tx, id)
    else => false
  })
}

fn keeps_mechanics(before: State, after: State) -> Bool {
  after.outages.all_changes(before.outages, (_, was, now) => {
    was?.under_way()?.mechanic == now?.under_way()?.mechanic
      and was?.under_way()?.takeover == now?.under_way()?.takeover
  })
}

pub fn guard_history(before: State, after: State, edit tx: Tx) {
  tx.guard_rule(
    "a visit stays in the history as it was, or with lower meters",
    only_lowers_history(before, after),
  )
}

// An entry goes only with its vehicle.
fn only_lowers_history(before: State, after: State) -> Bool {
  after.history.all_changes(before.history, ((vehicle, _), was, now) => {
    earlier = was else return true
    later = now else return not after.vehicles.has(vehicle)
    later == Completed { ..earlier, reading: later.reading }
      and later.reading.date == earlier.reading.date
      and later.reading.miles <= earlier.reading.miles
      and later.reading.pump_hours <= earlier.reading.pump_hours
  })
}

// Quotas, and references to stations. No route tests these, so each has a message for the client.
pub fn guard_registers(before: State, after: State, edit tx: Tx) {
  tx.guard_rule(
    "a vehicle needs at most 32 services",
    after.logbooks.all_new_values(before.logbooks, it => it.last_done.size, count => count <= 32),
    message: "A vehicle can be on the schedules of 32 services at most.",
  )

  tx.guard_rule(
    "a vehicle's station exists",
    has_stations_of_vehicles(after),
    message: "A vehicle would be left at a station that isn't registered.",
  )

  tx.guard_rule(
    "a crew's station exists",
    after.crews.all().values().all(crew => after.stations.has(crew.station)),
    message: "A crew would be left at a station that isn't registered.",
  )

  tx.guard_rule(
    "the registers stay within their quotas",
    is_within_quotas(after),
    message: "That register is full.",
  )
}

fn has_stations_of_vehicles(state: State) -> Bool {
  vehicles = state.vehicles.all().values()
  vehicles.all(it => it.posting is not some(posting) or state.stations.has(posting.station))
}

fn is_within_quotas(state: State) -> Bool {
  state.stations.size() <= 500
    and state.vehicles.size() <= 500
    and state.bays.size() <= 50
    and state.mechanics.size() <= 100
    and state.services.size() <= 100
    and state.crews.size() <= 5_000
}

// The calendar has all the work that it should. `fleet` and `planned` are those of `after`.
pub fn guard_backlog(before: State, after: State, fleet: Fleet, planned: [Visit], edit tx: Tx) {
  tx.guard_rule(
    "the calendar has the jobs of the logbooks",
    follows_logbooks(before, after, tx.now),
  )
  tx.guard_rule(
    "a visit or a repair is booked unless it lacks something",
    backlog.books_all_it_can(fleet, planned),
  )
}

// This looks at just the vehicles that the change touched. Adding a crew doesn't plan the calendar
// again, so another's job may have come into view since it was.
fn follows_logbooks(before: State, after: State, at: Moment) -> Bool {
  // A rule can't ask for the shop's time zone, where the date may be a day behind.
  horizon = time.date(at + 24h * (visits.horizon_days - 1))
  catalog = after.catalog()
  if not is_unchanged(after.services, before.services) {
    return after.logbooks.all().keys().all(id => matches_logbook(after, id, catalog, horizon))
  }

  after.logbooks.all_changes(
    before.logbooks,
    (id, _, _) => matches_logbook(after, id, catalog, horizon),
  )
    and after.plans.all_changes(
      before.plans,
      (id, _, _) => matches_logbook(after, id, catalog, horizon),
    )
    and after.outages.all_changes(
      before.outages,
      (id, _, _) => matches_logbook(after, id, catalog, horizon),
    )
}

fn matches_logbook(state: State, vehicle: Str, catalog: Catalog, horizon: Date) -> Bool {
  book = state.logbooks.get(vehicle) else return not state.plans.has(vehicle)
  plan = state.plans.get(vehicle) else []
  outage = state.outages.get(vehicle)
  plan.all(visit => visit.vehicle == vehicle)
    and backlog.matches_logbook(catalog, book, outage?.work(), plan, horizon)
    and (outage?.repair() is not some(repair) or backlog.has_hours_for_services(catalog, repair))
}

pub fn guard_work_under_way(before: State, after: State, edit tx: Tx) {
  tx.guard_rule(
    "no edit changes what a repair or a visit under way will reset",
    keeps_services_to_reset(before, after),
  )

  tx.guard_rule("work under way keeps its bay and its start", keeps_bays_and_starts(before, after))
}

// Whether each repair, and each visit that's still under way, is for the same work as before this
// change, and would still reset each service that it would have then.
fn keeps_services_to_reset(before: State, after: State) -> Bool {
  catalog = before.catalog()
  before.outages.all().to_map().all((vehicle, outage) => {
    work = outage.work()?.perform else return true
    work_now = after.outages.get(vehicle)?.work()?.perform else return true

    // Until a repair starts, another order may replace it.
    if outage.under_way() is none and work_now != work { return true }
    (needed, needed_now) = (before.logbook(vehicle).last_done, after.logbook(vehicle).last_done)
    work_now == work
      and work.all(id => after.services.get(id)?.includes == catalog.services.get(id)?.includes)
      and needed.all((id, _) => needed_now.has(id) or not catalog.resets(work, id))
  })
}

fn keeps_bays_and_starts(before: State, after: State) -> Bool {
  after.outages.all_changes(before.outages, (_, was, now) => {
    (some(earlier), some(later)) = (was?.under_way(), now?.under_way()) else return true
    later.bay == earlier.bay and later.work.start == earlier.work.start
  })
}

// Whether each service that another includes has the same parts as before.
pub fn keeps_included_parts(before: State, after: State) -> Bool {
  after.services.all_changes(before.services, (id, was, now) => {
    was?.includes == now?.includes or not before.catalog().is_included(id)
  })
}
