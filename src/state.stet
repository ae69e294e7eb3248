// The stored data, and the rules that every change to it has to pass.
import json { Json }
import time { Date }
import server/saved_state { Tx }
import server/store
import ./backlog
import ./calendar { Calendar, Revision }
import ./fleet { Bay, Fleet, Mechanic, Station, Vehicle }
import ./logbook { Logbook, Reading }
import ./outages { Outage }
import ./safety
import ./services { Catalog, Service }
import ./visits { Visit }

// The shop chief's role. Station crews have role 0.
pub const chief_role = 1

// A breakdown is never refused for lack of room, so the oldest revision makes way for a new one.
const revisions_kept = 100

// The account of someone who reports for a station. Its key is their member id.
pub data Crew { name: Text, station: Text }

// A visit that's over. `reset` are the vehicle's services that `performed` took care of. If it was
// for a breakdown, `repair` is the problem.
pub data Completed is Json {
  reading: Reading,
  performed: List<Text>,
  reset: List<Text>,
  late: Bool,
  bay: Text,
  mechanic: Text,
  repair: Text? = none,
}

pub data State {
  stations: store.Table<Text, Station> = store.Table(),
  vehicles: store.Table<Text, Vehicle> = store.Table(),
  bays: store.Table<Text, Bay> = store.Table(),
  mechanics: store.Table<Text, Mechanic> = store.Table(),
  services: store.Table<Text, Service> = store.Table(),
  crews: store.Table<Text, Crew> = store.Table(),
  logbooks: store.Table<Text, Logbook> = store.Table(),  // One for each vehicle.
  // The visits that haven't started, by vehicle.
  plans: store.Table<Text, List<Visit>> = store.Table(),
  outages: store.Table<Text, Outage> = store.Table(),
  history: store.Table<(Text, Int), Completed> = store.Table(),  // By vehicle, in order.
  revisions: store.Table<Int, Revision> = store.Table(),         // Numbered from 1.
}

pub State is store.Tables

pub const database = saved_state.Database<State>.new()

pub fn State.fleet(self) -> Fleet {
  Fleet {
    stations: @stations.all().to_map(),
    vehicles: @vehicles.all().to_map(),
    bays: @bays.all().to_map(),
    mechanics: @mechanics.all().to_map(),
    outages: @outages.all().to_map(),
  }
}

pub fn State.catalog(self) -> Catalog { Catalog { services: @services.all().to_map() } }

// Each service lists all that its parts list, so that one look at it finds parts of parts too. Its
// parts exist, and it isn't one of them.
pub spec fn is_complete(services: store.Table<Text, Service>) -> Bool {
  opaque
  every id: Text {
    if services.row(id) is some(major) { lists_all_parts(id, major, services) }
  }
}

spec fn lists_all_parts(id: Text, major: Service, services: store.Table<Text, Service>) -> Bool {
  every minor in major.includes {
    minor != id
      and services.row(minor) is some(part)
      and every name in part.includes { major.includes.has(name) }
  }
}

pub proof fn new_catalog_is_complete() { claim is_complete(State {}.services) }

// Whether a repair, or a visit that's under way, performs this service.
pub fn State.is_under_way(self, service: Text) -> Bool {
  @outages.all().values().any(it => it.work() is some(work) and work.perform.has(service))
}

pub fn State.define_service(edit self, id: Text, given: Service) -> Service {
  claim if is_complete(old @services) { is_complete(@services) }

  // One that a repair or a visit is to perform keeps its parts.
  claim every vehicle: Text {
    if (old @outages).row(vehicle)?.work() is some(work) and work.perform.has(id) {
      @services.row(id)?.includes == (old @services).row(id)?.includes
    }
  }

  service = @catalog().define(id, given)
  if @is_under_way(id) and @services.get(id)?.includes != some(service.includes) {
    fail services.Refusal.under_way
  }

  spec was = @services

  // The new list is made of complete ones, none of which it replaces.
  prove if is_complete(was) { lists_all_parts(id, service, was) }
  @services.put(id, service)

  // So it's still complete once it's in the catalog.
  prove if is_complete(was) { lists_all_parts(id, service, @services) }

  // The others stay complete, since one that includes this service finds the same parts in it.
  prove every other: Text {
    if is_complete(was) and other != id and was.row(other) is some(major) {
      lists_all_parts(other, major, @services)
    }
  }

  service
}

pub fn State.logbook(self, vehicle: Str) -> Logbook {
  @logbooks.get(vehicle) else panic("every vehicle has a logbook")
}

// Takes a service off a vehicle's schedule.
pub fn State.unschedule(edit self, vehicle: Str, service: Str) {
  claim fails
    == ((old @outages).row(vehicle)?.work() is some(work)
      and (old self).catalog().covers(work.perform, service))

  if @outages.get(vehicle)?.work() is some(work) and @catalog().resets(work.perform, service) {
    fail services.Refusal.under_way
  }

  var book = @logbook(vehicle)
  book.last_done.retain((other, _) => other != service)
  @logbooks.put(vehicle, book)
}

// The hours that they did on work that's still under way stay as they now stand.
pub fn State.remove_mechanic(edit self, id: Str) {
  var fleet = @fleet()
  for _, edit outage in fleet.outages {
    if edit outage.under_way() is some(under_way) { under_way.close_stints(id, fleet.mechanics) }
  }

  @set_outages(fleet.outages)
  @mechanics.remove(id)
}

pub fn State.planned(self) -> List<Visit> {
  claim @has_all_planned(result)

  @plans.all().values().flat_map(plan => plan)
}

// The safety check and the calendar that's shown each have every saved visit.
pub spec fn State.has_all_planned(self, found: [Visit]) -> Bool {
  every vehicle: Text {
    if @plans.row(vehicle) is some(plan) {
      every visit in plan { found.has(visit) }
    }
  }
}

// The vehicle's first visit on the calendar. One that couldn't be booked comes before any that was.
pub fn State.next_visit(self, vehicle: Str) -> Visit? {
  visits.in_time_order(try @plans.get(vehicle)).first()
}

pub fn State.calendar(self, today: Date) -> Calendar {
  claim result.today == today and @has_all_planned(result.planned)
  claim every vehicle: Text { result.outages.get(vehicle) == @outages.row(vehicle) }

  Calendar { today, outages: @outages.all().to_map(), planned: visits.in_time_order(@planned()) }
}

// Writes only the rows that have changed.
fn set_rows<V: Copy + Owned + Equal>(edit stored: store.Table<Text, V>, rows: Map<Text, V>) {
  claim every key: Text { stored.row(key) == rows.get(key) }

  for key in stored.all().keys() {
    if not rows.has(key) { stored.remove(key) }
  }

  for key, row in rows {
    if stored.get(key) != some(row) { stored.put(key, row) }
  }
}

pub fn State.set_planned(edit self, planned: [Visit]) {
  claim every visit in planned { @plans.row(visit.vehicle) is some(plan) and plan.has(visit) }
  claim every vehicle: Text {
    if @plans.row(vehicle) is some(plan) {
      every visit in plan { visit.vehicle == vehicle and planned.has(visit) }
    }
  }

  set_rows(edit @plans, planned.sorted_by(it => it.first_job().due).group_by(it => it.vehicle))
}

pub fn State.set_outages(edit self, outages: Map<Text, Outage>) {
  claim every vehicle: Text { @outages.row(vehicle) == outages.get(vehicle) }

  set_rows(edit @outages, outages)
}

// The number of the latest revision, or 0 if there has been none.
pub fn State.last_revision(self) -> Int {
  @revisions.all().reversed().limit(1).keys().first() else 0
}

pub fn State.add_revision(edit self, take revision: Revision) {
  claim any number: Int {
    number > (old self).last_revision()
      and @revisions.row(number) is some(saved)
      and identical(saved, old revision)
  }

  number = @last_revision() + 1
  @revisions.insert(number, revision)
  @revisions.remove(number - revisions_kept)
}

// Whether the caller may report on a vehicle. A crew may on its station's own, and on a reserve
// that's standing in there.
pub fn State.may_report(self, tx: Tx, vehicle: Str) -> Bool {
  if tx.role >= chief_role { return true }
  crew = @crews.get(tx.user_id) else return false
  serving = @fleet().borrower_of(vehicle) else vehicle
  @vehicles.get(serving)?.posting?.station == some(crew.station)
}

fn is_unchanged<V: Copy + Owned + Equal>(
  after: store.Table<Text, V>,
  before: store.Table<Text, V>,
) -> Bool {
  after.all_changes(before, (_, was, now) => was == now)
}

fn State.matches_logbook(self, vehicle: Str, catalog: Catalog, horizon: Date) -> Bool {
  book = @logbooks.get(vehicle) else return not @plans.has(vehicle)
  plan = @plans.get(vehicle) else []
  outage = @outages.get(vehicle)
  plan.all(visit => visit.vehicle == vehicle)
    and backlog.matches_logbook(catalog, book, outage?.work(), plan, horizon)
    and (outage?.repair() is not some(repair) or backlog.has_hours_for_services(catalog, repair))
}

// This looks at just the vehicles that the change touched. Adding a crew doesn't plan the calendar
// again, so another's job may have come into view since it was.
fn State.follows_logbooks(self, before: State, at: Moment) -> Bool {
  // A rule can't ask for the shop's time zone, where the date may be a day behind.
  horizon = time.date(at + 24h * (visits.horizon_days - 1))
  catalog = @catalog()
  if not is_unchanged(@services, before.services) {
    return @logbooks.all().keys().all(id => @matches_logbook(id, catalog, horizon))
  }

  @logbooks.all_changes(before.logbooks, (id, _, _) => @matches_logbook(id, catalog, horizon))
    and @plans.all_changes(before.plans, (id, _, _) => @matches_logbook(id, catalog, horizon))
    and @outages.all_changes(before.outages, (id, _, _) => @matches_logbook(id, catalog, horizon))
}

// Whether each repair, and each visit that's still under way, is for the same work as before this
// change, and would still reset each service that it would have then.
fn State.keeps_work_under_way(self, before: State) -> Bool {
  catalog = before.catalog()
  before.outages.all().to_map().all((vehicle, outage) => {
    work = outage.work()?.perform else return true
    work_now = @outages.get(vehicle)?.work()?.perform else return true

    // Until a repair starts, another order may replace it.
    if outage.under_way() is none and work_now != work { return true }
    (needed, needed_now) = (before.logbook(vehicle).last_done, @logbook(vehicle).last_done)
    work_now == work
      and work.all(id => @services.get(id)?.includes == catalog.services.get(id)?.includes)
      and needed.all((id, _) => needed_now.has(id) or not catalog.resets(work, id))
  })
}

pub State is saved_state.Stored {
  keeps_members = true
  keeps_jobs = true

  fn rules(before: State, after: State, edit tx: Tx) {
    // A new table won't compile until it's listed here.
    State {
      stations,
      vehicles,
      bays,
      mechanics,
      services,
      crews,
      logbooks,
      plans: _,
      outages,
      history,
      revisions: _,
    } = after

    fleet = after.fleet()
    planned = after.planned()
    tx.guard_rule(
      "no visit leaves a station uncovered, and nothing is booked twice",
      safety.is_safe(fleet, planned),
    )

    tx.guard_rule(
      "a visit starts with a stand-in, which stays until the equipment is back or it breaks down",
      outages.all_changes(
        before.outages,
        (id, was, _) => safety.keeps_cover(fleet, id, was, tx.now),
      ),
    )

    no_reserve_taken = outages.all_changes(before.outages, (_, was, now) => {
      if now?.breakdown() is not none {
        return was?.breakdown() is not none and was?.stand_in == now?.stand_in
      }

      // Once a visit has started, only its stand-in's breakdown gets it another.
      starts_visit = was is none or (now?.under_way() is not none and was?.under_way() is none)
      starts_visit or now?.stand_in is none or was?.stand_in == now?.stand_in
    })

    tx.guard_rule(
      "the chief gets a revised calendar when a breakdown takes a reserve",
      no_reserve_taken or after.last_revision() > before.last_revision(),
    )

    is_chief = tx.role >= chief_role
    same_registers = is_unchanged(stations, before.stations)
      and is_unchanged(vehicles, before.vehicles)
      and is_unchanged(bays, before.bays)
      and is_unchanged(mechanics, before.mechanics)
      and is_unchanged(services, before.services)
      and is_unchanged(crews, before.crews)
    tx.guard_rule("only the chief edits the registers", is_chief or same_registers)

    only_own_readings = logbooks.all_changes(before.logbooks, (id, was, now) => {
      before.may_report(tx, id) and was?.last_done == now?.last_done
    })

    tx.guard_rule("a crew only adds readings, for its own vehicles", is_chief or only_own_readings)

    // Any change may find that time has moved an outage on, or has ended a changeover.
    only_own_breakdowns = outages.all_changes(
      before.outages,
      (id, was, now) => match (was?.cause, now?.cause) {
        (some(:service(_)), some(:service(_))) => true
        (some(:breakdown(one)), some(:breakdown(other))) => one.repair?.order == other.repair?.order
          and one.repair?.is_started() == other.repair?.is_started()
        (some(:returning(_)), none | some(:returning(_))) => true
        (none | some(:returning(_)), some(:breakdown(_))) => before.may_report(tx, id)
        else => false
      },
    )
    tx.guard_rule(
      "only the chief takes vehicles in and out of service, apart from a crew's own breakdowns",
      is_chief or (only_own_breakdowns and history.all_changes(before.history, (_, _, _) => false)),
    )

    keeps_mechanics = outages.all_changes(before.outages, (_, was, now) => {
      was?.under_way()?.mechanic == now?.under_way()?.mechanic
        and was?.under_way()?.takeover == now?.under_way()?.takeover
    })

    tx.guard_rule("only the chief gives work to another mechanic", is_chief or keeps_mechanics)

    only_lowered = history.all_changes(before.history, ((vehicle, _), was, now) => {
      earlier = was else return true
      later = now else return not vehicles.has(vehicle)
      later == Completed { ..earlier, reading: later.reading }
        and later.reading.date == earlier.reading.date
        and later.reading.miles <= earlier.reading.miles
        and later.reading.pump_hours <= earlier.reading.pump_hours
    })

    tx.guard_rule("a visit stays in the history as it was, or with lower meters", only_lowered)

    tx.guard_rule(
      "a vehicle needs at most 32 services",
      logbooks.all_new_values(before.logbooks, book => book.last_done.size, count => count <= 32),
      message: "A vehicle can be on the schedules of 32 services at most.",
    )

    tx.guard_rule(
      "a vehicle's station exists",
      vehicles.all()
        .values()
        .all(it => it.posting is not some(posting) or stations.has(posting.station)),
      message: "A vehicle would be left at a station that isn't registered.",
    )

    tx.guard_rule(
      "a crew's station exists",
      crews.all().values().all(crew => stations.has(crew.station)),
      message: "A crew would be left at a station that isn't registered.",
    )

    tx.guard_rule(
      "the registers stay within their quotas",
      stations.size() <= 500
        and vehicles.size() <= 500
        and bays.size() <= 50
        and mechanics.size() <= 100
        and services.size() <= 100
        and crews.size() <= 5_000,
      message: "That register is full.",
    )

    tx.guard_rule(
      "the calendar has the jobs of the logbooks",
      after.follows_logbooks(before, tx.now),
    )
    tx.guard_rule(
      "a visit or a repair is booked unless it lacks something",
      backlog.books_all_it_can(fleet, planned),
    )

    tx.guard_rule(
      "no edit changes what a repair or a visit under way will reset",
      after.keeps_work_under_way(before),
    )

    keeps_bay = outages.all_changes(before.outages, (_, was, now) => {
      (some(earlier), some(later)) = (was?.under_way(), now?.under_way()) else return true
      later.bay == earlier.bay and later.work.start == earlier.work.start
    })

    tx.guard_rule("work under way keeps its bay and its start", keeps_bay)

    // With the next, this keeps each list just what was given and all that those include.
    parts_are_fixed = services.all_changes(before.services, (id, was, now) => {
      was?.includes == now?.includes or not before.catalog().is_included(id)
    })

    kept_parts =
      tx.keeps_rule("a service keeps its parts while another includes it", parts_are_fixed)
    proved require kept_parts

    if not tx.skips_proof {
      proved require if is_complete(before.services) { is_complete(services) }
    }
  }
}
