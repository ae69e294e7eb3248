// The stored data. state_rules.stet has the rules that every change to it has to pass.
import json { Json }
import time { Date }
import server/saved_state { Tx }
import server/store
import ./calendar { Calendar, Revision }
import ./fleet { Bay, Fleet, Mechanic, Station, Vehicle }
import ./logbook { Logbook, Reading }
import ./outages { Outage }
import ./services { Catalog, Service }
import ./state_rules
import ./visits { Visit }

// The shop chief's role. Station crews have role 0.
pub const chief_role = 1

// A breakdown is never refused for lack of room, so the oldest revision makes way for a new one.
const revisions_kept = 100

// The account of someone who reports for a station. Its key is their member id.
pub data Crew { name: Text, station: Text }

// A visit that's over. `reset` are the vehicle's services that `performed` took care of. If it was
// for a breakdown, `repair` is the problem.
pub data Completed is Json {
  reading: Reading,
  performed: List<Text>,
  reset: List<Text>,
  late: Bool,
  bay: Text,
  mechanic: Text,
  repair: Text? = none,
}

pub data State {
  stations: store.Table<Text, Station> = store.Table(),
  vehicles: store.Table<Text, Vehicle> = store.Table(),
  bays: store.Table<Text, Bay> = store.Table(),
  mechanics: store.Table<Text, Mechanic> = store.Table(),
  services: store.Table<Text, Service> = store.Table(),
  crews: store.Table<Text, Crew> = store.Table(),
  logbooks: store.Table<Text, Logbook> = store.Table(),  // One for each vehicle.
  // The visits that haven't started, by vehicle.
  plans: store.Table<Text, List<Visit>> = store.Table(),
  outages: store.Table<Text, Outage> = store.Table(),
  history: store.Table<(Text, Int), Completed> = store.Table(),  // By vehicle, in order.
  revisions: store.Table<Int, Revision> = store.Table(),         // Numbered from 1.
}

pub State is store.Tables

pub const database = saved_state.Database<State>.new()

pub fn State.fleet(self) -> Fleet {
  Fleet {
    stations: @stations.all().to_map(),
    vehicles: @vehicles.all().to_map(),
    bays: @bays.all().to_map(),
    mechanics: @mechanics.all().to_map(),
    outages: @outages.all().to_map(),
  }
}

pub fn State.catalog(self) -> Catalog { Catalog { services: @services.all().to_map() } }

// Each service lists all that its parts list, so that one look at it finds parts of parts too. Its
// parts exist, and it isn't one of them.
pub spec fn is_complete(services: store.Table<Text, Service>) -> Bool {
  opaque
  every id: Text {
    if services.row(id) is some(major) { lists_all_parts(id, major, services) }
  }
}

spec fn lists_all_parts(id: Text, major: Service, services: store.Table<Text, Service>) -> Bool {
  every minor in major.includes {
    minor != id
      and services.row(minor) is some(part)
      and every name in part.includes { major.includes.has(name) }
  }
}

pub proof fn new_catalog_is_complete() { claim is_complete(State {}.services) }

// Whether a repair, or a visit that's under way, performs this service.
pub fn State.is_under_way(self, service: Text) -> Bool {
  @outages.all().values().any(it => it.work() is some(work) and work.perform.has(service))
}

pub fn State.define_service(edit self, id: Text, given: Service) -> Service {
  claim if is_complete(old @services) { is_complete(@services) }

  // One that a repair or a visit is to perform keeps its parts.
  claim every vehicle: Text {
    if (old @outages).row(vehicle)?.work() is some(work) and work.perform.has(id) {
      @services.row(id)?.includes == (old @services).row(id)?.includes
    }
  }

  service = @catalog().define(id, given)
  if @is_under_way(id) and @services.get(id)?.includes != some(service.includes) {
    fail services.Refusal.under_way
  }

  spec was = @services

  // The new list is made of complete ones, none of which it replaces.
  prove if is_complete(was) { lists_all_parts(id, service, was) }
  @services.put(id, service)

  // So it's still complete once it's in the catalog.
  prove if is_complete(was) { lists_all_parts(id, service, @services) }

  // The others stay complete, since one that includes this service finds the same parts in it.
  prove every other: Text {
    if is_complete(was) and other != id and was.row(other) is some(major) {
      lists_all_parts(other, major, @services)
    }
  }

  service
}

pub fn State.logbook(self, vehicle: Str) -> Logbook {
  @logbooks.get(vehicle) else panic("every vehicle has a logbook")
}

// Takes a service off a vehicle's schedule.
pub fn State.unschedule(edit self, vehicle: Str, service: Str) {
  claim fails
    == ((old @outages).row(vehicle)?.work() is some(work)
      and (old self).catalog().covers(work.perform, service))

  if @outages.get(vehicle)?.work() is some(work) and @catalog().resets(work.perform, service) {
    fail services.Refusal.under_way
  }

  var book = @logbook(vehicle)
  book.last_done.retain((other, _) => other != service)
  @logbooks.put(vehicle, book)
}

// The hours that they did on work that's still under way stay as they now stand.
pub fn State.remove_mechanic(edit self, id: Str) {
  var fleet = @fleet()
  for _, edit outage in fleet.outages {
    if edit outage.under_way() is some(under_way) { under_way.close_stints(id, fleet.mechanics) }
  }

  @set_outages(fleet.outages)
  @mechanics.remove(id)
}

pub fn State.planned(self) -> List<Visit> {
  claim @has_all_planned(result)

  @plans.all().values().flat_map(plan => plan)
}

// The safety check and the calendar that's shown each have every saved visit.
pub spec fn State.has_all_planned(self, found: [Visit]) -> Bool {
  every vehicle: Text {
    if @plans.row(vehicle) is some(plan) {
      every visit in plan { found.has(visit) }
    }
  }
}

// The vehicle's first visit on the calendar. One that couldn't be booked comes before any that was.
pub fn State.next_visit(self, vehicle: Str) -> Visit? {
  visits.in_time_order(try @plans.get(vehicle)).first()
}

pub fn State.calendar(self, today: Date) -> Calendar {
  claim result.today == today and @has_all_planned(result.planned)
  claim every vehicle: Text { result.outages.get(vehicle) == @outages.row(vehicle) }

  Calendar { today, outages: @outages.all().to_map(), planned: visits.in_time_order(@planned()) }
}

// Writes only the rows that have changed.
fn set_rows<V: Copy + Owned + Equal>(edit stored: store.Table<Text, V>, rows: Map<Text, V>) {
  claim every key: Text { stored.row(key) == rows.get(key) }

  for key in stored.all().keys() {
    if not rows.has(key) { stored.remove(key) }
  }

  for key, row in rows {
    if stored.get(key) != some(row) { stored.put(key, row) }
  }
}

pub fn State.set_planned(edit self, planned: [Visit]) {
  claim every visit in planned { @plans.row(visit.vehicle) is some(plan) and plan.has(visit) }
  claim every vehicle: Text {
    if @plans.row(vehicle) is some(plan) {
      every visit in plan { visit.vehicle == vehicle and planned.has(visit) }
    }
  }

  set_rows(edit @plans, planned.sorted_by(it => it.first_job().due).group_by(it => it.vehicle))
}

pub fn State.set_outages(edit self, outages: Map<Text, Outage>) {
  claim every vehicle: Text { @outages.row(vehicle) == outages.get(vehicle) }

  set_rows(edit @outages, outages)
}

// The number of the latest revision, or 0 if there has been none.
pub fn State.last_revision(self) -> Int {
  @revisions.all().reversed().limit(1).keys().first() else 0
}

pub fn State.add_revision(edit self, take revision: Revision) {
  claim any number: Int {
    number > (old self).last_revision()
      and @revisions.row(number) is some(saved)
      and identical(saved, old revision)
  }

  number = @last_revision() + 1
  @revisions.insert(number, revision)
  @revisions.remove(number - revisions_kept)
}

// Whether the caller may report on a vehicle. A crew may on its station's own, and on a reserve
// that's standing in there.
pub fn State.may_report(self, tx: Tx, vehicle: Str) -> Bool {
  if tx.role >= chief_role { return true }
  crew = @crews.get(tx.user_id) else return false
  serving = @fleet().borrower_of(vehicle) else vehicle
  @vehicles.get(serving)?.posting?.station == some(crew.station)
}

pub State is saved_state.Stored {
  keeps_members = true
  keeps_jobs = true

  // A change that breaks several rules is refused for the first. Only some have a message for the
  // client, so the order decides what it's told.
  fn rules(before: State, after: State, edit tx: Tx) {
    (fleet, planned) = (after.fleet(), after.planned())
    state_rules.guard_cover(before, after, fleet, planned, edit tx)
    state_rules.guard_access(before, after, edit tx)
    state_rules.guard_history(before, after, edit tx)
    state_rules.guard_registers(before, after, edit tx)
    state_rules.guard_backlog(before, after, fleet, planned, edit tx)
    state_rules.guard_work_under_way(before, after, edit tx)

    // These two keep each service's parts just what was given and all that those include. They're
    // proved of every route, which needs them to be written here.
    kept_parts = tx.keeps_rule(
      "a service keeps its parts while another includes it",
      state_rules.keeps_included_parts(before, after),
    )

    proved require kept_parts
    if not tx.skips_proof {
      proved require if is_complete(before.services) { is_complete(after.services) }
    }
  }
}
