// What the chief does in the shop: starts work, gives it to another mechanic, and finishes it.
import time { Date }
import ./changeovers { waits_for_changeover }
import ./fleet { Fleet, Mechanic }
import ./outages { Outage, Refusal }
import ./repairs
import ./shop_time { Now, Span }
import ./under_way { UnderWay, hours_before }
import ./visits { Booking, Visit }

// Starts the vehicle's repair, or else its next visit, beginning with its changeover.
pub fn start(edit fleet: Fleet, vehicle: Str, next_visit: Visit?, now: Now) {
  if fleet.outages.get(vehicle)?.repair() is not none {
    return repairs.start(edit fleet, vehicle, now)
  }

  if fleet.outages.has(vehicle) { fail Refusal.already_out }
  visit = next_visit else fail Refusal.not_planned
  booked = visit.booking else fail Refusal.not_booked
  start_visit(edit fleet, visit, booked, now)
}

// Starts a visit now, whenever it was booked for, if all that was booked for it is really free.
pub fn start_visit(edit fleet: Fleet, visit: Visit, booked: Booking, now: Now) {
  // The booked stand-in is held from now, through one changeover, all of the work and the other.
  claim if succeeds {
    changeover = fleet.vehicles.get(visit.vehicle)?.posting?.changeover_hours else 0
    fleet.outages.get(visit.vehicle) is some(outage)
      and outage.cause is :service(under_way)
      and under_way.perform == visit.perform
      and under_way.work_hours == visit.work_hours
      and outage.stand_in == booked.stand_in
      and outage.since == now
      and under_way.work.start == now.hour + changeover
      and under_way.work.end == under_way.work.start + visit.work_hours
      and outage.free_from == under_way.work.end + changeover
  }

  // No other station has it.
  claim if succeeds and booked.stand_in is some(reserve) {
    every id, outage in fleet.outages { id == visit.vehicle or outage.stand_in != some(reserve) }
  }

  outages.settle(edit fleet, now)
  if fleet.outages.has(visit.vehicle) { fail Refusal.already_out }
  if fleet.borrower_of(visit.vehicle) is not none { fail Refusal.lent_out }
  if booked.stand_in is some(id) and not fleet.is_idle(id) { fail Refusal.stand_in_busy }

  changeover = fleet.vehicles[visit.vehicle].changeover_hours()
  work = Span { start: now.hour + changeover, end: now.hour + changeover + visit.work_hours }
  check_free(fleet, booked.bay, booked.mechanic, work)

  under_way = UnderWay {
    jobs: visit.jobs,
    perform: visit.perform,
    bay: booked.bay,
    mechanic: booked.mechanic,
    work,
    work_hours: visit.work_hours,
  }

  fleet.outages[visit.vehicle] = Outage {
    cause: :service(under_way),
    since: now,
    station: fleet.vehicles[visit.vehicle].posting?.station,
    stand_in: booked.stand_in,
    free_from: work.end + changeover,
  }
}

// Fails if work under way has the bay or the mechanic, or the mechanic has leave during `work`.
pub fn check_free(fleet: Fleet, bay: Text, mechanic: Text, work: Span) {
  others = fleet.outages.filter_map((_, outage) => outage.under_way())
  if others.any(other => other.bay == bay) { fail Refusal.bay_busy }
  if others.any(other => other.mechanic == mechanic)
      or fleet.mechanics[mechanic].is_on_leave(work) {
    fail Refusal.mechanic_busy
  }
}

// Gives a visit under way or a started repair to another mechanic. `settle` then moves its end.
pub fn reassign(edit fleet: Fleet, vehicle: Str, mechanic: Text, now: Now) {
  claim succeeds
    == ((old fleet).outages.get(vehicle)?.under_way() is some(was)
      and (was.mechanic == mechanic or is_available(old fleet, mechanic, now.today)))

  claim if fails or (old fleet).outages.get(vehicle)?.under_way()?.mechanic == some(mechanic) {
    identical(fleet, old fleet)
  }

  // The work keeps its bay, its stand-in, its services, its hours and its start.
  claim if succeeds {
    (old fleet).outages.get(vehicle) is some(before)
      and fleet.outages.get(vehicle) is some(after)
      and after == Outage { ..before, cause: after.cause }
      and before.under_way() is some(was)
      and after.under_way() is some(under_way)
      and under_way == UnderWay { ..was, mechanic, takeover: under_way.takeover }
  }

  claim every id: Text {
    id == vehicle or fleet.outages.get(id) == (old fleet).outages.get(id)
  }

  // Whatever leave is entered later, no hour that the old mechanic worked is lost, and none in
  // their leave counts as done.
  claim every mechanics: Map<Text, Mechanic> {
    if succeeds
        and (old fleet).outages.get(vehicle)?.under_way() is some(was)
        and was.mechanic != mechanic
        and mechanics.get(was.mechanic) is some(predecessor) {
      from = was.takeover?.hour else was.work.start
      fleet.outages.get(vehicle)?.under_way()?.takeover is some(takeover)
        and takeover.hour == max(now.hour, from)
        and hours_before(takeover, mechanics)
          == hours_before(was.takeover, mechanics) + predecessor.hours_at_work(from, takeover.hour)
    }
  }

  has_it = fleet.outages.get(vehicle)?.under_way()?.mechanic else fail Refusal.not_in_shop
  if has_it == mechanic { return }
  successor = fleet.mechanics.get(mechanic) else fail Refusal.unknown_mechanic
  if successor.has_leave_on(now.today)
      or fleet.outages.any(
        (_, other) => other.under_way() is some(it) and it.mechanic == mechanic
      ) {
    fail Refusal.mechanic_busy
  }

  edit under_way = fleet.outages[vehicle].under_way() else panic("it's under way")
  under_way.give_to(mechanic, now)
}

spec fn is_available(fleet: Fleet, id: Text, today: Date) -> Bool {
  fleet.mechanics.get(id) is some(mechanic)
    and (every leave in mechanic.leave { today < leave.first or leave.last < today })
    and every _, outage in fleet.outages { outage.under_way()?.mechanic != some(id) }
}

// Frees the bay and the mechanic, and returns what was being done. A repair's breakdown ends too.
pub fn finish_work(edit fleet: Fleet, vehicle: Str, now: Now) -> UnderWay {
  claim match (old fleet).outages.get(vehicle)?.under_way() {
    some(under_way) => succeeds and result == under_way
    none => fails
  }

  claim if succeeds { waits_for_changeover(old fleet, fleet, vehicle, now) }

  under_way = fleet.outages.get(vehicle)?.under_way() else fail Refusal.not_in_shop
  changeovers.hand_back(edit fleet, vehicle, now)
  under_way
}
