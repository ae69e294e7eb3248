// Decides whether a calendar has all the work that it should. safety.stet would pass an empty one.
import time { Date }
import ./fleet { Fleet, Vehicle }
import ./logbook { Logbook }
import ./outages { Work }
import ./repairs { Repair }
import ./safety
import ./services { Catalog }
import ./shop_time { no_end }
import ./visits { Shortage, Visit }
import ./wear

// Whether a vehicle's visits have just its logbook's jobs, each once and with the hours to do it.
// A job that's due after `horizon` may be left out. `under_way` may be a repair that hasn't
// started.
pub fn matches_logbook(
  catalog: Catalog,
  book: Logbook,
  under_way: Work?,
  plan: [Visit],
  horizon: Date,
) -> Bool {
  if not book.last_done.all((id, _) => catalog.services.has(id)) { return false }
  jobs = wear.project(catalog, book)
  for visit in plan {
    if visit.work_hours != visit.perform.sum(id => catalog.services.get(id)?.work_hours else 0) {
      return false
    }

    for job in visit.jobs {
      if not jobs.has(job) or job.due < visit.first_job().due { return false }
      if not catalog.resets(visit.perform, job.service) { return false }
    }
  }

  jobs.all(job => {
    is_under_way =
      under_way is some(work) and work.jobs.has(job) and catalog.resets(work.perform, job.service)
    holders = Int(is_under_way) + plan.count(visit => visit.jobs.has(job))
    holders == 1 or (holders == 0 and job.due > horizon)
  })
}

// Whether a repair that hasn't started has its own hours and those of its services.
pub fn has_hours_for_services(catalog: Catalog, repair: Repair) -> Bool {
  listed = repair.order.perform.sum(id => catalog.services.get(id)?.work_hours else 0)
  repair.stage is not :queued(it) or it.work_hours == repair.order.work_hours + listed
}

// Whether each visit and repair is booked, or else really lacks what it says that it's waiting for.
pub fn books_all_it_can(fleet: Fleet, planned: [Visit]) -> Bool {
  // While every outage has an end in sight, a visit with a bay, a mechanic and a reserve is booked.
  claim if result
      and not is_booked_solid(fleet, planned)
      and every _, outage in fleet.outages { outage.free_from < no_end } {
    every visit in planned {
      visit.booking is not none or not is_provided_for(fleet, visit.vehicle)
    }
  }

  if is_booked_solid(fleet, planned) { return true }

  holds = Holds(fleet)
  books_repairs = fleet.outages.all((id, outage) => match outage.repair()?.queued()?.turn {
    some(:waiting(shortage)) => shortage is :bay | :mechanic and lacks(fleet, id, shortage, holds)
    turn => turn != some(:ordered)
  })

  books_repairs and planned.all(visit => match visit.waiting_for {
    some(shortage) => visit.booking is none and lacks(fleet, visit.vehicle, shortage, holds)
    none => visit.booking is not none
  })
}

// What the breakdowns with no estimate hold until further notice. `taken` are the vehicles that are
// broken down or lent, and `stranded` are those whose stations are still waiting for a reserve.
data Holds { taken: Set<Text>, stranded: List<Vehicle> }

fn Holds.new(fleet: Fleet) -> Holds {
  claim if every _, outage in fleet.outages { outage.free_from < no_end } { result.is_empty() }

  var holds = Holds { taken: Set(), stranded: [] }
  for id, outage in fleet.outages {
    if outage.free_from < no_end { continue }
    holds.taken.add(id)
    if outage.stand_in is some(lent) { holds.taken.add(lent) }
    if outage.leaves_station_uncovered() { holds.stranded.push(fleet.vehicles[id]) }
  }

  holds
}

spec fn Holds.is_empty(self) -> Bool { @taken.is_empty() and @stranded.is_empty() }

fn lacks(fleet: Fleet, id: Text, shortage: Shortage, holds: Holds) -> Bool {
  claim if result and holds.is_empty() { not is_provided_for(fleet, id) }

  vehicle = fleet.vehicles.get(id) else return false
  match shortage {
    :bay => not fleet.bays.any((_, bay) => vehicle.size.fits_in(bay.max_size))
    :mechanic => fleet.mechanics.is_empty()
    :repair => holds.taken.has(id) or may_all_be_taken(fleet, [vehicle], holds.stranded)
    :reserve => {
      spare = fleet.vehicles.filter_map((other, it) => {
        if not holds.taken.has(other) and fleet.can_stand_in(it, vehicle) { some(it) } else { none }
      })

      not vehicle.is_reserve() and may_all_be_taken(fleet, spare, holds.stranded)
    }
  }
}

// The planner looks no further than `no_end`, which the quotas leave just enough work to reach.
fn is_booked_solid(fleet: Fleet, planned: [Visit]) -> Bool {
  planned.any(visit => visit.booking is some(booking) and booking.away.end > no_end / 2)
    or fleet.outages.any(
      (_, it) => it.repair()?.slot() is some(slot) and slot.work.end > no_end / 2
    )
}

// Each stranded station takes one reserve that suits it.
fn may_all_be_taken(fleet: Fleet, reserves: [Vehicle], stranded: [Vehicle]) -> Bool {
  reserves.all(reserve => stranded.any(engine => fleet.can_stand_in(reserve, engine)))
    and reserves.size
      <= stranded.count(engine => reserves.any(it => fleet.can_stand_in(it, engine)))
}

spec fn is_provided_for(fleet: Fleet, id: Text) -> Bool {
  vehicle = fleet.vehicles.get(id) else return false
  fleet.mechanics.size > 0
    and (any _, bay in fleet.bays { vehicle.size.fits_in(bay.max_size) })
    and (vehicle.posting is not some(posting) or any _, reserve in fleet.vehicles {
      safety.suits(fleet, reserve, vehicle, posting.station)
    })
}
