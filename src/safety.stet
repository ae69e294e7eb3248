// Decides whether a calendar may be saved. The planner only proposes one, so it needs no proof.
import time
import ./fleet { Fleet, Vehicle }
import ./outages { Outage }
import ./repairs { Queued, Repair, Slot, slot_of }
import ./shop_time { ShopHour, Span, no_end }
import ./under_way { UnderWay }
import ./visits { Booking, Visit }

// Whether a booking would do if nothing else were booked.
pub fn is_suitable(fleet: Fleet, visit: Visit, booking: Booking) -> Bool {
  vehicle = fleet.vehicles.get(visit.vehicle) else return false
  bay = fleet.bays.get(booking.bay) else return false
  mechanic = fleet.mechanics.get(booking.mechanic) else return false
  has_stand_in = match booking.stand_in {
    some(id) => fleet.vehicles.get(id) is some(reserve) and fleet.can_stand_in(reserve, vehicle)
    none => vehicle.is_reserve()
  }

  has_stand_in
    and vehicle.size.fits_in(bay.max_size)
    and not mechanic.is_on_leave(booking.work)
    and shop_time.starts_at(booking.away.start).date > visit.first_job().last_done
    and booking.work.end - booking.work.start == visit.work_hours
    and booking.away == booking.work.widened(vehicle.changeover_hours())
}

fn involves(visit: Visit, booking: Booking, vehicle: Text) -> Bool {
  visit.vehicle == vehicle or booking.stand_in == some(vehicle)
}

fn clash(a: Visit, b: Visit) -> Bool {
  one = a.booking else return false
  other = b.booking else return false
  if one.held().overlaps(other.held())
      and (one.bay == other.bay or one.mechanic == other.mechanic) {
    return true
  }

  one.away.overlaps(other.away)
    and (involves(b, other, a.vehicle) or (one.stand_in is some(id) and involves(b, other, id)))
}

// Whether work under way or a booked repair has that bay or that mechanic during `span`.
fn has_either(outage: Outage, bay: Text, mechanic: Text, span: Span) -> Bool {
  if outage.under_way() is some(other) {
    return span.start < other.work.end and (bay == other.bay or mechanic == other.mechanic)
  }

  outage.repair()?.booked() is some(other)
    and span.overlaps(other.work)
    and (bay == other.bay or mechanic == other.mechanic)
}

// Whether a booking needs something before an outage has finished with it.
fn cuts_short(visit: Visit, booking: Booking, vehicle: Text, outage: Outage) -> Bool {
  if has_either(outage, booking.bay, booking.mechanic, booking.held()) { return true }

  booking.away.start < outage.free_from
    and (involves(visit, booking, vehicle)
      or (outage.stand_in is some(id) and involves(visit, booking, id)))
}

// Whether all that the outages are using exists, suits them, and is used by only one of them.
pub fn can_support_outages(fleet: Fleet) -> Bool {
  fleet.outages.all((id, outage) => {
    vehicle = fleet.vehicles.get(id) else return false
    if outage.stand_in is some(stand_in) {
      reserve = fleet.vehicles.get(stand_in) else return false
      if not fleet.can_stand_in(reserve, vehicle) or fleet.outages.has(stand_in) { return false }
    }

    if outage.under_way() is some(work) {
      bay = fleet.bays.get(work.bay) else return false
      if not vehicle.size.fits_in(bay.max_size) or not fleet.mechanics.has(work.mechanic) {
        return false
      }

      if work.takeover is some(it)
          and not it.stints.all(stint => fleet.mechanics.has(stint.mechanic)) {
        return false
      }
    }

    fleet.outages.all((other_id, other) => other_id == id or not share(outage, other))
  })
}

fn share(a: Outage, b: Outage) -> Bool {
  if a.stand_in is not none and a.stand_in == b.stand_in { return true }
  a.under_way() is some(one)
    and b.under_way() is some(other)
    and (one.bay == other.bay or one.mechanic == other.mechanic)
}

// Whether an outage is charged to its vehicle's station, and a visit's includes both changeovers.
fn is_in_order(vehicle: Vehicle, outage: Outage) -> Bool {
  if outage.station != vehicle.posting?.station { return false }
  :service(started) = outage.cause else return true
  Span { start: outage.since.hour, end: outage.free_from }
    == started.work.widened(vehicle.changeover_hours())
}

// Whether a breakdown is expected to last for its repair, and for any changeover back.
fn lasts_for_repair(vehicle: Vehicle, outage: Outage, repair: Repair) -> Bool {
  estimate = outage.breakdown()?.expected_back
  slot = repair.slot() else return estimate is none and outage.free_from == no_end
  changeover = if outage.stand_in is none { 0 } else { vehicle.changeover_hours() }
  estimate == some(shop_time.ends_at(slot.work.end).date)
    and outage.free_from == slot.work.end + changeover
}

// Whether a repair could be done as it's booked, if there were no planned visits.
fn is_possible(fleet: Fleet, id: Text, repair: Repair, slot: Slot) -> Bool {
  bay = fleet.bays.get(slot.bay) else return false
  mechanic = fleet.mechanics.get(slot.mechanic) else return false
  if repair.order.not_before is some(date) and shop_time.starts_at(slot.work.start).date < date {
    return false
  }

  fleet.vehicles[id].size.fits_in(bay.max_size)
    and repair.queued()?.work_hours == some(slot.work.end - slot.work.start)
    and not mechanic.is_on_leave(slot.work)
    and fleet.outages.all((other_id, other) => {
      other_id == id or not has_either(other, slot.bay, slot.mechanic, slot.work)
    })
}

fn repairs_are_safe(fleet: Fleet) -> Bool {
  fleet.outages.all((id, outage) => {
    repair = outage.repair() else return true
    lasts_for_repair(fleet.vehicles[id], outage, repair)
      and (repair.booked() is not some(slot) or is_possible(fleet, id, repair, slot))
  })
}

// Whether one change to a vehicle's outage leaves its station covered. `after` is the fleet as the
// change leaves it.
pub fn keeps_cover(after: Fleet, vehicle: Text, was: Outage?, at: Moment) -> Bool {
  now = after.outages.get(vehicle)
  posting = after.vehicles.get(vehicle)?.posting else return true
  starts_visit = now?.cause is some(:service(_)) and was?.cause is not some(:service(_))
  if starts_visit and now?.stand_in is none { return false }

  reserve = was?.stand_in else return true
  if after.outages.get(reserve)?.cause is some(:breakdown(_)) { return true }
  may_leave_at = if was?.cause is some(:returning(until)) {
    until
  } else {
    at + 1h * posting.changeover_hours
  }

  if may_leave_at <= at { return true }
  now?.stand_in == some(reserve)
    and (now?.cause is not some(:returning(until)) or until >= may_leave_at)
}

pub fn is_safe(fleet: Fleet, visits: [Visit]) -> Bool {
  claim if result { keeps_stations_covered(fleet, visits) }
  claim if result { books_nothing_twice(visits) }
  claim if result {
    every visit in visits { waits_for_outages(fleet, visit) }
  }

  claim if result {
    every visit in visits { has_its_hours(fleet, visit) }
  }

  claim if result {
    every visit in visits { repeats_nothing_at_once(visit) }
  }

  claim if result {
    every id, outage in fleet.outages { is_covered_now(fleet, id, outage) }
  }

  claim if result { outages_share_nothing(fleet) }
  claim if result {
    every visit in visits { keeps_clear_of_repairs(fleet, visit) }
  }

  claim if result {
    every id, outage in fleet.outages { has_room_for_repair(fleet, id, outage) }
  }

  if not can_support_outages(fleet) { return false }
  if not fleet.outages.all((id, outage) => is_in_order(fleet.vehicles[id], outage)) { return false }
  if not repairs_are_safe(fleet) { return false }
  for i, visit in visits {
    booking = visit.booking else continue
    if not is_suitable(fleet, visit, booking) { return false }
    if fleet.outages.any((id, outage) => cuts_short(visit, booking, id, outage)) { return false }
    for j in 0..i {
      if clash(visit, visits[j]) { return false }
    }
  }

  true
}

// The rest of this file states the rules for the proof, hour by hour, and shares no code with the
// check.

// The visit has this vehicle at that hour, either to service or as its stand-in.
spec fn occupies(visit: Visit, vehicle: Text, hour: ShopHour) -> Bool {
  visit.booking is some(booking)
    and booking.away.has(hour)
    and (visit.vehicle == vehicle or booking.stand_in == some(vehicle))
}

// A visit can't be started without its bay and its mechanic, and has them until its work is done.
spec fn needs_bay_and_mechanic(booking: Booking, hour: ShopHour) -> Bool {
  booking.away.start <= hour < booking.work.end
}

pub spec fn suits(fleet: Fleet, reserve: Vehicle, engine: Vehicle, station: Text) -> Bool {
  reserve.posting is none
    and fleet.stations.get(station) is some(house)
    and reserve.size.length_cm <= house.max_size.length_cm
    and reserve.size.width_cm <= house.max_size.width_cm
    and reserve.size.height_cm <= house.max_size.height_cm
    and reserve.size.weight_kg <= house.max_size.weight_kg
    and every duty in engine.duties { reserve.duties.has(duty) }
}

// From when an engine's equipment starts to be moved until it's all back, its station has a
// suitable reserve. `books_nothing_twice` and `waits_for_outages` say that the reserve is nowhere
// else meanwhile.
spec fn keeps_stations_covered(fleet: Fleet, visits: [Visit]) -> Bool {
  every visit in visits { is_covered(fleet, visit) }
}

spec fn is_covered(fleet: Fleet, visit: Visit) -> Bool {
  booking = visit.booking else return true
  engine = fleet.vehicles.get(visit.vehicle) else return false
  posting = engine.posting else return true
  booking.stand_in is some(id)
    and fleet.vehicles.get(id) is some(reserve)
    and suits(fleet, reserve, engine, posting.station)
    and every hour in booking.work.start - posting.changeover_hours
        ..booking.work.end + posting.changeover_hours {
          occupies(visit, id, hour)
        }
}

// A vehicle that's out has a stand-in that suits its station and is in service, or else the outage
// names the station, which is then shown as uncovered. A visit holds it for both changeovers.
spec fn is_covered_now(fleet: Fleet, vehicle: Text, outage: Outage) -> Bool {
  engine = fleet.vehicles.get(vehicle) else return false
  posting = engine.posting else return outage.stand_in is none
  outage.station == some(posting.station)
    and (outage.stand_in is not some(id)
      or (fleet.vehicles.get(id) is some(reserve)
        and suits(fleet, reserve, engine, posting.station)
        and not fleet.outages.has(id)))
    and if outage.cause is :service(started) {
      outage.since.hour <= started.work.start - posting.changeover_hours
        and started.work.end + posting.changeover_hours <= outage.free_from
    }
}

spec fn under_way(outage: Outage) -> UnderWay? {
  if outage.cause is :service(it) { return it }
  :breakdown(breakdown) = outage.cause else return none
  if breakdown.repair?.stage is some(:started(it)) { it } else { none }
}

spec fn outages_share_nothing(fleet: Fleet) -> Bool {
  every id, outage in fleet.outages {
    every other_id, other in fleet.outages {
      id == other_id
        or ((outage.stand_in is none or outage.stand_in != other.stand_in)
          and if under_way(outage) is some(one) and under_way(other) is some(two) {
            one.bay != two.bay and one.mechanic != two.mechanic
          })
    }
  }
}

// The booking is as long as the work, and its mechanic isn't on leave for any of it.
spec fn has_its_hours(fleet: Fleet, visit: Visit) -> Bool {
  booking = visit.booking else return true
  booking.work.end - booking.work.start == visit.work_hours
    and fleet.mechanics.get(booking.mechanic) is some(mechanic)
    and every hour in booking.work.start..booking.work.end { mechanic.is_at_work(hour) }
}

// No hour of it is on the day that its first job was last done, or before.
spec fn repeats_nothing_at_once(visit: Visit) -> Bool {
  booking = visit.booking else return true
  shop_time.day_of(booking.away.start) > time.epoch_day(visit.jobs[0].last_done)
}

spec fn books_nothing_twice(visits: [Visit]) -> Bool {
  every i in 0..visits.size {
    every j in 0..i { are_apart(visits[i], visits[j]) }
  }
}

spec fn are_apart(a: Visit, b: Visit) -> Bool {
  one = a.booking else return true
  other = b.booking else return true
  every hour: ShopHour {
    (every vehicle: Text {
      not (occupies(a, vehicle, hour) and occupies(b, vehicle, hour))
    })
      and if needs_bay_and_mechanic(one, hour) and needs_bay_and_mechanic(other, hour) {
        one.bay != other.bay and one.mechanic != other.mechanic
      }
  }
}

// A visit doesn't count on a vehicle that's out or lent, or on a bay or a mechanic that's in use,
// before it's expected to be free.
spec fn waits_for_outages(fleet: Fleet, visit: Visit) -> Bool {
  booking = visit.booking else return true
  every id, outage in fleet.outages {
    (every hour: ShopHour {
      if hour < outage.free_from {
        not occupies(visit, id, hour)
          and (outage.stand_in is not some(lent) or not occupies(visit, lent, hour))
      }
    })
      and if outage.cause is :service(other) and booking.away.start < other.work.end {
        booking.bay != other.bay and booking.mechanic != other.mechanic
      }
  }
}

// A repair, or a visit that's under way, has that bay or that mechanic at that hour.
spec fn takes_either(outage: Outage, bay: Text, mechanic: Text, hour: Int) -> Bool {
  match outage.cause {
    :service(it) => hour < it.work.end and (it.bay == bay or it.mechanic == mechanic)
    :breakdown(breakdown) => match breakdown.repair?.stage {
      some(:started(it)) => hour < it.work.end and (it.bay == bay or it.mechanic == mechanic)
      some(:queued(Queued { turn: :booked(it), .. })) =>
        it.work.has(hour) and (it.bay == bay or it.mechanic == mechanic)
      else => false
    }
    :returning(_) => false
  }
}

spec fn keeps_clear_of_repairs(fleet: Fleet, visit: Visit) -> Bool {
  booking = visit.booking else return true
  every _, outage in fleet.outages {
    every hour: ShopHour {
      not (needs_bay_and_mechanic(booking, hour)
        and takes_either(outage, booking.bay, booking.mechanic, hour))
    }
  }
}

// A repair has a bay and a mechanic to itself, and holds any stand-in through the changeover back.
// Until it starts, it's booked for all of its hours, with none in leave or before its parts arrive.
spec fn has_room_for_repair(fleet: Fleet, id: Text, outage: Outage) -> Bool {
  :breakdown(breakdown) = outage.cause else return true
  repair = breakdown.repair else return true
  slot = slot_of(repair) else return breakdown.expected_back is none
  changeover = fleet.vehicles.get(id)?.posting?.changeover_hours else 0
  outage.free_from == slot.work.end + (if outage.stand_in is none { 0 } else { changeover })
    and breakdown.expected_back is some(day)
    and time.epoch_day(day) == shop_time.day_of(slot.work.end - 1)
    and fleet.bays.has(slot.bay)
    and fleet.mechanics.get(slot.mechanic) is some(mechanic)
    and (every other_id, other in fleet.outages {
      every hour in slot.work.start..slot.work.end {
        other_id == id or not takes_either(other, slot.bay, slot.mechanic, hour)
      }
    })
    and if repair.stage is :queued(queued) {
      slot.work.end - slot.work.start == queued.work_hours
        and (every hour in slot.work.start..slot.work.end { mechanic.is_at_work(hour) })
        and (repair.order.not_before is not some(date)
          or time.epoch_day(date) <= shop_time.day_of(slot.work.start))
    }
}
