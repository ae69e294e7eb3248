// Decides whether a calendar may be saved. The planner only proposes one, so it needs no proof.
import ./fleet { Fleet, Vehicle }
import ./shop_time { ShopHour, Span }
import ./visits { Booking, Visit }

// Whether a booking would do if nothing else were booked.
pub fn is_suitable(fleet: Fleet, visit: Visit, booking: Booking) -> Bool {
  vehicle = fleet.vehicles.get(visit.vehicle) else return false
  bay = fleet.bays.get(booking.bay) else return false
  mechanic = fleet.mechanics.get(booking.mechanic) else return false
  has_stand_in = match booking.stand_in {
    some(id) => fleet.vehicles.get(id) is some(reserve) and fleet.can_stand_in(reserve, vehicle)
    none => vehicle.is_reserve()
  }

  has_stand_in
    and vehicle.size.fits_in(bay.max_size)
    and not mechanic.is_on_leave(booking.work)
    and booking.work.end - booking.work.start == visit.work_hours
    and booking.away == booking.work.widened(vehicle.changeover_hours())
}

fn involves(visit: Visit, booking: Booking, vehicle: Text) -> Bool {
  visit.vehicle == vehicle or booking.stand_in == some(vehicle)
}

fn clash(a: Visit, b: Visit) -> Bool {
  one = a.booking else return false
  other = b.booking else return false
  if one.work.overlaps(other.work) and (one.bay == other.bay or one.mechanic == other.mechanic) {
    return true
  }

  one.away.overlaps(other.away)
    and (involves(b, other, a.vehicle) or (one.stand_in is some(id) and involves(b, other, id)))
}

pub fn is_safe(fleet: Fleet, visits: [Visit]) -> Bool {
  claim if result { keeps_stations_covered(fleet, visits) }
  claim if result { books_nothing_twice(visits) }

  for i, visit in visits {
    booking = visit.booking else continue
    if not is_suitable(fleet, visit, booking) { return false }
    for j in 0..i {
      if clash(visit, visits[j]) { return false }
    }
  }

  true
}

// The rest of this file states the rules for the proof, hour by hour, and shares no code with the
// check.

spec fn is_during(span: Span, hour: ShopHour) -> Bool { span.start <= hour < span.end }

// The visit has this vehicle at that hour, either to service or as its stand-in.
spec fn occupies(visit: Visit, vehicle: Text, hour: ShopHour) -> Bool {
  visit.booking is some(booking)
    and is_during(booking.away, hour)
    and (visit.vehicle == vehicle or booking.stand_in == some(vehicle))
}

spec fn suits(fleet: Fleet, reserve: Vehicle, engine: Vehicle, station: Text) -> Bool {
  reserve.posting is none
    and fleet.stations.get(station) is some(house)
    and reserve.size.length_cm <= house.max_size.length_cm
    and reserve.size.width_cm <= house.max_size.width_cm
    and reserve.size.height_cm <= house.max_size.height_cm
    and reserve.size.weight_kg <= house.max_size.weight_kg
    and every duty in engine.duties { reserve.duties.has(duty) }
}

// From when an engine's equipment starts to be moved until it's all back, its station has a
// suitable reserve. `books_nothing_twice` says that the reserve is nowhere else meanwhile.
spec fn keeps_stations_covered(fleet: Fleet, visits: [Visit]) -> Bool {
  every visit in visits { is_covered(fleet, visit) }
}

spec fn is_covered(fleet: Fleet, visit: Visit) -> Bool {
  booking = visit.booking else return true
  engine = fleet.vehicles.get(visit.vehicle) else return false
  posting = engine.posting else return true
  booking.stand_in is some(id)
    and fleet.vehicles.get(id) is some(reserve)
    and suits(fleet, reserve, engine, posting.station)
    and every hour in booking.work.start - posting.changeover_hours
        ..booking.work.end + posting.changeover_hours {
          occupies(visit, id, hour)
        }
}

spec fn books_nothing_twice(visits: [Visit]) -> Bool {
  every i in 0..visits.size {
    every j in 0..i { are_apart(visits[i], visits[j]) }
  }
}

spec fn are_apart(a: Visit, b: Visit) -> Bool {
  one = a.booking else return true
  other = b.booking else return true
  every hour: ShopHour {
    (every vehicle: Text {
      not (occupies(a, vehicle, hour) and occupies(b, vehicle, hour))
    })
      and if is_during(one.work, hour) and is_during(other.work, hour) {
        one.bay != other.bay and one.mechanic != other.mechanic
      }
  }
}
