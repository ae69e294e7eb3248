// A slow search for a visit that needn't be late. It shares no code with the planner: it tries
// every hour, bay, mechanic and reserve, and asks the proved check whether the calendar would be
// safe.
import ./fleet { Fleet }
import ./outages
import ./safety
import ./shop_time { Now, Span }
import ./visits { Booking, Visit }

// A reserve that a stranded station may be waiting for doesn't count as free.
fn is_spoken_for(fleet: Fleet, id: Text) -> Bool {
  outages.uncovered(fleet).any(it => fleet.can_stand_in(fleet.vehicles[id], fleet.vehicles[it]))
}

// Whether `moved` fits among `others`, once those that have its reserve have been given another.
fn fits_after_handovers(fleet: Fleet, moved: Visit, others: [Visit], reserves: [Text]) -> Bool {
  booking = moved.booking else panic("it's booked")
  needed = booking.stand_in else moved.vehicle
  var calendar: List<Visit> = [moved], in_the_way = List<(Visit, Booking)>()
  for other in others {
    if other.booking is some(its)
        and its.stand_in == some(needed)
        and its.away.overlaps(booking.away) {
      in_the_way.push((other, its))
    } else {
      calendar.push(other)
    }
  }

  if not reserves.has(needed) or not safety.is_safe(fleet, calendar) { return false }
  for (other, its) in in_the_way {
    options = reserves.map(id => Visit { ..other, booking: Booking { ..its, stand_in: id } })
    handed_over =
      options.first_where(it => safety.is_safe(fleet, calendar + [it])) else return false
    calendar.push(handed_over)
  }

  true
}

// A late visit, as it could be booked on time with no other visit's time, bay or mechanic changed.
pub fn needlessly_late(fleet: Fleet, planned: [Visit], now: Now) -> Visit? {
  reserves = fleet.vehicles.keys()
    .filter(id => fleet.vehicles[id].is_reserve() and not is_spoken_for(fleet, id))
  for visit in planned.filter(it => it.is_late(now.today)) {
    others = planned.filter(it => it != visit)
    vehicle = fleet.vehicles[visit.vehicle]
    stand_ins: List<Text?> = if vehicle.is_reserve() {
      [none]
    } else {
      reserves.map(id => some(id))
    }

    deadline = shop_time.hours_on(visit.first_job().due).end
    for start in now.hour + vehicle.changeover_hours()..deadline - visit.work_hours + 1 {
      work = Span { start, end: start + visit.work_hours }
      away = work.widened(vehicle.changeover_hours())
      for bay in fleet.bays.keys() {
        for mechanic in fleet.mechanics.keys() {
          for stand_in in stand_ins {
            moved = Visit { ..visit, booking: Booking { bay, mechanic, stand_in, work, away } }
            if fits_after_handovers(fleet, moved, others, reserves) { return moved }
          }
        }
      }
    }
  }

  none
}
