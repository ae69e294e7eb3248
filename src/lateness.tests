// Slow searches for a visit that needn't be late, or needn't wait. They share no code with the
// planner: they try every hour, bay, mechanic and reserve, and ask the proved check whether the
// calendar would be safe.
import ./fleet { Fleet }
import ./lending
import ./outages
import ./safety
import ./shop_time { Now, ShopHour, Span, no_end }
import ./visits { Booking, Visit }

// The hour until which each reserve will be at a station, and each engine away from it. To see
// which one each stranded station will get, this ends the outages in turn, as they're expected to,
// and lends reserves for real.
pub fn lent_until(take fleet: Fleet, now: Now) -> Map<Text, ShopHour> {
  var until = Map<Text, ShopHour>()
  var repair_ends = Map<Text, ShopHour>(), hour = now.hour
  for id, edit outage in fleet.outages {
    if outage.repair()?.slot() is some(slot) and outage.leaves_station_uncovered() {
      repair_ends[id] = slot.work.end
      outage.free_from += fleet.vehicles[id].changeover_hours()  // In case a reserve comes first.
    }
  }

  var before_lending = copy fleet
  loop {
    // A reserve that came after the repair's end goes on to the next station. So the loans that
    // were made along with that one are made again.
    too_late = lending.uncovered(before_lending).first_where(id => {
      fleet.outages[id].stand_in is not none and repair_ends.get(id) is some(end) and end < hour
    })

    for engine, outage in fleet.outages {
      reserve = outage.stand_in else continue
      if too_late is some(id) and id != engine { continue }
      for id in [engine, reserve] { until[id] = max(until.get(id) else 0, outage.free_from) }
    }

    if too_late is some(engine) {
      fleet.outages = before_lending.outages.filter((id, _) => id != engine)
    } else {
      repair_ends.retain((id, _) => fleet.outages.get(id)?.stand_in is none)
      hour = fleet.outages.map((_, outage) => outage.free_from).min() else no_end
      if hour == no_end { return until }
      fleet.outages.retain((_, outage) => outage.free_from > hour)
    }

    before_lending = copy fleet
    outages.settle(edit fleet, now)
  }
}

fn needs_lent_reserve(visit: Visit, until: Map<Text, ShopHour>) -> Bool {
  booking = visit.booking else return false
  [visit.vehicle, booking.stand_in else visit.vehicle].any(
    id => until.get(id) is some(hour) and booking.away.start < hour
  )
}

// Whether a visit counts on a reserve that a stranded station will have by then.
pub fn jumps_the_queue(fleet: Fleet, planned: [Visit], now: Now) -> Bool {
  until = lent_until(fleet, now)
  planned.any(visit => needs_lent_reserve(visit, until))
}

// Whether `moved` fits among `others`, once those that have its reserve have been given another.
fn fits_after_handovers(
  fleet: Fleet,
  moved: Visit,
  others: [Visit],
  reserves: [Text],
  until: Map<Text, ShopHour>,
) -> Bool {
  if needs_lent_reserve(moved, until) { return false }
  booking = moved.booking else panic("it's booked")
  needed = booking.stand_in else moved.vehicle
  var calendar: List<Visit> = [moved], in_the_way = List<(Visit, Booking)>()
  for other in others {
    if other.booking is some(its)
        and its.stand_in == some(needed)
        and its.away.overlaps(booking.away) {
      in_the_way.push((other, its))
    } else {
      calendar.push(other)
    }
  }

  if not safety.is_safe(fleet, calendar) { return false }
  for (other, its) in in_the_way {
    options = reserves.map(id => Visit { ..other, booking: Booking { ..its, stand_in: id } })
    handed_over = options.first_where(
      it => not needs_lent_reserve(it, until) and safety.is_safe(fleet, calendar + [it])
    ) else return false
    calendar.push(handed_over)
  }

  true
}

// A late visit, as it could be booked on time with no other visit's time, bay or mechanic changed.
pub fn needlessly_late(fleet: Fleet, planned: [Visit], now: Now) -> Visit? {
  reserves = fleet.vehicles.keys().filter(id => fleet.vehicles[id].is_reserve())
  until = lent_until(fleet, now)
  for visit in planned.filter(it => it.is_late(now.today)) {
    others = planned.filter(it => it != visit)
    vehicle = fleet.vehicles[visit.vehicle]
    stand_ins: List<Text?> = if vehicle.is_reserve() {
      [none]
    } else {
      reserves.map(id => some(id))
    }

    deadline = shop_time.hours_on(visit.first_job().due).end
    for start in now.hour + vehicle.changeover_hours()..deadline - visit.work_hours + 1 {
      work = Span { start, end: start + visit.work_hours }
      away = work.widened(vehicle.changeover_hours())
      for bay in fleet.bays.keys() {
        for mechanic in fleet.mechanics.keys() {
          for stand_in in stand_ins {
            moved = Visit { ..visit, booking: Booking { bay, mechanic, stand_in, work, away } }
            if fits_after_handovers(fleet, moved, others, reserves, until) { return moved }
          }
        }
      }
    }
  }

  none
}

// The visit as it could be booked to leave its station at that hour, with no other visit changed.
pub fn booked_at(
  hour: ShopHour,
  visit: Visit,
  fleet: Fleet,
  others: [Visit],
  until: Map<Text, ShopHour>,
) -> Visit? {
  vehicle = fleet.vehicles[visit.vehicle]
  start = hour + vehicle.changeover_hours()
  work = Span { start, end: start + visit.work_hours }
  away = work.widened(vehicle.changeover_hours())

  // This only saves asking the check about what's plainly taken.
  in_shop = others.filter_map(it => it.booking).filter(it => it.work.overlaps(work))
  reserves = fleet.vehicles.keys().filter(id => {
    fleet.vehicles[id].is_reserve() and not in_shop.any(it => it.stand_in == some(id))
  })

  stand_ins: List<Text?> = if vehicle.is_reserve() { [none] } else { reserves.map(id => some(id)) }
  for bay in fleet.bays.keys().filter(id => not in_shop.any(it => it.bay == id)) {
    for mechanic in fleet.mechanics.keys().filter(id => not in_shop.any(it => it.mechanic == id)) {
      for stand_in in stand_ins {
        moved = Visit { ..visit, booking: Booking { bay, mechanic, stand_in, work, away } }
        if not needs_lent_reserve(moved, until) and safety.is_safe(fleet, [moved][..] + others) {
          return moved
        }
      }
    }
  }

  none
}

// A late visit, as it could be booked sooner with no other visit changed.
pub fn needlessly_waiting(fleet: Fleet, planned: [Visit], now: Now) -> Visit? {
  until = lent_until(fleet, now)
  for visit in planned.filter(it => it.is_late(now.today)) {
    booking = visit.booking else continue
    others = planned.filter(it => it != visit)
    for hour in now.hour..booking.away.start {
      if booked_at(hour, visit, fleet, others, until) is some(moved) { return moved }
    }
  }

  none
}
