// The changeover back, in which a vehicle's equipment is moved off its stand-in after an outage.
import zone { Zone }
import ./fleet { Fleet }
import ./outages { Outage }
import ./shop_time { Now }

// The stand-in stays at the station until the equipment is back on the vehicle.
pub spec fn waits_for_changeover(before: Fleet, after: Fleet, vehicle: Str, now: Now) -> Bool {
  reserve = before.outages.get(vehicle)?.stand_in else return true
  hours = before.vehicles.get(vehicle)?.posting?.changeover_hours else return true
  if now.at + 1h == now.at { return true }  // A Moment goes no later than this, in the year 20237.
  after.outages.get(vehicle) is some(outage)
    and outage.stand_in == some(reserve)
    and outage.cause == :returning(now.at + 1h * hours)
}

// Begins the changeover back. A vehicle with no stand-in is in service at once.
pub fn hand_back(edit fleet: Fleet, vehicle: Str, now: Now) {
  changeover = fleet.vehicles[vehicle].changeover_hours()
  edit outage = fleet.outages[vehicle]
  hours = if outage.stand_in is none { 0 } else { changeover }
  outage.cause = :returning(now.at + 1h * hours)  // `time_changeovers` then sets `free_from`.
  outages.settle(edit fleet, now)
}

// A changeover back that has begun goes by the clock, and not by the shop's hours.
pub fn time_changeovers(edit outages: Map<Text, Outage>, local: Zone) {
  claim every id: Text {
    match (old outages).get(id) {
      some(was) => outages.get(id) is some(outage)
        and outage == Outage { ..was, free_from: outage.free_from }
        and outage.free_from
          == if was.cause is :returning(until) {
            shop_time.first_hour_from(until, local)
          } else {
            was.free_from
          }
      none => not outages.has(id)
    }
  }

  for _, edit outage in outages {
    if outage.cause is :returning(until) {
      outage.free_from = shop_time.first_hour_from(until, local)
    }
  }
}

// Puts the vehicles whose equipment is back into service, which frees their stand-ins.
pub fn end_changeovers(edit outages: Map<Text, Outage>, now: Now) {
  outages.retain((_, outage) => outage.cause is not :returning(until) or now.at < until)
}
