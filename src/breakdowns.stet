// A breakdown, from its report to the chief's word that it's repaired. repairs.stet has its order.
import time { Date }
import ./changeovers { waits_for_changeover }
import ./fleet { Fleet, Vehicle }
import ./outages { Breakdown, Outage, Refusal }
import ./shop_time { Now, ShopHour, no_end }

// Takes a vehicle out of service. Its station gets a suitable reserve, if one is idle.
pub fn break_down(edit fleet: Fleet, vehicle: Str, breakdown: Breakdown, now: Now) {
  earlier = copy fleet.outages.get(vehicle)
  if earlier is some(outage) and outage.cause is not :returning(_) { fail Refusal.already_out }
  outage = Outage {
    cause: :breakdown(breakdown),
    since: now,
    station: fleet.vehicles[vehicle].posting?.station,
    stand_in: earlier?.stand_in,  // One that was about to leave stays.
    free_from: free_after_repair(fleet.vehicles[vehicle], breakdown.expected_back, now),
    lost_stand_in_at: earlier?.lost_stand_in_at,  // A station that's waiting keeps its place.
  }

  if fleet.borrower_of(vehicle) is some(borrower) {
    fleet.outages[borrower].stand_in = none
    fleet.outages[borrower].lost_stand_in_at = now.at
  }

  fleet.outages[vehicle] = outage
  outages.settle(edit fleet, now)
}

fn free_after_repair(vehicle: Vehicle, expected_back: Date?, now: Now) -> ShopHour {
  date = expected_back else return no_end
  if date < now.today { fail Refusal.in_the_past }
  shop_time.hours_on(date).end + vehicle.changeover_hours()
}

pub fn expect_back(edit fleet: Fleet, vehicle: Str, date: Date?, now: Now) {
  breakdown = fleet.outages.get(vehicle)?.breakdown() else fail Refusal.not_broken_down
  if breakdown.repair is not none { fail Refusal.on_order }
  fleet.outages[vehicle].free_from = free_after_repair(fleet.vehicles[vehicle], date, now)
  fleet.outages[vehicle].cause = :breakdown(Breakdown { ..breakdown, expected_back: date })
}

// The chief's word that it's repaired, which drops an order that hasn't started.
pub fn mark_repaired(edit fleet: Fleet, vehicle: Str, now: Now) {
  claim succeeds
    == ((old fleet).outages.get(vehicle)?.cause is some(:breakdown(it))
      and it.repair?.stage is not some(:started(_)))

  claim if succeeds { waits_for_changeover(old fleet, fleet, vehicle, now) }

  if fleet.outages.get(vehicle)?.breakdown() is none { fail Refusal.not_broken_down }
  if fleet.outages[vehicle].under_way() is not none { fail Refusal.being_repaired }
  changeovers.hand_back(edit fleet, vehicle, now)
}
