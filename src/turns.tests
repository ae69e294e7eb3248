// A slow search for each repair's hours, from the words of the rule. It shares no code with the
// diary: it tries every hour, bay and mechanic, and knows nothing of planned visits.
import ./fleet { Fleet, Mechanic }
import ./outages { Outage }
import ./repairs { Repair, Slot }
import ./shop_time { Now, Span }

fn goes_before(one: Outage, other: Outage) -> Bool {
  is_uncovered = one.station is not none and one.stand_in is none
  other_is_uncovered = other.station is not none and other.stand_in is none
  if is_uncovered != other_is_uncovered { is_uncovered } else { one.since.at < other.since.at }
}

fn is_free(slot: Slot, mechanic: Mechanic, repair: Repair, taken: [Slot]) -> Bool {
  for hour in slot.work.start..slot.work.end {
    day = shop_time.starts_at(hour).date
    if repair.order.not_before is some(date) and day < date { return false }
    if mechanic.leave.any(it => it.first <= day <= it.last) { return false }
    for other in taken {
      shares = other.bay == slot.bay or other.mechanic == slot.mechanic
      if shares and other.work.start <= hour < other.work.end { return false }
    }
  }

  true
}

// Every slot that would do at the first hour at which any would.
fn first_slots(fleet: Fleet, vehicle: Str, repair: Repair, taken: [Slot], now: Now) -> List<Slot> {
  bays =
    fleet.bays.keys().filter(id => fleet.vehicles[vehicle].size.fits_in(fleet.bays[id].max_size))
  var found = List<Slot>(), start = now.hour
  hours = repair.queued()?.work_hours else panic("it hasn't started")
  while found.is_empty() and not bays.is_empty() and not fleet.mechanics.is_empty() {
    for bay in bays {
      for id, mechanic in fleet.mechanics {
        slot = Slot { bay, mechanic: id, work: Span { start, end: start + hours } }
        if is_free(slot, mechanic, repair, taken) { found.push(slot) }
      }
    }

    start += 1
  }

  found
}

pub fn expect_repairs_are_in_turn(fleet: Fleet, now: Now) {
  var taken = fleet.outages.filter_map((_, outage) => {
    it = try outage.under_way()
    Slot { bay: it.bay, mechanic: it.mechanic, work: Span { start: 0, end: it.work.end } }
  })

  var queue = fleet.outages.keys().sorted()
  queue.sort_with((a, b) => goes_before(fleet.outages[a], fleet.outages[b]))
  for vehicle in queue {
    outage = fleet.outages[vehicle]
    repair = outage.repair() else continue
    if repair.queued()?.turn is some(:booked(slot)) {
      expect first_slots(fleet, vehicle, repair, taken, now).has(slot)
      taken.push(slot)
    } else if not repair.is_started() {
      expect first_slots(fleet, vehicle, repair, taken, now).is_empty()
    }

    end = repair.slot()?.work.end
    expect outage.breakdown()?.expected_back == end.map(hour => shop_time.starts_at(hour - 1).date)
  }
}
