// Lends reserves to the stations that are left with no vehicle in the place of their own.
import ./fleet { Fleet }
import ./outages { Outage }

// The vehicles whose stations have no stand-in for them, with the longest wait first.
pub fn uncovered(fleet: Fleet) -> List<Text> {
  claim every id in result {
    fleet.outages.get(id) is some(outage) and outage.stand_in is none
  }

  waiting = fleet.outages.filter_map((vehicle, outage) => {
    since = outage.lost_stand_in_at else outage.since.at
    if outage.leaves_station_uncovered() { some((since, vehicle)) } else { none }
  })

  waiting.sorted().map(((_, vehicle)) => vehicle)
}

// A station that has nothing comes before any planned visit.
pub fn lend_reserves(edit fleet: Fleet) {
  claim identical(fleet, Fleet { ..old fleet, outages: fleet.outages })
  claim every id: Text {
    match (old fleet).outages.get(id) {
      some(was) => fleet.outages.get(id) is some(outage)
        and outage == Outage { ..was, stand_in: was.stand_in else outage.stand_in }
      none => not fleet.outages.has(id)
    }
  }

  waiting = uncovered(fleet)
  if waiting.is_empty() { return }

  var idle = fleet.in_lending_order(fleet.reserves().filter(id => fleet.is_idle(id)))
  for vehicle in waiting {
    at = idle.find_where(id => fleet.can_stand_in(fleet.vehicles[id], fleet.vehicles[vehicle]))
      else continue
    fleet.outages[vehicle].stand_in = idle.remove(at)
  }
}
