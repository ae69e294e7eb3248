// Lends reserves to the stations that are left with no vehicle in the place of their own.
import ./diary { Diary }
import ./fleet { Fleet }
import ./outages { Outage }
import ./shop_time { ShopHour, Span }

// The vehicles whose stations have no stand-in for them, with the longest wait first.
pub fn uncovered(fleet: Fleet) -> List<Text> {
  claim every id in result {
    fleet.outages.get(id) is some(outage) and outage.stand_in is none
  }

  waiting = fleet.outages.filter_map((vehicle, outage) => {
    since = outage.lost_stand_in_at else outage.since.at
    if outage.leaves_station_uncovered() { some((since, vehicle)) } else { none }
  })

  waiting.sorted().map(((_, vehicle)) => vehicle)
}

// A station that has nothing comes before any planned visit.
pub fn lend_reserves(edit fleet: Fleet) {
  claim identical(fleet, Fleet { ..old fleet, outages: fleet.outages })
  claim every id: Text {
    match (old fleet).outages.get(id) {
      some(was) => fleet.outages.get(id) is some(outage)
        and outage == Outage { ..was, stand_in: was.stand_in else outage.stand_in }
      none => not fleet.outages.has(id)
    }
  }

  waiting = uncovered(fleet)
  if waiting.is_empty() { return }

  var idle = fleet.in_lending_order(fleet.reserves().filter(id => fleet.is_idle(id)))
  for vehicle in waiting {
    at = idle.find_where(id => fleet.can_stand_in(fleet.vehicles[id], fleet.vehicles[vehicle]))
      else continue
    fleet.outages[vehicle].stand_in = idle.remove(at)
  }
}

// Forecasts what `lend_reserves` will do as reserves come free, so that no visit counts on one that
// an uncovered station will have.
pub fn hold_expected_loans(edit diary: Diary, fleet: Fleet) {
  waiting = uncovered(fleet)
  if waiting.is_empty() { return }

  reserves = fleet.in_lending_order(fleet.reserves())
  var unlikely_loans = List<(Text, Span)>()
  for vehicle in waiting {
    (reserve, arrives) = first_to_come_free(reserves, vehicle, diary, fleet) else continue
    outage = fleet.outages[vehicle]
    var loan = Span { start: 0, end: outage.free_from }
    if outage.repair() is not none {
      // With a stand-in, its repair will be followed by a changeover back.
      loan.end += fleet.vehicles[vehicle].changeover_hours()
      diary.hold(vehicle, loan)

      // This reserve is due after the repair ends, so the next station may count on it.
      if arrives > outage.free_from {
        unlikely_loans.push((reserve, loan))
        continue
      }
    }

    diary.hold(reserve, loan)
  }

  // A changeover goes on overnight, so such a reserve can still come in time. No visit may have it.
  for (reserve, loan) in unlikely_loans { diary.hold(reserve, loan) }
}

// Which of `reserves` will first be free to stand in for the vehicle, and from when.
fn first_to_come_free(
  reserves: [Text],
  vehicle: Str,
  diary: Diary,
  fleet: Fleet,
) -> (Text, ShopHour)? {
  offers = reserves.filter_map(id => {
    if not fleet.can_stand_in(fleet.vehicles[id], fleet.vehicles[vehicle]) { return none }
    (id, try diary.free_from(id))
  })

  offers.min_by(((_, hour)) => hour)
}
