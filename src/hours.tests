// The tests' own count of the hours that work has had. It shares no code with under_way.stet: it
// watches who has the work, and walks through its hours one by one.
import ./fleet { Fleet, Mechanic }
import ./shop_time { Now, Span }
import ./state { State }
import ./visits { Booking }

// A mechanic who had a vehicle's work until that hour. `deleted` has their leave as it last stood.
pub data Spell { vehicle: Text, until: Int, mechanic: Text, deleted: Mechanic? = none }

// Watches for work that has changed hands and for deleted mechanics, and forgets work that's over.
pub fn note_spells(edit spells: List<Spell>, before: Fleet, after: Fleet, now: Now) {
  for vehicle, outage in before.outages {
    had_it = outage.under_way()?.mechanic else continue
    match after.outages.get(vehicle)?.under_way()?.mechanic {
      some(has_it) => if has_it != had_it {
        spells.push(Spell { vehicle, until: now.hour, mechanic: had_it })
      }
      none => spells.retain(it => it.vehicle != vehicle)
    }
  }

  for edit spell in spells {
    if spell.deleted is none and not after.mechanics.has(spell.mechanic) {
      spell.deleted = before.mechanics[spell.mechanic]
    }
  }
}

// Walks through the work's hours, and counts those in which whoever had it is at the shop.
fn end_of(booking: Booking, work_hours: Int, earlier: [Spell], fleet: Fleet, now: Now) -> Int {
  var end = booking.work.start, left = work_hours
  loop {
    spell = earlier.first_where(it => end < it.until)
    leave = spell?.deleted?.leave else fleet.mechanics[spell?.mechanic else booking.mechanic].leave
    day = shop_time.starts_at(end).date
    is_at_work = not leave.any(it => it.first <= day <= it.last)
    if is_at_work { left -= 1 }
    end += 1
    if is_at_work and left <= 0 and end > now.hour { return end }
  }
}

fn hours_of(perform: [Text], state: State) -> Int {
  perform.sum(id => state.catalog().service(id).work_hours)
}

pub fn expect_repairs_have_their_hours(state: State, spells: [Spell], now: Now) {
  fleet = state.fleet()
  for id, outage in fleet.outages {
    order = outage.repair()?.order else continue
    booking = outage.booking() else panic("every vehicle has a bay")
    earlier = spells.filter(it => it.vehicle == id)
    end = end_of(booking, order.work_hours + hours_of(order.perform, state), earlier, fleet, now)
    changeover = if outage.stand_in is none { 0 } else { fleet.vehicles[id].changeover_hours() }
    expect booking.work.end == end
    expect booking.away == Span { start: booking.work.start, end: end + changeover }
    visit = outage.visit(id) else continue
    expect visit.is_late(now.today) == visit.jobs.any(job => job.due < shop_time.ends_at(end).date)
  }
}

pub fn expect_no_work_is_done_on_leave(state: State, spells: [Spell], now: Now) {
  fleet = state.fleet()
  under_way = fleet.outages.filter((_, outage) => outage.cause is :service(_))
  started = under_way.filter_map((id, outage) => outage.visit(id))
  for visit in state.planned() + started {
    booking = visit.booking else continue
    earlier = spells.filter(it => it.vehicle == visit.vehicle and started.has(visit))
    end = end_of(booking, hours_of(visit.perform, state), earlier, fleet, now)
    expect booking.work.end == end
    expect booking.away.end == end + fleet.vehicles[visit.vehicle].changeover_hours()
    done_on = shop_time.ends_at(end).date
    expect visit.is_late(now.today) == visit.jobs.any(job => job.due < done_on)
  }
}
