// What's busy when, while a calendar is being planned, and the search for a time that suits
// everyone.
import ./fleet { Fleet }
import ./lending
import ./repairs { Slot }
import ./shop_time { ShopHour, Span, no_end }
import ./timeline { Timeline }
import ./visits { Booking, Shortage, Visit }

// Each map is in the same order as the fleet's, so a search can go by positions and hash no names.
pub type Diary {
  vehicles: Map<Text, Timeline>,
  bays: Map<Text, Timeline>,
  mechanics: Map<Text, Rota>,
}

// A mechanic may be on leave during a visit's changeover, but not with another visit.
data Rota { visits: Timeline, leave: Timeline }

// What a repair has to be booked around.
pub fn Diary.of_work_under_way(fleet: Fleet) -> Diary {
  var diary = Diary {
    vehicles: Map.of(fleet.vehicles.keys(), id => (id, Timeline())),
    bays: Map.of(fleet.bays.keys(), id => (id, Timeline())),
    mechanics: Map.of(fleet.mechanics.keys(), id => {
      (id, Rota { visits: Timeline(), leave: fleet.mechanics[id].time_off() })
    }),
  }

  // An outage holds things from the start of time, in case the clock is set back.
  for id, outage in fleet.outages {
    held = Span { start: 0, end: outage.free_from }
    diary.vehicles[id].block(held)
    if outage.stand_in is some(lent) { diary.vehicles[lent].block(held) }
    if outage.under_way() is some(under_way) {
      in_use = Span { start: 0, end: under_way.work.end }
      diary.bays[under_way.bay].block(in_use)
      diary.mechanics[under_way.mechanic].visits.block(in_use)
    }
  }

  diary
}

// What a visit has to be booked around: work under way, booked repairs, and the reserves that
// uncovered stations are expected to be lent.
pub fn Diary.for_visits(fleet: Fleet) -> Diary {
  var diary = Diary.of_work_under_way(fleet)
  for _, outage in fleet.outages {
    if outage.repair()?.booked() is some(slot) { diary.book_slot(slot) }
  }

  lending.hold_expected_loans(edit diary, fleet)
  diary
}

// The hour from which nothing holds the vehicle, or none if it's held for good. It's for a diary
// that has no visits yet.
pub fn Diary.free_from(self, vehicle: Str) -> ShopHour? {
  wait_for(@vehicles[vehicle], Span { start: 0, end: 1 })
}

pub fn Diary.has_room_for(self, vehicle: Str, booking: Booking) -> Bool {
  @vehicles[vehicle].is_free(booking.away)
    and @bays[booking.bay].is_free(booking.held())
    and @mechanics[booking.mechanic].wait(booking.held(), booking.work) == 0
    and (booking.stand_in is not some(id) or @vehicles[id].is_free(booking.away))
}

pub fn Diary.book(edit self, vehicle: Str, booking: Booking) {
  @vehicles[vehicle].block(booking.away)
  @bays[booking.bay].block(booking.held())
  @mechanics[booking.mechanic].visits.block(booking.held())
  if booking.stand_in is some(id) { @vehicles[id].block(booking.away) }
}

pub fn Diary.book_visits(edit self, planned: [Visit]) {
  for visit in planned {
    if visit.booking is some(booking) { @book(visit.vehicle, booking) }
  }
}

pub fn Diary.cancel(edit self, vehicle: Str, booking: Booking) {
  @vehicles[vehicle].unblock(booking.away)
  @bays[booking.bay].unblock(booking.held())
  @mechanics[booking.mechanic].visits.unblock(booking.held())
  if booking.stand_in is some(id) { @vehicles[id].unblock(booking.away) }
}

pub fn Diary.book_slot(edit self, slot: Slot) {
  @bays[slot.bay].block(slot.work)
  @mechanics[slot.mechanic].visits.block(slot.work)
}

pub fn Diary.hold(edit self, vehicle: Str, span: Span) { @vehicles[vehicle].block(span) }

// The first of the visit's possible stand-ins that's free for `span`.
pub fn Diary.free_stand_in(self, choices: Choices, span: Span) -> Text? {
  stand_ins = choices.stand_ins else panic("a visit with a stand-in has a choice of them")
  @vehicles.key_at(try stand_ins.first_where(at => @vehicles.value_at(at).is_free(span)))
}

// What could serve a vehicle's visit, in order of preference, by their positions in the fleet. A
// reserve has no `stand_ins`.
pub type Choices {
  pub readonly changeover_hours: Int,
  bays: List<Int>,
  mechanics: List<Int>,
  stand_ins: List<Int>?,
}

pub fn Choices.new(fleet: Fleet, id: Str) -> Choices {
  vehicle = fleet.vehicles[id]
  Choices {
    changeover_hours: vehicle.changeover_hours(),
    bays: positions(fleet.bays, fleet.bays_for(vehicle)),
    mechanics: List.filled_by(fleet.mechanics.size, at => at),
    stand_ins: if vehicle.is_reserve() {
      none
    } else {
      some(positions(fleet.vehicles, fleet.stand_ins_for(vehicle)))
    },
  }
}

fn positions<V>(register: Map<Text, V>, ids: [Text]) -> List<Int> {
  ids.map(id => register.position(id) else panic("that name is from this register"))
}

// The hours by which `wanted` has to be put off to be free, or none if it's held for good.
fn wait_for(timeline: Timeline, wanted: Span) -> Int? {
  start = timeline.first_gap(wanted.start, wanted.end - wanted.start)
  if start < no_end { start - wanted.start } else { none }
}

// The least that a visit has to be put off for this mechanic, which is 0 only if they're free.
fn Rota.wait(self, held: Span, work: Span) -> Int? {
  max(try wait_for(@visits, held), try wait_for(@leave, work))
}

// The bay, mechanic or vehicle at `position` is free `delay` hours later than was asked.
data Offer { position: Int, delay: Int }

// The bays, mechanics or reserves that one search chooses from. It only goes forward, so none is
// asked again until it reaches the start that each last offered.
data Pool { positions: [Int], offered: List<ShopHour> }

fn Pool.new(positions: [Int]) -> Pool {
  Pool { positions, offered: List.filled(positions.size, 0) }
}

// Which has the shortest wait from `start`, or none if they're all held for good.
fn Pool.best_offer(edit self, start: ShopHour, wait: fn(Int) -> Int?) -> Offer? {
  for_good = Int.max_value()
  var soonest = for_good, best = 0
  for index, edit offered in @offered {
    position = @positions[index]
    if offered <= start {
      offered = wait(position).map(delay => start + delay) else for_good
    }

    if offered == start { return Offer { position, delay: 0 } }
    if offered < soonest {
      soonest = offered
      best = position
    }
  }

  if soonest < for_good { Offer { position: best, delay: soonest - start } } else { none }
}

// The first hours from `from` on in which one of the bays and one of the mechanics are free.
pub fn Diary.first_slot(
  self,
  hours: Int,
  bay_ids: [Text],
  mechanic_ids: [Text],
  from: ShopHour,
) -> Slot {
  (bays_at, mechanics_at) = (positions(@bays, bay_ids), positions(@mechanics, mechanic_ids))
  var start = from, bays = Pool(bays_at), mechanics = Pool(mechanics_at)
  loop {
    work = Span { start, end: start + hours }
    bay = bays.best_offer(start, at => wait_for(@bays.value_at(at), work)) else fail Shortage.bay
    mechanic = mechanics.best_offer(start, at => @mechanics.value_at(at).wait(work, work))
      else fail Shortage.mechanic
    delay = max(bay.delay, mechanic.delay)
    if delay == 0 {
      return Slot {
        bay: @bays.key_at(bay.position),
        mechanic: @mechanics.key_at(mechanic.position),
        work,
      }
    }

    start += delay
  }
}

// The first booking for which the vehicle leaves its station at `from` or later.
pub fn Diary.first_booking(self, visit: Visit, choices: Choices, from: ShopHour) -> Booking {
  @first_booking_by(Int.max_value(), visit, choices, from) else panic("nothing ends after that")
}

// The same, or none if its work would end after `deadline`.
pub fn Diary.first_booking_by(
  self,
  deadline: ShopHour,
  visit: Visit,
  choices: Choices,
  from: ShopHour,
) -> Booking? {
  changeover_hours = choices.changeover_hours
  var bays = Pool(choices.bays), mechanics = Pool(choices.mechanics)
  var reserves = Pool(choices.stand_ins else [])
  own = @vehicles[visit.vehicle]
  var start = from + changeover_hours, delay = 0

  // Nothing before any one of the delays can suit them all, so the rest needn't be asked.
  loop {
    start += delay
    work = Span { start, end: start + visit.work_hours }
    if work.end > deadline { return none }
    away = work.widened(changeover_hours)
    held = Span { start: away.start, end: work.end }
    delay = wait_for(own, away) else fail Shortage.repair
    if delay > 0 { continue }

    bay = bays.best_offer(start, at => wait_for(@bays.value_at(at), held)) else fail Shortage.bay
    delay = bay.delay
    if delay > 0 { continue }

    mechanic = mechanics.best_offer(start, at => @mechanics.value_at(at).wait(held, work))
      else fail Shortage.mechanic
    delay = mechanic.delay
    if delay > 0 { continue }

    var stand_in: Text? = none
    if choices.stand_ins is not none {
      reserve = reserves.best_offer(start, at => wait_for(@vehicles.value_at(at), away))
        else fail Shortage.reserve
      delay = reserve.delay
      if delay > 0 { continue }
      stand_in = @vehicles.key_at(reserve.position)
    }

    return Booking {
      bay: @bays.key_at(bay.position),
      mechanic: @mechanics.key_at(mechanic.position),
      stand_in,
      work,
      away,
    }
  }
}
