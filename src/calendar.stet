// The calendar as it stands on one day, and the revision of it that the chief gets after a
// breakdown.
import time { Date }
import ./outages { Outage }
import ./repairs { Order }
import ./visits { Booking, Shortage, Visit }

// `planned` is in order of time.
pub data Calendar { today: Date, outages: Map<Text, Outage>, planned: List<Visit> }

// What a broken-down vehicle takes from the calendar and until when, or none if it isn't broken
// down.
fn Calendar.taken_by(self, vehicle: Text) -> (Text?, Date?, Order?)? {
  outage = try @outages.get(vehicle)
  :breakdown(it) = outage.cause else return none
  (outage.stand_in, it.expected_back, it.repair?.order)
}

// Whether a vehicle that was out already has been lent a reserve, other than by starting a visit.
fn gets_another_stand_in(before: Calendar, after: Calendar, vehicle: Text) -> Bool {
  was = before.outages.get(vehicle) else return false
  now = after.outages.get(vehicle) else return false
  starts_visit = now.under_way() is not none and was.under_way() is none
  now.stand_in is not none and now.stand_in != was.stand_in and not starts_visit
}

fn has_news(before: Calendar, after: Calendar, vehicle: Text) -> Bool {
  claim if needs_revision(before.outages.get(vehicle), after.outages.get(vehicle)) { result }

  before.taken_by(vehicle) != after.taken_by(vehicle)
    or gets_another_stand_in(before, after, vehicle)
}

// The visit at `index` in the revised calendar, with the booking or the shortage that it had
// before.
pub data Move { index: Size, was_booked: Booking?, was_waiting_for: Shortage? }

// `because_of` are the vehicles that broke down, were repaired, or got another stand-in,
// estimate or order.
pub data Revision { at: Moment, because_of: List<Text>, moves: List<Move>, calendar: Calendar }

// Returns none if no breakdown has changed.
pub fn revise(before: Calendar, after: Calendar, at: Moment) -> Revision? {
  claim every vehicle: Text {
    if needs_revision(before.outages.get(vehicle), after.outages.get(vehicle)) {
      result is some(revision)
        and revision.because_of.has(vehicle)
        and identical(revision.calendar, after)
    }
  }

  gone = before.outages.keys().filter(vehicle => not after.outages.has(vehicle))
  because_of = (after.outages.keys() + gone).filter(it => has_news(before, after, it))
  if because_of.is_empty() { return none }

  Revision { at, because_of, moves: moves_between(before.planned, after.planned), calendar: after }
}

// Whether a revision shows `now` as what has become of the same vehicle's visit `was`. It follows
// the first job's service, which just one visit has, even to that service's next occurrence.
// `Visit.may_keep_booking_of` differs, since any job can pass a booking on but no next occurrence
// inherits one.
fn is_reported_as(was: Visit, now: Visit) -> Bool {
  now.job_for(was.first_job().service) is not none
}

fn moves_between(before: [Visit], after: [Visit]) -> List<Move> {
  var positions = Map<Text, List<Size>>()
  for index, visit in after { positions.get_or_insert(visit.vehicle, []).push(index) }
  before.filter_map(was => {
    index = try (try positions.get(was.vehicle)).first_where(it => is_reported_as(was, after[it]))
    if after[index].booking == was.booking { return none }
    Move { index, was_booked: was.booking, was_waiting_for: was.waiting_for }
  })
}

// What the chief has to be told of, given a vehicle's outage before and after a change.
pub spec fn needs_revision(was: Outage?, now: Outage?) -> Bool {
  has_new_stand_in = now?.stand_in is not none and now?.stand_in != was?.stand_in
  match (was?.cause, now?.cause) {
    (some(:breakdown(one)), some(:breakdown(other))) => has_new_stand_in
      or one.expected_back != other.expected_back
      or one.repair?.order != other.repair?.order
    (some(:breakdown(_)), _) | (_, some(:breakdown(_))) => true
    // The start of a visit is the only loan that no breakdown has caused.
    (none, _) | (some(:returning(_)), some(:service(_))) => false
    else => has_new_stand_in
  }
}
