// A vehicle's meter readings, and when it last had each of its services.
import json { Json }
import time { Date }
import ./fleet { Day }
import ./services { Catalog, Miles, PumpHours }

// Wear is projected from this many days of readings.
pub const recent_days = 90

pub data Reading is Json { date: Day, miles: Miles, pump_hours: PumpHours }

// Meters never run backward. Two readings from one day may have been taken in either order.
fn Reading.contradicts(self, other: Reading) -> Bool {
  if @date == other.date { return false }
  (earlier, later) = if @date < other.date { (self, other) } else { (other, self) }
  later.miles < earlier.miles or later.pump_hours < earlier.pump_hours
}

// A visit's meters, as another reading from that day corrects them. A higher one doesn't, since the
// vehicle may have been driven after its visit.
pub fn Reading.lowered_to(self, other: Reading) -> Reading {
  claim result.is_lowered(self, other)

  if @date != other.date { return self }
  Reading {
    date: @date,
    miles: min(@miles, other.miles),
    pump_hours: min(@pump_hours, other.pump_hours),
  }
}

// It's as it was, except for each meter that showed more than the one sent for its day.
pub spec fn Reading.is_lowered(self, was: Reading, sent: Reading) -> Bool {
  is_that_day = was.date == sent.date
  @date == was.date
    and @miles == (if is_that_day and was.miles > sent.miles { sent.miles } else { was.miles })
    and @pump_hours
      == if is_that_day and was.pump_hours > sent.pump_hours {
        sent.pump_hours
      } else {
        was.pump_hours
      }
}

pub data Logbook {
  // In order of date, one for each day. Only the recent ones are kept, and the one before those.
  readings: List<Reading> = [],
  // The services that the vehicle needs, each with its meters when that was last done.
  last_done: Map<Text, Reading> = Map(),
}

// It's `against_service` if a meter would run backward only against a last service.
pub type Refusal = in_the_future | runs_backward | against_service(service: Text, date: Date)

// Every reading that's known, in no order, including those that were taken at a service.
pub fn Logbook.known_readings(self) -> List<Reading> { @readings + @last_done.values() }

// With this reading, no meter would run backward from one day to a later one.
pub spec fn Logbook.allows(self, reading: Reading) -> Bool {
  (every other in @readings { is_in_step(other, reading) })
    and every _, other in @last_done { is_in_step(other, reading) }
}

spec fn is_in_step(a: Reading, b: Reading) -> Bool {
  (a.date >= b.date or (a.miles <= b.miles and a.pump_hours <= b.pump_hours))
    and (b.date >= a.date or (b.miles <= a.miles and b.pump_hours <= a.pump_hours))
}

fn Logbook.check_reading(self, reading: Reading, today: Date) {
  if reading.date > today { fail Refusal.in_the_future }
  if @readings.any(other => reading.contradicts(other)) { fail Refusal.runs_backward }
  for service, done in @last_done {
    if reading.contradicts(done) { fail Refusal.against_service(service, done.date) }
  }
}

// A second reading for a day replaces the first, which is how a mistake is corrected.
fn with_reading(readings: [Reading], reading: Reading) -> List<Reading> {
  claim every kept in result { kept == reading or readings.has(kept) }

  all = (readings.filter(other => other.date != reading.date) + [reading]).sorted_by(it => it.date)
  latest = all[all.size - 1].date
  last_old = all.find_last_where(it => time.days_between(it.date, latest) > recent_days)
  copy all[(last_old else 0)..]
}

pub fn Logbook.record(edit self, reading: Reading, today: Date) {
  claim succeeds == (reading.date <= today and (old self).allows(reading))
  claim if succeeds { @allows(reading) }
  claim identical(@last_done, old @last_done)
  claim if fails { identical(self, old self) }

  @check_reading(reading, today)
  @readings = with_reading(@readings, reading)
}

// Puts the vehicle on a service's schedule, or corrects when it last had that service.
pub fn Logbook.set_last_done(edit self, service: Str, reading: Reading, today: Date) {
  others = Logbook { ..self, last_done: @last_done.filter((id, _) => id != service) }
  others.check_reading(reading, today)
  @last_done[service] = reading
}

// Records that the services in `performed` were done today, at this reading.
pub fn Logbook.complete(edit self, catalog: Catalog, performed: [Text], reading: Reading) {
  claim if succeeds {
    every id: Text {
      @last_done.get(id)
        == if (old @last_done).has(id) and catalog.covers(performed, id) {
          some(reading)
        } else {
          (old @last_done).get(id)
        }
    }
  }

  claim if fails { identical(self, old self) }
  claim succeeds == (old self).allows(reading)

  @record(reading, reading.date)
  for id, edit done in @last_done {
    if catalog.resets(performed, id) { done = reading }
  }
}
