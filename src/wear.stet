// Projects the date by which each of a vehicle's services is due.
import json { Json }
import time { Date }
import ./logbook { Logbook, Reading, recent_days }
import ./services { Catalog, Service }

// Fewer days than this say too little about a vehicle's use, so an older reading is used if there's
// one.
const min_trend_days = 14

pub type Trigger = mileage | pump_hours | time

// A service that a vehicle needs. `due` is the last day on which it's within all of its intervals.
pub data Job is Json { service: Text, due: Date, trigger: Trigger, last_done: Date }

type Meter = odometer | pump

fn Meter.value_in(self, reading: Reading) -> Int {
  match self {
    :odometer => reading.miles
    :pump => reading.pump_hours.units
  }
}

// A meter stood at `value` on the day `since`, and was gaining `gain` every `days` days.
data Trend { since: Date, value: Int, gain: Int, days: Int }

fn trend_of(meter: Meter, readings: [Reading]) -> Trend? {
  in_order = readings.sorted_by(it => (it.date, meter.value_in(it)))
  latest = try in_order.last()
  var first = in_order.partition_point(it => time.days_between(it.date, latest.date) > recent_days)
  if first > 0 and time.days_between(in_order[first].date, latest.date) < min_trend_days {
    first -= 1
  }

  Trend {
    since: latest.date,
    value: meter.value_in(latest),
    gain: meter.value_in(latest) - meter.value_in(in_order[first]),
    days: time.days_between(in_order[first].date, latest.date),
  }
}

// Returns none if the meter isn't moving, or is so slow that the date would be past the year 9999.
fn Trend.reaches(self, limit: Int) -> Date? {
  // At that rate the meter is within the limit on that day, and over it on the next.
  claim if result is some(day) and @value < limit and @gain > 0 and @days > 0 {
    ahead = time.days_between(@since, day)
    @gain * ahead <= (limit - @value) * @days < @gain * (ahead + 1)
  }

  if @value == limit { return @since }
  if @gain == 0 or @days == 0 { return none }
  @since.plus_days((limit - @value) * @days / @gain)
}

// The last day on which the meter is at `limit` or below. Once a reading is over the limit, that's
// a fact and not a projection, so it's the day before that reading at the latest.
fn last_day_within(limit: Int, meter: Meter, readings: [Reading], trend: Trend?) -> Date? {
  claim every reading in readings {
    if meter.value_in(reading) > limit { result is some(day) and day < reading.date }
  }

  if readings.filter(it => meter.value_in(it) > limit).min_by(it => it.date) is some(first_over) {
    return first_over.date.plus_days(-1) else panic("a reading is from 1970 or later")
  }

  (try trend).reaches(limit)
}

// What's known of one vehicle's use.
data Wear { readings: List<Reading>, miles: Trend?, pump_hours: Trend? }

fn wear_of(take readings: List<Reading>) -> Wear {
  Wear { miles: trend_of(:odometer, readings), pump_hours: trend_of(:pump, readings), readings }
}

fn Wear.due_by_mileage(self, service: Service, done: Reading) -> Date? {
  last_day_within(done.miles + (try service.every_miles), :odometer, @readings, @miles)
}

fn Wear.due_by_pump_hours(self, service: Service, done: Reading) -> Date? {
  limit = done.pump_hours.units + (try service.every_pump_hours).units
  last_day_within(limit, :pump, @readings, @pump_hours)
}

fn due_by_time(service: Service, done: Reading) -> Date? {
  done.date.plus_days(try service.every_days) else panic("a century after 2999 is a date")
}

// Whichever comes first, or none if no date can be projected.
fn Wear.job(self, id: Str, service: Service, done: Reading) -> Job? {
  claim if service.every_days is some(days) {
    result is some(job) and time.days_between(done.date, job.due) <= days
  }

  // Nobody is told that there's time left on a vehicle whose meters are already over an interval.
  claim every reading in @readings {
    if service.every_miles is some(miles) and reading.miles - done.miles > miles {
      result is some(job) and job.due < reading.date
    }
  }

  claim every reading in @readings {
    if service.every_pump_hours is some(hours)
        and reading.pump_hours.units - done.pump_hours.units > hours.units {
      result is some(job) and job.due < reading.date
    }
  }

  claim if @due_by_mileage(service, done) is some(day) { result is some(job) and job.due <= day }
  claim if @due_by_pump_hours(service, done) is some(day) { result is some(job) and job.due <= day }
  claim if result is some(job) { job.service == id and job.last_done == done.date }

  var first: (Date, Trigger)? = none
  first = earlier(first, due_by_time(service, done), :time)
  first = earlier(first, @due_by_mileage(service, done), :mileage)
  first = earlier(first, @due_by_pump_hours(service, done), :pump_hours)
  (due, trigger) = try first
  Job { service: id, due, trigger, last_done: done.date }
}

fn earlier(first: (Date, Trigger)?, date: Date?, trigger: Trigger) -> (Date, Trigger)? {
  due = date else return first
  if first is some((so_far, _)) and so_far <= due { first } else { (due, trigger) }
}

// The next time that each of a vehicle's services is due, soonest first.
pub fn project(catalog: Catalog, book: Logbook) -> List<Job> {
  // A service that has a time interval, or that a reading is over, is always among them.
  claim every id, done in book.last_done {
    if catalog.services.get(id)?.every_days is some(days) {
      any job in result {
        job.service == id and time.days_between(done.date, job.due) <= days
      }
    }
  }

  claim every id, done in book.last_done {
    every reading in book.readings {
      if catalog.services.get(id) is some(service) and is_over(service, done, reading) {
        any job in result { job.service == id and job.due < reading.date }
      }
    }
  }

  claim every job in result { book.last_done.get(job.service)?.date == some(job.last_done) }

  wear = wear_of(book.known_readings())
  jobs = book.last_done.filter_map((id, done) => wear.job(id, catalog.service(id), done))
  jobs.sorted_by(job => (job.due, job.service[..]))
}

// The services that the vehicle needs and that have no due date, in order of their names.
pub fn undated(catalog: Catalog, book: Logbook) -> List<Text> {
  claim every id: Text {
    result.has(id)
      == (book.last_done.has(id) and every job in project(catalog, book) { job.service != id })
  }

  claim result.is_sorted()

  jobs = project(catalog, book)
  book.last_done.keys().filter(id => not jobs.any(job => job.service == id)).sorted()
}

spec fn is_over(service: Service, done: Reading, reading: Reading) -> Bool {
  (service.every_miles is some(miles) and reading.miles - done.miles > miles)
    or (service.every_pump_hours is some(hours)
      and reading.pump_hours.units - done.pump_hours.units > hours.units)
}
