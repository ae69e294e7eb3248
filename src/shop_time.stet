// The workshop's clock. It's open from 08:00 to 16:00 local time, Monday to Friday.
import time { Date }
import zone { LocalTime, Zone }

const opens_at = 8
pub const hours_a_day = 8
const hours_a_week = 5 * hours_a_day

// A count of the hours that the shop has been open since Monday 1969-12-29. Nights and weekends
// take up none, so a job's end is its start plus its length.
pub type ShopHour = Int

// Later than any date that can be given, for something with no end in sight.
pub const no_end: ShopHour = 10_000_000

// The shop hours from `start` up to `end`, and the nights and weekends between them.
pub data Span { start: ShopHour, end: ShopHour }

pub spec fn Span.has(self, hour: Int) -> Bool { @start <= hour < @end }

// Whether they have an hour in common. An empty span, such as a weekend, overlaps nothing.
pub fn Span.overlaps(self, other: Span) -> Bool { max(@start, other.start) < min(@end, other.end) }

pub fn Span.widened(self, hours: Int) -> Span { Span { start: @start - hours, end: @end + hours } }

// The day on which a shop hour falls, counted from 1970-01-01. The claims use this and the next
// three, which share nothing with the code.
pub spec fn day_of(hour: Int) -> Int {
  shop_days = hour.floor_div(8)
  weekends = shop_days.floor_div(5)
  shop_days + 2 * weekends - 3
}

pub spec fn is_start_of(shown: LocalTime, hour: Int) -> Bool {
  time.epoch_day(shown.date) == day_of(hour) and is_on_the_hour(shown, 8 + hour.floor_mod(8))
}

pub spec fn is_end_of(shown: LocalTime, hour: Int) -> Bool {
  time.epoch_day(shown.date) == day_of(hour) and is_on_the_hour(shown, 9 + hour.floor_mod(8))
}

spec fn is_on_the_hour(shown: LocalTime, o_clock: Int) -> Bool {
  shown.time.hour == o_clock and shown.time.minute == 0 and shown.time.second == 0
}

// Day 0 was a Thursday.
fn first_hour_of(day_number: Int) -> ShopHour {
  days = day_number + 3
  days.floor_div(7) * hours_a_week + min(days.floor_mod(7), 5) * hours_a_day
}

// The shop's hours on those dates and the ones between.
pub fn days_from(first: Date, last: Date) -> Span {
  claim every hour: ShopHour {
    result.has(hour) == (time.epoch_day(first) <= day_of(hour) <= time.epoch_day(last))
  }

  Span { start: first_hour_of(first.day_number()), end: first_hour_of(last.day_number() + 1) }
}

pub fn hours_on(date: Date) -> Span { days_from(date, date) }

fn date_of(hour: ShopHour) -> Date {
  days = hour.floor_div(hours_a_week) * 7 + hour.floor_mod(hours_a_week) / hours_a_day
  Date.from_day_number(days - 3)
}

fn local_time(date: Date, hour: Int) -> LocalTime {
  LocalTime { date, time: time.TimeOfDay { hour, minute: 0, second: 0, ms: 0 } }
}

// When something starts that starts at `hour`. That's never at closing time.
pub fn starts_at(hour: ShopHour) -> LocalTime {
  claim is_start_of(result, hour)

  local_time(date_of(hour), opens_at + hour.floor_mod(hours_a_day))
}

// When something ends that ends at `hour`. That's never at opening time.
pub fn ends_at(hour: ShopHour) -> LocalTime {
  claim is_end_of(result, hour - 1)

  local_time(date_of(hour - 1), opens_at + (hour - 1).floor_mod(hours_a_day) + 1)
}

// `hour` is the shop hour that's under way, or the next one if the shop is closed.
pub data Now { at: Moment, today: Date, hour: ShopHour }

pub fn Now.new(at: Moment, local: Zone) -> Now {
  wall = local.to_local(at)
  open = hours_on(wall.date)
  Now {
    at,
    today: wall.date,
    hour: (open.start + wall.time.hour - opens_at).clamp(open.start, open.end),
  }
}

// The first shop hour that begins at that moment or later.
pub fn first_hour_from(at: Moment, local: Zone) -> ShopHour {
  first_hour_after(local.to_local(at - 1us))
}

fn first_hour_after(wall: LocalTime) -> ShopHour {
  claim begins_after(result, wall) and not begins_after(result - 1, wall)

  open = hours_on(wall.date)
  (open.start + wall.time.hour + 1 - opens_at).clamp(open.start, open.end)
}

spec fn begins_after(hour: Int, wall: LocalTime) -> Bool {
  day = time.epoch_day(wall.date)
  day_of(hour) > day or (day_of(hour) == day and 8 + hour.floor_mod(8) > wall.time.hour)
}
