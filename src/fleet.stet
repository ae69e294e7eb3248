// The department's stations, vehicles and workshop, as plain values.
import json { Json }
import time { Date }
import ./outages { Outage }
import ./shop_time { ShopHour, Span }
import ./timeline { Timeline }

// The department's own short name for something, such as "E12", "bay-2" or "pump".
pub type Name = Text where is_name(it), "must be 1 to 32 letters, digits, - or _"

fn is_name(text: Str) -> Bool {
  1 <= text.size <= 32 and text.bytes.all(b => b.is_letter() or b.is_digit() or b is '-' | '_')
}

// The range only keeps out slips of the keyboard, and keeps arithmetic on dates in range.
pub type Day = Date where 1970 <= it.year <= 2999, "must be in the years 1970 to 2999"

pub type Centimeters = Int where 1 <= it <= 10_000
pub type Kilograms = Int where 1 <= it <= 1_000_000

// The size of a vehicle, or of the largest one that a station or a bay can take.
pub data Dimensions is Json {
  length_cm: Centimeters,
  width_cm: Centimeters,
  height_cm: Centimeters,
  weight_kg: Kilograms,
}

pub fn Dimensions.fits_in(self, room: Dimensions) -> Bool {
  @length_cm <= room.length_cm
    and @width_cm <= room.width_cm
    and @height_cm <= room.height_cm
    and @weight_kg <= room.weight_kg
}

pub data Station is Json { max_size: Dimensions }
pub data Bay is Json { max_size: Dimensions }

pub data Leave is Json { first: Day, last: Day } where first <= last

pub fn Leave.hours(self) -> Span { shop_time.days_from(@first, @last) }

pub type Leaves = List<Leave> where it.size <= 100
pub data Mechanic is Json { leave: Leaves = [] }

// For the claims. It goes by the dates of the leave, and not by the hours that the code makes of
// them.
pub spec fn Mechanic.is_at_work(self, hour: Int) -> Bool {
  every leave in @leave {
    not (time.epoch_day(leave.first) <= shop_time.day_of(hour) <= time.epoch_day(leave.last))
  }
}

pub spec fn Mechanic.hours_at_work(self, from: Int, to: Int) -> Int {
  range_list(from, to).count(hour => @is_at_work(hour))
}

pub fn Mechanic.is_on_leave(self, span: Span) -> Bool {
  claim if not result {
    every hour in span.start..span.end { @is_at_work(hour) }
  }

  // Most leave is nowhere near, and dates are quicker to compare than to turn into hours.
  (first, last) = (shop_time.starts_at(span.start).date, shop_time.ends_at(span.end).date)
  @leave.any(it => it.first <= last and first <= it.last and it.hours().overlaps(span))
}

// Unlike `is_on_leave`, this sees leave on a day when the shop is closed.
pub fn Mechanic.has_leave_on(self, day: Date) -> Bool {
  @leave.any(it => it.first <= day <= it.last)
}

pub fn Mechanic.hours_worked(self, span: Span) -> Int {
  claim result == @hours_at_work(span.start, span.end)

  var worked = 0
  for hour in span.start..span.end {
    if not @has_leave_on(shop_time.starts_at(hour).date) { worked += 1 }
  }

  worked
}

pub fn Mechanic.time_off(self) -> Timeline {
  claim every hour: ShopHour { result.is_busy(hour) == not @is_at_work(hour) }

  var timeline = Timeline()
  for leave in @leave { timeline.block(leave.hours()) }
  timeline
}

// The kinds of work that a vehicle can do, such as "pump" and "ladder".
pub type Duties = List<Name> where 1 <= it.size <= 16

pub type ChangeoverHours = Int where 1 <= it <= 24

// Where a front-line vehicle serves, and how long it takes to move its equipment to another.
pub data Posting is Json { station: Name, changeover_hours: ChangeoverHours }

// A vehicle with no posting is a reserve.
pub data Vehicle is Json { size: Dimensions, duties: Duties, posting: Posting? = none }

pub fn Vehicle.is_reserve(self) -> Bool { @posting is none }

// A reserve carries no equipment of its own, so there's none to move when it's serviced.
pub fn Vehicle.changeover_hours(self) -> Int { @posting?.changeover_hours else 0 }

pub data Fleet {
  stations: Map<Text, Station> = Map(),
  vehicles: Map<Text, Vehicle> = Map(),
  bays: Map<Text, Bay> = Map(),
  mechanics: Map<Text, Mechanic> = Map(),
  outages: Map<Text, Outage> = Map(),  // By the vehicle that's out.
}

// The vehicle that a reserve is standing in for.
pub fn Fleet.borrower_of(self, reserve: Str) -> Text? {
  for vehicle, outage in @outages {
    if outage.stand_in is some(id) and id == reserve { return vehicle }
  }

  none
}

pub fn Fleet.is_idle(self, vehicle: Str) -> Bool {
  claim result == every id, outage in @outages {
    id != vehicle and (outage.stand_in is not some(lent) or lent != vehicle)
  }

  not @outages.has(vehicle) and @borrower_of(vehicle) is none
}

// Whether `candidate` is a reserve that fits the vehicle's station and does all of its work.
pub fn Fleet.can_stand_in(self, candidate: Vehicle, vehicle: Vehicle) -> Bool {
  if not candidate.is_reserve() { return false }
  posting = vehicle.posting else return false
  station = @stations.get(posting.station) else return false
  candidate.size.fits_in(station.max_size)
    and (vehicle.duties == candidate.duties
      or vehicle.duties.all(duty => candidate.duties.has(duty)))
}

// The reserves that could stand in for a planned visit. The least capable come first, so that a
// rare one stays free for the vehicle that needs it.
pub fn Fleet.stand_ins_for(self, vehicle: Vehicle) -> List<Text> {
  var found = List<(Int, Text)>()
  for id, candidate in @vehicles {
    if @can_stand_in(candidate, vehicle) { found.push((candidate.duties.size, id)) }
  }

  found.sorted().map(((_, id)) => id)
}

pub fn Fleet.reserves(self) -> List<Text> {
  @vehicles.keys().filter(id => @vehicles[id].is_reserve())
}

// The order in which an uncovered station is offered these reserves, if they suit it. Nobody knows
// what will break next, so those that suit the fewest posted vehicles come first.
pub fn Fleet.in_lending_order(self, reserves: [Text]) -> List<Text> {
  ranked = reserves.map(id => {
    reserve = @vehicles[id]
    (@vehicles.count((_, vehicle) => @can_stand_in(reserve, vehicle)), reserve.duties.size, id)
  })

  ranked.sorted().map(((_, _, id)) => id)
}

// The bays that a vehicle fits in, smallest first.
pub fn Fleet.bays_for(self, vehicle: Vehicle) -> List<Text> {
  var found = List<(Int, Text)>()
  for id, bay in @bays {
    room = bay.max_size
    if vehicle.size.fits_in(room) { found.push((room.length_cm * room.height_cm, id)) }
  }

  found.sorted().map(((_, id)) => id)
}
