// Vehicles that are out of service right now. Planned visits can move, but these are facts.
import time { Date }
import ./changeovers
import ./fleet { Fleet, Mechanic }
import ./lending
import ./repairs { Queued, Repair, Slot }
import ./services { Catalog }
import ./shop_time { Now, ShopHour, Span, no_end }
import ./under_way { UnderWay, hours_before, is_done_at }
import ./visits { Booking, Shortage, Visit }
import ./wear { Job }

// With a repair on order, `expected_back` follows from its booking.
pub data Breakdown { problem: Text, expected_back: Date?, repair: Repair? = none }

// A vehicle is `returning` while its equipment is moved back, which the crew does at any hour.
pub type Cause = service(UnderWay) | breakdown(Breakdown) | returning(until: Moment)

// The vehicle and its stand-in are expected to be free again at `free_from`. `station` is the one
// that the vehicle is missing from, which is none for a reserve.
pub data Outage {
  cause: Cause,
  since: Now,
  station: Text?,
  stand_in: Text?,
  free_from: ShopHour,
  lost_stand_in_at: Moment? = none,  // When a stand-in last broke down at its station.
}

// The services of a visit that's under way or of a repair, which no planned visit has to do.
pub data Work { perform: List<Text>, jobs: List<Job> }

pub fn Outage.work(self) -> Work? {
  claim result == match @cause {
    :service(it) => some(Work { perform: it.perform, jobs: it.jobs })
    :breakdown(breakdown) => breakdown.repair.map(repair => match repair.stage {
      :queued(it) => Work { perform: repair.order.perform, jobs: it.jobs }
      :started(it) => Work { perform: it.perform, jobs: it.jobs }
    })
    :returning(_) => none
  }

  jobs = try @jobs()
  Work { perform: try (@under_way()?.perform else @repair()?.order.perform), jobs }
}

fn Outage.jobs(self) -> edit List<Job>? {
  if edit @under_way() is some(it) { it.jobs } else { (try (try @repair()).queued()).jobs }
}

// Takes the jobs that its work will reset out of `jobs`, with their due dates as they now stand.
pub fn Outage.take_on(edit self, catalog: Catalog, edit jobs: List<Job>) {
  claim every job in old jobs {
    if @work() is some(work) and catalog.covers(work.perform, job.service) {
      work.jobs.has(job)
    } else {
      jobs.has(job)
    }
  }

  claim every job in jobs { (old jobs).has(job) }
  claim if @work() is some(work) {
    every job in work.jobs { (old jobs).has(job) }
  }

  claim @differs_only_in_jobs(old self)

  perform = @work()?.perform else return
  edit taken = @jobs() else panic("work has a list of jobs")
  taken = jobs.filter(job => catalog.resets(perform, job.service))
  jobs.retain(job => not catalog.resets(perform, job.service))
}

pub spec fn Outage.differs_only_in_jobs(self, was: Outage) -> Bool {
  self == Outage { ..was, cause: @cause } and match (@cause, was.cause) {
    (:service(now), :service(before)) => now == UnderWay { ..before, jobs: now.jobs }
    (:breakdown(now), :breakdown(before)) => now == Breakdown { ..before, repair: now.repair }
      and now.repair?.order == before.repair?.order
      and match (now.repair?.stage, before.repair?.stage) {
        (some(:queued(it)), some(:queued(earlier))) => it == Queued { ..earlier, jobs: it.jobs }
        (some(:started(it)), some(:started(earlier))) => it == UnderWay { ..earlier, jobs: it.jobs }
        (stage, earlier) => stage == earlier
      }
    else => @cause == was.cause
  }
}

// The visit or the repair, once it has started.
pub fn Outage.under_way(self) -> edit UnderWay? {
  if edit @cause is :service(it) { return it }
  if edit @repair() is some(repair) and edit repair.stage is :started(it) { it } else { none }
}

// Many claims go by `under_way`, which can't have one of its own since it returns a place.
pub proof fn finds_what_has_started(outage: Outage) {
  claim outage.under_way() == match outage.cause {
    :service(it) => some(it)
    :breakdown(breakdown) => if breakdown.repair?.stage is some(:started(it)) {
      some(it)
    } else {
      none
    }
    :returning(_) => none
  }
}

pub fn Outage.breakdown(self) -> edit Breakdown? {
  if edit @cause is :breakdown(it) { it } else { none }
}

pub fn Outage.repair(self) -> edit Repair? {
  if edit @cause is :breakdown(it) and edit it.repair is some(ordered) { ordered } else { none }
}

pub fn Outage.leaves_station_uncovered(self) -> Bool { @station is not none and @stand_in is none }

// The booking of the repair, or of the visit that's under way, as it now stands.
pub fn Outage.booking(self) -> Booking? {
  claim if @cause is :service(under_way) {
    result is some(booking)
      and booking.work == under_way.work
      and booking.away.start == @since.hour
      and booking.away.end == @free_from
      and booking.stand_in == @stand_in
  }

  claim if @cause is :breakdown(it) and it.repair?.slot() is some(slot) {
    result is some(booking)
      and slot == Slot { bay: booking.bay, mechanic: booking.mechanic, work: booking.work }
      and booking.away == Span { start: slot.work.start, end: @free_from }
      and booking.stand_in == @stand_in
  }

  Slot { bay, mechanic, work } = try (@repair()?.slot() else @under_way()?.slot())

  // A repair has no first changeover, since its vehicle's equipment is off already.
  start = if @cause is :service(_) { @since.hour } else { work.start }
  Booking { bay, mechanic, stand_in: @stand_in, work, away: Span { start, end: @free_from } }
}

// The repair or the visit that's under way, as it now stands, unless it has no job with a due date.
pub fn Outage.visit(self, vehicle: Str) -> Visit? {
  claim if @work() is some(work) and not work.jobs.is_empty() {
    result is some(visit)
      and visit.vehicle == vehicle
      and visit.jobs == work.jobs
      and visit.booking == @booking()
  }

  Work { perform, jobs } = try @work()
  if jobs.is_empty() { return none }
  work_hours =
    try (@under_way().map(it => it.work.end - it.work.start) else @repair()?.queued()?.work_hours)
  Visit { vehicle, jobs, perform, work_hours, booking: @booking(), waiting_for: @waiting_for() }
}

pub fn Outage.waiting_for(self) -> Shortage? {
  if @repair()?.queued()?.turn is some(:waiting(shortage)) { shortage } else { none }
}

pub type Refusal =
  | already_out
  | lent_out
  | stand_in_busy
  | bay_busy
  | mechanic_busy
  | not_planned
  | not_booked
  | not_in_shop
  | not_broken_down
  | on_order
  | not_on_order
  | being_repaired
  | unknown_service
  | unknown_mechanic
  | in_the_past

// Brings the outages up to date with the time and the mechanics' leave, and lends idle reserves to
// the stations that need one.
pub fn settle(edit fleet: Fleet, now: Now) {
  claim every _, outage in fleet.outages { outage.follows_leave(fleet.mechanics, now) }

  // Time alone ends only a changeover back whose hours are up, and takes no stand-in away.
  claim every id, was in (old fleet).outages {
    if was.is_over(now) {
      not fleet.outages.has(id)
    } else {
      fleet.outages.get(id) is some(outage) and outage.continues(was)
    }
  }

  claim every id, _ in fleet.outages { (old fleet).outages.has(id) }
  claim identical(fleet, Fleet { ..old fleet, outages: fleet.outages })

  changeovers.end_changeovers(edit fleet.outages, now)
  for _, edit outage in fleet.outages { outage.catch_up(fleet.mechanics, now) }
  lending.lend_reserves(edit fleet)
}

// A visit or a repair that's under way ends when the leave of those who have had it lets it.
pub spec fn Outage.follows_leave(self, mechanics: Map<Text, Mechanic>, now: Now) -> Bool {
  if @under_way() is some(under_way) and under_way.work_hours is some(hours) and hours > 0 {
    from = under_way.takeover?.hour else under_way.work.start
    hours_left = hours - hours_before(under_way.takeover, mechanics)
    mechanics.get(under_way.mechanic) is some(mechanic)
      and is_done_at(under_way.work.end, from, hours_left, mechanic, now)
  } else {
    true
  }
}

pub spec fn Outage.is_over(self, now: Now) -> Bool {
  @cause is :returning(until) and until <= now.at
}

// It's the same outage with the same stand-in and mechanic, if it had them, and as long for its
// changeovers.
pub spec fn Outage.continues(self, was: Outage) -> Bool {
  @since == was.since
    and @station == was.station
    and (was.stand_in is none or @stand_in == was.stand_in)
    and @under_way()?.mechanic == was.under_way()?.mechanic
    and @under_way()?.takeover == was.under_way()?.takeover
    and match was.cause {
      :service(before) => @cause is :service(after)
        and after.work.start == before.work.start
        and after.work_hours == before.work_hours
        and @free_from - after.work.end == was.free_from - before.work.end
      :breakdown(_) => @cause is :breakdown(_)
        and @under_way()?.work.start == was.under_way()?.work.start
        and @under_way()?.work_hours == was.under_way()?.work_hours
      :returning(_) => @cause == was.cause and @free_from == was.free_from
    }
}

fn Outage.catch_up(edit self, mechanics: Map<Text, Mechanic>, now: Now) {
  claim @follows_leave(mechanics, now) and @continues(old self)

  if edit @under_way() is some(under_way) {
    moved_by = under_way.move_end(mechanics, now)

    // A visit's changeover back follows its work. `repairs.book` times a breakdown's end.
    if @cause is :service(_) { @free_from += moved_by }
  }

  // Once an estimate has passed, nothing says when the stand-in will be free.
  if edit @cause is :breakdown(breakdown)
      and breakdown.expected_back is some(date)
      and date < now.today {
    breakdown.expected_back = none
    @free_from = no_end
  }
}
