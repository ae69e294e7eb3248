// The repairs that the chief orders for broken-down vehicles, and their turns in the shop.
import time { Date }
import server/store
import ./diary { Diary }
import ./fleet { Fleet }
import ./outages { Breakdown, Outage, Refusal }
import ./services { Catalog }
import ./shop_floor
import ./shop_time { Now, ShopHour, Span, no_end }
import ./under_way { Takeover, UnderWay }
import ./visits { Shortage }
import ./wear { Job }

// What the chief asked for. `not_before` is the day that the parts arrive, and `perform` are
// services to do as well.
pub data Order { work_hours: Int, not_before: Date? = none, perform: List<Text> = [] }

fn Order.hours_in_all(self, catalog: Catalog) -> Int {
  @work_hours + @perform.sum(id => catalog.service(id).work_hours)
}

fn Order.earliest_start(self, now: Now) -> ShopHour {
  parts_arrive = @not_before else return now.hour
  max(shop_time.hours_on(parts_arrive).start, now.hour)
}

pub data Slot { bay: Text, mechanic: Text, work: Span }

// A repair is `ordered` only until the calendar is planned, which is in the same change.
pub type Turn = ordered | waiting(Shortage) | booked(Slot)

// A repair that hasn't started. `work_hours` include those of its services, and `jobs` are the
// dated ones that it will reset.
pub data Queued { work_hours: Int, jobs: List<Job> = [], turn: Turn = :ordered }

pub type Stage = queued(Queued) | started(UnderWay)

pub data Repair { order: Order, stage: Stage }

pub fn Repair.queued(self) -> edit Queued? {
  if edit @stage is :queued(it) { it } else { none }
}

// Where and when it's being done, or is booked to be.
pub fn Repair.slot(self) -> Slot? {
  claim result == slot_of(self)

  if @stage is :started(it) { it.slot() } else { @booked() }
}

pub spec fn slot_of(repair: Repair) -> Slot? {
  match repair.stage {
    :started(it) => Slot { bay: it.bay, mechanic: it.mechanic, work: it.work }
    :queued(it) => if it.turn is :booked(slot) { slot } else { none }
  }
}

// What's booked for a repair that hasn't started.
pub fn Repair.booked(self) -> read Slot? {
  if @stage is :queued(it) and it.turn is :booked(slot) { slot } else { none }
}

pub fn Repair.is_started(self) -> Bool { @stage is :started(_) }

// Orders a repair, or replaces one that hasn't started.
pub fn place_order(edit fleet: Fleet, catalog: Catalog, vehicle: Str, given: Order, now: Now) {
  // It performs what was listed, except for what another on the list includes.
  claim if succeeds {
    fleet.outages.get(vehicle)?.repair() is some(repair)
      and repair.order == Order { ..given, perform: repair.order.perform }
      and every id: Text {
        repair.order.perform.has(id)
          == (given.perform.has(id)
            and not any other in given.perform { catalog.includes(other, id) })
      }
  }

  claim if (old fleet).outages.get(vehicle)?.under_way() is not none { fails }

  edit outage = fleet.outages.get(vehicle) else fail Refusal.not_broken_down
  edit breakdown = outage.breakdown() else fail Refusal.not_broken_down
  if breakdown.repair?.is_started() == true { fail Refusal.being_repaired }
  if given.not_before is some(date) and date < now.today { fail Refusal.in_the_past }
  if not given.perform.all(id => catalog.services.has(id)) { fail Refusal.unknown_service }
  order = Order { ..given, perform: catalog.largest_of(Set.of(given.perform).keys()) }
  queued = Queued { work_hours: order.hours_in_all(catalog) }
  breakdown.repair = Repair { order, stage: :queued(queued) }
}

// The vehicle stays broken down, with no estimate.
pub fn withdraw(edit fleet: Fleet, vehicle: Str) {
  if fleet.outages.get(vehicle)?.repair() is none { fail Refusal.not_on_order }
  edit outage = fleet.outages[vehicle]
  outage.free_from = no_end
  if edit outage.cause is :breakdown(breakdown) {
    breakdown = Breakdown { problem: breakdown.problem, expected_back: none, repair: none }
  }
}

// Starts a repair now, whenever it was booked for, if its bay and its mechanic are really free.
pub fn start(edit fleet: Fleet, vehicle: Str, now: Now) {
  // The work that's then under way performs the order's services.
  claim if succeeds {
    fleet.outages.get(vehicle)?.repair() is some(repair)
      and repair.stage is :started(under_way)
      and under_way.perform == repair.order.perform
  }

  outages.settle(edit fleet, now)
  Repair { order, stage } = copy fleet.outages.get(vehicle)?.repair() else fail Refusal.not_on_order
  :queued(Queued { work_hours, jobs, turn }) = stage else fail Refusal.already_out
  :booked(Slot { bay, mechanic, .. }) = turn else fail Refusal.not_booked
  work = Span { start: now.hour, end: now.hour + work_hours }
  shop_floor.check_free(fleet, bay, mechanic, work)

  edit outage = fleet.outages[vehicle]
  edit repair = outage.repair() else panic("it's on order")
  repair.stage =
    :started(UnderWay { jobs, perform: order.perform, bay, mechanic, work, work_hours })
  follow_repair(edit outage, fleet.vehicles[vehicle].changeover_hours())
}

// Books each repair that hasn't started afresh, around the work that's under way. It isn't given
// the planned visits, so none of them can hold a repair up.
pub fn book(edit fleet: Fleet, catalog: Catalog, now: Now) {
  // It never displaces work under way, and leaves alone whatever has no repair.
  claim every id: Text {
    is_rebooked(fleet.outages.get(id), (old fleet).outages.get(id))
  }

  claim identical(fleet, Fleet { ..old fleet, outages: fleet.outages })

  queue = in_turn(fleet)
  if queue.is_empty() { return }

  var diary = Diary.of_work_under_way(fleet)
  mechanics = fleet.mechanics.keys()
  for vehicle in queue {
    bays = fleet.bays_for(fleet.vehicles[vehicle])
    edit outage = fleet.outages[vehicle]
    if edit outage.repair() is some(repair) and not repair.is_started() {
      repair.take_turn(edit diary, catalog, bays, mechanics, now)
    }

    follow_repair(edit outage, fleet.vehicles[vehicle].changeover_hours())
  }
}

spec fn is_rebooked(after: Outage?, before: Outage?) -> Bool {
  (some(outage), some(was)) = (after, before) else return after == before
  order = was.repair()?.order else return outage == was
  outage.repair()?.order == some(order)
    and outage.under_way() == was.under_way()
    and outage.stand_in == was.stand_in
}

// The vehicles with a repair: those of uncovered stations, and then by when they broke down.
fn in_turn(fleet: Fleet) -> List<Text> {
  claim every id in result { fleet.outages.get(id)?.repair() is not none }

  turns = fleet.outages.filter_map((vehicle, outage) => {
    if outage.repair() is none { return none }
    (not outage.leaves_station_uncovered(), outage.since.at, vehicle)
  })

  turns.sorted().map(((_, _, vehicle)) => vehicle)
}

fn Repair.take_turn(
  edit self,
  edit diary: Diary,
  catalog: Catalog,
  bays: [Text],
  mechanics: [Text],
  now: Now,
) {
  (work_hours, from) = (@order.hours_in_all(catalog), @order.earliest_start(now))
  edit queued = @queued() else panic("it hasn't started")
  queued.work_hours = work_hours
  slot = diary.first_slot(work_hours, bays, mechanics, from) catch shortage {
    queued.turn = :waiting(shortage)
    return
  }

  diary.book_slot(slot)
  queued.turn = :booked(slot)
}

// A breakdown's estimate is its repair's end. Equipment is moved back only if there's a stand-in.
fn follow_repair(edit outage: Outage, changeover_hours: Int) {
  end = outage.repair()?.slot()?.work.end
  changeover = if outage.stand_in is none { 0 } else { changeover_hours }
  outage.free_from = end.map(hour => hour + changeover) else no_end
  if edit outage.cause is :breakdown(breakdown) {
    breakdown.expected_back = end.map(hour => shop_time.ends_at(hour).date)
  }
}

// Version 1 kept a started repair in other fields than a started visit's.
pub Repair is store.Row {
  version = 2
  fn upgrade(take old: RepairV1) -> Repair {
    RepairV1 { order, work_hours, jobs, stage, takeover } = take old
    turn: Turn = match stage {
      :ordered => :ordered
      :waiting(shortage) => :waiting(shortage)
      :booked(slot) => :booked(slot)
      :started(Slot { bay, mechanic, work }) => {
        started = UnderWay {
          jobs,
          perform: order.perform,
          bay,
          mechanic,
          work,
          work_hours,
          takeover,
        }

        return Repair { order, stage: :started(started) }
      }
    }

    Repair { order, stage: :queued(Queued { work_hours, jobs, turn }) }
  }
}

// A repair as earlier releases saved it. Only one that had started had a `takeover`.
data RepairV1 {
  order: Order,
  work_hours: Int,
  jobs: List<Job> = [],
  stage: StageV1 = :ordered,
  takeover: Takeover? = none,
}

type StageV1 = ordered | waiting(Shortage) | booked(Slot) | started(Slot)

pub RepairV1 is store.Row
