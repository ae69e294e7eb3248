// The repairs that the chief orders for broken-down vehicles, and their turns in the shop.
import time { Date }
import ./diary { Diary }
import ./fleet { Fleet }
import ./outages { Breakdown, Outage, Refusal, Takeover }
import ./services { Catalog }
import ./shop_time { Now, Span, no_end }
import ./visits { Shortage }
import ./wear { Job }

// What the chief asked for. `not_before` is the day that the parts arrive, and `perform` are
// services to do as well.
pub data Order { work_hours: Int, not_before: Date? = none, perform: List<Text> = [] }

fn Order.hours_in_all(self, catalog: Catalog) -> Int {
  @work_hours + @perform.sum(id => catalog.service(id).work_hours)
}

pub data Slot { bay: Text, mechanic: Text, work: Span }

// A repair is `ordered` only until the calendar is planned, which is in the same change. Once it's
// started, its slot grows if its mechanic has leave, or if it runs over.
pub type Stage = ordered | waiting(Shortage) | booked(Slot) | started(Slot)

// `work_hours` include those of its services, and `jobs` are the dated ones that it will reset.
pub data Repair {
  order: Order,
  work_hours: Int,
  jobs: List<Job> = [],
  stage: Stage = :ordered,
  takeover: Takeover? = none,  // The latest, if it has been given to another mechanic.
}

pub fn Repair.slot(self) -> read Slot? {
  match @stage {
    :booked(slot) | :started(slot) => slot
    :ordered | :waiting(_) => none
  }
}

// What's booked for a repair that hasn't started.
pub fn Repair.booked(self) -> read Slot? {
  if @stage is :booked(slot) { slot } else { none }
}

pub fn Repair.is_started(self) -> Bool { @stage is :started(_) }

// Orders a repair, or replaces one that hasn't started.
pub fn place_order(edit fleet: Fleet, catalog: Catalog, vehicle: Str, given: Order, now: Now) {
  // It performs what was listed, except for what another on the list includes.
  claim if succeeds {
    fleet.outages.get(vehicle)?.repair() is some(repair)
      and repair.order == Order { ..given, perform: repair.order.perform }
      and every id: Text {
        repair.order.perform.has(id)
          == (given.perform.has(id)
            and not any other in given.perform { catalog.includes(other, id) })
      }
  }

  claim if (old fleet).outages.get(vehicle)?.under_way() is not none { fails }

  edit outage = fleet.outages.get(vehicle) else fail Refusal.not_broken_down
  if edit outage.cause is :breakdown(breakdown) {
    if breakdown.repair?.is_started() == true { fail Refusal.being_repaired }
    if given.not_before is some(date) and date < now.today { fail Refusal.in_the_past }
    if not given.perform.all(id => catalog.services.has(id)) { fail Refusal.unknown_service }
    order = Order { ..given, perform: catalog.largest_of(Set.of(given.perform).keys()) }
    breakdown.repair = Repair { order, work_hours: order.hours_in_all(catalog) }
  } else {
    fail Refusal.not_broken_down
  }
}

// The vehicle stays broken down, with no estimate.
pub fn withdraw(edit fleet: Fleet, vehicle: Str) {
  if fleet.outages.get(vehicle)?.repair() is none { fail Refusal.not_on_order }
  edit outage = fleet.outages[vehicle]
  outage.free_from = no_end
  if edit outage.cause is :breakdown(breakdown) {
    breakdown = Breakdown { problem: breakdown.problem, expected_back: none, repair: none }
  }
}

// Starts a repair now, whenever it was booked for, if its bay and its mechanic are really free.
pub fn start(edit fleet: Fleet, vehicle: Str, now: Now) {
  outages.settle(edit fleet, now)
  repair = copy fleet.outages.get(vehicle)?.repair() else fail Refusal.not_on_order
  if repair.is_started() { fail Refusal.already_out }
  booked = repair.booked() else fail Refusal.not_booked
  slot = Slot { ..booked, work: Span { start: now.hour, end: now.hour + repair.work_hours } }
  outages.check_free(fleet, slot.bay, slot.mechanic, slot.work)

  edit outage = fleet.outages[vehicle]
  if edit outage.cause is :breakdown(breakdown) {
    breakdown.repair = Repair { ..repair, stage: :started(slot) }
  }

  follow_repair(edit outage, fleet.vehicles[vehicle].changeover_hours())
}

// Books each repair that hasn't started afresh, around the work that's under way. It isn't given
// the planned visits, so none of them can hold a repair up.
pub fn book(edit fleet: Fleet, catalog: Catalog, now: Now) {
  // It never displaces work under way, and leaves alone whatever has no repair.
  claim every id: Text {
    is_rebooked(fleet.outages.get(id), (old fleet).outages.get(id))
  }

  claim identical(fleet, Fleet { ..old fleet, outages: fleet.outages })

  queue = in_turn(fleet)
  if queue.is_empty() { return }

  var diary = Diary.of_work_under_way(fleet)
  mechanics = fleet.mechanics.keys()
  for vehicle in queue {
    bays = fleet.bays_for(fleet.vehicles[vehicle])
    edit outage = fleet.outages[vehicle]
    if edit outage.cause is :breakdown(breakdown) and edit breakdown.repair is some(repair) {
      if not repair.is_started() {
        repair.work_hours = repair.order.hours_in_all(catalog)
        repair.find_slot(edit diary, bays, mechanics, now)
      }
    }

    follow_repair(edit outage, fleet.vehicles[vehicle].changeover_hours())
  }
}

spec fn is_rebooked(after: Outage?, before: Outage?) -> Bool {
  (some(outage), some(was)) = (after, before) else return after == before
  order = was.repair()?.order else return outage == was
  outage.repair()?.order == some(order)
    and outage.under_way() == was.under_way()
    and outage.stand_in == was.stand_in
}

// The vehicles with a repair: those of uncovered stations, and then by when they broke down.
fn in_turn(fleet: Fleet) -> List<Text> {
  claim every id in result { fleet.outages.get(id)?.repair() is not none }

  turns = fleet.outages.filter_map((vehicle, outage) => {
    if outage.repair() is none { return none }
    (not outage.leaves_station_uncovered(), outage.since.at, vehicle)
  })

  turns.sorted().map(((_, _, vehicle)) => vehicle)
}

fn Repair.find_slot(edit self, edit diary: Diary, bays: [Text], mechanics: [Text], now: Now) {
  parts_arrive = @order.not_before.map(date => shop_time.hours_on(date).start) else now.hour
  slot = diary.first_slot(
    @work_hours,
    bays,
    mechanics,
    max(parts_arrive, now.hour),
  ) catch shortage {
    @stage = :waiting(shortage)
    return
  }

  diary.book_slot(slot)
  @stage = :booked(slot)
}

// A breakdown's estimate is its repair's end. Equipment is moved back only if there's a stand-in.
fn follow_repair(edit outage: Outage, changeover_hours: Int) {
  end = outage.repair()?.slot()?.work.end
  changeover = if outage.stand_in is none { 0 } else { changeover_hours }
  outage.free_from = end.map(hour => hour + changeover) else no_end
  if edit outage.cause is :breakdown(breakdown) {
    breakdown.expected_back = end.map(hour => shop_time.ends_at(hour).date)
  }
}
