// These tests break the rules on purpose. The routes never do, so nothing else would notice if one
// were weakened.
import ./calendar
import ./fleet { Bay }
import ./logbook { Logbook }
import ./planner
import ./repairs
import ./samples {
  breaks, edit_under_way, monday, now_at, oil_visit, reading, small_fleet, start_oil, state_of,
}
import ./services { Service }
import ./shop_floor
import ./shop_time { Span }
import ./state { Crew }
import ./visits { Booking }

// The small fleet, where Ann is on the north station's crew.
fn department() -> State {
  var state = state_of(small_fleet())
  state.crews.put("ann", Crew { name: "ann", station: "north" })
  state
}

// The name of the rule that stops this edit, or "" if none does.
fn rule_against(take tx: Tx, before: State, make_edit: fn(edit State)) -> Text {
  var after = copy before
  make_edit(edit after)
  saved_state.run_rules(before, after, edit tx)
  if tx.broken_rule is some(rule) { "{rule.text()}" } else { "" }
}

fn broken_rule(make_edit: fn(edit State)) -> Text {
  rule_against(saved_state.fake_tx("ann", monday.at), department(), make_edit)
}

fn chief_at(time: Str) -> Tx { saved_state.fake_tx("chief", now_at(time).at, chief_role) }
fn chief() -> Tx { chief_at("2027-03-01T08:00") }

// E1's oil is due on 03-31, and nothing is planned yet.
fn with_oil_due() -> State {
  var state = department()
  state.services.put("oil", Service { every_days: 395, work_hours: 3 })
  state.logbooks.put("E1", Logbook {
    last_done: Map.of_pairs([("oil", reading("2026-03-01", 0, 0))]),
  })

  state
}

fn oil_changed() -> Completed {
  Completed {
    reading: reading("2027-03-01", 15_000, 10),
    performed: ["oil"],
    reset: ["oil"],
    late: true,
    bay: "B1",
    mechanic: "ada",
  }
}

// E1 goes in on Monday morning, for three hours' work between two changeovers of two.
fn start_e1(edit state: State, stand_in: Text?) {
  var fleet = state.fleet()
  start_oil(edit fleet, "E1", "B1", "ada", stand_in) catch _ { panic("it's all free") }
  state.set_outages(fleet.outages)
}

fn edit_e1(edit state: State, make_edit: fn(edit Outage)) {
  expect state.outages.update("E1", make_edit)
}

fn break_down(edit state: State, vehicle: Str, tells_chief: Bool) {
  before = state.calendar(monday.today)
  var fleet = state.fleet()
  breaks(edit fleet, vehicle) catch _ { panic("it's in service") }
  state.set_outages(fleet.outages)
  if tells_chief
      and calendar.revise(before, state.calendar(monday.today), monday.at) is some(revision) {
    state.add_revision(revision)
  }
}

// Ada has started on E1 in B1, for a visit or else a repair.
fn with_work_under_way(is_repair: Bool) -> State {
  var state = department(), fleet = state.fleet()
  if is_repair {
    fleet.bays.retain((id, _) => id == "B1")
    samples.order_repair(edit fleet, "E1", 5)
    repairs.start(edit fleet, "E1", monday)
    state.set_outages(fleet.outages)
  } else {
    start_e1(edit state, "R1")
  }

  state
}

// Cover.

test "a visit that leaves its station uncovered isn't saved" {
  work = Span { start: monday.hour + 2, end: monday.hour + 5 }
  booking = Booking { bay: "B1", mechanic: "ada", stand_in: "R1", work, away: work.widened(2) }
  covered = Visit { ..oil_visit("E1", "2027-03-31"), booking }
  uncovered = Visit { ..covered, booking: Booking { ..booking, stand_in: none } }
  expect rule_against(chief(), with_oil_due(), state => state.set_planned([covered])) == ""
  expect rule_against(chief(), with_oil_due(), state => state.set_planned([uncovered]))
    .contains("uncovered")
}

test "a visit starts with a stand-in, and keeps it" {
  var state = department()
  expect rule_against(chief(), state, it => start_e1(edit it, "R1")) == ""
  expect rule_against(chief(), state, it => start_e1(edit it, none)).contains("stand-in")

  state.vehicles.put("R2", samples.reserve())
  start_e1(edit state, "R1")
  other: Text? = each(none, some("R2"))
  expect rule_against(chief(), state, it => edit_e1(edit it, outage => outage.stand_in = other))
    .contains("stand-in")
  expect rule_against(chief(), state, it => break_down(edit it, "R1", true)) == ""
}

fn return_e1(edit state: State, time: Str) {
  edit_e1(edit state, outage => outage.cause = :returning(now_at(time).at))
}

test "a stand-in stays for the whole of the changeover back" {
  var state = department()
  break_down(edit state, "E1", true)
  noon = "2027-03-01T12:00"
  expect rule_against(chief_at(noon), state, it => it.outages.remove("E1")).contains("stand-in")
  expect rule_against(chief_at(noon), state, it => return_e1(edit it, "2027-03-01T13:59"))
    .contains("stand-in")
  expect rule_against(chief_at(noon), state, it => return_e1(edit it, "2027-03-01T14:00")) == ""

  return_e1(edit state, "2027-03-01T14:00")
  expect rule_against(chief_at(noon), state, it => return_e1(edit it, "2027-03-01T13:59"))
    .contains("stand-in")
  expect rule_against(chief_at("2027-03-01T13:59"), state, it => it.outages.remove("E1"))
    .contains("stand-in")
  expect rule_against(chief_at("2027-03-01T14:00"), state, it => it.outages.remove("E1")) == ""
}

test "a breakdown isn't saved without a revised calendar" {
  expect broken_rule(state => break_down(edit state, "E1", false)).contains("revised calendar")
}

test "a reserve that replaces a broken stand-in isn't saved without a revised calendar" {
  var state = department()
  start_e1(edit state, "R1")
  break_down(edit state, "R1", true)
  state.vehicles.put("R2", samples.reserve())
  expect rule_against(chief(), state, it => edit_e1(edit it, outage => outage.stand_in = "R2"))
    .contains("revised calendar")
}

// Access.

test "only the chief edits the registers" {
  expect broken_rule(state => state.bays.remove("B1")).contains("only the chief")
  expect broken_rule(state => state.crews.put("ann", Crew { name: "ann", station: "south" }))
    .contains("only the chief")
}

test "a crew only adds readings, for its own vehicles" {
  taken = reading("2027-03-01", 1, 1)
  with_reading = Logbook { readings: [taken] }
  with_service = Logbook { last_done: Map.of_pairs([("oil", taken)]) }
  expect broken_rule(state => state.logbooks.put("E1", with_reading)) == ""
  expect broken_rule(state => state.logbooks.put("E2", with_reading)).contains("only adds readings")
  expect broken_rule(state => state.logbooks.put("E1", with_service)).contains("only adds readings")
}

test "a crew reports only its own breakdowns" {
  expect broken_rule(state => break_down(edit state, "E2", true)).contains("own breakdowns")
  expect broken_rule(state => break_down(edit state, "E1", true)) == ""
}

test "only the chief starts and completes visits" {
  outage = Outage {
    cause: :returning(monday.at),
    since: monday,
    station: "north",
    stand_in: "R1",
    free_from: monday.hour,
  }

  expect broken_rule(state => state.outages.put("E1", outage)).contains("only the chief takes")
}

test "only the chief orders, starts or withdraws a repair" {
  var state = department(), fleet = state.fleet()
  samples.order_repair(edit fleet, "E1", 5)
  state.set_outages(fleet.outages)
  match each(0..3) {
    0 => repairs.place_order(
      edit fleet,
      samples.catalog(),
      "E1",
      repairs.Order { work_hours: 6 },
      monday,
    )
    1 => repairs.start(edit fleet, "E1", monday)
    else => repairs.withdraw(edit fleet, "E1")
  }

  repairs.book(edit fleet, samples.catalog(), monday)
  crew = saved_state.fake_tx("ann", monday.at)
  expect rule_against(crew, state, it => it.set_outages(fleet.outages)).contains("only the chief")
  expect rule_against(chief(), state, it => it.set_outages(fleet.outages)) == ""
}

test "only the chief gives work to another mechanic" {
  state = with_work_under_way(each(false, true))
  var fleet = state.fleet()
  shop_floor.reassign(edit fleet, "E1", "bo", monday)
  crew = saved_state.fake_tx("ann", monday.at)
  expect rule_against(crew, state, it => it.set_outages(fleet.outages)).contains("another mechanic")
  expect rule_against(chief(), state, it => it.set_outages(fleet.outages)) == ""
}

// The history and the backlog.

test "only the chief changes the history, and only by lowering a meter" {
  done = oil_changed()
  var state = department()
  state.history.put(("E1", 0), done)
  lowered = Completed { ..done, reading: reading("2027-03-01", 1_500, 10) }
  expect rule_against(chief(), state, it => it.history.put(("E1", 0), lowered)) == ""
  crew = saved_state.fake_tx("ann", monday.at)
  expect rule_against(crew, state, it => it.history.put(("E1", 0), lowered))
    .contains("only the chief")

  wrong = each(
    Completed { ..done, reading: reading("2027-03-01", 15_001, 9) },
    Completed { ..done, reading: reading("2027-03-01", 1_500, 10.1) },
    Completed { ..done, reading: reading("2027-02-28", 1_500, 10) },
    Completed { ..lowered, late: false },
  )

  expect rule_against(chief(), state, it => it.history.put(("E1", 0), wrong)).contains("history")
  expect rule_against(chief(), state, it => it.history.remove(("E1", 0))).contains("history")
}

test "a calendar that drops a visit, keeps an old due date or books nothing isn't saved" {
  var state = with_oil_due()
  state.set_planned(planner.plan(state.fleet(), [oil_visit("E1", "2027-03-31")], [], monday))
  rule = rule_against(chief(), state, it => match each(0..4) {
    0 => it.set_planned([])
    1 => it.services.put("oil", Service { every_days: 394, work_hours: 3 })
    2 => it.logbooks.put("E1", Logbook {
      last_done: Map.of_pairs([("oil", reading("2026-03-02", 0, 0))]),
    })
    else => it.logbooks.remove("E1")
  })

  expect rule.contains("jobs of the logbooks")

  unbooked = Visit { ..oil_visit("E1", "2027-03-31"), waiting_for: :bay }
  expect rule_against(chief(), state, it => it.set_planned([unbooked])).contains("is booked unless")
}

// Work under way, and the catalog.

test "no edit changes what a visit under way will reset" {
  var state = with_oil_due()
  state.services.put("wax", Service { every_days: 9, work_hours: 1 })
  start_e1(edit state, "R1")
  rule = rule_against(chief(), state, it => match each(0..3) {
    0 => it.services.put("oil", Service { every_days: 395, work_hours: 3, includes: ["wax"] })
    1 => it.logbooks.put("E1", Logbook {})
    else => edit_e1(edit it, outage => {
      if edit outage.cause is :service(under_way) { under_way.perform.push("wax") }
    })
  })

  expect rule.contains("will reset")
  expect rule_against(chief(), state, it => it.services.remove("wax")) == ""
}

test "no edit changes what a repair will reset, though an order may be replaced until it starts" {
  var state = with_oil_due(), fleet = state.fleet()
  order = repairs.Order { work_hours: 5, perform: ["oil"] }
  samples.order_repair(edit fleet, "E1", 5)
  repairs.place_order(edit fleet, state.catalog(), "E1", order, monday)
  repairs.book(edit fleet, state.catalog(), monday)
  is_started = each(false, true)
  if is_started { repairs.start(edit fleet, "E1", monday) }
  state.set_outages(fleet.outages)
  expect rule_against(chief(), state, it => it.logbooks.put("E1", Logbook {}))
    .contains("will reset")

  var replaced = copy state
  edit_e1(edit replaced, outage => {
    if edit outage.repair() is some(repair) { repair.order.perform = [] }
    if edit outage.under_way() is some(under_way) { under_way.perform = [] }
  })

  expect keeps_services_to_reset(state, replaced) == not is_started
}

test "work under way doesn't move to another bay" {
  state = with_work_under_way(each(false, true))
  rule = rule_against(chief(), state, it => edit_e1(edit it, outage => {
    edit_under_way(edit outage, under_way => under_way.bay = "B2")
  }))

  expect rule.contains("keeps its bay")
}

test "a service keeps its parts while another includes it" {
  var state = department()
  for id, service in samples.catalog().services { state.services.put(id, service) }
  with_pump = Service { every_days: 9, work_hours: 1, includes: ["pump"] }
  expect rule_against(chief(), state, it => it.services.put("major", with_pump)) == ""
  expect rule_against(chief(), state, it => it.services.put("oil", with_pump)).contains("its parts")
  expect rule_against(chief(), state, it => it.services.remove("oil")).contains("its parts")
}

// The order of the rules.

type Breach =
  | uncovered_visit
  | false_history
  | too_many_services
  | lost_vehicle
  | lost_crew
  | too_many_bays
  | missing_job
  | changed_parts

// Each breaks a rule that comes later than the one before it does.
fn commit(edit state: State, breach: Breach) {
  match breach {
    :uncovered_visit => start_e1(edit state, none)
    :false_history => state.history.remove(("E2", 0))
    :too_many_services => state.logbooks.put("R1", Logbook {
      last_done: Map.of(List.filled_by(33, i => "S{i}"), id => (id, reading("2027-03-01", 0, 0))),
    })
    :lost_vehicle => state.vehicles.put("E9", samples.engine("west"))
    :lost_crew => state.crews.put("sam", Crew { name: "sam", station: "west" })
    :too_many_bays => for i in 0..50 { state.bays.put("bay-{i}", Bay { max_size: samples.tall }) }
    :missing_job => state.logbooks.put("E2", Logbook {
      last_done: Map.of_pairs([("pump", reading("2026-03-10", 0, 0))]),
    })
    :changed_parts => state.services.remove("brakes")
  }
}

// Some rules answer 409 with a message of their own, and the rest 500, so the order shows.
test "a change that breaks two rules is refused for the first" {
  var state = department()
  for id, service in samples.catalog().services { state.services.put(id, service) }
  state.history.put(("E2", 0), oil_changed())
  (first, second) = (each(Breach.all), each(Breach.all))
  if Int(first) >= Int(second) { return }

  both =
    rule_against(chief(), state, it => for breach in [first, second] { commit(edit it, breach) })
  expect both == rule_against(chief(), state, it => commit(edit it, first))
  expect rule_against(chief(), state, it => commit(edit it, second)) != both
  expect rule_against(chief(), state, it => commit(edit it, second)) != ""
}
