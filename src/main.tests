// These tests run the real server on a simulated network, disk and clock. Each starts on Monday
// 2027-03-01, just after 09:00. Those here are about the whole server, and src/scenes has the rest
// by subject.
import json
import tasks
import server/access_test { Customer }
import server/request_search
import server/scenarios { Reply, TestClient, as_user, day, kill, power_loss, start, wait }
import ./scenes/reader { jobs_of, lines, shown }
import ./scenes/shop {
  Kind, add_crew, add_mechanic, add_reserve, clear_leave, count_wear_for_oil, e1_repair,
  engine_json, expect_revision, gearbox, is_refused, last_had, log_in, major_including, meters,
  no_start, open_shop, order, reserve_json, restart, revision_count, roomy, set_leave, ten_hours,
  wait_until,
}
import ./scenes/situations {
  with_annual_due, with_annual_started, with_e1_in_shop, with_e2_due_on_tuesday,
  with_gearbox_broken, with_major_due, with_major_started, with_repair_started,
}

with scenarios

const chief_login = ["CHIEF_NAME=chief", "CHIEF_PASSWORD=chief password"]

pub fn with_server(scene: fn()) { scenarios.run(main, settings: chief_login, scene) }

test "completing a major service resets the oil service but not the pump's" {
  with_server(() => {
    chief = open_shop(teams: 2)
    last_had(chief, "E1", "major", "2026-03-10")
    last_had(chief, "E1", "oil", "2027-01-01")
    last_had(chief, "E1", "pump", "2026-12-01")
    expect is_refused(chief.post("/vehicles/E1/complete", meters), "not_in_shop")
    expect chief.post("/vehicles/E1/start", "").json_at("perform") == `["major"]`
    expect chief.get("/calendar").int_at("planned.size") == 0

    wait(day)
    done = chief.post("/vehicles/E1/complete", meters)
    expect done.json_at("reset") == `["major","oil"]` and done.json_at("late") == "false"
    expect chief.get("/vehicles/E1/history").json_at("visits.0") == done.body.trim()

    book = chief.get("/vehicles/E1/logbook")
    expect book.text_at("last_done.oil.date") == "2027-03-02"
    expect book.int_at("last_done.major.miles") == 1_500
    expect book.text_at("last_done.pump.date") == "2026-12-01"
  })
}

test "the next engine can't go in until the reserve has been unloaded" {
  with_server(() => {
    chief = with_e1_in_shop()
    expect is_refused(chief.post("/vehicles/E2/start", ""), "stand_in_busy")
    expect chief.post("/vehicles/E1/complete", meters).status() == 200

    wait(119m)
    expect chief.get("/calendar").text_at("out_of_service.0.status") == "returning"
    expect is_refused(chief.post("/vehicles/E2/start", ""), "stand_in_busy")
    wait(2m)
    expect chief.post("/vehicles/E2/start", "").status() == 200
  })
}

test "a visit that runs over is flagged, and so is the one that it holds up" {
  with_server(() => {
    chief = with_e1_in_shop()
    expect not chief.get("/calendar").contains(`"late":true`)

    wait(2 * day)
    calendar = chief.get("/calendar")
    expect calendar.json_at("in_shop.0.late") == "true"
      and calendar.json_at("planned.0.late") == "true"
    expect chief.post("/vehicles/E1/complete", meters).json_at("late") == "true"
  })
}

test "a visit in which nothing was performed resets nothing, and is planned again" {
  with_server(() => {
    chief = with_e1_in_shop()
    unknown = `{"miles":1500,"pump_hours":20,"performed":["wax"]}`
    expect is_refused(chief.post("/vehicles/E1/complete", unknown), "unknown_service")
    expect chief.post("/vehicles/E1/complete", unknown.replace(`"wax"`, "")).json_at("reset")
      == "[]"
    expect chief.get("/calendar").int_at("planned.size") == 2
  })
}

test "what was performed is reset, and not what was planned" {
  with_server(() => {
    chief = open_shop(teams: 2)
    last_had(chief, "E1", "major", "2026-03-10")
    for service in ["oil", "pump"] { last_had(chief, "E1", service, "2027-01-01") }
    expect chief.post("/vehicles/E1/start", "").json_at("perform") == `["major"]`

    sent = `{"miles":1500,"pump_hours":20,"performed":["pump","oil"]}`
    expect chief.post("/vehicles/E1/complete", sent).json_at("reset") == `["oil","pump"]`
    book = chief.get("/vehicles/E1/logbook")
    expect book.text_at("last_done.major.date") == "2026-03-10"
    expect book.text_at("last_done.pump.date") == "2027-03-01"
    expect chief.get("/calendar").json_at("planned.0.perform") == `["major"]`
  })
}

test "when a visit is completed twice at once, it's recorded once" {
  with_server(() => {
    chief = with_e1_in_shop()
    statuses = simulate(
      only: [],
      () => tasks.map_index(2, _ => chief.post("/vehicles/E1/complete", meters).status()),
    )
    expect statuses.sorted() == [200, 409]
    expect chief.get("/vehicles/E1/history").int_at("visits.size") == 1
  })
}

test "the calendar survives a power cut, and catches up with the time that was lost" {
  with_server(() => {
    chief = with_e1_in_shop()
    saved = chief.get("/calendar").body
    power_loss()
    start([])
    expect chief.get("/calendar").body == saved

    kill()
    wait(7 * day)
    start([])
    wait(1m)
    expect chief.get("/calendar").text_at("in_shop.0.booking.work_ends") == "2027-03-08T10:00:00"
  })
}

test "the calendar is planned again as the server starts" {
  with_server(() => {
    chief = open_shop(teams: 2)
    last_had(chief, "E1", "oil", "2026-09-02")
    wait(16m)
    kill()
    start(["TZ=EAT-3"])
    expect chief.get("/calendar").text_at("planned.0.booking.changeover_starts")
      == "2027-03-01T12:00:00"
  })
}

// Sends each kind of request once, for a station of its own, so that the next two tests can vary
// them.
fn set_up_station(name: Str) -> Customer {
  chief = open_shop(teams: 2)
  count_wear_for_oil(chief)
  (engine, spare) = ("/vehicles/{name}-engine", "/vehicles/{name}-reserve")
  expect chief.put("/stations/{name}", roomy).status() == 200
  expect chief.put(engine, engine_json(name)).status() == 200
  expect chief.put(spare, reserve_json()).status() == 200
  _ = add_crew(chief, name, name)
  leaver = add_crew(chief, "{name}-leaver", name)
  crew = log_in(name)

  last_had(chief, "{name}-engine", "oil", "2026-09-03")
  expect crew.post("{engine}/readings", meters).status() == 200
  expect chief.post("{engine}/start", "").status() == 200
  expect chief.put("{engine}/mechanic", `{"mechanic":"bo"}`).status() == 200
  expect chief.post("{engine}/complete", meters).status() == 200
  expect crew.post("{engine}/breakdown", no_start).status() == 201
  expect chief.patch("{engine}/breakdown", `{"expected_back":"2027-03-18"}`).status() == 200
  expect chief.delete("{engine}/breakdown").status() == 204
  last_had(chief, "{name}-engine", "pump", "2026-03-10")

  expect crew.post("{engine}/breakdown", no_start).status() == 201

  // An order would change what the engine's other routes answer, so it's for another vehicle.
  wreck = "/vehicles/{name}-wreck"
  expect chief.put(wreck, reserve_json()).status() == 200
  expect chief.post("{wreck}/breakdown", no_start).status() == 201
  expect chief.put("{wreck}/repair", `{"work_hours":2,"not_before":"2027-03-18"}`).status() == 200
  expect chief.delete("{wreck}/repair").status() == 204
  expect chief.put("{wreck}/repair", `{"work_hours":3,"perform":["oil"]}`).status() == 200

  wax = `{"every_days":30,"work_hours":1}`
  for (path, body) in [
    ("/services/wax", wax),
    ("/bays/{name}", roomy),
    ("/mechanics/{name}", `{}`),
  ] {
    expect chief.put(path, body).status() == 200
    expect chief.delete(path).status() == 204
    expect chief.put(path, body).status() == 200
  }

  change =
    json.object().put("old_password", "{name}-leaver password").put("new_password", "a better one")
  former =
    as_user("{name}-leaver").with_login(log_in("{name}-leaver").post("/password", change.finish()))
  expect chief.delete("/crews/{leaver}").status() == 204
  Customer {
    people: [chief, crew],
    refused: [
      (former, "/* except /login /healthz"),
      (crew, "PUT PATCH DELETE /*"),
      (crew, "/crews/*"),
      (crew, "/revisions/*"),
      (crew, "/mechanics/*"),
      (crew, "/vehicles/:id/start"),
      (crew, "/vehicles/:id/complete"),
    ],
  }
}

// It's one department, so everything is shared among those who may use a route.
test "each route refuses those who may not use it" {
  set_time_limit(5m)
  access_test.run(with_server, set_up_station, [:shared("/*")])
}

// This sends thousands of generated requests, and fails if one breaks a rule, panics or gets a 500.
test "no sequence of requests breaks a rule" (seed: request_search.Seed) {
  set_time_limit(5m)
  request_search.run(with_server, seed, set_up_station)
}

test "dates are those of the shop's time zone" {
  scenarios.run(main, settings: chief_login[..] + ["TZ=HST10"], () => {
    expect log_in("chief").get("/calendar").text_at("today") == "2027-02-28"
  })
}

test "leave during a visit puts off its end and flags it, until the leave is taken off" {
  with_server(() => {
    chief = with_annual_started()
    set_leave(chief, "ada", "03-02", "03-03")
    expect shown(chief).in_shop[0].ends() == "03-08T11:00 late"
    expect chief.get("/calendar").text_at("in_shop.0.booking.back_in_service")
      == "2027-03-08T13:00:00"

    set_leave(chief, "ada", "03-02", "03-02")
    expect shown(chief).in_shop[0].ends() == "03-05T11:00"
    clear_leave(chief, "ada")
    expect shown(chief).in_shop[0].ends() == "03-04T11:00"

    set_leave(chief, "bo", "03-02", "03-03")
    set_leave(chief, "ada", "03-05", "03-31")
    expect shown(chief).in_shop[0].ends() == "03-04T11:00"
  })
}

test "leave during a visit holds its stand-in, so the next engine waits" {
  with_server(() => {
    chief = with_annual_started()
    last_had(chief, "E2", "annual", "2026-03-12")
    set_leave(chief, "ada", "03-02", "03-03")
    calendar = chief.get("/calendar")
    expect calendar.text_at("planned.0.booking.changeover_starts") == "2027-03-08T13:00:00"
    expect calendar.text_at("planned.0.booking.stand_in") == "R1"
    expect shown(chief).planned[0].ends() == "03-11T15:00"
  })
}

test "work that runs over into leave waits for its mechanic, but can still be completed" {
  with_server(() => {
    chief = with_annual_started()
    set_leave(chief, "ada", "03-05", "03-09")
    wait(4 * day + 80m)
    expect shown(chief).in_shop[0].ends() == "03-10T09:00 late"

    expect chief.post("/vehicles/E1/complete", meters).status() == 200
    expect chief.get("/vehicles/E1/history").json_at("visits.0.late") == "false"
  })
}

test "a service resets the parts of its parts, through later edits to the catalog" {
  with_server(() => {
    chief = open_shop(teams: 2)
    rebuild = `{"every_days":365,"work_hours":20,"includes":["major"]}`
    expect chief.put("/services/rebuild", rebuild).status() == 200
    major = `{"every_days":400,"work_hours":9,"includes":["oil"]}`
    expect chief.put("/services/major", major).status() == 200
    expect is_refused(chief.put("/services/major", major.replace("oil", "pump")), "is_included")

    last_had(chief, "E1", "rebuild", "2026-03-10")
    for service in ["oil", "pump"] { last_had(chief, "E1", service, "2027-01-01") }
    expect chief.post("/vehicles/E1/start", "").json_at("perform") == `["rebuild"]`
    expect chief.post("/vehicles/E1/complete", meters).json_at("reset") == `["rebuild","oil"]`
  })
}

// E1's visit is abandoned at 09:05. It's now 11:07, so the changeover back is over, and the
// calendar was last planned before that.
fn wait_until_e1_is_back(chief: TestClient) {
  wait(5m)
  abandoned = `{"miles":1500,"pump_hours":20,"performed":[]}`
  expect chief.post("/vehicles/E1/complete", abandoned).status() == 200
  wait(118m)
  wait(4m)
}

test "an engine and its stand-in are free as soon as the changeover back is over" {
  with_server(() => {
    chief = with_e1_in_shop()
    wait_until_e1_is_back(chief)
    match each(0..3) {
      0 => expect chief.post("/vehicles/E1/start", "").status() == 200
      1 => expect chief.put("/vehicles/E1", engine_json("south")).status() == 200
      else => expect chief.delete("/vehicles/R1").status() == 204
    }
  })
}

test "a station has no hold on a stand-in once the changeover back is over" {
  with_server(() => {
    chief = with_e1_in_shop()
    _ = add_crew(chief, "ann", "north")
    ann = log_in("ann")
    expect chief.post("/vehicles/E2/breakdown", no_start).json_at("uncovered") == "true"
    wait_until_e1_is_back(chief)
    if each(true, false) {
      expect ann.post("/vehicles/E1/breakdown", no_start).json_at("uncovered") == "true"
    } else {
      expect ann.post("/vehicles/R1/breakdown", no_start).status() == 403
    }
  })
}

test "what a service includes is fixed while a visit performs it" {
  with_server(() => {
    chief = with_major_started()
    with_brakes = major_including(["oil", "brakes"])
    expect is_refused(chief.put("/services/major", with_brakes), "in_use")
    expect is_refused(chief.put("/services/major", major_including([])), "in_use")
    calendar = chief.get("/calendar")
    expect calendar.json_at("planned.0.perform") == `["brakes"]`
    expect calendar.text_at("planned.0.due") == "2027-04-30"

    expect chief.post("/vehicles/E1/complete", meters).json_at("reset") == `["major","oil"]`
    expect chief.put("/services/major", with_brakes).status() == 200
  })
}

test "a vehicle keeps the services that its visit will reset" {
  with_server(() => {
    chief = with_major_started()
    expect is_refused(chief.delete("/vehicles/E1/services/oil"), "in_use")
    expect is_refused(chief.delete("/vehicles/E1/services/major"), "in_use")
    expect chief.delete("/vehicles/E1/services/brakes").status() == 204

    last_had(chief, "R1", "oil", "2026-09-30")
    expect chief.delete("/vehicles/R1/services/oil").status() == 204
  })
}

test "hours and other services can be edited during a visit, which keeps its own hours" {
  with_server(() => {
    chief = with_major_started()
    expect chief.put("/services/major", major_including(["oil", "oil"], 16)).status() == 200
    expect shown(chief).in_shop[0].ends() == "03-02T15:00"

    brakes = `{"every_days":180,"work_hours":2,"includes":["oil"]}`
    expect chief.put("/services/brakes", brakes).status() == 200
    sent = `{"miles":1500,"pump_hours":20,"performed":["brakes"]}`
    expect chief.post("/vehicles/E1/complete", sent).json_at("reset") == `["oil","brakes"]`
  })
}

test "an edit during a visit gets any other refusal first" {
  with_server(() => {
    chief = with_major_started()
    expect is_refused(chief.put("/services/major", major_including(["wax"])), "unknown_service")
    expect chief.put("/services/major", major_including(["major"])).status() == 400
    expect is_refused(chief.put("/services/oil", major_including(["brakes"])), "is_included")
    expect chief.put("/services/rebuild", major_including(["major"])).status() == 200
    expect is_refused(chief.put("/services/major", major_including([])), "is_included")
    expect chief.delete("/vehicles/E1/services/rebuild").status() == 404
  })
}

test "when a visit starts as its service is edited, it resets just the jobs that it started with" {
  with_server(() => {
    chief = with_major_due()
    last_had(chief, "E1", "brakes", "2026-11-01")
    replies = simulate(only: [], () => tasks.map_index(2, i => match i {
      0 => chief.post("/vehicles/E1/start", "")
      else => chief.put("/services/major", major_including(["brakes"]))
    }))

    has_brakes = replies[0].contains("brakes")
    expect replies[1].status() == if has_brakes { 200 } else { 409 }
    expect chief.post("/vehicles/E1/complete", meters).contains("brakes") == has_brakes
  })
}

type Parts = List<Kind> where it.size <= 2
type ServiceEdit = define(Kind, Parts) | discard(Kind) | schedule(Kind) | unschedule(Kind)
type ServiceEdits = List<ServiceEdit> where it.size <= 8

fn send_edit(chief: TestClient, change: ServiceEdit) {
  done = `{"date":"2026-03-20","miles":1000,"pump_hours":0}`
  reply = match change {
    :define(kind, parts) =>
      chief.put("/services/{kind.name}", major_including(parts.map(it => Text(it.name))))
    :discard(kind) => chief.delete("/services/{kind.name}")
    :schedule(kind) => chief.put("/vehicles/E1/services/{kind.name}", done)
    :unschedule(kind) => chief.delete("/vehicles/E1/services/{kind.name}")
  }

  expect reply.status() is 200 | 204 | 400 | 404 | 409
}

fn names_at(reply: Reply, path: Str) -> List<Text> { json.decode<List<Text>>(reply.json_at(path)) }

fn e1_needs(chief: TestClient) -> List<Text> {
  json.decode<Map<Text, json.Tree>>(chief.get("/vehicles/E1/logbook").json_at("last_done")).keys()
}

test "whatever is edited during a visit, it resets the work that it started with" (
  before: ServiceEdits,
  during: ServiceEdits,
) {
  with_server(() => {
    chief = with_major_due()
    for change in before { send_edit(chief, change) }
    if e1_needs(chief).is_empty() { return }

    performed = names_at(chief.post("/vehicles/E1/start", ""), "perform")
    catalog = chief.get("/services")
    work = Set.of(performed + performed.flat_map(id => names_at(catalog, "{id}.includes")))
    var ever_needed = Set.of(e1_needs(chief))
    for change in during {
      send_edit(chief, change)
      ever_needed.extend(e1_needs(chief))
    }

    reset = names_at(chief.post("/vehicles/E1/complete", meters), "reset")
    expect Set.of(reset) == work.intersection(ever_needed)
  })
}

test "a repair is booked at once, gives the breakdown its estimate, and outlasts a restart" {
  with_server(() => {
    chief = with_gearbox_broken()
    expect chief.get("/calendar").json_at("repairs") == "[]"
    ordered = chief.put(e1_repair, ten_hours)
    booking = json.object()
      .put("bay", "B1")
      .put("mechanic", "ada")
      .put("stand_in", "R1")
      .put("changeover_starts", "2027-03-01T09:00:00")
      .put("work_starts", "2027-03-01T09:00:00")
      .put("work_ends", "2027-03-02T11:00:00")
      .put("back_in_service", "2027-03-02T13:00:00")
      .finish()
    expect ordered.body
      == `{"vehicle":"E1","late":false,"perform":[],"jobs":[],"booking":`
        + booking
        + `,"problem":"gearbox","started":false}`

    calendar = chief.get("/calendar")
    expect calendar.json_at("repairs") == "[{ordered.body}]"
    expect calendar.json_at("in_shop") == "[]" and calendar.json_at("planned") == "[]"
    expect shown(chief).out_of_service[0].expected_back == "2027-03-02"
    expect_revision(chief, 2)

    restart()
    expect chief.get("/calendar").body == calendar.body
    expect_revision(chief, 2)
  })
}

test "a repair goes ahead of a visit that it makes late, but not while it waits for parts" {
  with_server(() => {
    chief = with_e2_due_on_tuesday()
    order(chief)
    expect shown(chief).repairs[0].line() == "E1 with R1, 03-01T09:00 to 03-02T11:00"
    expect shown(chief).planned[0].line() == "E2 major with R2, 03-02T11:00 to 03-04T09:00 late"
    expect chief.get("/revisions/2").json_at("moved.0.now.late") == "true"

    order(chief, `{"work_hours":10,"not_before":"2027-03-08"}`)
    expect shown(chief).repairs[0].line() == "E1 with R1, 03-08T08:00 to 03-09T10:00"
    expect shown(chief).planned[0].line() == "E2 major with R2, 03-01T09:00 to 03-02T15:00"
  })
}

test "a visit can count on the stand-in once a repair is ordered, until that's withdrawn" {
  with_server(() => {
    chief = with_gearbox_broken()
    last_had(chief, "E2", "major", "2026-03-25")
    expect chief.get("/calendar").text_at("planned.0.waiting_for") == "reserve"
    order(chief)
    expect lines(shown(chief).planned) == ["E2 major with R1, 03-17T08:00 to 03-18T14:00"]

    expect chief.delete(e1_repair).status() == 204
    expect chief.get("/calendar").text_at("planned.0.waiting_for") == "reserve"
    expect shown(chief).out_of_service[0].expected_back is none
    expect_revision(chief, 3)
    expect chief.delete(each(e1_repair, "/vehicles/E2/repair", "/vehicles/E9/repair")).status()
      == 404
  })
}

test "an uncovered station's repair goes first, and has no changeover back" {
  with_server(() => {
    chief = with_gearbox_broken()
    expect chief.post("/vehicles/E2/breakdown", no_start).json_at("uncovered") == "true"
    order(chief)
    expect chief.put("/vehicles/E2/repair", ten_hours).status() == 200
    expect shown(chief).repairs[1].line() == "E2, 03-01T09:00 to 03-02T11:00"
    expect shown(chief).repairs[0].line() == "E1 with R1, 03-02T11:00 to 03-03T13:00"
    calendar = chief.get("/calendar")
    expect calendar.text_at("repairs.1.booking.back_in_service") == "2027-03-02T11:00:00"
    expect calendar.text_at("repairs.0.booking.back_in_service") == "2027-03-03T15:00:00"
    expect chief.get("/revisions/4").json_at("because_of") == `["E1","E2"]`
  })
}

test "a repair isn't booked across leave" {
  with_server(() => {
    chief = with_gearbox_broken()
    order(chief)
    set_leave(chief, "ada", "03-02", "03-02")
    expect shown(chief).repairs[0].line() == "E1 with R1, 03-03T08:00 to 03-04T10:00"
    expect shown(chief).out_of_service[0].expected_back == "2027-03-04"
    expect_revision(chief, 3)
  })
}

test "a repair that nobody starts moves on, and the chief hears when its day changes" {
  with_server(() => {
    chief = with_gearbox_broken()
    order(chief)
    wait(5h + 20m)
    expect shown(chief).repairs[0].line() == "E1 with R1, 03-01T14:00 to 03-02T16:00"
      and revision_count(chief) == 2
    wait(1h)
    expect shown(chief).out_of_service[0].expected_back == "2027-03-03"
    expect_revision(chief, 3)
  })
}

test "an unbooked repair gives no estimate, and each new order is a revision" {
  with_server(() => {
    chief = with_gearbox_broken()
    expect chief.patch("/vehicles/E1/breakdown", `{"expected_back":"2027-03-18"}`).status() == 200
    expect chief.delete("/bays/B1").status() == 204
    expect chief.put(e1_repair, ten_hours).text_at("waiting_for") == "bay"
    expect shown(chief).out_of_service[0].expected_back is none
      and not chief.get("/calendar").contains(`"late":true`)
    order(chief)
    expect_revision(chief, 3)
    order(chief, `{"work_hours":9}`)
    expect_revision(chief, 4)
    expect chief.delete(e1_repair).status() == 204
    expect_revision(chief, 5)
  })
}

test "an order is the chief's, for a breakdown, and then decides its estimate" {
  with_server(() => {
    chief = with_gearbox_broken()
    _ = add_crew(chief, "ann", "north")
    expect is_refused(chief.put("/vehicles/E2/repair", ten_hours), "not_broken_down")
    expect chief.put("/vehicles/E9/repair", ten_hours).status() == 404
    expect log_in("ann").put(e1_repair, ten_hours).status() == 403
    too_soon = chief.put(e1_repair, `{"work_hours":10,"not_before":"2027-02-28"}`)
    expect too_soon.status() == 400 and too_soon.text_at("error") == "in_the_past"
    unknown = chief.put(e1_repair, `{"work_hours":10,"perform":["nope"]}`)
    expect is_refused(unknown, "unknown_service")
    for body in [
      `{}`,
      `{"work_hours":0}`,
      `{"work_hours":1001}`,
      `{"work_hours":1,"perform":[""]}`,
    ] {
      expect chief.put(e1_repair, body).status() == 400
    }

    order(chief, `{"work_hours":1000,"not_before":"2027-03-01"}`)
    expect is_refused(chief.post("/vehicles/E1/complete", meters), "not_in_shop")
    for body in [`{"expected_back":"2027-03-18"}`, `{"expected_back":null}`] {
      expect is_refused(chief.patch("/vehicles/E1/breakdown", body), "in_use")
    }
  })
}

test "completing a repair ends the breakdown, and the stand-in stays for the changeover back" {
  with_server(() => {
    chief = with_repair_started()
    expect chief.get("/calendar").text_at("out_of_service.0.status") == "broken_down"
    expect chief.get("/calendar").json_at("in_shop") == "[]" and revision_count(chief) == 2
    restart()

    wait(day + 2h)
    done = chief.post("/vehicles/E1/complete", meters)
    expect done.text_at("repair") == "gearbox" and done.json_at("reset") == "[]"
    expect chief.get("/vehicles/E1/history").json_at("visits") == "[{done.body}]"
    expect chief.get("/calendar").json_at("repairs") == "[]"
    expect_revision(chief, 3)

    wait(119m)
    calendar = chief.get("/calendar")
    expect calendar.text_at("out_of_service.0.status") == "returning"
    expect calendar.text_at("out_of_service.0.stand_in") == "R1"
    expect is_refused(chief.delete("/vehicles/R1"), "in_use")
    wait(2m)
    expect chief.delete("/vehicles/R1").status() == 204
  })
}

test "a repair waits for a visit that's under way" {
  with_server(() => {
    chief = with_e2_due_on_tuesday()
    expect chief.post("/vehicles/E2/start", "").status() == 200
    order(chief)
    expect shown(chief).repairs[0].line() == "E1 with R1, 03-02T15:00 to 03-04T09:00"
    expect is_refused(chief.post("/vehicles/E1/start", ""), "bay_busy")
    expect not chief.post("/vehicles/E2/complete", meters).contains("repair")
    expect shown(chief).repairs[0].line() == "E1 with R1, 03-01T09:00 to 03-02T11:00"
  })
}

test "a repair can't be started unless it's booked, and its mechanic is there for all of it" {
  with_server(() => {
    chief = with_gearbox_broken()
    expect is_refused(chief.post("/vehicles/E1/start", ""), "already_out")
    order(chief)
    set_leave(chief, "ada", "03-02", "03-02")
    expect is_refused(chief.post("/vehicles/E1/start", ""), "mechanic_busy")
    expect chief.delete("/mechanics/ada").status() == 204
    expect is_refused(chief.post("/vehicles/E1/start", ""), "not_booked")
  })
}

test "leave or running over puts off a started repair's end, and the chief hears of it" {
  with_server(() => {
    chief = with_repair_started()
    set_leave(chief, "ada", "03-02", "03-02")
    expect shown(chief).repairs[0].line() == "E1 with R1, 03-01T09:00 to 03-03T11:00"
    expect shown(chief).out_of_service[0].expected_back == "2027-03-03"
    expect_revision(chief, 3)

    wait(3 * day + 20m)
    expect shown(chief).repairs[0].line() == "E1 with R1, 03-01T09:00 to 03-04T10:00"
    expect chief.get("/calendar").text_at("repairs.0.booking.back_in_service")
      == "2027-03-04T12:00:00"
    expect shown(chief).out_of_service[0].expected_back == "2027-03-04"
      and revision_count(chief) == 4
  })
}

test "a started repair keeps its order, its bay and its mechanic, until it's withdrawn" {
  with_server(() => {
    chief = with_repair_started()
    add_reserve(chief, "R2")
    last_had(chief, "E2", "major", "2026-03-02")
    expect is_refused(chief.put(e1_repair, ten_hours), "in_use")
    for path in ["/vehicles/E1/breakdown", "/bays/B1", "/mechanics/ada"] {
      expect is_refused(chief.delete(path), "in_use")
    }

    expect is_refused(chief.put("/bays/B1", roomy.replace("400", "299")), "in_use")
    expect is_refused(chief.post("/vehicles/E1/start", ""), "already_out")
    expect is_refused(chief.post("/vehicles/E2/start", ""), "bay_busy")

    expect chief.delete(e1_repair).status() == 204
    expect chief.get("/calendar").text_at("out_of_service.0.status") == "broken_down"
    expect shown(chief).out_of_service[0].expected_back is none
    expect chief.get("/vehicles/E1/history").json_at("visits") == "[]"
    expect chief.post("/vehicles/E2/start", "").status() == 200
  })
}

test "deleting a breakdown drops an order that hasn't started, and leaves no history" {
  with_server(() => {
    chief = with_gearbox_broken()
    order(chief)
    expect chief.delete("/vehicles/E1/breakdown").status() == 204
    expect chief.get("/vehicles/E1/history").json_at("visits") == "[]"
    expect chief.post("/vehicles/E1/breakdown", no_start).status() == 201
    expect chief.get("/calendar").json_at("repairs") == "[]"
  })
}

test "when a repair and a visit are started in one bay at once, only one gets it" {
  with_server(() => {
    chief = with_e2_due_on_tuesday()
    order(chief)
    replies = simulate(only: [], () => {
      tasks.map(["E1", "E2"], id => chief.post("/vehicles/{id}/start", ""))
    })

    expect replies.count(reply => reply.status() == 200) == 1
    expect replies.count(reply => is_refused(reply, "bay_busy")) == 1
  })
}

test "when a repair is completed as it's withdrawn, just one of those happens" {
  with_server(() => {
    chief = with_repair_started()
    statuses = simulate(only: [], () => tasks.map_index(2, i => match i {
      0 => chief.post("/vehicles/E1/complete", meters).status()
      else => chief.delete(e1_repair).status()
    }))

    entries = chief.get("/vehicles/E1/history").int_at("visits.size")
    expect (statuses == [200, 404] and entries == 1) or (statuses == [409, 204] and entries == 0)
  })
}

// E1's major service and oil are due late in March, and are to be done with its repair on 03-29.
fn with_services_on_order() -> TestClient {
  chief = with_gearbox_broken()
  for (service, date) in [
    ("major", "2026-03-25"),
    ("oil", "2026-09-30"),
    ("brakes", "2026-11-01"),
  ] {
    last_had(chief, "E1", service, date)
  }

  order(chief, `{"work_hours":10,"perform":["major","oil"],"not_before":"2027-03-29"}`)
  chief
}

test "a repair takes on the services that it performs, and resets just those" {
  with_server(() => {
    chief = with_services_on_order()
    calendar = chief.get("/calendar")
    expect calendar.json_at("repairs.0.perform") == `["major"]`
    expect calendar.text_at("repairs.0.due") == "2027-03-25"
    expect jobs_of(shown(chief).repairs) == ["major", "oil"]
      and jobs_of(shown(chief).planned) == ["brakes"]
    expect shown(chief).repairs[0].line() == "E1 major with R1, 03-29T08:00 to 03-31T14:00 late"
    expect_revision(chief, 2)
    expect is_refused(chief.delete("/vehicles/E1/services/oil"), "in_use")

    expect chief.post("/vehicles/E1/start", "").json_at("late") == "false"
    expect shown(chief).repairs[0].line() == "E1 major with R1, 03-01T09:00 to 03-03T15:00"
    expect chief.get("/vehicles/E1/logbook").text_at("last_done.major.date") == "2026-03-25"
    expect chief.post("/vehicles/E1/complete", meters).json_at("reset") == `["major","oil"]`
    expect chief.get("/vehicles/E1/logbook").text_at("last_done.brakes.date") == "2026-11-01"
  })
}

test "a repair that's withdrawn, dropped or completed with nothing performed resets nothing" {
  with_server(() => {
    chief = with_services_on_order()
    last_done = chief.get("/vehicles/E1/logbook").json_at("last_done")
    (is_started, ending) =
      each((false, "repair"), (true, "repair"), (false, "breakdown"), (true, ""))
    if is_started { expect chief.post("/vehicles/E1/start", "").status() == 200 }
    if ending == "" {
      done = chief.post("/vehicles/E1/complete", `{"miles":1500,"pump_hours":20,"performed":[]}`)
      expect done.json_at("reset") == "[]" and done.text_at("repair") == "gearbox"
    } else {
      expect chief.delete("/vehicles/E1/{ending}").status() == 204
    }

    expect chief.get("/vehicles/E1/logbook").json_at("last_done") == last_done
    expect jobs_of(shown(chief).planned) == ["major", "oil", "brakes"]
  })
}

test "a repair's services are protected from the order on, and their hours count until it starts" {
  with_server(() => {
    chief = with_services_on_order()
    expect is_refused(chief.put("/services/major", major_including(["brakes"])), "in_use")
    expect chief.put("/services/major", major_including(["oil"], 15)).status() == 200
    expect shown(chief).repairs[0].ends() == "04-01T09:00 late"
    expect_revision(chief, 3)

    expect chief.put("/services/wax", `{"every_days":30,"work_hours":1}`).status() == 200
    waxed = chief.put(e1_repair, `{"work_hours":10,"perform":["wax","oil","wax"]}`)
    expect waxed.json_at("perform") == `["wax","oil"]` and jobs_of(shown(chief).repairs) == ["oil"]
    expect is_refused(chief.delete("/services/wax"), "in_use")
    expect chief.delete("/vehicles/E1/services/major").status() == 204

    expect chief.post("/vehicles/E1/start", "").status() == 200
    expect chief.put("/services/wax", `{"every_days":30,"work_hours":9}`).status() == 200
    expect shown(chief).repairs[0].ends() == "03-02T15:00"
    expect chief.post("/vehicles/E1/complete", meters).json_at("reset") == `["oil"]`
  })
}

test "an unbooked repair's jobs are flagged, and the vehicle's others wait until it's back" {
  with_server(() => {
    chief = with_services_on_order()
    order(chief, `{"work_hours":10,"perform":["brakes"],"not_before":"2027-03-29"}`)
    expect chief.get("/calendar").text_at("repairs.0.booking.back_in_service")
      == "2027-03-30T14:00:00"
    expect shown(chief).planned[0].line() == "E1 major with R1, 03-30T14:00 to 04-01T12:00 late"

    expect chief.delete("/mechanics/ada").status() == 204
    calendar = chief.get("/calendar")
    expect calendar.text_at("repairs.0.waiting_for") == "mechanic"
    expect calendar.json_at("repairs.0.late") == "true"
      and jobs_of(shown(chief).repairs) == ["brakes"]
    expect calendar.text_at("planned.0.waiting_for") == "repair"
  })
}

test "a visit leaves time for the changeover back from a reserve that will come during a repair" {
  with_server(() => {
    chief = with_gearbox_broken()
    expect chief.put("/bays/B2", roomy).status() == 200
    add_mechanic(chief, "bo")
    expect chief.post("/vehicles/E2/breakdown", no_start).json_at("uncovered") == "true"
    expect chief.put("/vehicles/E2/repair", ten_hours).status() == 200
    order(chief, `{"work_hours":1}`)
    engine = each("E1", "E2")
    last_had(chief, engine, "oil", "2026-09-03")
    expect chief.get("/calendar").text_at("repairs.1.booking.back_in_service")
      == "2027-03-02T11:00:00"
    expect shown(chief).planned[0].line() == "{engine} oil with R1, 03-02T13:00 to 03-03T10:00 late"

    expect chief.post("/vehicles/E1/start", "").status() == 200
    expect chief.post("/vehicles/E2/start", "").status() == 200
    expect chief.post("/vehicles/E1/complete", meters).status() == 200
    wait(2h + 20m)
    calendar = chief.get("/calendar")
    expect calendar.text_at("repairs.0.booking.stand_in") == "R1"
    expect calendar.text_at("repairs.0.booking.back_in_service") == "2027-03-02T13:00:00"
    expect shown(chief).planned[0].line() == "{engine} oil with R1, 03-02T13:00 to 03-03T10:00 late"
  })
}

// There's a second reserve too.
fn with_annual_to_give() -> TestClient {
  chief = with_annual_started()
  add_reserve(chief, "R2")
  chief
}

fn give(client: TestClient, vehicle: Str, mechanic: Str) -> Reply {
  client.put("/vehicles/{vehicle}/mechanic", json.object().put("mechanic", mechanic).finish())
}

// Gives the work away, and checks that the answer is the calendar's only entry on that list.
fn expect_given(chief: TestClient, vehicle: Str, mechanic: Str, list: Str = "in_shop") {
  reply = give(chief, vehicle, mechanic)
  expect reply.status() == 200 and reply.text_at("booking.mechanic") == mechanic
  expect chief.get("/calendar").json_at(list) == "[{reply.body}]"
}

test "a visit that's given to another mechanic is otherwise the same, and goes down as theirs" {
  with_server(() => {
    chief = with_annual_to_give()
    expected = chief.get("/calendar").body.replace(`"ada"`, `"bo"`)
    book = chief.get("/vehicles/E1/logbook").body
    for _ in 0..2 {
      expect_given(chief, "E1", "bo")
      expect chief.get("/calendar").body == expected
    }

    restart()
    expect chief.get("/calendar").body == expected and revision_count(chief) == 0
    expect chief.get("/vehicles/E1/logbook").body == book
    expect chief.get("/vehicles/E1/history").json_at("visits") == "[]"

    expect chief.post("/vehicles/E1/complete", meters).status() == 200
    history = chief.get("/vehicles/E1/history")
    expect history.int_at("visits.size") == 1 and history.text_at("visits.0.mechanic") == "bo"
    expect history.json_at("visits.0.reset") == `["annual"]`
  })
}

test "the old mechanic's leave no longer puts off the end" {
  with_server(() => {
    chief = with_annual_to_give()
    set_leave(chief, "ada", "03-02", "03-12")
    expect shown(chief).in_shop[0].ends() == "03-17T11:00 late"
    expect_given(chief, "E1", "bo")
    expect shown(chief).in_shop[0].ends() == "03-04T11:00"
  })
}

test "the new mechanic's leave does, until the work is given back" {
  with_server(() => {
    chief = with_annual_to_give()
    at_first = chief.get("/calendar").body
    set_leave(chief, "bo", "03-03", "03-04")
    wait(5h)
    expect_given(chief, "E1", "bo")
    expect shown(chief).in_shop[0].ends() == "03-08T11:00 late"
    expect chief.get("/calendar").text_at("in_shop.0.booking.back_in_service")
      == "2027-03-08T13:00:00"

    expect_given(chief, "E1", "ada")
    expect chief.get("/calendar").body == at_first
  })
}

test "days that an engine sat in its bay still have to be worked, even after a restart" {
  with_server(() => {
    chief = with_annual_to_give()
    set_leave(chief, "ada", "03-02", "03-12")
    wait(3 * day)
    expect_given(chief, "E1", "bo")
    expect shown(chief).in_shop[0].ends() == "03-08T12:00 late"

    expect chief.delete("/mechanics/ada").status() == 204
    restart()
    expect shown(chief).in_shop[0].ends() == "03-08T12:00 late"
  })
}

test "a planned visit makes way and gets the old mechanic, but one that has started doesn't" {
  with_server(() => {
    chief = with_annual_to_give()
    last_had(chief, "E2", "annual", "2026-03-05")
    booked = chief.get("/calendar").json_at("planned.0.booking")
    expect booked.contains(`"bo"`)
    expect lines(shown(chief).in_shop + shown(chief).planned) == [
      "E1 annual with R1, 03-01T09:00 to 03-04T11:00",
      "E2 annual with R2, 03-01T09:00 to 03-04T11:00",
    ]
    if each(false, true) {
      expect chief.post("/vehicles/E2/start", "").status() == 200
      expect is_refused(give(chief, "E1", "bo"), "mechanic_busy")
    } else {
      expect_given(chief, "E1", "bo")
      expect chief.get("/calendar").json_at("planned.0.booking") == booked.replace(`"bo"`, `"ada"`)
      expect chief.post("/vehicles/E2/start", "").status() == 200
    }
  })
}

test "so does a repair that hasn't started" {
  with_server(() => {
    chief = with_annual_to_give()
    expect chief.post("/vehicles/E2/breakdown", gearbox).status() == 201
    ordered = chief.put("/vehicles/E2/repair", ten_hours)
    expect ordered.text_at("booking.mechanic") == "bo"
    expect_given(chief, "E1", "bo")
    expect chief.get("/calendar").json_at("repairs.0") == ordered.body.replace(`"bo"`, `"ada"`)
    expect revision_count(chief) == 2
  })
}

test "the new mechanic can't be deleted, and the old one can" {
  with_server(() => {
    chief = with_annual_to_give()
    expect_given(chief, "E1", "bo")
    expect is_refused(chief.delete("/mechanics/bo"), "in_use")
    expect chief.delete("/mechanics/ada").status() == 204
  })
}

test "a repair can be given away once it has started, and a new estimate is a revision" {
  with_server(() => {
    chief = with_annual_due()
    add_reserve(chief, "R2")
    expect chief.post("/vehicles/E2/breakdown", gearbox).status() == 201
    expect chief.put("/vehicles/E2/repair", ten_hours).status() == 200
    expect is_refused(give(chief, "E2", "bo"), "not_in_shop")

    expect chief.post("/vehicles/E2/start", "").text_at("booking.mechanic") == "ada"
    set_leave(chief, "ada", "03-02", "03-02")
    expect shown(chief).repairs[0].ends() == "03-03T11:00" and revision_count(chief) == 3
    expect_given(chief, "E2", "bo", "repairs")
    expect shown(chief).repairs[0].line() == "E2 with R1, 03-01T09:00 to 03-02T11:00"
    expect chief.get("/calendar").text_at("out_of_service.0.expected_back") == "2027-03-02"
    expect revision_count(chief) == 4
      and chief.get("/revisions/4").json_at("because_of") == `["E2"]`

    add_mechanic(chief, "cy")
    expect_given(chief, "E2", "cy", "repairs")
    expect revision_count(chief) == 4
    expect chief.post("/vehicles/E2/complete", meters).text_at("mechanic") == "cy"
  })
}

test "a repair that's withdrawn and ordered again has all of its hours to do" {
  with_server(() => {
    chief = with_repair_started()
    add_mechanic(chief, "bo")
    wait(day)
    expect_given(chief, "E1", "bo", "repairs")
    expect chief.delete(e1_repair).status() == 204
    order(chief)
    expect chief.post("/vehicles/E1/start", "").status() == 200
    expect shown(chief).repairs[0].line() == "E1 with R1, 03-02T09:00 to 03-03T11:00"
  })
}

test "work that has run over needs this hour of its new mechanic" {
  with_server(() => {
    chief = with_annual_to_give()
    wait(3 * day + 5h + 20m)
    expect_given(chief, "E1", "bo")
    expect shown(chief).in_shop[0].ends() == "03-04T15:00"
  })
}

test "a visit whose jobs have become undated can be given away too" {
  with_server(() => {
    chief = with_annual_to_give()
    expect chief.put("/services/annual", `{"every_miles":9000,"work_hours":24}`).status() == 200
    expect chief.get("/calendar").json_at("in_shop.0.jobs") == "[]"
    expect_given(chief, "E1", "bo")
  })
}

test "giving work away is refused in order, and it stays with its mechanic" {
  with_server(() => {
    chief = with_annual_to_give()
    _ = add_crew(chief, "ann", "north")
    before = chief.get("/calendar").body
    match each(0..6) {
      0 => expect give(chief, "E9", each("bo", "nope")).status() == 404
      1 => expect is_refused(give(chief, "E2", "nope"), "not_in_shop")
      2 => expect is_refused(give(chief, "E1", "nope"), "unknown_mechanic")
      3 => expect chief.put("/vehicles/E1/mechanic", `{}`).status() == 400
      4 => expect give(log_in("ann"), "E1", "bo").status() == 403
      else => {
        set_leave(chief, "bo", "03-01", "03-01")
        expect is_refused(give(chief, "E1", "bo"), "mechanic_busy")
      }
    }

    expect chief.get("/calendar").body == before
  })
}

test "when two visits are given to one mechanic at once, only one is" {
  with_server(() => {
    chief = with_annual_to_give()
    last_had(chief, "E2", "annual", "2026-03-05")
    expect chief.post("/vehicles/E2/start", "").status() == 200
    add_mechanic(chief, "cy")
    replies = simulate(only: [], () => tasks.map(["E1", "E2"], id => give(chief, id, "cy")))
    expect replies.count(reply => reply.status() == 200) == 1
    expect replies.count(reply => is_refused(reply, "mechanic_busy")) == 1
    expect chief.get("/calendar").json_at("in_shop").count(`"cy"`) == 1
  })
}

test "when a visit is given away as it's completed, the history names whoever had it" {
  with_server(() => {
    chief = with_annual_to_give()
    statuses = simulate(only: [], () => tasks.map_index(2, i => match i {
      0 => chief.post("/vehicles/E1/complete", meters).status()
      else => give(chief, "E1", "bo").status()
    }))

    named = chief.get("/vehicles/E1/history").text_at("visits.0.mechanic")
    expect (statuses == [200, 200] and named == "bo") or (statuses == [200, 409] and named == "ada")
  })
}

// Ada is off on Tuesday and Wednesday, and bo is given her visit on Thursday morning.
fn with_annual_given_after_leave(is_entered_first: Bool) -> TestClient {
  chief = with_annual_started()
  wait_until("03-04T08:00")
  if is_entered_first { set_leave(chief, "ada", "03-02", "03-03") }
  expect_given(chief, "E1", "bo")
  if not is_entered_first { set_leave(chief, "ada", "03-02", "03-03") }
  chief
}

test "the old mechanic's days off count, whether they're entered before work is given or after" {
  with_server(() => {
    chief = with_annual_given_after_leave(each(false, true))
    expect shown(chief).in_shop[0].ends() == "03-08T11:00 late"
    restart()
    expect shown(chief).in_shop[0].ends() == "03-08T11:00 late"
    clear_leave(chief, "ada")
    expect shown(chief).in_shop[0].ends() == "03-04T11:00"
  })
}

test "a deleted mechanic's hours stay as last counted, even if another gets her name" {
  with_server(() => {
    chief = with_annual_given_after_leave(each(false, true))
    expect chief.delete("/mechanics/ada").status() == 204
    expect shown(chief).in_shop[0].ends() == "03-08T11:00 late"
    add_mechanic(chief, "ada")
    expect shown(chief).in_shop[0].ends() == "03-08T11:00 late"
  })
}

test "the old mechanic's day off puts off a repair that was given away, and the chief hears of it" {
  with_server(() => {
    chief = open_shop()
    add_mechanic(chief, "bo")
    expect chief.post("/vehicles/E2/breakdown", gearbox).status() == 201
    expect chief.put("/vehicles/E2/repair", `{"work_hours":20}`).status() == 200
    expect chief.post("/vehicles/E2/start", "").text_at("booking.mechanic") == "ada"
    wait_until("03-03T08:00")
    expect_given(chief, "E2", "bo", "repairs")
    expect shown(chief).repairs[0].ends() == "03-03T13:00"

    seen = revision_count(chief)
    set_leave(chief, "ada", "03-02", "03-02")
    expect shown(chief).repairs[0].ends() == "03-04T13:00"
    expect chief.get("/calendar").text_at("out_of_service.0.expected_back") == "2027-03-04"
    expect chief.get("/revisions/{seen + 1}").json_at("because_of") == `["E2"]`
  })
}

// R1 is due eight hours of work on Friday. It's 15:30 on Thursday, and it's standing in for E1.
fn with_reserve_due_tomorrow(is_breakdown: Bool) -> TestClient {
  chief = if is_breakdown { with_gearbox_broken() } else { with_annual_started() }
  expect chief.delete("/bays/B2").status() == if is_breakdown { 404 } else { 204 }
  expect chief.put("/services/day", `{"every_days":365,"work_hours":8}`).status() == 200
  last_had(chief, "R1", "day", "2026-03-05")
  wait_until("03-04T15:30")
  chief
}

test "a changeover back that ends after closing holds nothing the next morning" {
  with_server(() => {
    is_breakdown = each(false, true)
    chief = with_reserve_due_tomorrow(is_breakdown)
    if is_breakdown {
      expect chief.delete("/vehicles/E1/breakdown").status() == 204
    } else {
      expect chief.post("/vehicles/E1/complete", meters).status() == 200
    }

    expect shown(chief).planned[0].line() == "R1 day, 03-05T08:00 to 03-05T16:00"
    wait_until("03-04T17:29")
    expect chief.get("/calendar").text_at("out_of_service.0.stand_in") == "R1"
    expect is_refused(chief.post("/vehicles/R1/start", ""), "lent_out")
    wait_until("03-05T08:00")
    expect chief.post("/vehicles/R1/start", "").status() == 200
  })
}
