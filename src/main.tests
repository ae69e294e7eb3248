// These tests run the real server on a simulated network, disk and clock. Each starts on Monday
// 2027-03-01, just after 09:00. Those here are about the whole server, and src/scenes has the rest
// by subject.
import json
import tasks
import server/access_test { Customer }
import server/request_search
import server/scenarios { TestClient, as_user, day, kill, power_loss, start, wait }
import ./scenes/reader { jobs_of, lines, shown }
import ./scenes/shop {
  add_crew, add_mechanic, add_reserve, count_wear_for_oil, e1_repair, engine_json, expect_revision,
  is_refused, last_had, log_in, major_including, meters, no_start, open_shop, order, reserve_json,
  restart, revision_count, roomy, set_leave, ten_hours,
}
import ./scenes/situations {
  with_e1_in_shop, with_e2_due_on_tuesday, with_gearbox_broken, with_repair_started,
}

with scenarios

const chief_login = ["CHIEF_NAME=chief", "CHIEF_PASSWORD=chief password"]

pub fn with_server(scene: fn()) { scenarios.run(main, settings: chief_login, scene) }

test "the calendar survives a power cut, and catches up with the time that was lost" {
  with_server(() => {
    chief = with_e1_in_shop()
    saved = chief.get("/calendar").body
    power_loss()
    start([])
    expect chief.get("/calendar").body == saved

    kill()
    wait(7 * day)
    start([])
    wait(1m)
    expect chief.get("/calendar").text_at("in_shop.0.booking.work_ends") == "2027-03-08T10:00:00"
  })
}

test "the calendar is planned again as the server starts" {
  with_server(() => {
    chief = open_shop(teams: 2)
    last_had(chief, "E1", "oil", "2026-09-02")
    wait(16m)
    kill()
    start(["TZ=EAT-3"])
    expect chief.get("/calendar").text_at("planned.0.booking.changeover_starts")
      == "2027-03-01T12:00:00"
  })
}

// Sends each kind of request once, for a station of its own, so that the next two tests can vary
// them.
fn set_up_station(name: Str) -> Customer {
  chief = open_shop(teams: 2)
  count_wear_for_oil(chief)
  (engine, spare) = ("/vehicles/{name}-engine", "/vehicles/{name}-reserve")
  expect chief.put("/stations/{name}", roomy).status() == 200
  expect chief.put(engine, engine_json(name)).status() == 200
  expect chief.put(spare, reserve_json()).status() == 200
  _ = add_crew(chief, name, name)
  leaver = add_crew(chief, "{name}-leaver", name)
  crew = log_in(name)

  last_had(chief, "{name}-engine", "oil", "2026-09-03")
  expect crew.post("{engine}/readings", meters).status() == 200
  expect chief.post("{engine}/start", "").status() == 200
  expect chief.put("{engine}/mechanic", `{"mechanic":"bo"}`).status() == 200
  expect chief.post("{engine}/complete", meters).status() == 200
  expect crew.post("{engine}/breakdown", no_start).status() == 201
  expect chief.patch("{engine}/breakdown", `{"expected_back":"2027-03-18"}`).status() == 200
  expect chief.delete("{engine}/breakdown").status() == 204
  last_had(chief, "{name}-engine", "pump", "2026-03-10")

  expect crew.post("{engine}/breakdown", no_start).status() == 201

  // An order would change what the engine's other routes answer, so it's for another vehicle.
  wreck = "/vehicles/{name}-wreck"
  expect chief.put(wreck, reserve_json()).status() == 200
  expect chief.post("{wreck}/breakdown", no_start).status() == 201
  expect chief.put("{wreck}/repair", `{"work_hours":2,"not_before":"2027-03-18"}`).status() == 200
  expect chief.delete("{wreck}/repair").status() == 204
  expect chief.put("{wreck}/repair", `{"work_hours":3,"perform":["oil"]}`).status() == 200

  wax = `{"every_days":30,"work_hours":1}`
  for (path, body) in [
    ("/services/wax", wax),
    ("/bays/{name}", roomy),
    ("/mechanics/{name}", `{}`),
  ] {
    expect chief.put(path, body).status() == 200
    expect chief.delete(path).status() == 204
    expect chief.put(path, body).status() == 200
  }

  change =
    json.object().put("old_password", "{name}-leaver password").put("new_password", "a better one")
  former =
    as_user("{name}-leaver").with_login(log_in("{name}-leaver").post("/password", change.finish()))
  expect chief.delete("/crews/{leaver}").status() == 204
  Customer {
    people: [chief, crew],
    refused: [
      (former, "/* except /login /healthz"),
      (crew, "PUT PATCH DELETE /*"),
      (crew, "/crews/*"),
      (crew, "/revisions/*"),
      (crew, "/mechanics/*"),
      (crew, "/vehicles/:id/start"),
      (crew, "/vehicles/:id/complete"),
    ],
  }
}

// It's one department, so everything is shared among those who may use a route.
test "each route refuses those who may not use it" {
  set_time_limit(5m)
  access_test.run(with_server, set_up_station, [:shared("/*")])
}

// This sends thousands of generated requests, and fails if one breaks a rule, panics or gets a 500.
test "no sequence of requests breaks a rule" (seed: request_search.Seed) {
  set_time_limit(5m)
  request_search.run(with_server, seed, set_up_station)
}

test "dates are those of the shop's time zone" {
  scenarios.run(main, settings: chief_login[..] + ["TZ=HST10"], () => {
    expect log_in("chief").get("/calendar").text_at("today") == "2027-02-28"
  })
}

test "a repair is booked at once, gives the breakdown its estimate, and outlasts a restart" {
  with_server(() => {
    chief = with_gearbox_broken()
    expect chief.get("/calendar").json_at("repairs") == "[]"
    ordered = chief.put(e1_repair, ten_hours)
    booking = json.object()
      .put("bay", "B1")
      .put("mechanic", "ada")
      .put("stand_in", "R1")
      .put("changeover_starts", "2027-03-01T09:00:00")
      .put("work_starts", "2027-03-01T09:00:00")
      .put("work_ends", "2027-03-02T11:00:00")
      .put("back_in_service", "2027-03-02T13:00:00")
      .finish()
    expect ordered.body
      == `{"vehicle":"E1","late":false,"perform":[],"jobs":[],"booking":`
        + booking
        + `,"problem":"gearbox","started":false}`

    calendar = chief.get("/calendar")
    expect calendar.json_at("repairs") == "[{ordered.body}]"
    expect calendar.json_at("in_shop") == "[]" and calendar.json_at("planned") == "[]"
    expect shown(chief).out_of_service[0].expected_back == "2027-03-02"
    expect_revision(chief, 2)

    restart()
    expect chief.get("/calendar").body == calendar.body
    expect_revision(chief, 2)
  })
}

test "a repair goes ahead of a visit that it makes late, but not while it waits for parts" {
  with_server(() => {
    chief = with_e2_due_on_tuesday()
    order(chief)
    expect shown(chief).repairs[0].line() == "E1 with R1, 03-01T09:00 to 03-02T11:00"
    expect shown(chief).planned[0].line() == "E2 major with R2, 03-02T11:00 to 03-04T09:00 late"
    expect chief.get("/revisions/2").json_at("moved.0.now.late") == "true"

    order(chief, `{"work_hours":10,"not_before":"2027-03-08"}`)
    expect shown(chief).repairs[0].line() == "E1 with R1, 03-08T08:00 to 03-09T10:00"
    expect shown(chief).planned[0].line() == "E2 major with R2, 03-01T09:00 to 03-02T15:00"
  })
}

test "a visit can count on the stand-in once a repair is ordered, until that's withdrawn" {
  with_server(() => {
    chief = with_gearbox_broken()
    last_had(chief, "E2", "major", "2026-03-25")
    expect chief.get("/calendar").text_at("planned.0.waiting_for") == "reserve"
    order(chief)
    expect lines(shown(chief).planned) == ["E2 major with R1, 03-17T08:00 to 03-18T14:00"]

    expect chief.delete(e1_repair).status() == 204
    expect chief.get("/calendar").text_at("planned.0.waiting_for") == "reserve"
    expect shown(chief).out_of_service[0].expected_back is none
    expect_revision(chief, 3)
    expect chief.delete(each(e1_repair, "/vehicles/E2/repair", "/vehicles/E9/repair")).status()
      == 404
  })
}

test "an uncovered station's repair goes first, and has no changeover back" {
  with_server(() => {
    chief = with_gearbox_broken()
    expect chief.post("/vehicles/E2/breakdown", no_start).json_at("uncovered") == "true"
    order(chief)
    expect chief.put("/vehicles/E2/repair", ten_hours).status() == 200
    expect shown(chief).repairs[1].line() == "E2, 03-01T09:00 to 03-02T11:00"
    expect shown(chief).repairs[0].line() == "E1 with R1, 03-02T11:00 to 03-03T13:00"
    calendar = chief.get("/calendar")
    expect calendar.text_at("repairs.1.booking.back_in_service") == "2027-03-02T11:00:00"
    expect calendar.text_at("repairs.0.booking.back_in_service") == "2027-03-03T15:00:00"
    expect chief.get("/revisions/4").json_at("because_of") == `["E1","E2"]`
  })
}

test "a repair isn't booked across leave" {
  with_server(() => {
    chief = with_gearbox_broken()
    order(chief)
    set_leave(chief, "ada", "03-02", "03-02")
    expect shown(chief).repairs[0].line() == "E1 with R1, 03-03T08:00 to 03-04T10:00"
    expect shown(chief).out_of_service[0].expected_back == "2027-03-04"
    expect_revision(chief, 3)
  })
}

test "a repair that nobody starts moves on, and the chief hears when its day changes" {
  with_server(() => {
    chief = with_gearbox_broken()
    order(chief)
    wait(5h + 20m)
    expect shown(chief).repairs[0].line() == "E1 with R1, 03-01T14:00 to 03-02T16:00"
      and revision_count(chief) == 2
    wait(1h)
    expect shown(chief).out_of_service[0].expected_back == "2027-03-03"
    expect_revision(chief, 3)
  })
}

test "an unbooked repair gives no estimate, and each new order is a revision" {
  with_server(() => {
    chief = with_gearbox_broken()
    expect chief.patch("/vehicles/E1/breakdown", `{"expected_back":"2027-03-18"}`).status() == 200
    expect chief.delete("/bays/B1").status() == 204
    expect chief.put(e1_repair, ten_hours).text_at("waiting_for") == "bay"
    expect shown(chief).out_of_service[0].expected_back is none
      and not chief.get("/calendar").contains(`"late":true`)
    order(chief)
    expect_revision(chief, 3)
    order(chief, `{"work_hours":9}`)
    expect_revision(chief, 4)
    expect chief.delete(e1_repair).status() == 204
    expect_revision(chief, 5)
  })
}

test "an order is the chief's, for a breakdown, and then decides its estimate" {
  with_server(() => {
    chief = with_gearbox_broken()
    _ = add_crew(chief, "ann", "north")
    expect is_refused(chief.put("/vehicles/E2/repair", ten_hours), "not_broken_down")
    expect chief.put("/vehicles/E9/repair", ten_hours).status() == 404
    expect log_in("ann").put(e1_repair, ten_hours).status() == 403
    too_soon = chief.put(e1_repair, `{"work_hours":10,"not_before":"2027-02-28"}`)
    expect too_soon.status() == 400 and too_soon.text_at("error") == "in_the_past"
    unknown = chief.put(e1_repair, `{"work_hours":10,"perform":["nope"]}`)
    expect is_refused(unknown, "unknown_service")
    for body in [
      `{}`,
      `{"work_hours":0}`,
      `{"work_hours":1001}`,
      `{"work_hours":1,"perform":[""]}`,
    ] {
      expect chief.put(e1_repair, body).status() == 400
    }

    order(chief, `{"work_hours":1000,"not_before":"2027-03-01"}`)
    expect is_refused(chief.post("/vehicles/E1/complete", meters), "not_in_shop")
    for body in [`{"expected_back":"2027-03-18"}`, `{"expected_back":null}`] {
      expect is_refused(chief.patch("/vehicles/E1/breakdown", body), "in_use")
    }
  })
}

test "completing a repair ends the breakdown, and the stand-in stays for the changeover back" {
  with_server(() => {
    chief = with_repair_started()
    expect chief.get("/calendar").text_at("out_of_service.0.status") == "broken_down"
    expect chief.get("/calendar").json_at("in_shop") == "[]" and revision_count(chief) == 2
    restart()

    wait(day + 2h)
    done = chief.post("/vehicles/E1/complete", meters)
    expect done.text_at("repair") == "gearbox" and done.json_at("reset") == "[]"
    expect chief.get("/vehicles/E1/history").json_at("visits") == "[{done.body}]"
    expect chief.get("/calendar").json_at("repairs") == "[]"
    expect_revision(chief, 3)

    wait(119m)
    calendar = chief.get("/calendar")
    expect calendar.text_at("out_of_service.0.status") == "returning"
    expect calendar.text_at("out_of_service.0.stand_in") == "R1"
    expect is_refused(chief.delete("/vehicles/R1"), "in_use")
    wait(2m)
    expect chief.delete("/vehicles/R1").status() == 204
  })
}

test "a repair waits for a visit that's under way" {
  with_server(() => {
    chief = with_e2_due_on_tuesday()
    expect chief.post("/vehicles/E2/start", "").status() == 200
    order(chief)
    expect shown(chief).repairs[0].line() == "E1 with R1, 03-02T15:00 to 03-04T09:00"
    expect is_refused(chief.post("/vehicles/E1/start", ""), "bay_busy")
    expect not chief.post("/vehicles/E2/complete", meters).contains("repair")
    expect shown(chief).repairs[0].line() == "E1 with R1, 03-01T09:00 to 03-02T11:00"
  })
}

test "a repair can't be started unless it's booked, and its mechanic is there for all of it" {
  with_server(() => {
    chief = with_gearbox_broken()
    expect is_refused(chief.post("/vehicles/E1/start", ""), "already_out")
    order(chief)
    set_leave(chief, "ada", "03-02", "03-02")
    expect is_refused(chief.post("/vehicles/E1/start", ""), "mechanic_busy")
    expect chief.delete("/mechanics/ada").status() == 204
    expect is_refused(chief.post("/vehicles/E1/start", ""), "not_booked")
  })
}

test "leave or running over puts off a started repair's end, and the chief hears of it" {
  with_server(() => {
    chief = with_repair_started()
    set_leave(chief, "ada", "03-02", "03-02")
    expect shown(chief).repairs[0].line() == "E1 with R1, 03-01T09:00 to 03-03T11:00"
    expect shown(chief).out_of_service[0].expected_back == "2027-03-03"
    expect_revision(chief, 3)

    wait(3 * day + 20m)
    expect shown(chief).repairs[0].line() == "E1 with R1, 03-01T09:00 to 03-04T10:00"
    expect chief.get("/calendar").text_at("repairs.0.booking.back_in_service")
      == "2027-03-04T12:00:00"
    expect shown(chief).out_of_service[0].expected_back == "2027-03-04"
      and revision_count(chief) == 4
  })
}

test "a started repair keeps its order, its bay and its mechanic, until it's withdrawn" {
  with_server(() => {
    chief = with_repair_started()
    add_reserve(chief, "R2")
    last_had(chief, "E2", "major", "2026-03-02")
    expect is_refused(chief.put(e1_repair, ten_hours), "in_use")
    for path in ["/vehicles/E1/breakdown", "/bays/B1", "/mechanics/ada"] {
      expect is_refused(chief.delete(path), "in_use")
    }

    expect is_refused(chief.put("/bays/B1", roomy.replace("400", "299")), "in_use")
    expect is_refused(chief.post("/vehicles/E1/start", ""), "already_out")
    expect is_refused(chief.post("/vehicles/E2/start", ""), "bay_busy")

    expect chief.delete(e1_repair).status() == 204
    expect chief.get("/calendar").text_at("out_of_service.0.status") == "broken_down"
    expect shown(chief).out_of_service[0].expected_back is none
    expect chief.get("/vehicles/E1/history").json_at("visits") == "[]"
    expect chief.post("/vehicles/E2/start", "").status() == 200
  })
}

test "deleting a breakdown drops an order that hasn't started, and leaves no history" {
  with_server(() => {
    chief = with_gearbox_broken()
    order(chief)
    expect chief.delete("/vehicles/E1/breakdown").status() == 204
    expect chief.get("/vehicles/E1/history").json_at("visits") == "[]"
    expect chief.post("/vehicles/E1/breakdown", no_start).status() == 201
    expect chief.get("/calendar").json_at("repairs") == "[]"
  })
}

test "when a repair and a visit are started in one bay at once, only one gets it" {
  with_server(() => {
    chief = with_e2_due_on_tuesday()
    order(chief)
    replies = simulate(only: [], () => {
      tasks.map(["E1", "E2"], id => chief.post("/vehicles/{id}/start", ""))
    })

    expect replies.count(reply => reply.status() == 200) == 1
    expect replies.count(reply => is_refused(reply, "bay_busy")) == 1
  })
}

test "when a repair is completed as it's withdrawn, just one of those happens" {
  with_server(() => {
    chief = with_repair_started()
    statuses = simulate(only: [], () => tasks.map_index(2, i => match i {
      0 => chief.post("/vehicles/E1/complete", meters).status()
      else => chief.delete(e1_repair).status()
    }))

    entries = chief.get("/vehicles/E1/history").int_at("visits.size")
    expect (statuses == [200, 404] and entries == 1) or (statuses == [409, 204] and entries == 0)
  })
}

// E1's major service and oil are due late in March, and are to be done with its repair on 03-29.
fn with_services_on_order() -> TestClient {
  chief = with_gearbox_broken()
  for (service, date) in [
    ("major", "2026-03-25"),
    ("oil", "2026-09-30"),
    ("brakes", "2026-11-01"),
  ] {
    last_had(chief, "E1", service, date)
  }

  order(chief, `{"work_hours":10,"perform":["major","oil"],"not_before":"2027-03-29"}`)
  chief
}

test "a repair takes on the services that it performs, and resets just those" {
  with_server(() => {
    chief = with_services_on_order()
    calendar = chief.get("/calendar")
    expect calendar.json_at("repairs.0.perform") == `["major"]`
    expect calendar.text_at("repairs.0.due") == "2027-03-25"
    expect jobs_of(shown(chief).repairs) == ["major", "oil"]
      and jobs_of(shown(chief).planned) == ["brakes"]
    expect shown(chief).repairs[0].line() == "E1 major with R1, 03-29T08:00 to 03-31T14:00 late"
    expect_revision(chief, 2)
    expect is_refused(chief.delete("/vehicles/E1/services/oil"), "in_use")

    expect chief.post("/vehicles/E1/start", "").json_at("late") == "false"
    expect shown(chief).repairs[0].line() == "E1 major with R1, 03-01T09:00 to 03-03T15:00"
    expect chief.get("/vehicles/E1/logbook").text_at("last_done.major.date") == "2026-03-25"
    expect chief.post("/vehicles/E1/complete", meters).json_at("reset") == `["major","oil"]`
    expect chief.get("/vehicles/E1/logbook").text_at("last_done.brakes.date") == "2026-11-01"
  })
}

test "a repair that's withdrawn, dropped or completed with nothing performed resets nothing" {
  with_server(() => {
    chief = with_services_on_order()
    last_done = chief.get("/vehicles/E1/logbook").json_at("last_done")
    (is_started, ending) =
      each((false, "repair"), (true, "repair"), (false, "breakdown"), (true, ""))
    if is_started { expect chief.post("/vehicles/E1/start", "").status() == 200 }
    if ending == "" {
      done = chief.post("/vehicles/E1/complete", `{"miles":1500,"pump_hours":20,"performed":[]}`)
      expect done.json_at("reset") == "[]" and done.text_at("repair") == "gearbox"
    } else {
      expect chief.delete("/vehicles/E1/{ending}").status() == 204
    }

    expect chief.get("/vehicles/E1/logbook").json_at("last_done") == last_done
    expect jobs_of(shown(chief).planned) == ["major", "oil", "brakes"]
  })
}

test "a repair's services are protected from the order on, and their hours count until it starts" {
  with_server(() => {
    chief = with_services_on_order()
    expect is_refused(chief.put("/services/major", major_including(["brakes"])), "in_use")
    expect chief.put("/services/major", major_including(["oil"], 15)).status() == 200
    expect shown(chief).repairs[0].ends() == "04-01T09:00 late"
    expect_revision(chief, 3)

    expect chief.put("/services/wax", `{"every_days":30,"work_hours":1}`).status() == 200
    waxed = chief.put(e1_repair, `{"work_hours":10,"perform":["wax","oil","wax"]}`)
    expect waxed.json_at("perform") == `["wax","oil"]` and jobs_of(shown(chief).repairs) == ["oil"]
    expect is_refused(chief.delete("/services/wax"), "in_use")
    expect chief.delete("/vehicles/E1/services/major").status() == 204

    expect chief.post("/vehicles/E1/start", "").status() == 200
    expect chief.put("/services/wax", `{"every_days":30,"work_hours":9}`).status() == 200
    expect shown(chief).repairs[0].ends() == "03-02T15:00"
    expect chief.post("/vehicles/E1/complete", meters).json_at("reset") == `["oil"]`
  })
}

test "an unbooked repair's jobs are flagged, and the vehicle's others wait until it's back" {
  with_server(() => {
    chief = with_services_on_order()
    order(chief, `{"work_hours":10,"perform":["brakes"],"not_before":"2027-03-29"}`)
    expect chief.get("/calendar").text_at("repairs.0.booking.back_in_service")
      == "2027-03-30T14:00:00"
    expect shown(chief).planned[0].line() == "E1 major with R1, 03-30T14:00 to 04-01T12:00 late"

    expect chief.delete("/mechanics/ada").status() == 204
    calendar = chief.get("/calendar")
    expect calendar.text_at("repairs.0.waiting_for") == "mechanic"
    expect calendar.json_at("repairs.0.late") == "true"
      and jobs_of(shown(chief).repairs) == ["brakes"]
    expect calendar.text_at("planned.0.waiting_for") == "repair"
  })
}

test "a visit leaves time for the changeover back from a reserve that will come during a repair" {
  with_server(() => {
    chief = with_gearbox_broken()
    expect chief.put("/bays/B2", roomy).status() == 200
    add_mechanic(chief, "bo")
    expect chief.post("/vehicles/E2/breakdown", no_start).json_at("uncovered") == "true"
    expect chief.put("/vehicles/E2/repair", ten_hours).status() == 200
    order(chief, `{"work_hours":1}`)
    engine = each("E1", "E2")
    last_had(chief, engine, "oil", "2026-09-03")
    expect chief.get("/calendar").text_at("repairs.1.booking.back_in_service")
      == "2027-03-02T11:00:00"
    expect shown(chief).planned[0].line() == "{engine} oil with R1, 03-02T13:00 to 03-03T10:00 late"

    expect chief.post("/vehicles/E1/start", "").status() == 200
    expect chief.post("/vehicles/E2/start", "").status() == 200
    expect chief.post("/vehicles/E1/complete", meters).status() == 200
    wait(2h + 20m)
    calendar = chief.get("/calendar")
    expect calendar.text_at("repairs.0.booking.stand_in") == "R1"
    expect calendar.text_at("repairs.0.booking.back_in_service") == "2027-03-02T13:00:00"
    expect shown(chief).planned[0].line() == "{engine} oil with R1, 03-02T13:00 to 03-03T10:00 late"
  })
}
