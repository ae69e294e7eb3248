// These tests run the real server on a simulated network, disk and clock. Each starts on Monday
// 2027-03-01, just after 09:00. Those here are about the whole server, and src/scenes has the rest
// by subject.
import json
import server/access_test { Customer }
import server/request_search
import server/scenarios { as_user, day, kill, power_loss, start, wait }
import ./scenes/shop {
  add_crew, count_wear_for_oil, engine_json, last_had, log_in, meters, no_start, open_shop,
  reserve_json, roomy,
}
import ./scenes/situations { with_e1_in_shop }

with scenarios

const chief_login = ["CHIEF_NAME=chief", "CHIEF_PASSWORD=chief password"]

pub fn with_server(scene: fn()) { scenarios.run(main, settings: chief_login, scene) }

test "the calendar survives a power cut, and catches up with the time that was lost" {
  with_server(() => {
    chief = with_e1_in_shop()
    saved = chief.get("/calendar").body
    power_loss()
    start([])
    expect chief.get("/calendar").body == saved

    kill()
    wait(7 * day)
    start([])
    wait(1m)
    expect chief.get("/calendar").text_at("in_shop.0.booking.work_ends") == "2027-03-08T10:00:00"
  })
}

test "the calendar is planned again as the server starts" {
  with_server(() => {
    chief = open_shop(teams: 2)
    last_had(chief, "E1", "oil", "2026-09-02")
    wait(16m)
    kill()
    start(["TZ=EAT-3"])
    expect chief.get("/calendar").text_at("planned.0.booking.changeover_starts")
      == "2027-03-01T12:00:00"
  })
}

// Sends each kind of request once, for a station of its own, so that the next two tests can vary
// them.
fn set_up_station(name: Str) -> Customer {
  chief = open_shop(teams: 2)
  count_wear_for_oil(chief)
  (engine, spare) = ("/vehicles/{name}-engine", "/vehicles/{name}-reserve")
  expect chief.put("/stations/{name}", roomy).status() == 200
  expect chief.put(engine, engine_json(name)).status() == 200
  expect chief.put(spare, reserve_json()).status() == 200
  _ = add_crew(chief, name, name)
  leaver = add_crew(chief, "{name}-leaver", name)
  crew = log_in(name)

  last_had(chief, "{name}-engine", "oil", "2026-09-03")
  expect crew.post("{engine}/readings", meters).status() == 200
  expect chief.post("{engine}/start", "").status() == 200
  expect chief.put("{engine}/mechanic", `{"mechanic":"bo"}`).status() == 200
  expect chief.post("{engine}/complete", meters).status() == 200
  expect crew.post("{engine}/breakdown", no_start).status() == 201
  expect chief.patch("{engine}/breakdown", `{"expected_back":"2027-03-18"}`).status() == 200
  expect chief.delete("{engine}/breakdown").status() == 204
  last_had(chief, "{name}-engine", "pump", "2026-03-10")

  expect crew.post("{engine}/breakdown", no_start).status() == 201

  // An order would change what the engine's other routes answer, so it's for another vehicle.
  wreck = "/vehicles/{name}-wreck"
  expect chief.put(wreck, reserve_json()).status() == 200
  expect chief.post("{wreck}/breakdown", no_start).status() == 201
  expect chief.put("{wreck}/repair", `{"work_hours":2,"not_before":"2027-03-18"}`).status() == 200
  expect chief.delete("{wreck}/repair").status() == 204
  expect chief.put("{wreck}/repair", `{"work_hours":3,"perform":["oil"]}`).status() == 200

  wax = `{"every_days":30,"work_hours":1}`
  for (path, body) in [
    ("/services/wax", wax),
    ("/bays/{name}", roomy),
    ("/mechanics/{name}", `{}`),
  ] {
    expect chief.put(path, body).status() == 200
    expect chief.delete(path).status() == 204
    expect chief.put(path, body).status() == 200
  }

  change =
    json.object().put("old_password", "{name}-leaver password").put("new_password", "a better one")
  former =
    as_user("{name}-leaver").with_login(log_in("{name}-leaver").post("/password", change.finish()))
  expect chief.delete("/crews/{leaver}").status() == 204
  Customer {
    people: [chief, crew],
    refused: [
      (former, "/* except /login /healthz"),
      (crew, "PUT PATCH DELETE /*"),
      (crew, "/crews/*"),
      (crew, "/revisions/*"),
      (crew, "/mechanics/*"),
      (crew, "/vehicles/:id/start"),
      (crew, "/vehicles/:id/complete"),
    ],
  }
}

// It's one department, so everything is shared among those who may use a route.
test "each route refuses those who may not use it" {
  set_time_limit(5m)
  access_test.run(with_server, set_up_station, [:shared("/*")])
}

// This sends thousands of generated requests, and fails if one breaks a rule, panics or gets a 500.
test "no sequence of requests breaks a rule" (seed: request_search.Seed) {
  set_time_limit(5m)
  request_search.run(with_server, seed, set_up_station)
}

test "dates are those of the shop's time zone" {
  scenarios.run(main, settings: chief_login[..] + ["TZ=HST10"], () => {
    expect log_in("chief").get("/calendar").text_at("today") == "2027-02-28"
  })
}
