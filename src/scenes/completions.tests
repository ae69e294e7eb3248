// Completing a visit: what it resets, and what the history says of it.
import tasks
import server/scenarios { day, wait }
import /src/main { with_server }
import ./shop { is_refused, last_had, meters, open_shop }
import ./situations { with_e1_in_shop }

with scenarios

test "completing a major service resets the oil service but not the pump's" {
  with_server(() => {
    chief = open_shop(teams: 2)
    last_had(chief, "E1", "major", "2026-03-10")
    last_had(chief, "E1", "oil", "2027-01-01")
    last_had(chief, "E1", "pump", "2026-12-01")
    expect is_refused(chief.post("/vehicles/E1/complete", meters), "not_in_shop")
    expect chief.post("/vehicles/E1/start", "").json_at("perform") == `["major"]`
    expect chief.get("/calendar").int_at("planned.size") == 0

    wait(day)
    done = chief.post("/vehicles/E1/complete", meters)
    expect done.json_at("reset") == `["major","oil"]` and done.json_at("late") == "false"
    expect chief.get("/vehicles/E1/history").json_at("visits.0") == done.body.trim()

    book = chief.get("/vehicles/E1/logbook")
    expect book.text_at("last_done.oil.date") == "2027-03-02"
    expect book.int_at("last_done.major.miles") == 1_500
    expect book.text_at("last_done.pump.date") == "2026-12-01"
  })
}

test "a service resets the parts of its parts, through later edits to the catalog" {
  with_server(() => {
    chief = open_shop(teams: 2)
    rebuild = `{"every_days":365,"work_hours":20,"includes":["major"]}`
    expect chief.put("/services/rebuild", rebuild).status() == 200
    major = `{"every_days":400,"work_hours":9,"includes":["oil"]}`
    expect chief.put("/services/major", major).status() == 200
    expect is_refused(chief.put("/services/major", major.replace("oil", "pump")), "is_included")

    last_had(chief, "E1", "rebuild", "2026-03-10")
    for service in ["oil", "pump"] { last_had(chief, "E1", service, "2027-01-01") }
    expect chief.post("/vehicles/E1/start", "").json_at("perform") == `["rebuild"]`
    expect chief.post("/vehicles/E1/complete", meters).json_at("reset") == `["rebuild","oil"]`
  })
}

test "what was performed is reset, and not what was planned" {
  with_server(() => {
    chief = open_shop(teams: 2)
    last_had(chief, "E1", "major", "2026-03-10")
    for service in ["oil", "pump"] { last_had(chief, "E1", service, "2027-01-01") }
    expect chief.post("/vehicles/E1/start", "").json_at("perform") == `["major"]`

    sent = `{"miles":1500,"pump_hours":20,"performed":["pump","oil"]}`
    expect chief.post("/vehicles/E1/complete", sent).json_at("reset") == `["oil","pump"]`
    book = chief.get("/vehicles/E1/logbook")
    expect book.text_at("last_done.major.date") == "2026-03-10"
    expect book.text_at("last_done.pump.date") == "2027-03-01"
    expect chief.get("/calendar").json_at("planned.0.perform") == `["major"]`
  })
}

test "a visit in which nothing was performed resets nothing, and is planned again" {
  with_server(() => {
    chief = with_e1_in_shop()
    unknown = `{"miles":1500,"pump_hours":20,"performed":["wax"]}`
    expect is_refused(chief.post("/vehicles/E1/complete", unknown), "unknown_service")
    expect chief.post("/vehicles/E1/complete", unknown.replace(`"wax"`, "")).json_at("reset")
      == "[]"
    expect chief.get("/calendar").int_at("planned.size") == 2
  })
}

test "a visit that runs over is flagged, and so is the one that it holds up" {
  with_server(() => {
    chief = with_e1_in_shop()
    expect not chief.get("/calendar").contains(`"late":true`)

    wait(2 * day)
    calendar = chief.get("/calendar")
    expect calendar.json_at("in_shop.0.late") == "true"
      and calendar.json_at("planned.0.late") == "true"
    expect chief.post("/vehicles/E1/complete", meters).json_at("late") == "true"
  })
}

test "when a visit is completed twice at once, it's recorded once" {
  with_server(() => {
    chief = with_e1_in_shop()
    statuses = simulate(
      only: [],
      () => tasks.map_index(2, _ => chief.post("/vehicles/E1/complete", meters).status()),
    )
    expect statuses.sorted() == [200, 409]
    expect chief.get("/vehicles/E1/history").int_at("visits.size") == 1
  })
}
