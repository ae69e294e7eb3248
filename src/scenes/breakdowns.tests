// Breakdowns, and the reserves that their stations are lent.
import tasks
import server/scenarios { TestClient, wait }
import /src/main { with_server }
import ./reader { lines, shown }
import ./shop {
  add_crew, expect_revision, revision_count, add_reserve, gearbox, is_refused, last_had, log_in,
  meters, no_start, open_shop, reserve_json, roomy,
}
import ./situations { with_e1_in_shop }

with scenarios

test "a breakdown takes the reserve from planned visits, until it's repaired" {
  with_server(() => {
    chief = open_shop(teams: 2)
    for engine in ["E1", "E2"] { last_had(chief, engine, "oil", "2026-09-18") }
    _ = add_crew(chief, "ann", "north")
    ann = log_in("ann")
    expect ann.post("/vehicles/E2/breakdown", no_start).status() == 403
    expect ann.post("/vehicles/E1/breakdown", no_start).text_at("stand_in") == "R1"
    expect is_refused(ann.post("/vehicles/E1/breakdown", no_start), "already_out")
    expect chief.get("/calendar").text_at("planned.0.waiting_for") == "repair"
    expect chief.get("/calendar").text_at("planned.1.waiting_for") == "reserve"

    expect chief.patch("/vehicles/E1/breakdown", `{"expected_back":"2027-03-18"}`).status() == 200
    calendar = chief.get("/calendar")
    expect calendar.text_at("planned.0.booking.changeover_starts") == "2027-03-19T10:00:00"
    expect not calendar.contains(`"late":false`)

    expect ann.delete("/vehicles/E1/breakdown").status() == 403
    expect chief.delete("/vehicles/E1/breakdown").status() == 204
    expect not chief.get("/calendar").contains(`"late":true`)
  })
}

test "a null withdraws a breakdown's estimate, and leaving it out is refused" {
  with_server(() => {
    chief = open_shop()
    last_had(chief, "E2", "oil", "2026-09-08", miles: 0)
    path = "/vehicles/E1/breakdown"
    expect chief.post(path, `{"problem":"gearbox","expected_back":"2027-03-05"}`).status() == 201
    expect lines(shown(chief).planned) == ["E2 oil with R1, 03-08T10:00 to 03-08T15:00 late"]

    before = chief.get("/calendar").body
    expect chief.patch(path, `{}`).status() == 400
    expect chief.get("/calendar").body == before and revision_count(chief) == 1

    expect chief.patch(path, `{"expected_back":null}`).status() == 200
    calendar = chief.get("/calendar")
    expect calendar.text_at("planned.0.waiting_for") == "reserve"
    expect calendar.json_at("planned.0.late") == "true"
    expect_revision(chief, 2)
    expect chief.get("/revisions/1").json_at("because_of") == `["E1"]`
  })
}

test "a stranded station is shown, and gets the reserve without anyone asking" {
  with_server(() => {
    chief = with_e1_in_shop()
    expect chief.post("/vehicles/E2/breakdown", no_start).json_at("uncovered") == "true"
    expect chief.post("/vehicles/E1/complete", meters).status() == 200

    wait(2h + 15m)
    calendar = chief.get("/calendar")
    expect calendar.int_at("out_of_service.size") == 1
    expect calendar.text_at("out_of_service.0.stand_in") == "R1"
  })
}

test "a station whose stand-in breaks down queues behind one that was uncovered before that" {
  with_server(() => {
    chief = with_e1_in_shop()
    for vehicle in ["E2", "R1"] {
      wait(1h)
      expect chief.post("/vehicles/{vehicle}/breakdown", no_start).status() == 201
    }

    add_reserve(chief, "R2")
    calendar = chief.get("/calendar")
    expect calendar.text_at("out_of_service.1.vehicle") == "E2"
    expect calendar.json_at("out_of_service.1.uncovered") == "false"
    expect calendar.json_at("out_of_service.0.uncovered") == "true"
  })
}

// R2 is too tall for south, and either reserve suits north.
fn with_tall_reserve() -> TestClient {
  chief = open_shop()
  expect chief.put("/stations/south", roomy.replace("400", "300")).status() == 200
  expect chief.put("/vehicles/R2", reserve_json().replace("300", "350")).status() == 200
  chief
}

test "a breakdown leaves the reserve that another station would need" {
  with_server(() => {
    chief = with_tall_reserve()
    expect chief.post("/vehicles/E1/breakdown", gearbox).text_at("stand_in") == "R2"
    expect chief.post("/vehicles/E2/breakdown", gearbox).text_at("stand_in") == "R1"
  })
}

test "a planned visit keeps the only reserve that fits its station, if a breakdown can take another" {
  with_server(() => {
    chief = with_tall_reserve()
    last_had(chief, "E2", "oil", "2026-09-13")
    expect chief.post("/vehicles/E1/breakdown", gearbox).status() == 201
    expect lines(shown(chief).planned) == ["E2 oil with R1, 03-05T08:00 to 03-05T13:00"]
  })
}

// `simulate` runs these many times. With `only: []`, just the order of the server's tasks changes.
test "when a visit and a breakdown want the one reserve at once, only one gets it" {
  with_server(() => {
    chief = open_shop(teams: 2)
    last_had(chief, "E1", "oil", "2026-09-03")
    calls = [("/vehicles/E1/start", ""), ("/vehicles/E2/breakdown", no_start)]
    replies = simulate(only: [], () => tasks.map(calls, ((path, body)) => chief.post(path, body)))
    expect replies[1].status() == 201
    expect replies[0].status() == if replies[1].json_at("uncovered") == "true" { 200 } else { 409 }
    expect replies.count(reply => reply.contains(`"stand_in":"R1"`)) == 1
  })
}
