// The revised calendars that the chief gets when a breakdown changes.
import server/scenarios { wait }
import /src/main { with_server }
import ./shop { add_crew, add_reserve, last_had, log_in, meters, no_start, open_shop }
import ./situations { with_e1_in_shop }

with scenarios

test "the chief gets a revised calendar that shows what a breakdown moved, and what's now late" {
  with_server(() => {
    chief = open_shop(teams: 2)
    last_had(chief, "E2", "oil", "2026-09-18")
    last_had(chief, "R1", "oil", "2026-11-01")
    _ = add_crew(chief, "ann", "north")
    ann = log_in("ann")
    expect chief.get("/revisions").body == "[]"

    report = `{"problem":"gearbox","expected_back":"2027-03-18"}`
    expect ann.post("/vehicles/E1/breakdown", report).status() == 201
    expect ann.get("/revisions").status() == 403
    expect chief.get("/revisions").int_at("0.visits_moved") == 1

    revision = chief.get("/revisions/1")
    expect revision.json_at("because_of") == `["E1"]`
    expect revision.text_at("moved.0.was.booking.work_starts") == "2027-03-10T10:00:00"
    expect revision.text_at("moved.0.now.booking.work_starts") == "2027-03-19T12:00:00"
    expect revision.json_at("moved.0.was.late") == "false"
      and revision.json_at("moved.0.now.late") == "true"
    expect revision.json_at("calendar") == chief.get("/calendar").body.replace(`,"undated":[]`, "")

    expect ann.post("/vehicles/E1/readings", meters).status() == 200
    expect chief.get("/revisions?after=1").body == "[]"
    expect chief.delete("/vehicles/E1/breakdown").status() == 204
    expect chief.get("/revisions/2").json_at("moved.0.now.late") == "false"
  })
}

test "the chief gets a revision when a waiting breakdown takes a reserve later" {
  with_server(() => {
    chief = with_e1_in_shop()
    expect chief.post("/vehicles/E2/breakdown", no_start).status() == 201
    expect chief.post("/vehicles/E1/complete", meters).status() == 200
    wait(2h + 15m)
    expect chief.get("/revisions/2").text_at("calendar.out_of_service.0.stand_in") == "R1"
  })
}

test "the chief gets a revision when a stand-in's breakdown takes another reserve later" {
  with_server(() => {
    chief = with_e1_in_shop()
    expect chief.post("/vehicles/R1/breakdown", no_start).status() == 201
    add_reserve(chief, "R2")
    expect chief.get("/revisions").int_at("size") == 2

    revision = chief.get("/revisions/2")
    expect revision.json_at("because_of") == `["E1"]`
    expect revision.text_at("calendar.in_shop.0.booking.stand_in") == "R2"
  })
}

test "the chief gets a revision when an estimate moves from Friday to Sunday" {
  with_server(() => {
    chief = open_shop(teams: 2)
    path = "/vehicles/E1/breakdown"
    expect chief.post(path, `{"problem":"gearbox","expected_back":"2027-03-05"}`).status() == 201
    expect chief.patch(path, `{"expected_back":"2027-03-07"}`).status() == 200
    expect chief.get("/revisions").int_at("size") == 2
    expect chief.get("/revisions/2").text_at("calendar.out_of_service.0.expected_back")
      == "2027-03-07"
  })
}

// This runs with a crash, a power loss, a full disk or a failed sync at each write in turn.
test "whatever fails, a breakdown is saved together with its revised calendar, and only once" {
  set_time_limit(120s)
  with_server(() => {
    chief = open_shop(teams: 2)
    last_had(chief, "E2", "oil", "2026-09-18")
    reporter = chief.with_header("idempotency-key", "k")
    reply = simulate(() => reporter.post("/vehicles/E1/breakdown", no_start))

    is_saved = chief.get("/calendar").int_at("out_of_service.size") == 1
    expect is_saved or reply.end is not :status(201)
    expect chief.get("/revisions").int_at("size") == if is_saved { 1 } else { 0 }
    expect chief.get("/calendar").contains("waiting_for") == is_saved

    expect reporter.post("/vehicles/E1/breakdown", no_start).status() == 201
    expect chief.get("/revisions").int_at("size") == 1
  })
}
