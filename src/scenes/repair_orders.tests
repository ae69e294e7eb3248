// Ordering a repair, and how it's booked until it starts.
import json
import server/scenarios { wait }
import /src/main { with_server }
import ./reader { lines, shown }
import ./shop {
  add_crew, add_mechanic, e1_repair, expect_revision, is_refused, last_had, log_in, meters,
  no_start, order, restart, revision_count, roomy, set_leave, ten_hours,
}
import ./situations { with_e2_due_on_tuesday, with_gearbox_broken }

with scenarios

test "a repair is booked at once, gives the breakdown its estimate, and outlasts a restart" {
  with_server(() => {
    chief = with_gearbox_broken()
    expect chief.get("/calendar").json_at("repairs") == "[]"
    ordered = chief.put(e1_repair, ten_hours)
    booking = json.object()
      .put("bay", "B1")
      .put("mechanic", "ada")
      .put("stand_in", "R1")
      .put("changeover_starts", "2027-03-01T09:00:00")
      .put("work_starts", "2027-03-01T09:00:00")
      .put("work_ends", "2027-03-02T11:00:00")
      .put("back_in_service", "2027-03-02T13:00:00")
      .finish()
    expect ordered.body
      == `{"vehicle":"E1","late":false,"perform":[],"jobs":[],"booking":`
        + booking
        + `,"problem":"gearbox","started":false}`

    calendar = chief.get("/calendar")
    expect calendar.json_at("repairs") == "[{ordered.body}]"
    expect calendar.json_at("in_shop") == "[]" and calendar.json_at("planned") == "[]"
    expect shown(chief).out_of_service[0].expected_back == "2027-03-02"
    expect_revision(chief, 2)

    restart()
    expect chief.get("/calendar").body == calendar.body
    expect_revision(chief, 2)
  })
}

test "an order is the chief's, for a breakdown, and then decides its estimate" {
  with_server(() => {
    chief = with_gearbox_broken()
    _ = add_crew(chief, "ann", "north")
    expect is_refused(chief.put("/vehicles/E2/repair", ten_hours), "not_broken_down")
    expect chief.put("/vehicles/E9/repair", ten_hours).status() == 404
    expect log_in("ann").put(e1_repair, ten_hours).status() == 403
    too_soon = chief.put(e1_repair, `{"work_hours":10,"not_before":"2027-02-28"}`)
    expect too_soon.status() == 400 and too_soon.text_at("error") == "in_the_past"
    unknown = chief.put(e1_repair, `{"work_hours":10,"perform":["nope"]}`)
    expect is_refused(unknown, "unknown_service")
    for body in [
      `{}`,
      `{"work_hours":0}`,
      `{"work_hours":1001}`,
      `{"work_hours":1,"perform":[""]}`,
    ] {
      expect chief.put(e1_repair, body).status() == 400
    }

    order(chief, `{"work_hours":1000,"not_before":"2027-03-01"}`)
    expect is_refused(chief.post("/vehicles/E1/complete", meters), "not_in_shop")
    for body in [`{"expected_back":"2027-03-18"}`, `{"expected_back":null}`] {
      expect is_refused(chief.patch("/vehicles/E1/breakdown", body), "in_use")
    }
  })
}

test "an unbooked repair gives no estimate, and each new order is a revision" {
  with_server(() => {
    chief = with_gearbox_broken()
    expect chief.patch("/vehicles/E1/breakdown", `{"expected_back":"2027-03-18"}`).status() == 200
    expect chief.delete("/bays/B1").status() == 204
    expect chief.put(e1_repair, ten_hours).text_at("waiting_for") == "bay"
    expect shown(chief).out_of_service[0].expected_back is none
      and not chief.get("/calendar").contains(`"late":true`)
    order(chief)
    expect_revision(chief, 3)
    order(chief, `{"work_hours":9}`)
    expect_revision(chief, 4)
    expect chief.delete(e1_repair).status() == 204
    expect_revision(chief, 5)
  })
}

test "a repair goes ahead of a visit that it makes late, but not while it waits for parts" {
  with_server(() => {
    chief = with_e2_due_on_tuesday()
    order(chief)
    expect shown(chief).repairs[0].line() == "E1 with R1, 03-01T09:00 to 03-02T11:00"
    expect shown(chief).planned[0].line() == "E2 major with R2, 03-02T11:00 to 03-04T09:00 late"
    expect chief.get("/revisions/2").json_at("moved.0.now.late") == "true"

    order(chief, `{"work_hours":10,"not_before":"2027-03-08"}`)
    expect shown(chief).repairs[0].line() == "E1 with R1, 03-08T08:00 to 03-09T10:00"
    expect shown(chief).planned[0].line() == "E2 major with R2, 03-01T09:00 to 03-02T15:00"
  })
}

test "an uncovered station's repair goes first, and has no changeover back" {
  with_server(() => {
    chief = with_gearbox_broken()
    expect chief.post("/vehicles/E2/breakdown", no_start).json_at("uncovered") == "true"
    order(chief)
    expect chief.put("/vehicles/E2/repair", ten_hours).status() == 200
    expect shown(chief).repairs[1].line() == "E2, 03-01T09:00 to 03-02T11:00"
    expect shown(chief).repairs[0].line() == "E1 with R1, 03-02T11:00 to 03-03T13:00"
    calendar = chief.get("/calendar")
    expect calendar.text_at("repairs.1.booking.back_in_service") == "2027-03-02T11:00:00"
    expect calendar.text_at("repairs.0.booking.back_in_service") == "2027-03-03T15:00:00"
    expect chief.get("/revisions/4").json_at("because_of") == `["E1","E2"]`
  })
}

test "a repair waits for a visit that's under way" {
  with_server(() => {
    chief = with_e2_due_on_tuesday()
    expect chief.post("/vehicles/E2/start", "").status() == 200
    order(chief)
    expect shown(chief).repairs[0].line() == "E1 with R1, 03-02T15:00 to 03-04T09:00"
    expect is_refused(chief.post("/vehicles/E1/start", ""), "bay_busy")
    expect not chief.post("/vehicles/E2/complete", meters).contains("repair")
    expect shown(chief).repairs[0].line() == "E1 with R1, 03-01T09:00 to 03-02T11:00"
  })
}

test "a repair isn't booked across leave" {
  with_server(() => {
    chief = with_gearbox_broken()
    order(chief)
    set_leave(chief, "ada", "03-02", "03-02")
    expect shown(chief).repairs[0].line() == "E1 with R1, 03-03T08:00 to 03-04T10:00"
    expect shown(chief).out_of_service[0].expected_back == "2027-03-04"
    expect_revision(chief, 3)
  })
}

test "a repair that nobody starts moves on, and the chief hears when its day changes" {
  with_server(() => {
    chief = with_gearbox_broken()
    order(chief)
    wait(5h + 20m)
    expect shown(chief).repairs[0].line() == "E1 with R1, 03-01T14:00 to 03-02T16:00"
      and revision_count(chief) == 2
    wait(1h)
    expect shown(chief).out_of_service[0].expected_back == "2027-03-03"
    expect_revision(chief, 3)
  })
}

test "a visit can count on the stand-in once a repair is ordered, until that's withdrawn" {
  with_server(() => {
    chief = with_gearbox_broken()
    last_had(chief, "E2", "major", "2026-03-25")
    expect chief.get("/calendar").text_at("planned.0.waiting_for") == "reserve"
    order(chief)
    expect lines(shown(chief).planned) == ["E2 major with R1, 03-17T08:00 to 03-18T14:00"]

    expect chief.delete(e1_repair).status() == 204
    expect chief.get("/calendar").text_at("planned.0.waiting_for") == "reserve"
    expect shown(chief).out_of_service[0].expected_back is none
    expect_revision(chief, 3)
    expect chief.delete(each(e1_repair, "/vehicles/E2/repair", "/vehicles/E9/repair")).status()
      == 404
  })
}

test "a visit leaves time for the changeover back from a reserve that will come during a repair" {
  with_server(() => {
    chief = with_gearbox_broken()
    expect chief.put("/bays/B2", roomy).status() == 200
    add_mechanic(chief, "bo")
    expect chief.post("/vehicles/E2/breakdown", no_start).json_at("uncovered") == "true"
    expect chief.put("/vehicles/E2/repair", ten_hours).status() == 200
    order(chief, `{"work_hours":1}`)
    engine = each("E1", "E2")
    last_had(chief, engine, "oil", "2026-09-03")
    expect chief.get("/calendar").text_at("repairs.1.booking.back_in_service")
      == "2027-03-02T11:00:00"
    expect shown(chief).planned[0].line() == "{engine} oil with R1, 03-02T13:00 to 03-03T10:00 late"

    expect chief.post("/vehicles/E1/start", "").status() == 200
    expect chief.post("/vehicles/E2/start", "").status() == 200
    expect chief.post("/vehicles/E1/complete", meters).status() == 200
    wait(2h + 20m)
    calendar = chief.get("/calendar")
    expect calendar.text_at("repairs.0.booking.stand_in") == "R1"
    expect calendar.text_at("repairs.0.booking.back_in_service") == "2027-03-02T13:00:00"
    expect shown(chief).planned[0].line() == "{engine} oil with R1, 03-02T13:00 to 03-03T10:00 late"
  })
}

test "deleting a breakdown drops an order that hasn't started, and leaves no history" {
  with_server(() => {
    chief = with_gearbox_broken()
    order(chief)
    expect chief.delete("/vehicles/E1/breakdown").status() == 204
    expect chief.get("/vehicles/E1/history").json_at("visits") == "[]"
    expect chief.post("/vehicles/E1/breakdown", no_start).status() == 201
    expect chief.get("/calendar").json_at("repairs") == "[]"
  })
}
