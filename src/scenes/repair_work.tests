// Starting and completing a repair, and the services that are done with it.
import tasks
import server/scenarios { TestClient, day, wait }
import /src/main { with_server }
import ./reader { jobs_of, shown }
import ./shop {
  add_reserve, e1_repair, expect_revision, is_refused, last_had, major_including, meters, order,
  restart, revision_count, roomy, set_leave, ten_hours,
}
import ./situations { with_e2_due_on_tuesday, with_gearbox_broken, with_repair_started }

with scenarios

test "a repair can't be started unless it's booked, and its mechanic is there for all of it" {
  with_server(() => {
    chief = with_gearbox_broken()
    expect is_refused(chief.post("/vehicles/E1/start", ""), "already_out")
    order(chief)
    set_leave(chief, "ada", "03-02", "03-02")
    expect is_refused(chief.post("/vehicles/E1/start", ""), "mechanic_busy")
    expect chief.delete("/mechanics/ada").status() == 204
    expect is_refused(chief.post("/vehicles/E1/start", ""), "not_booked")
  })
}

test "a started repair keeps its order, its bay and its mechanic, until it's withdrawn" {
  with_server(() => {
    chief = with_repair_started()
    add_reserve(chief, "R2")
    last_had(chief, "E2", "major", "2026-03-02")
    expect is_refused(chief.put(e1_repair, ten_hours), "in_use")
    for path in ["/vehicles/E1/breakdown", "/bays/B1", "/mechanics/ada"] {
      expect is_refused(chief.delete(path), "in_use")
    }

    expect is_refused(chief.put("/bays/B1", roomy.replace("400", "299")), "in_use")
    expect is_refused(chief.post("/vehicles/E1/start", ""), "already_out")
    expect is_refused(chief.post("/vehicles/E2/start", ""), "bay_busy")

    expect chief.delete(e1_repair).status() == 204
    expect chief.get("/calendar").text_at("out_of_service.0.status") == "broken_down"
    expect shown(chief).out_of_service[0].expected_back is none
    expect chief.get("/vehicles/E1/history").json_at("visits") == "[]"
    expect chief.post("/vehicles/E2/start", "").status() == 200
  })
}

test "leave or running over puts off a started repair's end, and the chief hears of it" {
  with_server(() => {
    chief = with_repair_started()
    set_leave(chief, "ada", "03-02", "03-02")
    expect shown(chief).repairs[0].line() == "E1 with R1, 03-01T09:00 to 03-03T11:00"
    expect shown(chief).out_of_service[0].expected_back == "2027-03-03"
    expect_revision(chief, 3)

    wait(3 * day + 20m)
    expect shown(chief).repairs[0].line() == "E1 with R1, 03-01T09:00 to 03-04T10:00"
    expect chief.get("/calendar").text_at("repairs.0.booking.back_in_service")
      == "2027-03-04T12:00:00"
    expect shown(chief).out_of_service[0].expected_back == "2027-03-04"
      and revision_count(chief) == 4
  })
}

test "completing a repair ends the breakdown, and the stand-in stays for the changeover back" {
  with_server(() => {
    chief = with_repair_started()
    expect chief.get("/calendar").text_at("out_of_service.0.status") == "broken_down"
    expect chief.get("/calendar").json_at("in_shop") == "[]" and revision_count(chief) == 2
    restart()

    wait(day + 2h)
    done = chief.post("/vehicles/E1/complete", meters)
    expect done.text_at("repair") == "gearbox" and done.json_at("reset") == "[]"
    expect chief.get("/vehicles/E1/history").json_at("visits") == "[{done.body}]"
    expect chief.get("/calendar").json_at("repairs") == "[]"
    expect_revision(chief, 3)

    wait(119m)
    calendar = chief.get("/calendar")
    expect calendar.text_at("out_of_service.0.status") == "returning"
    expect calendar.text_at("out_of_service.0.stand_in") == "R1"
    expect is_refused(chief.delete("/vehicles/R1"), "in_use")
    wait(2m)
    expect chief.delete("/vehicles/R1").status() == 204
  })
}

test "when a repair and a visit are started in one bay at once, only one gets it" {
  with_server(() => {
    chief = with_e2_due_on_tuesday()
    order(chief)
    replies = simulate(only: [], () => {
      tasks.map(["E1", "E2"], id => chief.post("/vehicles/{id}/start", ""))
    })

    expect replies.count(reply => reply.status() == 200) == 1
    expect replies.count(reply => is_refused(reply, "bay_busy")) == 1
  })
}

test "when a repair is completed as it's withdrawn, just one of those happens" {
  with_server(() => {
    chief = with_repair_started()
    statuses = simulate(only: [], () => tasks.map_index(2, i => match i {
      0 => chief.post("/vehicles/E1/complete", meters).status()
      else => chief.delete(e1_repair).status()
    }))

    entries = chief.get("/vehicles/E1/history").int_at("visits.size")
    expect (statuses == [200, 404] and entries == 1) or (statuses == [409, 204] and entries == 0)
  })
}

// E1's major service and oil are due late in March, and are to be done with its repair on 03-29.
fn with_services_on_order() -> TestClient {
  chief = with_gearbox_broken()
  for (service, date) in [
    ("major", "2026-03-25"),
    ("oil", "2026-09-30"),
    ("brakes", "2026-11-01"),
  ] {
    last_had(chief, "E1", service, date)
  }

  order(chief, `{"work_hours":10,"perform":["major","oil"],"not_before":"2027-03-29"}`)
  chief
}

test "a repair takes on the services that it performs, and resets just those" {
  with_server(() => {
    chief = with_services_on_order()
    calendar = chief.get("/calendar")
    expect calendar.json_at("repairs.0.perform") == `["major"]`
    expect calendar.text_at("repairs.0.due") == "2027-03-25"
    expect jobs_of(shown(chief).repairs) == ["major", "oil"]
      and jobs_of(shown(chief).planned) == ["brakes"]
    expect shown(chief).repairs[0].line() == "E1 major with R1, 03-29T08:00 to 03-31T14:00 late"
    expect_revision(chief, 2)
    expect is_refused(chief.delete("/vehicles/E1/services/oil"), "in_use")

    expect chief.post("/vehicles/E1/start", "").json_at("late") == "false"
    expect shown(chief).repairs[0].line() == "E1 major with R1, 03-01T09:00 to 03-03T15:00"
    expect chief.get("/vehicles/E1/logbook").text_at("last_done.major.date") == "2026-03-25"
    expect chief.post("/vehicles/E1/complete", meters).json_at("reset") == `["major","oil"]`
    expect chief.get("/vehicles/E1/logbook").text_at("last_done.brakes.date") == "2026-11-01"
  })
}

test "a repair that's withdrawn, dropped or completed with nothing performed resets nothing" {
  with_server(() => {
    chief = with_services_on_order()
    last_done = chief.get("/vehicles/E1/logbook").json_at("last_done")
    (is_started, ending) =
      each((false, "repair"), (true, "repair"), (false, "breakdown"), (true, ""))
    if is_started { expect chief.post("/vehicles/E1/start", "").status() == 200 }
    if ending == "" {
      done = chief.post("/vehicles/E1/complete", `{"miles":1500,"pump_hours":20,"performed":[]}`)
      expect done.json_at("reset") == "[]" and done.text_at("repair") == "gearbox"
    } else {
      expect chief.delete("/vehicles/E1/{ending}").status() == 204
    }

    expect chief.get("/vehicles/E1/logbook").json_at("last_done") == last_done
    expect jobs_of(shown(chief).planned) == ["major", "oil", "brakes"]
  })
}

test "a repair's services are protected from the order on, and their hours count until it starts" {
  with_server(() => {
    chief = with_services_on_order()
    expect is_refused(chief.put("/services/major", major_including(["brakes"])), "in_use")
    expect chief.put("/services/major", major_including(["oil"], 15)).status() == 200
    expect shown(chief).repairs[0].ends() == "04-01T09:00 late"
    expect_revision(chief, 3)

    expect chief.put("/services/wax", `{"every_days":30,"work_hours":1}`).status() == 200
    waxed = chief.put(e1_repair, `{"work_hours":10,"perform":["wax","oil","wax"]}`)
    expect waxed.json_at("perform") == `["wax","oil"]` and jobs_of(shown(chief).repairs) == ["oil"]
    expect is_refused(chief.delete("/services/wax"), "in_use")
    expect chief.delete("/vehicles/E1/services/major").status() == 204

    expect chief.post("/vehicles/E1/start", "").status() == 200
    expect chief.put("/services/wax", `{"every_days":30,"work_hours":9}`).status() == 200
    expect shown(chief).repairs[0].ends() == "03-02T15:00"
    expect chief.post("/vehicles/E1/complete", meters).json_at("reset") == `["oil"]`
  })
}

test "an unbooked repair's jobs are flagged, and the vehicle's others wait until it's back" {
  with_server(() => {
    chief = with_services_on_order()
    order(chief, `{"work_hours":10,"perform":["brakes"],"not_before":"2027-03-29"}`)
    expect chief.get("/calendar").text_at("repairs.0.booking.back_in_service")
      == "2027-03-30T14:00:00"
    expect shown(chief).planned[0].line() == "E1 major with R1, 03-30T14:00 to 04-01T12:00 late"

    expect chief.delete("/mechanics/ada").status() == 204
    calendar = chief.get("/calendar")
    expect calendar.text_at("repairs.0.waiting_for") == "mechanic"
    expect calendar.json_at("repairs.0.late") == "true"
      and jobs_of(shown(chief).repairs) == ["brakes"]
    expect calendar.text_at("planned.0.waiting_for") == "repair"
  })
}
