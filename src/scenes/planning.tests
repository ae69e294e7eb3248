// When planned visits are booked, and which reserves they get.
import json
import server/scenarios { TestClient, wait }
import /src/main { with_server }
import ./reader { lines, shown }
import ./shop {
  count_wear_for_oil, add_reserve, clear_leave, engine_json, last_had, meters, open_shop,
  reserve_json, restart, roomy, set_leave, wait_until,
}
import ./situations { with_annual_due, with_annual_started }

with scenarios

test "nearby jobs become one visit, with a bay, a mechanic and a stand-in" {
  with_server(() => {
    chief = open_shop(teams: 2)
    last_had(chief, "E1", "oil", "2026-09-18")
    last_had(chief, "E1", "major", "2026-04-01")
    calendar = chief.get("/calendar")
    expect calendar.int_at("planned.size") == 1
    expect calendar.text_at("planned.0.due") == "2027-03-17"
    expect calendar.json_at("planned.0.late") == "false"
    expect calendar.json_at("planned.0.perform") == `["major"]`
    expect calendar.json_at("planned.0.booking")
      == json.object()
        .put("bay", "B1")
        .put("mechanic", "ada")
        .put("stand_in", "R1")
        .put("changeover_starts", "2027-03-09T08:00:00")
        .put("work_starts", "2027-03-09T10:00:00")
        .put("work_ends", "2027-03-10T14:00:00")
        .put("back_in_service", "2027-03-10T16:00:00")
        .finish()
  })
}

test "a visit is unbooked and flagged while there's no reserve" {
  with_server(() => {
    chief = open_shop(teams: 2)
    last_had(chief, "E1", "oil", "2026-09-18")
    expect chief.delete("/vehicles/R1").status() == 204
    expect chief.get("/calendar").text_at("planned.0.waiting_for") == "reserve"
    expect chief.get("/calendar").json_at("planned.0.late") == "true"

    add_reserve(chief, "R2")
    expect chief.get("/calendar").text_at("planned.0.booking.stand_in") == "R2"
  })
}

test "a visit that nobody starts is booked again, and is flagged once it's past due" {
  with_server(() => {
    chief = open_shop(teams: 2)
    last_had(chief, "E1", "oil", "2026-09-02")
    expect chief.get("/calendar").json_at("planned.0.late") == "false"

    wait(3h + 5m)
    calendar = chief.get("/calendar")
    expect calendar.text_at("planned.0.booking.changeover_starts") == "2027-03-01T12:00:00"
    expect calendar.json_at("planned.0.late") == "true"
  })
}

test "a visit can be started when the calendar says, after another in its bay or with its mechanic" {
  with_server(() => {
    chief = open_shop(teams: 2)
    add_reserve(chief, "R2")
    expect chief.delete(each("/bays/B2", "/mechanics/bo")).status() == 204
    for engine in ["E1", "E2"] { last_had(chief, engine, "oil", "2026-09-03") }
    expect chief.post("/vehicles/E1/start", "").status() == 200
    expect shown(chief).in_shop[0].ends() == "03-01T14:00"

    // The chief completes E1's visit on time, and starts E2's in the hour that it's booked for.
    booking = chief.get("/calendar").json_at("planned.0.booking")
    for hour in 10..=14 {
      wait(55m)
      if hour == 14 {
        expect chief.post("/vehicles/E1/complete", meters).status() == 200
      }

      wait(5m)
      if booking.contains("\"changeover_starts\":\"2027-03-01T{hour}:00") {
        started = chief.post("/vehicles/E2/start", "")
        expect started.status() == 200
        expect started.json_at("booking") == booking
      }
    }

    expect chief.get("/calendar").text_at("in_shop.0.vehicle") == "E2"
  })
}

test "a major service's booking stays put when an earlier oil service is folded into it" {
  with_server(() => {
    chief = open_shop(teams: 2)
    last_had(chief, "E1", "major", "2026-04-15")
    last_had(chief, "E1", "oil", "2026-09-10")
    booking = chief.get("/calendar").json_at("planned.1.booking")

    last_had(chief, "E1", "oil", "2026-10-14")
    calendar = chief.get("/calendar")
    expect calendar.int_at("planned.size") == 1
      and calendar.text_at("planned.0.due") == "2027-04-12"
    expect calendar.json_at("planned.0.booking") == booking
  })
}

// E1 has had its monthly check today, so the next is due on 03-31.
fn with_check_done() -> TestClient {
  chief = open_shop()
  expect chief.put("/services/check", `{"every_days":30,"work_hours":2}`).status() == 200
  last_had(chief, "E1", "check", "2027-03-01")
  chief
}

test "a check goes just before leave around its due date, and the next one goes after it" {
  with_server(() => {
    chief = with_check_done()
    (leave_ends, next_starts, next_ends) =
      each(("04-02", "04-05T08:00", "04-05T10:00"), ("04-30", "05-03T08:00", "05-03T10:00 late"))

    set_leave(chief, "ada", "03-15", leave_ends)
    expect shown(chief).planned[0].starts() == "03-12T10:00"

    wait_until("03-12T08:00")
    expect chief.post("/vehicles/E1/start", "").status() == 200
    expect chief.post("/vehicles/E1/complete", meters).status() == 200
    expect chief.get("/calendar").text_at("planned.0.due") == "2027-04-11"
    expect shown(chief).planned[0].starts() == next_starts
    expect shown(chief).planned[0].ends() == next_ends

    wait(2h + 1m)
    expect shown(chief).planned[0].starts() == next_starts
    expect chief.post("/vehicles/E1/start", "").status() == 200
  })
}

test "a check that gets a later last date doesn't keep its old booking" {
  with_server(() => {
    chief = with_check_done()
    expect shown(chief).planned[0].starts() == "03-24T10:00"
    wait_until("03-23T09:00")
    last_had(chief, "E1", "check", "2027-03-23")
    expect chief.get("/calendar").text_at("planned.0.due") == "2027-04-22"
    expect shown(chief).planned[0].starts() == "04-15T10:00"
  })
}

test "a job that's due again on the day it was done waits for the next day, but can be started" {
  with_server(() => {
    chief = open_shop()
    count_wear_for_oil(chief)
    last_had(chief, "E1", "oil", "2027-03-01", miles: 0)
    book = chief.post("/vehicles/E1/readings", `{"miles":5001,"pump_hours":0}`)
    expect book.text_at("due.0.due") == "2027-02-28"
    expect lines(shown(chief).planned) == ["E1 oil with R1, 03-02T08:00 to 03-02T13:00 late"]

    expect chief.post("/vehicles/E1/start", "").status() == 200
    expect shown(chief).in_shop[0].ends() == "03-01T14:00 late"
  })
}

test "overdue engines move up when leave is taken off, and a restart moves none" {
  with_server(() => {
    chief = open_shop()
    set_leave(chief, "ada", "03-01", "03-05")
    for id in ["E3", "E4"] {
      expect chief.put("/vehicles/{id}", engine_json("north")).status() == 200
    }

    for id in ["E1", "E2", "E3"] { last_had(chief, id, "oil", "2026-08-28") }
    expect chief.put("/services/overhaul", `{"every_days":365,"work_hours":80}`).status() == 200
    last_had(chief, "E4", "overhaul", "2026-02-23")
    expect shown(chief).planned[3].ends() == "03-24T13:00 late"

    clear_leave(chief, "ada")
    expect shown(chief).planned.map(it => it.ends())
      == ["03-01T14:00 late", "03-02T13:00 late", "03-03T12:00 late", "03-17T16:00 late"]
    moved_up = chief.get("/calendar").body
    restart()
    expect chief.get("/calendar").body == moved_up
  })
}

test "overdue engines move up when a reserve comes back early" {
  with_server(() => {
    chief = open_shop()
    for id in ["E3", "E4"] {
      expect chief.put("/vehicles/{id}", engine_json("north")).status() == 200
    }

    report = `{"problem":"gearbox","expected_back":"2027-03-05"}`
    expect chief.post("/vehicles/R1/breakdown", report).status() == 201
    for id in ["E1", "E2", "E3"] { last_had(chief, id, "oil", "2026-08-28") }
    expect chief.put("/services/overhaul", `{"every_days":365,"work_hours":80}`).status() == 200
    last_had(chief, "E4", "overhaul", "2026-02-23")

    expect chief.delete("/vehicles/R1/breakdown").status() == 204
    expect shown(chief).planned[0].ends() == "03-01T14:00 late"
    expect shown(chief).planned[3].ends() == "03-17T16:00 late"
  })
}

test "an engine gets the other reserve, so that its own can be serviced on time" {
  with_server(() => {
    chief = with_annual_due()
    add_reserve(chief, "R2")
    last_had(chief, "R1", "annual", "2026-03-05")
    expect lines(shown(chief).planned)
      == ["E1 annual with R2, 03-01T09:00 to 03-04T11:00", "R1 annual, 03-01T09:00 to 03-04T09:00"]
  })
}

test "an engine gets the other reserve, when a small station can only take its own" {
  with_server(() => {
    chief = with_annual_due()
    expect chief.put("/stations/south", roomy.replace("400", "300")).status() == 200
    expect chief.put("/vehicles/R2", reserve_json().replace("300", "380")).status() == 200
    last_had(chief, "E2", "annual", "2026-03-05")
    expect lines(shown(chief).planned) == [
      "E1 annual with R2, 03-01T09:00 to 03-04T11:00",
      "E2 annual with R1, 03-01T09:00 to 03-04T11:00",
    ]
  })
}

test "a stand-in that's at its station isn't swapped, even if its own service is then late" {
  with_server(() => {
    chief = with_annual_started()
    add_reserve(chief, "R2")
    last_had(chief, "R1", "annual", "2026-03-05")
    calendar = chief.get("/calendar")
    expect calendar.text_at("in_shop.0.booking.stand_in") == "R1"
    expect calendar.text_at("planned.0.booking.work_starts") == "2027-03-04T13:00:00"
    expect lines(shown(chief).planned) == ["R1 annual, 03-04T13:00 to 03-09T13:00 late"]
  })
}

test "with no other reserve, one of two engines is late" {
  with_server(() => {
    chief = with_annual_due()
    last_had(chief, "E2", "annual", "2026-03-05")
    expect lines(shown(chief).planned) == [
      "E1 annual with R1, 03-01T09:00 to 03-04T11:00",
      "E2 annual with R1, 03-04T13:00 to 03-09T15:00 late",
    ]
  })
}
