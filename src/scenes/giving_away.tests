// Giving a visit under way or a started repair to another mechanic.
import json
import tasks
import server/scenarios { Reply, TestClient, day, wait }
import /src/main { with_server }
import ./reader { lines, shown }
import ./shop {
  add_crew, add_mechanic, add_reserve, clear_leave, e1_repair, gearbox, is_refused, last_had,
  log_in, meters, open_shop, order, restart, revision_count, set_leave, ten_hours, wait_until,
}
import ./situations { with_annual_due, with_annual_started, with_repair_started }

with scenarios

// There's a second reserve too.
fn with_annual_to_give() -> TestClient {
  chief = with_annual_started()
  add_reserve(chief, "R2")
  chief
}

fn give(client: TestClient, vehicle: Str, mechanic: Str) -> Reply {
  client.put("/vehicles/{vehicle}/mechanic", json.object().put("mechanic", mechanic).finish())
}

// Gives the work away, and checks that the answer is the calendar's only entry on that list.
fn expect_given(chief: TestClient, vehicle: Str, mechanic: Str, list: Str = "in_shop") {
  reply = give(chief, vehicle, mechanic)
  expect reply.status() == 200 and reply.text_at("booking.mechanic") == mechanic
  expect chief.get("/calendar").json_at(list) == "[{reply.body}]"
}

test "a visit that's given to another mechanic is otherwise the same, and goes down as theirs" {
  with_server(() => {
    chief = with_annual_to_give()
    expected = chief.get("/calendar").body.replace(`"ada"`, `"bo"`)
    book = chief.get("/vehicles/E1/logbook").body
    for _ in 0..2 {
      expect_given(chief, "E1", "bo")
      expect chief.get("/calendar").body == expected
    }

    restart()
    expect chief.get("/calendar").body == expected and revision_count(chief) == 0
    expect chief.get("/vehicles/E1/logbook").body == book
    expect chief.get("/vehicles/E1/history").json_at("visits") == "[]"

    expect chief.post("/vehicles/E1/complete", meters).status() == 200
    history = chief.get("/vehicles/E1/history")
    expect history.int_at("visits.size") == 1 and history.text_at("visits.0.mechanic") == "bo"
    expect history.json_at("visits.0.reset") == `["annual"]`
  })
}

test "a visit whose jobs have become undated can be given away too" {
  with_server(() => {
    chief = with_annual_to_give()
    expect chief.put("/services/annual", `{"every_miles":9000,"work_hours":24}`).status() == 200
    expect chief.get("/calendar").json_at("in_shop.0.jobs") == "[]"
    expect_given(chief, "E1", "bo")
  })
}

test "a repair can be given away once it has started, and a new estimate is a revision" {
  with_server(() => {
    chief = with_annual_due()
    add_reserve(chief, "R2")
    expect chief.post("/vehicles/E2/breakdown", gearbox).status() == 201
    expect chief.put("/vehicles/E2/repair", ten_hours).status() == 200
    expect is_refused(give(chief, "E2", "bo"), "not_in_shop")

    expect chief.post("/vehicles/E2/start", "").text_at("booking.mechanic") == "ada"
    set_leave(chief, "ada", "03-02", "03-02")
    expect shown(chief).repairs[0].ends() == "03-03T11:00" and revision_count(chief) == 3
    expect_given(chief, "E2", "bo", "repairs")
    expect shown(chief).repairs[0].line() == "E2 with R1, 03-01T09:00 to 03-02T11:00"
    expect chief.get("/calendar").text_at("out_of_service.0.expected_back") == "2027-03-02"
    expect revision_count(chief) == 4
      and chief.get("/revisions/4").json_at("because_of") == `["E2"]`

    add_mechanic(chief, "cy")
    expect_given(chief, "E2", "cy", "repairs")
    expect revision_count(chief) == 4
    expect chief.post("/vehicles/E2/complete", meters).text_at("mechanic") == "cy"
  })
}

test "giving work away is refused in order, and it stays with its mechanic" {
  with_server(() => {
    chief = with_annual_to_give()
    _ = add_crew(chief, "ann", "north")
    before = chief.get("/calendar").body
    match each(0..6) {
      0 => expect give(chief, "E9", each("bo", "nope")).status() == 404
      1 => expect is_refused(give(chief, "E2", "nope"), "not_in_shop")
      2 => expect is_refused(give(chief, "E1", "nope"), "unknown_mechanic")
      3 => expect chief.put("/vehicles/E1/mechanic", `{}`).status() == 400
      4 => expect give(log_in("ann"), "E1", "bo").status() == 403
      else => {
        set_leave(chief, "bo", "03-01", "03-01")
        expect is_refused(give(chief, "E1", "bo"), "mechanic_busy")
      }
    }

    expect chief.get("/calendar").body == before
  })
}

test "once work is given away, its new mechanic can't be deleted and its old one can" {
  with_server(() => {
    chief = with_annual_to_give()
    expect_given(chief, "E1", "bo")
    expect is_refused(chief.delete("/mechanics/bo"), "in_use")
    expect chief.delete("/mechanics/ada").status() == 204
  })
}

test "a planned visit makes way for work that's given to its mechanic, but a started one doesn't" {
  with_server(() => {
    chief = with_annual_to_give()
    last_had(chief, "E2", "annual", "2026-03-05")
    booked = chief.get("/calendar").json_at("planned.0.booking")
    expect booked.contains(`"bo"`)
    expect lines(shown(chief).in_shop + shown(chief).planned) == [
      "E1 annual with R1, 03-01T09:00 to 03-04T11:00",
      "E2 annual with R2, 03-01T09:00 to 03-04T11:00",
    ]
    if each(false, true) {
      expect chief.post("/vehicles/E2/start", "").status() == 200
      expect is_refused(give(chief, "E1", "bo"), "mechanic_busy")
    } else {
      expect_given(chief, "E1", "bo")
      expect chief.get("/calendar").json_at("planned.0.booking") == booked.replace(`"bo"`, `"ada"`)
      expect chief.post("/vehicles/E2/start", "").status() == 200
    }
  })
}

test "a repair that hasn't started makes way for work that's given to its mechanic" {
  with_server(() => {
    chief = with_annual_to_give()
    expect chief.post("/vehicles/E2/breakdown", gearbox).status() == 201
    ordered = chief.put("/vehicles/E2/repair", ten_hours)
    expect ordered.text_at("booking.mechanic") == "bo"
    expect_given(chief, "E1", "bo")
    expect chief.get("/calendar").json_at("repairs.0") == ordered.body.replace(`"bo"`, `"ada"`)
    expect revision_count(chief) == 2
  })
}

test "once work is given away, the old mechanic's leave no longer puts off its end" {
  with_server(() => {
    chief = with_annual_to_give()
    set_leave(chief, "ada", "03-02", "03-12")
    expect shown(chief).in_shop[0].ends() == "03-17T11:00 late"
    expect_given(chief, "E1", "bo")
    expect shown(chief).in_shop[0].ends() == "03-04T11:00"
  })
}

test "the new mechanic's leave puts off the end of work, until it's given back" {
  with_server(() => {
    chief = with_annual_to_give()
    at_first = chief.get("/calendar").body
    set_leave(chief, "bo", "03-03", "03-04")
    wait(5h)
    expect_given(chief, "E1", "bo")
    expect shown(chief).in_shop[0].ends() == "03-08T11:00 late"
    expect chief.get("/calendar").text_at("in_shop.0.booking.back_in_service")
      == "2027-03-08T13:00:00"

    expect_given(chief, "E1", "ada")
    expect chief.get("/calendar").body == at_first
  })
}

test "days that an engine sat in its bay still have to be worked, even after a restart" {
  with_server(() => {
    chief = with_annual_to_give()
    set_leave(chief, "ada", "03-02", "03-12")
    wait(3 * day)
    expect_given(chief, "E1", "bo")
    expect shown(chief).in_shop[0].ends() == "03-08T12:00 late"

    expect chief.delete("/mechanics/ada").status() == 204
    restart()
    expect shown(chief).in_shop[0].ends() == "03-08T12:00 late"
  })
}

// Ada is off on Tuesday and Wednesday, and bo is given her visit on Thursday morning.
fn with_annual_given_after_leave(is_entered_first: Bool) -> TestClient {
  chief = with_annual_started()
  wait_until("03-04T08:00")
  if is_entered_first { set_leave(chief, "ada", "03-02", "03-03") }
  expect_given(chief, "E1", "bo")
  if not is_entered_first { set_leave(chief, "ada", "03-02", "03-03") }
  chief
}

test "the old mechanic's days off count, whether they're entered before work is given or after" {
  with_server(() => {
    chief = with_annual_given_after_leave(each(false, true))
    expect shown(chief).in_shop[0].ends() == "03-08T11:00 late"
    restart()
    expect shown(chief).in_shop[0].ends() == "03-08T11:00 late"
    clear_leave(chief, "ada")
    expect shown(chief).in_shop[0].ends() == "03-04T11:00"
  })
}

test "the old mechanic's day off puts off a repair that was given away, and the chief hears of it" {
  with_server(() => {
    chief = open_shop()
    add_mechanic(chief, "bo")
    expect chief.post("/vehicles/E2/breakdown", gearbox).status() == 201
    expect chief.put("/vehicles/E2/repair", `{"work_hours":20}`).status() == 200
    expect chief.post("/vehicles/E2/start", "").text_at("booking.mechanic") == "ada"
    wait_until("03-03T08:00")
    expect_given(chief, "E2", "bo", "repairs")
    expect shown(chief).repairs[0].ends() == "03-03T13:00"

    seen = revision_count(chief)
    set_leave(chief, "ada", "03-02", "03-02")
    expect shown(chief).repairs[0].ends() == "03-04T13:00"
    expect chief.get("/calendar").text_at("out_of_service.0.expected_back") == "2027-03-04"
    expect chief.get("/revisions/{seen + 1}").json_at("because_of") == `["E2"]`
  })
}

test "a deleted mechanic's hours stay as last counted, even if another gets her name" {
  with_server(() => {
    chief = with_annual_given_after_leave(each(false, true))
    expect chief.delete("/mechanics/ada").status() == 204
    expect shown(chief).in_shop[0].ends() == "03-08T11:00 late"
    add_mechanic(chief, "ada")
    expect shown(chief).in_shop[0].ends() == "03-08T11:00 late"
  })
}

test "of two earlier mechanics, the deleted one's hours stay and the other's follow their leave" {
  with_server(() => {
    chief = open_shop()
    for name in ["bo", "cy"] { add_mechanic(chief, name) }
    expect chief.put("/services/annual", `{"every_days":365,"work_hours":24}`).status() == 200
    last_had(chief, "E1", "annual", "2026-03-05", miles: 0)
    expect chief.post("/vehicles/E1/start", "").text_at("booking.mechanic") == "ada"
    for (when, name) in [("03-03T08:00", "bo"), ("03-04T08:00", "cy")] {
      wait_until(when)
      expect_given(chief, "E1", name)
    }

    expect shown(chief).in_shop[0].ends() == "03-04T11:00"
    set_leave(chief, "ada", "03-02", "03-02")
    set_leave(chief, "bo", "03-03", "03-03")
    expect shown(chief).in_shop[0].ends() == "03-08T11:00 late"

    expect chief.delete("/mechanics/ada").status() == 204
    clear_leave(chief, "bo")
    expect shown(chief).in_shop[0].ends() == "03-05T11:00"
    restart()
    expect shown(chief).in_shop[0].ends() == "03-05T11:00"
  })
}

test "work that has run over needs this hour of its new mechanic" {
  with_server(() => {
    chief = with_annual_to_give()
    wait(3 * day + 5h + 20m)
    expect_given(chief, "E1", "bo")
    expect shown(chief).in_shop[0].ends() == "03-04T15:00"
  })
}

test "a repair that's withdrawn and ordered again has all of its hours to do" {
  with_server(() => {
    chief = with_repair_started()
    add_mechanic(chief, "bo")
    wait(day)
    expect_given(chief, "E1", "bo", "repairs")
    expect chief.delete(e1_repair).status() == 204
    order(chief)
    expect chief.post("/vehicles/E1/start", "").status() == 200
    expect shown(chief).repairs[0].line() == "E1 with R1, 03-02T09:00 to 03-03T11:00"
  })
}

test "when two visits are given to one mechanic at once, only one is" {
  with_server(() => {
    chief = with_annual_to_give()
    last_had(chief, "E2", "annual", "2026-03-05")
    expect chief.post("/vehicles/E2/start", "").status() == 200
    add_mechanic(chief, "cy")
    replies = simulate(only: [], () => tasks.map(["E1", "E2"], id => give(chief, id, "cy")))
    expect replies.count(reply => reply.status() == 200) == 1
    expect replies.count(reply => is_refused(reply, "mechanic_busy")) == 1
    expect chief.get("/calendar").json_at("in_shop").count(`"cy"`) == 1
  })
}

test "when a visit is given away as it's completed, the history names whoever had it" {
  with_server(() => {
    chief = with_annual_to_give()
    statuses = simulate(only: [], () => tasks.map_index(2, i => match i {
      0 => chief.post("/vehicles/E1/complete", meters).status()
      else => give(chief, "E1", "bo").status()
    }))

    named = chief.get("/vehicles/E1/history").text_at("visits.0.mechanic")
    expect (statuses == [200, 200] and named == "bo") or (statuses == [200, 409] and named == "ada")
  })
}
