// Jobs that come near an overdue visit only as days pass.
import server/scenarios { TestClient, kill, start }
import /src/main { with_server }
import ./reader { lines, shown }
import ./shop {
  last_had, log_in, major_including, meters, open_shop, restart, set_leave, wait_until,
}

with scenarios

// Gives ada leave on Monday and Tuesday, and for the two weeks from 03-08.
const two_leaves = `{"leave":[{"first":"2027-03-01","last":"2027-03-02"},{"first":"2027-03-08","last":"2027-03-19"}]}`

// E1's oil is overdue, and its major service will be 30 days off tomorrow.
fn with_major_nearly_near(leave: Str) -> TestClient {
  chief = open_shop()
  expect chief.put("/services/major", major_including(["oil"], 40)).status() == 200
  expect chief.put("/mechanics/ada", leave).status() == 200
  last_had(chief, "E1", "oil", "2026-08-28")
  last_had(chief, "E1", "major", "2026-04-01")
  expect shown(chief).planned[0].line() == "E1 oil with R1, 03-02T14:00 to 03-03T11:00 late"
  chief
}

test "an overdue visit keeps its booking at midnight, if the job that comes near would put it off" {
  with_server(() => {
    chief = with_major_nearly_near(two_leaves)
    expect shown(chief).planned[1].starts() == "03-22T08:00"
    planned = chief.get("/calendar").json_at("planned")
    wait_until("03-02T14:00")
    expect chief.get("/calendar").json_at("planned") == planned
    restart()
    expect chief.get("/calendar").json_at("planned") == planned
    expect chief.post("/vehicles/E1/start", "").json_at("perform") == `["oil"]`
  })
}

test "a job that comes near an overdue visit at midnight joins it, if that puts off nothing" {
  with_server(() => {
    chief = with_major_nearly_near(`{"leave":[{"first":"2027-03-01","last":"2027-03-02"}]}`)
    wait_until("03-02T00:20")
    expect chief.get("/calendar").int_at("planned.size") == 1
    expect chief.get("/calendar").json_at("planned.0.perform") == `["major"]`
    expect shown(chief).planned[0].line() == "E1 major with R1, 03-02T14:00 to 03-09T16:00 late"
  })
}

test "a job doesn't join an overdue visit if that would put off another engine's" {
  with_server(() => {
    chief = with_major_nearly_near(`{"leave":[{"first":"2027-03-01","last":"2027-03-02"}]}`)
    last_had(chief, "E2", "oil", "2026-08-29")
    planned = chief.get("/calendar").json_at("planned")
    wait_until("03-02T08:00")
    expect chief.get("/calendar").json_at("planned") == planned
  })
}

test "of two jobs that come near an overdue visit, the one that there's room for joins" {
  with_server(() => {
    chief = with_major_nearly_near(two_leaves)
    last_had(chief, "E1", "brakes", "2026-10-03")
    expect lines(shown(chief).planned) == [
      "E1 oil with R1, 03-02T14:00 to 03-03T11:00 late",
      "E1 brakes+major with R1, 03-19T14:00 to 03-29T10:00",
    ]
    wait_until("03-02T08:00")
    expect lines(shown(chief).planned) == [
      "E1 oil+brakes with R1, 03-02T14:00 to 03-03T13:00 late",
      "E1 major with R1, 03-19T14:00 to 03-26T16:00",
    ]
    expect shown(chief).planned[1].starts() == "03-22T08:00"
  })
}

test "a job stays out of an overdue visit through a reading, and joins once there's room" {
  with_server(() => {
    chief = with_major_nearly_near(two_leaves)
    wait_until("03-02T08:00")
    expect chief.post("/vehicles/E1/readings", meters).status() == 200
    expect chief.put("/services/major", major_including(["oil"], 40).replace("365", "364")).status()
      == 200
    expect lines(shown(chief).planned) == [
      "E1 oil with R1, 03-02T14:00 to 03-03T11:00 late",
      "E1 major with R1, 03-19T14:00 to 03-26T16:00",
    ]

    set_leave(chief, "ada", "03-01", "03-02")
    expect lines(shown(chief).planned) == ["E1 major with R1, 03-02T14:00 to 03-09T16:00 late"]
  })
}

test "a job that comes into view while the server is down doesn't put off an overdue visit" {
  with_server(() => {
    chief = open_shop()
    expect chief.put("/services/major", major_including(["oil"], 40)).status() == 200
    leave = two_leaves.replace("03-02", "05-11").replace("03-08", "05-17").replace("03-19", "05-28")
    expect chief.put("/mechanics/ada", leave).status() == 200
    last_had(chief, "E1", "oil", "2026-08-28")
    last_had(chief, "E1", "major", "2026-06-08")
    expect lines(shown(chief).planned) == ["E1 oil with R1, 05-11T14:00 to 05-12T11:00 late"]

    kill()
    wait_until("05-10T09:00")
    start([])
    expect lines(shown(log_in("chief")).planned) == [
      "E1 oil with R1, 05-11T14:00 to 05-12T11:00 late",
      "E1 major with R1, 05-28T14:00 to 06-04T16:00",
    ]
  })
}

test "a job that an edit brings near joins an overdue visit, even if that puts it off" {
  with_server(() => {
    chief = with_major_nearly_near(two_leaves)
    last_had(chief, "E1", "major", "2026-03-31")
    expect chief.get("/calendar").int_at("planned.size") == 1
    expect shown(chief).planned[0].starts() == "03-22T08:00"
  })
}
