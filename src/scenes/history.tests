// A vehicle's history of completed visits.
import json
import server/scenarios { Reply, TestClient, wait }
import /src/main { with_server }
import /src/state { Completed }
import ./shop { engine_json, is_refused, last_had, open_shop }

with scenarios

// The vehicle comes due for its oil service, which is started and completed at that mileage.
fn change_oil(chief: TestClient, vehicle: Str, miles: Int) {
  last_had(chief, vehicle, "oil", "2026-09-13", miles: 0)
  expect chief.post("/vehicles/{vehicle}/start", "").status() == 200
  meters = json.object().put("miles", miles).put("pump_hours", 0).finish()
  expect chief.post("/vehicles/{vehicle}/complete", meters).status() == 200
}

fn miles_on(page: Reply) -> List<Int> {
  json.decode<List<Completed>>(page.json_at("visits")).map(it => Int(it.reading.miles))
}

test "the history comes in pages of 1 to 200 visits, newest first" {
  with_server(() => {
    chief = open_shop()
    for miles in [100, 200, 300] { change_oil(chief, "R1", miles) }
    first = chief.get("/vehicles/R1/history?limit=2")
    expect miles_on(first) == [300, 200]

    last = chief.get("/vehicles/R1/history?limit=2&from={first.text_at("next").percent_encode()}")
    expect miles_on(last) == [100] and not last.body.contains("next")
    expect chief.get("/vehicles/R1/history?limit={each(0, 201)}").status() == 400
  })
}

test "a vehicle that's deleted and registered again has no logbook, history or visit" {
  with_server(() => {
    chief = open_shop()
    change_oil(chief, "E1", 100)
    wait(3h)
    expect chief.delete("/vehicles/E1").status() == 204
    for page in ["logbook", "history"] { expect chief.get("/vehicles/E1/{page}").status() == 404 }

    expect chief.put("/vehicles/E1", engine_json("north")).status() == 200
    expect chief.get("/vehicles/E1/logbook").body
      == `{"due":[],"undated":[],"last_done":{},"readings":[]}`
    expect chief.get("/vehicles/E1/history").body == `{"visits":[]}`
    expect is_refused(chief.post("/vehicles/E1/start", ""), "not_planned")
  })
}
