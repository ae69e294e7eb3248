// Edits to services while a visit is performing them.
import json
import tasks
import server/scenarios { Reply, TestClient }
import /src/main { with_server }
import ./reader { shown }
import ./shop { Kind, is_refused, last_had, major_including, meters }
import ./situations { with_major_due, with_major_started }

with scenarios

test "what a service includes is fixed while a visit performs it" {
  with_server(() => {
    chief = with_major_started()
    with_brakes = major_including(["oil", "brakes"])
    expect is_refused(chief.put("/services/major", with_brakes), "in_use")
    expect is_refused(chief.put("/services/major", major_including([])), "in_use")
    calendar = chief.get("/calendar")
    expect calendar.json_at("planned.0.perform") == `["brakes"]`
    expect calendar.text_at("planned.0.due") == "2027-04-30"

    expect chief.post("/vehicles/E1/complete", meters).json_at("reset") == `["major","oil"]`
    expect chief.put("/services/major", with_brakes).status() == 200
  })
}

test "a vehicle keeps the services that its visit will reset" {
  with_server(() => {
    chief = with_major_started()
    expect is_refused(chief.delete("/vehicles/E1/services/oil"), "in_use")
    expect is_refused(chief.delete("/vehicles/E1/services/major"), "in_use")
    expect chief.delete("/vehicles/E1/services/brakes").status() == 204

    last_had(chief, "R1", "oil", "2026-09-30")
    expect chief.delete("/vehicles/R1/services/oil").status() == 204
  })
}

test "hours and other services can be edited during a visit, which keeps its own hours" {
  with_server(() => {
    chief = with_major_started()
    expect chief.put("/services/major", major_including(["oil", "oil"], 16)).status() == 200
    expect shown(chief).in_shop[0].ends() == "03-02T15:00"

    brakes = `{"every_days":180,"work_hours":2,"includes":["oil"]}`
    expect chief.put("/services/brakes", brakes).status() == 200
    sent = `{"miles":1500,"pump_hours":20,"performed":["brakes"]}`
    expect chief.post("/vehicles/E1/complete", sent).json_at("reset") == `["oil","brakes"]`
  })
}

test "an edit during a visit gets any other refusal first" {
  with_server(() => {
    chief = with_major_started()
    expect is_refused(chief.put("/services/major", major_including(["wax"])), "unknown_service")
    expect chief.put("/services/major", major_including(["major"])).status() == 400
    expect is_refused(chief.put("/services/oil", major_including(["brakes"])), "is_included")
    expect chief.put("/services/rebuild", major_including(["major"])).status() == 200
    expect is_refused(chief.put("/services/major", major_including([])), "is_included")
    expect chief.delete("/vehicles/E1/services/rebuild").status() == 404
  })
}

test "when a visit starts as its service is edited, it resets just the jobs that it started with" {
  with_server(() => {
    chief = with_major_due()
    last_had(chief, "E1", "brakes", "2026-11-01")
    replies = simulate(only: [], () => tasks.map_index(2, i => match i {
      0 => chief.post("/vehicles/E1/start", "")
      else => chief.put("/services/major", major_including(["brakes"]))
    }))

    has_brakes = replies[0].contains("brakes")
    expect replies[1].status() == if has_brakes { 200 } else { 409 }
    expect chief.post("/vehicles/E1/complete", meters).contains("brakes") == has_brakes
  })
}

type Parts = List<Kind> where it.size <= 2
type ServiceEdit = define(Kind, Parts) | discard(Kind) | schedule(Kind) | unschedule(Kind)
type ServiceEdits = List<ServiceEdit> where it.size <= 8

fn send_edit(chief: TestClient, change: ServiceEdit) {
  done = `{"date":"2026-03-20","miles":1000,"pump_hours":0}`
  reply = match change {
    :define(kind, parts) =>
      chief.put("/services/{kind.name}", major_including(parts.map(it => Text(it.name))))
    :discard(kind) => chief.delete("/services/{kind.name}")
    :schedule(kind) => chief.put("/vehicles/E1/services/{kind.name}", done)
    :unschedule(kind) => chief.delete("/vehicles/E1/services/{kind.name}")
  }

  expect reply.status() is 200 | 204 | 400 | 404 | 409
}

fn names_at(reply: Reply, path: Str) -> List<Text> { json.decode<List<Text>>(reply.json_at(path)) }

fn e1_needs(chief: TestClient) -> List<Text> {
  json.decode<Map<Text, json.Tree>>(chief.get("/vehicles/E1/logbook").json_at("last_done")).keys()
}

test "whatever is edited during a visit, it resets the work that it started with" (
  before: ServiceEdits,
  during: ServiceEdits,
) {
  with_server(() => {
    chief = with_major_due()
    for change in before { send_edit(chief, change) }
    if e1_needs(chief).is_empty() { return }

    performed = names_at(chief.post("/vehicles/E1/start", ""), "perform")
    catalog = chief.get("/services")
    work = Set.of(performed + performed.flat_map(id => names_at(catalog, "{id}.includes")))
    var ever_needed = Set.of(e1_needs(chief))
    for change in during {
      send_edit(chief, change)
      ever_needed.extend(e1_needs(chief))
    }

    reset = names_at(chief.post("/vehicles/E1/complete", meters), "reset")
    expect Set.of(reset) == work.intersection(ever_needed)
  })
}
