// Services that have no due date, since no reading shows that their meter is moving.
import json { Json }
import server/scenarios { TestClient }
import /src/logbook { Reading }
import /src/main { with_server }
import /src/wear { Job }
import ./reader { Undated, shown }
import ./shop { Kind, Meters, e1_readings, is_refused, last_had, meters, restart }
import ./situations { with_major_due }

with scenarios

// E1's tires go by mileage alone, and it has had no reading since they were last done.
fn with_tires() -> TestClient {
  chief = with_major_due()
  expect chief.put("/services/tires", `{"every_miles":5000,"work_hours":2}`).status() == 200
  last_had(chief, "E1", "tires", "2026-03-25")
  chief
}

fn expect_tires_are_undated(chief: TestClient) {
  calendar = chief.get("/calendar")
  expect calendar.json_at("undated") == `[{"vehicle":"E1","service":"tires"}]`
  expect not calendar.json_at("planned").contains("tires")
  expect chief.get("/vehicles/E1/logbook").json_at("undated") == `["tires"]`
}

test "a service is listed as undated until a reading gives it a date" {
  with_server(() => {
    chief = with_tires()
    expect_tires_are_undated(chief)
    expect chief.post(e1_readings, `{"miles":1000,"pump_hours":0}`).status() == 200
    expect_tires_are_undated(chief)
    restart()
    expect_tires_are_undated(chief)

    expect chief.post(e1_readings, `{"miles":4410,"pump_hours":0}`).status() == 200
    expect chief.get("/calendar").json_at("undated") == "[]"
    book = chief.get("/vehicles/E1/logbook")
    expect book.json_at("undated") == "[]"
    expect book.text_at("due.1.service") == "tires" and book.text_at("due.1.due") == "2027-08-07"
  })
}

test "a visit under way shows no date for a job that has become undated" {
  with_server(() => {
    chief = with_tires()
    expect chief.delete("/vehicles/E1/services/major").status() == 204
    expect chief.post(e1_readings, `{"miles":10000,"pump_hours":0}`).status() == 200
    expect chief.post("/vehicles/E1/start", "").json_at("late") == "true"

    expect chief.post(e1_readings, `{"miles":1000,"pump_hours":0}`).status() == 200
    calendar = chief.get("/calendar")
    expect calendar.json_at("in_shop.0.jobs") == "[]" and not calendar.contains(`"due"`)
    expect calendar.json_at("in_shop.0.late") == "false"
    expect calendar.json_at("in_shop.0.perform") == `["tires"]`
    expect_tires_are_undated(chief)

    restart()
    expect is_refused(chief.delete("/vehicles/E1/services/tires"), "in_use")
    expect chief.post("/vehicles/E1/complete", meters).json_at("reset") == `["tires"]`
  })
}

type Unit = engine | reserve
type Interval = days | miles | pump_hours | too_many_miles

table interval_json(interval: Interval) -> Str {
  :days           => `{"every_days":400,"work_hours":1}`
  :miles          => `{"every_miles":2,"work_hours":1}`
  :pump_hours     => `{"every_pump_hours":2,"work_hours":1}`
  :too_many_miles => `{"every_miles":10000000,"work_hours":1}`
}

fn Unit.id(self) -> Str {
  if self is :engine { "E1" } else { "R1" }
}

type DateStep =
  | set_interval(Kind, Interval)
  | schedule(Unit, Kind)
  | read_meters(Unit, Meters)
  | start(Unit)
  | complete(Unit, Meters)

type DateSteps = List<DateStep> where it.size <= 12

data ShownLogbook is Json {
  due: List<Job>,
  undated: List<Text> = [],
  last_done: Map<Text, Reading>,
}

fn expect_each_service_is_on_one_list(chief: TestClient) {
  calendar = shown(chief)
  var undated = List<Undated>()
  for vehicle in ["E1", "R1"] {
    book = json.decode<ShownLogbook>(chief.get("/vehicles/{vehicle}/logbook").body)
    expect (book.due.map(job => job.service) + book.undated).sorted()
      == book.last_done.keys().sorted()
    undated.append(book.undated.map(service => Undated { vehicle, service }))
    for visit in (calendar.in_shop + calendar.planned).filter(it => it.vehicle == vehicle) {
      expect visit.jobs.all(job => book.due.has(job))
      expect not (visit.late and visit.jobs.is_empty())
    }
  }

  expect calendar.undated == undated
  expect undated.map(it => (it.vehicle, it.service)).is_sorted()
}

test "each service that a vehicle needs has a due date or is undated, and never both" (
  intervals: [Interval; 4],
  steps: DateSteps,
) {
  set_time_limit(120s)
  with_server(() => {
    chief = with_major_due()
    done = `{"date":"2026-03-25","miles":1000,"pump_hours":0}`
    opening = Kind.all.flat_map(kind => [
      DateStep.set_interval(kind, intervals[Int(kind)]),
      :schedule(if kind is :oil | :major { :engine } else { :reserve }, kind),
    ])

    for step in opening + steps {
      reply = match step {
        :set_interval(kind, interval) => chief.put("/services/{kind.name}", interval_json(interval))
        :schedule(unit, kind) => chief.put("/vehicles/{unit.id()}/services/{kind.name}", done)
        :read_meters(unit, at) => chief.post("/vehicles/{unit.id()}/readings", at.body().finish())
        :start(unit) => chief.post("/vehicles/{unit.id()}/start", "")
        :complete(unit, at) => chief.post("/vehicles/{unit.id()}/complete", at.body().finish())
      }

      expect reply.status() is 200 | 409
      expect_each_service_is_on_one_list(chief)
    }
  })
}
