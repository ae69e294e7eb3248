// The chief's readings, which correct a mistyped completion.
import json
import time
import server/scenarios { TestClient, day, wait }
import /src/logbook { Reading }
import /src/main { with_server }
import /src/state { Completed }
import ./shop {
  Few, Kind, Meters, add_crew, count_wear_for_oil, e1_readings, is_refused, last_had, log_in,
  major_including,
}
import ./situations { with_e1_in_shop, with_major_due, with_major_started }

with scenarios

// E1's major service is completed on Monday with 15,000 miles for 1,500. It's now Tuesday.
fn with_mistyped_completion() -> TestClient {
  chief = with_major_started()
  expect chief.post("/vehicles/E1/complete", `{"miles":15000,"pump_hours":10}`).status() == 200
  wait(day)
  chief
}

const monday_corrected = `{"date":"2027-03-01","miles":1500,"pump_hours":12}`
const tuesday = `{"date":"2027-03-02","miles":1520,"pump_hours":12}`

// Monday's visit shows these miles and 10 pump hours everywhere, and the brakes are as they were.
fn expect_visit_shows(chief: TestClient, miles: Int) {
  book = chief.get("/vehicles/E1/logbook")
  for reading in [
    book.json_at("last_done.major"),
    book.json_at("last_done.oil"),
    chief.get("/vehicles/E1/history").json_at("visits.0.reading"),
  ] {
    expect reading == "\{\"date\":\"2027-03-01\",\"miles\":{miles},\"pump_hours\":10.0}"
  }

  expect book.int_at("last_done.brakes.miles") == 1_000
}

test "the chief's reading corrects a mistyped completion from that day" {
  with_server(() => {
    chief = with_mistyped_completion()
    expect chief.post(e1_readings, monday_corrected).int_at("last_done.oil.miles") == 1_500
    expect_visit_shows(chief, 1_500)
    expect chief.post(e1_readings, tuesday).status() == 200
  })
}

test "a crew's reading corrects no completion, and its next is told which service is in the way" {
  with_server(() => {
    chief = with_mistyped_completion()
    _ = add_crew(chief, "ann", "north")
    ann = log_in("ann")
    expect ann.post(e1_readings, tuesday).text_at("message").contains("the other day's reading")
    expect ann.post(e1_readings, monday_corrected).status() == 200
    expect_visit_shows(chief, 15_000)

    refusal = ann.post(e1_readings, tuesday)
    expect is_refused(refusal, "runs_backward")
    expect refusal.text_at("message").contains(each("major", "2027-03-01", "chief can correct"))

    expect chief.post(e1_readings, monday_corrected).status() == 200
    expect_visit_shows(chief, 1_500)
    expect ann.post(e1_readings, tuesday).status() == 200
  })
}

test "a reading from later on the day of a visit raises nothing" {
  with_server(() => {
    chief = with_major_started()
    expect chief.post("/vehicles/E1/complete", `{"miles":1500,"pump_hours":10}`).status() == 200
    expect chief.post(e1_readings, `{"miles":1512,"pump_hours":10}`).status() == 200
    expect_visit_shows(chief, 1_500)
  })
}

test "due dates follow a corrected completion, and the history keeps its flag" {
  with_server(() => {
    chief = with_e1_in_shop()
    count_wear_for_oil(chief)
    done = chief.post("/vehicles/E1/complete", `{"miles":15000,"pump_hours":10}`)
    expect done.json_at("late") == "true"
    wait(day)
    expect chief.post(e1_readings, monday_corrected).status() == 200
    expect chief.get("/vehicles/E1/history").json_at("visits.0")
      == done.body.trim().replace("15000", "1500")

    expect chief.post(e1_readings, `{"miles":6501,"pump_hours":12}`).status() == 200
    expect chief.get("/calendar").contains(`"vehicle":"E1","due":"2027-03-01"`)
  })
}

type MeterStep =
  | visit(Kind, Meters)
  | chief_reads(days_ago: Few, Meters)
  | crew_reads(days_ago: Few, Meters)
  | next_day

type MeterSteps = List<MeterStep> where it.size <= 10

// All that the server shows of E1's meters.
data Records { readings: List<Reading>, last_done: Map<Text, Reading>, history: List<Completed> }

fn e1_records(chief: TestClient) -> Records {
  book = chief.get("/vehicles/E1/logbook")
  Records {
    readings: json.decode<List<Reading>>(book.json_at("readings")),
    last_done: json.decode<Map<Text, Reading>>(book.json_at("last_done")),
    history: json.decode<List<Completed>>(chief.get("/vehicles/E1/history").json_at("visits")),
  }
}

fn correct(edit saved: Reading, sent: Reading) {
  if saved.date != sent.date { return }
  if saved.miles > sent.miles { saved.miles = sent.miles }
  if saved.pump_hours > sent.pump_hours { saved.pump_hours = sent.pump_hours }
}

fn is_in_the_way(saved: Reading, sent: Reading) -> Bool {
  (saved.date < sent.date and (saved.miles > sent.miles or saved.pump_hours > sent.pump_hours))
    or (saved.date > sent.date and (saved.miles < sent.miles or saved.pump_hours < sent.pump_hours))
}

fn check_reading(client: TestClient, is_chief: Bool, days_ago: Few, sent_meters: Meters) {
  body = sent_meters.body().put("date", "{time.date(Clock.now() - day * days_ago)}").finish()
  sent = json.decode<Reading>(body)
  var expected = e1_records(client)
  in_the_way = expected.last_done.filter((_, done) => is_in_the_way(done, sent))
  reply = client.post(e1_readings, body)
  if expected.readings.any(it => is_in_the_way(it, sent)) {
    expect is_refused(reply, "runs_backward") and reply.contains("the other day's reading")
  } else if not in_the_way.is_empty() {
    expect is_refused(reply, "runs_backward") and reply.contains("chief can correct")
    expect in_the_way.any((id, done) => reply.contains(id) and reply.contains("{done.date}"))
  } else {
    expect reply.status() == 200
    if is_chief {
      for _, edit done in expected.last_done { correct(edit done, sent) }
      for edit visit in expected.history { correct(edit visit.reading, sent) }
    }
  }

  records = e1_records(client)
  expect records.last_done == expected.last_done
  expect records.history == expected.history
}

test "only the chief's readings change a visit's meters, and they lower all of that day's" (
  first: Meters,
  steps: MeterSteps,
) {
  set_time_limit(120s)
  with_server(() => {
    chief = with_major_due()
    for service in ["oil", "brakes"] { last_had(chief, "E1", service, "2026-11-01") }
    expect chief.put("/services/rebuild", major_including(["brakes"])).status() == 200
    expect chief.put("/services/wash", `{"every_days":1,"work_hours":1}`).status() == 200
    last_had(chief, "E1", "wash", "2026-11-01")  // So that there's always a visit to start.
    _ = add_crew(chief, "ann", "north")
    ann = log_in("ann")
    for step in [MeterStep.visit(:major, first)][..] + steps {
      match step {
        :visit(kind, at) => {
          _ = chief.post("/vehicles/E1/start", "")
          was = e1_records(chief).history
          _ = chief.post("/vehicles/E1/complete", at.body().put("performed", [kind.name]).finish())
          expect e1_records(chief).history.last_items(was.size) == was
          wait(2h + 1m)
        }
        :chief_reads(days_ago, at) => check_reading(chief, true, days_ago, at)
        :crew_reads(days_ago, at) => check_reading(ann, false, days_ago, at)
        :next_day => wait(day)
      }
    }
  })
}
