// The one shop that every scene starts from, and the steps that scenes share.
import json
import server/scenarios { Reply, TestClient, anonymous, as_user, kill, start, wait }
import /src/samples

pub fn log_in(name: Str) -> TestClient {
  as_user(name)
    .with_login(anonymous().post("/login", "name={name}&password={name}+password", :form))
}

pub fn restart() {
  kill()
  start([])
}

// Waits until just after a time such as "03-04T08:00".
pub fn wait_until(when: Str) { wait(samples.now_at("2027-{when}").at + 1s - Clock.now()) }

pub fn is_refused(reply: Reply, code: Str) -> Bool {
  reply.status() == 409 and reply.text_at("error") == code
}

pub const roomy = `{"max_size":{"length_cm":1300,"width_cm":300,"height_cm":400,"weight_kg":35000}}`

const pumper =
  `"size":{"length_cm":900,"width_cm":250,"height_cm":300,"weight_kg":18000},"duties":["pump"]`

pub fn engine_json(station: Str) -> Text {
  "\{{pumper},\"posting\":\{\"station\":\"{station}\",\"changeover_hours\":2}}"
}

pub fn reserve_json() -> Text { "\{{pumper}}" }

pub fn major_including(parts: List<Text>, work_hours: Int = 12) -> Text {
  json.object().put("every_days", 365).put("work_hours", work_hours).put("includes", parts).finish()
}

// Registers E1 at north, E2 at south, the reserve R1 and four services, which no vehicle needs yet.
// A team is a bay and a mechanic: B1 and ada, and then B2 and bo. Returns the chief.
pub fn open_shop(teams: Int = 1) -> TestClient {
  chief = log_in("chief")
  for (engine, station) in [("E1", "north"), ("E2", "south")] {
    expect chief.put("/stations/{station}", roomy).status() == 200
    expect chief.put("/vehicles/{engine}", engine_json(station)).status() == 200
  }

  add_reserve(chief, "R1")
  for (bay, mechanic) in [("B1", "ada"), ("B2", "bo")][..teams] {
    expect chief.put("/bays/{bay}", roomy).status() == 200
    add_mechanic(chief, mechanic)
  }

  for (name, service) in [
    ("oil", `{"every_days":180,"work_hours":3}`),
    ("brakes", `{"every_days":180,"work_hours":2}`),
    ("pump", `{"every_pump_hours":500,"every_days":365,"work_hours":5}`),
    ("major", `{"every_days":365,"work_hours":12,"includes":["oil"]}`),
  ] {
    expect chief.put("/services/{name}", service).status() == 200
  }

  chief
}

// From now on, oil is also due every 5,000 miles and every 200 pump hours.
pub fn count_wear_for_oil(chief: TestClient) {
  oil = `{"every_miles":5000,"every_pump_hours":200,"every_days":180,"work_hours":3}`
  expect chief.put("/services/oil", oil).status() == 200
}

pub fn add_reserve(chief: TestClient, id: Str) {
  expect chief.put("/vehicles/{id}", reserve_json()).status() == 200
}

pub fn add_mechanic(chief: TestClient, name: Str) {
  expect chief.put("/mechanics/{name}", `{}`).status() == 200
}

// Replaces the mechanic's leave with the days from `first` to `last`, such as "03-02".
pub fn set_leave(chief: TestClient, mechanic: Str, first: Str, last: Str) {
  leave = json.object().put("first", "2027-{first}").put("last", "2027-{last}").finish()
  expect chief.put("/mechanics/{mechanic}", "\{\"leave\":[{leave}]}").status() == 200
}

pub fn clear_leave(chief: TestClient, mechanic: Str) { add_mechanic(chief, mechanic) }

// Gives a station's crew an account, and returns its id.
pub fn add_crew(chief: TestClient, name: Str, station: Str) -> Text {
  form = json.object().put("name", name).put("password", "{name} password").put("station", station)
  chief.post("/crews", form.finish()).text_at("id")
}

// Says that a vehicle last had a service on `date`, at that mileage and no pump hours.
pub fn last_had(chief: TestClient, vehicle: Str, service: Str, date: Str, miles: Int = 1_000) {
  done = json.object().put("date", date).put("miles", miles).put("pump_hours", 0).finish()
  expect chief.put("/vehicles/{vehicle}/services/{service}", done).status() == 200
}

pub const e1_readings = "/vehicles/E1/readings"
pub const meters = `{"miles":1500,"pump_hours":20}`

pub const no_start = `{"problem":"won't start"}`
pub const gearbox = `{"problem":"gearbox"}`
pub const e1_repair = "/vehicles/E1/repair"
pub const ten_hours = `{"work_hours":10}`

// Orders E1's repair.
pub fn order(chief: TestClient, body: Str = ten_hours) {
  expect chief.put(e1_repair, body).status() == 200
}

pub fn revision_count(chief: TestClient) -> Int { chief.get("/revisions").int_at("size") }

// The inbox has this many revisions. The last is about E1, and has the calendar as it stands.
pub fn expect_revision(chief: TestClient, number: Int) {
  expect revision_count(chief) == number
  revision = chief.get("/revisions/{number}")
  expect revision.json_at("because_of") == `["E1"]`
  expect revision.json_at("calendar") == chief.get("/calendar").body.replace(`,"undated":[]`, "")
}

// The services and the meters that generated scenes choose from.
pub type Kind = oil | brakes | major | rebuild

// With few values, meters and days often tie or cross.
pub type Few = Int where 0 <= it <= 3
pub data Meters { miles: Few, pump_hours: Few }

pub fn Meters.body(self) -> json.Writer {
  json.object().put("miles", 1_000 + @miles).put("pump_hours", @pump_hours)
}
