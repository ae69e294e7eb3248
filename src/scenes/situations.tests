// Situations that the scenes of several subjects start from. Each opens the shop, and returns the
// chief.
import server/scenarios { TestClient }
import ./reader { shown }
import ./shop { add_reserve, gearbox, last_had, open_shop, order }

// E1 and E2 are each due an oil service on Tuesday, and E1 has just gone in for its own.
pub fn with_e1_in_shop() -> TestClient {
  chief = open_shop(teams: 2)
  for engine in ["E1", "E2"] { last_had(chief, engine, "oil", "2026-09-03") }
  expect chief.post("/vehicles/E1/start", "").text_at("booking.stand_in") == "R1"
  chief
}

// E1 is due a service of 24 hours on Friday, 03-05.
pub fn with_annual_due() -> TestClient {
  chief = open_shop(teams: 2)
  expect chief.put("/services/annual", `{"every_days":365,"work_hours":24}`).status() == 200
  last_had(chief, "E1", "annual", "2026-03-05")
  chief
}

// Ada does E1's annual service from 11:00 on Monday until 11:00 on Thursday, and R1 stands in.
pub fn with_annual_started() -> TestClient {
  chief = with_annual_due()
  started = chief.post("/vehicles/E1/start", "")
  expect started.text_at("booking.mechanic") == "ada"
    and started.text_at("booking.stand_in") == "R1"
  expect shown(chief).in_shop[0].ends() == "03-04T11:00"
  chief
}

// E1 needs only its major service, which is due on 03-25.
pub fn with_major_due() -> TestClient {
  chief = open_shop()
  last_had(chief, "E1", "major", "2026-03-25")
  chief
}

// E1 needs oil and brakes too, and has just gone in for its major service.
pub fn with_major_started() -> TestClient {
  chief = with_major_due()
  last_had(chief, "E1", "oil", "2026-09-30")
  last_had(chief, "E1", "brakes", "2026-11-01")
  expect chief.post("/vehicles/E1/start", "").json_at("perform") == `["major"]`
  chief
}

// E1 has just broken down.
pub fn with_gearbox_broken() -> TestClient {
  chief = open_shop()
  expect chief.post("/vehicles/E1/breakdown", gearbox).text_at("stand_in") == "R1"
  chief
}

// E1 is broken down. E2's major service is booked with a second reserve, to end on its due date.
pub fn with_e2_due_on_tuesday() -> TestClient {
  chief = with_gearbox_broken()
  add_reserve(chief, "R2")
  last_had(chief, "E2", "major", "2026-03-02")
  expect shown(chief).planned[0].line() == "E2 major with R2, 03-01T09:00 to 03-02T15:00"
  chief
}

// Ada has just started ten hours of repair on E1.
pub fn with_repair_started() -> TestClient {
  chief = with_gearbox_broken()
  order(chief)
  started = chief.post("/vehicles/E1/start", "")
  expect started.json_at("started") == "true"
  expect chief.get("/calendar").json_at("repairs") == "[{started.body}]"
  chief
}
