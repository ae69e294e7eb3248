// The changeover back, which holds an engine and its stand-in after the work.
import server/scenarios { TestClient, wait }
import /src/main { with_server }
import ./reader { shown }
import ./shop { add_crew, engine_json, is_refused, last_had, log_in, meters, no_start, wait_until }
import ./situations { with_annual_started, with_e1_in_shop, with_gearbox_broken }

with scenarios

test "the next engine can't go in until the reserve has been unloaded" {
  with_server(() => {
    chief = with_e1_in_shop()
    expect is_refused(chief.post("/vehicles/E2/start", ""), "stand_in_busy")
    expect chief.post("/vehicles/E1/complete", meters).status() == 200

    wait(119m)
    expect chief.get("/calendar").text_at("out_of_service.0.status") == "returning"
    expect is_refused(chief.post("/vehicles/E2/start", ""), "stand_in_busy")
    wait(2m)
    expect chief.post("/vehicles/E2/start", "").status() == 200
  })
}

// E1's visit is abandoned at 09:05. It's now 11:07, so the changeover back is over, and the
// calendar was last planned before that.
fn wait_until_e1_is_back(chief: TestClient) {
  wait(5m)
  abandoned = `{"miles":1500,"pump_hours":20,"performed":[]}`
  expect chief.post("/vehicles/E1/complete", abandoned).status() == 200
  wait(118m)
  wait(4m)
}

test "an engine and its stand-in are free as soon as the changeover back is over" {
  with_server(() => {
    chief = with_e1_in_shop()
    wait_until_e1_is_back(chief)
    match each(0..3) {
      0 => expect chief.post("/vehicles/E1/start", "").status() == 200
      1 => expect chief.put("/vehicles/E1", engine_json("south")).status() == 200
      else => expect chief.delete("/vehicles/R1").status() == 204
    }
  })
}

test "a station has no hold on a stand-in once the changeover back is over" {
  with_server(() => {
    chief = with_e1_in_shop()
    _ = add_crew(chief, "ann", "north")
    ann = log_in("ann")
    expect chief.post("/vehicles/E2/breakdown", no_start).json_at("uncovered") == "true"
    wait_until_e1_is_back(chief)
    if each(true, false) {
      expect ann.post("/vehicles/E1/breakdown", no_start).json_at("uncovered") == "true"
    } else {
      expect ann.post("/vehicles/R1/breakdown", no_start).status() == 403
    }
  })
}

// R1 is due eight hours of work on Friday. It's 15:30 on Thursday, and it's standing in for E1.
fn with_reserve_due_tomorrow(is_breakdown: Bool) -> TestClient {
  chief = if is_breakdown { with_gearbox_broken() } else { with_annual_started() }
  expect chief.delete("/bays/B2").status() == if is_breakdown { 404 } else { 204 }
  expect chief.put("/services/day", `{"every_days":365,"work_hours":8}`).status() == 200
  last_had(chief, "R1", "day", "2026-03-05")
  wait_until("03-04T15:30")
  chief
}

test "a changeover back that ends after closing holds nothing the next morning" {
  with_server(() => {
    is_breakdown = each(false, true)
    chief = with_reserve_due_tomorrow(is_breakdown)
    if is_breakdown {
      expect chief.delete("/vehicles/E1/breakdown").status() == 204
    } else {
      expect chief.post("/vehicles/E1/complete", meters).status() == 200
    }

    expect shown(chief).planned[0].line() == "R1 day, 03-05T08:00 to 03-05T16:00"
    wait_until("03-04T17:29")
    expect chief.get("/calendar").text_at("out_of_service.0.stand_in") == "R1"
    expect is_refused(chief.post("/vehicles/R1/start", ""), "lent_out")
    wait_until("03-05T08:00")
    expect chief.post("/vehicles/R1/start", "").status() == 200
  })
}
