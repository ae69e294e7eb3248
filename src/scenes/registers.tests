// The chief's registers of stations, vehicles, bays, mechanics and services.
import server/scenarios { anonymous }
import /src/main { with_server }
import ./shop { engine_json, is_refused, last_had, log_in, open_shop, roomy }
import ./situations { with_e1_in_shop }

with scenarios

test "the chief registers a station, and a stranger can't" {
  with_server(() => {
    chief = log_in("chief")
    expect chief.put("/stations/north", roomy).int_at("max_size.height_cm") == 400
    expect chief.put("/stations/north", roomy.replace("400", "0")).status() == 400
    expect anonymous().put("/stations/north", roomy).status() == 401
  })
}

test "a vehicle is never left at a station that doesn't exist" {
  with_server(() => {
    chief = open_shop()
    expect chief.put("/vehicles/E3", engine_json("west")).status() == 409
    expect chief.delete("/stations/north").status() == 409
    expect chief.get("/vehicles").text_at("E1.posting.station") == "north"

    expect chief.delete("/vehicles/E1").status() == 204
    expect chief.delete("/stations/north").status() == 204
    expect chief.delete("/stations/north").status() == 404
  })
}

test "a mechanic's leave can't end before it begins" {
  with_server(() => {
    chief = open_shop()
    leave = `{"leave":[{"first":"2027-03-08","last":"2027-03-12"}]}`
    expect chief.put("/mechanics/ada", leave).status() == 200
    expect chief.put("/mechanics/ada", leave.replace("03-12", "03-07")).status() == 400
    expect chief.get("/mechanics").text_at("ada.leave.0.last") == "2027-03-12"
  })
}

test "a service needs an interval, and stays while another includes it" {
  with_server(() => {
    chief = open_shop()
    expect chief.put("/services/wax", `{"work_hours":1}`).status() == 400
    expect is_refused(chief.delete("/services/oil"), "is_included")
    expect chief.get("/services").json_at("major.includes") == `["oil"]`
    expect chief.delete("/services/major").status() == 204
    expect chief.delete("/services/oil").status() == 204
  })
}

test "a service stays while a vehicle needs it" {
  with_server(() => {
    chief = open_shop()
    last_had(chief, "E1", "pump", "2027-02-19")
    expect is_refused(chief.delete("/services/pump"), "in_use")
    expect chief.delete("/vehicles/E1/services/pump").status() == 204
    expect chief.delete("/services/pump").status() == 204
  })
}

test "what a visit is using can't be taken from it by an edit" {
  with_server(() => {
    chief = with_e1_in_shop()
    for path in ["/vehicles/R1", "/vehicles/E1", "/bays/B1", "/mechanics/ada"] {
      expect is_refused(chief.delete(path), "in_use")
    }

    expect is_refused(chief.put("/vehicles/R1", engine_json("south")), "in_use")
    expect is_refused(chief.put("/vehicles/E1", engine_json("south")), "in_use")
    expect is_refused(chief.put("/stations/north", roomy.replace("400", "299")), "in_use")
    expect chief.put("/stations/north", roomy.replace("400", "300")).status() == 200
  })
}

test "a full register refuses another entry, and so does a vehicle's full schedule" {
  with_server(() => {
    chief = open_shop(teams: 2)
    for i in 3..=50 { expect chief.put("/bays/B{i}", roomy).status() == 200 }
    expect chief.put("/bays/B51", roomy).status() == 409

    done = `{"date":"2027-03-01","miles":0,"pump_hours":0}`
    for i in 1..=33 {
      expect chief.put("/services/S{i}", `{"every_days":365,"work_hours":1}`).status() == 200
      expect chief.put("/vehicles/E1/services/S{i}", done).status()
        == if i <= 32 { 200 } else { 409 }
    }
  })
}
