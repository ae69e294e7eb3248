// Readings, and the due dates that follow from them.
import server/scenarios
import /src/main { with_server }
import ./shop { add_crew, count_wear_for_oil, is_refused, last_had, log_in, meters, open_shop }
import ./situations { with_e1_in_shop }

with scenarios

test "a crew's reading moves its own engine's due date, and nobody else's" {
  with_server(() => {
    chief = open_shop()
    count_wear_for_oil(chief)
    last_had(chief, "E1", "oil", "2027-02-19")
    expect chief.get("/vehicles/E1/logbook").text_at("due.0.trigger") == "time"

    _ = add_crew(chief, "ann", "north")
    ann = log_in("ann")
    reading = `{"miles":2000,"pump_hours":12.5}`
    book = ann.post("/vehicles/E1/readings", reading)
    expect book.text_at("due.0.due") == "2027-04-10" and book.text_at("due.0.trigger") == "mileage"
    expect ann.post(each("/vehicles/E2/readings", "/vehicles/R1/readings"), reading).status() == 403
    expect ann.post("/vehicles/E9/readings", reading).status() == 404
  })
}

test "a crew sends in the readings of the reserve that it has" {
  with_server(() => {
    chief = with_e1_in_shop()
    _ = add_crew(chief, "ann", "north")
    _ = add_crew(chief, "sam", "south")
    expect log_in("ann").post("/vehicles/R1/readings", meters).status() == 200
    expect log_in("sam").post("/vehicles/R1/readings", meters).status() == 403
  })
}

test "a reading that can't be right is refused" {
  with_server(() => {
    chief = open_shop()
    last_had(chief, "E1", "oil", "2027-02-19")
    path = "/vehicles/E1/readings"
    expect is_refused(chief.post(path, `{"miles":999,"pump_hours":10}`), "runs_backward")
    expect chief.post(path, `{"date":"2027-03-02","miles":1000,"pump_hours":10}`).status() == 400
    expect chief.post(path, `{"miles":1000,"pump_hours":-1}`).status() == 400
  })
}

test "a reading that's over an interval brings the visit forward, and flags it" {
  with_server(() => {
    chief = open_shop(teams: 2)
    count_wear_for_oil(chief)
    last_had(chief, "E1", "oil", "2027-01-01")
    expect chief.get("/calendar").int_at("planned.size") == 0

    expect chief.post("/vehicles/E1/readings", `{"miles":6001,"pump_hours":10}`).status() == 200
    calendar = chief.get("/calendar")
    expect calendar.text_at("planned.0.booking.changeover_starts") == "2027-03-01T09:00:00"
    expect calendar.json_at("planned.0.late") == "true"
  })
}
