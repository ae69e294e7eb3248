// Leave that's entered while a visit is under way.
import server/scenarios { day, wait }
import /src/main { with_server }
import ./reader { shown }
import ./shop { clear_leave, last_had, meters, set_leave }
import ./situations { with_annual_started }

with scenarios

test "leave during a visit puts off its end and flags it, until the leave is taken off" {
  with_server(() => {
    chief = with_annual_started()
    set_leave(chief, "ada", "03-02", "03-03")
    expect shown(chief).in_shop[0].ends() == "03-08T11:00 late"
    expect chief.get("/calendar").text_at("in_shop.0.booking.back_in_service")
      == "2027-03-08T13:00:00"

    set_leave(chief, "ada", "03-02", "03-02")
    expect shown(chief).in_shop[0].ends() == "03-05T11:00"
    clear_leave(chief, "ada")
    expect shown(chief).in_shop[0].ends() == "03-04T11:00"

    set_leave(chief, "bo", "03-02", "03-03")
    set_leave(chief, "ada", "03-05", "03-31")
    expect shown(chief).in_shop[0].ends() == "03-04T11:00"
  })
}

test "leave during a visit holds its stand-in, so the next engine waits" {
  with_server(() => {
    chief = with_annual_started()
    last_had(chief, "E2", "annual", "2026-03-12")
    set_leave(chief, "ada", "03-02", "03-03")
    calendar = chief.get("/calendar")
    expect calendar.text_at("planned.0.booking.changeover_starts") == "2027-03-08T13:00:00"
    expect calendar.text_at("planned.0.booking.stand_in") == "R1"
    expect shown(chief).planned[0].ends() == "03-11T15:00"
  })
}

test "work that runs over into leave waits for its mechanic, but can still be completed" {
  with_server(() => {
    chief = with_annual_started()
    set_leave(chief, "ada", "03-05", "03-09")
    wait(4 * day + 80m)
    expect shown(chief).in_shop[0].ends() == "03-10T09:00 late"

    expect chief.post("/vehicles/E1/complete", meters).status() == 200
    expect chief.get("/vehicles/E1/history").json_at("visits.0.late") == "false"
  })
}
