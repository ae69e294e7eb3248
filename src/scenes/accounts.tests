// Logging in, and the accounts of station crews.
import server/scenarios { anonymous }
import /src/main { with_server }
import ./shop { add_crew, log_in, open_shop, reserve_json, roomy }

with scenarios

test "a new password replaces the old one" {
  with_server(() => {
    change = `{"old_password":"chief password","new_password":"a better one"}`
    expect log_in("chief").post("/password", change).status() == 200
    expect anonymous().post("/login", "name=chief&password=chief+password", :form).status() == 401
    expect anonymous().post("/login", "name=chief&password=a+better+one", :form).status() == 200
  })
}

test "logging out ends just that session" {
  with_server(() => {
    (first, second) = (log_in("chief"), log_in("chief"))
    expect first.post("/logout", "").status() == 204
    expect first.get("/calendar").status() == 401
    expect second.get("/calendar").status() == 200
  })
}

test "a crew can read the registers but not edit them, until its account is removed" {
  with_server(() => {
    chief = open_shop()
    id = add_crew(chief, "ann", "north")
    ann = log_in("ann")
    expect ann.get("/vehicles").status() == 200
    expect ann.put("/vehicles/R2", reserve_json()).status() == 403
    expect chief.get("/crews").text_at("0.station") == "north"

    expect chief.delete("/crews/{id}").status() == 204
    expect ann.get("/vehicles").status() == 401
  })
}

test "a crew belongs to a station that exists" {
  with_server(() => {
    chief = open_shop()
    form = `{"name":"ann","password":"ann password","station":"west"}`
    expect chief.post("/crews", form).status() == 409
    expect chief.put("/stations/west", roomy).status() == 200
    expect chief.post("/crews", form).status() == 201
    expect chief.delete("/stations/west").status() == 409
  })
}
