// These tests run the real server on a simulated network, disk and clock. Each starts on Monday
// 2027-03-01, just after 09:00.
import server/scenarios { TestClient, anonymous, as_user }

with scenarios

fn with_server(scene: fn()) {
  scenarios.run(main, settings: ["CHIEF_NAME=chief", "CHIEF_PASSWORD=chief password"], scene)
}

fn log_in(name: Str) -> TestClient {
  as_user(name)
    .with_login(anonymous().post("/login", "name={name}&password={name}+password", :form))
}

const roomy = `{"max_size":{"length_cm":1300,"width_cm":300,"height_cm":400,"weight_kg":35000}}`

test "the chief registers a station, and a stranger can't" {
  with_server(() => {
    chief = log_in("chief")
    expect chief.put("/stations/north", roomy).int_at("max_size.height_cm") == 400
    expect chief.put("/stations/north", roomy.replace("400", "0")).status() == 400
    expect anonymous().put("/stations/north", roomy).status() == 401
  })
}
