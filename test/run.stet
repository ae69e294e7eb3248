// Runs a city's fleet through the built server, on real sockets and files. slow/largest.py fills
// the server to its quotas, which takes too long for this.
import exec
import json { Json }
import settings
import time
import web

const engines = 150
const reserves = 12
const login = `{"name":"chief","password":"a long password"}`
const size = `{"length_cm":900,"width_cm":250,"height_cm":300,"weight_kg":18000}`

data Session is Json { token: Text }
data Visit is Json { vehicle: Text, late: Bool }
data Outage is Json { vehicle: Text, stand_in: Text }
data Calendar is Json { planned: List<Visit>, out_of_service: List<Outage> }
data Revision is Json { calendar: Calendar }

// Starts the server, and waits until it says that it's ready.
fn start() -> exec.Child {
  program = settings.program("PROGRAM") else panic("PROGRAM isn't set")
  options = exec.Start {
    output: :pipe,
    settings: [
      exec.EnvVar { name: "CHIEF_NAME", value: "chief" },
      exec.EnvVar { name: "CHIEF_PASSWORD", value: "a long password" },
    ],
    overrides: exec.any_environment(),
  }

  :started(server) = exec.start(program, options) else panic("the server didn't start")
  if Exec.stream(server, :output)?.next() is none { panic("the server didn't start") }
  server
}

fn put(api: web.Client, path: Url, body: Text) {
  _ = api.request(path, web.Request { method: "PUT", body: :bytes("application/json", body.bytes) })
}

// Each engine is due an oil service between 20 and 80 days from now.
fn register_fleet(api: web.Client) {
  put(api, "/services/oil", `{"every_days":180,"work_hours":4}`)
  for i in 0..4 {
    put(api, "/bays/B{i}", "\{\"max_size\":{size}}")
    put(api, "/mechanics/M{i}", `{}`)
  }

  pumper = "\"size\":{size},\"duties\":[\"pump\"]"
  for i in 0..reserves { put(api, "/vehicles/R{i}", "\{{pumper}}") }
  for i in 0..engines {
    put(api, "/stations/S{i}", "\{\"max_size\":{size}}")
    put(
      api,
      "/vehicles/E{i}",
      "\{{pumper},\"posting\":\{\"station\":\"S{i}\",\"changeover_hours\":2}}",
    )
    done = time.date(Clock.now() - 24h * (100 + i % 60))
    put(api, "/vehicles/E{i}/services/oil", "\{\"date\":\"{done}\",\"miles\":0,\"pump_hours\":0}")
  }
}

fn main() {
  url = settings.url("URL") else panic("URL isn't set")
  var api = web.Client { site: web.site(url) }, server = start()
  token = api.post_json<Session>("/login", login).token
  api.auth = web.bearer_from_secret(copy token, url)
  register_fleet(api)
  planned = api.get_json<Calendar>("/calendar").planned
  if planned.size != engines or planned.any(visit => visit.late) {
    panic("a visit is missing or late")
  }

  // What the breakdown did is really on the disk.
  outage = api.post_json<Outage>("/vehicles/E0/breakdown", `{"problem":"gearbox"}`)
  _ = exec.stop(server, :kill, 0s)
  server = start()
  revised = api.get_json<Revision>("/revisions/1").calendar
  if revised.out_of_service != [outage] { panic("the breakdown is lost") }
  if revised.planned.filter(visit => visit.late) != [Visit { vehicle: "E0", late: true }] {
    panic("only the broken engine's visit should be held up")
  }

  if exec.stop(server, :term, 10s) is not :exited(0) { panic("the server didn't stop cleanly") }
}
