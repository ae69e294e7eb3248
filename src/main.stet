// A service that books fire engines into the workshop. NOTES.md lists what must always hold.
import cores
import settings
import system
import zone
import server/auth
import server/config
import server/http
import server/members
import server/saved_state
import ./routes/accounts
import ./routes/breakdowns
import ./routes/calendar
import ./routes/logbooks
import ./routes/registers
import ./routes/repairs
import ./routes/services
import ./routes/visits
import ./state { chief_role, database }
import ./workshop

fn add_routes(edit router: http.Router<Text>) {
  accounts.add_routes(edit router)
  registers.add_routes(edit router)
  services.add_routes(edit router)
  logbooks.add_routes(edit router)
  calendar.add_routes(edit router)
  visits.add_routes(edit router)
  breakdowns.add_routes(edit router)
  repairs.add_routes(edit router)
  router.background(() => workshop.replan_regularly())
  router.health("/healthz", () => true)
}

fn sign_in(request: http.SignInRequest) -> auth.SignIn<Text> {
  members.identify_caller(request, database.members())
}

fn main() {
  system.private_file_modes()
  host = settings.host("HOST") else "127.0.0.1"
  port = settings.port("PORT") else 8080
  shop_zone = zone.local(system.time_zone())
  http_config = http.Config {
    max_body: 65_536,
    cpu: 1s,  // Every change plans the calendar, which takes a third of this at the quotas.
    staff_role: chief_role,
    logged_params: ["id"],
  }

  // Check the settings first, since opening the data may upgrade it, and that can't be undone.
  http_config.validate(host)
  with saved_state.Store = database.open(), settings.Given = settings.give(shop_zone) {
    members.add_admin_from_env("CHIEF_NAME", "CHIEF_PASSWORD", database, chief_role)
    workshop.replan_at_start()
    cores.each(config.core_count(port), _ => {
      http.serve(
        host,
        port,
        http_config,
        sign_in,
        http.coded_errors,
        add_routes,
        store: database.upkeep(),
      )
    })
  }
}
