// The routes that show the calendar.
import server/http { Request, SignedIn }
import server/verbs { Verbs }
import /src/state { database }
import /src/views { CalendarView }
import /src/workshop

pub fn add_routes(edit router: http.Router<Text>) { router.read("GET /calendar", show_calendar) }

fn show_calendar(_: SignedIn<Text>, request: Request) -> CalendarView {
  today = workshop.local(Clock.now()).today
  database.read(request, state => views.calendar_view(state.calendar(today)))
}
