// The routes for a vehicle's readings, and for the services that it needs.
import error
import json { Json }
import server/http { Request, Response, SignedIn, Staff }
import server/saved_state { Tx }
import server/verbs { Verbs }
import /src/fleet { Day, Name }
import /src/logbook { Reading, Refusal }
import /src/services { Miles, PumpHours }
import /src/state { State, database }
import /src/wear { Job }
import /src/workshop
import ./services as service_routes

pub fn add_routes(edit router: http.Router<Text>) {
  router.read("GET /vehicles/:id/logbook", show_logbook)
  router.write("POST /vehicles/:id/readings", add_reading)

  // allow(mass-assignment): the chief sets every field of the reading at a last service.
  router.write("PUT /vehicles/:id/services/:service", put_last_done)
  router.write("DELETE /vehicles/:id/services/:service", delete_last_done)
}

pub fn explain(refusal: Refusal) -> error.Error {
  match refusal {
    :in_the_future => error.bad_request("That date hasn't come yet.", "in_the_future")
    :runs_backward => error.conflict(
      "A meter would run backward. Correct the other day's reading if that's the wrong one.",
      "runs_backward",
    )
  }
}

// Fails unless the vehicle exists and the caller may report on it.
pub fn check_reporter(state: State, tx: Tx, vehicle: Str) {
  if not state.vehicles.has(vehicle) { fail error.not_found() }
  if not state.may_report(tx, vehicle) {
    fail error.forbidden("That vehicle isn't at your station.", "other_station")
  }
}

data LogbookView is Json { due: List<Job>, last_done: Map<Text, Reading>, readings: List<Reading> }

fn view(state: State, vehicle: Str) -> LogbookView {
  book = error.found(state.logbooks.get(vehicle))
  LogbookView {
    due: wear.project(state.catalog(), book),
    last_done: book.last_done,
    readings: book.readings,
  }
}

fn show_logbook(_: SignedIn<Text>, id: Name) -> LogbookView { view(database.state(), id) }

// With no date, it's today's.
data NewReading is Json { date: Day? = none, miles: Miles, pump_hours: PumpHours }

fn add_reading(caller: SignedIn<Text>, request: Request, id: Name, new: NewReading) -> Response {
  workshop.write(request, caller, (state, tx, now) => {
    check_reporter(state, tx, id)
    reading = Reading {
      date: new.date else now.today,
      miles: new.miles,
      pump_hours: new.pump_hours,
    }

    var book = state.logbook(id)
    book.record(reading, now.today) catch refusal { fail explain(refusal) }
    state.logbooks.put(id, book)
    http.json_of(200, view(state, id))
  })
}

fn put_last_done(
  chief: Staff<Text>,
  request: Request,
  id: Name,
  service: Name,
  done: Reading,
) -> Response {
  workshop.write(request, chief, (state, _, now) => {
    var book = error.found(state.logbooks.get(id))
    if not state.services.has(service) { fail error.not_found() }
    book.set_last_done(service, done, now.today) catch refusal { fail explain(refusal) }

    state.logbooks.put(id, book)
    http.json_of(200, view(state, id))
  })
}

fn delete_last_done(chief: Staff<Text>, request: Request, id: Name, service: Name) -> Response {
  workshop.write(request, chief, (state, _, _) => {
    book = error.found(state.logbooks.get(id))
    if not book.last_done.has(service) { fail error.not_found() }
    state.unschedule(id, service) catch refusal { fail service_routes.explain(refusal) }
    http.empty(204)
  })
}
