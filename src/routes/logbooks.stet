// The routes for a vehicle's readings, and for the services that it needs.
import error
import json { Json }
import server/http { Request, Response, SignedIn, Staff }
import server/saved_state { Tx }
import server/verbs { Verbs }
import /src/fleet { Day, Name }
import /src/logbook { Reading, Refusal }
import /src/services { Miles, PumpHours }
import /src/state { Completed, State, chief_role, database }
import /src/wear { Job }
import /src/workshop
import ./services as service_routes

pub fn add_routes(edit router: http.Router<Text>) {
  router.read("GET /vehicles/:id/logbook", show_logbook)
  router.write("POST /vehicles/:id/readings", add_reading)

  // allow(mass-assignment): the chief sets every field of the reading at a last service.
  router.write("PUT /vehicles/:id/services/:service", put_last_done)
  router.write("DELETE /vehicles/:id/services/:service", delete_last_done)
}

pub fn explain(refusal: Refusal) -> error.Error {
  match refusal {
    :in_the_future => error.bad_request("That date hasn't come yet.", "in_the_future")
    :runs_backward => error.conflict(
      "A meter would run backward. Correct the other day's reading if that's the wrong one.",
      "runs_backward",
    )
    :against_service(service, date) => {
      // A service's name is safe to log, since it's a `Name` that the chief registered.
      against = error.any_text("the last {service} service, on {date}")
      error.conflict(
        "A meter would run backward against {against}. The chief can correct that if it's wrong.",
        "runs_backward",
      )
    }
  }
}

// Fails unless the vehicle exists and the caller may report on it.
pub fn check_reporter(state: State, tx: Tx, vehicle: Str) {
  if not state.vehicles.has(vehicle) { fail error.not_found() }
  if not state.may_report(tx, vehicle) {
    fail error.forbidden("That vehicle isn't at your station.", "other_station")
  }
}

data LogbookView is Json {
  due: List<Job>,
  undated: List<Text>,
  last_done: Map<Text, Reading>,
  readings: List<Reading>,
}

fn view(state: State, vehicle: Str) -> LogbookView {
  book = error.found(state.logbooks.get(vehicle))
  catalog = state.catalog()
  LogbookView {
    due: wear.project(catalog, book),
    undated: wear.undated(catalog, book),
    last_done: book.last_done,
    readings: book.readings,
  }
}

fn show_logbook(_: SignedIn<Text>, id: Name) -> LogbookView { view(database.state(), id) }

// With no date, it's today's.
data NewReading is Json { date: Day? = none, miles: Miles, pump_hours: PumpHours }

fn add_reading(caller: SignedIn<Text>, request: Request, id: Name, new: NewReading) -> Response {
  workshop.write(request, caller, (state, tx, now) => {
    check_reporter(state, tx, id)
    reading = Reading {
      date: new.date else now.today,
      miles: new.miles,
      pump_hours: new.pump_hours,
    }

    var book = state.logbook(id)
    book.record(reading, now.today) catch refusal { fail explain(refusal) }
    state.logbooks.put(id, book)
    if tx.role >= chief_role { correct_visits(edit state, id, reading) }
    http.json_of(200, view(state, id))
  })
}

// Lowers the vehicle's last services and history from the reading's day to that reading.
fn correct_visits(edit state: State, vehicle: Text, sent: Reading) {
  claim (old state).logbooks.row(vehicle) is some(before)
    and state.logbooks.row(vehicle) is some(book)
    and book.readings == before.readings
    and every service: Text {
      match before.last_done.get(service) {
        some(was) => book.last_done.get(service) is some(done) and done.is_lowered(was, sent)
        none => not book.last_done.has(service)
      }
    }

  claim state.logbooks.differs_only_at((old state).logbooks, vehicle)
  claim every key: (Text, Int) {
    if key.0 == vehicle and (old state).history.row(key) is some(was) {
      state.history.row(key) is some(visit)
        and visit == Completed { ..was, reading: visit.reading }
        and visit.reading.is_lowered(was.reading, sent)
    } else {
      state.history.row(key) == (old state).history.row(key)
    }
  }

  var book = state.logbook(vehicle)
  for _, edit done in book.last_done { done = done.lowered_to(sent) }
  state.logbooks.put(vehicle, book)

  spec saved = state.history
  keys = state.history.keys_in(:under(vehicle))
  for done, key in keys {
    invariant every other: (Text, Int) {
      if keys[..done].has(other) and saved.row(other) is some(was) {
        state.history.row(other) == some(Completed { ..was, reading: was.reading.lowered_to(sent) })
      } else {
        state.history.row(other) == saved.row(other)
      }
    }

    visit = state.history.get(key) else panic("that key was just listed")
    reading = visit.reading.lowered_to(sent)
    if reading != visit.reading { state.history.put(key, Completed { ..visit, reading }) }
  }
}

fn put_last_done(
  chief: Staff<Text>,
  request: Request,
  id: Name,
  service: Name,
  done: Reading,
) -> Response {
  workshop.write(request, chief, (state, _, now) => {
    var book = error.found(state.logbooks.get(id))
    if not state.services.has(service) { fail error.not_found() }
    book.set_last_done(service, done, now.today) catch refusal { fail explain(refusal) }

    state.logbooks.put(id, book)
    http.json_of(200, view(state, id))
  })
}

fn delete_last_done(chief: Staff<Text>, request: Request, id: Name, service: Name) -> Response {
  workshop.write(request, chief, (state, _, _) => {
    book = error.found(state.logbooks.get(id))
    if not book.last_done.has(service) { fail error.not_found() }
    state.unschedule(id, service) catch refusal { fail service_routes.explain(refusal) }
    http.empty(204)
  })
}
