// The routes by which the chief starts, reassigns and completes a vehicle's visit or its repair.
import error
import json { Json }
import time
import server/http { Request, Response, SignedIn, Staff }
import server/verbs { Verbs }
import /src/fleet { Name }
import /src/logbook { Reading }
import /src/services { Miles, PumpHours }
import /src/shop_floor
import /src/shop_time { Now }
import /src/state { Completed, State, database }
import /src/under_way { UnderWay }
import /src/wear
import /src/workshop
import ./logbooks
import ./outage_edits { edit_outages, explain, show_work }

pub fn add_routes(edit router: http.Router<Text>) {
  router.write("POST /vehicles/:id/start", start)
  router.write("PUT /vehicles/:id/mechanic", reassign)
  router.write("POST /vehicles/:id/complete", complete)
  router.read("GET /vehicles/:id/history", show_history)
}

fn start(chief: Staff<Text>, request: Request, id: Name) -> Response {
  workshop.write(request, chief, (state, _, now) => {
    next_visit = state.next_visit(id)
    edit_outages(edit state, id, fleet => shop_floor.start(edit fleet, id, next_visit, now))
    show_work(state, id, now)
  })
}

data Assignment is Json { mechanic: Name }

fn reassign(chief: Staff<Text>, request: Request, id: Name, sent: Assignment) -> Response {
  workshop.write_then(
    request,
    chief,
    (state, _, now) => {
      edit_outages(edit state, id, fleet => shop_floor.reassign(edit fleet, id, sent.mechanic, now))
    },
    (_, state, now) => show_work(state, id, now),
  )
}

// The meters as the vehicle leaves the bay. `performed` is for when the work wasn't what was
// planned.
data Completion is Json { miles: Miles, pump_hours: PumpHours, performed: List<Name>? = none }

fn complete(chief: Staff<Text>, request: Request, id: Name, completion: Completion) -> Response {
  claim before record_visit(_, vehicle, sent, _) { vehicle == id and sent == completion }

  workshop.write(request, chief, (state, _, now) => {
    http.json_of(200, record_visit(edit state, id, completion, now))
  })
}

// The chief said that this service was performed, or else said nothing and it was the one planned.
spec fn was_performed(service: Text, completion: Completion, under_way: UnderWay) -> Bool {
  names = completion.performed else return under_way.perform.has(service)
  any name in names { name == service }
}

// One of those that were performed is this service, or lists it as a part.
spec fn was_done(service: Text, state: State, completion: Completion, under_way: UnderWay) -> Bool {
  any major: Text {
    was_performed(major, completion, under_way)
      and (major == service
        or (state.services.row(major) is some(its)
          and any minor in its.includes { minor == service }))
  }
}

fn record_visit(edit state: State, id: Str, completion: Completion, now: Now) -> Completed {
  // Exactly the services that were done start again from today's meters, and the reply lists them.
  claim if succeeds {
    (old state).outages.row(id)?.under_way() is some(under_way)
      and (old state).logbooks.row(id) is some(was)
      and state.logbooks.row(id) is some(book)
      and every service: Text {
        is_reset =
          was.last_done.has(service) and was_done(service, old state, completion, under_way)
        result.reset.has(service) == is_reset
          and book.last_done.get(service)
            == if is_reset { some(result.reading) } else { was.last_done.get(service) }
      }
  }

  claim if succeeds {
    result.reading.date == now.today
      and result.reading.miles == completion.miles
      and result.reading.pump_hours == completion.pump_hours
      and (old state).outages.row(id)?.under_way()?.mechanic == some(result.mechanic)
      and result.repair == (old state).outages.row(id)?.breakdown()?.problem
      and state.history.row((id, (old state).history.count_under(id))) == some(result)
      and state.logbooks.differs_only_at((old state).logbooks, id)
  }

  // The history flags a visit that came after a service's time was up.
  claim if succeeds {
    every service in result.reset {
      if (old state).logbooks.row(id)?.last_done.get(service) is some(done)
          and state.services.row(service)?.every_days is some(days)
          and time.days_between(done.date, now.today) > days {
        result.late
      }
    }
  }

  // Work under way can be completed, with services that exist and meters that haven't run
  // backward.
  claim every reading: Reading {
    if (old state).outages.row(id)?.under_way() is some(under_way)
        and (old state).logbooks.row(id) is some(was)
        and (reading.date, reading.miles, reading.pump_hours)
          == (now.today, completion.miles, completion.pump_hours)
        and was.allows(reading)
        and (every service: Text {
          if was_performed(service, completion, under_way) {
            (old state).services.row(service) is not none
          }
        }) {
      succeeds
    }
  }

  var book = error.found(state.logbooks.get(id)), fleet = state.fleet()
  problem = state.outages.get(id)?.breakdown()?.problem
  under_way = shop_floor.finish_work(edit fleet, id, now) catch refusal { fail explain(refusal) }
  performed: List<Text> =
    completion.performed.map(names => names.map(name => Text(name))) else under_way.perform
  catalog = state.catalog()
  if not performed.all(service => catalog.services.has(service)) { fail explain(:unknown_service) }

  // The last reading may be what shows that an interval was overrun.
  reading = Reading { date: now.today, miles: completion.miles, pump_hours: completion.pump_hours }

  book.record(reading, now.today) catch refusal { fail logbooks.explain(refusal) }
  late = wear.project(catalog, book)
    .any(job => catalog.resets(performed, job.service) and job.due < now.today)

  book.complete(catalog, performed, reading) catch refusal { fail logbooks.explain(refusal) }
  reset = book.last_done.keys().filter(service => catalog.resets(performed, service))
  completed = Completed {
    reading,
    performed,
    reset,
    late,
    bay: under_way.bay,
    mechanic: under_way.mechanic,
    repair: problem,
  }

  state.logbooks.put(id, book)
  state.set_outages(fleet.outages)
  state.history.insert((id, state.history.count_under(id)), completed)
  completed
}

pub type PageSize = Int where 1 <= it <= 200
pub data Paging is http.Query { from: Text = "", limit: PageSize = 50 }

data History is Json { visits: List<Completed>, next: Text? }

fn show_history(_: SignedIn<Text>, request: Request, id: Name, paging: Paging) -> History {
  database.read(request, state => {
    if not state.vehicles.has(id) { fail error.not_found() }
    page =
      state.history.all().under(id).reversed().page(paging.from, paging.limit, (_, visit) => visit)
    History { visits: page.items, next: page.next }
  })
}
