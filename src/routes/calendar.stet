// The routes that show the calendar, and the chief's inbox of revised ones.
import error
import json { Json }
import server/http { Request, SignedIn, Staff }
import server/verbs { Verbs }
import /src/state { State, database }
import /src/views { CalendarView, RevisionView, Undated }
import /src/wear
import /src/workshop

pub fn add_routes(edit router: http.Router<Text>) {
  router.read("GET /calendar", show_calendar)
  router.read("GET /revisions", list_revisions)
  router.read("GET /revisions/:id", show_revision)
}

fn show_calendar(_: SignedIn<Text>, request: Request) -> CalendarView {
  today = workshop.local(Clock.now()).today
  database.read(request, state => CalendarView {
    ..views.calendar_view(state.calendar(today)),
    undated: all_undated(state),
  })
}

// In order of vehicle, and then of service.
fn all_undated(state: State) -> List<Undated> {
  claim every vehicle: Text {
    if state.logbooks.row(vehicle) is some(book) {
      every service in wear.undated(state.catalog(), book) {
        result.has(Undated { vehicle, service })
      }
    }
  }

  claim every it in result {
    state.logbooks.row(it.vehicle) is some(book)
      and wear.undated(state.catalog(), book).has(it.service)
  }

  catalog = state.catalog()
  var found = List<Undated>()
  for row in state.logbooks.all() {
    invariant every id: Text {
      if state.logbooks.row(id) is some(book) and not _rest.rows_left().has(id) {
        every service in wear.undated(catalog, book) { found.has(Undated { vehicle: id, service }) }
      }
    }

    vehicle = row.key()
    found.append(wear.undated(catalog, row.value()).map(service => Undated { vehicle, service }))
  }

  found
}

// A client that polls passes the last id that it has seen.
data Unseen is http.Query { after: Int = 0 }
data Summary is Json { id: Int, at: Moment, because_of: List<Text>, visits_moved: Int }

fn list_revisions(_: Staff<Text>, request: Request, unseen: Unseen) -> List<Summary> {
  database.read(request, state => {
    var found = List<Summary>()
    for row in state.revisions.all().after(unseen.after) {
      revision = row.value()
      found.push(Summary {
        id: row.key(),
        at: revision.at,
        because_of: revision.because_of,
        visits_moved: revision.moves.size,
      })
    }

    found
  })
}

fn show_revision(_: Staff<Text>, request: Request, id: Int) -> RevisionView {
  database.read(request, state => views.revision_view(id, error.found(state.revisions.get(id))))
}
