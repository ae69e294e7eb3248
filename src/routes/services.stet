// The routes for the catalog of services.
import error
import server/http { Request, Response, SignedIn, Staff }
import server/verbs { Verbs }
import /src/fleet { Name }
import /src/services { Refusal, Service }
import /src/state { database }
import /src/workshop

pub fn add_routes(edit router: http.Router<Text>) {
  router.read("GET /services", (_: SignedIn<Text>) => database.state().catalog().services)

  // allow(mass-assignment): the chief sets every field of a service.
  router.write("PUT /services/:id", put_service)
  router.write("DELETE /services/:id", delete_service)
}

pub fn explain(refusal: Refusal) -> error.Error {
  match refusal {
    :unknown_service =>
      error.conflict("It includes a service that doesn't exist.", "unknown_service")
    :includes_itself => error.bad_request("A service can't include itself.", "includes_itself")
    :is_included => error.conflict("Another service includes this one.", "is_included")
    :under_way =>
      error.conflict("That would change what a repair or a visit under way will reset.", "in_use")
  }
}

fn put_service(chief: Staff<Text>, request: Request, id: Name, given: Service) -> Response {
  workshop.write(request, chief, (state, _, _) => {
    service = state.define_service(id, given) catch refusal { fail explain(refusal) }
    http.json_of(200, service)
  })
}

fn delete_service(chief: Staff<Text>, request: Request, id: Name) -> Response {
  workshop.write(request, chief, (state, _, _) => {
    if not state.services.has(id) { fail error.not_found() }
    if state.catalog().is_included(id) { fail explain(:is_included) }
    is_scheduled = state.logbooks.all().values().any(book => book.last_done.has(id))
    if is_scheduled or state.is_under_way(id) {
      fail error.conflict("A vehicle still needs this service.", "in_use")
    }

    state.services.remove(id)
    http.empty(204)
  })
}
