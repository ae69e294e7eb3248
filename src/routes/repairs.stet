// The routes by which the chief orders a repair, and withdraws the order.
import json { Json }
import server/http { Request, Response, Staff }
import server/verbs { Verbs }
import /src/fleet { Day, Name }
import /src/repairs { Order }
import /src/services { WorkHours }
import /src/workshop
import ./outage_edits { edit_outages, show_work }

pub fn add_routes(edit router: http.Router<Text>) {
  router.write("PUT /vehicles/:id/repair", place_order)
  router.write("DELETE /vehicles/:id/repair", withdraw)
}

data NewOrder is Json {
  work_hours: WorkHours,
  not_before: Day? = none,
  perform: List<Name>? = none,
}

fn place_order(chief: Staff<Text>, request: Request, id: Name, sent: NewOrder) -> Response {
  perform = sent.perform.map(names => names.map(name => Text(name))) else []
  order = Order { work_hours: sent.work_hours, not_before: sent.not_before, perform }
  workshop.write_then(
    request,
    chief,
    (state, _, now) => {
      catalog = state.catalog()
      edit_outages(
        edit state,
        id,
        fleet => repairs.place_order(edit fleet, catalog, id, order, now),
      )
    },
    (_, state, now) => show_work(state, id, now),
  )
}

fn withdraw(chief: Staff<Text>, request: Request, id: Name) -> Response {
  workshop.write(request, chief, (state, _, _) => {
    edit_outages(edit state, id, fleet => repairs.withdraw(edit fleet, id))
    http.empty(204)
  })
}
