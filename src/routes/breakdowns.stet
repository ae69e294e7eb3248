// The routes for a breakdown, from the crew's report to the chief's word that it's repaired.
import error
import json { Json }
import server/http { Created, Reply, Request, Response, SignedIn, Staff }
import server/verbs { Verbs }
import /src/breakdowns
import /src/fleet { Day, Name }
import /src/outages { Breakdown }
import /src/state { State }
import /src/views
import /src/workshop
import ./logbooks
import ./outage_edits { edit_outages }

pub fn add_routes(edit router: http.Router<Text>) {
  router.write("POST /vehicles/:id/breakdown", report)
  router.write("PATCH /vehicles/:id/breakdown", change_estimate)
  router.write("DELETE /vehicles/:id/breakdown", mark_repaired)
}

fn view(state: State, vehicle: Str) -> views.OutageView {
  views.outage_view(vehicle, state.outages.get(vehicle) else panic("it's broken down"))
}

type Problem = Text where 1 <= it.size <= 1_000
data Report is Json { problem: Problem, expected_back: Day? = none }

fn report(caller: SignedIn<Text>, request: Request, id: Name, sent: Report) -> Response {
  workshop.write(request, caller, (state, tx, now) => {
    logbooks.check_reporter(state, tx, id)
    breakdown = Breakdown { problem: sent.problem, expected_back: sent.expected_back }
    edit_outages(edit state, id, fleet => breakdowns.break_down(edit fleet, id, breakdown, now))
    Created(view(state, id)).respond()
  })
}

// A null withdraws the estimate.
data Estimate is Json { expected_back: Day?? }

fn change_estimate(chief: Staff<Text>, request: Request, id: Name, sent: Estimate) -> Response {
  date = error.check_field("expected_back", sent.expected_back, "is needed")
  workshop.write(request, chief, (state, _, now) => {
    edit_outages(edit state, id, fleet => breakdowns.expect_back(edit fleet, id, date, now))
    http.json_of(200, view(state, id))
  })
}

fn mark_repaired(chief: Staff<Text>, request: Request, id: Name) -> Response {
  workshop.write(request, chief, (state, _, now) => {
    edit_outages(edit state, id, fleet => breakdowns.mark_repaired(edit fleet, id, now))
    http.empty(204)
  })
}
