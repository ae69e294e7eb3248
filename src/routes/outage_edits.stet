// What the routes for visits, breakdowns and repairs share: their edit, its refusals and a reply.
import error
import server/http { Response }
import /src/fleet { Fleet }
import /src/outages { Refusal }
import /src/shop_time { Now }
import /src/state { State }
import /src/views

// Edits the outages for a vehicle that exists, and turns a refusal into the client's error.
pub fn edit_outages(edit state: State, vehicle: Str, make_edit: fn(edit Fleet) fails Refusal) {
  // So ordering, withdrawing or dropping a repair resets nothing, and leaves no history. Nor does
  // starting work, or giving it to another mechanic.
  claim identical(state, State { ..old state, outages: state.outages })

  if not state.vehicles.has(vehicle) { fail error.not_found() }
  var fleet = state.fleet()
  make_edit(edit fleet) catch refusal { fail explain(refusal) }
  state.set_outages(fleet.outages)
}

pub fn explain(refusal: Refusal) -> error.Error {
  match refusal {
    :already_out => error.conflict("That vehicle is out of service already.", "already_out")
    :lent_out => error.conflict("That reserve is standing in at a station.", "lent_out")
    :stand_in_busy => error.conflict("The stand-in isn't free yet.", "stand_in_busy")
    :bay_busy => error.conflict("The bay isn't free yet.", "bay_busy")
    :mechanic_busy => error.conflict("The mechanic is busy or on leave.", "mechanic_busy")
    :not_planned => error.conflict("No visit is planned.", "not_planned")
    :not_booked => error.conflict("The visit couldn't be booked.", "not_booked")
    :not_in_shop => error.conflict("That vehicle isn't in the shop.", "not_in_shop")
    :not_broken_down => error.conflict("That vehicle isn't broken down.", "not_broken_down")
    :on_order => error.conflict("Its repair's booking gives that date.", "in_use")
    :not_on_order => error.not_found()
    :being_repaired => error.conflict("Its repair has started. Complete or withdraw it.", "in_use")
    :unknown_service => error.conflict("One of those services doesn't exist.", "unknown_service")
    :unknown_mechanic => error.conflict("That mechanic doesn't exist.", "unknown_mechanic")
    :in_the_past => error.bad_request("That date has passed.", "in_the_past")
  }
}

// The vehicle's repair or its visit under way, as the calendar shows it.
pub fn show_work(state: State, vehicle: Str, now: Now) -> Response {
  outage = state.outages.get(vehicle) else panic("it's out of service")
  if views.in_shop_view(vehicle, outage, now.today) is some(visit) {
    return http.json_of(200, visit)
  }

  http.json_of(200, views.repair_view(vehicle, outage, now.today) else panic("it's on order"))
}
