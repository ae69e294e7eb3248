// The routes by which the chief describes the department. A PUT adds an entry or replaces it.
import error
import server/http { Request, Response, SignedIn, Staff }
import server/store
import server/verbs { Verbs }
import /src/fleet { Bay, Mechanic, Name, Station, Vehicle }
import /src/logbook { Logbook }
import /src/state { database }
import /src/workshop

pub fn add_routes(edit router: http.Router<Text>) {
  router.read("GET /stations", (_: SignedIn<Text>) => database.state().stations.all().to_map())

  // allow(mass-assignment): the chief sets every field of a station.
  router.write("PUT /stations/:id", put_station)
  router.write("DELETE /stations/:id", delete_station)

  router.read("GET /vehicles", (_: SignedIn<Text>) => database.state().vehicles.all().to_map())

  // allow(mass-assignment): the chief sets every field of a vehicle.
  router.write("PUT /vehicles/:id", put_vehicle)
  router.write("DELETE /vehicles/:id", delete_vehicle)

  router.read("GET /bays", (_: SignedIn<Text>) => database.state().bays.all().to_map())

  // allow(mass-assignment): the chief sets every field of a bay.
  router.write("PUT /bays/:id", put_bay)
  router.write("DELETE /bays/:id", delete_bay)

  router.read("GET /mechanics", (_: Staff<Text>) => database.state().mechanics.all().to_map())

  // allow(mass-assignment): the chief sets every field of a mechanic.
  router.write("PUT /mechanics/:id", put_mechanic)
  router.write("DELETE /mechanics/:id", delete_mechanic)
}

fn remove_existing<V: Copy + Owned>(edit register: store.Table<Text, V>, id: Str) {
  if not register.has(id) { fail error.not_found() }
  register.remove(id)
}

fn put_station(chief: Staff<Text>, request: Request, id: Name, station: Station) -> Response {
  workshop.write(request, chief, (state, _, _) => {
    state.stations.put(id, station)
    http.json_of(200, station)
  })
}

fn delete_station(chief: Staff<Text>, request: Request, id: Name) -> Response {
  workshop.write(request, chief, (state, _, _) => {
    remove_existing(edit state.stations, id)
    http.empty(204)
  })
}

fn put_vehicle(chief: Staff<Text>, request: Request, id: Name, vehicle: Vehicle) -> Response {
  workshop.write(request, chief, (state, _, _) => {
    if state.outages.has(id) and state.vehicles.get(id)?.posting != vehicle.posting {
      fail error.conflict("A vehicle keeps its posting until it's back in service.", "in_use")
    }

    state.vehicles.put(id, vehicle)
    if not state.logbooks.has(id) { state.logbooks.insert(id, Logbook {}) }
    http.json_of(200, vehicle)
  })
}

fn delete_vehicle(chief: Staff<Text>, request: Request, id: Name) -> Response {
  workshop.write(request, chief, (state, _, _) => {
    remove_existing(edit state.vehicles, id)
    state.logbooks.remove(id)
    _ = state.history.remove_range(:under(id))
    http.empty(204)
  })
}

fn put_bay(chief: Staff<Text>, request: Request, id: Name, bay: Bay) -> Response {
  workshop.write(request, chief, (state, _, _) => {
    state.bays.put(id, bay)
    http.json_of(200, bay)
  })
}

fn delete_bay(chief: Staff<Text>, request: Request, id: Name) -> Response {
  workshop.write(request, chief, (state, _, _) => {
    remove_existing(edit state.bays, id)
    http.empty(204)
  })
}

fn put_mechanic(chief: Staff<Text>, request: Request, id: Name, mechanic: Mechanic) -> Response {
  workshop.write(request, chief, (state, _, _) => {
    state.mechanics.put(id, mechanic)
    http.json_of(200, mechanic)
  })
}

fn delete_mechanic(chief: Staff<Text>, request: Request, id: Name) -> Response {
  workshop.write(request, chief, (state, _, _) => {
    if not state.mechanics.has(id) { fail error.not_found() }
    state.remove_mechanic(id)
    http.empty(204)
  })
}
