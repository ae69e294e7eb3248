// The routes by which the chief describes the department. A PUT adds an entry or replaces it.
import server/http { Request, Response, Staff }
import server/verbs { Verbs }
import /src/fleet { Name, Station }
import /src/state { database }

pub fn add_routes(edit router: http.Router<Text>) {
  // allow(mass-assignment): the chief sets every field of a station.
  router.write("PUT /stations/:id", put_station)
}

fn put_station(chief: Staff<Text>, request: Request, id: Name, station: Station) -> Response {
  database.write(request, chief, (state, _) => {
    state.stations.put(id, station)
    http.json_of(200, station)
  })
}
