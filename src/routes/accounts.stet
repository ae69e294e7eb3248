// Logging in and out, and the accounts that the chief gives to station crews.
import error
import json { Json }
import server/account { Password }
import server/http { Anyone, Created, NoLimit, Reply, Request, Response, SignedIn, Staff }
import server/members
import server/verbs { Verbs }
import /src/fleet { Name }
import /src/state { Crew, database }

pub fn add_routes(edit router: http.Router<Text>) {
  router.write("POST /logout", log_out)
  router.read("GET /crews", list_crews)
  router.write("DELETE /crews/:id", delete_crew)

  // These hash a password, so they get a longer time limit.
  router.with(members.slow, group => {
    group.write("POST /login", log_in)
    group.write("POST /password", change_password)
    group.write("POST /crews", add_crew)
  })
}

// server/members limits the rate of logins itself.
fn log_in(_: Anyone<NoLimit>, request: Request) -> Response {
  members.log_in_by_name(request, database)
}

fn log_out(caller: SignedIn<Text>, request: Request) -> Response {
  members.log_out(request, caller, database)
}

data PasswordChange is Json { old_password: Password, new_password: Password }

// This ends the caller's sessions, and the response has the token of a new one.
fn change_password(caller: SignedIn<Text>, request: Request, form: PasswordChange) -> Response {
  PasswordChange { old_password, new_password } = form
  members.new_password(request, caller, old_password, new_password, database, (_, member) => {
    member.to_response()
  })
}

data NewCrew is Json { name: Name, password: Text, station: Name }
data CrewView is Json { id: Text, name: Text, station: Text }

fn add_crew(chief: Staff<Text>, request: Request, new: NewCrew) -> Response {
  password = members.hash_password(new.password, database)
  database.write(request, chief, (state, tx) => {
    member = members.add_account(edit tx, new.name, password, database)
    state.crews.insert(member.id, Crew { name: member.name, station: new.station })
    Created(CrewView { id: member.id, name: member.name, station: new.station }).respond()
  })
}

fn list_crews(_: Staff<Text>) -> List<CrewView> {
  database.state().crews
    .all()
    .to_list()
    .map(((id, crew)) => { CrewView { id, name: crew.name, station: crew.station } })
}

fn delete_crew(chief: Staff<Text>, request: Request, id: Str) -> Response {
  database.write(request, chief, (state, tx) => {
    if not state.crews.has(id) { fail error.not_found() }
    state.crews.remove(id)
    members.remove_account(edit tx, id, members.as_staff(chief), database)
    http.empty(204)
  })
}
