// The routes for a project's team.
import error
import json { Json }
import server/http { Request, Response, SignedIn }
import server/private_rows { Private }
import server/verbs { Verbs }
import ./access
import ./quotas
import ./state { database, Role, Seat, State }

pub fn add_routes(edit router: http.Router<Text>) {
  router.read("GET /projects/:project/team", list)
  router.write("PUT /projects/:project/team/:name", set_role)
  router.write("DELETE /projects/:project/team/:name", remove)
}

data SeatView is Json { name: Text, role: Role }
data TeamView is Json { items: List<SeatView> }

fn list(caller: SignedIn<Text>, request: Request, project: Str) -> TeamView {
  database.read(request, state => {
    viewer = access.viewer_for(state, caller, project)
    seats = state.team.all().under(project).map(row => viewer.open(row.value()))
    TeamView { items: seats.map(seat => SeatView { name: seat.name, role: seat.role }) }
  })
}

data NewRole is Json { role: Role }

fn set_role(
  caller: SignedIn<Text>,
  request: Request,
  project: Str,
  name: Str,
  new: NewRole,
) -> Response {
  database.write(request, caller, (state, tx) => {
    access.writer_for(state, tx, project).check_curator()
    member = error.found(tx.members.by_name(name))
    if state.team.has((project, member.id)) {
      tx.allow_when_full()  // A curator can remove images then, so a demotion has to work too.
    } else {
      quotas.check_room(state.team.count_under(project), quotas.team_size, "The team is full.")
    }

    state.team.put((project, member.id), Private(project, Seat {
      name: member.name,
      role: new.role,
    }))

    check_curator_remains(state, project)
    http.json_of(200, SeatView { name: member.name, role: new.role })
  })
}

fn remove(caller: SignedIn<Text>, request: Request, project: Str, name: Str) -> Response {
  database.write(request, caller, (state, tx) => {
    access.writer_for(state, tx, project).check_curator()
    member = error.found(tx.members.by_name(name))
    if not state.team.has((project, member.id)) { fail error.not_found() }

    state.team.remove((project, member.id))
    check_curator_remains(state, project)
    tx.withhold_stored_responses(member.id)
    http.empty(204)
  })
}

fn check_curator_remains(state: State, project: Str) {
  if not state.has_curator(project) {
    fail error.conflict("A project needs a curator.", code: "last_curator")
  }
}
