// The routes for projects.
import json { Json }
import server/http { Created, Reply, Request, Response, SignedIn }
import server/private_rows { Private }
import server/verbs { Verbs }
import ./access
import ./paging { Page, Wanted }
import ./quotas
import ./state { database, Name, Project, Seat, Stage }

pub fn add_routes(edit router: http.Router<Text>) {
  router.write("POST /projects", create)
  router.read("GET /projects", list)
  router.read("GET /projects/:project", show)
}

data NewProject is Json { name: Name }
data ProjectView is Json { id: Text, name: Text, stage: Stage }

fn view(id: Str, project: Project) -> ProjectView {
  ProjectView { id, name: project.name, stage: project.stage }
}

fn create(caller: SignedIn<Text>, request: Request, new: NewProject) -> Response {
  database.write(request, caller, (state, tx) => {
    created = state.projects.count_by(it => it.creator, tx.user_id)
    quotas.check_room(created, quotas.projects_per_creator, "You have created too many projects.")

    id = tx.new_id()
    project = Project { name: new.name, created_by: tx.user_id }
    creator = tx.members.get(tx.user_id) else panic("a signed-in caller is a member")
    state.projects.insert(id, Private(id, project))
    state.team.insert((id, tx.user_id), Private(id, Seat { name: creator.name, role: :curator }))
    Created(view(id, project)).respond()
  })
}

fn list(caller: SignedIn<Text>, request: Request, wanted: Wanted) -> Page<ProjectView> {
  database.read(request, state => {
    seats = state.team.all_with_key(it => it.member, caller.id)
    page = seats.page(wanted.from, wanted.limit, ((id, _), _) => {
      view(id, access.viewer_for(state, caller, id).project(state))
    })

    Page { items: page.items, next: page.next }
  })
}

fn show(caller: SignedIn<Text>, request: Request, project: Str) -> ProjectView {
  database.read(
    request,
    state => view(project, access.viewer_for(state, caller, project).project(state)),
  )
}
