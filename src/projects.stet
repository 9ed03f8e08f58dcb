// The routes for projects.
import json { Json }
import server/http { Created, Reply, Request, Response, SignedIn }
import server/private_rows { Private }
import server/verbs { Verbs }
import ./quotas
import ./state { database, Name, Project }

pub fn add_routes(edit router: http.Router<Text>) { router.write("POST /projects", create) }

data NewProject is Json { name: Name }
data ProjectView is Json { id: Text, name: Text }

fn create(caller: SignedIn<Text>, request: Request, new: NewProject) -> Response {
  database.write(request, caller, (state, tx) => {
    created = state.projects.count_by(it => it.creator, tx.user_id)
    quotas.check_room(created, quotas.projects_per_creator, "You have created too many projects.")

    id = tx.new_id()
    state.projects.insert(id, Private(id, Project { name: new.name, created_by: tx.user_id }))
    Created(ProjectView { id, name: new.name }).respond()
  })
}
