// The routes for projects.
import json { Json }
import server/http { Created, Reply, Request, Response, SignedIn }
import server/private_rows { Private }
import server/verbs { Verbs }
import ./state { database, Project, ProjectName }

pub fn add_routes(edit router: http.Router<Text>) { router.write("POST /projects", create) }

data NewProject is Json { name: ProjectName }
data ProjectView is Json { id: Text, name: Text }

fn create(caller: SignedIn<Text>, request: Request, new: NewProject) -> Response {
  database.write(request, caller, (state, tx) => {
    id = tx.new_id()
    state.projects.insert(id, Private(id, Project { name: new.name }))
    Created(ProjectView { id, name: new.name }).respond()
  })
}
