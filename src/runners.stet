// The routes for the keys that a project's CI runners sign in with.
import json { Json }
import server/account
import server/api_keys
import server/http { Request, Response, SignedIn }
import server/members
import server/verbs { Verbs }
import ./access
import ./state { database }

pub fn add_routes(edit router: http.Router<Text>) {
  router.with(members.slow, group => group.write("POST /projects/:project/keys", create))
  router.read("GET /projects/:project/keys", list)
  router.write("DELETE /projects/:project/keys/:key", revoke)
}

// The id that the library gives to a caller who signs in with this key.
fn runner_id(key: Str) -> Text { "key:{key}" }

data NewKey is Json { label: Text, password: account.Password? }

// A key outlasts a session, so ten minutes after logging in this takes the caller's password.
fn create(caller: SignedIn<Text>, request: Request, project: Str, new: NewKey) -> Response {
  claim before api_keys.create(rights: rights) {
    rights is :team(id) and access.admit(project: id, action: :manage) returned _
  }

  // The library may refuse before it calls `respond`, where the caller's seat is checked again.
  _ = access.admit(database.state(), caller, project, :manage)
  api_keys.create(
    request,
    caller,
    new.password,
    new.label,
    database,
    password_grace: 10m,
    respond: (state, tx, key) => {
      _ = access.admit_writer(state, tx, project, :manage)
      state.seats.put((project, runner_id(key.id)), :runner)
      http.json(201, json.encode(key))
    },
    rights: :team(project),
  )
}

data KeyList is Json { keys: List<api_keys.Key> }

fn list(caller: SignedIn<Text>, project: Str) -> KeyList {
  claim before api_keys.list(_, owner) {
    owner is :team(id) and access.admit(project: id, action: :manage) returned _
  }

  viewer = access.admit(database.state(), caller, project, :manage)
  KeyList { keys: api_keys.list(database.members(), :team(viewer.project_id())) }
}

fn revoke(caller: SignedIn<Text>, request: Request, project: Str, key: Str) -> Response {
  claim before api_keys.revoke(_, owner, _) {
    owner is :team(id) and access.admit_writer(project: id, action: :manage) returned _
  }

  database.write(request, caller, (state, tx) => {
    _ = access.admit_writer(state, tx, project, :manage)
    api_keys.revoke(edit tx, :team(project), key)
    state.seats.remove((project, runner_id(key)))
    http.empty(204)
  })
}
