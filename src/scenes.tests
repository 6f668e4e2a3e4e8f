// Steps that the tests of routes share. They run the real server on a simulated network and disk.
import json
import server/scenarios { Reply, TestClient, anonymous, as_user }
import ./main

pub fn with_server(scene: fn()) { scenarios.run(main.main, scene) }

pub fn sign_up(name: Str) -> TestClient {
  as_user(name).with_login(anonymous().post("/join", "name={name}&password={name}+password", :form))
}

// A project, whose routes are under `url`, and its maintainer.
pub data Team { url: Text, maintainer: TestClient }

pub fn new_team(name: Str) -> Team {
  maintainer = sign_up(name)
  id = maintainer.post("/projects", json.object().put("name", name).finish()).text_at("id")
  Team { url: "/projects/{id}", maintainer }
}

pub fn Team.set_member(self, name: Str, role: Str) -> Reply {
  @maintainer.post("{@url}/members", json.object().put("name", name).put("role", role).finish())
}
