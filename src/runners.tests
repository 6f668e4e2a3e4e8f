import server/scenarios { wait }
import ./scenes { new_team, Posted, runner_with, sign_up, Team, with_server }
import ./teams { new_shop }

test "a runner's key reads its own project until it's revoked" with scenarios {
  with_server(() => {
    (team, other) = (new_team("ann"), new_team("bo"))
    key = team.maintainer.post("{team.url}/keys", `{"label":"nightly"}`)
    runner = runner_with("nightly", key)
    expect runner.get(team.url).text_at("role") == "runner"
    expect runner.get(other.url).status() == 404
    expect team.maintainer.get("{team.url}/keys").int_at("keys.size") == 2

    expect other.maintainer.delete("{other.url}/keys/{key.text_at("id")}").status() == 404
    expect team.maintainer.delete("{team.url}/keys/{key.text_at("id")}").status() == 204
    expect runner.get(team.url).status() == 401
  })
}

test "a runner isn't a person" with scenarios {
  with_server(() => {
    team = new_team("ann")
    expect team.runner.post("/projects", `{"name":"mine"}`).status() == 401
    expect team.runner.post("{team.url}/keys", `{"label":"more"}`).status() == 401
    expect team.maintainer.get("{team.url}/members").int_at("members.size") == 1
    expect team.set_member("ann", "runner").status() == 400

    key = team.maintainer.get("{team.url}/keys").text_at("keys.0.id")
    expect team.maintainer.delete("{team.url}/members/key:{key}").status() == 404
  })
}

test "an old session needs the password to make a key" with scenarios {
  with_server(() => {
    team = new_team("ann")
    wait(1h)
    keys = "{team.url}/keys"
    expect team.maintainer.post(keys, `{"label":"a"}`).status() == 403
    expect team.maintainer.post(keys, `{"label":"a","password":"ann password"}`).status() == 201
  })
}

test "a key outlasts the maintainer who made it" with scenarios {
  with_server(() => {
    (shop, bo) = (new_shop("ann"), sign_up("bo"))
    id = shop.set_member("bo", "maintainer").text_at("id")
    runner = runner_with("nightly", bo.post("{shop.url}/keys", `{"label":"nightly"}`))
    expect shop.maintainer.delete("{shop.url}/members/{id}").status() == 204
    expect Team { ..shop, runner }.post("c1", Posted {}).status() == 201
    expect bo.get("{shop.url}/commits/c1").status() == 404
  })
}

test "a stranger who asks for a key can't tell a full project from none" with scenarios {
  with_server(() => {
    (team, bo) = (new_team("ann"), sign_up("bo"))
    (keys, body) = ("{team.url}/keys", `{"label":"a"}`)
    for _ in 1..100 { expect team.maintainer.post(keys, body).status() == 201 }
    expect team.maintainer.post(keys, body).text_at("error") == "too_many_keys"

    missing = bo.post("/projects/none/keys", body)
    expect missing.status() == 404 and bo.post(keys, body).body == missing.body
  })
}
