import server/scenarios
import ./scenes { new_shop, new_team, with_server }

test "a runner posts a commit, and learns which jobs it needs" with scenarios {
  with_server(() => {
    shop = new_shop("ann")
    reply = shop.commit("c1", `{"changes":[]}`)
    expect reply.status() == 201
    expect reply.json_at("expected_jobs") == `["unit","e2e","ui"]`
    expect shop.read("c1").body == reply.body
    expect shop.read("c2").status() == 404
  })
}

test "a commit can be posted again, but not rewritten" with scenarios {
  with_server(() => {
    shop = new_shop("ann")
    expect shop.commit("c1", `{"changes":[{"path":"api/a.c"}]}`).status() == 201
    expect shop.commit("c1", `{"changes": [{"status": "modified", "path": "api/a.c"}]}`).status()
      == 200
    expect shop.commit("c1", `{"changes":[]}`).text_at("error") == "commit_differs"
  })
}

test "a commit that can't be planned is refused" with scenarios {
  with_server(() => {
    expect new_team("bo").commit("c1", `{"changes":[]}`).text_at("error") == "no_components"

    shop = new_shop("ann")
    expect shop.commit("c1", `{"parent":"c1","changes":[]}`).text_at("error") == "unknown_parent"
    expect shop.commit("c1", `{"changes":[],"rerun":["x"]}`).text_at("error") == "unknown_component"
    expect shop.commit("c1", `{}`).status() == 400
    expect shop.maintainer.put("{shop.url}/commits/c1", `{"changes":[]}`).status() == 403
    expect shop.read("c1").status() == 404
  })
}
