// Tests of the whole server. They find each route by themselves.
import json
import server/access_test { Customer }
import server/request_search
import server/scenarios
import server/two_worlds
import ./diff { FileChange }
import ./ranges { Range }
import ./reports
import ./scenes { file, inserted, Merged, Posted, renamed, runner_with, sign_up, Team, with_server }
import ./teams { new_shop, readme_edit }

// Two finished commits, one that's still waiting for its jobs, and a merge with its pull request.
fn post_history(team: Team, name: Str) {
  (first, path) = ("{name}-first", "api/{name}.c")
  team.push(first, Posted {}, [file(path, "++-"), file("web/w.js", "+-")])

  edit_of_b = FileChange { ..inserted("api/b.c", 2), deleted: [Range { start: 1, count: 1 }] }
  second = Posted {
    parent: first,
    ref: "main",
    changes: [renamed("web/w.js", "web/v.js"), edit_of_b],
    rerun: ["api"],
  }

  var branching = file(path, "+--")
  branching.branches.push(reports.BranchReport { line: 1, index: 0, taken: true })
  team.push("{name}-second", second, [branching, file("web/v.js", "+-")])
  _ = team.post("{name}-third", second)
  merged = Merged { parent: "{name}-second", changes: [readme_edit] }
  team.push("{name}-merge", Posted { parent: first, merged })
  expect team.set_pull("{name}-pull", "{name}-merge", force: true).status() == 201
  _ = team.read("{first}/file?path={path}")
  _ = team.read("{first}/folder?path=api")
  _ = team.read("{name}-second/changes?base={first}")
}

fn set_up_customer(name: Str) -> Customer {
  team = new_shop(name)
  targets = `
    {"folders": [{"path": "NAME", "lines": 50, "branches": 50}], "changed_lines": 80,
      "max_lost_lines": 0, "must_measure": [{"path": "api", "ending": ".c"}]}
    `
  team.set_targets(targets.replace("NAME", name))
  post_history(team, name)
  (developer, spare) = (sign_up("{name}-dev"), sign_up("{name}-spare"))
  _ = team.set_member("{name}-dev", "developer")
  spare_id = team.set_member("{name}-spare", "maintainer").text_at("id")
  key = team.maintainer.post("{team.url}/keys", json.object().put("label", name).finish())
  revoke = team.maintainer.new_request("DELETE", "{team.url}/keys/{key.text_at("id")}", "")
  Customer {
    people: [team.maintainer, developer, team.runner],
    refused: [
      (developer, "POST PUT DELETE /projects/:project/*"),
      (
        team.runner,
        "POST PUT DELETE /projects/* except /projects/:project/commits/* /projects/:project/pulls/*",
      ),
    ],
    leavers: [
      (spare, team.maintainer.new_request("DELETE", "{team.url}/members/{spare_id}", "")),
      (runner_with("{name}-spare-runner", key), revoke),
    ],
  }
}

test "each route keeps teams apart" with scenarios {
  set_time_limit(5m)

  // Accounts belong to no team, so a maintainer may add anyone by name.
  access_test.run(with_server, set_up_customer, [
    :shared_input("POST /projects/:project/members", "name"),
  ])
}

test "no sequence of requests breaks a rule" (seed: request_search.Seed) with scenarios {
  set_time_limit(5m)
  request_search.run(with_server, seed, set_up_customer)
}

// Every word in the scene is tried in every input, so it has few words and one outsider.
test "an outsider can't tell that a project exists, or what it has measured" with scenarios {
  set_time_limit(5m)
  two_worlds.run(with_server, worlds => {
    (ann, bo) = (sign_up("ann"), sign_up("bo"))
    created = worlds.secretly(owner: ann, outsiders: [bo], () => {
      project = ann.post("/projects", `{"name":"a"}`)
      url = "/projects/{project.text_at("id")}"
      _ = ann.put("{url}/components", `{"components":[{"name":"a","folder":"","jobs":["a"]}]}`)
      runner = runner_with("ci", ann.post("{url}/keys", `{"label":"a"}`))
      _ = runner.put("{url}/commits/a", `{"ref":"a","changes":[]}`)
      expect runner.put("{url}/commits/a/jobs/a", json.encode(reports.Report {
        files: [file("a", "+")],
      })).status() == 201

      _ = runner.put("{url}/commits/b", `{"parent":"a","changes":[]}`)
      expect runner.put("{url}/pulls/a", `{"head":"b","into":"a"}`).status() == 201
      project
    })

    _ = bo.post("/projects", `{"name":"a"}`)
    _ = bo.delete("/projects/{created.text_at("id")}/members/a")
    worlds.also_get(["/projects?limit=1"])
  })
}
