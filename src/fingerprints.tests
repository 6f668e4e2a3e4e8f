import server/scenarios
import ./scenes { file, is_refused, Merged, Posted, with_server }
import ./teams { merge_of_main, new_forked_team, new_shop, new_two_job_team }

test "a commit can be posted again, but not rewritten" with scenarios {
  with_server(() => {
    shop = new_shop("ann")
    expect shop.upload("c1", `{"changes":[{"path":"api/a.c"}]}`).status() == 201
    expect shop.upload("c1", `{"changes": [{"status": "modified", "path": "api/a.c"}]}`).status()
      == 200
    expect shop.post("c1", Posted {}).text_at("error") == "commit_differs"
  })
}

test "a merge can be posted again with a new ref, but not with another `merged`" with scenarios {
  with_server(() => {
    team = new_forked_team()
    expect team.post("x", merge_of_main).status() == 201
    again = team.post("x", Posted { ..merge_of_main, ref: "pr/7" })
    expect again.status() == 200 and again.json_at("refs") == `["pr/7"]`

    for merged in [none, some(Merged { parent: "m2" })] {
      other = team.post("x", Posted { ..merge_of_main, merged })
      expect is_refused(other, "commit_differs")
    }
  })
}

test "a job reports once, and only if it's expected" with scenarios {
  with_server(() => {
    shop = new_shop("ann")
    expect shop.report("c1", "unit", []).status() == 404
    _ = shop.post("c1", Posted {})
    expect shop.report("c1", "lint", []).text_at("error") == "job_not_expected"
    expect shop.report("c1", "unit", [file("api/a.c", "+-")]).status() == 201
    expect shop.report("c1", "unit", [file("api/a.c", "+-")]).status() == 200
    expect shop.report("c1", "unit", [file("api/a.c", "++")]).text_at("error") == "report_differs"
    expect shop.read("c1").int_at("coverage.lines.covered") == 1
  })
}

test "a report is the same however it's spelled, but not with its lines in another order"
    with scenarios {
  with_server(() => {
    team = new_two_job_team()
    respelled = `
      {"files": [
        {"branches": [], "uncovered": [4], "covered": [1, 2, 3], "path": "api/a.c"},
        {"branches": [], "uncovered": [], "covered": [1], "path": "web/w.js"}
      ]}
      `
    for body in [respelled, respelled.replace(`"branches": [], `, "")] {
      expect team.upload("c1/jobs/unit", body).status() == 200
    }

    reordered = respelled.replace("1, 2, 3", "3, 2, 1")
    expect is_refused(team.upload("c1/jobs/unit", reordered), "report_differs")
  })
}

// Saved commits are only recognized by this, so a change to it would stop them from gaining refs.
test "a commit's fingerprint is what earlier releases saved" {
  posted = json.decode<NewCommit>(
    `{"parent":"c1","ref":"pr/1","changes":[{"path":"a.c","inserted":[{"start":1,"count":2}]}]}`
  )
  expect of(posted) == "2b366606abd0225a804ebe9d63d0e285e8b1c4875d200c742922f6fe61441fe9"
}
