// Which changes need no job, because a component is `unaffected_by` a file's ending, and how a file
// that has results overrules that.
import server/scenarios
import ./components { Component }
import ./scenes { added, deleted, edited, file, inserted, new_team, Posted, renamed, with_server }
import ./teams { new_team_with_examples, new_watching_team, watching_api, watching_web, with_guide }

test "documents and pictures need no job, but still count as changed" with scenarios {
  with_server(() => {
    team = new_watching_team()
    expect team.jobs_for("c2", [
      inserted("api/README.md", 2),
      added("test/logo.png"),
      deleted("api/old.md"),
    ]) == "[]"

    shown = team.read("c2")
    expect shown.text_at("components.0.carried_from") == "c1"
    expect shown.int_at("components.0.coverage.lines.covered") == 3
    expect shown.int_at("components.0.coverage.lines.total") == 3
    expect team.read("c2/verdict").text_at("status") == "passed"
    expect team.read("c2/changes").json_at("unmeasured_files") == `["api/README.md"]`

    team.set_targets(`{"must_measure":[{"path":"api","ending":".md"}]}`)
    verdict = team.read("c2/verdict")
    expect verdict.text_at("status") == "failed"
    expect verdict.json_at("checks.unmeasured_files.actual") == `["api/README.md"]`
  })
}

test "any other file touches a component, and `rerun` still has it measured" with scenarios {
  with_server(() => {
    team = new_watching_team()
    readme = edited("api/README.md")
    expect team.jobs_for("both", [readme, edited("api/a.c")]) == `["unit"]`
    expect team.jobs_for("capital", [edited("api/NOTES.MD")]) == `["unit"]`
    expect team.jobs_for("inside", [edited("api/a.md.c")]) == `["unit"]`
    expect team.jobs_for("watched", [edited("test/t.c")]) == `["unit"]`

    rerun = team.post("rerun", Posted { parent: "c1", changes: [readme], rerun: ["api"] })
    expect rerun.json_at("expected_jobs") == `["unit"]`
  })
}

test "one component's endings don't spare another" with scenarios {
  with_server(() => {
    team = new_watching_team()
    expect team.jobs_for("own", [edited("web/README.md")]) == `["ui"]`
    expect team.jobs_for("watched", [edited("api/docs/guide.md")]) == `["ui"]`
  })
}

test "a typo fix doesn't carry a component that its parent is waiting for" with scenarios {
  with_server(() => {
    team = new_watching_team()
    expect team.jobs_for("p1", [edited("api/a.c")]) == `["unit"]`
    expect team.jobs_for("p2", [edited("api/README.md")], parent: "p1") == `["unit"]`
  })
}

test "after a change to one component's endings, everything is measured" with scenarios {
  with_server(() => {
    team = new_watching_team()
    team.set_components([
      Component { ..watching_api, unaffected_by: [".md", ".svg"] },
      watching_web,
    ])
    expect team.jobs_for("c2", []) == `["unit","ui"]`
  })
}

test "components that were set without endings have none, and are carried as before"
    with scenarios {
  with_server(() => {
    team = new_team("ann")
    layout = `
      {"components": [
        {"name": "api", "folder": "api", "jobs": ["unit"], "watches": ["test"]},
        {"name": "web", "folder": "web", "jobs": ["ui"], "watches": ["api/docs"]}
      ]}
      `
    expect team.configure("components", layout).status() == 200
    team.push("c1", Posted { ref: "main" }, [file("api/a.c", "+++"), file("web/w.js", "+")])
    shown = team.runner.get("{team.url}/components")
    for at in 0..2 {
      expect shown.json_at("components.{at}.unaffected_by") == "[]"
    }

    expect team.configure("components", shown.body).status() == 200
    expect team.jobs_for("empty", []) == "[]"
    expect team.jobs_for("typo", [edited("api/README.md")]) == `["unit"]`
  })
}

test "a file that has results touches its component, whatever its ending" with scenarios {
  with_server(() => {
    team = new_team_with_examples()
    expect team.jobs_for("typo", [edited("api/README.md")], parent: "c2") == "[]"
    for at, change in [
      edited("api/guide.md"),
      deleted("api/guide.md"),
      renamed("api/guide.md", "api/tour.md"),
      renamed("api/README.md", "api/guide.md"),
    ] {
      expect team.jobs_for("measured-{at}", [change], parent: "c2") == `["unit"]`
      expect team.jobs_for("carried-{at}", [change], parent: "typo") == `["unit"]`
    }
  })
}

test "a file that was reported with no lines touches its component too" with scenarios {
  with_server(() => {
    team = new_watching_team()
    team.push("c2", Posted { parent: "c1", rerun: ["api"] }, with_guide(""))
    expect team.jobs_for("c3", [edited("api/guide.md")], parent: "c2") == `["unit"]`
  })
}

test "a measured document's lines aren't lost by moving" with scenarios {
  with_server(() => {
    team = new_team_with_examples()
    changes = [inserted("api/guide.md", 2)]
    team.push("c3", Posted { parent: "c2", changes }, with_guide("..++-"))
    team.push("c4", Posted { parent: "c3", changes: [edited("api/a.c")] }, with_guide("..++-"))
    expect team.read("c4/changes").int_at("lost_lines") == 0
  })
}

test "a measured document's new lines don't pass on its old results" with scenarios {
  with_server(() => {
    team = new_team_with_examples()
    changes = [inserted("api/guide.md", 2)]
    team.push("c3", Posted { parent: "c2", changes }, with_guide("--++-"))
    expect team.read("c3/verdict").text_at("status") == "failed"
  })
}

test "a measured document doesn't touch a component that only watches it" with scenarios {
  with_server(() => {
    team = new_watching_team([Component { ..watching_api, watches: ["web"] }, watching_web])
    team.push("c2", Posted { parent: "c1", rerun: ["web"] }, [file("web/demo.md", "+")])
    expect team.jobs_for("c3", [edited("web/demo.md")], parent: "c2") == `["ui"]`
  })
}
