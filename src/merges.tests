// How a merge is posted, which parent it carries a component from, and when it measures one
// instead. renames.tests has the merges that rename a file.
import server/scenarios
import ./components { Component }
import ./diff { FileChange }
import ./scenes { added, edited, file, inserted, is_refused, Merged, Posted, with_server }
import ./teams {
  api, api_without_docs, merge_of_main, new_forked_team, new_handbook_team, new_team_with_examples,
  new_two_job_team, new_watching_team, readme_edit, web, with_guide,
}

test "a merge names its second parent wherever it's shown" with scenarios {
  with_server(() => {
    team = new_forked_team()
    posted = team.post("x", merge_of_main)
    expect posted.status() == 201 and team.read("x").body == posted.body
    expect posted.text_at("parent") == "p2" and posted.text_at("merged_parent") == "m2"
    expect team.maintainer.get("{team.url}/commits").text_at("commits.0.merged_parent") == "m2"
    expect not team.read("p2").contains("merged_parent")
  })
}

test "a merge needs two different parents that were posted, and a valid diff" with scenarios {
  with_server(() => {
    team = new_forked_team()
    expect team.post("x", Posted { ..merge_of_main, parent: none }).status() == 400
    expect team.post("x", Posted { ..merge_of_main, parent: "m2" }).status() == 400

    body = `{"parent":"p2","changes":[],"merged":MERGED}`
    for merged in [
      `{"parent":"m2"}`,
      `{"parent":"m2","changes":[{"path":"a"},{"path":"a"}]}`,
      `
        {"parent": "m2", "changes": [
          {"path": "a", "inserted": [{"start": 1, "count": 2}, {"start": 2, "count": 1}]}]}
        `,
    ] {
      expect team.upload("x", body.replace("MERGED", merged)).status() == 400
    }

    unknown = team.upload("x", body.replace("MERGED", `{"parent":"x","changes":[]}`))
    expect is_refused(unknown, "unknown_parent")
    expect team.read("x").status() == 404
  })
}

test "merging main needn't run main's jobs again" with scenarios {
  with_server(() => {
    team = new_forked_team(m2_reports: false)
    expect team.post("early", merge_of_main).json_at("expected_jobs") == `["ui"]`
    expect team.report("m2", "ui", [file("web/w.js", "-+")]).status() == 201

    merge = team.post("x", merge_of_main)
    expect merge.json_at("expected_jobs") == "[]"
    expect merge.text_at("components.0.carried_from") == "p1"
    expect merge.text_at("components.1.carried_from") == "m2"
    expect team.read("x/file?path=web/w.js").json_at("covered") == "[2]"

    again = team.post("again", Posted { ..merge_of_main, rerun: ["web"] })
    expect again.json_at("expected_jobs") == `["ui"]`
  })
}

test "a typo fix that merges main carries main's results" with scenarios {
  with_server(() => {
    team = new_watching_team()
    (code, readme) = (inserted("api/a.c", 1), edited("api/README.md"))
    team.push("m2", Posted { parent: "c1", ref: "main", changes: [code] }, [
      file("api/a.c", "++++"),
    ])
    expect team.jobs_for("d1", [readme]) == "[]"

    merged = Merged { parent: "m2", changes: [readme] }
    merge = team.post("x", Posted { parent: "d1", changes: [code], merged })
    expect merge.json_at("expected_jobs") == "[]"
    expect merge.text_at("components.0.carried_from") == "m2"
    expect merge.int_at("components.0.coverage.lines.covered") == 4
    expect merge.int_at("components.0.coverage.lines.total") == 4
    expect team.set_pull("7", "x").text_at("base") == "m2"
    expect team.read_pull("7/verdict").text_at("status") == "passed"
  })
}

// A commit that merges m2 into p1, or p1 into m2. Since they forked, m2 has made `on_main`, and p1
// has mended a typo.
fn merge_with_typo(on_main: [FileChange], is_swapped: Bool) -> Posted {
  if is_swapped {
    Posted {
      parent: "m2",
      changes: [readme_edit],
      merged: Merged { parent: "p1", changes: on_main },
    }
  } else {
    Posted {
      parent: "p1",
      changes: on_main,
      merged: Merged { parent: "m2", changes: [readme_edit] },
    }
  }
}

// Main gains a test that nothing watches.
const unwatched_test: Posted = Posted {
  parent: "c1",
  ref: "main",
  changes: [edited("e2e/t.py")],
  rerun: ["api"],
}

test "a typo fix that merges main carries main's rerun, whichever parent is first" with scenarios {
  with_server(() => {
    team = new_handbook_team()
    team.push("m2", unwatched_test, [file("api/a.c", "++++")])
    team.push("p1", Posted { parent: "c1", changes: [readme_edit] })

    merge = team.post("x", merge_with_typo(unwatched_test.changes, is_swapped: each(false, true)))
    expect merge.json_at("expected_jobs") == "[]"
    expect merge.text_at("components.0.carried_from") == "m2"
    expect merge.json_at("components.0.coverage.lines")
      == `{"covered":4,"total":4,"percent":100.00}`
    expect merge.text_at("components.1.carried_from") == "c1"
    expect team.judge("x", base: "m2") == ("passed", 0)
  })
}

test "the later results go by first posts, and may miss a change that nothing watches"
    with scenarios {
  with_server(() => {
    team = new_handbook_team()
    expect team.post("m2", unwatched_test).status() == 201
    typo = Posted { parent: "c1", changes: [readme_edit], rerun: ["api"] }
    team.push("p1", typo, [file("api/a.c", "+++-")])
    expect team.report("m2", "unit", [file("api/a.c", "++++")]).status() == 201
    expect team.post("m2", Posted { ..unwatched_test, ref: "release" }).status() == 200

    merge = merge_with_typo(unwatched_test.changes, is_swapped: each(false, true))
    expect team.post("x", merge).text_at("components.0.carried_from") == "p1"
    expect team.judge("x", base: "m2") == ("failed", 1)
    expect team.read_pull("1/changes").json_at("files.0.lost") == `[{"line":4,"was":4}]`

    team.push("again", Posted { ..merge, rerun: ["api"] }, [file("api/a.c", "++++")])
    expect team.judge("again", base: "m2") == ("passed", 0)
  })
}

// Main gains a document whose examples api's job runs.
const new_guide: Posted = Posted {
  parent: "c1",
  ref: "main",
  changes: [added("api/g.md")],
  rerun: ["api"],
}

test "a merge measures what a parent is waiting for, though the other could give it"
    with scenarios {
  with_server(() => {
    team = new_handbook_team()
    expect team.post("m2", new_guide).status() == 201
    team.push("p1", Posted { parent: "c1", changes: [readme_edit] })
    merge = merge_with_typo(new_guide.changes, is_swapped: each(false, true))
    expect team.post("x", merge).json_at("expected_jobs") == `["unit"]`
    for id in ["m2", "x"] {
      expect team.report(id, "unit", [file("api/a.c", "+++-"), file("api/g.md", "++")]).status()
        == 201
    }

    expect team.judge("x", base: "m2") == ("passed", 0)
    later = team.post("y", merge)
    expect later.json_at("expected_jobs") == "[]"
    expect later.text_at("components.0.carried_from") == "m2"
  })
}

test "a merge that undoes an edit still measures it, if that parent never reported" with scenarios {
  with_server(() => {
    team = new_handbook_team()
    changes = [edited("api/a.c")]
    expect team.jobs_for("s1", changes) == `["unit"]`
    expect team.jobs_for("t1", []) == "[]"
    merge = team.post("x", Posted { parent: "s1", changes, merged: Merged { parent: "t1" } })
    expect merge.json_at("expected_jobs") == `["unit"]`
  })
}

test "a waiting parent with other components only matters to a document that it may yet report"
    with scenarios {
  with_server(() => {
    team = new_handbook_team()
    team.set_components([Component { ..api, unaffected_by: [".md", ".png"] }, web])
    (changes, jobs) = each((new_guide.changes, `["unit"]`), (unwatched_test.changes, "[]"))
    expect team.post("m2", Posted { parent: "c1", changes }).status() == 201

    team.set_components([api_without_docs, web])
    team.push("p1", Posted { parent: "c1", changes: [readme_edit] })
    merge = merge_with_typo(changes, is_swapped: each(false, true))
    expect team.post("x", merge).json_at("expected_jobs") == jobs
  })
}

test "a merge loses nothing of a document that only one parent has results for" with scenarios {
  with_server(() => {
    team = new_team_with_examples()
    guide = [added("api/guide.md")]
    changes = [inserted("api/guide.md", 2)]
    merged = Merged { parent: "c1", changes: guide }
    team.push("x", Posted { parent: "c2", changes, merged }, with_guide("..++-"))
    expect team.read("x/changes").int_at("lost_lines") == 0

    merge = team.post("y", Posted { parent: "c1", changes: guide, merged: Merged { parent: "c2" } })
    expect merge.text_at("components.0.carried_from") == "c2"
    expect team.read("y/changes?base=c2").int_at("lost_lines") == 0
  })
}

// README.md gives this as a limit of listing an ending that a job reports on.
test "a merge that edits a document which only main has measured loses its lines, unless it reruns"
    with scenarios {
  with_server(() => {
    team = new_two_job_team()
    on_main = Posted { parent: "c1", ref: "main", changes: [added("api/n.md")] }
    expect team.post("c2", on_main).json_at("expected_jobs") == "[]"
    files = [file("api/a.c", "+++-"), file("api/n.md", "++")]
    team.push("m3", Posted { parent: "c2", ref: "main", rerun: ["api"] }, files)
    changes = [inserted("api/n.md", 1, start: 3)]
    expect team.jobs_for("p1", changes, parent: "c2") == "[]"

    merge = Posted { parent: "p1", merged: Merged { parent: "m3", changes } }
    carried = team.post("x", merge)
    expect carried.json_at("expected_jobs") == "[]"
    expect carried.text_at("components.0.carried_from") == "c1"
    expect team.judge("x", base: "m3") == ("failed", 2)
    shown = team.read_pull("1/changes")
    expect shown.text_at("files.0.path") == "api/n.md"
    expect shown.json_at("files.0.lost") == `[{"line":1,"was":1},{"line":2,"was":2}]`

    team.push("y", Posted { ..merge, rerun: ["api"] }, files)
    expect team.judge("y", base: "m3") == ("passed", 0)
  })
}
