// When a renamed file has a component measured.
import server/scenarios
import ./components { Component }
import ./diff { FileChange }
import ./reports { FileReport }
import ./scenes { added, file, Merged, Posted, renamed, with_server }
import ./teams {
  api_without_docs, new_handbook_team, new_strict_team, new_team_with_examples, new_two_job_team,
  new_watching_team, readme_edit, web,
}

test "each of a renamed file's names is judged by itself, unless it moves in" with scenarios {
  with_server(() => {
    team = new_watching_team()
    expect team.jobs_for("neither", [renamed("api/notes.md", "api/guide.md")]) == "[]"
    expect team.jobs_for("old", [renamed("api/notes.txt", "api/notes.md")]) == `["unit"]`
    expect team.jobs_for("new", [renamed("api/notes.md", "api/notes.txt")]) == `["unit"]`
    expect team.jobs_for("across", [renamed("web/w.js", "api/w.md")]) == `["unit","ui"]`
    _ = team.report("across", "ui", [])
    _ = team.report("across", "unit", [file("api/a.c", "+++")])
    expect team.read("across/changes").int_at("lost_lines") == 1
  })
}

const moved_handbook: FileChange = renamed("web/h.md", "api/h.md")

test "a document that's renamed into a component is measured there" with scenarios {
  with_server(() => {
    team = new_handbook_team()
    expect team.jobs_for("c2", [moved_handbook]) == `["unit","ui"]`
    is_reported = each(true, false)
    var files: List<FileReport> = [file("api/a.c", "+++-")]
    if is_reported { files.push(file("api/h.md", "++")) }
    expect team.report("c2", "unit", files).status() == 201
    expect team.report("c2", "ui", [file("web/w.js", "+")]).status() == 201
    expect team.read("c2/verdict").text_at("status")
      == if is_reported { "passed" } else { "failed" }
    expect team.read("c2/changes").int_at("lost_lines") == if is_reported { 0 } else { 2 }
  })
}

test "a rename into a component is measured whether or not the file has results" with scenarios {
  with_server(() => {
    team = new_strict_team([api_without_docs, web])
    expect team.post("c1", Posted { ref: "main" }).status() == 201
    expect team.report("c1", "unit", [file("api/a.c", "+++-")]).status() == 201
    expect team.jobs_for("early", [moved_handbook]) == `["unit","ui"]`

    expect team.report("c1", "ui", [file("web/w.js", "+"), file("web/h.md", "++")]).status() == 201
    expect team.jobs_for("from-outside", [renamed("docs/n.md", "api/n.md")]) == `["unit"]`
    expect team.jobs_for("within", [renamed("api/n.md", "api/k.md")]) == "[]"
    expect team.jobs_for("added", [added("api/n.md")]) == "[]"
  })
}

test "a document that's renamed between nested components is measured only where it goes"
    with scenarios {
  with_server(() => {
    db = Component { name: "db", folder: "api/db", jobs: ["sql"], unaffected_by: [".md"] }
    team = new_two_job_team(more_components: [db])
    expect team.jobs_for("up", [renamed("api/db/n.md", "api/n.md")]) == `["unit"]`
    expect team.jobs_for("down", [renamed("api/n.md", "api/db/n.md")]) == `["sql"]`
    expect team.jobs_for("out", [renamed("api/n.md", "docs/n.md")]) == "[]"
  })
}

// Main gains a tested document, which its merge into a typo fix renames.
test "a document that only a merge's second diff renames loses nothing" with scenarios {
  with_server(() => {
    team = new_handbook_team()
    (was, now, rerun) = each(("web/g.md", "api/g.md", false), ("api/g.md", "api/k.md", true))
    kept: List<FileReport> = [
      file("api/a.c", "+++-"),
      file("web/w.js", "+"),
      file("web/h.md", "++"),
    ]
    on_main = Posted {
      parent: "c1",
      ref: "main",
      changes: [added(was)],
      rerun: if rerun { ["api"] } else { [] },
    }

    team.push("m2", on_main, kept + [file(was, "+")])
    team.push("p1", Posted { parent: "c1", changes: [readme_edit] })

    merged = Merged { parent: "m2", changes: [readme_edit, renamed(was, now)] }
    merge = team.post("x", Posted { parent: "p1", changes: [added(now)], merged })
    expect merge.json_at("expected_jobs") == `["unit"]`
    expect team.report("x", "unit", [file("api/a.c", "+++-"), file(now, "+")]).status() == 201
    expect team.judge("x", base: "m2") == ("passed", 0)
  })
}

test "a merge carries a renamed document from the parent that measured it by its new name"
    with scenarios {
  with_server(() => {
    team = new_team_with_examples()
    changes = [renamed("api/guide.md", "api/tour.md")]
    team.push("p1", Posted { parent: "c2", changes }, [
      file("api/a.c", "+++"),
      file("api/tour.md", "++-"),
    ])
    merge = team.post("x", Posted { parent: "c2", changes, merged: Merged { parent: "p1" } })
    expect merge.text_at("components.0.carried_from") == "p1"
    expect team.read("x/changes").int_at("lost_lines") == 0
  })
}
