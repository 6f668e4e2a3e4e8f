import tasks
import server/scenarios
import ./diff { FileChange }
import ./ranges { Range }
import ./scenes {
  added, deleted, file, inserted, is_refused, Merged, new_team, Posted, renamed, with_quota,
  with_server,
}
import ./teams { new_forked_team, new_shop, new_two_job_team }

// Posting commits and reports.

test "a runner posts a commit, and learns which jobs it needs" with scenarios {
  with_server(() => {
    shop = new_shop("ann")
    reply = shop.upload("c1", `{"changes":[]}`)
    expect reply.status() == 201
    expect reply.json_at("expected_jobs") == `["unit","e2e","ui"]`
    expect shop.read("c1").body == reply.body
    expect shop.read("c2").status() == 404
  })
}

// `Posted` is written by the server's own types, so only this shows how the fields are spelled.
test "a commit that's written by hand, with every field, is the same as its `Posted`"
    with scenarios {
  with_server(() => {
    team = new_forked_team()
    by_hand = `
      {"parent": "p2", "ref": "pr/7", "rerun": ["api"],
        "changes": [
          {"path": "a", "status": "added"},
          {"path": "b", "status": "deleted"},
          {"path": "d", "status": "renamed", "from": "c"}],
        "merged": {"parent": "m2", "changes": [
          {"path": "e", "deleted": [{"start": 3, "count": 4}], "inserted": [{"start": 1, "count": 2}]}]}}
      `
    expect team.upload("x", by_hand).status() == 201

    edit_of_e = FileChange { ..inserted("e", 2), deleted: [Range { start: 3, count: 4 }] }
    same = Posted {
      parent: "p2",
      ref: "pr/7",
      rerun: ["api"],
      changes: [added("a"), deleted("b"), renamed("c", "d")],
      merged: Merged { parent: "m2", changes: [edit_of_e] },
    }

    expect team.post("x", same).status() == 200
  })
}

test "a commit that can't be planned is refused" with scenarios {
  with_server(() => {
    expect new_team("bo").post("c1", Posted {}).text_at("error") == "no_components"

    shop = new_shop("ann")
    expect shop.post("c1", Posted { parent: "c1" }).text_at("error") == "unknown_parent"
    expect shop.post("c1", Posted { rerun: ["x"] }).text_at("error") == "unknown_component"
    expect shop.upload("c1", `{}`).status() == 400
    expect shop.maintainer.put("{shop.url}/commits/c1", `{"changes":[]}`).status() == 403
    expect shop.read("c1").status() == 404
  })
}

test "the first refusal that applies to a commit is the answer" with scenarios {
  with_quota(4, () => {
    team = new_two_job_team()
    unknown = Posted { parent: "nope", rerun: ["nope"] }
    expect is_refused(team.post("c1", unknown), "commit_differs")
    expect is_refused(new_team("bo").post("c2", unknown), "no_components")
    expect is_refused(team.post("c2", unknown), "unknown_component")
    for (parent, code) in [("nope", "unknown_parent"), ("c1", "over_quota")] {
      padded = json.encode(Posted { parent }).pad_end(4_000_001)
      expect is_refused(team.upload("c2", padded), code)
    }

    expect team.read("c2").status() == 404
  })
}

test "lists that would make planning slow are refused" with scenarios {
  with_server(() => {
    shop = new_shop("ann")
    expect shop.post("c1", Posted { rerun: List.filled_by(501, _ => "api") }).status() == 400

    watches = json.encode(List.filled_by(1_001, i => "{i}"))
    layout = `{"components":[{"name":"a","folder":"","jobs":["j"],"watches":WATCHES}]}`
    expect shop.configure("components", layout.replace("WATCHES", watches)).status() == 400
  })
}

// Names.

test "the longest names are saved, and a job's may have a slash" with scenarios {
  with_server(() => {
    team = new_team("ann")
    (id, ref, path, job) =
      ("c".repeat(64), "r".repeat(256), "ü".repeat(512), "os/{"j".repeat(197)}")
    expect team.set_only_job(job).status() == 200
    expect team.post(id, Posted { ref }).status() == 201
    expect team.report(id, job.percent_encode(), [file(path, "+-")]).status() == 201
    expect team.read("{id}/file?path={path.percent_encode()}").json_at("covered") == "[1]"
    expect team.read("{id}/verdict").text_at("status") == "passed"
    expect team.maintainer.get("{team.url}/commits?ref={ref}").text_at("commits.0.id") == id
  })
}

// What a URL gives a meaning to, or can't carry.
table Mark  | text: Str {
  letter    | "a"
  dot       | "."
  dots      | ".."
  slash     | "/"
  backslash | "\\"
  semicolon | ";"
  question  | "?"
  hash      | "#"
  escape    | "%2e"
  space     | " "
  line_end  | "\n"
}

// Otherwise its commits would wait for good.
test "any job that a maintainer can list can report" (spelled: [[Mark?; 4]; 10], other: Text)
    with scenarios {
  with_server(() => {
    team = new_team("ann")
    jobs = spelled.map(marks => marks.filter_map(mark => mark?.text).join("")) + [other]
    for at, job in jobs {
      if team.set_only_job(job).status() == 400 { continue }
      expect team.post("c{at}", Posted {}).text_at("expected_jobs.0") == job
      expect team.report("c{at}", job.percent_encode(), []).status() == 201
      expect team.read("c{at}/verdict").text_at("status") == "passed"
    }
  })
}

// Uploads that race or fail.

// The jobs post at the same time, while the server crashes, loses power or fills its disk.
test "whatever fails, an accepted report is kept and a retry counts once" with scenarios {
  with_server(() => {
    shop = new_shop("ann")
    _ = shop.post("c1", Posted {})
    jobs = [
      ("unit", file("api/a.c", "++--")),
      ("e2e", file("api/a.c", "+-+-")),
      ("ui", file("web/w.js", "+")),
    ]
    replies = simulate(() => tasks.map_index(3, i => shop.report("c1", jobs[i].0, [jobs[i].1])))
    for i, reply in replies {
      retry = shop.report("c1", jobs[i].0, [jobs[i].1]).status()
      expect retry == 200 or (retry == 201 and reply.end is not :status(201))
    }

    finished = shop.read("c1")
    expect finished.int_at("missing_jobs.size") == 0
    expect finished.int_at("coverage.lines.covered") == 4
      and finished.int_at("coverage.lines.total") == 5
  })
}

test "when a job sends two different reports at once, just one of them counts" with scenarios {
  with_server(() => {
    shop = new_shop("ann")
    _ = shop.post("c1", Posted {})
    marks = ["+--", "-++"]
    statuses = simulate(only: [], () => tasks.map_index(2, i => {
      shop.report("c1", "unit", [file("api/a.c", marks[i])]).status()
    }))

    expect statuses.sorted() == [201, 409]
    covered = shop.read("c1/file?path=api/a.c").json_at("covered")
    expect covered == if statuses[0] == 201 { "[1]" } else { "[2,3]" }
  })
}

test "a job that posts the commit again doesn't undo another's report" with scenarios {
  with_server(() => {
    shop = new_shop("ann")
    jobs = ["unit", "e2e", "ui"]
    statuses = simulate(only: [], () => tasks.map_index(3, i => {
      status = shop.post("c1", Posted {}).status()
      expect shop.report("c1", jobs[i], [file(["api/a.c", "api/b.c", "web/w.js"][i], "+")]).status()
        == 201
      status
    }))

    expect statuses.sorted() == [200, 200, 201]
    expect shop.read("c1").int_at("coverage.lines.covered") == 3
    expect shop.read("c1").json_at("missing_jobs") == "[]"
  })
}

test "a child that's posted as its parent's jobs report never carries partial results"
    with scenarios {
  with_server(() => {
    shop = new_shop("ann")
    _ = shop.post("c1", Posted {})
    (jobs, marks) = (["unit", "e2e"], ["+-", "-+"])
    replies = simulate(only: [], () => tasks.map_index(3, i => {
      if i == 2 { return shop.post("c2", Posted { parent: "c1" }) }
      shop.report("c1", jobs[i], [file("api/a.c", marks[i])])
    }))

    expect replies.all(reply => reply.status() == 201)
    is_carried = not replies[2].json_at("expected_jobs").contains("unit")
    child = shop.read("c2")
    expect child.int_at("coverage.lines.covered") == if is_carried { 2 } else { 0 }
    expect shop.read("c2/folder").json_at("coverage") == child.json_at("coverage")
  })
}
