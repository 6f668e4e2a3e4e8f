import tasks
import server/scenarios
import ./components { Component }
import ./diff { FileChange }
import ./graphs { Graph, id_of }
import ./ranges { Range }
import ./scenes {
  added, deleted, edited, file, inserted, Merged, new_team, Posted, renamed, Team, with_server,
}
import ./teams {
  api_without_docs, new_forked_team, new_handbook_team, new_one_job_team, new_shop, web,
}
import ./spans
import ./state { Project }

test "a runner posts a commit, and learns which jobs it needs" with scenarios {
  with_server(() => {
    shop = new_shop("ann")
    reply = shop.upload("c1", `{"changes":[]}`)
    expect reply.status() == 201
    expect reply.json_at("expected_jobs") == `["unit","e2e","ui"]`
    expect shop.read("c1").body == reply.body
    expect shop.read("c2").status() == 404
  })
}

// `Posted` is written by the server's own types, so only this shows how the fields are spelled.
test "a commit that's written by hand, with every field, is the same as its `Posted`"
    with scenarios {
  with_server(() => {
    team = new_forked_team()
    by_hand = `
      {"parent": "p2", "ref": "pr/7", "rerun": ["api"],
        "changes": [
          {"path": "a", "status": "added"},
          {"path": "b", "status": "deleted"},
          {"path": "d", "status": "renamed", "from": "c"}],
        "merged": {"parent": "m2", "changes": [
          {"path": "e", "deleted": [{"start": 3, "count": 4}], "inserted": [{"start": 1, "count": 2}]}]}}
      `
    expect team.upload("x", by_hand).status() == 201

    edit_of_e = FileChange { ..inserted("e", 2), deleted: [Range { start: 3, count: 4 }] }
    same = Posted {
      parent: "p2",
      ref: "pr/7",
      rerun: ["api"],
      changes: [added("a"), deleted("b"), renamed("c", "d")],
      merged: Merged { parent: "m2", changes: [edit_of_e] },
    }

    expect team.post("x", same).status() == 200
  })
}

test "a commit that can't be planned is refused" with scenarios {
  with_server(() => {
    expect new_team("bo").post("c1", Posted {}).text_at("error") == "no_components"

    shop = new_shop("ann")
    expect shop.post("c1", Posted { parent: "c1" }).text_at("error") == "unknown_parent"
    expect shop.post("c1", Posted { rerun: ["x"] }).text_at("error") == "unknown_component"
    expect shop.upload("c1", `{}`).status() == 400
    expect shop.maintainer.put("{shop.url}/commits/c1", `{"changes":[]}`).status() == 403
    expect shop.read("c1").status() == 404
  })
}

// The jobs post at the same time, while the server crashes, loses power or fills its disk.
test "whatever fails, an accepted report is kept and a retry counts once" with scenarios {
  with_server(() => {
    shop = new_shop("ann")
    _ = shop.post("c1", Posted {})
    jobs = [
      ("unit", file("api/a.c", "++--")),
      ("e2e", file("api/a.c", "+-+-")),
      ("ui", file("web/w.js", "+")),
    ]
    replies = simulate(() => tasks.map_index(3, i => shop.report("c1", jobs[i].0, [jobs[i].1])))
    for i, reply in replies {
      retry = shop.report("c1", jobs[i].0, [jobs[i].1]).status()
      expect retry == 200 or (retry == 201 and reply.end is not :status(201))
    }

    finished = shop.read("c1")
    expect finished.int_at("missing_jobs.size") == 0
    expect finished.int_at("coverage.lines.covered") == 4
      and finished.int_at("coverage.lines.total") == 5
  })
}

test "lists that would make planning slow are refused" with scenarios {
  with_server(() => {
    shop = new_shop("ann")
    expect shop.post("c1", Posted { rerun: List.filled_by(501, _ => "api") }).status() == 400

    watches = json.encode(List.filled_by(1_001, i => "{i}"))
    layout = `{"components":[{"name":"a","folder":"","jobs":["j"],"watches":WATCHES}]}`
    expect shop.configure("components", layout.replace("WATCHES", watches)).status() == 400
  })
}

test "when a job sends two different reports at once, just one of them counts" with scenarios {
  with_server(() => {
    shop = new_shop("ann")
    _ = shop.post("c1", Posted {})
    marks = ["+--", "-++"]
    statuses = simulate(only: [], () => tasks.map_index(2, i => {
      shop.report("c1", "unit", [file("api/a.c", marks[i])]).status()
    }))

    expect statuses.sorted() == [201, 409]
    covered = shop.read("c1/file?path=api/a.c").json_at("covered")
    expect covered == if statuses[0] == 201 { "[1]" } else { "[2,3]" }
  })
}

test "a job that posts the commit again doesn't undo another's report" with scenarios {
  with_server(() => {
    shop = new_shop("ann")
    jobs = ["unit", "e2e", "ui"]
    statuses = simulate(only: [], () => tasks.map_index(3, i => {
      status = shop.post("c1", Posted {}).status()
      expect shop.report("c1", jobs[i], [file(["api/a.c", "api/b.c", "web/w.js"][i], "+")]).status()
        == 201
      status
    }))

    expect statuses.sorted() == [200, 200, 201]
    expect shop.read("c1").int_at("coverage.lines.covered") == 3
    expect shop.read("c1").json_at("missing_jobs") == "[]"
  })
}

test "a child that's posted as its parent's jobs report never carries partial results"
    with scenarios {
  with_server(() => {
    shop = new_shop("ann")
    _ = shop.post("c1", Posted {})
    (jobs, marks) = (["unit", "e2e"], ["+-", "-+"])
    replies = simulate(only: [], () => tasks.map_index(3, i => {
      if i == 2 { return shop.post("c2", Posted { parent: "c1" }) }
      shop.report("c1", jobs[i], [file("api/a.c", marks[i])])
    }))

    expect replies.all(reply => reply.status() == 201)
    is_carried = not replies[2].json_at("expected_jobs").contains("unit")
    child = shop.read("c2")
    expect child.int_at("coverage.lines.covered") == if is_carried { 2 } else { 0 }
    expect shop.read("c2/folder").json_at("coverage") == child.json_at("coverage")
  })
}

test "the longest names are saved, and a job's may have a slash" with scenarios {
  with_server(() => {
    team = new_team("ann")
    (id, ref, path, job) =
      ("c".repeat(64), "r".repeat(256), "ü".repeat(512), "os/{"j".repeat(197)}")
    expect team.set_only_job(job).status() == 200
    expect team.post(id, Posted { ref }).status() == 201
    expect team.report(id, job.percent_encode(), [file(path, "+-")]).status() == 201
    expect team.read("{id}/file?path={path.percent_encode()}").json_at("covered") == "[1]"
    expect team.read("{id}/verdict").text_at("status") == "passed"
    expect team.maintainer.get("{team.url}/commits?ref={ref}").text_at("commits.0.id") == id
  })
}

// What a URL gives a meaning to, or can't carry.
table Mark  | text: Str {
  letter    | "a"
  dot       | "."
  dots      | ".."
  slash     | "/"
  backslash | "\\"
  semicolon | ";"
  question  | "?"
  hash      | "#"
  escape    | "%2e"
  space     | " "
  line_end  | "\n"
}

// Otherwise its commits would wait for good.
test "any job that a maintainer can list can report" (spelled: [[Mark?; 4]; 10], other: Text)
    with scenarios {
  with_server(() => {
    team = new_team("ann")
    jobs = spelled.map(marks => marks.filter_map(mark => mark?.text).join("")) + [other]
    for at, job in jobs {
      if team.set_only_job(job).status() == 400 { continue }
      expect team.post("c{at}", Posted {}).text_at("expected_jobs.0") == job
      expect team.report("c{at}", job.percent_encode(), []).status() == 201
      expect team.read("c{at}/verdict").text_at("status") == "passed"
    }
  })
}

// Reports four lines of each of these files, however their paths are spelled.
fn report_as_spelled(team: Team, commit: Str, job: Str, spellings: [Str]) -> scenarios.Reply {
  files = spellings.map(
    path => `{"path":PATH,"covered":[1,2,3],"uncovered":[4]}`.replace("PATH", json.quote(path))
  )
  team.upload("{commit}/jobs/{job}", "\{\"files\":[{files.join(",")}]}")
}

test "a report with a backslash in a path is refused whole, though a diff may have one"
    with scenarios {
  with_server(() => {
    team = new_one_job_team()
    posted = `
      {"parent": "c1", "ref": "pr/1",
        "changes": [{"path": "test/t.c"}, {"path": "docs\\x.txt", "status": "added"}]}
      `
    expect team.upload("c2", posted).status() == 201
    for path in [`src\a.c`, `.\src\a.c`, `C:\src\a.c`, `./src\a.c`] {
      refusal = report_as_spelled(team, "c2", "unit", ["src/b.c", path])
      expect refusal.status() == 400 and refusal.text_at("message").contains("use /")
    }

    expect team.read("c2").json_at("missing_jobs") == `["unit"]`
    expect team.read("c2").int_at("coverage.lines.total") == 0
    expect team.report("c2", "unit", [file("src/a.c", "+++-")]).status() == 201
    expect team.read("c2").int_at("coverage.lines.total") == 4
    expect team.read("c2/changes").text_at("unmeasured_files.0") == `docs\x.txt`
  })
}

// How some system or tool writes the way from a folder to what's in it.
table Separator     | text: Str {
  slash             | "/"
  backslash         | "\\"
  two_slashes       | "//"
  two_backslashes   | "\\\\"
  by_dot            | "/./"
  by_windows_dot    | "\\.\\"
  by_parent         | "/x/../"
  by_windows_parent | "\\x\\..\\"
}

test "a file counts once, however a job spells its path" (
  lead: Separator?,
  separators: [Separator; 2],
) with scenarios {
  with_server(() => {
    team = new_team("ann")
    team.set_components([Component { name: "all", folder: "", jobs: ["linux", "other"] }])
    _ = team.post("c1", Posted {})
    expect report_as_spelled(team, "c1", "linux", ["src/db/a.c"]).status() == 201

    start = if lead is some(it) { ".{it.text}" } else { "" }
    spelled = "{start}src{separators[0].text}db{separators[1].text}a.c"
    reply = report_as_spelled(team, "c1", "other", [spelled])
    expect team.read("c1").int_at("coverage.lines.total") == 4
    expect reply.status() == if spelled == "src/db/a.c" { 201 } else { 400 }
  })
}

const quoted_name = `"api/caf\303\251.c"`

test "a name that git has quoted is refused, wherever a commit has it" with scenarios {
  with_server(() => {
    team = new_handbook_team()
    changes = [inserted(quoted_name, 1)]
    team.push("m2", Posted { parent: "c1" })
    for posted in [
      Posted { parent: "c1", changes },
      Posted { parent: "c1", changes: [renamed(quoted_name, "api/cafe.c")] },
      Posted { parent: "c1", merged: Merged { parent: "m2", changes } },
    ] {
      refusal = team.post("c2", posted)
      expect refusal.status() == 400 and refusal.text_at("message").contains("unquoted")
      expect team.read("c2").status() == 404
    }

    plain = team.post("c2", Posted { parent: "c1", changes: [inserted("api/café.c", 1)] })
    expect plain.status() == 201 and plain.json_at("expected_jobs") == `["unit"]`

    odd = [added(`docs\x.txt`), added(`docs/"x"`), added(`"x".txt`)]
    expect team.post("c3", Posted { parent: "c1", changes: odd }).status() == 201
  })
}

test "a commit that an earlier release saved with a quoted name is compared, and is a parent" {
  var state = State {}
  viewer = Graph { parents: [[], [0]] }.save(edit state, "p")
  changes = json.decode<Diff>("[\{\"path\":{json.quote(quoted_name)}}]")
  state.diffs.put(("p", id_of(1)), Private("p", Changes { files: changes }))
  span = spans.load(state, viewer, id_of(1), none)
  expect span.diffs == [changes] and span.compare(state, viewer).lost_lines() == 0

  layout = Layout { components: [api_without_docs, web] }
  state.projects.put("p", Private("p", Project { name: "shop", founder: "ann", layout }))
  expect plan_commit(state, viewer, NewCommit { parent: id_of(1), changes: [] }).parent == id_of(1)
}

// A character of a file's name, and how git prints it by default.
table Letter | plain: Str | printed: Str {
  ascii      | "a"        | "a"
  space      | " "        | " "
  apostrophe | "'"        | "'"
  accented   | "é"        | `\303\251`
  quote      | `"`        | `\"`
  backslash  | "\\"       | "\\\\"
  tab        | "\t"       | `\t`
  line_end   | "\n"       | `\n`
}

// Where a commit can name a file.
type Mention = edit_of | addition | deletion | old_name | new_name

fn Mention.change(self, path: FilePath) -> FileChange {
  match self {
    :edit_of => inserted(path, 1)
    :addition => added(path)
    :deletion => deleted(path)
    :old_name => renamed(path, "attic/a.c")
    :new_name => renamed("attic/a.c", path)
  }
}

test "a change to code is measured or refused, however git prints its name" (
  changes: [([Letter; 2], Mention, commits.Side); 20],
) with scenarios {
  with_server(() => {
    team = new_handbook_team()
    team.push("m2", Posted { parent: "c1" })
    for at, (letters, mention, side) in changes {
      plain = "api/{letters.map(it => it.plain).join("")}"
      escaped = "api/{letters.map(it => it.printed).join("")}"
      printed = if escaped == plain { copy plain } else { "\"{escaped}\"" }
      for spelling, name in [plain, printed] {
        (named, other) = ([mention.change(name)], [edited("api/a.c")])
        reply = team.post("x{at}-{spelling}", Posted {
          parent: "c1",
          changes: if side is :first { named } else { other },
          merged: Merged { parent: "m2", changes: if side is :merged { named } else { other } },
        })

        expect reply.status() == if name == plain { 201 } else { 400 }
        if name == plain { expect reply.json_at("expected_jobs") == `["unit"]` }
      }
    }
  })
}
