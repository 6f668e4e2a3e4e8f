// A file has one spelling, in reports and in diffs.
import json
import server/private_rows { Private }
import server/scenarios
import ./commits
import ./components { Component, Layout }
import ./diff { Diff, FileChange }
import ./graphs { Graph, id_of }
import ./planning
import ./posts { NewCommit }
import ./scenes {
  added, deleted, edited, file, inserted, Merged, new_team, Posted, renamed, Team, with_server,
}
import ./teams { api_without_docs, new_handbook_team, new_one_job_team, web }
import ./spans
import ./state { Changes, Project, State }

// Reports four lines of each of these files, however their paths are spelled.
fn report_as_spelled(team: Team, commit: Str, job: Str, spellings: [Str]) -> scenarios.Reply {
  files = spellings.map(
    path => `{"path":PATH,"covered":[1,2,3],"uncovered":[4]}`.replace("PATH", json.quote(path))
  )
  team.upload("{commit}/jobs/{job}", "\{\"files\":[{files.join(",")}]}")
}

test "a report with a backslash in a path is refused whole, though a diff may have one"
    with scenarios {
  with_server(() => {
    team = new_one_job_team()
    posted = `
      {"parent": "c1", "ref": "pr/1",
        "changes": [{"path": "test/t.c"}, {"path": "docs\\x.txt", "status": "added"}]}
      `
    expect team.upload("c2", posted).status() == 201
    for path in [`src\a.c`, `.\src\a.c`, `C:\src\a.c`, `./src\a.c`] {
      refusal = report_as_spelled(team, "c2", "unit", ["src/b.c", path])
      expect refusal.status() == 400 and refusal.text_at("message").contains("use /")
    }

    expect team.read("c2").json_at("missing_jobs") == `["unit"]`
    expect team.read("c2").int_at("coverage.lines.total") == 0
    expect team.report("c2", "unit", [file("src/a.c", "+++-")]).status() == 201
    expect team.read("c2").int_at("coverage.lines.total") == 4
    expect team.read("c2/changes").text_at("unmeasured_files.0") == `docs\x.txt`
  })
}

// How some system or tool writes the way from a folder to what's in it.
table Separator     | text: Str {
  slash             | "/"
  backslash         | "\\"
  two_slashes       | "//"
  two_backslashes   | "\\\\"
  by_dot            | "/./"
  by_windows_dot    | "\\.\\"
  by_parent         | "/x/../"
  by_windows_parent | "\\x\\..\\"
}

test "a file counts once, however a job spells its path" (
  lead: Separator?,
  separators: [Separator; 2],
) with scenarios {
  with_server(() => {
    team = new_team("ann")
    team.set_components([Component { name: "all", folder: "", jobs: ["linux", "other"] }])
    _ = team.post("c1", Posted {})
    expect report_as_spelled(team, "c1", "linux", ["src/db/a.c"]).status() == 201

    start = if lead is some(it) { ".{it.text}" } else { "" }
    spelled = "{start}src{separators[0].text}db{separators[1].text}a.c"
    reply = report_as_spelled(team, "c1", "other", [spelled])
    expect team.read("c1").int_at("coverage.lines.total") == 4
    expect reply.status() == if spelled == "src/db/a.c" { 201 } else { 400 }
  })
}

const quoted_name = `"api/caf\303\251.c"`

test "a name that git has quoted is refused, wherever a commit has it" with scenarios {
  with_server(() => {
    team = new_handbook_team()
    changes = [inserted(quoted_name, 1)]
    team.push("m2", Posted { parent: "c1" })
    for posted in [
      Posted { parent: "c1", changes },
      Posted { parent: "c1", changes: [renamed(quoted_name, "api/cafe.c")] },
      Posted { parent: "c1", merged: Merged { parent: "m2", changes } },
    ] {
      refusal = team.post("c2", posted)
      expect refusal.status() == 400 and refusal.text_at("message").contains("unquoted")
      expect team.read("c2").status() == 404
    }

    plain = team.post("c2", Posted { parent: "c1", changes: [inserted("api/café.c", 1)] })
    expect plain.status() == 201 and plain.json_at("expected_jobs") == `["unit"]`

    odd = [added(`docs\x.txt`), added(`docs/"x"`), added(`"x".txt`)]
    expect team.post("c3", Posted { parent: "c1", changes: odd }).status() == 201
  })
}

test "a commit that an earlier release saved with a quoted name is compared, and is a parent" {
  var state = State {}
  viewer = Graph { parents: [[], [0]] }.save(edit state, "p")
  changes = json.decode<Diff>("[\{\"path\":{json.quote(quoted_name)}}]")
  state.diffs.put(("p", id_of(1)), Private("p", Changes { files: changes }))
  span = spans.load(state, viewer, id_of(1), none)
  expect span.diffs == [changes] and span.compare(state, viewer).lost_lines() == 0

  layout = Layout { components: [api_without_docs, web] }
  state.projects.put("p", Private("p", Project { name: "shop", founder: "ann", layout }))
  expect planning.plan_commit(state, viewer, NewCommit { parent: id_of(1), changes: [] }).parent
    == id_of(1)
}

// A character of a file's name, and how git prints it by default.
table Letter | plain: Str | printed: Str {
  ascii      | "a"        | "a"
  space      | " "        | " "
  apostrophe | "'"        | "'"
  accented   | "é"        | `\303\251`
  quote      | `"`        | `\"`
  backslash  | "\\"       | "\\\\"
  tab        | "\t"       | `\t`
  line_end   | "\n"       | `\n`
}

// Where a commit can name a file.
type Mention = edit_of | addition | deletion | old_name | new_name

fn Mention.change(self, path: FilePath) -> FileChange {
  match self {
    :edit_of => inserted(path, 1)
    :addition => added(path)
    :deletion => deleted(path)
    :old_name => renamed(path, "attic/a.c")
    :new_name => renamed("attic/a.c", path)
  }
}

test "a change to code is measured or refused, however git prints its name" (
  changes: [([Letter; 2], Mention, commits.Side); 20],
) with scenarios {
  with_server(() => {
    team = new_handbook_team()
    team.push("m2", Posted { parent: "c1" })
    for at, (letters, mention, side) in changes {
      plain = "api/{letters.map(it => it.plain).join("")}"
      escaped = "api/{letters.map(it => it.printed).join("")}"
      printed = if escaped == plain { copy plain } else { "\"{escaped}\"" }
      for spelling, name in [plain, printed] {
        (named, other) = ([mention.change(name)], [edited("api/a.c")])
        reply = team.post("x{at}-{spelling}", Posted {
          parent: "c1",
          changes: if side is :first { named } else { other },
          merged: Merged { parent: "m2", changes: if side is :merged { named } else { other } },
        })

        expect reply.status() == if name == plain { 201 } else { 400 }
        if name == plain { expect reply.json_at("expected_jobs") == `["unit"]` }
      }
    }
  })
}
