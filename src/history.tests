import tasks
import server/scenarios { kill, Reply, start }
import ./scenes { edited, file, is_refused, Posted, Team, with_server }
import ./teams { new_one_job_team, new_shop }

fn ids(page: Reply) -> List<Text> {
  List.filled_by(page.int_at("commits.size"), at => page.text_at("commits.{at}.id"))
}

test "history is newest first, in pages, for the project or for one ref" with scenarios {
  with_server(() => {
    shop = new_shop("ann")
    shop.push("m", Posted { ref: "main" }, [file("api/a.c", "+-")])
    shop.push("z", Posted { parent: "m", ref: "main2" })
    shop.push("a", Posted { parent: "m", ref: "main", changes: [edited("api/t.c")] }, [
      file("api/a.c", "++"),
    ])

    url = "{shop.url}/commits"
    first = shop.maintainer.get("{url}?limit=2")
    expect ids(first) == ["a", "z"]
    expect ids(shop.maintainer.get("{url}?from={first.text_at("next")}")) == ["m"]

    on_main = shop.maintainer.get("{url}?ref=main")
    expect ids(on_main) == ["a", "m"]
    expect on_main.json_at("commits.0.coverage.lines.percent") == "100.00"
    expect on_main.json_at("commits.1.coverage.lines.percent") == "50.00"
  })
}

// A child of c1 that changes one file.
fn on_ref(ref: Str?, path: Str = "test/t.c") -> Posted {
  Posted { parent: "c1", ref, changes: [edited(path)] }
}

// Reads a ref's history, or else the whole one, to its end.
fn history_of(team: Team, ref: Str?, limit: Int = 50) -> List<Text> {
  url = "{team.url}/commits?ref={ref else ""}&limit={limit}"
  var page = team.maintainer.get(url), found = ids(page)
  while page.body.contains(`"next":`) {
    page = team.maintainer.get("{url}&from={page.text_at("next")}")
    found.append(ids(page))
  }

  found
}

test "a fast-forward merge puts a commit in main's history, and changes nothing else"
    with scenarios {
  with_server(() => {
    team = new_one_job_team()
    team.push("c2", on_ref("pr/1"), [file("src/a.c", "+++-")])
    expect team.post("c3", on_ref("pr/2")).status() == 201
    (before, verdict) = (team.read("c2"), team.read("c2/verdict"))

    merged = team.post("c2", on_ref("main"))
    expect merged.status() == 200 and merged.json_at("missing_jobs") == "[]"
    expect merged.text_at("ref") == "pr/1" and merged.json_at("refs") == `["pr/1","main"]`
    expect merged.body == before.body.replace(`["pr/1"]`, `["pr/1","main"]`)
    for posted in [on_ref("main"), on_ref("pr/1"), on_ref(none)] {
      again = team.post("c2", posted)
      expect again.status() == 200 and again.body == merged.body
    }

    if each(false, true) {
      kill()
      start([])
    }

    for limit in [1, 50] {
      expect history_of(team, "main", limit) == ["c2", "c1"]
      expect history_of(team, "pr/1", limit) == ["c2"]
      expect history_of(team, none, limit) == ["c3", "c2", "c1"]
    }

    expect team.read("c2").body == merged.body and team.read("c2/verdict").body == verdict.body
  })
}

test "a commit takes up to 20 refs, and none from a post that differs in another way"
    with scenarios {
  with_server(() => {
    team = new_one_job_team()
    expect team.post("c2", on_ref("pr/1")).status() == 201
    other = team.post("c2", on_ref("release", "src/a.c"))
    expect is_refused(other, "commit_differs")
    expect history_of(team, "release").is_empty()

    for i in 0..19 { expect team.post("c2", on_ref("v{i}")).status() == 200 }
    full = team.post("c2", on_ref("release"))
    expect is_refused(full, "too_many_refs")
    expect team.post("c2", on_ref("release", "src/a.c")).text_at("error") == "commit_differs"
    for posted in [on_ref("pr/1"), on_ref("v18"), on_ref(none)] {
      expect team.post("c2", posted).status() == 200
    }

    expect team.read("c2").int_at("refs.size") == 20 and history_of(team, "release").is_empty()
  })
}

type Candidate = x | y | z
type Where = main | pr | release

// All but the ref of what a runner says about a commit.
type Details = usual | other_diff | no_parent | rerun

fn Details.with_ref(self, ref: Where?) -> Posted {
  match self {
    :usual => on_ref(ref?.name)
    :other_diff => on_ref(ref?.name, "src/a.c")
    :no_parent => Posted { ..on_ref(ref?.name), parent: none }
    :rerun => Posted { ..on_ref(ref?.name), rerun: ["all"] }
  }
}

data Post { commit: Candidate, ref: Where?, details: Details, then_reports: Bool }

// What the accepted posts have said about a commit.
data Known { details: Details, refs: List<Where> = [] }

fn results_of(team: Team, id: Str) -> List<Text> {
  ["verdict", "changes", "folder"].map(view => copy team.read("{id}/{view}").body)
}

test "a commit is in the history of each ref that it was posted on, with the same results" (
  posts: [Post; 10],
) with scenarios {
  with_server(() => {
    team = new_one_job_team()
    var known = Map<Candidate, Known>()
    for post in posts {
      (id, details) = (post.commit.name, post.details)
      before = results_of(team, id)
      reply = team.post(id, post.details.with_ref(post.ref))
      is_new = not known.has(post.commit)
      edit saved = known.get_or_insert(post.commit, Known { details })
      if saved.details == details {
        expect reply.status() == if is_new { 201 } else { 200 }
        if post.ref is some(ref) { saved.refs.push_unique(ref) }
        expect reply.json_at("refs") == json.encode(saved.refs.map(it => copy it.name))
      } else {
        expect is_refused(reply, "commit_differs")
      }

      expect is_new or results_of(team, id) == before
      if post.then_reports {
        expect team.report(id, "unit", [file("src/a.c", "++--")]).status() < 300
      }
    }

    newest_first = known.keys().reversed()
    expect history_of(team, none, 2) == newest_first.map(it => copy it.name) + ["c1"]
    for ref in Where.all {
      var expected =
        newest_first.filter(it => known.get(it)?.refs.has(ref) == true).map(it => copy it.name)
      if ref is :main { expected.push("c1") }
      expect history_of(team, ref.name, 2) == expected
    }
  })
}

test "a commit that was first posted with no ref gains refs, and still has no `ref`"
    with scenarios {
  with_server(() => {
    team = new_one_job_team()
    expect team.post("c2", on_ref(none)).json_at("refs") == "[]"
    merged = team.post("c2", on_ref("main"))
    expect merged.json_at("refs") == `["main"]` and not merged.body.contains(`"ref":`)
    expect team.maintainer.get("{team.url}/commits").json_at("commits.0.refs") == `["main"]`
  })
}

// They're posted at the same time, while the server crashes, loses power or fills its disk.
test "whatever fails, new refs and a report don't undo each other" with scenarios {
  with_server(() => {
    team = new_one_job_team()
    expect team.post("c2", on_ref("pr/1")).status() == 201
    (refs, files) = (["main", "main", "release"], [file("src/a.c", "+++-")])
    replies = simulate(() => tasks.map_index(4, i => {
      if i == 3 { team.report("c2", "unit", files) } else { team.post("c2", on_ref(refs[i])) }
    }))

    for i, ref in refs {
      if replies[i].end is :status(200) { expect history_of(team, ref).has("c2") }
    }

    retry = team.report("c2", "unit", files).status()
    expect retry == 200 or (retry == 201 and replies[3].end is not :status(201))
    for ref in refs { expect team.post("c2", on_ref(ref)).status() == 200 }
    expect team.read("c2").int_at("refs.size") == 3 and history_of(team, "main") == ["c2", "c1"]
    expect team.read("c2/verdict").text_at("status") == "passed"
  })
}

test "of two refs that race for the last place, one gets it" with scenarios {
  with_server(() => {
    team = new_one_job_team()
    for i in 0..19 { _ = team.post("c2", on_ref("v{i}")) }
    refs = ["a", "b"]
    statuses =
      simulate(only: [], () => tasks.map_index(2, i => team.post("c2", on_ref(refs[i])).status()))
    expect statuses.sorted() == [200, 409]
    for i, ref in refs {
      expect history_of(team, ref).has("c2") == (statuses[i] == 200)
    }
  })
}
