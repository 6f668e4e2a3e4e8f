import tasks
import server/scenarios { kill, Reply, start }
import ./scenes {
  added, changed_lines, deleted, edited, file, is_refused, Merged, Posted, sign_up, Team,
  with_server,
}
import ./teams {
  api_insertion, merge_of_main, new_forked_team, new_two_job_team, readme_edit, web_insertion,
}

fn status_and_base(reply: Reply) -> (Int, Text) { (reply.status(), reply.text_at("base")) }

// The commit that merges pr/7 into main.
const merge_into_main: Posted = Posted {
  parent: "m2",
  ref: "main",
  changes: [api_insertion, readme_edit],
  merged: Merged { parent: "p2", changes: [web_insertion] },
}

test "a pull request keeps its base over a push, and takes an older head only by force"
    with scenarios {
  with_server(() => {
    team = new_forked_team()
    opened = team.set_pull("7", "p1")
    expect opened.status() == 201 and team.read_pull("7").body == opened.body
    expect opened.body == `{"id":"7","head":"p1","into":"main","base":"m1"}`
    expect status_and_base(team.set_pull("7", "p2")) == (200, "m1")

    expect is_refused(team.set_pull("7", "p1"), "stale_head")
    expect team.read_pull("7").text_at("head") == "p2"
    expect team.set_pull("7", "p1", force: true).status() == 200
    expect team.read_pull("7").body == opened.body
  })
}

test "the first refusal that applies is the answer, and nothing changes" with scenarios {
  with_server(() => {
    team = new_forked_team()
    expect is_refused(team.set_pull("5", "nope"), "unknown_head")
    expect ["5", "5/changes", "5/verdict"].all(path => team.read_pull(path).status() == 404)

    saved = team.set_pull("7", "p2")
    expect is_refused(team.set_pull("7", "nope", "release"), "unknown_head")
    expect is_refused(team.set_pull("7", "m1"), "stale_head")
    expect is_refused(team.set_pull("7", "p1", "release"), "stale_head")
    expect is_refused(team.set_pull("7", "m1", force: true), "already_merged")
    expect is_refused(team.set_pull("7", "p1", "release", force: true), "no_fork_point")
    expect team.read_pull("7").body == saved.body
  })
}

test "merging a failed pull request doesn't make it pass" with scenarios {
  with_server(() => {
    team = new_forked_team()
    saved = team.set_pull("7", "p2")
    verdict = team.read_pull("7/verdict")
    expect verdict.text_at("status") == "failed"

    team.push("m3", merge_into_main)
    expect team.read_pull("7").body == saved.body
      and team.read_pull("7/verdict").body == verdict.body
    expect status_and_base(team.set_pull("7", "p2", force: each(false, true))) == (200, "m1")

    kill()
    start([])
    expect team.read_pull("7").body == saved.body
      and team.read_pull("7/verdict").body == verdict.body
    on_main = team.maintainer.get("{team.url}/commits?ref=main")
    expect List.filled_by(on_main.int_at("commits.size"), at => on_main.text_at("commits.{at}.id"))
      == ["m3", "m2", "m1"]
  })
}

test "a branch that was merged is on the target, and later work forks from it" with scenarios {
  with_server(() => {
    team = new_forked_team()
    team.push("m3", merge_into_main)
    expect is_refused(team.set_pull("8", "p2"), "already_merged")

    team.push("p3", Posted { parent: "p2", changes: [readme_edit] })
    expect status_and_base(team.set_pull("8", "p3")) == (201, "p2")
    expect team.read_pull("8/verdict").text_at("status") == "passed"

    team.push("y", Posted {
      parent: "p2",
      changes: [web_insertion],
      merged: Merged { parent: "m3" },
    })

    expect status_and_base(team.set_pull("8", "y")) == (200, "m3")
  })
}

test "a new target gives a new base, which needn't have that ref" with scenarios {
  with_server(() => {
    team = new_forked_team()
    team.push("q1", Posted { parent: "p1", ref: "pr/9", changes: [readme_edit] })
    expect status_and_base(team.set_pull("9", "q1", "pr/7")) == (201, "p1")
    expect team.read_pull("9/verdict").text_at("status") == "passed"
    expect status_and_base(team.set_pull("9", "q1")) == (200, "m1")
    expect team.read_pull("9/verdict").text_at("status") == "failed"
    expect is_refused(team.set_pull("9", "q1", "release"), "no_fork_point")
    expect team.read_pull("9").text_at("into") == "main"

    expect team.post("p2", Posted { parent: "p1", ref: "release", changes: [readme_edit] }).status()
      == 200
    expect status_and_base(team.set_pull("9", "q1", "release")) == (200, "p1")
  })
}

test "a merged pull request still takes a new head" with scenarios {
  with_server(() => {
    team = new_forked_team()
    _ = team.set_pull("7", "p2")
    team.push("m3", merge_into_main)
    team.push("p3", Posted { parent: "p2", changes: [readme_edit] })
    expect status_and_base(team.set_pull("7", "p3")) == (200, "p2")
    expect team.read_pull("7/verdict").text_at("status") == "passed"
  })
}

test "with the same head, the last target that's sent stands" with scenarios {
  with_server(() => {
    team = new_forked_team()
    team.push("q1", Posted { parent: "p1", changes: [readme_edit] })
    first = team.set_pull("9", "q1", "main")
    expect status_and_base(team.set_pull("9", "q1", "pr/7")) == (200, "p1")
    expect status_and_base(team.set_pull("9", "q1", "main")) == (200, "m1")
    expect team.read_pull("9").body == first.body
  })
}

test "only a runner sets a pull request, and only the project reads it" with scenarios {
  with_server(() => {
    (team, developer, stranger) = (new_forked_team(), sign_up("bo"), sign_up("cy"))
    _ = team.set_member("bo", "developer")
    saved = team.set_pull("7", "p1")
    (url, body) = ("{team.url}/pulls/7", `{"head":"p2","into":"main"}`)
    expect [team.maintainer, developer].all(person => person.put(url, body).status() == 403)
    expect stranger.put(url, body).status() == 404 and team.read_pull("7").body == saved.body
    for path in [url, "{url}/changes", "{url}/verdict"] {
      expect stranger.get(path).status() == 404
      expect [team.maintainer, developer, team.runner].all(it => it.get(path).status() == 200)
    }

    expect team.set_pull("7.1", "p1").status() == 404
  })
}

// They're sent at the same time, while the server crashes, loses power or fills its disk.
test "whatever fails, a slow pipeline doesn't undo a newer push" with scenarios {
  with_server(() => {
    team = new_forked_team()
    heads = ["p1", "p2", "p1"]
    replies = simulate(() => tasks.map_index(3, i => team.set_pull("7", heads[i])))
    expect replies.count(reply => reply.end is :status(201)) <= 1
    if replies[1].end is :status(200 | 201) { expect team.read_pull("7").text_at("head") == "p2" }

    expect team.set_pull("7", "p2").text_at("base") == "m1"
    expect is_refused(team.set_pull("7", "p1"), "stale_head")
  })
}

test "a push that races with its own merge keeps the old base, or is refused" with scenarios {
  with_server(() => {
    team = new_forked_team()
    _ = team.set_pull("7", "p1")
    replies = simulate(only: [], () => tasks.map_index(2, i => {
      if i == 0 { team.set_pull("7", "p2") } else { team.post("m3", merge_into_main) }
    }))

    saved = team.read_pull("7")
    expect saved.text_at("base") == "m1"
    expect saved.text_at("head")
      == if is_refused(replies[0], "already_merged") { "p1" } else { "p2" }
  })
}

// Pull request 7 fails for what p1 did and nothing else, just as its head does against its base.
fn check_fails_for_p1(team: Team, head: Str, base: Str) {
  changes = team.read_pull("7/changes")
  expect changed_lines(changes) == (1, 2) and changes.int_at("files.size") == 1
  expect changes.text_at("files.0.path") == "api/a.c"
    and changes.json_at("files.0.untested") == "[2]"
  expect changes.json_at("files.0.lost") == `[{"line":5,"was":3}]`
  expect team.read_pull("7/verdict").text_at("status") == "failed"
  for view in ["changes", "verdict"] {
    shown = team.read_pull("7/{view}")
    expect shown.text_at("head") == head and shown.text_at("base") == base
    expect shown.body.replace("\"head\":\"{head}\",", "")
      == team.read("{head}/{view}?base={base}").body
  }
}

test "a typo fix doesn't make a failing pull request pass, but new targets do" with scenarios {
  with_server(() => {
    team = new_forked_team()
    for head in ["p1", "p2"] {
      _ = team.set_pull("7", head)
      check_fails_for_p1(team, head, "m1")
    }

    expect team.read("p2/verdict").text_at("status") == "passed"
    team.set_targets(`{"changed_lines":50,"max_lost_lines":1}`)
    expect team.read_pull("7/verdict").text_at("status") == "passed"
  })
}

test "a pull request that merges main isn't blamed for main's untested line" with scenarios {
  with_server(() => {
    team = new_forked_team()
    team.push("x", merge_of_main)
    expect status_and_base(team.set_pull("7", "x")) == (201, "m2")
    check_fails_for_p1(team, "x", "m2")
  })
}

test "a file that a pull request deletes and adds back is all changed, and loses nothing"
    with scenarios {
  with_server(() => {
    team = new_two_job_team()
    team.push("p1", Posted { parent: "c1", changes: [deleted("api/a.c")] })
    team.push("p2", Posted { parent: "p1", changes: [added("api/a.c")] }, [file("api/a.c", "----")])
    expect team.judge("p2", base: "c1") == ("failed", 0)
    expect team.read_pull("1/changes").json_at("files.0.untested") == "[1,2,3,4]"

    team.set_targets(`{"max_lost_lines":0}`)
    expect team.read_pull("1/verdict").text_at("status") == "passed"
  })
}

test "a pull request waits for its head's jobs, and not for those of earlier pushes"
    with scenarios {
  with_server(() => {
    team = new_forked_team()
    changes = [edited("api/test.c")]
    _ = team.post("p3", Posted { parent: "p2", changes })
    _ = team.post("p4", Posted { parent: "p3", changes })
    _ = team.set_pull("7", "p4")
    verdict = team.read_pull("7/verdict")
    expect verdict.text_at("status") == "pending" and verdict.text_at("head") == "p4"
    expect verdict.json_at("waiting_for") == `[{"commit":"p4","job":"unit"}]`
    expect is_refused(team.read_pull("7/changes"), "pending")

    _ = team.report("p4", "unit", [file("api/a.c", "+++++")])
    expect team.read_pull("7/verdict").text_at("status") == "passed"
    expect changed_lines(team.read_pull("7/changes")) == (2, 2)
  })
}

test "a pull request waits for its base's jobs" with scenarios {
  with_server(() => {
    team = new_forked_team(m2_reports: false)
    team.push("x", merge_of_main, [file("web/w.js", "-+")])
    _ = team.set_pull("7", "x")
    expect team.read_pull("7/verdict").json_at("waiting_for") == `[{"commit":"m2","job":"ui"}]`
  })
}
