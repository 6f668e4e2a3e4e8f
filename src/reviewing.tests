import tasks
import server/scenarios
import ./diff { FileChange }
import ./ranges { Range }
import ./reports { BranchReport, FileReport }
import ./scenes {
  added, changed_lines, deleted, edited, file, inserted, Merged, Posted, renamed, with_server,
}
import ./teams { api_insertion, merge_of_main, new_forked_team, new_one_job_team, new_shop }

test "new untested lines and lost lines are told from lines that moved" with scenarios {
  with_server(() => {
    shop = new_shop("ann")
    shop.push("c1", Posted {}, [file("api/a.c", "++-"), file("api/b.c", "++")])
    shop.push("c2", Posted { parent: "c1", changes: [api_insertion] }, [
      file("api/a.c", "+-++-"),
      file("api/b.c", "+-"),
    ])

    changes = shop.read("c2/changes")
    expect changes.json_at("changed.lines") == `{"covered":1,"total":2,"percent":50.00}`
    expect changes.json_at("files.0.untested") == "[2]" and changes.json_at("files.0.lost") == "[]"
    expect changes.text_at("files.1.path") == "api/b.c"
    expect changes.json_at("files.1.lost") == `[{"line":2,"was":2}]`
    expect changes.int_at("lost_lines") == 1
  })
}

test "a file keeps its history when it moves to another component" with scenarios {
  with_server(() => {
    shop = new_shop("ann")
    shop.push("c1", Posted {}, [file("api/a.c", "++-")])
    moved = renamed("api/a.c", "web/a.c")
    shop.push("c2", Posted { parent: "c1", changes: [moved] }, [file("web/a.c", "+--")])

    changes = shop.read("c2/changes")
    expect changes.int_at("changed.lines.total") == 0 and changes.int_at("lost_lines") == 1
    expect changes.text_at("files.0.path") == "web/a.c"
  })
}

test "a file that no job reports is lost or unmeasured, unless it has left" with scenarios {
  with_server(() => {
    shop = new_shop("ann")
    shop.push("c1", Posted {}, ["api/kept.c", "api/gone.c", "api/out.c"].map(it => file(it, "+")))
    diff = [deleted("api/gone.c"), renamed("api/out.c", "attic/out.c"), added("api/new.c")]
    shop.push("c2", Posted { parent: "c1", changes: diff })

    changes = shop.read("c2/changes")
    expect changes.int_at("lost_lines") == 1 and changes.text_at("files.0.path") == "api/kept.c"
    expect changes.json_at("unmeasured_files") == `["api/new.c"]`
  })
}

test "a commit whose parent never finished can be compared with an older one" with scenarios {
  with_server(() => {
    shop = new_shop("ann")
    shop.push("c1", Posted {}, [file("api/a.c", "++")])
    _ = shop.post("c2", Posted { parent: "c1", changes: [api_insertion] })
    shop.push("c3", Posted { parent: "c2", changes: [api_insertion] }, [file("api/a.c", "+++-+-")])
    expect shop.read("c2/changes").text_at("error") == "pending"
    expect shop.read("c3/changes").text_at("error") == "pending"

    changes = shop.read("c3/changes?base=c1")
    expect changes.int_at("changed.lines.total") == 4
    expect changes.json_at("files.0.lost") == `[{"line":6,"was":2}]`
    expect shop.read("c1/changes?base=c3").text_at("error") == "not_an_ancestor"
  })
}

test "a first commit has changed lines, but nothing to lose" with scenarios {
  with_server(() => {
    shop = new_shop("ann")
    first = Posted { changes: [added("api/a.c")] }
    shop.push("c1", first, [file("api/a.c", "+-"), file("api/old.c", "--")])
    changes = shop.read("c1/changes")
    expect changes.int_at("changed.lines.total") == 2 and changes.int_at("lost_lines") == 0
  })
}

test "there's no verdict until every job has reported, however good or bad it looks"
    with scenarios {
  with_server(() => {
    shop = new_shop("ann")
    shop.set_targets(`{"folders":[{"path":"api","lines":100}]}`)
    _ = shop.post("c1", Posted {})
    for (job, marks) in [("unit", "+-"), ("e2e", "-+"), ("ui", "")] {
      verdict = shop.read("c1/verdict")
      expect verdict.text_at("status") == "pending" and not verdict.contains("checks")
      expect verdict.text_at("waiting_for.0.job") == job
      _ = shop.report("c1", job, [file("api/a.c", marks)])
    }

    expect shop.runner.get("{shop.url}/commits/c1/verdict").text_at("status") == "passed"
  })
}

test "a verdict waits for the parent, and then says which targets were missed" with scenarios {
  with_server(() => {
    shop = new_shop("ann")
    targets = `{"folders":[{"path":"","lines":50}],"changed_lines":50,"max_lost_lines":0}`
    shop.set_targets(targets)
    _ = shop.post("c1", Posted {})
    shop.push("c2", Posted { parent: "c1", changes: [api_insertion] }, [file("api/a.c", "+-+-")])
    expect shop.read("c2/verdict").json_at("waiting_for.0") == `{"commit":"c1","job":"unit"}`

    shop.push("c1", Posted {}, [file("api/a.c", "++")])
    verdict = shop.read("c2/verdict")
    expect verdict.text_at("status") == "failed"
    expect verdict.json_at("checks.lines.0.passed") == "true"
    expect verdict.json_at("checks.changed_lines.passed") == "true"
    expect verdict.json_at("checks.lost_lines") == `{"target":0,"actual":1,"passed":false}`

    shop.set_targets(`{"max_lost_lines":1}`)
    expect shop.read("c2/verdict").text_at("status") == "passed"
  })
}

test "a verdict turns on a branch target, in measured and carried files alike" with scenarios {
  with_server(() => {
    shop = new_shop("ann")
    var files: List<FileReport> = [file("api/a.c", "++"), file("web/w.js", "++")]
    for at in 0..files.size {
      for index in 0..4 {
        files[at].branches.push(BranchReport {
          line: 1,
          index: u32(index),
          taken: index < 3 - 2 * at,
        })
      }
    }

    shop.push("c1", Posted {}, files)
    shop.push("c2", Posted { parent: "c1", changes: [edited("api/a.c")] }, files)
    for (path, target, status) in [
      ("api", "75", "passed"),
      ("api", "75.01", "failed"),
      ("web", "25", "passed"),
      ("web", "25.01", "failed"),
      ("", "50", "passed"),
      ("", "50.01", "failed"),
    ] {
      targets = `{"folders":[{"path":"PATH","lines":100,"branches":TARGET}]}`
      shop.set_targets(targets.replace("PATH", path).replace("TARGET", target))
      expect shop.read("c2/verdict").text_at("status") == status
    }

    expect shop.read("c2/verdict").json_at("checks.branches")
      == `[{"path":"","target":50.01,"actual":{"covered":4,"total":8,"percent":50.00},"passed":false}]`
  })
}

// Without e2e's report a line would look lost, and without unit's the folder would miss its target.
test "a verdict that's read while the jobs report is pending or final" with scenarios {
  with_server(() => {
    shop = new_shop("ann")
    shop.set_targets(`{"folders":[{"path":"api","lines":100}],"max_lost_lines":0}`)
    shop.push("c1", Posted {}, [file("api/a.c", "++")])
    _ = shop.post("c2", Posted { parent: "c1", changes: [api_insertion] })
    (jobs, marks) = (["unit", "e2e"], ["+++-", "---+"])
    replies = simulate(only: [], () => tasks.map_index(5, i => {
      if i >= 2 { return shop.read("c2/verdict") }
      shop.report("c2", jobs[i], [file("api/a.c", marks[i])])
    }))

    last = shop.read("c2/verdict")
    expect last.text_at("status") == "passed"
    expect replies[2..].all(it => it.text_at("status") == "pending" or it.body == last.body)
  })
}

const four_new_files: Posted = Posted {
  parent: "c1",
  ref: "pr/1",
  changes: [added("src/refund.c"), added("src/NOTES.md"), added("src/B.C"), added("srcx/b.c")],
}

const measure_c_files = `
  {"changed_lines": 100, "max_lost_lines": 0,
    "must_measure": [{"path": "src", "ending": ".c"}, {"path": "", "ending": "refund.c"}]}
  `

const top_line: Range = Range { start: 1, count: 1 }
const test_edit: FileChange = FileChange { path: "test/t.c", deleted: [top_line] }

test "a new file that no test loads fails the verdict, once a maintainer says that it's code"
    with scenarios {
  with_server(() => {
    team = new_one_job_team()
    team.push("c2", four_new_files, [file("src/a.c", "+++-")])
    (before, changes) = (team.read("c2/verdict"), team.read("c2/changes"))
    expect before.text_at("status") == "passed" and not before.contains("unmeasured_files")
    expect changes.int_at("unmeasured_files.size") == 4

    team.set_targets(measure_c_files)
    verdict = team.read("c2/verdict")
    expect verdict.text_at("status") == "failed"
    expect verdict.json_at("checks.unmeasured_files")
      == `{"actual":["src/refund.c"],"passed":false}`
    expect verdict.json_at("checks.changed_lines") == before.json_at("checks.changed_lines")
    expect team.read("c2/changes").body == changes.body
    expect team.read("c2/verdict?base=c2").text_at("status") == "passed"
  })
}

test "an unmeasured file counts against any base that's older than it, until it's reported"
    with scenarios {
  with_server(() => {
    team = new_one_job_team()
    team.set_targets(measure_c_files)
    same = file("src/a.c", "+++-")
    team.push("c2", four_new_files, [same])
    team.push("c3", Posted { parent: "c2", changes: [edited("src/NOTES.md")] }, [same])
    verdict = team.read("c3/verdict")
    expect verdict.text_at("status") == "passed"
    expect verdict.json_at("checks.unmeasured_files") == `{"actual":[],"passed":true}`
    expect team.read("c3/verdict?base=c1").text_at("status") == "failed"

    team.push("c4", Posted { parent: "c3", changes: [test_edit] }, [
      same,
      file("src/refund.c", "++"),
    ])
    expect team.read("c4/verdict?base=c1").text_at("status") == "passed"
  })
}

test "a covered line that's left out of an unedited file's report is lost" with scenarios {
  with_server(() => {
    team = new_one_job_team()
    team.push("c2", Posted { parent: "c1", changes: [test_edit] }, [file("src/a.c", "+")])
    expect team.read("c2/changes").int_at("lost_lines") == 2
    expect team.read("c2/changes").json_at("files.0.lost")
      == `[{"line":2,"was":2},{"line":3,"was":3}]`
    expect team.read("c2/verdict").text_at("status") == "failed"

    team.push("empty", Posted { parent: "c1", changes: [test_edit] }, [file("src/a.c", "")])
    expect team.read("empty/changes").json_at("files.0.lost")
      == `[{"line":1,"was":1},{"line":2,"was":2},{"line":3,"was":3}]`
    expect team.read("empty/verdict").text_at("status") == "failed"
  })
}

test "a rename alone isn't an edit" with scenarios {
  with_server(() => {
    team = new_one_job_team()
    diff = [edited("test/t.c"), renamed("src/a.c", "src/b.c")]
    team.push("c2", Posted { parent: "c1", changes: diff }, [file("src/b.c", "+")])
    changes = team.read("c2/changes")
    expect changes.int_at("lost_lines") == 2 and changes.text_at("files.0.path") == "src/b.c"
    expect changes.json_at("files.0.lost") == `[{"line":2,"was":2},{"line":3,"was":3}]`
  })
}

test "a line that's left out isn't lost if any commit since the base edited its file"
    with scenarios {
  with_server(() => {
    team = new_one_job_team()
    insertion = inserted("src/a.c", 1)
    team.push("c2", Posted { parent: "c1", changes: [insertion] }, [file("src/a.c", ".++")])
    expect team.read("c2/changes").int_at("lost_lines") == 0

    team.push("c3", Posted { parent: "c2", changes: [test_edit] }, [file("src/a.c", ".+")])
    expect team.read("c3/changes").int_at("lost_lines") == 1
    expect team.read("c3/changes").json_at("files.0.lost") == `[{"line":3,"was":3}]`
    expect team.read("c3/changes?base=c1").int_at("lost_lines") == 0
  })
}

test "a merge is compared with its first parent, or with an ancestor through either"
    with scenarios {
  with_server(() => {
    team = new_forked_team()
    team.push("x", merge_of_main)
    own = team.read("x/changes")
    expect own.text_at("base") == "p2" and changed_lines(own) == (0, 1)
    expect changed_lines(team.read("x/changes?base=m2")) == (1, 2)
    expect changed_lines(team.read("x/changes?base=m1")) == (1, 3)
    expect team.read("x/changes?base=nope").text_at("error") == "not_an_ancestor"
  })
}

test "a comparison takes the shortest way, and the first parent in a tie" with scenarios {
  with_server(() => {
    team = new_forked_team()
    changes = [FileChange { path: "api/a.c", deleted: [top_line], inserted: [top_line] }]
    team.push("s1", Posted { parent: "m1", changes }, [file("api/a.c", "+++")])
    expect team.post("s2", Posted { parent: "s1" }).status() == 201
    team.push("t1", Posted { parent: "m1" })
    team.push("z", Posted { parent: "s1", changes, merged: Merged { parent: "t1" } })
    team.push("swapped", Posted { parent: "t1", merged: Merged { parent: "s1", changes } })
    team.push("longer", Posted { parent: "s2", changes, merged: Merged { parent: "t1" } })
    expect changed_lines(team.read("z/changes?base=m1")) == (1, 1)
    expect changed_lines(team.read("swapped/changes?base=m1")) == (0, 0)
    expect changed_lines(team.read("longer/changes?base=m1")) == (0, 0)
  })
}

// The first parent moved api/a.c to web, where it isn't tested, and the merge brings a copy back.
test "a component that's carried by another way loses what it would if it were measured"
    with scenarios {
  with_server(() => {
    team = new_forked_team()
    moved = renamed("api/a.c", "web/a.c")
    team.push("s1", Posted { parent: "m1", changes: [moved] }, [
      file("web/a.c", "+--"),
      file("web/w.js", "+"),
    ])
    team.push("t1", Posted { parent: "m1" })

    merge = Posted {
      parent: "s1",
      changes: [added("api/a.c")],
      merged: Merged { parent: "t1", changes: [added("web/a.c")] },
    }

    files = [file("api/a.c", "+++"), file("web/a.c", "+--"), file("web/w.js", "+")]
    team.push("carried", merge, files)
    team.push("measured", Posted { ..merge, rerun: ["api"] }, files)
    expect team.read("carried").text_at("components.0.carried_from") == "m1"

    changes = team.read("carried/changes?base=m1")
    expect changes.int_at("lost_lines") == 2
    expect changes.body == team.read("measured/changes?base=m1").body
  })
}
