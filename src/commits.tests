const two: Layout = Layout {
  components: [
    Component { name: "api", folder: "api", jobs: ["api-unit", "e2e"] },
    Component { name: "web", folder: "web", jobs: ["web-unit", "e2e"] },
  ],
}

fn after_reports(id: CommitId, take commit: Commit, jobs: [Name]) -> NamedCommit {
  var done = commit
  for job in jobs { done.reported[job] = "" }
  NamedCommit { id, commit: done }
}

fn finished_root() -> NamedCommit {
  after_reports("a", plan(two, none, [], []), ["api-unit", "e2e", "web-unit"])
}

test "a first commit expects every job, once" {
  expect plan(two, none, [], []).missing_jobs() == ["api-unit", "e2e", "web-unit"]
}

test "an untouched component is carried from the commit that measured it" {
  second = plan(two, finished_root(), ["api/a.c"], [])
  expect second.expected_jobs() == ["api-unit", "e2e"]

  third = plan(two, after_reports("b", second, ["api-unit", "e2e"]), ["README"], [])
  expect third.parts.map(part => part.carried_from) == ["b", "a"]
  expect third.missing_jobs().is_empty()
}

test "a runner can ask for an untouched component to be measured" {
  expect plan(two, finished_root(), [], ["web"]).expected_jobs() == ["web-unit", "e2e"]
}

test "partial results aren't carried" {
  parent = after_reports("a", plan(two, none, [], []), ["api-unit", "e2e"])
  expect plan(two, parent, [], []).parts.map(part => part.carried_from) == ["a", none]
}

test "nothing is carried across a change of layout" {
  layout = Layout {
    components: two.components + [Component { name: "db", folder: "api/db", jobs: ["db"] }],
  }

  expect plan(layout, finished_root(), [], []).parts.all(part => part.carried_from is none)
}
