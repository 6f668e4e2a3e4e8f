import ./components { Component }

const two: Layout = Layout {
  components: [
    Component { name: "api", folder: "api", jobs: ["api-unit", "e2e"] },
    Component { name: "web", folder: "web", jobs: ["web-unit", "e2e"] },
  ],
}

fn after_reports(id: CommitId, take commit: Commit, jobs: [Name]) -> Parent {
  var done = commit
  for job in jobs { done.reported[job] = "" }
  Parent { id, commit: done, changed: [], measured: [], moved_in: [] }
}

fn Parent.changing(self, changed: [FilePath]) -> Parent { Parent { ..self, changed } }

fn finished_root() -> Parent {
  after_reports("a", plan(two, none, none, []), ["api-unit", "e2e", "web-unit"])
}

test "a first commit expects every job, once" {
  expect plan(two, none, none, []).missing_jobs() == ["api-unit", "e2e", "web-unit"]
}

test "an untouched component is carried from the commit that measured it" {
  second = plan(two, finished_root().changing(["api/a.c"]), none, [])
  expect second.expected_jobs() == ["api-unit", "e2e"]

  third = plan(two, after_reports("b", second, ["api-unit", "e2e"]).changing(["README"]), none, [])
  expect third.parts.map(part => part.carried_from) == ["b", "a"]
  expect third.missing_jobs().is_empty()
}

test "a runner can ask for an untouched component to be measured" {
  expect plan(two, finished_root(), none, ["web"]).expected_jobs() == ["web-unit", "e2e"]
}

test "a merge measures what either parent is waiting for" {
  waiting = after_reports("b", plan(two, none, none, []), ["api-unit", "e2e"])
  expect carried(finished_root(), waiting) == ["a", none]
  expect carried(waiting, finished_root()) == ["a", none]
}

test "partial results aren't carried" {
  parent = after_reports("a", plan(two, none, none, []), ["api-unit", "e2e"])
  expect plan(two, parent, none, []).parts.map(part => part.carried_from) == ["a", none]
}

test "nothing is carried across a change of layout" {
  layout = Layout {
    components: two.components + [Component { name: "db", folder: "api/db", jobs: ["db"] }],
  }

  expect plan(layout, finished_root(), none, []).parts.all(part => part.carried_from is none)
}

// Whose results a merge carries, if "a" was posted after "b".
fn carried(parent: Parent, merged: Parent, rerun: [Name] = []) -> List<CommitId?> {
  sequences: Sequences = Map.of_pairs([("a", "2"), ("b", "1")])
  plan(two, parent, merged, rerun, sequences).parts.map(part => part.carried_from)
}

test "a component is carried from the earlier results only if the later ones don't fit" {
  first = finished_root().changing(["api/a.c"])
  second = Parent { ..finished_root(), id: "b" }
  expect carried(first, second) == ["b", "a"] and carried(second, first) == ["b", "a"]
  expect carried(first, second, ["api"]) == [none, "a"]

  var unfit = copy second
  match each(0..3) {
    0 => unfit.changed = ["api/b.c"]
    1 => _ = unfit.commit.reported.swap_remove("api-unit")
    else => unfit.commit.layout = Layout { components: two.components.reversed() }
  }

  expect carried(first, unfit) == [none, "a"]
}
