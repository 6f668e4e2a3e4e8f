// These tests break each rule in `State.rules` on purpose. The routes never do, so nothing else
// would notice if a rule were weakened.

// Returns whether the rules let `user_id` make this edit. In project p, Ann is a maintainer, Bo is
// a developer and "ci" is a runner, which has posted commit c1 and a finished one.
fn is_allowed(user_id: Str, make_edit: fn(edit State)) -> Bool {
  var before = State {}
  found(edit before, "p", "ann")
  before.seats.put(("p", "bo"), :developer)
  before.seats.put(("p", "ci"), :runner)
  post(edit before, "c1")
  post(edit before, "done", finished: true)
  var after = copy before, tx = saved_state.fake_tx(user_id, Moment.epoch())
  make_edit(edit after)
  saved_state.run_rules(before, after, edit tx)
  tx.broken_rule is none
}

fn found(edit state: State, id: Str, founder: Str) {
  state.projects.put(id, Private(id, Project { name: "shop", founder }))
  state.seats.put((id, founder), :maintainer)
}

fn post(edit state: State, id: Str, finished: Bool = false) {
  layout = Layout { components: [components.Component { name: "all", folder: "", jobs: ["unit"] }] }
  var entry = Entry {
    commit: commits.plan(layout, none, [], []),
    ref: none,
    sequence: id,
    posted_at: Moment.epoch(),
    fingerprint: "",
  }

  if finished { entry.commit.reported["unit"] = "" }
  state.commits.put(("p", id), Private("p", entry))
  state.diffs.put(("p", id), Private("p", Changes { files: [] }))
}

test "a row belongs to the project in its key" {
  project = Project { name: "store", founder: "ann" }
  expect is_allowed("ann", state => state.projects.put("p", Private("p", project)))
  expect not is_allowed("ann", state => state.projects.put("p", Private("q", project)))
}

test "only a maintainer changes a project or its people" {
  user = each("ann", "bo", "ci", "stranger", "")
  renamed = Private("p", Project { name: "store", founder: "ann" })
  expect is_allowed(user, state => state.projects.put("p", renamed)) == (user == "ann")
  expect is_allowed(user, state => state.seats.put(("p", "bo"), :maintainer)) == (user == "ann")
}

test "a project keeps a maintainer" {
  expect is_allowed("ann", state => state.seats.remove(("p", "bo")))
  expect not is_allowed("ann", state => state.seats.remove(("p", "ann")))
}

test "a project has at most 1,000 seats" {
  seats = each(1_000, 1_001)
  expect is_allowed("ann", state => for i in 3..seats { state.seats.put(("p", "{i}"), :developer) })
    == (seats == 1_000)
}

test "a member creates at most 100 projects" {
  expect is_allowed("bo", state => for i in 0..100 { found(edit state, "{i}", "bo") })
  expect not is_allowed("bo", state => for i in 0..101 { found(edit state, "{i}", "bo") })
}

test "only a project's runner posts results" {
  user = each("ann", "bo", "ci", "stranger", "")
  expect is_allowed(user, state => post(edit state, "c2")) == (user == "ci")
}

test "a commit's diff never changes" {
  other = Private("p", Changes { files: [diff.FileChange { path: "a.c" }] })
  expect not is_allowed("ci", state => state.diffs.put(("p", "c1"), other))
}

test "finished results never change" {
  id = each("c1", "done")
  file = Private("p", Coverage {})
  expect is_allowed("ci", state => state.files.put(("p", id, 0, "a.c"), file)) == (id == "c1")
  expect is_allowed("ci", state => post(edit state, id, finished: id == "c1")) == (id == "c1")
  expect not is_allowed("ann", state => state.files.put(("p", id, 0, "a.c"), file))
}
