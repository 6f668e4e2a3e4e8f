// These tests break each rule in `State.rules` on purpose. The routes never do, so nothing else
// would notice if a rule were weakened.
import ./commits { Part }
import ./components { Component }
import ./coverage { Count, Tally }

// Returns the first rule that stops `user_id` from making this edit. In project p, Ann is a
// maintainer, Bo is a developer and "ci" is a runner, which has posted commits c1, half and done.
fn rule_against(user_id: Str, make_edit: fn(edit State)) -> Text? {
  var before = State {}
  found(edit before, "p", "ann")
  before.seats.put(("p", "bo"), :developer)
  before.seats.put(("p", "ci"), :runner)
  post(edit before, "c1")
  post(edit before, "done", finished: true)
  post_halfway(edit before)
  before.merged_diffs.put(("p", "half"), Private("p", Changes { files: [] }))
  before.pulls.put(("p", "7"), Private("p", open_pull))
  var after = copy before, tx = saved_state.fake_tx(user_id, Moment.epoch())
  make_edit(edit after)
  saved_state.run_rules(before, after, edit tx)
  tx.broken_rule.map(it => "{it.text()}")
}

const open_pull: Pull = Pull { head: "half", into: "main", base: "first" }

fn is_allowed(user_id: Str, make_edit: fn(edit State)) -> Bool {
  rule_against(user_id, make_edit) is none
}

fn found(edit state: State, id: Str, founder: Str) {
  state.projects.put(id, Private(id, Project { name: "shop", founder }))
  state.seats.put((id, founder), :maintainer)
}

fn post(edit state: State, id: Str, finished: Bool = false) {
  layout = Layout { components: [Component { name: "all", folder: "", jobs: ["unit"] }] }
  var entry = Entry {
    commit: Commit { parent: none, layout, parts: [Part {}] },
    ref: none,
    sequence: id,
    posted_at: Moment.epoch(),
    fingerprint: "",
  }

  if finished { entry.commit.reported["unit"] = "" }
  state.commits.put(("p", id), Private("p", entry))
  state.diffs.put(("p", id), Private("p", Changes { files: [] }))
}

const shop: Layout = Layout {
  components: [
    Component { name: "api", folder: "api", jobs: ["unit"] },
    Component { name: "web", folder: "web", jobs: ["unit", "ui", "e2e"] },
    Component { name: "lib", folder: "lib", jobs: ["e2e", "fuzz"] },
  ],
}

const one_of_two: Coverage = Coverage {
  lines: Map.of_pairs([(1, true), (2, false)]),
  branches: Map.of_pairs([((1, 0), true), ((1, 1), false)]),
}

// In the commit "half", api has finished, web waits for ui and e2e, and lib is carried forward.
fn halfway() -> Entry {
  part = Part { files: 1, tally: one_of_two.tally() }
  Entry {
    commit: Commit {
      parent: "first",
      merged_parent: "second",
      layout: shop,
      parts: [part, part, Part { ..part, carried_from: "first" }],
      reported: Map.of_pairs([("unit", "hash")]),
    },
    ref: "main",
    sequence: "half",
    posted_at: Moment.epoch(),
    fingerprint: "",
  }
}

fn post_halfway(edit state: State) {
  state.commits.put(("p", "half"), Private("p", halfway()))
  state.files.put(("p", "half", 0, "api/a.c"), Private("p", one_of_two))
  state.files.put(("p", "half", 1, "web/w.js"), Private("p", one_of_two))
}

// The rule against making this edit in the change in which `job` reports.
fn in_report(job: Str, make_edit: fn(edit State, edit Entry)) -> Text? {
  rule_against("ci", state => {
    var entry = halfway()
    entry.commit.reported[job] = "new hash"
    make_edit(edit state, edit entry)
    state.commits.put(("p", "half"), Private("p", entry))
  })
}

test "a row belongs to the project in its key" {
  project = Project { name: "store", founder: "ann" }
  expect is_allowed("ann", state => state.projects.put("p", Private("p", project)))
  expect not is_allowed("ann", state => state.projects.put("p", Private("q", project)))

  owner = each("p", "q")
  changes = Private(owner, Changes { files: [] })
  expect is_allowed("ci", state => state.merged_diffs.put(("p", "c2"), changes)) == (owner == "p")
  pull = Private(owner, open_pull)
  expect is_allowed("ci", state => state.pulls.put(("p", "8"), pull)) == (owner == "p")
}

test "only a maintainer changes a project or its people" {
  user = each("ann", "bo", "ci", "stranger", "")
  renamed = Private("p", Project { name: "store", founder: "ann" })
  expect is_allowed(user, state => state.projects.put("p", renamed)) == (user == "ann")
  expect is_allowed(user, state => state.seats.put(("p", "bo"), :maintainer)) == (user == "ann")
}

test "a project keeps a maintainer" {
  expect is_allowed("ann", state => state.seats.remove(("p", "bo")))
  expect not is_allowed("ann", state => state.seats.remove(("p", "ann")))
}

test "a project has at most 1,000 seats" {
  seats = each(1_000, 1_001)
  expect is_allowed("ann", state => for i in 3..seats { state.seats.put(("p", "{i}"), :developer) })
    == (seats == 1_000)
}

test "a member creates at most 100 projects" {
  expect is_allowed("bo", state => for i in 0..100 { found(edit state, "{i}", "bo") })
  expect not is_allowed("bo", state => for i in 0..101 { found(edit state, "{i}", "bo") })
}

test "only a project's runner posts results" {
  user = each("ann", "bo", "ci", "stranger", "")
  expect is_allowed(user, state => post(edit state, "c2")) == (user == "ci")

  changes = Private("p", Changes { files: [] })
  expect is_allowed(user, state => state.merged_diffs.put(("p", "c2"), changes)) == (user == "ci")
  pull = Private("p", open_pull)
  expect is_allowed(user, state => state.pulls.put(("p", "8"), pull)) == (user == "ci")
}

test "a commit's diff never changes" {
  other = Private("p", Changes { files: [diff.FileChange { path: "a.c" }] })
  expect not is_allowed("ci", state => state.diffs.put(("p", "c1"), other))
  expect not is_allowed("ci", state => state.merged_diffs.put(("p", "half"), other))
}

const two_of_three: Coverage = Coverage {
  lines: Map.of_pairs([(1, true), (2, true), (3, false)]),
  branches: Map.of_pairs([((1, 0), true), ((1, 1), true), ((3, 0), false)]),
}

// Replaces the only file in a part of "half", and that part's counts.
fn save(edit state: State, edit entry: Entry, at: Size, path: Str, file: Coverage) {
  state.files.put(("p", "half", at, path), Private("p", file))
  entry.commit.parts[at].tally = file.tally()
}

test "a report adds to the files of a part that's waiting for it, and to that part's counts" {
  expect in_report(
    "ui",
    (state, entry) => save(edit state, edit entry, 1, "web/w.js", two_of_three),
  ) is none
  expect in_report("ui", (state, entry) => {
    state.files.put(("p", "half", 1, "web/new.js"), Private("p", two_of_three))
    entry.commit.parts[1] = Part { files: 2, tally: one_of_two.tally().plus(two_of_three.tally()) }
  }) is none
}

test "finished results never change" {
  (id, at) = each(("done", 0), ("half", 0), ("half", 2), ("half", 3), ("unposted", 0))
  file = Private("p", two_of_three)
  expect in_report("e2e", (state, _) => state.files.put(("p", id, at, "api/a.c"), file))
    == "finished results never change"
  expect not is_allowed("ci", state => post(edit state, "done"))
  expect is_allowed("ci", state => post(edit state, "c1", finished: true))
}

test "a file doesn't change without a report" {
  file = Private("p", Coverage {})
  expect not is_allowed(each("ci", "ann"), state => state.files.put(("p", "c1", 0, "a.c"), file))
}

test "a file never loses what was reported" {
  var less = copy one_of_two
  match each(0..6) {
    0 => less.lines[1] = false
    1 => _ = less.lines.swap_remove(1)
    2 => _ = less.lines.swap_remove(2)
    3 => less.branches[(1, 0)] = false
    4 => _ = less.branches.swap_remove((1, 0))
    else => _ = less.branches.swap_remove((1, 1))
  }

  expect growth.keeps_coverage(one_of_two, two_of_three)
  expect not growth.keeps_coverage(one_of_two, less)
  expect in_report("ui", (state, _) => state.files.remove(("p", "half", 1, "web/w.js"))) is not none
}

test "a part's counts are the sums of its files" {
  miscounted = "a part's counts are the sums of its files"
  slip = each(0..5)
  expect in_report("ui", (state, entry) => {
    save(edit state, edit entry, 1, "web/w.js", two_of_three)
    edit part = entry.commit.parts[1]
    match slip {
      0 => part.files += 1
      1 => part.tally.lines.total += 1
      2 => part.tally.lines.covered += 1
      3 => part.tally.branches.total += 1
      else => part.tally.branches.covered += 1
    }
  }) == miscounted

  expect in_report("ui", (_, entry) => entry.commit.parts[1].tally = two_of_three.tally())
    == miscounted
  file = Private("p", two_of_three)
  expect in_report("ui", (state, _) => state.files.put(("p", "half", 1, "web/w.js"), file))
    == miscounted
}

const rewritten = "a commit only changes by taking in reports or a ref"

test "an unfinished commit takes reports from the jobs that it's waiting for, and no others" {
  job = each("ui", "e2e", "unit", "fuzz", "lint", "")
  expect (in_report(job, (_, _) => {}) is none) == (job == "ui" or job == "e2e")
}

test "an unfinished commit keeps its reports, and all that was posted about it" {
  expect in_report("ui", (_, entry) => _ = entry.commit.reported.swap_remove("unit")) == rewritten
  expect in_report("ui", (_, entry) => entry.commit.parent = "c1") == rewritten
  expect in_report("ui", (_, entry) => entry.commit.merged_parent = none) == rewritten
  expect in_report("ui", (_, entry) => entry.commit.layout.components[1].jobs = ["ui"]) == rewritten
  expect in_report("ui", (_, entry) => entry.ref = none) == rewritten
  expect in_report("ui", (_, entry) => entry.later_refs.push("next")) == rewritten
  expect in_report("ui", (_, entry) => entry.sequence = "later") == rewritten
  expect in_report("ui", (_, entry) => entry.posted_at += 1s) == rewritten
  expect in_report("ui", (_, entry) => entry.fingerprint = "other") == rewritten
  expect not is_allowed("ci", state => state.commits.remove(("p", "half")))
}

test "a report doesn't change a finished or a carried part, or which parts are carried" {
  at = each(0, 2)
  expect in_report("e2e", (_, entry) => entry.commit.parts[at].tally = Tally {}) == rewritten
  expect in_report("e2e", (_, entry) => entry.commit.parts[at].files = 2) == rewritten
  expect in_report("e2e", (_, entry) => entry.commit.parts[1].carried_from = "first") == rewritten
  expect in_report("e2e", (_, entry) => entry.commit.parts[2].carried_from = none) == rewritten
}

test "counts don't change without a report" {
  var entry = halfway()
  entry.commit.parts[1].tally.lines = Count { covered: 2, total: 2 }
  expect rule_against("ci", state => state.commits.put(("p", "half"), Private("p", entry)))
    == rewritten
}

// The rule against making this edit in the change in which a commit gains the ref "next".
fn with_new_ref(id: Str, make_edit: fn(edit State, edit Entry)) -> Text? {
  rule_against("ci", state => {
    row = state.commits.get(("p", id)) else panic("it was posted")
    var entry = copy (row.read(private_rows.read_as("p")) else panic("it's in p"))
    entry.later_refs.push("next")
    make_edit(edit state, edit entry)
    state.commits.put(("p", id), Private("p", entry))
  })
}

test "a commit gains a ref whether or not it has finished, and nothing else changes with it" {
  id = each("half", "done")
  expect with_new_ref(id, (_, _) => {}) is none
  expect with_new_ref(id, (_, entry) => entry.ref = "other") == rewritten
  expect with_new_ref(id, (_, entry) => entry.sequence = "later") == rewritten
  expect with_new_ref(id, (_, entry) => entry.commit.reported.clear()) == rewritten
  expect with_new_ref(id, (_, entry) => entry.commit.parts[0].files += 1) == rewritten
  expect with_new_ref(id, (_, entry) => entry.later_refs.push("next")) == rewritten
  expect with_new_ref("half", (_, entry) => entry.later_refs = ["main"]) == rewritten

  file = Private("p", two_of_three)
  expect with_new_ref(id, (state, _) => state.files.put(("p", id, 0, "api/a.c"), file))
    == "finished results never change"
}

fn may_become(pull: Pull) -> Bool {
  is_allowed("ci", state => state.pulls.put(("p", "7"), Private("p", pull)))
}

test "a base only changes with a new head or target" {
  expect may_become(Pull { ..open_pull, head: "done", base: "c1" })
  expect may_become(Pull { ..open_pull, into: "release", base: "c1" })
  expect not may_become(Pull { ..open_pull, base: "c1" })
  expect not is_allowed("ci", state => state.pulls.remove(("p", "7")))
}
