// Compares the whole service with a model repository. There every line has an identity, so the
// model needs no line mapping, no merging and no carrying forward to know the right answers.
import json
import server/scenarios { Reply }
import ./diff { FileChange }
import ./ranges { Range }
import ./reports { BranchReport, FileReport }
import ./scenes { new_shop, Team, with_server }

table Place | path: Str      | component: Str | own_job: Str {
  a         | "api/a.c"      | "api"          | "unit"
  b         | "api/db/b.c"   | "api"          | "unit"
  c         | "web/c.js"     | "web"          | "ui"
  d         | "web/lib/d.js" | "web"          | "ui"
}

data Tests { own_job: Bool, e2e: Bool }

// A line with a condition has two branches.
data SourceLine { id: Int, tests: Tests, branches: [Tests; 2]? }
data Source { id: Int, place: Place, lines: List<SourceLine> }

fn Tests.is_hit(self) -> Bool { @own_job or @e2e }

fn Tests.is_hit_by(self, job: Str) -> Bool {
  if job == "e2e" { @e2e } else { @own_job }
}

type Edit =
  | insert(Place, u8, Tests, [Tests; 2]?)
  | delete(Place, u8)
  | retest(Place, u8, Tests)
  | rename(Place, Place)
  | remove(Place)

type Repository { files: List<Source> = [], next_id: Int = 0 }

fn Repository.new_id(edit self) -> Int {
  @next_id += 1
  @next_id
}

fn Repository.apply(edit self, step: Edit) {
  match step {
    :insert(place, at, tests, branches) => {
      if not @files.any(it => it.place == place) {
        @files.push(Source { id: @new_id(), place, lines: [] })
      }

      line = SourceLine { id: @new_id(), tests, branches }
      edit source = @files.first_where(it => it.place == place) else panic("it was just added")
      source.lines.insert(Int(at) % (source.lines.size + 1), line)
    }
    :delete(place, at) => {
      edit source = @files.first_where(it => it.place == place and it.lines.size > 0) else return
      _ = source.lines.remove(Int(at) % source.lines.size)
    }
    :retest(place, at, tests) => {
      edit source = @files.first_where(it => it.place == place and it.lines.size > 0) else return
      source.lines[Int(at) % source.lines.size].tests = tests
    }
    // If both exist, they swap names.
    :rename(from, to) => for edit source in @files {
      if source.place == from {
        source.place = to
      } else if source.place == to {
        source.place = from
      }
    }
    :remove(place) => @files.retain(it => it.place != place)
  }
}

fn only_in(source: Source, other: Source) -> List<Range> {
  var found = List<Range>()
  for at, line in source.lines {
    if not other.lines.any(it => it.id == line.id) { found.push(Range { start: at + 1, count: 1 }) }
  }

  found
}

fn diff_between(before: Repository, after: Repository) -> List<FileChange> {
  var changes = List<FileChange>()
  for was in before.files {
    if not after.files.any(it => it.id == was.id) {
      changes.push(FileChange { path: was.place.path, status: :deleted })
    }
  }

  for now in after.files {
    path = now.place.path
    was = before.files.first_where(it => it.id == now.id) else {
      changes.push(FileChange { path, status: :added })
      continue
    }

    (deleted, inserted) = (only_in(was, now), only_in(now, was))
    if was.place != now.place {
      changes.push(FileChange { path, status: :renamed, from: was.place.path, deleted, inserted })
    } else if deleted.size + inserted.size > 0 {
      changes.push(FileChange { path, deleted, inserted })
    } else if was != now {
      changes.push(FileChange { path: "{now.place.component}/tests-{now.id}" })
    }
  }

  changes
}

fn Source.report(self, job: Str) -> FileReport {
  var report = FileReport { path: @place.path, covered: [], uncovered: [] }
  for at, line in @lines {
    if line.tests.is_hit_by(job) {
      report.covered.push(at + 1)
    } else {
      report.uncovered.push(at + 1)
    }

    for index, tests in line.branches else continue {
      report.branches.push(BranchReport {
        line: at + 1,
        index: u32(index),
        taken: tests.is_hit_by(job),
      })
    }
  }

  report
}

// Posts a commit, and runs just the jobs that the service asks for.
fn run_pipeline(shop: Team, number: Int, changes: [FileChange], repository: Repository) {
  var body = json.object().put("changes", changes)
  if number > 0 { body = body.put("parent", "c{number - 1}") }
  plan = shop.commit("c{number}", body.finish())
  for at in 0..plan.int_at("expected_jobs.size") {
    job = plan.text_at("expected_jobs.{at}")
    seen = repository.files.filter(it => job == "e2e" or job == it.place.own_job)
    expect shop.report("c{number}", job, seen.map(it => it.report(job))).status() == 201
  }
}

// A line, as a reader should be shown it.
data Measured { id: Int, path: Text, number: Int, is_hit: Bool, branches: List<Bool> }

fn Repository.measure(self) -> List<Measured> {
  var measured = List<Measured>()
  for source in @files {
    for at, line in source.lines {
      measured.push(Measured {
        id: line.id,
        path: source.place.path,
        number: at + 1,
        is_hit: line.tests.is_hit(),
        branches: if line.branches is some(both) { both.map(it => it.is_hit()) } else { [] },
      })
    }
  }

  measured
}

fn holds(folder: Str, path: Str) -> Bool { folder == "" or "{path}/".starts_with("{folder}/") }

fn line_hits(lines: [Measured]) -> List<Bool> { lines.map(it => it.is_hit) }

fn branch_hits(lines: [Measured]) -> List<Bool> { lines.flat_map(it => it.branches) }

fn check_figure(shown: Reply, field: Str, hits: [Bool]) {
  expect shown.int_at("{field}.total") == hits.size
  expect shown.int_at("{field}.covered") == hits.count(is_hit => is_hit)
}

fn check_figures(shown: Reply, field: Str, lines: [Measured]) {
  check_figure(shown, "{field}.lines", line_hits(lines))
  check_figure(shown, "{field}.branches", branch_hits(lines))
}

fn check_folders(shop: Team, commit: Str, lines: [Measured]) {
  check_figures(shop.read(commit), "coverage", lines)
  for folder in ["", "api", "web/lib"] {
    shown = shop.read("{commit}/folder?path={folder}")
    check_figures(shown, "coverage", lines.filter(it => holds(folder, it.path)))
    for i in 0..shown.int_at("children.size") {
      child = shown.text_at("children.{i}.path")
      check_figures(shown, "children.{i}.coverage", lines.filter(it => holds(child, it.path)))
    }
  }
}

// `lost` has each line's path, its number, and the number that it had.
data Difference { changed: List<Measured> = [], lost: List<(Text, Int, Int)> = [] }

fn difference(base: Repository, head: Repository) -> Difference {
  old_lines = base.measure()
  var found = Difference {}
  for line in head.measure() {
    if old_lines.first_where(it => it.id == line.id) is some(was) {
      if was.is_hit and not line.is_hit { found.lost.push((line.path, line.number, was.number)) }
    } else {
      found.changed.push(line)
    }
  }

  found
}

fn check_changes(shown: Reply, expected: Difference) {
  var untested = List<(Text, Int)>(), lost = List<(Text, Int, Int)>()
  for i in 0..shown.int_at("files.size") {
    path = shown.text_at("files.{i}.path")
    check_figures(shown, "files.{i}.changed", expected.changed.filter(it => it.path == path))
    for j in 0..shown.int_at("files.{i}.untested.size") {
      untested.push((path, shown.int_at("files.{i}.untested.{j}")))
    }

    for j in 0..shown.int_at("files.{i}.lost.size") {
      line = "files.{i}.lost.{j}"
      lost.push((path, shown.int_at("{line}.line"), shown.int_at("{line}.was")))
    }
  }

  expect untested
    == expected.changed.filter(it => not it.is_hit).map(it => (it.path, it.number)).sorted()
  expect lost == expected.lost.sorted() and shown.int_at("lost_lines") == lost.size
  check_figures(shown, "changed", expected.changed)
}

table Share | percent: Int {
  nothing   | 0
  quarter   | 25
  half      | 50
  most      | 75
  all_of_it | 100
}

table Area   | path: Str {
  top        | ""
  api        | "api"
  db         | "api/db"
  web        | "web"
  misspelled | "ap"
}

data Goals { area: Area, lines: Share?, branches: Share?, changed: Share?, lost: Bool? }

fn Goals.json(self) -> Text {
  var folder = json.object().put("path", @area.path)
  if @lines is some(share) { folder = folder.put("lines", share.percent) }
  if @branches is some(share) { folder = folder.put("branches", share.percent) }
  var text = "\{\"folders\":[{folder.finish()}]"
  if @changed is some(share) { text.add(",\"changed_lines\":{share.percent}") }
  if @lost is some(allows_one) { text.add(",\"max_lost_lines\":{Int(allows_one)}") }
  text + "}"
}

// Returns whether the target is met, after comparing the check that's shown for it.
fn check_target(shown: Reply, field: Str, target: Share?, hits: [Bool], has_code: Bool) -> Bool {
  share = target else return true
  is_met = has_code and hits.count(is_hit => is_hit) * 100 >= share.percent * hits.size
  check_figure(shown, "checks.{field}.actual", hits)
  expect shown.json_at("checks.{field}.target") == "{share.percent}.00"
  expect shown.json_at("checks.{field}.passed") == "{is_met}"
  is_met
}

fn check_verdict(shown: Reply, goals: Goals, all: [Measured], expected: Difference) {
  lines = all.filter(it => holds(goals.area.path, it.path))
  met = [
    check_target(shown, "lines.0", goals.lines, line_hits(lines), lines.size > 0),
    check_target(shown, "branches.0", goals.branches, branch_hits(lines), lines.size > 0),
    check_target(shown, "changed_lines", goals.changed, line_hits(expected.changed), true),
    if goals.lost is some(allows_one) { expected.lost.size <= Int(allows_one) } else { true },
  ]

  expect shown.text_at("status") == if met.has(false) { "failed" } else { "passed" }
}

fn first_repository() -> Repository {
  var repository = Repository {}
  for place in Place.all {
    for i in 0..4 {
      tests = Tests { own_job: i < 2, e2e: i % 2 == 0 }
      branches = [tests, Tests { own_job: false, e2e: i == 0 }]
      repository.apply(:insert(place, 0, tests, if i < 2 { branches } else { none }))
    }
  }

  repository
}

// A commit, and the targets that the maintainer sets before reading it.
data Push { edits: List<Edit>, goals: Goals }

test "the service agrees with a model repository" (pushes: [Push; 4]) with scenarios {
  set_time_limit(120s)
  with_server(() => {
    shop = new_shop("ann")
    var repository = first_repository()
    run_pipeline(shop, 0, [], repository)
    var history: List<Repository> = [repository]
    for at, push in pushes {
      for step in push.edits { repository.apply(step) }
      run_pipeline(shop, at + 1, diff_between(history[at], repository), repository)
      expect shop.maintainer.put("{shop.url}/targets", push.goals.json()).status() == 200
      (head, lines) = ("c{at + 1}", repository.measure())
      check_folders(shop, head, lines)
      for number, base in history {
        expected = difference(base, repository)
        check_changes(shop.read("{head}/changes?base=c{number}"), expected)
        check_verdict(shop.read("{head}/verdict?base=c{number}"), push.goals, lines, expected)
      }

      history.push(repository)
    }
  })
}
