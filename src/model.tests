// Compares the whole service with a model repository. There every line has an identity, so the
// model needs no line mapping, no merging and no carrying forward to know the right answers.
import json { Json }
import server/scenarios { Reply }
import ./diff { FileChange }
import ./ranges { Range }
import ./reports { BranchReport, FileReport }
import ./scenes { is_refused, Merged, new_team, Posted, Team, with_server }

table Place | path: Str {
  a         | "api/a.c"
  b         | "api/db/b.c"
  c         | "web/c.js"
  d         | "web/lib/d.js"
  e         | "api2/e.c"
  notes     | "api/notes.md"
}

type Job = unit | ui | e2e

// Which jobs exercise a line or a branch.
data Tests { unit: Bool, ui: Bool, e2e: Bool }

fn Tests.is_hit_by(self, job: Job) -> Bool {
  match job {
    :unit => @unit
    :ui => @ui
    :e2e => @e2e
  }
}

fn Tests.is_hit_by_any(self, jobs: [Job]) -> Bool { jobs.any(job => @is_hit_by(job)) }

// A line with a condition has two branches. No job reports one that the tool doesn't list.
data SourceLine { id: Int, tests: Tests, branches: [Tests; 2]?, is_listed: Bool = true }

// No job reports a file that no test loads.
data Source { id: Int, place: Place, lines: List<SourceLine>, is_loaded: Bool = true }

// The model's component.
data Piece is Json {
  name: Text,
  folder: Text,
  jobs: List<Job>,
  watches: List<Text> = [],
  unaffected_by: List<Text> = [],
}

type Setup = flat | reversed | nested | watching | catch_all | web_only | with_endings

fn Setup.pieces(self) -> List<Piece> {
  api = Piece { name: "api", folder: "api", jobs: [:unit, :e2e] }
  web = Piece { name: "web", folder: "web", jobs: [:ui, :e2e] }
  db = Piece { name: "db", folder: "api/db", jobs: [:unit] }
  match self {
    :flat => [api, web]
    :reversed => [web, api]
    :nested => [api, db, web]
    :watching => [
      db,
      Piece { ..api, watches: ["test", "api/db"] },
      Piece { ..web, watches: ["api/a.c"] },
    ]
    :catch_all => [Piece { name: "rest", folder: "", jobs: [:ui] }, db]
    :web_only => [web]
    // Some of these endings match files that the jobs report.
    :with_endings => [
      Piece { ..api, watches: ["web"], unaffected_by: [".md", "/b.c", "d.js"] },
      Piece { ..web, watches: ["api/notes.md"], unaffected_by: ["c.js", ".MD"] },
    ]
  }
}

fn holds(folder: Str, path: Str) -> Bool { folder == "" or "{path}/".starts_with("{folder}/") }

fn Setup.owner(self, path: Str) -> Piece? {
  @pieces().filter(it => holds(it.folder, path)).max_by(it => it.folder.size)
}

type Edit =
  | insert(Place, u8, Tests, [Tests; 2]?)
  | delete(Place, u8)
  | retest(Place, u8, Tests)
  | list_or_unlist(Place, u8)
  | rename(Place, Place)
  | remove(Place)
  | load_or_unload(Place)

type Repository { files: List<Source> = [], next_id: Int = 0 }

fn Repository.new_id(edit self) -> Int {
  @next_id += 1
  @next_id
}

fn Repository.apply(edit self, step: Edit) {
  match step {
    :insert(place, at, tests, branches) => {
      if not @files.any(it => it.place == place) {
        @files.push(Source { id: @new_id(), place, lines: [] })
      }

      line = SourceLine { id: @new_id(), tests, branches }
      edit source = @files.first_where(it => it.place == place) else panic("it was just added")
      source.lines.insert(Int(at) % (source.lines.size + 1), line)
    }
    :delete(place, at) => {
      edit source = @files.first_where(it => it.place == place and it.lines.size > 0) else return
      _ = source.lines.remove(Int(at) % source.lines.size)
    }
    :retest(place, at, tests) => {
      edit source = @files.first_where(it => it.place == place and it.lines.size > 0) else return
      source.lines[Int(at) % source.lines.size].tests = tests
    }
    :list_or_unlist(place, at) => {
      edit source = @files.first_where(it => it.place == place and it.lines.size > 0) else return
      edit line = source.lines[Int(at) % source.lines.size]
      line.is_listed = not line.is_listed
    }
    // If both exist, they swap names.
    :rename(from, to) => for edit source in @files {
      if source.place == from {
        source.place = to
      } else if source.place == to {
        source.place = from
      }
    }
    :remove(place) => @files.retain(it => it.place != place)
    :load_or_unload(place) => for edit source in @files {
      if source.place == place { source.is_loaded = not source.is_loaded }
    }
  }
}

// A merge takes each of these places as the other side has it.
fn Repository.take_from(edit self, other: Repository, places: [Place]) {
  taken = other.files.filter(it => places.has(it.place))
  @files.retain(ours => not places.has(ours.place) and not taken.any(it => it.id == ours.id))
  @files.append(taken)
}

fn only_in(source: Source, other: Source) -> List<Range> {
  var found = List<Range>()
  for at, line in source.lines {
    if not other.lines.any(it => it.id == line.id) { found.push(Range { start: at + 1, count: 1 }) }
  }

  found
}

fn diff_between(before: Repository, after: Repository, setup: Setup) -> List<FileChange> {
  var changes = List<FileChange>()
  for was in before.files {
    if not after.files.any(it => it.id == was.id) {
      changes.push(FileChange { path: was.place.path, status: :deleted })
    }
  }

  for now in after.files {
    path = now.place.path
    was = before.files.first_where(it => it.id == now.id) else {
      changes.push(FileChange { path, status: :added })
      continue
    }

    (deleted, inserted) = (only_in(was, now), only_in(now, was))
    if was.place != now.place {
      changes.push(FileChange { path, status: :renamed, from: was.place.path, deleted, inserted })
    } else if deleted.size + inserted.size > 0 {
      changes.push(FileChange { path, deleted, inserted })
    } else if was != now and setup.owner(path) is some(owner) {
      // Only its tests changed. They're in its component, or in a place that's watched.
      folder = if owner.watches.has("test") { "test" } else { owner.folder }
      changes.push(FileChange { path: "{folder}/tests-{now.id}".trim_prefix("/") })
    }
  }

  changes
}

fn Source.report(self, job: Job) -> FileReport {
  var report = FileReport { path: @place.path, covered: [], uncovered: [] }
  for at, line in @lines {
    if not line.is_listed { continue }
    if line.tests.is_hit_by(job) {
      report.covered.push(at + 1)
    } else {
      report.uncovered.push(at + 1)
    }

    for index, tests in line.branches else continue {
      report.branches.push(BranchReport {
        line: at + 1,
        index: u32(index),
        taken: tests.is_hit_by(job),
      })
    }
  }

  report
}

type Branch = main | topic

// A commit, with the components that it has to measure and the jobs that have reported.
data Version {
  id: Text,
  parents: List<Text>,
  diffs: Map<Text, List<FileChange>>,  // from each parent
  ref: Branch?,
  repository: Repository,
  setup: Setup,
  measured: List<Piece>,
  runs: List<Int>,  // for each component, the number of the commit whose results it has
  reported: List<Job> = [],
}

// The jobs whose results this component has so far.
fn Version.results_in(self, piece: Piece) -> List<Job> {
  piece.jobs.filter(job => @reported.has(job) or not @measured.has(piece))
}

fn Version.has_results_for(self, path: Str) -> Bool {
  @setup.owner(path) is some(owner)
    and not @results_in(owner).is_empty()
    and @repository.files.any(it => it.place.path == path and it.is_loaded)
}

fn Version.is_waiting_for(self, piece: Piece) -> Bool { @results_in(piece) != piece.jobs }

fn Version.may_have_results_for(self, path: Str) -> Bool {
  @has_results_for(path) or (@setup.owner(path) is some(owner) and @is_waiting_for(owner))
}

fn Piece.lists_ending_of(self, path: Str) -> Bool { @unaffected_by.any(it => path.ends_with(it)) }

fn Piece.is_touched_by(self, path: Str, setup: Setup, parents: [Version]) -> Bool {
  if @lists_ending_of(path) {
    return setup.owner(path) == self and parents.any(it => it.may_have_results_for(path))
  }

  setup.owner(path) == self or @watches.any(it => holds(it, path))
}

// Whether the diff from `parent` renames a file to a name that this component owns and is
// unaffected by, either from outside it, or leaving behind results that no other parent has by that
// name.
fn Piece.takes_in(
  self,
  change: FileChange,
  setup: Setup,
  parent: Version,
  parents: [Version],
) -> Bool {
  from = change.from else return false
  if setup.owner(change.path) != self or not @lists_ending_of(change.path) { return false }
  setup.owner(from) != self
    or (parent.may_have_results_for(from)
      and not parents.any(it => it.id != parent.id and it.may_have_results_for(change.path)))
}

// Posts a commit, and checks that the service asks for just the jobs that it needs, and carries the
// latest results that fit. Commits are numbered as they're posted.
fn post(
  shop: Team,
  number: Int,
  parents: [Version],
  ref: Branch?,
  repository: Repository,
  setup: Setup,
  rerun: Bool,
) -> Version {
  layout = json.object().put("components", setup.pieces()).finish()
  expect shop.configure("components", layout).status() == 200

  pieces = setup.pieces()
  var posted = Posted { ref: ref?.name }, diffs = Map<Text, List<FileChange>>()
  if rerun { posted.rerun = [pieces[0].name] }
  var offered = pieces.map(_ => List<Int>()), needed = pieces.map(it => posted.rerun.has(it.name))
  for at, earlier in parents {
    changes = diff_between(earlier.repository, repository, setup)
    diffs[earlier.id] = changes
    paths = changes.flat_map(it => [it.path, it.from else it.path])
    for i, piece in pieces {
      if changes.any(it => piece.takes_in(it, setup, earlier, parents)) { needed[i] = true }
      if earlier.setup != setup { continue }
      if earlier.is_waiting_for(piece) { needed[i] = true }
      if not paths.any(it => piece.is_touched_by(it, setup, parents)) {
        offered[i].push(earlier.runs[i])
      }
    }

    if at == 0 {
      posted = Posted { ..posted, parent: earlier.id, changes }
    } else {
      posted.merged = Merged { parent: earlier.id, changes }
    }
  }

  var measured = List<Piece>(), runs = List<Int>()
  for at, piece in pieces {
    if offered[at].max() is some(latest) and not needed[at] {
      runs.push(latest)
    } else {
      runs.push(number)
      measured.push(piece)
    }
  }

  id = "c{number}"
  plan = shop.post(id, posted)
  var version = Version {
    id,
    parents: parents.map(it => it.id),
    diffs,
    ref,
    repository,
    setup,
    measured,
    runs,
  }

  expect texts_at(plan, "expected_jobs") == names(version.jobs())
  for at, piece in pieces {
    expect plan.json_at("components.{at}").contains("carried_from") == not measured.has(piece)
    if not measured.has(piece) {
      expect plan.text_at("components.{at}.carried_from") == "c{runs[at]}"
    }
  }

  // A new file that didn't touch its component has no job to load it.
  for edit source in version.repository.files {
    path = source.place.path
    owner = setup.owner(path) else continue
    if not measured.has(owner) and not owner.is_touched_by(path, setup, parents) {
      source.is_loaded = false
    }
  }

  version
}

fn texts_at(shown: Reply, field: Str) -> List<Text> {
  List.filled_by(shown.int_at("{field}.size"), at => shown.text_at("{field}.{at}")).sorted()
}

fn names(jobs: [Job]) -> List<Text> { jobs.map(job => copy job.name).sorted() }

fn Version.jobs(self) -> List<Job> { Job.all.filter(job => @measured.any(it => it.jobs.has(job))) }

fn Version.late_jobs(self) -> List<Job> { @jobs().filter(job => not @reported.has(job)) }

// A job reports every file that's loaded, even in components that it doesn't count toward.
fn Version.run(edit self, shop: Team, job: Job) {
  seen = @repository.files.filter(it => it.is_loaded).map(it => it.report(job))
  expect shop.report(@id, job.name, seen).status() == 201
  @reported.push(job)
}

// A line that's in a component, and what its jobs say of it.
data Measured {
  id: Int,
  file: Int,
  path: Text,
  number: Int,
  is_loaded: Bool,
  is_reported: Bool,
  is_hit: Bool,
  branches: List<Bool>,
}

fn Version.lines(self) -> List<Measured> {
  var lines = List<Measured>()
  for source in @repository.files {
    owner = @setup.owner(source.place.path) else continue
    for at, line in source.lines {
      jobs = @results_in(owner).filter(_ => source.is_loaded and line.is_listed)
      lines.push(Measured {
        id: line.id,
        file: source.id,
        path: source.place.path,
        number: at + 1,
        is_loaded: source.is_loaded,
        is_reported: jobs.size > 0,
        is_hit: line.tests.is_hit_by_any(jobs),
        branches: if line.branches is some(both) {
          both.map(it => it.is_hit_by_any(jobs))
        } else {
          []
        },
      })
    }
  }

  lines
}

fn Version.reported_lines(self) -> List<Measured> { @lines().filter(it => it.is_reported) }

fn line_hits(lines: [Measured]) -> List<Bool> { lines.map(it => it.is_hit) }

fn branch_hits(lines: [Measured]) -> List<Bool> { lines.flat_map(it => it.branches) }

fn check_figure(shown: Reply, field: Str, hits: [Bool]) {
  expect shown.int_at("{field}.total") == hits.size
  expect shown.int_at("{field}.covered") == hits.count(is_hit => is_hit)
}

fn check_figures(shown: Reply, field: Str, lines: [Measured]) {
  check_figure(shown, "{field}.lines", line_hits(lines))
  check_figure(shown, "{field}.branches", branch_hits(lines))
}

fn check_components(shown: Reply, head: Version) {
  lines = head.reported_lines()
  expect texts_at(shown, "missing_jobs") == names(head.late_jobs())
  check_figures(shown, "coverage", lines)
  for at, piece in head.setup.pieces() {
    own = lines.filter(it => head.setup.owner(it.path) == piece)
    check_figures(shown, "components.{at}.coverage", own)
  }
}

fn check_folder(shown: Reply, head: Version, folder: Str) {
  lines = head.reported_lines().filter(it => holds(folder, it.path))
  expect texts_at(shown, "missing_jobs") == names(head.late_jobs())
  check_figures(shown, "coverage", lines)
  var listed = 0
  for i in 0..shown.int_at("children.size") {
    child = shown.text_at("children.{i}.path")
    (above, name) = child.cut_last('/')
    expect folder == if name is none { "" } else { above }
    expect shown.json_at("children.{i}.is_folder") == "{not Place.all.any(it => it.path == child)}"
    check_figures(shown, "children.{i}.coverage", lines.filter(it => holds(child, it.path)))
    listed += shown.int_at("children.{i}.coverage.lines.total")
  }

  expect listed == lines.size
}

fn check_file(shown: Reply, lines: [Measured]) {
  check_figures(shown, "coverage", lines)
  expect shown.json_at("covered") == json.encode(lines.filter(it => it.is_hit).map(it => it.number))
  expect shown.json_at("uncovered")
    == json.encode(lines.filter(it => not it.is_hit).map(it => it.number))
  for at, taken in branch_hits(lines) { expect shown.json_at("branches.{at}.taken") == "{taken}" }
}

fn check_coverage(shop: Team, head: Version) {
  check_components(shop.read(head.id), head)
  for folder in ["", "api", "api/db", "web/lib"] {
    check_folder(shop.read("{head.id}/folder?path={folder}"), head, folder)
  }

  for place in Place.all {
    lines = head.reported_lines().filter(it => it.path == place.path)
    if lines.size > 0 {
      check_file(shop.read("{head.id}/file?path={place.path}"), lines)
    }
  }
}

// `lost` has each line's path, its number, and the number that it had.
data Difference {
  changed: List<Measured> = [],
  lost: List<(Text, Int, Int)> = [],
  unmeasured: List<Text> = [],
}

fn version_of(id: Str, history: [Version]) -> Version {
  history.first_where(it => it.id == id) else panic("it was posted")
}

// The commits after `base`, up to and including `head`, on the first of the shortest ways.
fn between(base: Version, head: Version, history: [Version]) -> List<Version>? {
  if head.id == base.id { return [] }
  ways = head.parents.filter_map(id => between(base, version_of(id, history), history))
  (try ways.first_where(way => ways.all(other => way.size <= other.size))) + [head]
}

fn Version.source(self, id: Int) -> Source? { @repository.files.first_where(it => it.id == id) }

fn Version.line_ids(self, file: Int) -> List<Int>? { @source(file)?.lines.map(it => it.id) }

fn is_edited(file: Int, base: Version, since: [Version]) -> Bool {
  since.any(it => it.line_ids(file) != base.line_ids(file))
}

fn unmeasured_files(base: Version, head: Version, since: [Version]) -> List<Text> {
  var changed = List<Text>()
  for at, now in since {
    was = if at == 0 { base } else { since[at - 1] }
    paths = (now.diffs.get(was.id) else panic("it's a parent")).map(it => "{it.path}")
    changed.append(paths.filter(path => path.contains("tests-")))  // No job reports these.
  }

  for source in head.repository.files {
    was_moved = since.any(it => it.source(source.id)?.place != base.source(source.id)?.place)
    if not source.is_loaded and (was_moved or is_edited(source.id, base, since)) {
      changed.push(source.place.path)
    }
  }

  Set.of(changed).keys().filter(path => head.setup.owner(path) is not none).sorted()
}

fn difference(base: Version, head: Version, since: [Version]) -> Difference {
  hits = base.lines().filter(it => it.is_hit)
  var found = Difference { unmeasured: unmeasured_files(base, head, since) }
  for line in head.lines() {
    // A line that was deleted on the way, and that a merge brought back, is new.
    if not ([base] + since).all(it => it.line_ids(line.file)?.has(line.id) == true) {
      if line.is_reported { found.changed.push(line) }
      continue
    }

    // In an edited file, a line that's left out has stopped being code.
    if line.is_loaded and not line.is_reported and is_edited(line.file, base, since) { continue }
    if not line.is_hit and hits.first_where(it => it.id == line.id) is some(was) {
      found.lost.push((line.path, line.number, was.number))
    }
  }

  found
}

fn check_changes(shown: Reply, expected: Difference) {
  var untested = List<(Text, Int)>(), lost = List<(Text, Int, Int)>()
  for i in 0..shown.int_at("files.size") {
    path = shown.text_at("files.{i}.path")
    check_figures(shown, "files.{i}.changed", expected.changed.filter(it => it.path == path))
    for j in 0..shown.int_at("files.{i}.untested.size") {
      untested.push((path, shown.int_at("files.{i}.untested.{j}")))
    }

    for j in 0..shown.int_at("files.{i}.lost.size") {
      line = "files.{i}.lost.{j}"
      lost.push((path, shown.int_at("{line}.line"), shown.int_at("{line}.was")))
    }
  }

  expect untested
    == expected.changed.filter(it => not it.is_hit).map(it => (it.path, it.number)).sorted()
  expect lost == expected.lost.sorted() and shown.int_at("lost_lines") == lost.size
  expect shown.json_at("unmeasured_files") == json.encode(expected.unmeasured)
  check_figures(shown, "changed", expected.changed)
}

table Share | percent: Int {
  nothing   | 0
  quarter   | 25
  half      | 50
  most      | 75
  all_of_it | 100
}

table Area   | path: Str {
  top        | ""
  api        | "api"
  db         | "api/db"
  web        | "web"
  misspelled | "ap"
}

table Suffix | text: Str {
  c          | ".c"
  js         | ".js"
  capital    | ".C"
  whole_name | "/b.c"
}

data Goals {
  area: Area,
  lines: Share?,
  branches: Share?,
  changed: Share?,
  lost: Bool?,
  code: List<(Area, Suffix)>,
}

fn Goals.json(self) -> Text {
  var folder = json.object().put("path", @area.path)
  if @lines is some(share) { folder = folder.put("lines", share.percent) }
  if @branches is some(share) { folder = folder.put("branches", share.percent) }
  var text = "\{\"folders\":[{folder.finish()}]"
  if @changed is some(share) { text.add(",\"changed_lines\":{share.percent}") }
  if @lost is some(allows_one) { text.add(",\"max_lost_lines\":{Int(allows_one)}") }
  entries = @code.map(
    ((area, suffix)) => json.object().put("path", area.path).put("ending", suffix.text).finish()
  )
  text + ",\"must_measure\":[{entries.join(",")}]}"
}

// Returns whether the target is met, after comparing the check that's shown for it.
fn check_target(shown: Reply, field: Str, target: Share?, hits: [Bool], has_code: Bool) -> Bool {
  share = target else return true
  is_met = has_code and hits.count(is_hit => is_hit) * 100 >= share.percent * hits.size
  check_figure(shown, "checks.{field}.actual", hits)
  expect shown.json_at("checks.{field}.target") == "{share.percent}.00"
  expect shown.json_at("checks.{field}.passed") == "{is_met}"
  is_met
}

// The same, for the files that must be measured.
fn check_code(shown: Reply, code: [(Area, Suffix)], unmeasured: [Text]) -> Bool {
  if code.is_empty() {
    expect not shown.contains("unmeasured_files")
    return true
  }

  missed = unmeasured.filter(
    path => code.any(((area, suffix)) => holds(area.path, path) and path.ends_with(suffix.text))
  )
  expect shown.json_at("checks.unmeasured_files.actual") == json.encode(missed)
  expect shown.json_at("checks.unmeasured_files.passed") == "{missed.is_empty()}"
  missed.is_empty()
}

fn check_verdict(shown: Reply, goals: Goals, all: [Measured], expected: Difference) {
  lines = all.filter(it => holds(goals.area.path, it.path))
  met = [
    check_target(shown, "lines.0", goals.lines, line_hits(lines), lines.size > 0),
    check_target(shown, "branches.0", goals.branches, branch_hits(lines), lines.size > 0),
    check_target(shown, "changed_lines", goals.changed, line_hits(expected.changed), true),
    if goals.lost is some(allows_one) { expected.lost.size <= Int(allows_one) } else { true },
    check_code(shown, goals.code, expected.unmeasured),
  ]

  expect shown.text_at("status") == if met.has(false) { "failed" } else { "passed" }
}

fn first_repository() -> Repository {
  var repository = Repository {}
  for place in Place.all {
    for i in 0..4 {
      tests = Tests { unit: i < 2, ui: i == 1, e2e: i % 2 == 0 }
      branches = [tests, Tests { unit: false, ui: i == 1, e2e: i == 0 }]
      repository.apply(:insert(place, 0, tests, if i < 2 { branches } else { none }))
    }
  }

  repository.apply(:load_or_unload(:notes))
  repository
}

// Reads a commit, and compares it with each commit of the project, ancestor or not.
fn check_commit(shop: Team, head: Version, history: [Version], goals: Goals) {
  shop.set_targets(goals.json())
  check_coverage(shop, head)
  for base in history {
    query = if head.parents.first() == base.id { "" } else { "?base={base.id}" }
    (changes, verdict) =
      (shop.read("{head.id}/changes{query}"), shop.read("{head.id}/verdict{query}"))
    check_comparison(changes, verdict, base, head, history, goals)
  }
}

fn check_comparison(
  changes: Reply,
  verdict: Reply,
  base: Version,
  head: Version,
  history: [Version],
  goals: Goals,
) {
  since = between(base, head, history) else {
    expect [changes, verdict].all(it => it.text_at("error") == "not_an_ancestor")
    return
  }

  awaited = (head.awaited() + if base.id == head.id { [] } else { base.awaited() }).sorted()
  if awaited.size > 0 {
    expect changes.text_at("error") == "pending"
    expect verdict.text_at("status") == "pending" and not verdict.contains("checks")
    expect awaited
      == List
        .filled_by(verdict.int_at("waiting_for.size"), at => {
          (verdict.text_at("waiting_for.{at}.commit"), verdict.text_at("waiting_for.{at}.job"))
        })
        .sorted()
  } else {
    expected = difference(base, head, since)
    check_changes(changes, expected)
    check_verdict(verdict, goals, head.reported_lines(), expected)
  }
}

fn Version.awaited(self) -> List<(Text, Text)> {
  names(@late_jobs()).map(job => (copy @id, copy job))
}

// What a runner says of the pull request. Its head is the latest commit, unless it names another.
data Proposal { head: u8?, into: Branch, force: Bool }

data Pull { head: Size, into: Branch, base: Size }

type Answer = accepted(Pull) | refused(Text)

fn Proposal.answer(self, head: Size, saved: Pull?, history: [Version]) -> Answer {
  if saved is some(pull) {
    if pull.head == head and pull.into == @into { return :accepted(pull) }
    if head < pull.head and not @force { return :refused("stale_head") }
  }

  base = history.find_last_where(it => {
    between(it, history[head], history) is not none
      and history.any(tip => tip.ref == @into and between(it, tip, history) is not none)
  }) else return :refused("no_fork_point")

  if base == head {
    :refused("already_merged")
  } else {
    :accepted(Pull { head, into: @into, base })
  }
}

fn Proposal.send(self, shop: Team, edit saved: Pull?, history: [Version]) {
  head = if @head is some(n) { Int(n) % history.size } else { history.size - 1 }
  reply = shop.set_pull("1", history[head].id, @into.name, @force)
  match @answer(head, saved, history) {
    :refused(code) => expect is_refused(reply, code)
    :accepted(pull) => {
      expect reply.status() == if saved is none { 201 } else { 200 }
      saved = pull
    }
  }
}

fn check_pull(shop: Team, saved: Pull?, history: [Version], goals: Goals) {
  shown = shop.read_pull("1")
  expect shown.status() == if saved is none { 404 } else { 200 }
  pull = saved else return
  (head, base) = (history[pull.head], history[pull.base])
  expect shown.text_at("head") == head.id and shown.text_at("base") == base.id
  expect shown.text_at("into") == pull.into.name
  (changes, verdict) = (shop.read_pull("1/changes"), shop.read_pull("1/verdict"))
  check_comparison(changes, verdict, base, head, history, goals)
}

// The second parent, and for each place, whether it's taken from there.
data Merge { parent: u8, takes: [Bool; 6] }

// Most commits keep their components, or little would be carried forward.
type Reshaping = keep | keep_too | rerun_one | change_to(Setup)

type Timing = in_order | in_reverse | late(Job) | all_late

// A commit, and the targets that the maintainer sets before reading it. It follows the latest
// commit unless it forks, and its late jobs stay out until a push `catches_up`.
data Push {
  forks_from: u8?,
  merges: Merge?,
  ref: Branch?,
  edits: List<Edit>,
  reshaping: Reshaping,
  timing: Timing,
  catches_up: Bool,
  goals: Goals,
  proposal: Proposal,
}

fn Version.catch_up(edit self, shop: Team) {
  for job in @late_jobs() { @run(shop, job) }
}

fn Push.send(self, shop: Team, history: [Version]) -> Version {
  parent = history[if @forks_from is some(n) { Int(n) % history.size } else { history.size - 1 }]
  var repository = copy parent.repository, parents: List<Version> = [parent]
  repository.next_id = history.size << 32  // so that two branches never use the same id
  if @merges is some(merge) {
    other = history[Int(merge.parent) % history.size]
    repository.take_from(other.repository, Place.all.filter(place => merge.takes[Int(place)]))
    parents.push_unique(other)
  }

  for step in @edits { repository.apply(step) }
  setup = if @reshaping is :change_to(other) { other } else { parent.setup }
  var head = post(shop, history.size, parents, @ref, repository, setup, @reshaping is :rerun_one)
  on_time = match @timing {
    :in_order => head.jobs()
    :in_reverse => head.jobs().reversed()
    :late(slow) => head.jobs().filter(job => job != slow)
    :all_late => []
  }

  for job in on_time { head.run(shop, job) }
  head
}

test "the service agrees with a model repository" (first: Setup, pushes: [Push; 6]) with scenarios {
  set_time_limit(120s)
  with_server(() => {
    shop = new_team("ann")
    var history: List<Version> = [post(shop, 0, [], :main, first_repository(), first, rerun: false)]
    var pull: Pull? = none
    history[0].catch_up(shop)
    for at, push in pushes {
      history.push(push.send(shop, history))
      if push.catches_up {
        for edit version in history[..=at] { version.catch_up(shop) }
      }

      check_commit(shop, history[at + 1], history, push.goals)
      push.proposal.send(shop, edit pull, history)
      check_pull(shop, pull, history, push.goals)
    }

    // The last reports come after their commits' children have finished.
    for at in reverse 0..history.size { history[at].catch_up(shop) }
    for at, push in pushes { check_commit(shop, history[at + 1], history, push.goals) }
  })
}

// A merge of two earlier commits that changes nothing.
data QuietMerge { parent: u8, merged: u8, reruns: Bool, late: Job? }

// Among pushes with edits, it's rare for both parents to offer a component.
test "the service and the model choose the same results, where nothing changes" (
  setup: Setup,
  merges: [QuietMerge; 30],
) with scenarios {
  with_server(() => {
    shop = new_team("ann")
    repository = first_repository()
    var history: List<Version> = [post(shop, 0, [], :main, repository, setup, rerun: false)]
    history[0].catch_up(shop)
    for merge in merges {
      var parents: List<Version> = [history[Int(merge.parent) % history.size]]
      parents.push_unique(history[Int(merge.merged) % history.size])
      var head = post(shop, history.size, parents, none, repository, setup, merge.reruns)
      for job in head.jobs().filter(job => job != merge.late) { head.run(shop, job) }
      history.push(head)
    }
  })
}
