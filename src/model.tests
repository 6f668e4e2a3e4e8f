// Compares the whole service with a model repository. There every line has an identity, so the
// model needs no line mapping, no merging and no carrying forward to know the right answers.
import json
import server/scenarios
import ./diff { FileChange }
import ./ranges { Range }
import ./scenes { file, new_shop, Team, with_server }

table Place | path: Str      | component: Str | own_job: Str {
  a         | "api/a.c"      | "api"          | "unit"
  b         | "api/db/b.c"   | "api"          | "unit"
  c         | "web/c.js"     | "web"          | "ui"
  d         | "web/lib/d.js" | "web"          | "ui"
}

data Tests { own_job: Bool, e2e: Bool }
data SourceLine { id: Int, tests: Tests }
data Source { id: Int, place: Place, lines: List<SourceLine> }

fn SourceLine.is_covered(self) -> Bool { @tests.own_job or @tests.e2e }

type Edit =
  | insert(Place, u8, Tests)
  | delete(Place, u8)
  | retest(Place, u8, Tests)
  | rename(Place, Place)
  | remove(Place)

type Repository { files: List<Source> = [], next_id: Int = 0 }

fn Repository.new_id(edit self) -> Int {
  @next_id += 1
  @next_id
}

fn Repository.apply(edit self, step: Edit) {
  match step {
    :insert(place, at, tests) => {
      if not @files.any(it => it.place == place) {
        @files.push(Source { id: @new_id(), place, lines: [] })
      }

      line = SourceLine { id: @new_id(), tests }
      edit source = @files.first_where(it => it.place == place) else panic("it was just added")
      source.lines.insert(Int(at) % (source.lines.size + 1), line)
    }
    :delete(place, at) => {
      edit source = @files.first_where(it => it.place == place and it.lines.size > 0) else return
      _ = source.lines.remove(Int(at) % source.lines.size)
    }
    :retest(place, at, tests) => {
      edit source = @files.first_where(it => it.place == place and it.lines.size > 0) else return
      source.lines[Int(at) % source.lines.size].tests = tests
    }
    // If both exist, they swap names.
    :rename(from, to) => for edit source in @files {
      if source.place == from {
        source.place = to
      } else if source.place == to {
        source.place = from
      }
    }
    :remove(place) => @files.retain(it => it.place != place)
  }
}

fn only_in(source: Source, other: Source) -> List<Range> {
  var found = List<Range>()
  for at, line in source.lines {
    if not other.lines.any(it => it.id == line.id) { found.push(Range { start: at + 1, count: 1 }) }
  }

  found
}

fn diff_between(before: Repository, after: Repository) -> List<FileChange> {
  var changes = List<FileChange>()
  for was in before.files {
    if not after.files.any(it => it.id == was.id) {
      changes.push(FileChange { path: was.place.path, status: :deleted })
    }
  }

  for now in after.files {
    path = now.place.path
    was = before.files.first_where(it => it.id == now.id) else {
      changes.push(FileChange { path, status: :added })
      continue
    }

    (deleted, inserted) = (only_in(was, now), only_in(now, was))
    if was.place != now.place {
      changes.push(FileChange { path, status: :renamed, from: was.place.path, deleted, inserted })
    } else if deleted.size + inserted.size > 0 {
      changes.push(FileChange { path, deleted, inserted })
    } else if was != now {
      changes.push(FileChange { path: "{now.place.component}/tests-{now.id}" })
    }
  }

  changes
}

// Posts a commit, and runs just the jobs that the service asks for.
fn run_pipeline(shop: Team, number: Int, changes: [FileChange], repository: Repository) {
  var body = json.object().put("changes", changes)
  if number > 0 { body = body.put("parent", "c{number - 1}") }
  plan = shop.commit("c{number}", body.finish())
  for at in 0..plan.int_at("expected_jobs.size") {
    job = plan.text_at("expected_jobs.{at}")
    seen = repository.files.filter(it => job == "e2e" or job == it.place.own_job).map(source => {
      hits =
        source.lines.map(line => if job == "e2e" { line.tests.e2e } else { line.tests.own_job })
      file(source.place.path, hits.map(is_hit => if is_hit { "+" } else { "-" }).join(""))
    })

    expect shop.report("c{number}", job, seen).status() == 201
  }
}

fn check_folders(shop: Team, number: Int, repository: Repository) {
  for folder in ["", "api", "web/lib"] {
    lines =
      repository.files.filter(it => it.place.path.starts_with(folder)).flat_map(it => it.lines)
    shown = shop.read("c{number}/folder?path={folder}")
    expect shown.int_at("coverage.lines.total") == lines.size
    expect shown.int_at("coverage.lines.covered") == lines.count(line => line.is_covered())
    if folder == "" {
      expect shop.read("c{number}").json_at("coverage") == shown.json_at("coverage")
    }
  }
}

fn check_changes(shop: Team, url: Str, base: Repository, head: Repository) {
  old_lines = base.files.flat_map(it => it.lines)
  var changed = 0, untested = List<(Text, Int)>(), lost = List<(Text, Int)>()
  for source in head.files {
    for at, line in source.lines {
      if old_lines.first_where(it => it.id == line.id) is some(was) {
        if was.is_covered() and not line.is_covered() { lost.push((source.place.path, at + 1)) }
      } else {
        changed += 1
        if not line.is_covered() { untested.push((source.place.path, at + 1)) }
      }
    }
  }

  shown = shop.read(url)
  var shown_untested = List<(Text, Int)>(), shown_lost = List<(Text, Int)>()
  for i in 0..shown.int_at("files.size") {
    path = shown.text_at("files.{i}.path")
    for j in 0..shown.int_at("files.{i}.untested.size") {
      shown_untested.push((path, shown.int_at("files.{i}.untested.{j}")))
    }

    for j in 0..shown.int_at("files.{i}.lost.size") {
      shown_lost.push((path, shown.int_at("files.{i}.lost.{j}.line")))
    }
  }

  expect shown_untested == untested.sorted() and shown_lost == lost.sorted()
  expect shown.int_at("lost_lines") == lost.size
  expect shown.int_at("changed.lines.total") == changed
  expect shown.int_at("changed.lines.covered") == changed - untested.size
}

test "the service agrees with a model repository" (pushes: [List<Edit>; 4]) with scenarios {
  set_time_limit(120s)
  with_server(() => {
    shop = new_shop("ann")
    var repository = Repository {}
    for place in Place.all {
      for i in 0..4 {
        repository.apply(:insert(place, 0, Tests { own_job: i < 2, e2e: i % 2 == 0 }))
      }
    }

    run_pipeline(shop, 0, [], repository)
    var history: List<Repository> = [repository]
    for at, edits in pushes {
      for step in edits { repository.apply(step) }
      run_pipeline(shop, at + 1, diff_between(history[at], repository), repository)
      check_folders(shop, at + 1, repository)
      for number, base in history {
        check_changes(shop, "c{at + 1}/changes?base=c{number}", base, repository)
      }

      history.push(repository)
    }
  })
}
