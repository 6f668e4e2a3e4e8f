// Steps that the tests of routes share. They run the real server on a simulated network and disk.
import json { Json }
import server/scenarios { Reply, TestClient, anonymous, as_user }
import ./diff { FileChange }
import ./main
import ./paths { FilePath, ReportedPath }
import ./ranges { Line, Range }
import ./reports { FileReport, Report }

pub fn with_server(scene: fn()) { scenarios.run(main.main, scene) }

pub fn sign_up(name: Str) -> TestClient {
  as_user(name).with_login(anonymous().post("/join", "name={name}&password={name}+password", :form))
}

// A project, whose routes are under `url`, with its maintainer and its runner.
pub data Team { url: Text, maintainer: TestClient, runner: TestClient }

pub fn new_team(name: Str) -> Team {
  maintainer = sign_up(name)
  id = maintainer.post("/projects", json.object().put("name", name).finish()).text_at("id")
  key = maintainer.post("/projects/{id}/keys", json.object().put("label", name).finish())
  Team { url: "/projects/{id}", maintainer, runner: runner_with("{name}-runner", key) }
}

pub fn runner_with(name: Str, key: Reply) -> TestClient {
  as_user(name).with_header("authorization", "Bearer {key.text_at("key")}")
}

pub fn Team.set_member(self, name: Str, role: Str) -> Reply {
  @maintainer.post("{@url}/members", json.object().put("name", name).put("role", role).finish())
}

// Makes the whole repository one component, with this job.
pub fn Team.set_only_job(self, job: Str) -> Reply {
  layout = `{"components":[{"name":"all","folder":"","jobs":[JOB]}]}`
  @maintainer.put("{@url}/components", layout.replace("JOB", json.quote(job)))
}

pub fn Team.set_targets(self, targets: Str) -> Reply { @maintainer.put("{@url}/targets", targets) }

// A project with one component and one job, which allows no untested change and no lost line. Its
// commit c1, on main, has three of the four lines of src/a.c covered.
pub fn new_strict_team(name: Str) -> Team {
  team = new_team(name)
  expect team.set_only_job("unit").status() == 200
  expect team.set_targets(`{"changed_lines":100,"max_lost_lines":0}`).status() == 200
  team.measure("c1", `{"ref":"main","changes":[]}`, [file("src/a.c", "+++-")])
  team
}

// A project with two components, which share the job e2e.
pub fn new_shop(name: Str) -> Team {
  team = new_team(name)
  layout = `
    {"components": [
      {"name": "api", "folder": "api", "jobs": ["unit", "e2e"]},
      {"name": "web", "folder": "web", "jobs": ["ui", "e2e"]}
    ]}
    `
  expect team.maintainer.put("{team.url}/components", layout).status() == 200
  team
}

pub fn Team.commit(self, id: Str, body: Str) -> Reply { @runner.put("{@url}/commits/{id}", body) }

// Reads a commit, or something below it such as "c1/verdict".
pub fn Team.read(self, path: Str) -> Reply { @maintainer.get("{@url}/commits/{path}") }

// Draws a file with a mark for each line: + is covered, - is uncovered, and . isn't code.
pub fn file(path: ReportedPath, marks: Str) -> FileReport {
  var report = FileReport { path, covered: [], uncovered: [] }
  for at, mark in marks.bytes {
    if mark == '+' { report.covered.push(at + 1) }
    if mark == '-' { report.uncovered.push(at + 1) }
  }

  report
}

pub fn Team.report(self, commit: Str, job: Str, files: [FileReport]) -> Reply {
  @runner.put("{@url}/commits/{commit}/jobs/{job}", json.encode(Report { files }))
}

// Posts a commit, and the same report from each job that it expects.
pub fn Team.measure(self, id: Str, body: Str, files: [FileReport]) {
  plan = @commit(id, body)
  for at in 0..plan.int_at("expected_jobs.size") {
    expect @report(id, plan.text_at("expected_jobs.{at}"), files).status() == 201
  }
}

pub fn edited(path: FilePath) -> FileChange { FileChange { path } }

pub fn added(path: FilePath) -> FileChange { FileChange { path, status: :added } }

pub fn deleted(path: FilePath) -> FileChange { FileChange { path, status: :deleted } }

pub fn renamed(from: FilePath, path: FilePath) -> FileChange {
  FileChange { path, status: :renamed, from }
}

// Inserts lines at the top of a file, unless `start` is given.
pub fn inserted(path: FilePath, count: Line, start: Line = 1) -> FileChange {
  FileChange { path, inserted: [Range { start, count }] }
}

// What a runner says about a commit.
pub data Posted is Json {
  parent: Text? = none,
  ref: Text? = none,
  changes: List<FileChange> = [],
  merged: Merged? = none,
  rerun: List<Text> = [],
}

pub data Merged { parent: Text, changes: List<FileChange> = [] }

pub fn Team.post(self, id: Str, posted: Posted) -> Reply { @commit(id, json.encode(posted)) }

// Posts a new commit, and the same report from each job that it expects.
pub fn Team.push(self, id: Str, posted: Posted, files: [FileReport] = []) {
  @measure(id, json.encode(posted), files)
}

pub const api_insertion: FileChange = inserted("api/a.c", 2)
pub const web_insertion: FileChange = inserted("web/w.js", 1)
pub const readme_edit: FileChange = edited("README.md")

// A project that allows no untested change and no lost line, with these commits:
//
//     m1 -- m2         main, where m2 adds an untested line to web
//       \-- p1 -- p2   pr/7, where p1 adds one to api and loses another, and p2 mends a typo
pub fn new_forked_team(m2_reports: Bool = true) -> Team {
  team = new_team("ann")
  layout = `
    {"components": [
      {"name": "api", "folder": "api", "jobs": ["unit"]},
      {"name": "web", "folder": "web", "jobs": ["ui"]}
    ]}
    `
  expect team.maintainer.put("{team.url}/components", layout).status() == 200
  expect team.set_targets(`{"changed_lines":100,"max_lost_lines":0}`).status() == 200
  team.push("m1", Posted { ref: "main" }, [file("api/a.c", "+++"), file("web/w.js", "+")])
  team.push("p1", Posted { parent: "m1", ref: "pr/7", changes: [api_insertion] }, [
    file("api/a.c", "+-++-"),
  ])
  team.push("p2", Posted { parent: "p1", ref: "pr/7", changes: [readme_edit] })
  expect team.post("m2", Posted { parent: "m1", ref: "main", changes: [web_insertion] }).status()
    == 201
  if m2_reports {
    expect team.report("m2", "ui", [file("web/w.js", "-+")]).status() == 201
  }

  team
}

// In that project, the commit that merges main into pr/7.
pub const merge_of_main: Posted = Posted {
  parent: "p2",
  changes: [web_insertion],
  merged: Merged { parent: "m2", changes: [api_insertion, readme_edit] },
}

pub const handbook_layout = `
  {"components": [
    {"name": "api", "folder": "api", "jobs": ["unit"], "unaffected_by": [".md"]},
    {"name": "web", "folder": "web", "jobs": ["ui"]}
  ]}
  `

// A project that allows no untested change and no lost line, and has no commits.
pub fn new_empty_handbook_team() -> Team {
  team = new_team("ann")
  expect team.maintainer.put("{team.url}/components", handbook_layout).status() == 200
  expect team.set_targets(`{"changed_lines":100,"max_lost_lines":0}`).status() == 200
  team
}

// The same, with c1 on main. Its job ui also runs the examples in the handbook, web/h.md.
pub fn new_handbook_team() -> Team {
  team = new_empty_handbook_team()
  team.push("c1", Posted { ref: "main" }, [
    file("api/a.c", "+++-"),
    file("web/w.js", "+"),
    file("web/h.md", "++"),
  ])
  team
}

pub fn is_refused(reply: Reply, code: Str) -> Bool {
  reply.status() == 409 and reply.text_at("error") == code
}

// How many of the changed lines are covered, and how many there are.
pub fn changed_lines(changes: Reply) -> (Int, Int) {
  (changes.int_at("changed.lines.covered"), changes.int_at("changed.lines.total"))
}

pub fn Team.set_pull(self, id: Str, head: Str, into: Str = "main", force: Bool = false) -> Reply {
  var body = json.object().put("head", head).put("into", into)
  if force { body = body.put("force", true) }
  @runner.put("{@url}/pulls/{id}", body.finish())
}

// Reads a pull request, or something below it.
pub fn Team.read_pull(self, path: Str) -> Reply { @maintainer.get("{@url}/pulls/{path}") }
