// Steps that the tests of routes share. They run the real server on a simulated network and disk.
import json { Json }
import server/scenarios { Reply, TestClient, anonymous, as_user }
import ./components { Component }
import ./diff { FileChange }
import ./main
import ./paths { FilePath, ReportedPath }
import ./ranges { Line, Range }
import ./reports { FileReport, Report }

pub fn with_server(scene: fn()) { scenarios.run(main.main, scene) }

pub fn with_quota(megabytes: Int, scene: fn()) {
  scenarios.run(main.main, settings: ["PROJECT_QUOTA_MB={megabytes}"], scene)
}

pub fn sign_up(name: Str) -> TestClient {
  as_user(name).with_login(anonymous().post("/join", "name={name}&password={name}+password", :form))
}

// A project, whose routes are under `url`, with its maintainer and its runner.
pub data Team { url: Text, maintainer: TestClient, runner: TestClient }

pub fn new_team(name: Str) -> Team {
  maintainer = sign_up(name)
  id = maintainer.post("/projects", json.object().put("name", name).finish()).text_at("id")
  key = maintainer.post("/projects/{id}/keys", json.object().put("label", name).finish())
  Team { url: "/projects/{id}", maintainer, runner: runner_with("{name}-runner", key) }
}

pub fn runner_with(name: Str, key: Reply) -> TestClient {
  as_user(name).with_header("authorization", "Bearer {key.text_at("key")}")
}

pub fn Team.set_member(self, name: Str, role: Str) -> Reply {
  @maintainer.post("{@url}/members", json.object().put("name", name).put("role", role).finish())
}

// Sends literal JSON for "components" or "targets".
pub fn Team.configure(self, setting: Str, body: Str) -> Reply {
  @maintainer.put("{@url}/{setting}", body)
}

pub fn Team.set_components(self, components: [Component]) {
  expect @configure("components", json.object().put("components", components).finish()).status()
    == 200
}

pub fn Team.set_targets(self, targets: Str) {
  expect @configure("targets", targets).status() == 200
}

// Tries to make the whole repository one component, with this job.
pub fn Team.set_only_job(self, job: Str) -> Reply {
  layout = `{"components":[{"name":"all","folder":"","jobs":[JOB]}]}`
  @configure("components", layout.replace("JOB", json.quote(job)))
}

// Sends literal JSON to a commit, or to something below it such as "c1/jobs/unit". It's for tests
// of how a request is spelled, and the others use `post` and `report`.
pub fn Team.upload(self, path: Str, body: Str) -> Reply {
  @runner.put("{@url}/commits/{path}", body)
}

// Reads a commit, or something below it such as "c1/verdict".
pub fn Team.read(self, path: Str) -> Reply { @maintainer.get("{@url}/commits/{path}") }

// Draws a file with a mark for each line: + is covered, - is uncovered, and . isn't code.
pub fn file(path: ReportedPath, marks: Str) -> FileReport {
  var report = FileReport { path, covered: [], uncovered: [] }
  for at, mark in marks.bytes {
    if mark == '+' { report.covered.push(at + 1) }
    if mark == '-' { report.uncovered.push(at + 1) }
  }

  report
}

pub fn Team.report(self, commit: Str, job: Str, files: [FileReport]) -> Reply {
  @upload("{commit}/jobs/{job}", json.encode(Report { files }))
}

pub fn edited(path: FilePath) -> FileChange { FileChange { path } }

pub fn added(path: FilePath) -> FileChange { FileChange { path, status: :added } }

pub fn deleted(path: FilePath) -> FileChange { FileChange { path, status: :deleted } }

pub fn renamed(from: FilePath, path: FilePath) -> FileChange {
  FileChange { path, status: :renamed, from }
}

// Inserts lines at the top of a file, unless `start` is given.
pub fn inserted(path: FilePath, count: Line, start: Line = 1) -> FileChange {
  FileChange { path, inserted: [Range { start, count }] }
}

// What a runner says about a commit.
pub data Posted is Json {
  parent: Text? = none,
  ref: Text? = none,
  changes: List<FileChange> = [],
  merged: Merged? = none,
  rerun: List<Text> = [],
}

pub data Merged { parent: Text, changes: List<FileChange> = [] }

pub fn Team.post(self, id: Str, posted: Posted) -> Reply { @upload(id, json.encode(posted)) }

// Posts a commit, and the same report from each job that it expects.
pub fn Team.push(self, id: Str, posted: Posted, files: [FileReport] = []) {
  plan = @post(id, posted)
  for at in 0..plan.int_at("expected_jobs.size") {
    expect @report(id, plan.text_at("expected_jobs.{at}"), files).status() == 201
  }
}

// Posts a commit, and returns the jobs that it expects.
pub fn Team.jobs_for(self, id: Str, changes: [FileChange], parent: Str = "c1") -> Text {
  @post(id, Posted { parent, changes }).json_at("expected_jobs")
}

pub fn is_refused(reply: Reply, code: Str) -> Bool {
  reply.status() == 409 and reply.text_at("error") == code
}

// How many of the changed lines are covered, and how many there are.
pub fn changed_lines(changes: Reply) -> (Int, Int) {
  (changes.int_at("changed.lines.covered"), changes.int_at("changed.lines.total"))
}

pub fn Team.set_pull(self, id: Str, head: Str, into: Str = "main", force: Bool = false) -> Reply {
  var body = json.object().put("head", head).put("into", into)
  if force { body = body.put("force", true) }
  @runner.put("{@url}/pulls/{id}", body.finish())
}

// Reads a pull request, or something below it.
pub fn Team.read_pull(self, path: Str) -> Reply { @maintainer.get("{@url}/pulls/{path}") }

// Sets pull request 1, which has to get this base. Returns its verdict and how many lines it lost.
pub fn Team.judge(self, head: Str, base: Str) -> (Text, Int) {
  expect @set_pull("1", head).text_at("base") == base
  (@read_pull("1/verdict").text_at("status"), @read_pull("1/changes").int_at("lost_lines"))
}
