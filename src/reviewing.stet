// The routes that compare a commit with an earlier one, or a pull request's head with its base.
// Only a pull request's replies have `head`.
import error
import json { Json }
import server/http { Request, Response, SignedIn }
import server/verbs { Verbs }
import ./access { Viewer }
import ./commits { CommitId }
import ./comparison { LostLine }
import ./coverage { Figures }
import ./route_options
import ./spans { Awaited, Span }
import ./state { database, PullId, State }
import ./subjects { Against, Subject }
import ./targets { Checks }

pub fn add_routes(edit router: http.Router<Text>) {
  router.with(route_options.long_reads, group => {
    group.read("GET /projects/:project/commits/:commit/changes", show_changes)
    group.read("GET /projects/:project/commits/:commit/verdict", show_verdict)
    group.read("GET /projects/:project/pulls/:pull/changes", show_pull_changes)
    group.read("GET /projects/:project/pulls/:pull/verdict", show_pull_verdict)
  })
}

fn show_changes(
  caller: SignedIn<Text>,
  request: Request,
  project: Str,
  commit: CommitId,
  against: Against,
) -> Response {
  read_changes(caller, request, project, subjects.of_commit(request, commit, against))
}

fn show_verdict(
  caller: SignedIn<Text>,
  request: Request,
  project: Str,
  commit: CommitId,
  against: Against,
) -> Verdict {
  read_verdict(caller, request, project, subjects.of_commit(request, commit, against))
}

fn show_pull_changes(
  caller: SignedIn<Text>,
  request: Request,
  project: Str,
  pull: PullId,
) -> Response {
  read_changes(caller, request, project, subjects.of_pull(request, pull))
}

fn show_pull_verdict(
  caller: SignedIn<Text>,
  request: Request,
  project: Str,
  pull: PullId,
) -> Verdict {
  read_verdict(caller, request, project, subjects.of_pull(request, pull))
}

data FileChangesView is Json {
  path: Text,
  changed: Figures,
  untested: List<Int>,
  lost: List<LostLine>,
}

data ChangesView is Json {
  head: Text? = none,
  base: Text?,
  changed: Figures,
  lost_lines: Int,
  files: List<FileChangesView>,
  unmeasured_files: List<Text>,
}

fn read_changes(
  caller: SignedIn<Text>,
  request: Request,
  project: Str,
  subject: Subject,
) -> Response {
  database.read(request, state => {
    viewer = access.admit(state, caller, project, :view)
    span = subject.span(state, viewer)
    var changes = changes_in(state, viewer, span)
    if subject.is_pull() { changes.head = span.head.id }
    http.json_of(200, changes)
  })
}

fn changes_in(state: State, viewer: Viewer, span: Span) -> ChangesView {
  if not span.waiting_for().is_empty() {
    fail error.conflict("this commit or its base is still waiting for jobs", code: "pending")
  }

  findings = span.compare(state, viewer)
  var files = findings.files.map((path, file) => {
    FileChangesView {
      path,
      changed: file.changed.figures(),
      untested: file.untested,
      lost: file.lost,
    }
  })

  files.sort_by(file => file.path[..])
  ChangesView {
    base: span.base?.id,
    changed: findings.changed().figures(),
    lost_lines: findings.lost_lines(),
    files,
    unmeasured_files: findings.unmeasured.sorted(),
  }
}

type Status = pending | passed | failed

data Verdict is Json {
  status: Status,
  head: Text? = none,
  base: Text?,
  waiting_for: List<Awaited> = [],
  checks: Checks? = none,
}

fn read_verdict(
  caller: SignedIn<Text>,
  request: Request,
  project: Str,
  subject: Subject,
) -> Verdict {
  database.read(request, state => {
    viewer = access.admit(state, caller, project, :view)
    span = subject.span(state, viewer)
    var verdict = judge(state, viewer, span)
    if subject.is_pull() { verdict.head = span.head.id }
    verdict
  })
}

fn judge(state: State, viewer: Viewer, span: Span) -> Verdict {
  claim (result.status is :pending) == not span.is_settled()
  claim (result.checks is none) == (result.status is :pending)
  claim if result.checks is some(checks) { (result.status is :passed) == checks.all_passed() }

  // It passes just when this project's targets are met by all of this commit's files, and by the
  // changed lines, lost lines and unmeasured files that were found in this span.
  claim if result.status is not :pending {
    state.saved_project(viewer.project_id()) is some(project)
      and any Span.compare(compared, _, _) returned findings {
        identical(compared, span)
          and any Viewer.file_tallies(_, _, _, _) returned files {
            state.are_files_of(viewer.project_id(), span.head.id, span.head.commit, files)
              and (result.status is :passed) == project.targets.are_met(
                files,
                findings.changed().lines,
                findings.lost_lines(),
                findings.unmeasured,
              )
          }
      }
  }

  // The harm is that code which no test loads gets through.
  claim if result.status is :passed and state.saved_project(viewer.project_id()) is some(project) {
    every path: Text {
      if span.is_unmeasured(state, viewer.project_id(), path) { not project.targets.is_code(path) }
    }
  }

  waiting_for = span.waiting_for()
  if not waiting_for.is_empty() {
    return Verdict { status: :pending, base: span.base?.id, waiting_for }
  }

  findings = span.compare(state, viewer)
  files = viewer.file_tallies(state, span.head.id, span.head.commit)
  checks = viewer.project(state).targets
    .apply(files, findings.changed().lines, findings.lost_lines(), findings.unmeasured)
  Verdict {
    status: if checks.all_passed() { :passed } else { :failed },
    base: span.base?.id,
    checks,
  }
}
