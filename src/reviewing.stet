// The routes that compare a commit with an earlier one.
import error
import json { Json }
import server/http { Request, SignedIn }
import server/verbs { Verbs }
import ./access
import ./commits { CommitId }
import ./comparison { LostLine }
import ./coverage { Figures }
import ./runners
import ./spans
import ./state { database }

pub fn add_routes(edit router: http.Router<Text>) {
  router.with(runners.open_to_runners, group => {
    group.read("GET /projects/:project/commits/:commit/changes", show_changes)
  })
}

data Against is http.Query { base: CommitId? = none }

data FileChangesView is Json {
  path: Text,
  changed: Figures,
  untested: List<Int>,
  lost: List<LostLine>,
}

data ChangesView is Json {
  base: Text?,
  changed: Figures,
  lost_lines: Int,
  files: List<FileChangesView>,
  unmeasured_files: List<Text>,
}

fn show_changes(
  caller: SignedIn<Text>,
  request: Request,
  project: Str,
  commit: CommitId,
  against: Against,
) -> ChangesView {
  database.read(request, state => {
    viewer = access.admit(state, caller.id, project, :view)
    span = spans.load(state, viewer, commit, against.base)
    if not span.waiting_for().is_empty() {
      fail error.conflict("this commit or its base is still waiting for jobs", code: "pending")
    }

    findings = span.compare(state, viewer)
    var files = findings.files.map((path, file) => {
      FileChangesView {
        path,
        changed: file.changed.figures(),
        untested: file.untested,
        lost: file.lost,
      }
    })

    files.sort_by(file => file.path[..])
    ChangesView {
      base: span.base?.id,
      changed: findings.changed().figures(),
      lost_lines: findings.lost_lines(),
      files,
      unmeasured_files: findings.unmeasured.sorted(),
    }
  })
}
