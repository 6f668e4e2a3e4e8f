// The routes that runners post to.
import error
import json { Json }
import settings
import server/http { Request, Response, SignedIn }
import server/private_rows { Private }
import server/verbs { Verbs }
import ./access
import ./carrying
import ./commits { Commit, CommitId }
import ./components { Name }
import ./coverage
import ./diff
import ./fingerprints
import ./growth
import ./history
import ./planning
import ./posts { NewCommit }
import ./quotas { Quota }
import ./reports { Report }
import ./results
import ./route_options
import ./state { Changes, database, Entry, max_refs, State }

const large_uploads: http.Options = http.Options {
  ..route_options.open_to_runners,
  max_body: 8 << 20,
  cpu: 10s,
  memory: 1 << 30,
}

pub fn add_routes(edit router: http.Router<Text>) {
  router.with(large_uploads, group => {
    group.write("PUT /projects/:project/commits/:commit", add_commit)
    group.write("PUT /projects/:project/commits/:commit/jobs/:job*", add_report)
  })
}

// Each of a pipeline's jobs may post the commit, so a repeat succeeds and changes nothing. After a
// fast-forward merge it's posted for another ref, which is added to it.
fn add_commit(
  caller: SignedIn<Text>,
  request: Request,
  project: Str,
  commit: CommitId,
  body: http.Body,
  new: NewCommit,
) -> Response {
  quota = settings.Given<Quota>.get()
  fingerprint = request.compute(() => fingerprints.of(new))
  database.write(request, caller, (state, tx) => {
    viewer = access.admit_writer(state, tx, project, :post_results)
    if viewer.find_entry(state, commit) is some(saved) {
      if not fingerprints.is_repeat(new, fingerprint, saved) {
        fail error.conflict("that commit was posted with other details", code: "commit_differs")
      }

      var entry = saved
      if new.ref is some(ref) and not entry.refs().has(ref) {
        if entry.refs().size >= max_refs {
          fail error.conflict("a commit has up to 20 refs", code: "too_many_refs")
        }

        entry.later_refs.push(ref)
        state.commits.put((project, commit), Private(project, entry))
      }

      return http.json_of(200, history.view_of(commit, entry))
    }

    entry = Entry {
      commit: planning.plan_commit(state, viewer, new),
      ref: new.ref,
      sequence: tx.new_id(),
      posted_at: tx.now,
      fingerprint,
    }

    save_commit(edit state, project, commit, entry, new)
    quotas.charge(edit state, project, body, quota)
    http.json_of(201, history.view_of(commit, entry))
  })
}

fn save_commit(edit state: State, project: Str, id: CommitId, entry: Entry, new: NewCommit) {
  proved require carrying.is_fair_start(
    state,
    project,
    entry.commit,
    new.changes,
    new.merged?.changes,
  )
  claim if succeeds { carrying.starts_commits_fairly(old state, state) }

  state.commits.insert((project, id), Private(project, entry))
  state.diffs.insert((project, id), Private(project, Changes { files: new.changes }))
  if new.merged is some(merged) {
    state.merged_diffs.insert((project, id), Private(project, Changes { files: merged.changes }))
  }
}

data Receipt is Json { ignored_files: Int, missing_jobs: List<Text> }

fn receipt_for(commit: Commit, job: Name, report: Report) -> Receipt {
  Receipt {
    ignored_files: report.files.count(file => commit.part_for(job, file.path) is none),
    missing_jobs: commit.missing_jobs(),
  }
}

// A job's first report stands, so a retry has to send the same one.
fn add_report(
  caller: SignedIn<Text>,
  request: Request,
  project: Str,
  commit: CommitId,
  job: http.WithSlashes,
  body: http.Body,
  report: Report,
) -> Response {
  name = error.found(Name.of(job.text))
  quota = settings.Given<Quota>.get()
  fingerprint = request.compute(() => fingerprints.of(report))
  database.write(request, caller, (state, tx) => {
    viewer = access.admit_writer(state, tx, project, :post_results)
    var entry = viewer.entry(state, commit)
    if entry.commit.reported.get(name) is some(earlier) {
      if earlier != fingerprint {
        fail error.conflict("that job has already sent another report", code: "report_differs")
      }

      return http.json_of(200, receipt_for(entry.commit, name, report))
    }

    if not entry.commit.expected_jobs().has(name) {
      fail error.conflict("this commit doesn't expect that job", code: "job_not_expected")
    }

    spec was = entry
    quotas.charge(edit state, project, body, quota)
    results.merge_report(edit state, viewer, commit, edit entry.commit, name, report)
    entry.commit.reported[name] = fingerprint

    // These guide the proof of the store's rule that a commit only changes by taking in reports.
    prove growth.keeps_details(was, entry)
    prove growth.keeps_counts(was.commit, entry.commit)
    prove growth.keeps_reports(was.commit, entry.commit)
    prove growth.only_takes_reports(was, entry)

    results.check_size(entry.commit)
    state.commits.put((project, commit), Private(project, entry))
    http.json_of(201, receipt_for(entry.commit, name, report))
  })
}
