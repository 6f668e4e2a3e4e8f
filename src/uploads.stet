// The routes that runners post to.
import error
import json { Json }
import settings
import server/http { Request, Response, SignedIn }
import server/private_rows { Private }
import server/verbs { Verbs }
import ./access { Viewer }
import ./commits { Commit, CommitId, Parent, Part, Sequences }
import ./components { Layout, Name }
import ./coverage { Coverage }
import ./diff { Diff }
import ./fingerprints
import ./growth
import ./history
import ./paths { FilePath }
import ./posts { NewCommit }
import ./quotas { Quota }
import ./reports { Report }
import ./results
import ./runners
import ./state { Changes, database, Entry, FileKey, max_refs, Ref, State }

const large_uploads: http.Options = http.Options {
  ..runners.open_to_runners,
  max_body: 8 << 20,
  cpu: 10s,
  memory: 1 << 30,
}

pub fn add_routes(edit router: http.Router<Text>) {
  router.with(large_uploads, group => {
    group.write("PUT /projects/:project/commits/:commit", add_commit)
    group.write("PUT /projects/:project/commits/:commit/jobs/:job*", add_report)
  })
}

// Each of a pipeline's jobs may post the commit, so a repeat succeeds and changes nothing. After a
// fast-forward merge it's posted for another ref, which is added to it.
fn add_commit(
  caller: SignedIn<Text>,
  request: Request,
  project: Str,
  commit: CommitId,
  body: http.Body,
  new: NewCommit,
) -> Response {
  quota = settings.Given<Quota>.get()
  fingerprint = request.compute(() => fingerprints.of(new))
  database.write(request, caller, (state, tx) => {
    viewer = access.admit_writer(state, tx, project, :post_results)
    if viewer.find_entry(state, commit) is some(saved) {
      if not fingerprints.is_repeat(new, fingerprint, saved) {
        fail error.conflict("that commit was posted with other details", code: "commit_differs")
      }

      var entry = saved
      if new.ref is some(ref) and not entry.refs().has(ref) {
        if entry.refs().size >= max_refs {
          fail error.conflict("a commit has up to 20 refs", code: "too_many_refs")
        }

        entry.later_refs.push(ref)
        state.commits.put((project, commit), Private(project, entry))
      }

      return http.json_of(200, history.view_of(commit, entry))
    }

    entry = Entry {
      commit: plan_commit(state, viewer, new),
      ref: new.ref,
      sequence: tx.new_id(),
      posted_at: tx.now,
      fingerprint,
    }

    save_commit(edit state, project, commit, entry, new)
    quotas.charge(edit state, project, body, quota)
    http.json_of(201, history.view_of(commit, entry))
  })
}

fn save_commit(edit state: State, project: Str, id: CommitId, entry: Entry, new: NewCommit) {
  proved require growth.is_fair_start(
    state,
    project,
    entry.commit,
    new.changes,
    new.merged?.changes,
  )
  claim if succeeds { growth.starts_commits_fairly(old state, state) }

  state.commits.insert((project, id), Private(project, entry))
  state.diffs.insert((project, id), Private(project, Changes { files: new.changes }))
  if new.merged is some(merged) {
    state.merged_diffs.insert((project, id), Private(project, Changes { files: merged.changes }))
  }
}

fn plan_commit(state: State, viewer: Viewer, new: NewCommit) -> Commit {
  claim if succeeds {
    result.parent == new.parent and result.merged_parent == new.merged?.parent
  }

  claim if succeeds {
    growth.is_fair_start(state, viewer.project_id(), result, new.changes, new.merged?.changes)
  }

  layout = viewer.project(state).layout
  if layout.components.is_empty() {
    fail error.conflict("a maintainer has to list the components first", code: "no_components")
  }

  if not new.rerun.all(name => layout.components.any(component => component.name == name)) {
    fail error.conflict("rerun names a component that doesn't exist", code: "unknown_component")
  }

  var parent: Parent? = none, merged: Parent? = none
  if new.parent is some(id) {
    parent = find_parent(state, viewer, layout, id, new.changes, other: new.merged?.parent)
  }

  if new.merged is some(it) {
    merged = find_parent(state, viewer, layout, it.parent, it.changes, other: new.parent)
  }

  commits.plan(layout, parent, merged, new.rerun, find_sequences(state, viewer, parent, merged))
}

fn find_sequences(state: State, viewer: Viewer, parent: Parent?, merged: Parent?) -> Sequences {
  var sequences: Sequences = Map()
  (some(first), some(second)) = (parent, merged) else return sequences
  for at, part in first.commit.parts {
    other = second.commit.parts.get(at) else break
    sources = [part.source(first.id), other.source(second.id)]
    if sources[0] == sources[1] { continue }
    for id in sources {
      if not sequences.has(id) { sequences[id] = viewer.entry(state, id).sequence }
    }
  }

  sequences
}

fn find_parent(
  state: State,
  viewer: Viewer,
  layout: Layout,
  id: CommitId,
  changes: Diff,
  other: CommitId?,
) -> Parent {
  claim if succeeds { result.changed == diff.changed_paths(changes) }
  claim if succeeds {
    every at in 0..layout.components.size {
      if not result.needs_measuring(layout, at) {
        growth.leaves_nothing_behind(state, viewer.project_id(), layout, at, id, changes)
      }
    }
  }

  // An ending is overruled for just the files that a parent has results for, or may yet.
  claim if succeeds {
    every path in result.changed {
      if result.commit.layout.owner(path) is some(at)
          and result.commit.layout.components[at].is_unaffected_by(path) {
        result.measured.has(path)
          == (state.may_have_results(viewer.project_id(), id, path)
            or (other is some(it) and state.may_have_results(viewer.project_id(), it, path)))
      }
    }
  }

  claim if succeeds {
    every path in result.measured { result.changed.has(path) }
  }

  claim if succeeds {
    every at in 0..result.commit.parts.size {
      if not result.touches(result.commit.layout, at) {
        growth.is_untouched(result.commit.layout, at, changes)
          and growth.has_no_stale_file(
            state,
            viewer.project_id(),
            id,
            result.commit.layout,
            at,
            changes,
          )
      }
    }
  }

  entry = viewer.find_entry(state, id)
    else fail error.conflict("the parent has to be posted first", code: "unknown_parent")
  changed = diff.changed_paths(changes)
  ignored = entry.commit.layout.ignored_by_owners(changed)
  var measured = measured_in(state, viewer, id, ignored)
  if other is some(it) { measured.append(measured_in(state, viewer, it, ignored)) }
  moved_in = find_moved_in(state, viewer, layout, id, changes, other)
  Parent { id, commit: entry.commit, changed, measured, moved_in }
}

// The names that this diff from the parent `id` renames files to, and that their owner is
// unaffected by. Each file came from outside that component, or has results in this parent, while
// the `other` has none by its new name.
fn find_moved_in(
  state: State,
  viewer: Viewer,
  layout: Layout,
  id: CommitId,
  changes: Diff,
  other: CommitId?,
) -> List<FilePath> {
  claim every path: FilePath {
    result.has(path) == any change in changes {
      change.path == path
        and change.from is some(from)
        and layout.owner(path) is some(at)
        and layout.components[at].is_unaffected_by(path)
        and (layout.owner(from) != at
          or (state.may_have_results(viewer.project_id(), id, from)
            and not (other is some(it) and state.may_have_results(viewer.project_id(), it, path))))
    }
  }

  renames = changes.filter(it => it.from is not none)
  new_names = layout.ignored_by_owners(renames.map(it => it.path))
  if new_names.is_empty() { return [] }

  ignored = Set.of(new_names)
  by_old_name = Set.of(measured_in(state, viewer, id, renames.filter_map(it => it.from)))
  var by_new_name = Set<FilePath>()
  if other is some(it) {
    by_new_name.extend(measured_in(state, viewer, it, new_names))
  }

  var moved_in = List<FilePath>()
  for change in changes {
    (from, path) = (change.from else continue, change.path)
    if ignored.has(path)
        and (layout.owner(from) != layout.owner(path)
          or (by_old_name.has(from) and not by_new_name.has(path))) {
      moved_in.push(path)
    }
  }

  moved_in
}

// Those of these files that a commit has results for, or may yet.
fn measured_in(state: State, viewer: Viewer, id: CommitId, files: [FilePath]) -> List<FilePath> {
  claim every path: FilePath {
    result.has(path) == (files.has(path) and state.may_have_results(viewer.project_id(), id, path))
  }

  if files.is_empty() { return [] }
  commit = viewer.find_entry(state, id)?.commit else return []
  is_waiting = commit.waiting_parts()
  files.filter(path => {
    commit.layout.owner(path) is some(at)
      and (is_waiting[at]
        or state.files.has((viewer.project_id(), commit.parts[at].source(id), at, path)))
  })
}

data Receipt is Json { ignored_files: Int, missing_jobs: List<Text> }

fn receipt_for(commit: Commit, job: Name, report: Report) -> Receipt {
  Receipt {
    ignored_files: report.files.count(file => commit.part_for(job, file.path) is none),
    missing_jobs: commit.missing_jobs(),
  }
}

// A job's first report stands, so a retry has to send the same one.
fn add_report(
  caller: SignedIn<Text>,
  request: Request,
  project: Str,
  commit: CommitId,
  job: http.WithSlashes,
  body: http.Body,
  report: Report,
) -> Response {
  name = error.found(Name.of(job.text))
  quota = settings.Given<Quota>.get()
  fingerprint = request.compute(() => fingerprints.of(report))
  database.write(request, caller, (state, tx) => {
    viewer = access.admit_writer(state, tx, project, :post_results)
    var entry = viewer.entry(state, commit)
    if entry.commit.reported.get(name) is some(earlier) {
      if earlier != fingerprint {
        fail error.conflict("that job has already sent another report", code: "report_differs")
      }

      return http.json_of(200, receipt_for(entry.commit, name, report))
    }

    if not entry.commit.expected_jobs().has(name) {
      fail error.conflict("this commit doesn't expect that job", code: "job_not_expected")
    }

    spec was = entry
    quotas.charge(edit state, project, body, quota)
    results.merge_report(edit state, viewer, commit, edit entry.commit, name, report)
    entry.commit.reported[name] = fingerprint

    // These guide the proof of the store's rule that a commit only changes by taking in reports.
    prove growth.keeps_details(was, entry)
    prove growth.keeps_counts(was.commit, entry.commit)
    prove growth.keeps_reports(was.commit, entry.commit)
    prove growth.only_takes_reports(was, entry)

    results.check_size(entry.commit)
    state.commits.put((project, commit), Private(project, entry))
    http.json_of(201, receipt_for(entry.commit, name, report))
  })
}
