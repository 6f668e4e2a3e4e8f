// How saved results may change, for the store's rules. They only ever grow, a report at a time.
import ./commits { Commit, CommitId, Part }
import ./components { Layout, Name }
import ./coverage { Coverage, Tally }
import ./diff { Diff, FileChange }
import ./state { Entry, FileKey, State }

pub spec fn starts_commits_fairly(before: State, after: State) -> Bool {
  every key: (Text, Text) {
    if before.commits.row(key) is none and after.saved_commit(key.0, key.1) is some(commit) {
      after.saved_diff(key.0, key.1, :first) is some(changes)
        and is_fair_start(before, key.0, commit, changes, after.saved_diff(key.0, key.1, :merged))
    }
  }
}

// A new commit has the project's components and no reports. All that it starts with is what it
// inherits from a parent, in components that the diff from that parent doesn't touch.
pub spec fn is_fair_start(
  state: State,
  project: Str,
  commit: Commit,
  changes: Diff,
  merged_changes: Diff?,
) -> Bool {
  opaque
  commit.reported.is_empty()
    and state.saved_project(project)?.layout == commit.layout
    and every at, part in commit.parts {
      if part.carried_from is none {
        part.files == 0 and part.tally.lines.total == 0 and part.tally.branches.total == 0
      } else {
        (carries(state, project, commit, at, commit.parent, changes)
            or (merged_changes is some(other)
              and carries(state, project, commit, at, commit.merged_parent, other)))
          and (if commit.parent is some(id) {
            leaves_nothing_behind(state, project, commit.layout, at, id, changes)
          })
          and if commit.merged_parent is some(id) {
            merged_changes is some(other)
              and leaves_nothing_behind(state, project, commit.layout, at, id, other)
          }
      }
    }
}

spec fn carries(
  state: State,
  project: Str,
  commit: Commit,
  at: Size,
  from: CommitId?,
  changes: Diff,
) -> Bool {
  from is some(id)
    and state.saved_commit(project, id) is some(parent)
    and inherits(commit, at, id, parent)
    and is_untouched(parent.layout, at, changes)
    and has_no_stale_file(state, project, id, parent.layout, at, changes)
}

// The part is a copy of the parent's, whose results are final.
spec fn inherits(commit: Commit, at: Size, parent_id: Str, parent: Commit) -> Bool {
  commit.layout == parent.layout
    and commit.parts.get(at) is some(part)
    and parent.parts.get(at) is some(was)
    and parent.has_finished(at)
    and part.carried_from == (was.carried_from else parent_id)
    and part.files == was.files
    and part.tally == was.tally
}

pub spec fn is_untouched(layout: Layout, at: Size, changes: [FileChange]) -> Bool {
  opaque
  every change in changes {
    is_apart(layout, at, change.path)
      and if change.from is some(from) { is_apart(layout, at, from) }
  }
}

spec fn is_apart(layout: Layout, at: Size, path: Str) -> Bool {
  layout.components.get(at) is some(it)
    and (it.is_unaffected_by(path) or (layout.owner(path) != at and not it.is_watching(path)))
}

// The harm in carrying is that line numbers outlive the file that they describe. So whatever
// endings a component lists, the diff names none of its files that have results.
pub spec fn has_no_stale_file(
  state: State,
  project: Str,
  id: Str,
  layout: Layout,
  at: Size,
  changes: [FileChange],
) -> Bool {
  opaque
  every change in changes {
    (if layout.owner(change.path) == at { not state.has_results(project, id, change.path) })
      and if change.from is some(from) and layout.owner(from) == at {
        not state.has_results(project, id, from)
      }
  }
}

// The other harm in carrying is that lines which a parent covers, or soon will, count as lost. So
// neither parent is waiting for the component, and neither diff renames a file into it unmeasured.
pub spec fn leaves_nothing_behind(
  state: State,
  project: Str,
  layout: Layout,
  at: Size,
  parent_id: Str,
  changes: [FileChange],
) -> Bool {
  opaque
  state.saved_commit(project, parent_id) is some(parent)
    and layout.components.get(at) is some(component)
    and (if parent.layout == layout { parent.has_finished(at) })
    and every change in changes {
      if change.from is some(from)
          and layout.owner(change.path) == at
          and component.is_unaffected_by(change.path) {
        layout.owner(from) == at
      }
    }
}

pub fn only_takes_reports(was: Entry, now: Entry) -> Bool {
  keeps_details(was, now)
    and keeps_reports(was.commit, now.commit)
    and keeps_counts(was.commit, now.commit)
}

// It has one more ref, which is new to it, and nothing else about it differs.
pub fn only_gains_a_ref(was: Entry, now: Entry) -> Bool {
  added = now.later_refs.last() else return false
  not was.refs().has(added)
    and was.refs().size < state.max_refs
    and now == Entry { ..was, later_refs: was.later_refs + [added] }
}

// What the runner posted about the commit, and the components that it was posted under.
pub fn keeps_details(was: Entry, now: Entry) -> Bool {
  // A new field won't compile until it's listed here.
  Entry { commit, ref, sequence, posted_at, fingerprint, later_refs } = now
  Commit { parent, merged_parent, layout, parts: _, reported: _ } = commit
  ref == was.ref
    and sequence == was.sequence
    and posted_at == was.posted_at
    and fingerprint == was.fingerprint
    and later_refs == was.later_refs
    and parent == was.commit.parent
    and merged_parent == was.commit.merged_parent
    and layout == was.commit.layout
}

// No report is dropped or replaced, and a new one comes from a job that's expected.
pub fn keeps_reports(was: Commit, now: Commit) -> Bool {
  (every job, hash in was.reported { now.reported.get(job) == hash })
    and every job, _ in now.reported {
      was.reported.has(job) or (Name.of(job) is some(name) and was.expected_jobs().has(name))
    }
}

// A part only changes if it's measured here, and one of its own jobs reports in the same change.
pub fn keeps_counts(was: Commit, now: Commit) -> Bool {
  now.parts.size == was.parts.size and every at, part in now.parts {
    part == was.parts[at] or (part.carried_from is none and takes_report(was, now, at))
  }
}

pub fn takes_report(was: Commit, now: Commit, at: Int) -> Bool {
  0 <= at < was.parts.size
    and was.parts[at].carried_from is none
    and was.layout.components[at].jobs.any(
      job => now.reported.has(job) and not was.reported.has(job)
    )
}

// No file is dropped, and none loses anything that was reported.
pub spec fn keeps_files(before: State, after: State) -> Bool {
  every key: FileKey {
    if before.saved_file(key) is some(was) {
      after.saved_file(key) is some(now) and keeps_coverage(was, now)
    }
  }
}

// Every line and branch is still there, and those that were covered still are.
pub fn keeps_coverage(was: Coverage, now: Coverage) -> Bool {
  (every line, was_hit in was.lines {
    now.lines.get(line) is some(is_hit) and (is_hit or not was_hit)
  })
    and every branch, was_hit in was.branches {
      now.branches.get(branch) is some(is_hit) and (is_hit or not was_hit)
    }
}

// What one change adds to a part's counts.
pub data Gain {
  files: Int = 0,
  lines: Int = 0,
  covered_lines: Int = 0,
  branches: Int = 0,
  covered_branches: Int = 0,
}

// Counts one file in, if `sign` is 1, or out if it's -1.
pub fn Gain.add(edit self, sign: Int, tally: Tally) {
  @files += sign
  @lines += sign * tally.lines.total
  @covered_lines += sign * tally.lines.covered
  @branches += sign * tally.branches.total
  @covered_branches += sign * tally.branches.covered
}

// Whether each part's counts rise by just what its files gained.
pub fn counts_gains(was: Commit, now: Commit, by_files: Map<Int, Gain>) -> Bool {
  now.parts.size == was.parts.size and every at, part in now.parts {
    gain_between(was.parts[at], part) == (by_files.get(at) else Gain {})
  }
}

fn gain_between(was: Part, now: Part) -> Gain {
  var gain = Gain { files: now.files - was.files }
  gain.add(-1, was.tally)
  gain.add(1, now.tally)
  gain
}
