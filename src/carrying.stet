// What a new commit may carry forward, for the store's rules. These say what must never be carried,
// and are written apart from planning.stet, which decides what is, so that they can check it.
import ./commits { Commit, CommitId }
import ./components { Layout }
import ./diff { Diff, FileChange }
import ./state { State }

pub spec fn starts_commits_fairly(before: State, after: State) -> Bool {
  every key: (Text, Text) {
    if before.commits.row(key) is none and after.saved_commit(key.0, key.1) is some(commit) {
      after.saved_diff(key.0, key.1, :first) is some(changes)
        and is_fair_start(before, key.0, commit, changes, after.saved_diff(key.0, key.1, :merged))
    }
  }
}

// A new commit has the project's components and no reports. All that it starts with is what it
// inherits from a parent, in components that the diff from that parent doesn't touch.
pub spec fn is_fair_start(
  state: State,
  project: Str,
  commit: Commit,
  changes: Diff,
  merged_changes: Diff?,
) -> Bool {
  opaque
  commit.reported.is_empty()
    and state.saved_project(project)?.layout == commit.layout
    and every at, part in commit.parts {
      if part.carried_from is none {
        part.files == 0 and part.tally.lines.total == 0 and part.tally.branches.total == 0
      } else {
        (carries(state, project, commit, at, commit.parent, changes)
            or (merged_changes is some(other)
              and carries(state, project, commit, at, commit.merged_parent, other)))
          and (if commit.parent is some(id) {
            leaves_nothing_behind(state, project, commit.layout, at, id, changes)
          })
          and if commit.merged_parent is some(id) {
            merged_changes is some(other)
              and leaves_nothing_behind(state, project, commit.layout, at, id, other)
          }
      }
    }
}

spec fn carries(
  state: State,
  project: Str,
  commit: Commit,
  at: Size,
  from: CommitId?,
  changes: Diff,
) -> Bool {
  from is some(id)
    and state.saved_commit(project, id) is some(parent)
    and inherits(commit, at, id, parent)
    and is_untouched(parent.layout, at, changes)
    and has_no_stale_file(state, project, id, parent.layout, at, changes)
}

// The part is a copy of the parent's, whose results are final.
spec fn inherits(commit: Commit, at: Size, parent_id: Str, parent: Commit) -> Bool {
  commit.layout == parent.layout
    and commit.parts.get(at) is some(part)
    and parent.parts.get(at) is some(was)
    and parent.has_finished(at)
    and part.carried_from == (was.carried_from else parent_id)
    and part.files == was.files
    and part.tally == was.tally
}

pub spec fn is_untouched(layout: Layout, at: Size, changes: [FileChange]) -> Bool {
  opaque
  every change in changes {
    is_apart(layout, at, change.path)
      and if change.from is some(from) { is_apart(layout, at, from) }
  }
}

spec fn is_apart(layout: Layout, at: Size, path: Str) -> Bool {
  layout.components.get(at) is some(it)
    and (it.is_unaffected_by(path) or (layout.owner(path) != at and not it.is_watching(path)))
}

// The harm in carrying is that line numbers outlive the file that they describe. So whatever
// endings a component lists, the diff names none of its files that have results.
pub spec fn has_no_stale_file(
  state: State,
  project: Str,
  id: Str,
  layout: Layout,
  at: Size,
  changes: [FileChange],
) -> Bool {
  opaque
  every change in changes {
    (if layout.owner(change.path) == at { not state.has_results(project, id, change.path) })
      and if change.from is some(from) and layout.owner(from) == at {
        not state.has_results(project, id, from)
      }
  }
}

// The other harm in carrying is that lines which a parent covers, or soon will, count as lost. So
// neither parent is waiting for the component, and neither diff renames a file into it unmeasured.
pub spec fn leaves_nothing_behind(
  state: State,
  project: Str,
  layout: Layout,
  at: Size,
  parent_id: Str,
  changes: [FileChange],
) -> Bool {
  opaque
  state.saved_commit(project, parent_id) is some(parent)
    and layout.components.get(at) is some(component)
    and (if parent.layout == layout { parent.has_finished(at) })
    and every change in changes {
      if change.from is some(from)
          and layout.owner(change.path) == at
          and component.is_unaffected_by(change.path) {
        layout.owner(from) == at
      }
    }
}
