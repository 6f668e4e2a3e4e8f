// A commit's plan: which components it measures, which it carries forward, and what it waits for.
import ./components { Component, Layout, Name }
import ./coverage { Tally }
import ./diff { Diff, FileChange }
import ./paths { FilePath }

pub type CommitId = Text
  where 1 <= it.size <= 64
      and it.bytes.all(b => b.is_letter() or b.is_digit() or b == '-' or b == '_'),
    "must be 1 to 64 letters, digits, - or _"

// One component's results in one commit. A carried part names the ancestor that measured it, and
// shares that commit's rows.
pub data Part { carried_from: CommitId? = none, files: Size = 0, tally: Tally = Tally {} }

pub data Commit {
  parent: CommitId?,
  layout: Layout,                     // as it was when the commit was posted
  parts: List<Part>,                  // one for each component
  reported: Map<Text, Text> = Map(),  // a hash of each job's report
  merged_parent: CommitId? = none,
} where parts.size == layout.components.size

// One of a commit's two parents.
pub type Side = first | merged

pub fn Commit.parent_on(self, side: Side) -> CommitId? {
  if side is :first { @parent } else { @merged_parent }
}

// The commit whose rows hold this part's files, given the id of the commit that it's a part of.
pub fn Part.source(self, own_id: Str) -> Text { @carried_from else own_id }

// Whether a component's results are final.
pub fn Commit.has_finished(self, at: Size) -> Bool {
  require at < @parts.size
  claim result
    == (@parts[at].carried_from is not none
      or every job in @layout.components[at].jobs { @reported.has(job) })

  @parts[at].carried_from is not none or @layout.components[at].jobs.all(job => @reported.has(job))
}

// The jobs of every component that isn't carried forward.
pub fn Commit.expected_jobs(self) -> List<Name> {
  claim every job: Name {
    result.has(job) == any at in 0..@parts.size {
      @parts[at].carried_from is none and @layout.components[at].jobs.has(job)
    }
  }

  var jobs = Set<Name>()
  for at, part in @parts {
    if part.carried_from is none { jobs.extend(@layout.components[at].jobs) }
  }

  jobs.keys()
}

pub fn Commit.missing_jobs(self) -> List<Name> {
  claim result.is_empty() == every at in 0..@parts.size { @has_finished(at) }
  claim every job: Name {
    result.has(job) == (@expected_jobs().has(job) and not @reported.has(job))
  }

  @expected_jobs().filter(job => not @reported.has(job))
}

// The part in which a job's report on this file counts, if any.
//
// A job only counts toward the components that list it. Otherwise a line that it happened to reach
// would seem to lose its tests in the next commit that doesn't need that job.
pub fn Commit.part_for(self, job: Name, path: Str) -> Size? {
  claim if result is some(at) { at < @parts.size and @layout.owner(path) == at }
  claim (result is not none)
    == (@layout.owner(path) is some(at)
      and @parts[at].carried_from is none
      and @layout.components[at].jobs.has(job))
  claim if result is some(at) and not @reported.has(job) { not @has_finished(at) }

  at = try @layout.owner(path)
  if @parts[at].carried_from is none and @layout.components[at].jobs.has(job) { at } else { none }
}

pub fn Commit.tally(self) -> Tally {
  claim result.lines.covered == @parts.sum(part => part.tally.lines.covered)
  claim result.lines.total == @parts.sum(part => part.tally.lines.total)
  claim result.branches.covered == @parts.sum(part => part.tally.branches.covered)
  claim result.branches.total == @parts.sum(part => part.tally.branches.total)

  coverage.sum(@parts.map(part => part.tally))
}

pub data NamedCommit { id: CommitId, commit: Commit }

// Plans a new commit, which changes these files and asks to measure the `rerun` components anyway.
//
// A part that the parent is still waiting for is measured again, since the parent's pipeline may
// have been canceled. So is everything after a change of layout, which can give a file a new owner.
pub fn plan(layout: Layout, parent: NamedCommit?, changed: [FilePath], rerun: [Name]) -> Commit {
  claim result.layout == layout and result.parent == parent?.id and result.reported.is_empty()
  claim every at, component in layout.components {
    (result.parts[at].carried_from is not none)
      == (parent is some(earlier)
        and earlier.commit.layout == layout
        and earlier.commit.has_finished(at)
        and not rerun.has(component.name)
        and not any path in changed { layout.owner(path) == at or component.is_watching(path) })
  }

  // A carried part has its parent's rows and counts, and a measured one starts with nothing.
  claim every at, part in result.parts {
    if part.carried_from is some(source) {
      parent is some(earlier)
        and source == (earlier.commit.parts[at].carried_from else earlier.id)
        and part.files == earlier.commit.parts[at].files
        and part.tally == earlier.commit.parts[at].tally
    } else {
      part.files == 0 and part.tally.lines.total == 0 and part.tally.branches.total == 0
    }
  }

  var parts = List.filled(layout.components.size, Part {})
  if parent is some(earlier) and earlier.commit.layout == layout {
    touched = layout.touched_by(changed)
    for at, component in layout.components {
      if touched[at] or rerun.has(component.name) or not earlier.commit.has_finished(at) {
        continue
      }

      part = earlier.commit.parts[at]
      parts[at] = Part { ..part, carried_from: part.source(earlier.id) }
    }
  }

  Commit { parent: parent?.id, layout, parts }
}

// The harm in carrying results forward is that they describe code that has since changed. Whatever
// a commit does to a file, the component that owns either of its names waits for new results.
pub proof fn changed_code_is_measured_again(
  layout: Layout,
  parent: NamedCommit?,
  changes: Diff,
  rerun: List<Name>,
  change: FileChange,
  path: FilePath,
) {
  require changes.has(change) and (path == change.path or path == change.from)
  claim if layout.owner(path) is some(at) {
    not plan(layout, parent, diff.changed_paths(changes), rerun).has_finished(at)
  }

  if layout.owner(path) is some(at) {
    changed = diff.changed_paths(changes)
    planned = plan(layout, parent, changed, rerun)
    prove not planned.reported.has(layout.components[at].jobs[0])
  }
}
