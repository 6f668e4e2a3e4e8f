// A commit's plan: which components it measures, which it carries forward, and what it waits for.
import ./components { Component, Layout, Name }
import ./coverage { Tally }
import ./diff { Diff, FileChange }
import ./paths { FilePath }

pub type CommitId = Text
  where 1 <= it.size <= 64
      and it.bytes.all(b => b.is_letter() or b.is_digit() or b == '-' or b == '_'),
    "must be 1 to 64 letters, digits, - or _"

// One component's results in one commit. A carried part names the ancestor that measured it, and
// shares that commit's rows.
pub data Part { carried_from: CommitId? = none, files: Size = 0, tally: Tally = Tally {} }

pub data Commit {
  parent: CommitId?,
  layout: Layout,                     // as it was when the commit was posted
  parts: List<Part>,                  // one for each component
  reported: Map<Text, Text> = Map(),  // a hash of each job's report
  merged_parent: CommitId? = none,
} where parts.size == layout.components.size

// One of a commit's two parents.
pub type Side = first | merged

pub fn Commit.parent_on(self, side: Side) -> CommitId? {
  if side is :first { @parent } else { @merged_parent }
}

// The commit whose rows hold this part's files, given the id of the commit that it's a part of.
pub fn Part.source(self, own_id: Str) -> Text { @carried_from else own_id }

// Whether a component's results are final.
pub fn Commit.has_finished(self, at: Size) -> Bool {
  require at < @parts.size
  claim result
    == (@parts[at].carried_from is not none
      or every job in @layout.components[at].jobs { @reported.has(job) })

  @parts[at].carried_from is not none or @layout.components[at].jobs.all(job => @reported.has(job))
}

// For each component, whether it's still waiting for a job.
pub fn Commit.waiting_parts(self) -> List<Bool> {
  claim result.size == @parts.size
  claim every at, is_waiting in result { is_waiting == not @has_finished(at) }

  List.filled_by(@parts.size, at => not @has_finished(at))
}

// The jobs of every component that isn't carried forward.
pub fn Commit.expected_jobs(self) -> List<Name> {
  claim every job: Name {
    result.has(job) == any at in 0..@parts.size {
      @parts[at].carried_from is none and @layout.components[at].jobs.has(job)
    }
  }

  var jobs = Set<Name>()
  for at, part in @parts {
    if part.carried_from is none { jobs.extend(@layout.components[at].jobs) }
  }

  jobs.keys()
}

pub fn Commit.missing_jobs(self) -> List<Name> {
  claim result.is_empty() == every at in 0..@parts.size { @has_finished(at) }
  claim every job: Name {
    result.has(job) == (@expected_jobs().has(job) and not @reported.has(job))
  }

  @expected_jobs().filter(job => not @reported.has(job))
}

// The part in which a job's report on this file counts, if any.
//
// A job only counts toward the components that list it. Otherwise a line that it happened to reach
// would seem to lose its tests in the next commit that doesn't need that job.
pub fn Commit.part_for(self, job: Name, path: Str) -> Size? {
  claim if result is some(at) { at < @parts.size and @layout.owner(path) == at }
  claim (result is not none)
    == (@layout.owner(path) is some(at)
      and @parts[at].carried_from is none
      and @layout.components[at].jobs.has(job))
  claim if result is some(at) and not @reported.has(job) { not @has_finished(at) }

  at = try @layout.owner(path)
  if @parts[at].carried_from is none and @layout.components[at].jobs.has(job) { at } else { none }
}

pub fn Commit.tally(self) -> Tally {
  claim result.lines.covered == @parts.sum(part => part.tally.lines.covered)
  claim result.lines.total == @parts.sum(part => part.tally.lines.total)
  claim result.branches.covered == @parts.sum(part => part.tally.branches.covered)
  claim result.branches.total == @parts.sum(part => part.tally.branches.total)

  coverage.sum(@parts.map(part => part.tally))
}

pub data NamedCommit { id: CommitId, commit: Commit }

// A new commit's parent, and the files that the diff from it names. `measured` is those that either
// parent has results for or may yet get them, though their owner is unaffected by their ending.
// They touch it all the same, or it would carry line numbers that no longer fit, or drop the other
// parent's results.
// `moved_in` is the new names of renamed files whose lines no carried results could account for.
pub data Parent {
  id: CommitId,
  commit: Commit,
  changed: List<FilePath>,
  measured: List<FilePath>,
  moved_in: List<FilePath>,
}

pub spec fn Parent.touches(self, layout: Layout, at: Size) -> Bool {
  opaque
  (any path in @changed { layout.is_touched(at, path) })
    or any path in @measured { layout.owner(path) == at }
}

// For each component, whether the diff from this parent touches it.
fn Parent.touched_in(self, layout: Layout) -> List<Bool> {
  claim result.size == layout.components.size
  claim every at, is_touched in result { is_touched == @touches(layout, at) }

  var touched = layout.touched_by(@changed)
  for path in @measured {
    if layout.owner(path) is some(at) { touched[at] = true }
  }

  touched
}

spec fn can_carry(parent: Parent?, layout: Layout, at: Size) -> Bool {
  parent is some(earlier)
    and earlier.commit.layout == layout
    and at < layout.components.size
    and earlier.commit.has_finished(at)
    and not earlier.touches(layout, at)
}

// The part has this parent's rows and counts.
spec fn is_carried(part: Part, parent: Parent?, at: Size) -> Bool {
  parent is some(earlier)
    and earlier.commit.parts.get(at) is some(was)
    and part.carried_from == (was.carried_from else earlier.id)
    and part.files == was.files
    and part.tally == was.tally
}

// For each component, the part that a child could carry from this parent.
//
// That leaves out a part that the parent is still waiting for, since its pipeline may have been
// canceled, and everything after a change of layout, which can give a file a new owner.
fn parts_to_carry(layout: Layout, parent: Parent?) -> List<Part?> {
  claim result.size == layout.components.size
  claim every at, offered in result {
    (offered is not none) == can_carry(parent, layout, at)
      and if offered is some(part) { is_carried(part, parent, at) }
  }

  var parts: List<Part?> = List.filled(layout.components.size, none)
  if parent is some(earlier) and earlier.commit.layout == layout {
    touched = earlier.touched_in(layout)
    for at, part in earlier.commit.parts {
      if not touched[at] and earlier.commit.has_finished(at) {
        parts[at] = Part { ..part, carried_from: part.source(earlier.id) }
      }
    }
  }

  parts
}

// A child has to measure this component, even if its other parent could give it. Those results may
// lack lines that this parent's late report covers, or that moved in, and they'd count as lost.
pub spec fn Parent.needs_measuring(self, layout: Layout, at: Size) -> Bool {
  opaque
  (@commit.layout == layout and at < layout.components.size and not @commit.has_finished(at))
    or any path in @moved_in { layout.owner(path) == at }
}

fn parts_to_measure(layout: Layout, parent: Parent?) -> List<Bool> {
  claim result.size == layout.components.size
  claim every at, is_needed in result { is_needed == (parent?.needs_measuring(layout, at) == true) }

  var needed = List.filled(layout.components.size, false)
  earlier = parent else return needed
  if earlier.commit.layout == layout { needed = earlier.commit.waiting_parts() }
  for path in earlier.moved_in {
    if layout.owner(path) is some(at) { needed[at] = true }
  }

  needed
}

// For each commit that measured a component in which a merge's parents differ, a text that's higher
// if its first post came later.
pub type Sequences = Map<Text, Text>

fn is_later(part: Part, other: Part, sequences: Sequences) -> Bool {
  part.carried_from is some(source)
    and other.carried_from is some(other_source)
    and sequences.get(source) is some(posted)
    and sequences.get(other_source) is some(other_posted)
    and posted > other_posted
}

// Plans a new commit, which asks to measure the `rerun` components even if they could be carried.
// Where both parents could give a component, it carries the later results.
pub fn plan(
  layout: Layout,
  parent: Parent?,
  merged: Parent?,
  rerun: [Name],
  sequences: Sequences = Map(),
) -> Commit {
  claim result.layout == layout and result.reported.is_empty()
  claim result.parent == parent?.id and result.merged_parent == merged?.id
  claim every at, component in layout.components {
    (result.parts[at].carried_from is not none)
      == (not rerun.has(component.name)
        and parent?.needs_measuring(layout, at) != true
        and merged?.needs_measuring(layout, at) != true
        and (can_carry(parent, layout, at) or can_carry(merged, layout, at)))
  }

  // A part is carried from a parent that can give it, and a measured one starts with nothing.
  claim every at, part in result.parts {
    if part.carried_from is none {
      part.files == 0 and part.tally.lines.total == 0 and part.tally.branches.total == 0
    } else {
      (can_carry(parent, layout, at) and is_carried(part, parent, at))
        or (can_carry(merged, layout, at) and is_carried(part, merged, at))
    }
  }

  // Neither parent could have given later results.
  claim every at, part in result.parts {
    every side in [parent, merged] {
      if part.carried_from is some(source)
          and side is some(it)
          and can_carry(side, layout, at)
          and sequences.get(source) is some(carried)
          and sequences.get(it.commit.parts[at].source(it.id)) is some(offered) {
        offered <= carried
      }
    }
  }

  (first, second) = (parts_to_carry(layout, parent), parts_to_carry(layout, merged))
  (for_first, for_second) = (parts_to_measure(layout, parent), parts_to_measure(layout, merged))
  parts = List.filled_by(layout.components.size, at => {
    if rerun.has(layout.components[at].name) or for_first[at] or for_second[at] {
      Part {}
    } else if (first[at], second[at]) is (some(ours), some(theirs)) {
      if is_later(theirs, ours, sequences) { theirs } else { ours }
    } else {
      first[at] else second[at] else Part {}
    }
  })

  Commit { parent: parent?.id, merged_parent: merged?.id, layout, parts }
}

spec fn is_code_in(path: Str, layout: Layout, at: Size) -> Bool {
  layout.owner(path) == at
    and layout.components.get(at) is some(component)
    and not component.is_unaffected_by(path)
}

// The diff does something to the component's code, under either of a file's names.
spec fn changes_code_in(changes: [FileChange], layout: Layout, at: Size) -> Bool {
  any change in changes {
    is_code_in(change.path, layout, at)
      or (change.from is some(from) and is_code_in(from, layout, at))
  }
}

// The harm in carrying results forward is that they describe code that has since changed. A
// component whose code differs from each parent's waits for new results.
pub proof fn changed_code_is_measured_again(
  layout: Layout,
  parent: Parent?,
  changes: Diff,
  merged: Parent?,
  merged_changes: Diff,
  rerun: List<Name>,
  sequences: Sequences,
  at: Size,
) {
  require if parent is some(first) {
    first.changed == diff.changed_paths(changes) and changes_code_in(changes, layout, at)
  }

  require if merged is some(second) {
    second.changed == diff.changed_paths(merged_changes)
      and changes_code_in(merged_changes, layout, at)
  }

  require at < layout.components.size
  claim not plan(layout, parent, merged, rerun, sequences).has_finished(at)

  planned = plan(layout, parent, merged, rerun, sequences)
  prove not planned.reported.has(layout.components[at].jobs[0])
}
