// Which components a new commit measures, and which it carries forward.
import error
import ./access { Viewer }
import ./carrying
import ./commits { Commit, CommitId, Part }
import ./components { Layout, Name }
import ./diff { Diff, FileChange }
import ./growth
import ./paths { FilePath }
import ./posts { NewCommit }
import ./state { State }

pub fn plan_commit(state: State, viewer: Viewer, new: NewCommit) -> Commit {
  claim if succeeds {
    result.parent == new.parent and result.merged_parent == new.merged?.parent
  }

  claim if succeeds {
    carrying.is_fair_start(state, viewer.project_id(), result, new.changes, new.merged?.changes)
  }

  layout = viewer.project(state).layout
  if layout.components.is_empty() {
    fail error.conflict("a maintainer has to list the components first", code: "no_components")
  }

  if not new.rerun.all(name => layout.components.any(component => component.name == name)) {
    fail error.conflict("rerun names a component that doesn't exist", code: "unknown_component")
  }

  var parent: Parent? = none, merged: Parent? = none
  if new.parent is some(id) {
    parent = find_parent(state, viewer, layout, id, new.changes, other: new.merged?.parent)
  }

  if new.merged is some(it) {
    merged = find_parent(state, viewer, layout, it.parent, it.changes, other: new.parent)
  }

  plan(layout, parent, merged, new.rerun, find_sequences(state, viewer, parent, merged))
}

fn find_sequences(state: State, viewer: Viewer, parent: Parent?, merged: Parent?) -> Sequences {
  var sequences: Sequences = Map()
  (some(first), some(second)) = (parent, merged) else return sequences
  for at, part in first.commit.parts {
    other = second.commit.parts.get(at) else break
    sources = [part.source(first.id), other.source(second.id)]
    if sources[0] == sources[1] { continue }
    for id in sources {
      if not sequences.has(id) { sequences[id] = viewer.entry(state, id).sequence }
    }
  }

  sequences
}

fn find_parent(
  state: State,
  viewer: Viewer,
  layout: Layout,
  id: CommitId,
  changes: Diff,
  other: CommitId?,
) -> Parent {
  claim if succeeds { result.changed == diff.changed_paths(changes) }
  claim if succeeds {
    every at in 0..layout.components.size {
      if not result.needs_measuring(layout, at) {
        carrying.leaves_nothing_behind(state, viewer.project_id(), layout, at, id, changes)
      }
    }
  }

  // An ending is overruled for just the files that a parent has results for, or may yet.
  claim if succeeds {
    every path in result.changed {
      if result.commit.layout.owner(path) is some(at)
          and result.commit.layout.components[at].is_unaffected_by(path) {
        result.measured.has(path)
          == (state.may_have_results(viewer.project_id(), id, path)
            or (other is some(it) and state.may_have_results(viewer.project_id(), it, path)))
      }
    }
  }

  claim if succeeds {
    every path in result.measured { result.changed.has(path) }
  }

  claim if succeeds {
    every at in 0..result.commit.parts.size {
      if not result.touches(result.commit.layout, at) {
        carrying.is_untouched(result.commit.layout, at, changes)
          and carrying.has_no_stale_file(
            state,
            viewer.project_id(),
            id,
            result.commit.layout,
            at,
            changes,
          )
      }
    }
  }

  entry = viewer.find_entry(state, id)
    else fail error.conflict("the parent has to be posted first", code: "unknown_parent")
  changed = diff.changed_paths(changes)
  ignored = entry.commit.layout.ignored_by_owners(changed)
  var measured = measured_in(state, viewer, id, ignored)
  if other is some(it) { measured.append(measured_in(state, viewer, it, ignored)) }
  moved_in = find_moved_in(state, viewer, layout, id, changes, other)
  Parent { id, commit: entry.commit, changed, measured, moved_in }
}

// The names that this diff from the parent `id` renames files to, and that their owner is
// unaffected by. Each file came from outside that component, or has results in this parent, while
// the `other` has none by its new name.
fn find_moved_in(
  state: State,
  viewer: Viewer,
  layout: Layout,
  id: CommitId,
  changes: Diff,
  other: CommitId?,
) -> List<FilePath> {
  claim every path: FilePath {
    result.has(path) == any change in changes {
      change.path == path
        and change.from is some(from)
        and layout.owner(path) is some(at)
        and layout.components[at].is_unaffected_by(path)
        and (layout.owner(from) != at
          or (state.may_have_results(viewer.project_id(), id, from)
            and not (other is some(it) and state.may_have_results(viewer.project_id(), it, path))))
    }
  }

  renames = changes.filter(it => it.from is not none)
  new_names = layout.ignored_by_owners(renames.map(it => it.path))
  if new_names.is_empty() { return [] }

  ignored = Set.of(new_names)
  by_old_name = Set.of(measured_in(state, viewer, id, renames.filter_map(it => it.from)))
  var by_new_name = Set<FilePath>()
  if other is some(it) {
    by_new_name.extend(measured_in(state, viewer, it, new_names))
  }

  var moved_in = List<FilePath>()
  for change in changes {
    (from, path) = (change.from else continue, change.path)
    if ignored.has(path)
        and (layout.owner(from) != layout.owner(path)
          or (by_old_name.has(from) and not by_new_name.has(path))) {
      moved_in.push(path)
    }
  }

  moved_in
}

// Those of these files that a commit has results for, or may yet.
fn measured_in(state: State, viewer: Viewer, id: CommitId, files: [FilePath]) -> List<FilePath> {
  claim every path: FilePath {
    result.has(path) == (files.has(path) and state.may_have_results(viewer.project_id(), id, path))
  }

  if files.is_empty() { return [] }
  commit = viewer.find_entry(state, id)?.commit else return []
  is_waiting = commit.waiting_parts()
  files.filter(path => {
    commit.layout.owner(path) is some(at)
      and (is_waiting[at]
        or state.files.has((viewer.project_id(), commit.parts[at].source(id), at, path)))
  })
}

// A new commit's parent, and the files that the diff from it names. `measured` is those that either
// parent has results for or may yet get them, though their owner is unaffected by their ending.
// They touch it all the same, or it would carry line numbers that no longer fit, or drop the other
// parent's results.
// `moved_in` is the new names of renamed files whose lines no carried results could account for.
pub data Parent {
  id: CommitId,
  commit: Commit,
  changed: List<FilePath>,
  measured: List<FilePath>,
  moved_in: List<FilePath>,
}

pub spec fn Parent.touches(self, layout: Layout, at: Size) -> Bool {
  opaque
  (any path in @changed { layout.is_touched(at, path) })
    or any path in @measured { layout.owner(path) == at }
}

// For each component, whether the diff from this parent touches it.
fn Parent.touched_in(self, layout: Layout) -> List<Bool> {
  claim result.size == layout.components.size
  claim every at, is_touched in result { is_touched == @touches(layout, at) }

  var touched = layout.touched_by(@changed)
  for path in @measured {
    if layout.owner(path) is some(at) { touched[at] = true }
  }

  touched
}

spec fn can_carry(parent: Parent?, layout: Layout, at: Size) -> Bool {
  parent is some(earlier)
    and earlier.commit.layout == layout
    and at < layout.components.size
    and earlier.commit.has_finished(at)
    and not earlier.touches(layout, at)
}

// The part has this parent's rows and counts.
spec fn is_carried(part: Part, parent: Parent?, at: Size) -> Bool {
  parent is some(earlier)
    and earlier.commit.parts.get(at) is some(was)
    and part.carried_from == (was.carried_from else earlier.id)
    and part.files == was.files
    and part.tally == was.tally
}

// For each component, the part that a child could carry from this parent.
//
// That leaves out a part that the parent is still waiting for, since its pipeline may have been
// canceled, and everything after a change of layout, which can give a file a new owner.
fn parts_to_carry(layout: Layout, parent: Parent?) -> List<Part?> {
  claim result.size == layout.components.size
  claim every at, offered in result {
    (offered is not none) == can_carry(parent, layout, at)
      and if offered is some(part) { is_carried(part, parent, at) }
  }

  var parts: List<Part?> = List.filled(layout.components.size, none)
  if parent is some(earlier) and earlier.commit.layout == layout {
    touched = earlier.touched_in(layout)
    for at, part in earlier.commit.parts {
      if not touched[at] and earlier.commit.has_finished(at) {
        parts[at] = Part { ..part, carried_from: part.source(earlier.id) }
      }
    }
  }

  parts
}

// A child has to measure this component, even if its other parent could give it. Those results may
// lack lines that this parent's late report covers, or that moved in, and they'd count as lost.
pub spec fn Parent.needs_measuring(self, layout: Layout, at: Size) -> Bool {
  opaque
  (@commit.layout == layout and at < layout.components.size and not @commit.has_finished(at))
    or any path in @moved_in { layout.owner(path) == at }
}

fn parts_to_measure(layout: Layout, parent: Parent?) -> List<Bool> {
  claim result.size == layout.components.size
  claim every at, is_needed in result { is_needed == (parent?.needs_measuring(layout, at) == true) }

  var needed = List.filled(layout.components.size, false)
  earlier = parent else return needed
  if earlier.commit.layout == layout { needed = earlier.commit.waiting_parts() }
  for path in earlier.moved_in {
    if layout.owner(path) is some(at) { needed[at] = true }
  }

  needed
}

// For each commit that measured a component in which a merge's parents differ, a text that's higher
// if its first post came later.
pub type Sequences = Map<Text, Text>

fn is_later(part: Part, other: Part, sequences: Sequences) -> Bool {
  part.carried_from is some(source)
    and other.carried_from is some(other_source)
    and sequences.get(source) is some(posted)
    and sequences.get(other_source) is some(other_posted)
    and posted > other_posted
}

// Plans a new commit, which asks to measure the `rerun` components even if they could be carried.
// Where both parents could give a component, it carries the later results.
pub fn plan(
  layout: Layout,
  parent: Parent?,
  merged: Parent?,
  rerun: [Name],
  sequences: Sequences = Map(),
) -> Commit {
  claim result.layout == layout and result.reported.is_empty()
  claim result.parent == parent?.id and result.merged_parent == merged?.id
  claim every at, component in layout.components {
    (result.parts[at].carried_from is not none)
      == (not rerun.has(component.name)
        and parent?.needs_measuring(layout, at) != true
        and merged?.needs_measuring(layout, at) != true
        and (can_carry(parent, layout, at) or can_carry(merged, layout, at)))
  }

  // A part is carried from a parent that can give it, and a measured one starts with nothing.
  claim every at, part in result.parts {
    if part.carried_from is none {
      part.files == 0 and part.tally.lines.total == 0 and part.tally.branches.total == 0
    } else {
      (can_carry(parent, layout, at) and is_carried(part, parent, at))
        or (can_carry(merged, layout, at) and is_carried(part, merged, at))
    }
  }

  // Neither parent could have given later results.
  claim every at, part in result.parts {
    every side in [parent, merged] {
      if part.carried_from is some(source)
          and side is some(it)
          and can_carry(side, layout, at)
          and sequences.get(source) is some(carried)
          and sequences.get(it.commit.parts[at].source(it.id)) is some(offered) {
        offered <= carried
      }
    }
  }

  (first, second) = (parts_to_carry(layout, parent), parts_to_carry(layout, merged))
  (for_first, for_second) = (parts_to_measure(layout, parent), parts_to_measure(layout, merged))
  parts = List.filled_by(layout.components.size, at => {
    if rerun.has(layout.components[at].name) or for_first[at] or for_second[at] {
      Part {}
    } else if (first[at], second[at]) is (some(ours), some(theirs)) {
      if is_later(theirs, ours, sequences) { theirs } else { ours }
    } else {
      first[at] else second[at] else Part {}
    }
  })

  Commit { parent: parent?.id, merged_parent: merged?.id, layout, parts }
}

spec fn is_code_in(path: Str, layout: Layout, at: Size) -> Bool {
  layout.owner(path) == at
    and layout.components.get(at) is some(component)
    and not component.is_unaffected_by(path)
}

// The diff does something to the component's code, under either of a file's names.
spec fn changes_code_in(changes: [FileChange], layout: Layout, at: Size) -> Bool {
  any change in changes {
    is_code_in(change.path, layout, at)
      or (change.from is some(from) and is_code_in(from, layout, at))
  }
}

// The harm in carrying results forward is that they describe code that has since changed. A
// component whose code differs from each parent's waits for new results.
pub proof fn changed_code_is_measured_again(
  layout: Layout,
  parent: Parent?,
  changes: Diff,
  merged: Parent?,
  merged_changes: Diff,
  rerun: List<Name>,
  sequences: Sequences,
  at: Size,
) {
  require if parent is some(first) {
    first.changed == diff.changed_paths(changes) and changes_code_in(changes, layout, at)
  }

  require if merged is some(second) {
    second.changed == diff.changed_paths(merged_changes)
      and changes_code_in(merged_changes, layout, at)
  }

  require at < layout.components.size
  claim not plan(layout, parent, merged, rerun, sequences).has_finished(at)

  planned = plan(layout, parent, merged, rerun, sequences)
  prove not planned.reported.has(layout.components[at].jobs[0])
}
