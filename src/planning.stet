// Which components a new commit measures, and which it carries forward from a parent.
//
// It carries a component from a parent that isn't ruled out, and measures it if there's none. If a
// merge could carry it from either parent, it takes the later results.
//
// These rule out one parent, since its results don't fit the new commit:
// - It was posted under other components, so a file may now have another owner.
// - The diff from it touches the component (`Layout.touched_by`).
// - The diff from it changes a file whose results would go stale (`stale_files`).
//
// These rule out both, whichever parent they're true of:
// - The runner asks to `rerun` the component.
// - A parent with the same components is still waiting for it. Its pipeline may have been canceled,
//   and the other parent's results may lack lines that a late report covers.
// - A diff renames a file away from its results (`stranded_files`).
import error
import ./access { Viewer }
import ./carrying
import ./commits { Commit, CommitId, Part }
import ./components { Layout, Name }
import ./diff { FileChange }
import ./paths { FilePath }
import ./posts { NewCommit }
import ./state { State }

// Refuses a commit that can't be planned, and plans any other under the project's components.
pub fn plan_commit(state: State, viewer: Viewer, new: NewCommit) -> Commit {
  claim if succeeds {
    result.parent == new.parent and result.merged_parent == new.merged?.parent
  }

  claim if succeeds {
    carrying.is_fair_start(state, viewer.project_id(), result, new.changes, new.merged?.changes)
  }

  layout = viewer.project(state).layout
  if layout.components.is_empty() {
    fail error.conflict("a maintainer has to list the components first", code: "no_components")
  }

  if not new.rerun.all(name => layout.components.any(component => component.name == name)) {
    fail error.conflict("rerun names a component that doesn't exist", code: "unknown_component")
  }

  var first: Parent? = none, merged: Parent? = none
  if new.parent is some(id) { first = find_parent(state, viewer, id, new.changes) }
  if new.merged is some(it) { merged = find_parent(state, viewer, it.parent, it.changes) }

  proof store_allows(state, viewer.project_id(), layout, first, merged)
  proof store_allows(state, viewer.project_id(), layout, merged, first)
  plan(state, viewer, layout, first, merged, new.rerun)
}

// A new commit's parent, and the diff from it.
data Parent { id: CommitId, commit: Commit, is_waiting: List<Bool>, changes: [FileChange] }

spec fn Parent.is_saved(self, state: State, project: Str) -> Bool {
  state.saved_commit(project, @id) is some(saved)
    and identical(saved, @commit)
    and @is_waiting.size == @commit.parts.size
    and every at, is_waiting in @is_waiting { is_waiting == not @commit.has_finished(at) }
}

fn find_parent(state: State, viewer: Viewer, id: CommitId, changes: [FileChange]) -> Parent {
  claim if succeeds {
    result.id == id
      and identical(result.changes, changes)
      and result.is_saved(state, viewer.project_id())
  }

  entry = viewer.find_entry(state, id)
    else fail error.conflict("the parent has to be posted first", code: "unknown_parent")
  Parent { id, commit: entry.commit, is_waiting: entry.commit.waiting_parts(), changes }
}

// What one parent has for one of its child's components.
type Offer = results(Part) | not_this_parent | neither_parent

fn plan(
  state: State,
  viewer: Viewer,
  layout: Layout,
  first: Parent?,
  merged: Parent?,
  rerun: [Name],
) -> Commit {
  spec project = viewer.project_id()
  proved require are_saved(state, project, first, merged)
  claim result.layout == layout and result.reported.is_empty()
  claim result.parent == first?.id and result.merged_parent == merged?.id
  claim every at, component in layout.components {
    (result.parts[at].carried_from is not none)
      == (not rerun.has(component.name)
        and not rules_out_both(state, project, layout, at, first, merged)
        and not rules_out_both(state, project, layout, at, merged, first)
        and (fits(state, project, layout, at, first, merged)
          or fits(state, project, layout, at, merged, first)))
  }

  // A part is carried from a parent whose results fit, and a measured one starts with nothing.
  claim every at, part in result.parts {
    if part.carried_from is none {
      part.files == 0 and part.tally.lines.total == 0 and part.tally.branches.total == 0
    } else {
      (fits(state, project, layout, at, first, merged) and is_copy(part, first, at))
        or (fits(state, project, layout, at, merged, first) and is_copy(part, merged, at))
    }
  }

  // Neither parent could have given later results.
  claim every at, part in result.parts {
    if part.carried_from is some(source) {
      (if fits(state, project, layout, at, first, merged) {
        is_no_later(state, project, first, at, source)
      })
        and if fits(state, project, layout, at, merged, first) {
          is_no_later(state, project, merged, at, source)
        }
    }
  }

  // The harm in carrying results forward is that they describe code that has since changed. A
  // component whose code differs from each parent's waits for new results.
  claim every at in 0..result.parts.size {
    if (if first is some(it) { changes_code_in(it.changes, layout, at) })
        and (if merged is some(it) { changes_code_in(it.changes, layout, at) }) {
      not result.has_finished(at)
    }
  }

  ours = offers_of(state, viewer, layout, first, other: merged)
  theirs = offers_of(state, viewer, layout, merged, other: first)
  sequences = find_sequences(state, viewer, ours, theirs)
  parts = List.filled_by(layout.components.size, at => {
    if rerun.has(layout.components[at].name) { return Part {} }
    match (ours[at], theirs[at]) {
      (:neither_parent, _) | (_, :neither_parent) => Part {}
      (:not_this_parent, :not_this_parent) => Part {}
      (:results(only), :not_this_parent) | (:not_this_parent, :results(only)) => only
      (:results(one), :results(another)) => later_of(one, another, sequences)
    }
  })

  Commit { parent: first?.id, merged_parent: merged?.id, layout, parts }
}

// A parent's offer for each of the components in `layout`. `other` is a merge's other parent.
fn offers_of(
  state: State,
  viewer: Viewer,
  layout: Layout,
  parent: Parent?,
  other: Parent?,
) -> List<Offer> {
  spec project = viewer.project_id()
  proved require are_saved(state, project, parent, other)
  claim result.size == layout.components.size
  claim every at, offer in result {
    (offer is :neither_parent) == rules_out_both(state, project, layout, at, parent, other)
  }

  claim every at, offer in result {
    match offer {
      :results(part) =>
        fits(state, project, layout, at, parent, other) and is_copy(part, parent, at)
      :not_this_parent => not fits(state, project, layout, at, parent, other)
      :neither_parent => true
    }
  }

  this = parent else return List.filled(layout.components.size, Offer.not_this_parent)

  // A rename counts even if this parent has other components, since the other parent may not.
  has_stranded_file = layout.owners_of(stranded_files(state, viewer, layout, this, other))
  if this.commit.layout != layout {
    return has_stranded_file.map(it => if it { Offer.neither_parent } else { :not_this_parent })
  }

  changed = diff.changed_paths(this.changes)
  is_touched = layout.touched_by(changed)
  has_stale_file = layout.owners_of(stale_files(state, viewer, layout, changed, this, other))
  List.filled_by(layout.components.size, at => {
    part = this.commit.parts[at]
    if this.is_waiting[at] or has_stranded_file[at] {
      :neither_parent
    } else if is_touched[at] or has_stale_file[at] {
      :not_this_parent
    } else {
      :results(Part { ..part, carried_from: part.source(this.id) })
    }
  })
}

// The changed files whose owner is unaffected by their ending, but that either parent may have
// results for. Carrying from this parent would keep line numbers that no longer fit, or drop the
// other's results.
fn stale_files(
  state: State,
  viewer: Viewer,
  layout: Layout,
  changed: [FilePath],
  parent: Parent,
  other: Parent?,
) -> List<FilePath> {
  spec project = viewer.project_id()
  proved require are_saved(state, project, parent, other)
  claim every path: FilePath {
    result.has(path)
      == (changed.has(path) and is_stale(state, project, layout, path, parent, other))
  }

  ignored = layout.ignored_by_owners(changed)
  var stale = List<FilePath>()
  for done, path in ignored {
    invariant every it: FilePath {
      stale.has(it)
        == (ignored[..done].has(it) and is_stale(state, project, layout, it, parent, other))
    }

    if parent.may_have_results(state, viewer, path)
        or other?.may_have_results(state, viewer, path) == true {
      stale.push(path)
    }
  }

  stale
}

// The renamed files whose lines would count as lost, whichever parent their new owner was carried
// from. That owner is unaffected by the new name, and either the file comes from outside it, or it
// may have results in this parent while the other has none by the new name.
fn stranded_files(
  state: State,
  viewer: Viewer,
  layout: Layout,
  parent: Parent,
  other: Parent?,
) -> List<FilePath> {
  spec project = viewer.project_id()
  proved require are_saved(state, project, parent, other)
  claim every path: FilePath {
    result.has(path) == any change in parent.changes {
      change.path == path and is_stranded(state, project, layout, change, parent, other)
    }
  }

  new_names = parent.changes.filter(it => it.from is not none).map(it => it.path)
  ignored = Set.of(layout.ignored_by_owners(new_names))
  var stranded = List<FilePath>()
  for change in parent.changes {
    (from, path) = (change.from else continue, change.path)
    if not ignored.has(path) { continue }
    if layout.owner(from) != layout.owner(path)
        or (parent.may_have_results(state, viewer, from)
          and other?.may_have_results(state, viewer, path) != true) {
      stranded.push(path)
    }
  }

  stranded
}

// Whether it has results for this file, or is waiting for a job that may report it. This goes by
// the parent's own components and not the project's, since its rows were saved under those.
fn Parent.may_have_results(self, state: State, viewer: Viewer, path: FilePath) -> Bool {
  proved require @is_saved(state, viewer.project_id())
  claim result == state.may_have_results(viewer.project_id(), @id, path)

  at = @commit.layout.owner(path) else return false
  @is_waiting[at] or state.files.has((viewer.project_id(), @commit.parts[at].source(@id), at, path))
}

// Each commit's `sequence`, by its id.
type Sequences = Map<Text, Text>

// Looks up the commits that `later_of` has to compare. An entry is large, so each is read once.
fn find_sequences(state: State, viewer: Viewer, ours: [Offer], theirs: [Offer]) -> Sequences {
  require ours.size == theirs.size
  claim every id, sequence in result { state.saved_sequence(viewer.project_id(), id) == sequence }

  var sequences: Sequences = Map()
  for at, offer in ours {
    (:results(one), :results(another)) = (offer, theirs[at]) else continue
    if one.carried_from == another.carried_from { continue }
    for source in [one.carried_from, another.carried_from] {
      if source is some(id) and not sequences.has(id) {
        sequences[id] = viewer.find_entry(state, id)?.sequence else panic("no commit is removed")
      }
    }
  }

  sequences
}

// The part that was measured by the commit whose first post came later.
fn later_of(one: Part, another: Part, sequences: Sequences) -> Part {
  if one.carried_from == another.carried_from { return one }
  if sequence_of(another, sequences) > sequence_of(one, sequences) { another } else { one }
}

fn sequence_of(part: Part, sequences: Sequences) -> Text {
  source = part.carried_from else panic("an offer names the commit that measured it")
  sequences.get(source) else panic("both offers' commits were looked up")
}

// The rest is for the claims. It says again what the code above does, in terms of the saved rows,
// and is kept apart so that one slip can't change both.

spec fn are_saved(state: State, project: Str, parent: Parent?, other: Parent?) -> Bool {
  parent?.is_saved(state, project) != false and other?.is_saved(state, project) != false
}

// This parent's results for the component are final, and nothing rules out just this parent.
spec fn fits(
  state: State,
  project: Str,
  layout: Layout,
  at: Size,
  parent: Parent?,
  other: Parent?,
) -> Bool {
  opaque
  parent is some(this)
    and this.commit.layout == layout
    and at < layout.components.size
    and this.commit.has_finished(at)
    and every path: FilePath {
      if is_named(this.changes, path) {
        not layout.is_touched(at, path)
          and not (layout.owner(path) == at and is_stale(state, project, layout, path, this, other))
      }
    }
}

// Because of this parent, the component has to be measured even if the other's results fit.
spec fn rules_out_both(
  state: State,
  project: Str,
  layout: Layout,
  at: Size,
  parent: Parent?,
  other: Parent?,
) -> Bool {
  opaque
  parent is some(this)
    and ((this.commit.layout == layout
        and at < layout.components.size
        and not this.commit.has_finished(at))
      or any change in this.changes {
        layout.owner(change.path) == at and is_stranded(state, project, layout, change, this, other)
      })
}

spec fn is_named(changes: [FileChange], path: FilePath) -> Bool {
  any change in changes { change.path == path or change.from == path }
}

spec fn is_stale(
  state: State,
  project: Str,
  layout: Layout,
  path: FilePath,
  parent: Parent,
  other: Parent?,
) -> Bool {
  layout.owner(path) is some(at)
    and layout.components[at].is_unaffected_by(path)
    and (state.may_have_results(project, parent.id, path)
      or (other is some(it) and state.may_have_results(project, it.id, path)))
}

spec fn is_stranded(
  state: State,
  project: Str,
  layout: Layout,
  change: FileChange,
  parent: Parent,
  other: Parent?,
) -> Bool {
  change.from is some(from)
    and layout.owner(change.path) is some(at)
    and layout.components[at].is_unaffected_by(change.path)
    and (layout.owner(from) != at
      or (state.may_have_results(project, parent.id, from)
        and not (other is some(it) and state.may_have_results(project, it.id, change.path))))
}

// The part has this parent's rows and counts.
spec fn is_copy(part: Part, parent: Parent?, at: Size) -> Bool {
  parent is some(this)
    and this.commit.parts.get(at) is some(was)
    and part.carried_from == (was.carried_from else this.id)
    and part.files == was.files
    and part.tally == was.tally
}

// The commit that measured this parent's results wasn't first posted after `source`.
spec fn is_no_later(state: State, project: Str, parent: Parent?, at: Size, source: Str) -> Bool {
  if parent is some(this)
      and this.commit.parts.get(at) is some(part)
      and state.saved_sequence(project, part.source(this.id)) is some(offered)
      and state.saved_sequence(project, source) is some(carried) {
    offered <= carried
  }
}

spec fn is_code_in(path: Str, layout: Layout, at: Size) -> Bool {
  layout.owner(path) == at
    and layout.components.get(at) is some(component)
    and not component.is_unaffected_by(path)
}

// The diff does something to the component's code, under either of a file's names.
spec fn changes_code_in(changes: [FileChange], layout: Layout, at: Size) -> Bool {
  any change in changes {
    is_code_in(change.path, layout, at)
      or (change.from is some(from) and is_code_in(from, layout, at))
  }
}

// Whatever these rules allow of a parent, the store's rule in carrying.stet allows too.
proof fn store_allows(state: State, project: Str, layout: Layout, parent: Parent?, other: Parent?) {
  require are_saved(state, project, parent, other)
  claim every at in 0..layout.components.size {
    if parent is some(this) and fits(state, project, layout, at, parent, other) {
      carrying.is_untouched(this.commit.layout, at, this.changes)
        and carrying.has_no_stale_file(
          state, project, this.id, this.commit.layout, at, this.changes,
        )
    }
  }

  claim every at in 0..layout.components.size {
    if parent is some(this) and not rules_out_both(state, project, layout, at, parent, other) {
      carrying.leaves_nothing_behind(state, project, layout, at, this.id, this.changes)
    }
  }
}
