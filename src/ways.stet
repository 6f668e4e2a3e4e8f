// Finding the way from a commit back to one of its ancestors, through either parent.
import error
import ./access { Viewer }
import ./commits { CommitId, Side }
import ./state { State }

pub const max_steps = 1_000

// From a commit to one of its parents.
pub data Step { child: CommitId, side: Side, is_merge: Bool }

pub spec fn is_parent(state: State, project: Str, child: CommitId, parent: CommitId) -> Bool {
  state.saved_commit(project, child) is some(commit)
    and (commit.parent == parent or commit.merged_parent == parent)
}

// Some way of at most this many steps leads from `head` back to `id`.
pub spec fn is_within(
  state: State,
  project: Str,
  head: CommitId,
  id: CommitId,
  steps: Int,
) -> Bool {
  if steps < 0 { return false }
  id == head or any child: CommitId {
    is_parent(state, project, child, id) and is_within(state, project, head, child, steps - 1)
  }
}

pub proof fn more_steps_reach_as_far(
  state: State,
  project: Str,
  head: CommitId,
  few: Int,
  many: Int,
) {
  claim every id: CommitId {
    if few <= many and is_within(state, project, head, id, few) {
      is_within(state, project, head, id, many)
    }
  }

  if 0 <= few <= many {
    more_steps_reach_as_far(state, project, head, few - 1, many - 1)
  }
}

proof fn nothing_lies_further(state: State, project: Str, head: CommitId, last: Int, steps: Int) {
  require last >= 0
  require every id: CommitId {
    if is_within(state, project, head, id, last + 1) { is_within(state, project, head, id, last) }
  }

  claim every id: CommitId {
    if is_within(state, project, head, id, steps) { is_within(state, project, head, id, last) }
  }

  if steps >= 0 { nothing_lies_further(state, project, head, last, steps - 1) }
}

// The commit that the first `count` steps of a way have come up to.
pub spec fn reached_by(way: [Step], base: CommitId, count: Int) -> CommitId {
  way.get(count - 1)?.child else base
}

spec fn Step.leads_to(self, state: State, project: Str, parent: CommitId) -> Bool {
  state.saved_commit(project, @child)?.parent_on(@side) == parent
}

// Returns the steps, oldest first. Where equally short ways part, it takes the first parent.
pub fn shortest(state: State, viewer: Viewer, head: CommitId, base: CommitId) -> List<Step> {
  spec project = viewer.project_id()
  claim succeeds == is_within(state, project, head, base, 1_000)
  claim if succeeds {
    reached_by(result, base, result.size) == head
      and every i, step in result { step.leads_to(state, project, reached_by(result, base, i)) }
  }

  claim if succeeds { not is_within(state, project, head, base, result.size - 1) }

  prove every few: Int {
    every many: Int {
      every id: CommitId {
        if few <= many and is_within(state, project, head, id, few) {
          is_within(state, project, head, id, many)
        }
      }
    }
  } by {
    more_steps_reach_as_far(state, project, head, few, many)
  }

  var reached = Map<CommitId, Step>(), level: List<CommitId> = [head], distance = 0
  while base != head and not reached.has(base) {
    invariant 0 <= distance <= max_steps and not is_within(state, project, head, base, distance - 1)
    invariant every id: CommitId {
      (id == head or reached.has(id)) == is_within(state, project, head, id, distance)
    }

    invariant every id in level { is_within(state, project, head, id, distance) }
    invariant every id: CommitId {
      if is_within(state, project, head, id, distance) {
        level.has(id) or is_within(state, project, head, id, distance - 1)
      }
    }

    invariant every id, step in reached {
      step.leads_to(state, project, id) and every steps: Int {
        if id != head and is_within(state, project, head, id, steps) {
          is_within(state, project, head, step.child, steps - 1)
        }
      }
    }

    if distance == max_steps {
      fail error.conflict("the base isn't among the last 1,000 ancestors", code: "not_an_ancestor")
    }

    level = reach_parents(state, viewer, level, edit reached)
    prove every id: CommitId {
      (id == head or reached.has(id)) == is_within(state, project, head, id, distance + 1)
    }

    if level.is_empty() {
      proof nothing_lies_further(state, project, head, distance, max_steps)
      fail error.conflict("the base isn't an ancestor", code: "not_an_ancestor")
    }

    distance += 1
  }

  var way = List<Step>(), at = copy base
  while at != head {
    invariant at == reached_by(way, base, way.size)
      and is_within(state, project, head, at, distance - way.size)
    invariant every i, step in way { step.leads_to(state, project, reached_by(way, base, i)) }

    step = reached.get(at) else panic("each commit was reached from the head")
    way.push(step)
    at = step.child
  }

  proof more_steps_reach_as_far(state, project, head, way.size - 1, distance - 1)
  way
}

// `now` has all that `was` had, and a step from `level` to each of `added`.
spec fn only_adds(
  state: State,
  project: Str,
  was: Map<CommitId, Step>,
  now: Map<CommitId, Step>,
  level: [CommitId],
  added: [CommitId],
) -> Bool {
  every id: CommitId {
    if added.has(id) {
      not was.has(id)
        and now.get(id) is some(step)
        and level.has(step.child)
        and step.leads_to(state, project, id)
    } else {
      now.get(id) == was.get(id)
    }
  }
}

spec fn has_parents(
  state: State,
  project: Str,
  reached: Map<CommitId, Step>,
  child: CommitId,
) -> Bool {
  every id: CommitId {
    if is_parent(state, project, child, id) { reached.has(id) }
  }
}

// Returns the parents that are new. A level lists its commits by how much their ways are preferred,
// so the first step to reach a commit is the one to keep.
fn reach_parents(
  state: State,
  viewer: Viewer,
  level: [CommitId],
  edit reached: Map<CommitId, Step>,
) -> List<CommitId> {
  spec project = viewer.project_id()
  claim only_adds(state, project, old reached, reached, level, result)
  claim every child in level { has_parents(state, project, reached, child) }

  var next = List<CommitId>()
  for done, child in level {
    invariant only_adds(state, project, old reached, reached, level, next)
    invariant every earlier in level[..done] { has_parents(state, project, reached, earlier) }

    commit =
      viewer.find_entry(state, child)?.commit else panic("the head and its ancestors are saved")
    is_merge = commit.merged_parent is not none
    for at, side in Side.all {
      invariant only_adds(state, project, old reached, reached, level, next)
      invariant every earlier in level[..done] { has_parents(state, project, reached, earlier) }
      invariant every it in Side.all[..at] {
        if commit.parent_on(it) is some(id) { reached.has(id) }
      }

      if commit.parent_on(side) is some(parent) and not reached.has(parent) {
        reached[parent] = Step { child, side, is_merge }
        next.push(parent)
      }
    }
  }

  next
}
