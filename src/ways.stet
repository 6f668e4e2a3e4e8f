// Finding the way from a commit back to one of its ancestors, through either parent.
import error
import ./access { Viewer }
import ./commits { CommitId, Side }
import ./state { State }

pub const max_steps = 1_000

// From a commit to one of its parents.
pub data Step { child: CommitId, side: Side, is_merge: Bool }

// Returns the steps, oldest first. Where equally short ways part, it takes the first parent.
pub fn shortest(state: State, viewer: Viewer, head: CommitId, base: CommitId) -> List<Step> {
  var reached = Map<CommitId, Step>(), level: List<CommitId> = [head], distance = 0
  while base != head and not reached.has(base) {
    if distance == max_steps {
      fail error.conflict("the base isn't among the last 1,000 ancestors", code: "not_an_ancestor")
    }

    level = reach_parents(state, viewer, level, edit reached)
    if level.is_empty() {
      fail error.conflict("the base isn't an ancestor", code: "not_an_ancestor")
    }

    distance += 1
  }

  var way = List<Step>(), at = copy base
  while at != head {
    step = reached.get(at) else panic("each commit was reached from the head")
    way.push(step)
    at = step.child
  }

  way
}

// Returns the parents that are new. A level lists its commits by how much their ways are preferred,
// so the first step to reach a commit is the one to keep.
fn reach_parents(
  state: State,
  viewer: Viewer,
  level: [CommitId],
  edit reached: Map<CommitId, Step>,
) -> List<CommitId> {
  var next = List<CommitId>()
  for child in level {
    commit = viewer.entry(state, child).commit
    for side in Side.all {
      if commit.parent_on(side) is some(parent) and not reached.has(parent) {
        reached[parent] = Step { child, side, is_merge: commit.merged_parent is not none }
        next.push(parent)
      }
    }
  }

  next
}
