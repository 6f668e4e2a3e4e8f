// Finding where a pull request's head forked from its target.
import sorted { SortedMap }
import ./access { Viewer }
import ./commits { CommitId }
import ./state { Ref, State }
import ./ways { max_steps }

// A fork point is `missing` if there's none, or if it's too many steps from the head.
pub type Fork = at(CommitId) | already_merged | missing

// Tries the head's ancestors, latest first. Children are posted after their parents, so a commit's
// turn comes after all that could shorten its way from the head.
pub fn find(state: State, viewer: Viewer, head: CommitId, into: Ref) -> Fork {
  spec project = viewer.project_id()
  claim if succeeds and result is :at(base) {
    base != head and ways.is_within(state, project, head, base, 1_000)
  }

  var target = find_target(state, viewer, into) else return :missing

  // Those that are too far are tried too, since one of them may be the fork point, and then an
  // older one mustn't stand in for it.
  var pending = Pending {}
  pending.add(state, viewer, head, 0)
  while pending.steps.any((_, steps) => steps <= max_steps) {
    invariant pending.are_ancestors(state, project, head)

    (id, steps) = pending.take_latest()
    if target.holds(state, viewer, id) {
      if id == head { return :already_merged }
      proof ways.more_steps_reach_as_far(state, project, head, steps, max_steps)
      return if steps <= max_steps { :at(id) } else { :missing }
    }

    pending.add_parents(state, viewer, id, steps + 1)
  }

  :missing
}

// The ancestors that are still to be tried, and how many steps each is from the head.
type Pending {
  by_sequence: SortedMap<Text, CommitId> = SortedMap(),
  steps: Map<CommitId, Int> = Map(),
}

spec fn Pending.are_ancestors(self, state: State, project: Str, head: CommitId) -> Bool {
  every id, steps in @steps { ways.is_within(state, project, head, id, steps) }
}

fn Pending.add(edit self, state: State, viewer: Viewer, id: CommitId, steps: Int) {
  claim every other, count in @steps {
    (old @steps).get(other) == count or (other == id and count == steps)
  }

  _ = @by_sequence.put(viewer.entry(state, id).sequence, id)
  @steps[id] = min(steps, @steps.get(id) else steps)
}

fn Pending.add_parents(edit self, state: State, viewer: Viewer, child: CommitId, steps: Int) {
  claim every id, count in @steps {
    (old @steps).get(id) == count
      or (ways.is_parent(state, viewer.project_id(), child, id) and count == steps)
  }

  commit = viewer.entry(state, child).commit
  if commit.parent is some(id) { @add(state, viewer, id, steps) }
  if commit.merged_parent is some(id) { @add(state, viewer, id, steps) }
}

fn Pending.take_latest(edit self) -> (CommitId, Int) {
  claim (old @steps).get(result.0) == result.1
  claim every id, steps in @steps { (old @steps).get(id) == steps }

  latest = @by_sequence.pop_last()?.value else panic("an ancestor is pending")
  (latest, @steps.swap_remove(latest) else panic("both maps have the same commits"))
}

// `newest` is the sequence of the last commit to be posted that has the ref.
type Target { ref: Ref, newest: Text, ruled_out: Set<Text> = Set() }

fn find_target(state: State, viewer: Viewer, ref: Ref) -> Target? {
  for row in state.commits.all_by(it => it.on_ref).under((viewer.project_id(), ref)).reversed() {
    return Target { ref, newest: row.walk_key().2 }
  }

  none
}

// Whether this commit or one of its descendants has the ref. Going forward to the nearest such
// commit takes the same time however far the target has moved on.
fn Target.holds(edit self, state: State, viewer: Viewer, id: Str) -> Bool {
  var seen = Set<Text>(), queue = Deque<Text>()
  queue.push_back(id)
  while queue.pop_front() is some(next) {
    if seen.has(next) or @ruled_out.has(next) { continue }
    seen.add(next)

    entry = viewer.entry(state, next)
    if entry.refs().has(@ref) { return true }
    if entry.sequence > @newest { continue }
    for child in state.commits.all_with_key(it => it.child_of, (viewer.project_id(), next)) {
      queue.push_back(child.key().1)
    }
  }

  @ruled_out.add_all(seen)
  false
}
