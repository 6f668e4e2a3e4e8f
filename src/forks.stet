// Finding where a pull request's head forked from its target.
import sorted { SortedMap }
import ./access { Viewer }
import ./commits { CommitId, Side }
import ./state { Ref, State }
import ./ways { max_steps }

// A fork point is `missing` if there's none, or if it's too many steps from the head.
pub type Fork = at(CommitId) | already_merged | missing

// Tries the head's ancestors, latest first. Children are posted after their parents, so a commit's
// turn comes after all that could shorten its way from the head.
pub fn find(state: State, viewer: Viewer, head: CommitId, into: Ref) -> Fork {
  var target = find_target(state, viewer, into) else return :missing

  // How many steps each is from the head, by sequence and id. Those that are too far are tried too,
  // since one of them may be the fork point, and then an older one mustn't stand in for it.
  var pending = SortedMap<(Text, CommitId), Int>()
  _ = pending.put((viewer.entry(state, head).sequence, head), 0)
  while pending.iter().any((_, steps) => steps <= max_steps) {
    latest = pending.pop_last() else panic("one was just seen")
    (id, steps) = (latest.key.1, latest.value)
    if target.holds(state, viewer, id) {
      if id == head { return :already_merged }
      return if steps <= max_steps { :at(id) } else { :missing }
    }

    commit = viewer.entry(state, id).commit
    for side in Side.all {
      parent = commit.parent_on(side) else continue
      key = (viewer.entry(state, parent).sequence, parent)
      _ = pending.put(key, min(steps + 1, pending.get(key) else (steps + 1)))
    }
  }

  :missing
}

// `newest` is the sequence of the last commit to be posted that has the ref.
type Target { ref: Ref, newest: Text, ruled_out: Set<Text> = Set() }

fn find_target(state: State, viewer: Viewer, ref: Ref) -> Target? {
  for row in state.commits.all_by(it => it.on_ref).under((viewer.project_id(), ref)).reversed() {
    return Target { ref, newest: row.walk_key().2 }
  }

  none
}

// Whether this commit or one of its descendants has the ref. Going forward to the nearest such
// commit takes the same time however far the target has moved on.
fn Target.holds(edit self, state: State, viewer: Viewer, id: Str) -> Bool {
  var seen = Set<Text>(), queue = Deque<Text>()
  queue.push_back(id)
  while queue.pop_front() is some(next) {
    if seen.has(next) or @ruled_out.has(next) { continue }
    seen.add(next)

    entry = viewer.entry(state, next)
    if entry.refs().has(@ref) { return true }
    if entry.sequence > @newest { continue }
    for child in state.commits.all_with_key(it => it.child_of, (viewer.project_id(), next)) {
      queue.push_back(child.key().1)
    }
  }

  @ruled_out.add_all(seen)
  false
}
