// Finding where a pull request's head forked from its target.
import ./access { Viewer }
import ./commits { CommitId }
import ./state { Ref, State }
import ./ways { max_steps }

// A fork point is `missing` if there's none, or if it's too many steps from the head.
pub type Fork = at(CommitId) | already_merged | missing

// A commit, and whether it has the target ref itself.
data Link { id: CommitId, parents: List<CommitId>, has_ref: Bool }

// Goes through a project's commits, newest first. Children are posted after their parents, so a
// commit's turn comes after all that could put it on the target, or shorten its way from the head.
// These hold only commits whose turn is still to come.
type Search { steps_from_head: Map<CommitId, Int>, on_target: Set<CommitId> = Set() }

fn Search.new(head: CommitId) -> Search { Search { steps_from_head: Map.of_pairs([(head, 0)]) } }

// Returns none if the search has to go on.
fn Search.visit(edit self, link: Link) -> Fork? {
  is_on_target = @on_target.swap_remove(link.id) or link.has_ref
  if is_on_target { @on_target.extend(link.parents) }

  steps = try @steps_from_head.swap_remove(link.id)
  if is_on_target {
    return if steps == 0 {
      :already_merged
    } else if steps <= max_steps {
      :at(link.id)
    } else {
      :missing
    }
  }

  // Ancestors that are too far are followed too, since one may be later than any near one that's on
  // the target.
  for parent in link.parents {
    @steps_from_head[parent] = min(steps + 1, @steps_from_head.get(parent) else (steps + 1))
  }

  if @steps_from_head.all((_, distance) => distance > max_steps) { :missing } else { none }
}

// This reads only indexes, so that it's quick however far the target has moved on.
pub fn find(state: State, viewer: Viewer, head: CommitId, into: Ref) -> Fork {
  project = viewer.project_id()
  var with_ref = state.commits.all_by(it => it.on_ref).under((project, into)).reversed()
  var next_with_ref = with_ref.next()?.key(), search = Search(head)
  for row in state.commits.all_by(it => it.lineage).under(project).reversed() {
    has_ref = next_with_ref == row.key()
    if has_ref { next_with_ref = with_ref.next()?.key() }

    id = CommitId.of(row.key().1) else panic("a commit is saved under its id")
    (_, _, first, merged) = row.walk_key()
    parents = [first, merged].filter_map(parent => CommitId.of(parent))
    if search.visit(Link { id, parents, has_ref }) is some(fork) { return fork }
  }

  :missing
}
