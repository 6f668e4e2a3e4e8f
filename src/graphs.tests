// Generated graphs of commits, saved straight into a State, and a slow model of their ancestry.
import server/private_rows { Private }
import server/saved_state
import ./access { Viewer }
import ./commits { Commit, CommitId }
import ./components { Layout }
import ./state { Entry, State }

// How a generated commit picks its parents among the earlier ones.
pub data Pick { first: u8, merged: u8 }

// Each commit's parents, and the commits that have the ref main, by their positions.
pub data Graph { parents: List<List<Int>>, on_main: List<Int> = [] }

// Most parents are recent, so that there are long ways, and many that are equally short.
pub fn Graph.new(picks: [Pick]) -> Graph {
  Graph {
    parents: List.filled_by(picks.size, at => {
      (first, merged) = (at - 1 - Int(picks[at].first % 4), at - 1 - Int(picks[at].merged % 5))
      var parents = List<Int>()
      if first >= 0 { parents.push(first) }
      if first >= 0 and merged >= 0 { parents.push_unique(merged) }
      parents
    }),
  }
}

// Ids don't sort in the order that they were posted.
pub fn id_of(at: Int) -> CommitId { "c{at * 7 % 5}-{at}" }

// Every way from a commit back to another, as the commits that it passes, with both ends. Of two
// ways, the one that takes the first parent where they part comes first.
pub fn Graph.ways(self, from: Int, to: Int) -> List<List<Int>> {
  if from == to { return [[from]] }
  @parents[from].flat_map(parent => @ways(parent, to)).map(rest => [from] + rest)
}

// Saves the commits in a project, in order.
pub fn Graph.save(self, edit state: State, project: Str) -> Viewer {
  for at, parents in @parents {
    commit = Commit {
      parent: parents.get(0).map(it => id_of(it)),
      merged_parent: parents.get(1).map(it => id_of(it)),
      layout: Layout { components: [] },
      parts: [],
    }

    entry = Entry {
      commit,
      ref: if @on_main.has(at) { "main" } else { none },
      sequence: at.zero_pad(4),
      posted_at: Moment.epoch(),
      fingerprint: "",
    }

    state.commits.insert((project, id_of(at)), Private(project, entry))
  }

  state.seats.put((project, "ci"), :runner)
  access.admit_writer(state, saved_state.fake_tx("ci", Moment.epoch()), project, :view)
}
