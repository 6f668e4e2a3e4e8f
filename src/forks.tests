import ./graphs { Graph, id_of, Pick }

test "the fork point is the latest ancestor that's on the target" (
  picks: [Pick; 12],
  marks: [u8?; 3],
) {
  var state = State {}
  graph = Graph { ..Graph(picks), on_main: marks.filter_map(mark => Int(try mark) % picks.size) }
  viewer = graph.save(edit state, "p")

  // Another project has the same commits, with other refs.
  _ = Graph { ..graph, on_main: [10, 11] }.save(edit state, "p2")

  for head in 0..picks.size {
    shared = List.filled_by(picks.size, at => at).filter(at => {
      graph.ways(head, at).size > 0 and graph.on_main.any(tip => graph.ways(tip, at).size > 0)
    })

    expected: Fork = match shared.max() {
      none => :missing
      some(at) if at == head => :already_merged
      some(at) => :at(id_of(at))
    }

    expect find(state, viewer, id_of(head), "main") == expected
    expect find(state, viewer, id_of(head), "mai") == :missing
  }
}

// The head's first parent leads to "late" in this many steps. "late" and its parent "early" are on
// the target.
fn fork_of_long_branch(steps: Int, merged: CommitId?) -> Fork? {
  var search = Search("n{steps}")
  for at in reverse 1..=steps {
    var parents: List<CommitId> = [if at == 1 { "late" } else { "n{at - 1}" }]
    if at == steps and merged is some(id) { parents.push(id) }
    if search.visit(Link { id: "n{at}", parents, has_ref: false }) is some(fork) { return fork }
  }

  search.visit(Link { id: "late", parents: ["early"], has_ref: true })
}

test "a fork point is at most 1,000 steps from the head, by the shortest way" {
  expect fork_of_long_branch(1_000, none) == :at("late")
  expect fork_of_long_branch(1_001, none) == :missing
  expect fork_of_long_branch(2_000, "n999") == :at("late")
  expect fork_of_long_branch(2_000, "n1000") == :missing
}

test "an older ancestor doesn't stand in for a fork point that's too far" {
  expect fork_of_long_branch(each(1_001, 2_000), "early") == :missing
}
