import ./graphs { Graph, id_of, Pick }

test "the fork point is the latest ancestor that's on the target" (
  picks: [Pick; 12],
  marks: [u8?; 3],
) {
  var state = State {}
  graph = Graph { ..Graph(picks), on_main: marks.filter_map(mark => Int(try mark) % picks.size) }
  viewer = graph.save(edit state, "p")

  // Another project has the same commits, with other refs.
  _ = Graph { ..graph, on_main: [10, 11] }.save(edit state, "p2")

  for head in 0..picks.size {
    shared = List.filled_by(picks.size, at => at).filter(at => {
      graph.ways(head, at).size > 0 and graph.on_main.any(tip => graph.ways(tip, at).size > 0)
    })

    expected: Fork = match shared.max() {
      none => :missing
      some(at) if at == head => :already_merged
      some(at) => :at(id_of(at))
    }

    expect find(state, viewer, id_of(head), "main") == expected
    expect find(state, viewer, id_of(head), "mai") == :missing
  }
}

// Commits 0 and 1 are on main. A line of commits grows from 1, and the head is this many steps
// along.
fn fork_of_long_branch(steps: Int, merged: Int?) -> Fork {
  var state = State {}, parents: List<List<Int>> = [[]]
  for parent in 0..=steps { parents.push([parent]) }

  head = steps + 1
  if merged is some(at) { parents[head].push(at) }
  viewer = Graph { parents, on_main: [1] }.save(edit state, "p")
  find(state, viewer, id_of(head), "main")
}

test "a fork point is at most 1,000 steps from the head, by the shortest way" {
  expect fork_of_long_branch(1_000, merged: none) == :at(id_of(1))
  expect fork_of_long_branch(1_001, merged: none) == :missing
  expect fork_of_long_branch(2_000, merged: 1_000) == :at(id_of(1))
  expect fork_of_long_branch(2_000, merged: 1_001) == :missing
}

test "an older ancestor doesn't stand in for a fork point that's too far" {
  expect fork_of_long_branch(each(1_001, 2_000), merged: 0) == :missing
}
