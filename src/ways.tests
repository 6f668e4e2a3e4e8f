import ./graphs { Graph, id_of, Pick }

test "the way is the first of the shortest, among all ways" (picks: [Pick; 12]) {
  var state = State {}
  graph = Graph(picks)
  viewer = graph.save(edit state, "p")
  for head in 0..picks.size {
    for base in 0..picks.size {
      all = graph.ways(head, base)
      best = all.first_where(way => all.all(other => way.size <= other.size)) else {
        expect shortest(state, viewer, id_of(head), id_of(base)) fails error.Error {
          status: 409,
          ..,
        }

        continue
      }

      steps = List.filled_by(best.size - 1, at => Step {
        child: id_of(best[at]),
        side: if graph.parents[best[at]][0] == best[at + 1] { :first } else { :merged },
        is_merge: graph.parents[best[at]].size == 2,
      })

      expect shortest(state, viewer, id_of(head), id_of(base)) == steps.reversed()
    }
  }
}
