// What a reader asks to have compared, and the rule on queries: a commit takes a `base` that isn't
// empty, a pull request takes nothing, and anything else is refused. Otherwise a slip, such as an
// unset variable in CI, would be answered against a base that nobody asked for.
import error
import url
import server/http { Request }
import ./access { Viewer }
import ./commits { CommitId }
import ./spans { Span }
import ./state { PullId, State }

// The library refuses an empty `base` by this option, but skips a parameter that it doesn't know.
pub data Against { base: CommitId? = none }
pub Against is http.Query { null_is_none = false }

type Asked = commit(CommitId, Against) | pull(PullId)

// Other modules get one only from `of_commit` or `of_pull`, so its query has been checked.
pub type Subject { asked: Asked }

pub fn of_commit(request: Request, id: CommitId, against: Against) -> Subject {
  if parameter_names(request).any(name => name != "base") {
    fail error.bad_request("the only query parameter is base")
  }

  Subject { asked: :commit(id, against) }
}

pub fn of_pull(request: Request, id: PullId) -> Subject {
  if not parameter_names(request).is_empty() {
    fail error.bad_request("a pull request has its own base, and takes no query parameter")
  }

  Subject { asked: :pull(id) }
}

fn parameter_names(request: Request) -> List<Text> {
  (_, query) = request.target().cut('?')
  url.parse_query(query else return []).map(parameter => copy parameter.name)
}

pub fn Subject.is_pull(self) -> Bool { @asked is :pull(_) }

pub fn Subject.span(self, state: State, viewer: Viewer) -> Span {
  match @asked {
    :commit(id, against) => spans.load(state, viewer, id, against.base)
    :pull(id) => span_of_pull(state, viewer, id)
  }
}

fn span_of_pull(state: State, viewer: Viewer, id: PullId) -> Span {
  // The harm is that an earlier push goes unjudged, so the diffs have to reach from end to end.
  claim if succeeds {
    state.saved_pull(viewer.project_id(), id) is some(saved)
      and result.head.id == saved.head
      and result.base?.id == saved.base
      and spans.connects(state, viewer.project_id(), saved.base, saved.head, result.diffs)
  }

  pull = viewer.pull(state, id)
  spans.load(state, viewer, pull.head, pull.base)
}
