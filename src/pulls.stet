// The routes that set and show pull requests.
import error
import json { Json }
import server/http { Request, Response, SignedIn }
import server/private_rows { Private }
import server/verbs { Verbs }
import ./access { Viewer }
import ./commits { CommitId }
import ./forks
import ./route_options
import ./state { database, Pull, PullId, Ref, State }
import ./ways

// The fork point is found inside the change, and any number of commits may have come since.
const long_searches: http.Options = http.Options { ..route_options.open_to_runners, cpu: 10s }

pub fn add_routes(edit router: http.Router<Text>) {
  router.with(long_searches, group => group.write("PUT /projects/:project/pulls/:pull", set))
  router.with(
    route_options.open_to_runners,
    group => group.read("GET /projects/:project/pulls/:pull", show),
  )
}

data PullView is Json { id: Text, head: Text, into: Text, base: Text }

fn view_of(id: Str, pull: Pull) -> PullView {
  PullView { id, head: pull.head, into: pull.into, base: pull.base }
}

fn show(caller: SignedIn<Text>, request: Request, project: Str, pull: PullId) -> PullView {
  database.read(request, state => {
    view_of(pull, access.admit(state, caller, project, :view).pull(state, pull))
  })
}

data NewPull is Json { head: CommitId, into: Ref, force: Bool = false }

fn set(
  caller: SignedIn<Text>,
  request: Request,
  project: Str,
  pull: PullId,
  new: NewPull,
) -> Response {
  database.write(request, caller, (state, tx) => {
    viewer = access.admit_writer(state, tx, project, :post_results)
    saved = viewer.find_pull(state, pull)
    updated = decide(state, viewer, saved, new)
    if saved != updated { state.pulls.put((project, pull), Private(project, updated)) }
    http.json_of(if saved is none { 201 } else { 200 }, view_of(pull, updated))
  })
}

fn decide(state: State, viewer: Viewer, saved: Pull?, new: NewPull) -> Pull {
  spec project = viewer.project_id()
  spec is_repeat = saved?.head == new.head and saved?.into == new.into
  claim if succeeds { result.head == new.head and result.into == new.into }
  claim if is_repeat and state.saved_commit(project, new.head) is not none {
    succeeds and saved == result
  }

  claim if succeeds and not is_repeat {
    result.base != new.head and ways.is_within(state, project, new.head, result.base, 1_000)
  }

  // The harm is that a slow pipeline undoes a newer push.
  claim if succeeds and not new.force and saved is some(pull) {
    state.saved_sequence(project, pull.head) is some(was)
      and state.saved_sequence(project, result.head) is some(now)
      and was <= now
  }

  head = viewer.find_entry(state, new.head)
    else fail error.conflict("the head has to be posted first", code: "unknown_head")
  if saved is some(pull) {
    // A repeat keeps its base, even if the target has taken in some of its commits since.
    if pull.head == new.head and pull.into == new.into { return pull }
    if not new.force and head.sequence < viewer.entry(state, pull.head).sequence {
      fail error.conflict("this pull request has a newer head", code: "stale_head")
    }
  }

  match forks.find(state, viewer, new.head, new.into) {
    :at(base) => Pull { head: new.head, into: new.into, base }
    :already_merged =>
      fail error.conflict("the head is already on the target", code: "already_merged")
    :missing =>
      fail error.conflict("the head has no fork point within 1,000 steps", code: "no_fork_point")
  }
}
