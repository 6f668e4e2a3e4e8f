// The routes that show a project's commits.
import json { Json }
import server/http { Request, SignedIn }
import server/verbs { Verbs }
import ./access
import ./commits { CommitId }
import ./coverage { Figures }
import ./projects { PageSize }
import ./route_options
import ./state { database, Entry, Ref }

pub fn add_routes(edit router: http.Router<Text>) {
  router.with(route_options.open_to_runners, group => {
    group.read("GET /projects/:project/commits", list)
    group.read("GET /projects/:project/commits/:commit", show)
  })
}

pub data PartView is Json { name: Text, carried_from: Text?, coverage: Figures }

pub data CommitView is Json {
  id: Text,
  parent: Text?,
  merged_parent: Text?,
  ref: Text?,
  refs: List<Ref>,
  posted_at: Moment,
  expected_jobs: List<Text>,
  missing_jobs: List<Text>,
  coverage: Figures,
  components: List<PartView>,
}

pub fn view_of(id: Str, entry: Entry) -> CommitView {
  commit = entry.commit
  CommitView {
    id,
    parent: commit.parent,
    merged_parent: commit.merged_parent,
    ref: entry.ref,
    refs: entry.refs(),
    posted_at: entry.posted_at,
    expected_jobs: commit.expected_jobs(),
    missing_jobs: commit.missing_jobs(),
    coverage: commit.tally().figures(),
    components: List.filled_by(commit.parts.size, at => PartView {
      name: commit.layout.components[at].name,
      carried_from: commit.parts[at].carried_from,
      coverage: commit.parts[at].tally.figures(),
    }),
  }
}

fn show(caller: SignedIn<Text>, request: Request, project: Str, commit: CommitId) -> CommitView {
  database.read(request, state => {
    view_of(commit, access.admit(state, caller, project, :view).entry(state, commit))
  })
}

data Wanted is http.Query { ref: Ref? = none, from: Text = "", limit: PageSize = 50 }
data History is Json { commits: List<CommitView>, next: Text? }

// Lists the commits newest first, by when each was first posted.
fn list(caller: SignedIn<Text>, request: Request, project: Str, wanted: Wanted) -> History {
  database.read(request, state => {
    viewer = access.admit(state, caller, project, :view)
    page = if wanted.ref is some(ref) {
      rows = state.commits.all_by(it => it.on_ref).under((project, ref)).reversed()
      rows.page(wanted.from, wanted.limit, ((_, id), row) => view_of(id, viewer.open(row)))
    } else {
      rows = state.commits.all_by(it => it.in_project).under(project).reversed()
      rows.page(wanted.from, wanted.limit, ((_, id), row) => view_of(id, viewer.open(row)))
    }

    History { commits: page.items, next: page.next }
  })
}
