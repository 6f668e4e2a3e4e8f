// The routes that show a project's commits.
import json { Json }
import server/http { Request, SignedIn }
import server/verbs { Verbs }
import ./access
import ./commits { CommitId }
import ./coverage { Figures }
import ./runners
import ./state { database, Entry }

pub fn add_routes(edit router: http.Router<Text>) {
  router.with(runners.open_to_runners, group => {
    group.read("GET /projects/:project/commits/:commit", show)
  })
}

pub data PartView is Json { name: Text, carried_from: Text?, coverage: Figures }

pub data CommitView is Json {
  id: Text,
  parent: Text?,
  posted_at: Moment,
  expected_jobs: List<Text>,
  missing_jobs: List<Text>,
  coverage: Figures,
  components: List<PartView>,
}

pub fn view_of(id: Str, entry: Entry) -> CommitView {
  commit = entry.commit
  CommitView {
    id,
    parent: commit.parent,
    posted_at: entry.posted_at,
    expected_jobs: commit.expected_jobs(),
    missing_jobs: commit.missing_jobs(),
    coverage: commit.tally().figures(),
    components: List.filled_by(commit.parts.size, at => PartView {
      name: commit.layout.components[at].name,
      carried_from: commit.parts[at].carried_from,
      coverage: commit.parts[at].tally.figures(),
    }),
  }
}

fn show(caller: SignedIn<Text>, request: Request, project: Str, commit: CommitId) -> CommitView {
  database.read(request, state => {
    view_of(commit, access.admit(state, caller.id, project, :view).entry(state, commit))
  })
}
