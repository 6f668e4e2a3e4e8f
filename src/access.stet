// Who may do what. Handlers look inside rows only through a Viewer, and don't test the caller.
import error
import server/http { SignedIn }
import server/private_rows { Private, Reader }
import server/saved_state { Tx }
import ./commits { Commit, Side }
import ./coverage { Coverage }
import ./diff { Diff }
import ./folders { FileTally }
import ./state { Entry, Project, Pull, Role, State }

pub type Action = view | manage | post_results

table may(role: Role, action: Action) -> Bool {
  _           | :view         => true
  :maintainer | :manage       => true
  :runner     | :post_results => true
  _           | _             => false
}

// Someone who has been let into one project.
pub check Viewer { reader: Reader, pub readonly role: Role }

spec fn is_entitled(state: State, user: Str, project: Str, action: Action) -> Bool {
  match action {
    :view => state.seats.has((project, user))
    :manage => state.seats.get((project, user)) == :maintainer
    :post_results => state.seats.get((project, user)) == :runner
  }
}

// These take the caller and not an id, so that a handler can't name anyone else.
pub fn admit(state: State, caller: SignedIn<Text>, project: Str, action: Action) -> Viewer {
  claim if succeeds { result.reader.owner == project }
  claim succeeds == is_entitled(state, caller.id, project, action)

  viewer_for(state, caller.id, project, action)
}

pub fn admit_writer(state: State, tx: Tx, project: Str, action: Action) -> Viewer {
  claim if succeeds { result.reader.owner == project }
  claim succeeds == is_entitled(state, tx.user_id, project, action)

  viewer_for(state, tx.user_id, project, action)
}

// A stranger gets 404, as if the project didn't exist.
fn viewer_for(state: State, user: Str, project: Str, action: Action) -> Viewer {
  claim if succeeds { result.reader.owner == project }
  claim succeeds == is_entitled(state, user, project, action)

  role = error.found(state.seats.get((project, user)))
  if not may(role, action) {
    fail error.forbidden("your role doesn't allow this", code: "wrong_role")
  }

  Viewer { reader: private_rows.read_as(project), role }
}

// Whatever is saved, and whether or not the project exists, a stranger's refusal is the same.
pub fn refusal_tells_a_stranger_nothing(
  one: State,
  other: State,
  caller: SignedIn<Text>,
  project: Str,
  action: Action,
) -> ProofOnly<Bool> fails nothing {
  claim result

  seat = (project, caller.id)
  if one.seats.has(seat) or other.seats.has(seat) { return proof_only(true) }
  (first, second) = (refusal(one, caller, project, action), refusal(other, caller, project, action))
  proof_only(first is not none and identical(first, second))
}

fn refusal(state: State, caller: SignedIn<Text>, project: Str, action: Action) -> error.Error? {
  _ = admit(state, caller, project, action) catch failure { return failure }
  none
}

pub fn Viewer.project_id(self) -> Str { @reader.owner }

pub fn Viewer.open<T>(self, row: Private<T>) -> read T {
  from row

  row.read(@reader) else panic("a row belongs to the project in its key")
}

pub fn Viewer.project(self, state: State) -> Project {
  @open(state.projects.get(@project_id()) else panic("a seat's project exists"))
}

pub fn Viewer.find_entry(self, state: State, commit: Str) -> Entry? {
  row = try state.commits.get((@project_id(), commit))
  @open(row)
}

pub fn Viewer.entry(self, state: State, commit: Str) -> Entry {
  error.found(@find_entry(state, commit))
}

pub fn Viewer.find_pull(self, state: State, id: Str) -> Pull? {
  row = try state.pulls.get((@project_id(), id))
  @open(row)
}

pub fn Viewer.pull(self, state: State, id: Str) -> Pull { error.found(@find_pull(state, id)) }

pub fn Viewer.diff(self, state: State, commit: Str, side: Side) -> Diff {
  key = (@project_id(), commit)
  row = if side is :first { state.diffs.get(key) } else { state.merged_diffs.get(key) }
  @open(row else panic("a commit is saved with its diffs")).files
}

// A file's coverage, in the commit that measured it.
pub fn Viewer.file(self, state: State, commit: Str, part: Int, path: Str) -> Coverage? {
  row = try state.files.get((@project_id(), commit, part, path))
  @open(row)
}

// A file's coverage in a commit, whether it was measured there or carried forward.
pub fn Viewer.file_in(self, state: State, id: Str, commit: Commit, path: Str) -> Coverage? {
  at = try commit.layout.owner(path)
  @file(state, commit.parts[at].source(id), at, path)
}

// The counts of each of a commit's files.
pub fn Viewer.file_tallies(self, state: State, id: Str, commit: Commit) -> List<FileTally> {
  spec project = @project_id()
  claim state.are_files_of(project, id, commit, result)

  var tallies = List<FileTally>()
  for at, part in commit.parts {
    invariant every file in tallies { state.has_tally(project, id, commit, file) }
    invariant every path: Text {
      tallies.count(file => file.path == path)
        == state.parts_holding(project, id, commit.parts[..at], path)
    }

    spec earlier = tallies
    for row in state.files.all().under((@project_id(), part.source(id), at)) {
      invariant every file in tallies { state.has_tally(project, id, commit, file) }
      invariant every path: Text {
        key = (project, part.source(id), at, path)
        is_done = state.files.row(key) is not none and not _rest.rows_left().has(key)
        tallies.count(file => file.path == path)
          == earlier.count(file => file.path == path) + if is_done { 1 } else { 0 }
      }

      tallies.push(FileTally { path: row.key().3, tally: @open(row.value()).tally() })
    }
  }

  tallies
}

// The same, for the files whose paths begin with `prefix`. A proof can't tell which rows those are.
pub fn Viewer.file_tallies_with_prefix(
  self,
  state: State,
  id: Str,
  commit: Commit,
  prefix: Str,
) -> List<FileTally> {
  var tallies = List<FileTally>()
  for at, part in commit.parts {
    for row in state.files.all().with_prefix((@project_id(), part.source(id), at, prefix)) {
      tallies.push(FileTally { path: row.key().3, tally: @open(row.value()).tally() })
    }
  }

  tallies
}
