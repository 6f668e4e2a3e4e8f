// The stored data, and the rules that every change to it has to follow.
import server/private_rows { Private }
import server/saved_state { Tx }
import server/store
import ./carrying
import ./commits { Commit, CommitId, NamedCommit, Part, Side }
import ./components { Layout }
import ./coverage { Coverage }
import ./diff { Diff }
import ./folders { FileTally }
import ./growth { Gain }
import ./targets { Targets }

const max_projects_founded = 100
const max_seats = 1_000

pub type ProjectName = Text where not it.is_blank() and it.size <= 200

pub data Project {
  name: ProjectName,
  founder: Text,
  layout: Layout = Layout { components: [] },
  targets: Targets = Targets {},
}

pub data ProjectIndexes { founder: store.Index<Text> }

pub ProjectIndexes is store.Indexes<Text, Private<Project>> {
  fn add_keys(edit self, _id: Text, project: Private<Project>) {
    @founder.add(project.read_for_index(@founder).founder)
  }
}

pub type Role = maintainer | developer | runner

pub data SeatIndexes { user: store.Index<Text>, maintained: store.Index<Text> }

pub SeatIndexes is store.Indexes<(Text, Text), Role> {
  fn add_keys(edit self, key: (Text, Text), role: Role) {
    @user.add(key.1)
    if role is :maintainer { @maintained.add(key.0) }
  }
}

// A branch or a pull request. It isn't called a branch, since coverage has branches of its own.
pub type Ref = Text where 1 <= it.size <= 256

pub const max_refs = 20

// A commit, with what's known about how it was posted. Later entries have a higher `sequence`.
// `ref` and `fingerprint` are those of its first post.
pub data Entry {
  commit: Commit,
  ref: Ref?,
  sequence: Text,
  posted_at: Moment,
  fingerprint: Text,
  later_refs: List<Ref> = [],
}

// In the order that they came.
pub fn Entry.refs(self) -> List<Ref> {
  var refs = copy @later_refs
  if @ref is some(first) { refs.insert(0, first) }
  refs
}

pub data EntryIndexes {
  in_project: store.Index<(Text, Text)>,
  on_ref: store.Index<(Text, Text, Text)>,
  child_of: store.Index<(Text, Text)>,
}

pub EntryIndexes is store.Indexes<(Text, Text), Private<Entry>> {
  fn add_keys(edit self, key: (Text, Text), row: Private<Entry>) {
    entry = copy row.read_for_index(@in_project)
    @in_project.add((key.0, entry.sequence))
    for ref in entry.refs() { @on_ref.add((key.0, ref, entry.sequence)) }
    if entry.commit.parent is some(parent) { @child_of.add((key.0, parent)) }
    if entry.commit.merged_parent is some(parent) { @child_of.add((key.0, parent)) }
  }
}

pub data Changes { files: Diff }

pub type PullId = CommitId

// A pull request. `base` was the fork point when its head or target was last set.
pub data Pull { head: CommitId, into: Ref, base: CommitId }

// Every key begins with a project's id, and that project is the owner of a `Private` row.
pub type State {
  pub projects: store.Table<Text, Private<Project>, store.InMemory, ProjectIndexes> = store.Table(),

  // Who belongs to each project, by the id that they sign in with.
  pub seats: store.Table<(Text, Text), Role, store.InMemory, SeatIndexes> = store.Table(),

  // How many bytes each project has uploaded.
  pub uploaded: store.Table<Text, Int> = store.Table(),

  // These keep growing, so they're on disk. They're found by project and commit.
  pub commits: store.Table<(Text, Text), Private<Entry>, store.OnDisk, EntryIndexes> =
    store.Table(),
  pub diffs: store.Table<(Text, Text), Private<Changes>, store.OnDisk> = store.Table(),

  // Each merge's diff from its second parent.
  pub merged_diffs: store.Table<(Text, Text), Private<Changes>, store.OnDisk> = store.Table(),

  // Merged coverage, by project, the commit that measured it, its part's position, and its path.
  pub files: store.Table<(Text, Text, Int, Text), Private<Coverage>, store.OnDisk> = store.Table(),

  pub pulls: store.Table<(Text, Text), Private<Pull>, store.OnDisk> = store.Table(),
}

pub State is store.Tables

pub type FileKey = (Text, Text, Int, Text)

// Rows as they're saved, for claims.
pub spec fn State.saved_project(self, id: Str) -> Project? {
  row = try @projects.row(id)
  try row.read(private_rows.read_as(id))
}

pub spec fn State.saved_commit(self, project: Str, id: Str) -> Commit? {
  row = try @commits.row((project, id))
  row.read(private_rows.read_as(project))?.commit
}

pub spec fn State.saved_sequence(self, project: Str, id: Str) -> Text? {
  row = try @commits.row((project, id))
  row.read(private_rows.read_as(project))?.sequence
}

pub spec fn State.saved_diff(self, project: Str, id: Str, side: Side) -> Diff? {
  row = try if side is :first {
    @diffs.row((project, id))
  } else {
    @merged_diffs.row((project, id))
  }

  row.read(private_rows.read_as(project))?.files
}

pub spec fn State.saved_pull(self, project: Str, id: Str) -> Pull? {
  row = try @pulls.row((project, id))
  try row.read(private_rows.read_as(project))
}

pub spec fn State.saved_file(self, key: FileKey) -> Coverage? {
  row = try @files.row(key)
  try row.read(private_rows.read_as(key.0))
}

// A file in a commit, whether it was measured there or carried forward.
pub spec fn State.file_in(self, project: Str, named: NamedCommit, path: Text) -> Coverage? {
  at = try named.commit.layout.owner(path)
  @saved_file((project, (try named.commit.parts.get(at)).source(named.id), at, path))
}

// Whether a saved commit has a row for this file, measured or carried.
pub spec fn State.has_results(self, project: Str, id: Str, path: Text) -> Bool {
  @saved_commit(project, id) is some(commit)
    and commit.layout.owner(path) is some(at)
    and commit.parts.get(at) is some(part)
    and @files.row((project, part.source(id), at, path)) is not none
}

// It has one, or is still waiting for a job of the file's component.
pub spec fn State.may_have_results(self, project: Str, id: Str, path: Text) -> Bool {
  @has_results(project, id, path)
    or (@saved_commit(project, id) is some(commit)
      and commit.layout.owner(path) is some(at)
      and not commit.has_finished(at))
}

// `files` has the counts of each of this commit's saved files, measured or carried, and no others.
pub spec fn State.are_files_of(
  self,
  project: Str,
  id: Str,
  commit: Commit,
  files: [FileTally],
) -> Bool {
  (every file in files { @has_tally(project, id, commit, file) }) and every path: Text {
    files.count(file => file.path == path) == @parts_holding(project, id, commit.parts, path)
  }
}

pub spec fn State.has_tally(self, project: Str, id: Str, commit: Commit, file: FileTally) -> Bool {
  any at, part in commit.parts {
    @saved_file((project, part.source(id), at, file.path))?.tally() == file.tally
  }
}

pub spec fn State.parts_holding(self, project: Str, id: Str, parts: [Part], path: Text) -> Int {
  last = parts.last() else return 0
  at = parts.size - 1
  @parts_holding(project, id, parts[..at], path)
    + if Size.of(at) is some(it) and @files.row((project, last.source(id), it, path)) is not none {
      1
    } else {
      0
    }
}

pub const database = saved_state.Database<State>.new()

pub State is saved_state.Stored {
  keeps_members = true

  fn rules(before: State, after: State, edit tx: Tx) {
    // A new table won't compile until it's listed here.
    State { projects, seats, uploaded, commits, diffs, merged_diffs, files, pulls } = after

    owned = projects.all_changes(before.projects, (id, _, row) => row?.owner == id)
      and commits.all_changes(before.commits, ((id, _), _, row) => row?.owner == id)
      and diffs.all_changes(before.diffs, ((id, _), _, row) => row?.owner == id)
      and merged_diffs.all_changes(before.merged_diffs, ((id, _), _, row) => row?.owner == id)
      and files.all_changes(before.files, ((id, _, _, _), _, row) => row?.owner == id)
      and pulls.all_changes(before.pulls, ((id, _), _, row) => row?.owner == id)
    kept_owned = tx.keeps_rule("a row belongs to the project in its key", owned)
    proved require kept_owned

    managed = projects.all_changes(before.projects, (id, _, _) => before.may_manage(tx.user_id, id))
      and seats.all_changes(before.seats, ((id, _), _, _) => before.may_manage(tx.user_id, id))
    kept_managed = tx.keeps_rule("only a maintainer changes a project or its people", managed)
    proved require kept_managed

    by_runner = commits.all_changes(
      before.commits,
      ((id, _), _, _) => before.is_runner(tx.user_id, id),
    )
      and diffs.all_changes(before.diffs, ((id, _), _, _) => before.is_runner(tx.user_id, id))
      and merged_diffs.all_changes(
        before.merged_diffs,
        ((id, _), _, _) => before.is_runner(tx.user_id, id),
      )
      and files.all_changes(before.files, ((id, _, _, _), _, _) => before.is_runner(tx.user_id, id))
      and uploaded.all_changes(before.uploaded, (id, _, _) => before.is_runner(tx.user_id, id))
      and pulls.all_changes(before.pulls, ((id, _), _, _) => before.is_runner(tx.user_id, id))
    kept_by_runner = tx.keeps_rule("only a project's runner posts results", by_runner)
    proved require kept_by_runner

    same_diffs = diffs.all_old_rows(before.diffs, _ => false)
      and merged_diffs.all_old_rows(before.merged_diffs, _ => false)
    kept_diffs = tx.keeps_rule("a commit's diff never changes", same_diffs)
    proved require kept_diffs

    only_grows = commits.all_changes(before.commits, ((id, _), old_row, new_row) => {
      reader = private_rows.read_as(id)
      was = old_row?.read(reader) else return true
      new_row?.read(reader) is some(now)
        and (growth.only_takes_reports(was, now) or growth.only_gains_a_ref(was, now))
    })

    kept_growing = tx.keeps_rule("a commit only changes by taking in reports or a ref", only_grows)
    proved require kept_growing

    same_bases = pulls.all_changes(before.pulls, ((id, _), old_row, new_row) => {
      reader = private_rows.read_as(id)
      was = old_row?.read(reader) else return true
      new_row?.read(reader) is some(now)
        and (now.base == was.base or now.head != was.head or now.into != was.into)
    })

    kept_bases = tx.keeps_rule("a base only changes with a new head or target", same_bases)
    proved require kept_bases

    // These are only proved, since checking each line or path again would slow the largest uploads.
    if not tx.skips_proof {
      proved require growth.keeps_files(before, after)
      proved require carrying.starts_commits_fairly(before, after)
    }

    gains = after.gains_since(before)
    tx.guard_rule("finished results never change", after.only_edits_open_parts(before, gains))
    tx.guard_rule("a part's counts are the sums of its files", after.counts_gains(before, gains))

    // A request may break the rules that have a message, and then gets 409.
    tx.guard_rule(
      "a project has a maintainer",
      seats.all_changes(
        before.seats,
        ((id, _), _, _) => seats.count_by(it => it.maintained, id) > 0,
      ),
      message: "A project needs at least one maintainer.",
    )

    tx.guard_rule(
      "a project's seats are limited",
      seats.all_changes(before.seats, ((id, _), _, _) => seats.count_under(id) <= max_seats),
      message: "This project has too many people and runners.",
    )

    tx.guard_rule(
      "a member's projects are limited",
      projects.count_by(it => it.founder, tx.user_id) <= max_projects_founded,
      message: "You have created too many projects.",
    )
  }
}

// By project and commit, and then by part.
type Gains = Map<(Text, Text), Map<Int, Gain>>

// A report edits many files of one commit, whose entry is too large to read again for each. So the
// rules that need both first add up the files that were edited.
fn State.gains_since(self, before: State) -> Gains {
  var gains: Gains = Map()
  _ = @files.all_changes(before.files, ((id, commit, at, _), old_row, new_row) => {
    reader = private_rows.read_as(id)
    edit gain = gains.get_or_insert((id, commit), Map()).get_or_insert(at, Gain {})
    if old_row?.read(reader) is some(was) { gain.add(-1, was.tally()) }
    if new_row?.read(reader) is some(now) { gain.add(1, now.tally()) }
    true
  })

  gains
}

// Results only changed in unfinished commits, and files only in parts that took a report.
fn State.only_edits_open_parts(self, before: State, gains: Gains) -> Bool {
  commit_is_open = @commits.all_changes(before.commits, (key, old_row, new_row) => {
    reader = private_rows.read_as(key.0)
    was = old_row?.read(reader) else return true
    not was.commit.missing_jobs().is_empty() or new_row?.read(reader)?.commit == was.commit
  })

  commit_is_open and gains.all((key, parts) => {
    before.read_commit(key) is some(was)
      and @read_commit(key) is some(now)
      and parts.all((at, _) => growth.takes_report(was, now, at))
  })
}

fn State.counts_gains(self, before: State, gains: Gains) -> Bool {
  @commits.all_changes(before.commits, (key, old_row, new_row) => {
    reader = private_rows.read_as(key.0)
    was = old_row?.read(reader) else return true
    new_row?.read(reader) is some(now)
      and growth.counts_gains(was.commit, now.commit, gains.get(key) else Map())
  })
}

fn State.read_commit(self, key: (Text, Text)) -> Commit? {
  row = try @commits.get(key)
  row.read(private_rows.read_as(key.0))?.commit
}

// Whoever creates a project manages it during that change.
fn State.may_manage(self, user: Str, project: Str) -> Bool {
  not @projects.has(project) or @seats.get((project, user)) == :maintainer
}

fn State.is_runner(self, user: Str, project: Str) -> Bool { @seats.get((project, user)) == :runner }
