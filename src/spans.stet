// A commit, the ancestor that it's compared with, and what changed between them.
import error
import json { Json }
import ./access { Viewer }
import ./commits { Commit, CommitId, NamedCommit }
import ./comparison { LostLine }
import ./coverage { Coverage, Tally }
import ./diff { Diff }
import ./state { State }
import ./trails { Journey }

const max_commits_in_span = 1_000

// `diffs` is oldest first. A first commit has no base.
pub data Span { head: NamedCommit, base: NamedCommit?, diffs: List<Diff> }

// The commit that's this many parents back from `id`.
spec fn forebear(state: State, project: Str, id: CommitId, steps: Int) -> CommitId? {
  if steps <= 0 { return id }
  state.saved_commit(project, try forebear(state, project, id, steps - 1))?.parent
}

spec fn is_saved(state: State, project: Str, named: NamedCommit) -> Bool {
  state.saved_commit(project, named.id) is some(commit) and identical(commit, named.commit)
}

spec fn is_diff_of_forebear(
  state: State,
  project: Str,
  id: CommitId,
  steps: Int,
  changes: Diff,
) -> Bool {
  forebear(state, project, id, steps) is some(it) and state.saved_diff(project, it) == changes
}

// The base is the commit's parent, unless the reader names an ancestor.
pub fn load(state: State, viewer: Viewer, id: CommitId, ancestor: CommitId?) -> Span {
  spec project = viewer.project_id()
  claim if succeeds {
    result.head.id == id and is_saved(state, project, result.head)
  }

  claim if succeeds { result.base?.id == (ancestor else result.head.commit.parent) }
  claim if succeeds {
    if result.base is some(base) {
      is_saved(state, project, base) and forebear(state, project, id, result.diffs.size) == base.id
    } else {
      result.diffs.size == 1
    }
  }

  claim if succeeds {
    every at, changes in result.diffs {
      is_diff_of_forebear(state, project, id, result.diffs.size - 1 - at, changes)
    }
  }

  head = NamedCommit { id, commit: viewer.entry(state, id).commit }
  base_id = ancestor
    else head.commit.parent
    else return Span { head, base: none, diffs: [viewer.diff(state, id)] }

  var base = copy head, diffs = List<Diff>()
  while base.id != base_id {
    invariant is_saved(state, project, base) and forebear(state, project, id, diffs.size) == base.id
    invariant every at, changes in diffs { is_diff_of_forebear(state, project, id, at, changes) }

    if diffs.size == max_commits_in_span {
      fail error.conflict("the base isn't among the last 1,000 ancestors", code: "not_an_ancestor")
    }

    diffs.push(viewer.diff(state, base.id))
    parent = base.commit.parent
      else fail error.conflict("the base isn't an ancestor", code: "not_an_ancestor")
    base = NamedCommit { id: parent, commit: viewer.entry(state, parent).commit }
  }

  diffs.reverse()
  Span { head, base, diffs }
}

pub data Awaited is Json { commit: Text, job: Text }

// The commits in between only lend their diffs, so their jobs don't matter.
pub fn Span.waiting_for(self) -> List<Awaited> {
  claim result.is_empty() == @is_settled()

  var awaited = awaited_by(@head)
  if @base is some(base) and base.id != @head.id { awaited.append(awaited_by(base)) }
  awaited
}

pub spec fn Span.is_settled(self) -> Bool {
  has_every_report(@head.commit)
    and if @base is some(base) and base.id != @head.id { has_every_report(base.commit) }
}

spec fn has_every_report(commit: Commit) -> Bool {
  every at in 0..commit.parts.size { commit.has_finished(at) }
}

fn awaited_by(named: NamedCommit) -> List<Awaited> {
  named.commit.missing_jobs().map(job => Awaited { commit: named.id, job })
}

pub data FileFindings {
  changed: Tally = Tally {},
  untested: List<Int> = [],
  lost: List<LostLine> = [],
}

// `unmeasured` is the changed files in a component that no job reported on. Each is either not
// code, or code that no test loads, and the service can't tell which.
pub data Findings { files: Map<Text, FileFindings> = Map(), unmeasured: List<Text> = [] }

pub fn Findings.changed(self) -> Tally {
  claim result.lines.covered == @files.values().sum(file => file.changed.lines.covered)
  claim result.lines.total == @files.values().sum(file => file.changed.lines.total)
  claim result.branches.covered == @files.values().sum(file => file.changed.branches.covered)
  claim result.branches.total == @files.values().sum(file => file.changed.branches.total)

  coverage.sum(@files.map((_, file) => file.changed))
}

pub fn Findings.lost_lines(self) -> Int {
  claim result == @files.values().sum(file => file.lost.size)

  @files.map((_, file) => file.lost.size).sum()
}

pub fn Span.compare(self, state: State, viewer: Viewer) -> Findings {
  // Partial results would show lines as lost when their job just hasn't reported yet.
  proved require @is_settled()

  var findings = Findings {}
  @find_changed(state, viewer, edit findings)
  if @base is some(base) { @find_lost(state, viewer, base, edit findings) }
  findings
}

fn Span.file_now(self, state: State, viewer: Viewer, path: Str) -> Coverage? {
  viewer.file_in(state, @head.id, @head.commit, path)
}

fn Span.find_changed(self, state: State, viewer: Viewer, edit findings: Findings) {
  back = Journey(@diffs, :back)
  for path in trails.changed_files(@diffs) {
    if @file_now(state, viewer, path) is some(now) {
      changed = comparison.on_changed_lines(now, back.trail(path))
      if changed.tally() == Tally {} { continue }
      findings.files[path] = FileFindings {
        changed: changed.tally(),
        untested: changed.lines_where(is_hit: false),
      }
    } else if @head.commit.layout.owner(path) is not none {
      findings.unmeasured.push(path)
    }
  }
}

fn Span.find_lost(self, state: State, viewer: Viewer, base: NamedCommit, edit findings: Findings) {
  forward = Journey(@diffs, :forward)
  for at, part in base.commit.parts {
    // A part that was carried all the way has the same rows at both ends.
    source = part.source(base.id)
    if @head.commit.parts.get(at)?.source(@head.id) == source { continue }

    for row in state.files.all().under((viewer.project_id(), source, at)) {
      // A file that was deleted, or that's now outside every component, has no lines to lose.
      trail = forward.trail(row.key().3) else continue
      if @head.commit.layout.owner(trail.path) is none { continue }

      lost =
        comparison.lost_lines(viewer.open(row.value()), trail, @file_now(state, viewer, trail.path))
      if lost.is_empty() { continue }
      findings.files.get_or_insert(trail.path, FileFindings {}).lost = lost.sorted_by(it => it.line)
    }
  }
}
