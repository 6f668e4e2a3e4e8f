// A commit, the ancestor that it's compared with, and what changed between them.
import json { Json }
import ./access { Viewer }
import ./commits { Commit, CommitId, NamedCommit, Side }
import ./comparison { LostLine }
import ./coverage { Coverage, Tally }
import ./diff { Diff }
import ./state { State }
import ./trails { Journey }
import ./ways

// `diffs` is oldest first. A first commit has no base.
pub data Span { head: NamedCommit, base: NamedCommit?, diffs: List<Diff>, has_merge: Bool = false }

spec fn is_saved(state: State, project: Str, named: NamedCommit) -> Bool {
  state.saved_commit(project, named.id) is some(commit) and identical(commit, named.commit)
}

// These are the saved diffs on some way from `base` to `head`, in order.
pub spec fn connects(
  state: State,
  project: Str,
  base: CommitId,
  head: CommitId,
  diffs: [Diff],
) -> Bool {
  last = diffs.last() else return head == base
  any side: Side {
    state.saved_diff(project, head, side) == last
      and state.saved_commit(project, head)?.parent_on(side) is some(parent)
      and connects(state, project, base, parent, diffs[..diffs.size - 1])
  }
}

// The base is the commit's first parent, unless the reader names an ancestor.
pub fn load(state: State, viewer: Viewer, id: CommitId, ancestor: CommitId?) -> Span {
  spec project = viewer.project_id()
  claim if succeeds {
    result.head.id == id and is_saved(state, project, result.head)
  }

  claim if succeeds { result.base?.id == (ancestor else result.head.commit.parent) }
  claim if succeeds {
    if result.base is some(base) {
      is_saved(state, project, base) and connects(state, project, base.id, id, result.diffs)
    } else {
      result.diffs.size == 1 and state.saved_diff(project, id, :first) == result.diffs[0]
    }
  }

  claim if succeeds and result.base is some(base) {
    not ways.is_within(state, project, id, base.id, result.diffs.size - 1)
  }

  head = NamedCommit { id, commit: viewer.entry(state, id).commit }
  base_id = ancestor
    else head.commit.parent
    else return Span { head, base: none, diffs: [viewer.diff(state, id, :first)] }

  way = ways.shortest(state, viewer, id, base_id)
  var diffs = List<Diff>()
  for done, step in way {
    invariant diffs.size == done
      and connects(state, project, base_id, ways.reached_by(way, base_id, done), diffs)

    diffs.push(viewer.diff(state, step.child, step.side))
  }

  base = NamedCommit { id: base_id, commit: viewer.entry(state, base_id).commit }
  Span { head, base, diffs, has_merge: way.any(step => step.is_merge) }
}

pub data Awaited is Json { commit: Text, job: Text }

// The commits in between only lend their diffs, so their jobs don't matter.
pub fn Span.waiting_for(self) -> List<Awaited> {
  claim result.is_empty() == @is_settled()

  var awaited = awaited_by(@head)
  if @base is some(base) and base.id != @head.id { awaited.append(awaited_by(base)) }
  awaited
}

pub spec fn Span.is_settled(self) -> Bool {
  has_every_report(@head.commit)
    and if @base is some(base) and base.id != @head.id { has_every_report(base.commit) }
}

spec fn has_every_report(commit: Commit) -> Bool {
  every at in 0..commit.parts.size { commit.has_finished(at) }
}

fn awaited_by(named: NamedCommit) -> List<Awaited> {
  named.commit.missing_jobs().map(job => Awaited { commit: named.id, job })
}

pub data FileFindings {
  changed: Tally = Tally {},
  untested: List<Int> = [],
  lost: List<LostLine> = [],
}

// `unmeasured` is the changed files in a component that no job reported on. Each is either not
// code, or code that no test loads, and only a maintainer's targets can tell which.
pub data Findings { files: Map<Text, FileFindings> = Map(), unmeasured: List<Text> = [] }

pub fn Findings.changed(self) -> Tally {
  claim result.lines.covered == @files.values().sum(file => file.changed.lines.covered)
  claim result.lines.total == @files.values().sum(file => file.changed.lines.total)
  claim result.branches.covered == @files.values().sum(file => file.changed.branches.covered)
  claim result.branches.total == @files.values().sum(file => file.changed.branches.total)

  coverage.sum(@files.map((_, file) => file.changed))
}

pub fn Findings.lost_lines(self) -> Int {
  claim result == @files.values().sum(file => file.lost.size)

  @files.map((_, file) => file.lost.size).sum()
}

// The counts on a file's changed lines. `back` goes through this span's diffs.
spec fn Span.changed_in(
  self,
  state: State,
  project: Str,
  back: Journey,
  path: Text,
  tally: Tally,
) -> Bool {
  if trails.is_changed_by(@diffs, path) and state.file_in(project, @head, path) is some(now) {
    comparison.on_changed_lines(now, back.trail(path)).tally() == tally
  } else {
    tally == Tally {}
  }
}

spec fn is_named(diffs: [Diff], path: Text) -> Bool {
  changes = diffs.last() else return false
  is_named(diffs[..diffs.size - 1], path)
    or any change in changes { change.path == path or change.from == path }
}

fn named_paths(diffs: [Diff]) -> Set<Text> {
  claim every path: Text { result.has(path) == is_named(diffs, path) }

  var named = Set<Text>()
  for done, changes in diffs {
    for at, change in changes {
      invariant every path: Text {
        named.has(path)
          == (is_named(diffs[..done], path)
            or any it in changes[..at] { it.path == path or it.from == path })
      }

      named.add(change.path)
      if change.from is some(from) { named.add(from) }
    }
  }

  named
}

// Whether any of the diffs names a file in this part of the head.
spec fn Span.changes_part(self, at: Int) -> Bool {
  any path: Text {
    is_named(@diffs, path) and @head.commit.layout.owner(path) == at
  }
}

fn Span.changed_parts(self) -> Set<Int> {
  claim every at: Int { result.has(at) == @changes_part(at) }

  var parts = Set<Int>()
  named = named_paths(@diffs)
  for path in named {
    invariant every at in parts { @changes_part(at) }
    invariant every done: Text {
      if named.has(done) and not _rest.has(done) and @head.commit.layout.owner(done) is some(at) {
        parts.has(at)
      }
    }

    if @head.commit.layout.owner(path) is some(at) { parts.add(at) }
  }

  parts
}

// Whether a line of the base's file `was`, in its part `at`, is lost in the file that's now at
// `path`.
spec fn Span.loses(
  self,
  state: State,
  project: Str,
  forward: Journey,
  at: Int,
  was: Text,
  path: Text,
  lost: LostLine,
) -> Bool {
  @base is some(base)
    and base.commit.parts.get(at) is some(part)
    and (@head.commit.parts.get(at)?.source(@head.id) != part.source(base.id)
      or (@has_merge and @changes_part(at)))
    and state.saved_file((project, part.source(base.id), at, was)) is some(file)
    and @file_loses(state, project, forward, was, file, path, lost)
}

spec fn Span.file_loses(
  self,
  state: State,
  project: Str,
  forward: Journey,
  was: Str,
  file: Coverage,
  path: Text,
  lost: LostLine,
) -> Bool {
  opaque
  forward.trail(was) is some(trail)
    and trail.path == path
    and @head.commit.layout.owner(path) is not none
    and comparison.is_lost(lost, file, trail, state.file_in(project, @head, path))
}

// A changed file that's in a component, and that no job reported.
pub spec fn Span.is_unmeasured(self, state: State, project: Str, path: Text) -> Bool {
  trails.is_changed_by(@diffs, path)
    and @head.commit.layout.owner(path) is not none
    and state.file_in(project, @head, path) is none
}

spec fn Findings.changed_in(self, path: Str) -> Tally { @files.get(path)?.changed else Tally {} }

spec fn Findings.count_lost(self, path: Str) -> Int { @files.get(path)?.lost.size else 0 }

spec fn Findings.has_lost(self, path: Str, lost: LostLine) -> Bool {
  @files.get(path) is some(file) and file.lost.has(lost)
}

pub fn Span.compare(self, state: State, viewer: Viewer) -> Findings {
  // Partial results would show lines as lost when their job just hasn't reported yet.
  proved require @is_settled()
  spec project = viewer.project_id()
  claim every path: Text {
    @changed_in(state, project, Journey(@diffs, :back), path, result.changed_in(path))
  }

  claim every path: Text {
    every lost: LostLine {
      result.has_lost(path, lost) == any row: (Int, Text) {
        @loses(state, project, Journey(@diffs, :forward), row.0, row.1, path, lost)
      }
    }
  }

  claim every path: Text {
    result.unmeasured.has(path) == @is_unmeasured(state, project, path)
  }

  var findings = @find_changed(state, viewer, Journey(@diffs, :back))
  @find_lost(state, viewer, Journey(@diffs, :forward), edit findings)
  findings
}

fn Span.file_now(self, state: State, viewer: Viewer, path: Str) -> Coverage? {
  claim identical(result, state.file_in(viewer.project_id(), @head, path))

  viewer.file_in(state, @head.id, @head.commit, path)
}

fn Span.find_changed(self, state: State, viewer: Viewer, back: Journey) -> Findings {
  spec project = viewer.project_id()
  claim every path: Text {
    @changed_in(state, project, back, path, result.changed_in(path))
  }

  claim every _, file in result.files { file.lost.is_empty() }
  claim every path: Text {
    result.unmeasured.has(path) == @is_unmeasured(state, project, path)
  }

  var findings = Findings {}
  paths = trails.changed_files(@diffs)
  for done, path in paths {
    invariant every name: Text {
      if paths[..done].has(name) {
        @changed_in(state, project, back, name, findings.changed_in(name))
      } else {
        not findings.files.has(name)
      }
    }

    invariant every name: Text {
      findings.unmeasured.has(name)
        == (paths[..done].has(name) and @is_unmeasured(state, project, name))
    }

    if @file_now(state, viewer, path) is some(now) {
      changed = comparison.on_changed_lines(now, back.trail(path))
      if changed.tally() == Tally {} { continue }
      findings.files[path] = FileFindings {
        changed: changed.tally(),
        untested: changed.lines_where(is_hit: false),
      }
    } else if @head.commit.layout.owner(path) is not none {
      findings.unmeasured.push(path)
    }
  }

  findings
}

fn Span.find_lost(self, state: State, viewer: Viewer, forward: Journey, edit findings: Findings) {
  spec project = viewer.project_id()
  claim findings.unmeasured == old findings.unmeasured
  claim every path: Text { findings.changed_in(path) == (old findings).changed_in(path) }
  claim every path: Text {
    every lost: LostLine {
      findings.has_lost(path, lost)
        == ((old findings).has_lost(path, lost)
          or any row: (Int, Text) { @loses(state, project, forward, row.0, row.1, path, lost) })
    }
  }

  base = @base else return
  changed_parts = if @has_merge { @changed_parts() } else { Set<Int>() }
  for at, part in base.commit.parts {
    invariant every path: Text { findings.changed_in(path) == (old findings).changed_in(path) }
    invariant every path: Text {
      every lost: LostLine {
        findings.has_lost(path, lost)
          == ((old findings).has_lost(path, lost) or any row: (Int, Text) {
            row.0 < at and @loses(state, project, forward, row.0, row.1, path, lost)
          })
      }
    }

    // A part that was carried all the way has the same rows at both ends, and nothing to lose. One
    // that a merge carried by another way has too, but these diffs may still have moved its lines.
    source = part.source(base.id)
    if @head.commit.parts.get(at)?.source(@head.id) == source and not changed_parts.has(at) {
      continue
    }

    spec earlier = findings
    for row in state.files.all().under((viewer.project_id(), source, at)) {
      invariant every path: Text { findings.changed_in(path) == earlier.changed_in(path) }
      invariant every path: Text {
        every lost: LostLine {
          findings.has_lost(path, lost)
            == (earlier.has_lost(path, lost) or any was: Text {
              not _rest.rows_left().has((project, part.source(base.id), at, was))
                and @loses(state, project, forward, at, was, path, lost)
            })
        }
      }

      @add_lost(state, viewer, forward, row.key().3, viewer.open(row.value()), edit findings)
    }
  }
}

fn Span.add_lost(
  self,
  state: State,
  viewer: Viewer,
  forward: Journey,
  was: Str,
  file: Coverage,
  edit findings: Findings,
) {
  claim findings.unmeasured == old findings.unmeasured
  claim every path: Text { findings.changed_in(path) == (old findings).changed_in(path) }
  claim every path: Text {
    every lost: LostLine {
      findings.has_lost(path, lost)
        == ((old findings).has_lost(path, lost)
          or @file_loses(state, viewer.project_id(), forward, was, file, path, lost))
    }
  }

  // It adds each of those lines once.
  claim every path: Text {
    added = if forward.trail(was) is some(trail)
        and trail.path == path
        and @head.commit.layout.owner(path) is not none {
      comparison.lost_lines(file, trail, state.file_in(viewer.project_id(), @head, path)).size
    } else {
      0
    }

    findings.count_lost(path) == (old findings).count_lost(path) + added
  }

  // A file that was deleted, or that's now outside every component, has no lines to lose.
  trail = forward.trail(was) else return
  if @head.commit.layout.owner(trail.path) is none { return }

  lost = comparison.lost_lines(file, trail, @file_now(state, viewer, trail.path))
  if lost.is_empty() { return }
  findings.files.get_or_insert(trail.path, FileFindings {}).lost
    .append(lost.sorted_by(it => it.line))
}
