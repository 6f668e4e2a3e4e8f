// A commit's results for each component, and the jobs that it waits for.
import ./components { Layout, Name }
import ./coverage { Tally }
import ./diff

pub type CommitId = Text
  where 1 <= it.size <= 64
      and it.bytes.all(b => b.is_letter() or b.is_digit() or b == '-' or b == '_'),
    "must be 1 to 64 letters, digits, - or _"

// One component's results in one commit. A carried part names the ancestor that measured it, and
// shares that commit's rows.
pub data Part { carried_from: CommitId? = none, files: Size = 0, tally: Tally = Tally {} }

pub data Commit {
  parent: CommitId?,
  layout: Layout,                     // as it was when the commit was posted
  parts: List<Part>,                  // one for each component
  reported: Map<Text, Text> = Map(),  // a hash of each job's report
  merged_parent: CommitId? = none,
} where parts.size == layout.components.size

// One of a commit's two parents.
pub type Side = first | merged

pub fn Commit.parent_on(self, side: Side) -> CommitId? {
  if side is :first { @parent } else { @merged_parent }
}

// The commit whose rows hold this part's files, given the id of the commit that it's a part of.
pub fn Part.source(self, own_id: Str) -> Text { @carried_from else own_id }

// Whether a component's results are final.
pub fn Commit.has_finished(self, at: Size) -> Bool {
  require at < @parts.size
  claim result
    == (@parts[at].carried_from is not none
      or every job in @layout.components[at].jobs { @reported.has(job) })

  @parts[at].carried_from is not none or @layout.components[at].jobs.all(job => @reported.has(job))
}

// For each component, whether it's still waiting for a job.
pub fn Commit.waiting_parts(self) -> List<Bool> {
  claim result.size == @parts.size
  claim every at, is_waiting in result { is_waiting == not @has_finished(at) }

  List.filled_by(@parts.size, at => not @has_finished(at))
}

// The jobs of every component that isn't carried forward.
pub fn Commit.expected_jobs(self) -> List<Name> {
  claim every job: Name {
    result.has(job) == any at in 0..@parts.size {
      @parts[at].carried_from is none and @layout.components[at].jobs.has(job)
    }
  }

  var jobs = Set<Name>()
  for at, part in @parts {
    if part.carried_from is none { jobs.extend(@layout.components[at].jobs) }
  }

  jobs.keys()
}

pub fn Commit.missing_jobs(self) -> List<Name> {
  claim result.is_empty() == every at in 0..@parts.size { @has_finished(at) }
  claim every job: Name {
    result.has(job) == (@expected_jobs().has(job) and not @reported.has(job))
  }

  @expected_jobs().filter(job => not @reported.has(job))
}

// The part in which a job's report on this file counts, if any.
//
// A job only counts toward the components that list it. Otherwise a line that it happened to reach
// would seem to lose its tests in the next commit that doesn't need that job.
pub fn Commit.part_for(self, job: Name, path: Str) -> Size? {
  claim if result is some(at) { at < @parts.size and @layout.owner(path) == at }
  claim (result is not none)
    == (@layout.owner(path) is some(at)
      and @parts[at].carried_from is none
      and @layout.components[at].jobs.has(job))
  claim if result is some(at) and not @reported.has(job) { not @has_finished(at) }

  at = try @layout.owner(path)
  if @parts[at].carried_from is none and @layout.components[at].jobs.has(job) { at } else { none }
}

pub fn Commit.tally(self) -> Tally {
  claim result.lines.covered == @parts.sum(part => part.tally.lines.covered)
  claim result.lines.total == @parts.sum(part => part.tally.lines.total)
  claim result.branches.covered == @parts.sum(part => part.tally.branches.covered)
  claim result.branches.total == @parts.sum(part => part.tally.branches.total)

  coverage.sum(@parts.map(part => part.tally))
}

pub data NamedCommit { id: CommitId, commit: Commit }
