// How saved results may change, for the store's rules. They only ever grow, a report at a time.
import ./commits { Commit, Part }
import ./components { Name }
import ./coverage { Coverage, Tally }
import ./diff
import ./state { Entry, FileKey, State }

pub fn only_takes_reports(was: Entry, now: Entry) -> Bool {
  keeps_details(was, now)
    and keeps_reports(was.commit, now.commit)
    and keeps_counts(was.commit, now.commit)
}

// It has one more ref, which is new to it, and nothing else about it differs.
pub fn only_gains_a_ref(was: Entry, now: Entry) -> Bool {
  added = now.later_refs.last() else return false
  not was.refs().has(added)
    and was.refs().size < state.max_refs
    and now == Entry { ..was, later_refs: was.later_refs + [added] }
}

// What the runner posted about the commit, and the components that it was posted under.
pub fn keeps_details(was: Entry, now: Entry) -> Bool {
  // A new field won't compile until it's listed here.
  Entry { commit, ref, sequence, posted_at, fingerprint, later_refs } = now
  Commit { parent, merged_parent, layout, parts: _, reported: _ } = commit
  ref == was.ref
    and sequence == was.sequence
    and posted_at == was.posted_at
    and fingerprint == was.fingerprint
    and later_refs == was.later_refs
    and parent == was.commit.parent
    and merged_parent == was.commit.merged_parent
    and layout == was.commit.layout
}

// No report is dropped or replaced, and a new one comes from a job that's expected.
pub fn keeps_reports(was: Commit, now: Commit) -> Bool {
  (every job, hash in was.reported { now.reported.get(job) == hash })
    and every job, _ in now.reported {
      was.reported.has(job) or (Name.of(job) is some(name) and was.expected_jobs().has(name))
    }
}

// A part only changes if it's measured here, and one of its own jobs reports in the same change.
pub fn keeps_counts(was: Commit, now: Commit) -> Bool {
  now.parts.size == was.parts.size and every at, part in now.parts {
    part == was.parts[at] or (part.carried_from is none and takes_report(was, now, at))
  }
}

pub fn takes_report(was: Commit, now: Commit, at: Int) -> Bool {
  0 <= at < was.parts.size
    and was.parts[at].carried_from is none
    and was.layout.components[at].jobs.any(
      job => now.reported.has(job) and not was.reported.has(job)
    )
}

// No file is dropped, and none loses anything that was reported.
pub spec fn keeps_files(before: State, after: State) -> Bool {
  every key: FileKey {
    if before.saved_file(key) is some(was) {
      after.saved_file(key) is some(now) and keeps_coverage(was, now)
    }
  }
}

// Every line and branch is still there, and those that were covered still are.
pub fn keeps_coverage(was: Coverage, now: Coverage) -> Bool {
  (every line, was_hit in was.lines {
    now.lines.get(line) is some(is_hit) and (is_hit or not was_hit)
  })
    and every branch, was_hit in was.branches {
      now.branches.get(branch) is some(is_hit) and (is_hit or not was_hit)
    }
}

// What one change adds to a part's counts.
pub data Gain {
  files: Int = 0,
  lines: Int = 0,
  covered_lines: Int = 0,
  branches: Int = 0,
  covered_branches: Int = 0,
}

// Counts one file in, if `sign` is 1, or out if it's -1.
pub fn Gain.add(edit self, sign: Int, tally: Tally) {
  @files += sign
  @lines += sign * tally.lines.total
  @covered_lines += sign * tally.lines.covered
  @branches += sign * tally.branches.total
  @covered_branches += sign * tally.branches.covered
}

// Whether each part's counts rise by just what its files gained.
pub fn counts_gains(was: Commit, now: Commit, by_files: Map<Int, Gain>) -> Bool {
  now.parts.size == was.parts.size and every at, part in now.parts {
    gain_between(was.parts[at], part) == (by_files.get(at) else Gain {})
  }
}

fn gain_between(was: Part, now: Part) -> Gain {
  var gain = Gain { files: now.files - was.files }
  gain.add(-1, was.tally)
  gain.add(1, now.tally)
  gain
}
