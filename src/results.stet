// Merging a job's report into a commit's saved results.
import error
import server/private_rows { Private }
import ./access { Viewer }
import ./commits { Commit, Part }
import ./components { Name }
import ./coverage { Coverage }
import ./growth
import ./reports { Report }
import ./state { FileKey, State }

// These keep each merge and each read of a commit short.
const max_files_in_commit = 100_000
const max_lines_and_branches_in_commit = 5_000_000
const max_lines_and_branches_in_file = 500_000

// The two are the same, apart from the counts of measured parts that list this job.
spec fn only_counts_differ(was: Commit, now: Commit, job: Name) -> Bool {
  now.parent == was.parent
    and identical(now.layout, was.layout)
    and identical(now.reported, was.reported)
    and every at, part in now.parts {
      part == was.parts[at]
        or (part.carried_from is none
          and was.parts[at].carried_from is none
          and was.layout.components[at].jobs.has(job))
    }
}

// The row holds all that it did before and all that was `seen`, and nothing else.
spec fn has_merged(before: State, after: State, key: FileKey, seen: Coverage) -> Bool {
  after.saved_file(key) is some(now)
    and coverage.is_union(now, before.saved_file(key) else Coverage {}, seen)
}

pub fn merge_report(
  edit state: State,
  viewer: Viewer,
  id: Str,
  edit commit: Commit,
  job: Name,
  report: Report,
) {
  claim only_counts_differ(old commit, commit, job)

  // Each file that the job counts toward is merged into its row, and no other row changes.
  claim if succeeds {
    every key: FileKey {
      if key.0 == viewer.project_id()
          and key.1 == id
          and (old commit).part_for(job, key.3) == key.2
          and report.by_path().get(key.3) is some(seen) {
        has_merged(old state, state, key, seen)
      } else {
        identical(state.files.row(key), (old state).files.row(key))
      }
    }
  }

  claim if succeeds { growth.keeps_files(old state, state) }

  project = viewer.project_id()
  files = report.by_path()
  for path, seen in files {
    invariant only_counts_differ(old commit, commit, job)
    invariant every key: FileKey {
      if key.0 == project
          and key.1 == id
          and (old commit).part_for(job, key.3) == key.2
          and files.get(key.3) is some(done)
          and not _rest.has(key.3) {
        has_merged(old state, state, key, done)
      } else {
        identical(state.files.row(key), (old state).files.row(key))
      }
    }

    at = commit.part_for(job, path) else continue
    prove (old commit).part_for(job, path) == at
    merge_file(edit state, viewer, id, at, path, edit commit.parts[at], seen)
  }
}

fn merge_file(
  edit state: State,
  viewer: Viewer,
  id: Str,
  at: Int,
  path: Str,
  edit part: Part,
  seen: Coverage,
) {
  spec key = (viewer.project_id(), id, at, path)
  claim part.carried_from == old part.carried_from
  claim state.files.differs_only_at(old state.files, key)
  claim if succeeds { has_merged(old state, state, key, seen) }

  var merged = copy seen
  if viewer.file(state, id, at, path) is some(earlier) {
    part.tally = part.tally.minus(earlier.tally())
    merged = earlier.merged(seen)
  } else {
    part.files += 1
  }

  if merged.lines.size + merged.branches.size > max_lines_and_branches_in_file {
    fail error.new(413, "a file has too many lines and branches", code: "file_too_large")
  }

  prove coverage.is_union(merged, state.saved_file(key) else Coverage {}, seen)
  part.tally = part.tally.plus(merged.tally())
  project = viewer.project_id()
  state.files.put((project, id, at, path), Private(project, merged))
}

pub fn check_size(commit: Commit) {
  tally = commit.tally()
  if commit.parts.sum(part => part.files) > max_files_in_commit
      or tally.lines.total + tally.branches.total > max_lines_and_branches_in_commit {
    fail error.new(413, "this commit has too many files or lines", code: "commit_too_large")
  }
}
