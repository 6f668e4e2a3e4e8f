// What a runner posts about a commit.
import json { Json }
import ./commits { CommitId }
import ./components { Name }
import ./diff { Diff }
import ./state { Ref }

const max_files_in_diff = 100_000

// A merge's second parent, and the diff from that.
pub data Merged is Json { parent: CommitId, changes: Diff }
  where changes.size <= max_files_in_diff, "changes more than 100,000 files"

pub data NewCommit is Json {
  parent: CommitId? = none,
  ref: Ref? = none,
  changes: Diff,
  rerun: List<Name> = [],
  merged: Merged? = none,
}
  where changes.size <= max_files_in_diff, "changes more than 100,000 files",
    rerun.size <= components.max_components, "reruns more components than a project can have",
    merged is none or (parent is not none and parent != merged?.parent),
    "has `merged` without a different `parent`",
    not diff.has_quoted_name(changes)
      and not (merged is some(it) and diff.has_quoted_name(it.changes)),
    "has a file's name in quotes, so send the name unquoted, as git diff -z prints it"
