// What a commit did to each file.
import json { Json }
import ./paths { FilePath }
import ./ranges { Ranges }

pub type Status = modified | added | deleted | renamed

// `deleted` counts lines in the old file, and `inserted` in the new one. A line that was edited is
// in both. An added or a deleted file needs no ranges.
pub data FileChange is Json {
  path: FilePath,
  status: Status = :modified,
  from: FilePath? = none,
  deleted: Ranges = [],
  inserted: Ranges = [],
} where (status is :renamed) == (from is not none), "has `from` if it's renamed, and only then"

pub fn FileChange.old_path(self) -> FilePath? {
  if @status is :added { none } else { @from else @path }
}

pub fn FileChange.new_path(self) -> FilePath? {
  if @status is :deleted { none } else { @path }
}

pub type Diff = List<FileChange>
  where paths.are_distinct(it.filter_map(change => change.old_path()))
      and paths.are_distinct(it.filter_map(change => change.new_path())), "names a file twice"

// Git prints an unusual name in quotes, and that would be taken for a file outside every component.
// This isn't a rule of `Diff`, since older commits that have one still have to be read.
pub fn has_quoted_name(changes: [FileChange]) -> Bool {
  changed_paths(changes).any(path => path.starts_with(`"`) and path.ends_with(`"`))
}

// A rename touches both the place that the file left and the place that it went.
pub fn changed_paths(changes: [FileChange]) -> List<FilePath> {
  claim every change in changes {
    result.has(change.path) and if change.from is some(from) { result.has(from) }
  }

  claim every path in result {
    any change in changes { path == change.path or path == change.from }
  }

  changes.map(change => change.path) + changes.filter_map(change => change.from)
}
