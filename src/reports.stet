// What a job posts.
import json { Json }
import ./coverage { Branch, Coverage }
import ./paths { ReportedPath }
import ./ranges { Line }

pub data BranchReport is Json { line: Line, index: u32, taken: Bool }

// `uncovered` has no default, because a runner that forgot it would show full coverage.
pub data FileReport is Json {
  path: ReportedPath,
  covered: List<Line>,
  uncovered: List<Line>,
  branches: List<BranchReport> = [],
}

pub data Report is Json { files: List<FileReport> }
  where files.size <= 10_000, "has more than 10,000 files"

spec fn FileReport.covers_line(self, line: Int) -> Bool {
  any it in @covered { it == line }
}

spec fn FileReport.lists_line(self, line: Int) -> Bool {
  @covers_line(line) or any it in @uncovered { it == line }
}

spec fn FileReport.takes_branch(self, branch: Branch) -> Bool {
  any it in @branches { it.line == branch.0 and it.index == branch.1 and it.taken }
}

spec fn FileReport.lists_branch(self, branch: Branch) -> Bool {
  any it in @branches { it.line == branch.0 and it.index == branch.1 }
}

// A tool may list a line twice, as for each use of a template. It's covered if any of those is.
pub fn FileReport.coverage(self) -> Coverage {
  claim every line: Int {
    result.lines.has(line) == @lists_line(line)
      and (result.lines.get(line) == true) == @covers_line(line)
  }

  claim every branch: Branch {
    result.branches.has(branch) == @lists_branch(branch)
      and (result.branches.get(branch) == true) == @takes_branch(branch)
  }

  var seen = Coverage {}
  for line in @covered { coverage.record(edit seen.lines, line, true) }
  for line in @uncovered { coverage.record(edit seen.lines, line, false) }
  for branch in @branches {
    coverage.record(edit seen.branches, (branch.line, Int(branch.index)), branch.taken)
  }

  seen
}

// `merged` has each line that's listed under this path, which is covered if any listing covers it.
spec fn has_lines_of(merged: Coverage, files: [FileReport], path: Str) -> Bool {
  every line: Int {
    merged.lines.has(line) == (any file in files { file.path == path and file.lists_line(line) })
      and (merged.lines.get(line) == true)
        == any file in files { file.path == path and file.covers_line(line) }
  }
}

spec fn has_branches_of(merged: Coverage, files: [FileReport], path: Str) -> Bool {
  every branch: Branch {
    merged.branches.has(branch)
        == (any file in files { file.path == path and file.lists_branch(branch) })
      and (merged.branches.get(branch) == true)
        == any file in files { file.path == path and file.takes_branch(branch) }
  }
}

// A file that's listed several times is merged here, so that its saved row is only rewritten once.
pub fn Report.by_path(self) -> Map<Text, Coverage> {
  claim every path: Text {
    result.has(path) == any file in @files { file.path == path }
  }

  claim every path, merged in result { has_lines_of(merged, @files, path) }
  claim every path, merged in result { has_branches_of(merged, @files, path) }

  var files = Map<Text, Coverage>()
  for done, file in @files {
    invariant every path: Text {
      files.has(path) == any it in @files[..done] { it.path == path }
    }

    invariant every path, merged in files { has_lines_of(merged, @files[..done], path) }
    invariant every path, merged in files { has_branches_of(merged, @files[..done], path) }

    edit seen = files.get_or_insert(file.path, Coverage {})
    seen = replace(edit seen, Coverage {}).merged(file.coverage())
  }

  files
}
