// What a job posts.
import json { Json }
import ./coverage { Coverage }
import ./paths { FilePath }
import ./ranges { Line }

pub data BranchReport is Json { line: Line, index: u32, taken: Bool }

// `uncovered` has no default, because a runner that forgot it would show full coverage.
pub data FileReport is Json {
  path: FilePath,
  covered: List<Line>,
  uncovered: List<Line>,
  branches: List<BranchReport> = [],
}

pub data Report is Json { files: List<FileReport> }
  where files.size <= 10_000, "has more than 10,000 files"

// A tool may list a line twice, as for each use of a template. It's covered if any of those is.
pub fn FileReport.coverage(self) -> Coverage {
  claim every line: Line {
    (result.lines.get(line) == true) == @covered.has(line)
      and result.lines.has(line) == (@covered.has(line) or @uncovered.has(line))
  }

  var seen = Coverage {}
  for line in @covered { coverage.record(edit seen.lines, line, true) }
  for line in @uncovered { coverage.record(edit seen.lines, line, false) }
  for branch in @branches {
    coverage.record(edit seen.branches, (branch.line, Int(branch.index)), branch.taken)
  }

  seen
}

// A file that's listed several times is merged here, so that its saved row is only rewritten once.
pub fn Report.by_path(self) -> Map<Text, Coverage> {
  var files = Map<Text, Coverage>()
  for file in @files {
    edit seen = files.get_or_insert(file.path, Coverage {})
    seen = replace(edit seen, Coverage {}).merged(file.coverage())
  }

  files
}
