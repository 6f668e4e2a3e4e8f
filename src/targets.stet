// The targets that maintainers set, and whether a commit meets them.
import json { Json }
import ./coverage { Count, Figure, Percent }
import ./folders { FileTally }
import ./paths { Ending, Folder }

pub data FolderTarget is Json { path: Folder, lines: Percent? = none, branches: Percent? = none }

// Files that a maintainer says are code.
pub data CodeFiles is Json { path: Folder, ending: Ending }

// A target that's left out isn't checked.
pub data Targets is Json {
  folders: List<FolderTarget> = [],
  changed_lines: Percent? = none,
  max_lost_lines: Size? = none,
  must_measure: List<CodeFiles> = [],
}
  where folders.size <= 500, "has more than 500 folders",
    must_measure.size <= 500, "has more than 500 entries in must_measure"

pub fn Targets.is_code(self, file: Str) -> Bool {
  claim result == any entry in @must_measure {
    paths.is_within(file, entry.path)
      and file.bytes.last_items(entry.ending.size) == entry.ending.bytes
  }

  @must_measure.any(entry => file.ends_with(entry.ending) and paths.is_within(file, entry.path))
}

pub data FolderCheck is Json { path: Text, target: Percent, actual: Figure, passed: Bool }
pub data ChangedCheck is Json { target: Percent, actual: Figure, passed: Bool }
pub data LostCheck is Json { target: Int, actual: Int, passed: Bool }
pub data UnmeasuredCheck is Json { actual: List<Text>, passed: Bool }

pub data Checks is Json {
  lines: List<FolderCheck>,
  branches: List<FolderCheck>,
  changed_lines: ChangedCheck?,
  lost_lines: LostCheck?,
  unmeasured_files: UnmeasuredCheck?,
}

pub fn Checks.all_passed(self) -> Bool {
  @lines.all(it => it.passed)
    and @branches.all(it => it.passed)
    and @changed_lines?.passed != false
    and @lost_lines?.passed != false
    and @unmeasured_files?.passed != false
}

// Exactly, with no rounding. So having nothing to cover reaches any target.
spec fn reaches(count: Count, target: Percent) -> Bool {
  count.covered * 10_000 >= target.units * count.total
}

// This goes by the percentage that a reader is shown, so the two never disagree.
fn is_met(count: Count, target: Percent) -> Bool {
  claim result == reaches(count, target)

  if count.percent() is some(percent) { percent >= target } else { true }
}

// A folder with no lines fails, or a misspelled path or an empty report would pass every target.
spec fn folder_passes(target: FolderTarget, tally: coverage.Tally) -> Bool {
  (if target.lines is some(percent) { tally.lines.total > 0 and reaches(tally.lines, percent) })
    and (if target.branches is some(percent) {
      tally.lines.total > 0 and reaches(tally.branches, percent)
    })
}

pub spec fn Targets.are_met(
  self,
  files: [FileTally],
  changed: Count,
  lost_lines: Int,
  unmeasured: [Text],
) -> Bool {
  (every target in @folders {
    folder_passes(target, folders.tally_within(files, target.path))
  })
    and (if @changed_lines is some(percent) { reaches(changed, percent) })
    and (if @max_lost_lines is some(most) { lost_lines <= most })
    and (every file in unmeasured { not @is_code(file) })
}

pub fn Targets.apply(
  self,
  files: [FileTally],
  changed: Count,
  lost_lines: Int,
  unmeasured: [Text],
) -> Checks {
  claim result.all_passed() == @are_met(files, changed, lost_lines, unmeasured)

  var lines = List<FolderCheck>(), branches = List<FolderCheck>()
  for done, folder in @folders {
    invariant (lines.all(it => it.passed) and branches.all(it => it.passed)) == every i in 0..done {
      folder_passes(@folders[i], folders.tally_within(files, @folders[i].path))
    }

    tally = folders.tally_within(files, folder.path)
    has_code = tally.lines.total > 0
    if folder.lines is some(target) {
      lines.push(check_folder(folder.path, has_code, tally.lines, target))
    }

    if folder.branches is some(target) {
      branches.push(check_folder(folder.path, has_code, tally.branches, target))
    }
  }

  Checks {
    lines,
    branches,
    changed_lines: @changed_lines.map(target => {
      ChangedCheck { target, actual: changed.figure(), passed: is_met(changed, target) }
    }),
    lost_lines: @max_lost_lines.map(target => {
      LostCheck { target, actual: lost_lines, passed: lost_lines <= target }
    }),
    unmeasured_files: @check_unmeasured(unmeasured),
  }
}

fn Targets.check_unmeasured(self, unmeasured: [Text]) -> UnmeasuredCheck? {
  if @must_measure.is_empty() { return none }
  actual = unmeasured.filter(file => @is_code(file)).sorted()
  UnmeasuredCheck { actual, passed: actual.is_empty() }
}

fn check_folder(path: Str, has_code: Bool, count: Count, target: Percent) -> FolderCheck {
  FolderCheck { path, target, actual: count.figure(), passed: has_code and is_met(count, target) }
}
