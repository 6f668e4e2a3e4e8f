// The targets that maintainers set, and whether a commit meets them.
import json { Json }
import ./coverage { Count, Figure, Percent }
import ./folders { FileTally }
import ./paths { Folder }

pub data FolderTarget is Json { path: Folder, lines: Percent? = none, branches: Percent? = none }

// A target that's left out isn't checked.
pub data Targets is Json {
  folders: List<FolderTarget> = [],
  changed_lines: Percent? = none,
  max_lost_lines: Size? = none,
} where folders.size <= 500, "has more than 500 folders"

pub data FolderCheck is Json { path: Text, target: Percent, actual: Figure, passed: Bool }
pub data ChangedCheck is Json { target: Percent, actual: Figure, passed: Bool }
pub data LostCheck is Json { target: Int, actual: Int, passed: Bool }

pub data Checks is Json {
  lines: List<FolderCheck>,
  branches: List<FolderCheck>,
  changed_lines: ChangedCheck?,
  lost_lines: LostCheck?,
}

pub fn Checks.all_passed(self) -> Bool {
  @lines.all(it => it.passed)
    and @branches.all(it => it.passed)
    and @changed_lines?.passed != false
    and @lost_lines?.passed != false
}

// Exactly, with no rounding. So having nothing to cover reaches any target.
spec fn reaches(count: Count, target: Percent) -> Bool {
  count.covered * 10_000 >= target.units * count.total
}

// This goes by the percentage that a reader is shown, so the two never disagree.
fn is_met(count: Count, target: Percent) -> Bool {
  claim result == reaches(count, target)

  if count.percent() is some(percent) { percent >= target } else { true }
}

// A folder with no lines fails, or a misspelled path or an empty report would pass every target.
spec fn folder_passes(target: FolderTarget, tally: coverage.Tally) -> Bool {
  (if target.lines is some(percent) { tally.lines.total > 0 and reaches(tally.lines, percent) })
    and (if target.branches is some(percent) {
      tally.lines.total > 0 and reaches(tally.branches, percent)
    })
}

pub spec fn Targets.are_met(self, files: [FileTally], changed: Count, lost_lines: Int) -> Bool {
  (every target in @folders {
    folder_passes(target, folders.tally_within(files, target.path))
  })
    and (if @changed_lines is some(percent) { reaches(changed, percent) })
    and (if @max_lost_lines is some(most) { lost_lines <= most })
}

pub fn Targets.apply(self, files: [FileTally], changed: Count, lost_lines: Int) -> Checks {
  claim result.all_passed() == @are_met(files, changed, lost_lines)

  var lines = List<FolderCheck>(), branches = List<FolderCheck>()
  for done, folder in @folders {
    invariant (lines.all(it => it.passed) and branches.all(it => it.passed)) == every i in 0..done {
      folder_passes(@folders[i], folders.tally_within(files, @folders[i].path))
    }

    tally = folders.tally_within(files, folder.path)
    has_code = tally.lines.total > 0
    if folder.lines is some(target) {
      lines.push(check_folder(folder.path, has_code, tally.lines, target))
    }

    if folder.branches is some(target) {
      branches.push(check_folder(folder.path, has_code, tally.branches, target))
    }
  }

  Checks {
    lines,
    branches,
    changed_lines: @changed_lines.map(target => {
      ChangedCheck { target, actual: changed.figure(), passed: is_met(changed, target) }
    }),
    lost_lines: @max_lost_lines.map(target => {
      LostCheck { target, actual: lost_lines, passed: lost_lines <= target }
    }),
  }
}

fn check_folder(path: Str, has_code: Bool, count: Count, target: Percent) -> FolderCheck {
  FolderCheck { path, target, actual: count.figure(), passed: has_code and is_met(count, target) }
}
