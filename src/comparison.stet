// Comparing one file's coverage in two commits.
import json { Json }
import ./coverage { Coverage }
import ./ranges
import ./trails { Trail }

// Whether a line is new or edited. `back` is none if the whole file is.
fn is_changed(line: Int, back: Trail?) -> Bool { back?.follow(line) is none }

// The part of a file's coverage that's on changed lines.
pub fn on_changed_lines(now: Coverage, back: Trail?) -> Coverage {
  claim every line, _ in result.lines { now.lines.has(line) }
  claim every line, is_hit in now.lines {
    result.lines.get(line) == if is_changed(line, back) { some(is_hit) } else { none }
  }

  claim every branch, _ in result.branches { now.branches.has(branch) }
  claim every branch, is_hit in now.branches {
    result.branches.get(branch) == if is_changed(branch.0, back) { some(is_hit) } else { none }
  }

  var changed = copy now
  changed.lines.retain((line, _) => is_changed(line, back))
  changed.branches.retain((branch, _) => is_changed(branch.0, back))
  changed
}

pub data LostLine is Json { line: Int, was: Int }

// Many tools leave out a file that no test loads, so all of such a file is untested. A line that's
// missing from a file that was reported has stopped being code, as when a statement is rewrapped.
fn is_untested(now: Coverage?, line: Int) -> Bool {
  claim result == (now is none or now?.lines.get(line) == false)

  if now is some(file) { file.lines.get(line) == false } else { true }
}

// The lines that were covered, are still there, and are now untested.
pub fn lost_lines(base: Coverage, forward: Trail, now: Coverage?) -> List<LostLine> {
  claim every lost in result {
    base.lines.get(lost.was) == true
      and forward.follow(lost.was) == lost.line
      and is_untested(now, lost.line)
  }

  claim every was, was_hit in base.lines {
    if was_hit and forward.follow(was) is some(line) and is_untested(now, line) {
      result.has(LostLine { line, was })
    }
  }

  var lost = List<LostLine>()
  for was, was_hit in base.lines {
    if was_hit and forward.follow(was) is some(line) and is_untested(now, line) {
      lost.push(LostLine { line, was })
    }
  }

  lost
}

// The harm that the spec names. Insert any number of lines at any place, tested or not. If the old
// lines are as well tested as before, just further down, then nothing is lost.
pub proof fn inserting_code_loses_nothing(
  base: Coverage,
  forward: Trail,
  now: Coverage,
  new: ranges.Range,
) {
  require forward.hops.size == 1
  require forward.hops[0].from.ranges.is_empty() and forward.hops[0].to.ranges == [new]
  require every line, _ in base.lines { ranges.Line.of(line) is not none }
  require every line, was_hit in base.lines {
    if was_hit {
      now.lines.get(if line < new.start { line } else { line + new.count }) == true
    }
  }

  claim lost_lines(base, forward, now).is_empty()
}
