// Comparing one file's coverage in two commits.
import json { Json }
import ./coverage { Coverage }
import ./ranges
import ./trails { Hop, Trail }

// Whether a line is new or edited. `back` is none if the whole file is.
fn is_changed(line: Int, back: Trail?) -> Bool {
  claim result == not (back is some(trail) and trails.after_hops(trail.hops, line) is not none)

  back?.follow(line) is none
}

// The part of a file's coverage that's on changed lines.
pub fn on_changed_lines(now: Coverage, back: Trail?) -> Coverage {
  claim every line, _ in result.lines { now.lines.has(line) }
  claim every line, is_hit in now.lines {
    result.lines.get(line) == if is_changed(line, back) { some(is_hit) } else { none }
  }

  claim every branch, _ in result.branches { now.branches.has(branch) }
  claim every branch, is_hit in now.branches {
    result.branches.get(branch) == if is_changed(branch.0, back) { some(is_hit) } else { none }
  }

  var changed = copy now
  changed.lines.retain((line, _) => is_changed(line, back))
  changed.branches.retain((branch, _) => is_changed(branch.0, back))
  changed
}

pub data LostLine is Json { line: Int, was: Int }

// Many tools leave out a file or a function that no test uses, so what's missing is untested. But a
// line that's missing from an edited file has stopped being code, as when a statement is rewrapped.
fn is_untested(now: Coverage?, line: Int, is_edited: Bool) -> Bool {
  claim result
    == (now is none
      or now?.lines.get(line) == false
      or (now?.lines.get(line) is none and not is_edited))

  file = now else return true
  is_hit = file.lines.get(line) else return not is_edited
  not is_hit
}

pub spec fn is_lost(lost: LostLine, base: Coverage, forward: Trail, now: Coverage?) -> Bool {
  base.lines.get(lost.was) == true
    and trails.after_hops(forward.hops, lost.was) == lost.line
    and now?.lines.get(lost.line) != true
    and (not forward.is_edited() or now is none or now?.lines.get(lost.line) == false)
}

// The lines that were covered, are still there, and are now untested.
pub fn lost_lines(base: Coverage, forward: Trail, now: Coverage?) -> List<LostLine> {
  claim every lost: LostLine { result.has(lost) == is_lost(lost, base, forward, now) }

  // None is listed twice, by its old number or by its new one.
  claim every j in 0..result.size {
    every i in 0..j {
      result[i].was != result[j].was and result[i].line != result[j].line
    }
  }

  is_edited = forward.is_edited()
  var lost = List<LostLine>()
  for was, was_hit in base.lines {
    // This keeps the proof quick.
    invariant every it: LostLine {
      lost.has(it) == (not _rest.has(it.was) and is_lost(it, base, forward, now))
    }

    if was_hit and forward.follow(was) is some(line) and is_untested(now, line, is_edited) {
      prove every earlier in lost { earlier.line != line } by {
        trails.keeps_order(forward.hops, min(was, earlier.was), max(was, earlier.was))
      }

      lost.push(LostLine { line, was })
    }
  }

  lost
}

// The harm in a silent loss. If nobody edited a file, a line that was covered is still covered or
// is counted as lost, whatever the jobs now list.
pub proof fn an_unedited_file_hides_no_loss(
  base: Coverage,
  forward: Trail,
  now: Coverage?,
  line: Int,
) {
  require every hop in forward.hops { hop.from.ranges.is_empty() and hop.to.ranges.is_empty() }
  require base.lines.get(line) == true
  claim lost_lines(base, forward, now).has(LostLine { line, was: line })
    == (now?.lines.get(line) != true)

  only_inserting(forward.hops, line)
}

// Where a line is after commits that only insert code.
spec fn after_insertions(hops: [Hop], line: Int) -> Int {
  last = hops.last() else return line
  ranges.pushed_down(last.to.ranges, after_insertions(hops[..hops.size - 1], line))
}

// The harm that the spec names. Insert any number of blocks in each of any number of commits,
// tested or not. If the old lines are as well tested as before, just further down, then nothing is
// lost.
pub proof fn inserting_code_again_and_again_loses_nothing(
  base: Coverage,
  forward: Trail,
  now: Coverage,
) {
  require every hop in forward.hops { hop.from.ranges.is_empty() }
  require every was, was_hit in base.lines {
    if was_hit {
      any line, is_hit in now.lines { is_hit and line == after_insertions(forward.hops, was) }
    }
  }

  claim lost_lines(base, forward, now).is_empty()

  if lost_lines(base, forward, now).first() is some(lost) { only_inserting(forward.hops, lost.was) }
}

// This guides the two proofs above. With no deletions a line is only pushed down, and with no
// insertions either it stays put.
proof fn only_inserting(hops: [Hop], line: Int) {
  require every hop in hops { hop.from.ranges.is_empty() }
  claim trails.after_hops(hops, line) == after_insertions(hops, line)
  claim if hops.all(hop => hop.to.ranges.is_empty()) { trails.after_hops(hops, line) == line }

  if hops.size > 0 { only_inserting(hops[..hops.size - 1], line) }
}
