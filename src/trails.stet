// Following files and their lines through a run of commits, forward or back.
import ./diff { Diff, FileChange }
import ./paths { FilePath }
import ./ranges { Gaps }

// How one commit moves a file's lines.
pub data Hop { from: Gaps, to: Gaps }

// Where a file ends up, and how its lines move on the way.
pub data Trail { path: Text, hops: List<Hop> = [] }

// Whether any of the commits inserted or deleted a line. A rename alone isn't an edit.
pub fn Trail.is_edited(self) -> Bool {
  claim result == any hop in @hops { hop.from.ranges.size + hop.to.ranges.size > 0 }

  @hops.any(hop => not hop.from.ranges.is_empty() or not hop.to.ranges.is_empty())
}

// Where a line ends up, if each commit in turn closes up its deleted lines and inserts its new
// ones.
pub spec fn after_hops(hops: [Hop], line: Int) -> Int? {
  last = hops.last() else return line
  at = try after_hops(hops[..hops.size - 1], line)
  if ranges.holds(last.from.ranges, at) { return none }
  ranges.pushed_down(last.to.ranges, ranges.rank_of(last.from.ranges, at))
}

// Where a line ends up, or none if one of the commits doesn't keep it.
pub fn Trail.follow(self, line: Int) -> Int? {
  claim result == after_hops(@hops, line)

  var at = line
  for done, hop in @hops {
    invariant after_hops(@hops[..done], line) == at

    at = try ranges.follow(at, hop.from, hop.to)
  }

  at
}

// Through any number of commits, kept lines stay in order. So two never land on the same line.
pub proof fn keeps_order(hops: [Hop], upper: Int, lower: Int) {
  require upper < lower
  claim if after_hops(hops, upper) is some(a) and after_hops(hops, lower) is some(b) { a < b }

  if hops.last() is some(last) {
    earlier = hops[..hops.size - 1]
    keeps_order(earlier, upper, lower)
    if after_hops(earlier, upper) is some(a) and after_hops(earlier, lower) is some(b) {
      ranges.ranks_rise(last.from.ranges, a, b)
    }
  }
}

// `back` goes through the same commits as `forward`, but the other way.
pub spec fn retraces(back: [Hop], forward: [Hop]) -> Bool {
  back.size == forward.size and every i, hop in forward {
    back[back.size - 1 - i].from.ranges == hop.to.ranges
      and back[back.size - 1 - i].to.ranges == hop.from.ranges
  }
}

// Following a line through any number of commits and back again gives the same line.
pub proof fn comes_back(forward: [Hop], back: [Hop], line: Int) {
  require retraces(back, forward)
  claim if after_hops(forward, line) is some(moved) { after_hops(back, moved) == line }

  if forward.last() is some(last) and after_hops(forward, line) is some(moved) {
    earlier = forward[..forward.size - 1]
    comes_back(earlier, back[1..], line)
    starts_with_first_hop(back, moved)
    if after_hops(earlier, line) is some(at) {
      rank = ranges.rank_of(last.from.ranges, at)
      ranges.pushing_keeps_rank(last.to.ranges, rank)
      ranges.pushing_keeps_rank(last.from.ranges, rank)
      ranges.ranks_rise(last.from.ranges, at, ranges.pushed_down(last.from.ranges, rank))
      ranges.ranks_rise(last.from.ranges, ranges.pushed_down(last.from.ranges, rank), at)
    }
  }
}

proof fn starts_with_first_hop(hops: [Hop], line: Int) {
  require hops.size > 0
  claim if after_hops(hops[..1], line) is some(at) {
    after_hops(hops, line) == after_hops(hops[1..], at)
  }

  if hops.size > 1 { starts_with_first_hop(hops[..hops.size - 1], line) }
}

type Fate = ends | becomes(Text, Hop)

// For each commit in turn, what happens to the files that it names.
pub type Journey { legs: List<Map<Text, Fate>> }

pub type Direction = forward | back

spec fn name_before(change: FileChange) -> FilePath? {
  match change.status {
    :added => none
    :renamed => change.from
    :modified | :deleted => some(change.path)
  }
}

spec fn name_after(change: FileChange) -> FilePath? {
  if change.status is :deleted { none } else { some(change.path) }
}

// Whether a change takes the file that has this name, or leaves one there.
spec fn leaves(change: FileChange, direction: Direction, name: Str) -> Bool {
  if direction is :forward { name_before(change) == name } else { name_after(change) == name }
}

spec fn arrives(change: FileChange, direction: Direction, name: Str) -> Bool {
  if direction is :forward { name_after(change) == name } else { name_before(change) == name }
}

spec fn is_hop_of(hop: Hop, change: FileChange, direction: Direction) -> Bool {
  if direction is :forward {
    hop.from.ranges == change.deleted and hop.to.ranges == change.inserted
  } else {
    hop.from.ranges == change.inserted and hop.to.ranges == change.deleted
  }
}

// A file goes where a change takes it. It ends if that's nowhere, or if another takes its name.
spec fn is_fate(fate: Fate?, changes: [FileChange], direction: Direction, name: Str) -> Bool {
  is_taken = any change in changes { leaves(change, direction, name) }
  is_overwritten = any change in changes { arrives(change, direction, name) }
  nowhere: diff.Status = if direction is :forward { :deleted } else { :added }
  match fate {
    none => not is_taken and not is_overwritten
    some(:ends) => (is_overwritten and not is_taken)
      or any change in changes { leaves(change, direction, name) and change.status == nowhere }
    some(:becomes(next, hop)) => any change in changes {
      leaves(change, direction, name)
        and arrives(change, direction, next)
        and is_hop_of(hop, change, direction)
    }
  }
}

// `diffs` is oldest first, whichever way the journey goes.
pub fn Journey.new(diffs: [Diff], direction: Direction) -> Journey {
  claim result.legs.size == diffs.size
  claim every at, fates in result.legs {
    changes = diffs[if direction is :forward { at } else { diffs.size - 1 - at }]
    every name: Text { is_fate(fates.get(name), changes, direction, name) }
  }

  var legs = diffs.map(changes => fates_in(changes, direction))
  if direction is :back { legs.reverse() }
  Journey { legs }
}

fn fates_in(changes: Diff, direction: Direction) -> Map<Text, Fate> {
  claim every name: Text { is_fate(result.get(name), changes, direction, name) }

  var fates = Map<Text, Fate>()
  for done, change in changes {
    invariant every name: Text { is_fate(fates.get(name), changes[..done], direction, name) }

    var start = change.old_path(), end = change.new_path()
    var hop = Hop { from: Gaps(change.deleted), to: Gaps(change.inserted) }
    if direction is :back {
      swap(edit start, edit end)
      swap(edit hop.from, edit hop.to)
    }

    // Whatever had the name before is overwritten, unless another change moves it away.
    if end is some(name) and not fates.has(name) { fates[name] = :ends }
    if start is some(name) {
      fates[name] = if end is some(path) { :becomes(path, hop) } else { :ends }
    }
  }

  fates
}

// A file's name after these commits, and the hops that it has made.
spec fn traveled(legs: [Map<Text, Fate>], path: Text) -> (Text, [Hop])? {
  fates = legs.last() else return (path, [])
  (name, hops) = try traveled(legs[..legs.size - 1], path)
  match fates.get(name) {
    none => (name, hops)
    some(:ends) => none
    some(:becomes(next, hop)) => (next, hops + [hop])
  }
}

// Returns none if the file isn't there at the other end.
pub fn Journey.trail(self, path: Str) -> Trail? {
  claim (result is none) == (traveled(@legs, path) is none)
  claim if result is some(found) { traveled(@legs, path) == (found.path, found.hops) }

  var trail = Trail { path }
  for done, fates in @legs {
    invariant traveled(@legs[..done], path) == (trail.path, trail.hops)

    match fates.get(trail.path) else continue {
      :ends => return none
      :becomes(next, hop) => {
        trail.path = next
        trail.hops.push(hop)
      }
    }
  }

  trail
}

// Whether the last of these commits to name the file left it there.
pub spec fn is_changed_by(diffs: [Diff], name: Str) -> Bool {
  changes = diffs.last() else return false
  if any change in changes { name_after(change) == name } { return true }
  if any change in changes { name_before(change) == name } { return false }
  is_changed_by(diffs[..diffs.size - 1], name)
}

// The files that these commits added, edited or renamed, by the names that they end up with.
pub fn changed_files(diffs: [Diff]) -> List<Text> {
  claim every name: Text { result.has(name) == is_changed_by(diffs, name) }

  var changed = Set<Text>()
  for done, changes in diffs {
    invariant every name: Text { changed.has(name) == is_changed_by(diffs[..done], name) }

    for at, change in changes {
      invariant every name: Text {
        changed.has(name)
          == (is_changed_by(diffs[..done], name)
            and every it in changes[..at] { name_before(it) != name })
      }

      if change.old_path() is some(path) { _ = changed.swap_remove(path) }
    }

    spec kept = changed
    for at, change in changes {
      invariant every name: Text {
        changed.has(name) == (kept.has(name) or any it in changes[..at] { name_after(it) == name })
      }

      if change.new_path() is some(path) { changed.add(path) }
    }
  }

  changed.keys()
}
