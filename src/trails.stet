// Following files and their lines through a run of commits, forward or back.
import ./diff { Diff }
import ./ranges { Gaps }

// How one commit moves a file's lines.
pub data Hop { from: Gaps, to: Gaps }

// Where a file ends up, and how its lines move on the way.
pub data Trail { path: Text, hops: List<Hop> = [] }

// Where a line ends up, or none if one of the commits doesn't keep it.
pub fn Trail.follow(self, line: Int) -> Int? {
  claim if @hops.is_empty() { result == line }
  claim if @hops.size == 1 { result == ranges.follow(line, @hops[0].from, @hops[0].to) }

  var at = line
  for done, hop in @hops {
    invariant if done == 0 { at == line }

    at = try ranges.follow(at, hop.from, hop.to)
  }

  at
}

type Fate = ends | becomes(Text, Hop)

// For each commit in turn, what happens to the files that it names.
pub type Journey { legs: List<Map<Text, Fate>> }

pub type Direction = forward | back

// `diffs` is oldest first, whichever way the journey goes.
pub fn Journey.new(diffs: [Diff], direction: Direction) -> Journey {
  var legs = diffs.map(changes => fates_in(changes, direction))
  if direction is :back { legs.reverse() }
  Journey { legs }
}

fn fates_in(changes: Diff, direction: Direction) -> Map<Text, Fate> {
  var fates = Map<Text, Fate>()
  for change in changes {
    var start = change.old_path(), end = change.new_path()
    var hop = Hop { from: Gaps(change.deleted), to: Gaps(change.inserted) }
    if direction is :back {
      swap(edit start, edit end)
      swap(edit hop.from, edit hop.to)
    }

    // Whatever had the name before is overwritten, unless another change moves it away.
    if end is some(name) and not fates.has(name) { fates[name] = :ends }
    if start is some(name) {
      fates[name] = if end is some(path) { :becomes(path, hop) } else { :ends }
    }
  }

  fates
}

// Returns none if the file isn't there at the other end.
pub fn Journey.trail(self, path: Str) -> Trail? {
  var trail = Trail { path }
  for fates in @legs {
    match fates.get(trail.path) else continue {
      :ends => return none
      :becomes(next, hop) => {
        trail.path = next
        trail.hops.push(hop)
      }
    }
  }

  trail
}

// The files that these commits added, edited or renamed, by the names that they end up with.
pub fn changed_files(diffs: [Diff]) -> List<Text> {
  var changed = Set<Text>()
  for changes in diffs {
    for change in changes {
      if change.old_path() is some(path) { _ = changed.swap_remove(path) }
    }

    for change in changes {
      if change.new_path() is some(path) { changed.add(path) }
    }
  }

  changed.keys()
}
