// Following a line through the ranges that a commit deleted and inserted.
//
// A commit keeps some of a file's lines, in their order. So the nth line outside the deleted ranges
// of the old file is the nth line outside the inserted ranges of the new one. That n is its rank.
import json { Json }

pub type Line = Int where 1 <= it <= 100_000_000

pub data Range is Json { start: Line, count: Line }

// The first line after the range.
fn Range.end(self) -> Int { @start + @count }

pub type Ranges = List<Range> where are_in_order(it), "must be in order, and mustn't overlap"

fn are_in_order(ranges: [Range]) -> Bool {
  every i in 1..ranges.size { ranges[i - 1].end() <= ranges[i].start }
}

pub spec fn holds(ranges: [Range], line: Int) -> Bool {
  any range in ranges { range.start <= line < range.start + range.count }
}

pub spec fn rank_of(ranges: [Range], line: Int) -> Int {
  line - ranges.sum(range => min(max(line - range.start, 0), range.count))
}

// Where a line is after these blocks have been inserted one by one, from the top.
pub spec fn pushed_down(blocks: [Range], line: Int) -> Int {
  last = blocks.last() else return line
  at = pushed_down(blocks[..blocks.size - 1], line)
  if at < last.start { at } else { at + last.count }
}

// Ranges that are ready to be searched, since a large file may have a great many.
pub type Gaps { pub readonly ranges: Ranges, kept_above: List<Int> }
  claim @kept_above.size == @ranges.size
  claim every i in 0..@ranges.size {
    @kept_above[i] == @ranges[i].start - 1 - @ranges[..i].sum(range => range.count)
  }

pub fn Gaps.new(ranges: Ranges) -> Gaps {
  claim result.ranges == ranges

  var kept_above = List<Int>(), skipped = 0
  for at, range in ranges {
    // `skipped` counts the lines in the ranges above this one.
    invariant skipped == ranges[..at].sum(range => range.count) and kept_above.size == at

    kept_above.push(range.start - 1 - skipped)
    skipped += range.count
  }

  Gaps { ranges, kept_above }
}

// Returns none if the line is inside a range.
fn Gaps.rank(self, line: Int) -> Int? {
  claim (result is none) == holds(@ranges, line)
  claim if result is some(rank) { rank == rank_of(@ranges, line) }

  passed = @ranges.partition_point(range => range.start <= line)
  proof between_ranges(@ranges, passed, line)
  if passed == 0 { return line }
  end = @ranges[passed - 1].end()
  if line < end { none } else { @kept_above[passed - 1] + 1 + line - end }
}

fn Gaps.line_with_rank(self, rank: Int) -> Int {
  claim not holds(@ranges, result) and rank_of(@ranges, result) == rank

  passed = @kept_above.partition_point(kept => kept < rank)
  line = if passed == 0 {
    rank
  } else {
    @ranges[passed - 1].end() + rank - 1 - @kept_above[passed - 1]
  }

  proof between_ranges(@ranges, passed, line)
  line
}

// Where a line is on the other side of a commit, or none if it isn't there. From the deleted ranges
// to the inserted ones this goes forward in time, and the other way round it goes back.
pub fn follow(line: Int, from: Gaps, to: Gaps) -> Int? {
  claim (result is none) == holds(from.ranges, line)
  claim if result is some(moved) {
    not holds(to.ranges, moved) and rank_of(to.ranges, moved) == rank_of(from.ranges, line)
  }

  claim if result is some(moved) { moved == pushed_down(to.ranges, rank_of(from.ranges, line)) }

  rank = try from.rank(line)
  moved = to.line_with_rank(rank)
  proof pushing_keeps_rank(to.ranges, rank)
  proof ranks_rise(to.ranges, moved, pushed_down(to.ranges, rank))
  proof ranks_rise(to.ranges, pushed_down(to.ranges, rank), moved)
  moved
}

// This guides the proof of `follow`, and checks `pushed_down` against `holds` and `rank_of`.
pub proof fn pushing_keeps_rank(ranges: [Range], rank: Int) {
  require every i in 1..ranges.size { ranges[i - 1].start + ranges[i - 1].count <= ranges[i].start }
  claim not holds(ranges, pushed_down(ranges, rank))
  claim rank_of(ranges, pushed_down(ranges, rank)) == rank

  if ranges.last() is some(last) {
    earlier = ranges[..ranges.size - 1]
    pushing_keeps_rank(earlier, rank)
  }
}

// A line that's past just the first `passed` ranges is in none, and is pushed down by just those.
proof fn between_ranges(ranges: [Range], passed: Int, line: Int) {
  require 0 <= passed <= ranges.size
  require every i in 1..ranges.size { ranges[i - 1].start + ranges[i - 1].count <= ranges[i].start }
  claim if (passed == 0 or ranges[passed - 1].start + ranges[passed - 1].count <= line)
      and (passed == ranges.size or line < ranges[passed].start) {
    not holds(ranges, line)
      and rank_of(ranges, line) == line - ranges[..passed].sum(range => range.count)
  }

  if ranges.size > 0 {
    if passed == 0 {
      between_ranges(ranges[1..], 0, line)
    } else {
      between_ranges(ranges[..ranges.size - 1], min(passed, ranges.size - 1), line)
    }
  }
}

// A line that's outside the ranges has a lower rank than every line below it.
pub proof fn ranks_rise(ranges: [Range], upper: Int, lower: Int) {
  require every i in 1..ranges.size { ranges[i - 1].start + ranges[i - 1].count <= ranges[i].start }
  claim if upper < lower and not holds(ranges, upper) {
    rank_of(ranges, upper) < rank_of(ranges, lower)
  }

  if ranges.last() is some(last) {
    earlier = ranges[..ranges.size - 1]
    ranks_rise(earlier, upper, min(lower, last.start))
    between_ranges(earlier, earlier.size, last.start)
  }
}

// Kept lines stay in order, so two of them never land on the same line.
pub proof fn keeps_order(upper: Int, lower: Int, from: Gaps, to: Gaps) {
  require upper < lower
  claim if follow(upper, from, to) is some(a) and follow(lower, from, to) is some(b) { a < b }

  ranks_rise(from.ranges, upper, lower)

  // If they had swapped places, so would their ranks.
  if follow(upper, from, to) is some(a) and follow(lower, from, to) is some(b) {
    ranks_rise(to.ranges, b, a)
  }
}

// Following a line there and back again gives the same line.
pub proof fn comes_back(line: Int, from: Gaps, to: Gaps) {
  claim if follow(line, from, to) is some(moved) { follow(moved, to, from) == line }

  if follow(line, from, to) is some(moved) and follow(moved, to, from) is some(back) {
    ranks_rise(from.ranges, line, back)
    ranks_rise(from.ranges, back, line)
  }
}
