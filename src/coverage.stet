// One file's coverage, how jobs' views of it are merged, and how it's counted.
import json { Json }

// A line, and which of its branches this is.
pub type Branch = (Int, Int)

// Every line and branch that a test could exercise, and whether any did.
pub data Coverage { lines: Map<Int, Bool> = Map(), branches: Map<Branch, Bool> = Map() }

// Records one job's view of a line or a branch. A miss never undoes a hit.
pub fn record<K: Key + Copy + Owned>(edit hits: Map<K, Bool>, key: K, is_hit: Bool) {
  claim hits.get(key) == (is_hit or (old hits).get(key) == true)
  claim every other: K { other == key or hits.get(other) == (old hits).get(other) }

  edit was_hit = hits.get_or_insert(key, false)
  if is_hit { was_hit = true }
}

spec fn either(a: Bool?, b: Bool?) -> Bool? {
  if a is none and b is none { none } else { a == true or b == true }
}

pub spec fn is_union(union: Coverage, a: Coverage, b: Coverage) -> Bool {
  (every line: Int {
    union.lines.get(line) == either(a.lines.get(line), b.lines.get(line))
  })
    and every branch: Branch {
      union.branches.get(branch) == either(a.branches.get(branch), b.branches.get(branch))
    }
}

pub fn Coverage.merged(take self, other: Coverage) -> Coverage {
  claim is_union(result, old self, other)

  var union = self
  for line, is_hit in other.lines { record(edit union.lines, line, is_hit) }
  for branch, is_hit in other.branches { record(edit union.branches, branch, is_hit) }
  union
}

pub proof fn order_of_jobs_is_ignored(so_far: Coverage, a: Coverage, b: Coverage) {
  claim so_far.merged(a).merged(b) == so_far.merged(b).merged(a)
}

pub proof fn a_second_job_with_the_same_lines_adds_nothing(so_far: Coverage, job: Coverage) {
  claim so_far.merged(job).merged(job) == so_far.merged(job)
}

pub fn Coverage.lines_where(self, is_hit: Bool) -> List<Int> {
  @lines.filter_map((line, was_hit) => if was_hit == is_hit { line } else { none }).sorted()
}

pub data Count { covered: Int = 0, total: Int = 0 } where 0 <= covered <= total

pub data Tally { lines: Count = Count {}, branches: Count = Count {} }

pub fn Coverage.tally(self) -> Tally {
  claim result.lines.total == @lines.size
  claim result.lines.covered == @lines.values().count(is_hit => is_hit)
  claim result.branches.total == @branches.size
  claim result.branches.covered == @branches.values().count(is_hit => is_hit)

  Tally {
    lines: Count { covered: @lines.count((_, is_hit) => is_hit), total: @lines.size },
    branches: Count { covered: @branches.count((_, is_hit) => is_hit), total: @branches.size },
  }
}

fn Count.plus(self, other: Count) -> Count {
  Count { covered: @covered + other.covered, total: @total + other.total }
}

pub fn Tally.plus(self, other: Tally) -> Tally {
  Tally { lines: @lines.plus(other.lines), branches: @branches.plus(other.branches) }
}

pub fn sum(tallies: [Tally]) -> Tally {
  claim result.lines.covered == tallies.sum(tally => tally.lines.covered)
  claim result.lines.total == tallies.sum(tally => tally.lines.total)
  claim result.branches.covered == tallies.sum(tally => tally.branches.covered)
  claim result.branches.total == tallies.sum(tally => tally.branches.total)

  var all = Tally {}
  for tally in tallies { all = all.plus(tally) }
  all
}

// Takes out a part that was added earlier.
pub fn Tally.minus(self, part: Tally) -> Tally {
  claim result.plus(part) == self

  Tally { lines: @lines.minus(part.lines), branches: @branches.minus(part.branches) }
}

fn Count.minus(self, part: Count) -> Count {
  Count { covered: @covered - part.covered, total: @total - part.total }
}

pub type Percent = Decimal(2) where 0 <= it <= 100

// This rounds down, so that 100 means every line. It's none if there's nothing to cover.
pub fn Count.percent(self) -> Percent? {
  claim (result is none) == (@total == 0)
  claim if result is some(percent) {
    percent.units * @total <= @covered * 10_000 < (percent.units + 1) * @total
  }

  if @total == 0 { none } else { Percent.units(@covered * 10_000 / @total) }
}

// A Count and a Tally as readers see them.
pub data Figure { covered: Int, total: Int, percent: Percent? }
pub Figure is Json { writes_null = true }
pub data Figures is Json { lines: Figure, branches: Figure }

pub fn Count.figure(self) -> Figure {
  claim result.covered == @covered and result.total == @total and result.percent == @percent()

  Figure { covered: @covered, total: @total, percent: @percent() }
}

pub fn Tally.figures(self) -> Figures {
  Figures { lines: @lines.figure(), branches: @branches.figure() }
}
