import ./ranges { Gaps, Range }
import ./scenes { file }
import ./trails { Hop }

fn drawn(marks: Str) -> Coverage { file("a.c", marks).coverage() }

fn trail(from: [Range], to: [Range]) -> Trail {
  Trail { path: "a.c", hops: [Hop { from: Gaps(from), to: Gaps(to) }] }
}

const top_two: List<Range> = [Range { start: 1, count: 2 }]

test "untested code that's inserted above is changed, and nothing is lost" {
  (base, now) = (drawn("++-"), drawn("--++-"))
  expect lost_lines(base, trail([], top_two), now).is_empty()
  expect on_changed_lines(now, trail(top_two, [])) == drawn("--")
}

test "a line that moves and also loses its tests is lost" {
  expect lost_lines(drawn("++-"), trail([], top_two), drawn("+++--"))
    == [LostLine { line: 4, was: 2 }]
}

test "a line that's deleted, edited or no longer code isn't lost" {
  expect lost_lines(drawn("++-"), trail(top_two, []), drawn("-")).is_empty()
  expect lost_lines(drawn("++-"), trail(top_two, top_two), drawn("---")).is_empty()
  expect lost_lines(drawn("++-"), trail([], top_two), drawn("..+.-")).is_empty()
  expect lost_lines(drawn("--++-"), trail(top_two, []), drawn("+.-")).is_empty()
}

test "a covered line that's left out of an unedited file is lost" {
  expect lost_lines(drawn("++-"), trail([], []), drawn("+.-")) == [LostLine { line: 2, was: 2 }]
}

test "a file that drops out of the reports loses every covered line" {
  expect lost_lines(drawn("+-+"), trail([], []), none).map(lost => lost.line) == [1, 3]
}

test "all of a new file is changed" { expect on_changed_lines(drawn("+.-"), none) == drawn("+.-") }

test "a branch is changed if its line is" {
  now = Coverage { branches: Map.of_pairs([((2, 0), true), ((3, 0), false)]) }
  expect on_changed_lines(now, trail(top_two, [])).branches.keys() == [(2, 0)]
}
