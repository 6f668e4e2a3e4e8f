test "a line that two jobs exercise counts once, and a miss doesn't undo a hit" {
  unit = Coverage { lines: Map.of_pairs([(1, true), (2, true), (3, false)]) }
  e2e = Coverage { lines: Map.of_pairs([(1, true), (2, false), (3, false), (9, true)]) }
  expect unit.merged(e2e).tally().lines == Count { covered: 3, total: 4 }
}

test "two jobs can each take one side of a condition" {
  unit = Coverage { branches: Map.of_pairs([((4, 0), true), ((4, 1), false)]) }
  e2e = Coverage { branches: Map.of_pairs([((4, 0), false), ((4, 1), true)]) }
  expect unit.tally().branches == Count { covered: 1, total: 2 }
  expect unit.merged(e2e).tally().branches == Count { covered: 2, total: 2 }
}

test "a percentage is never rounded up" {
  expect Count { covered: 99_999, total: 100_000 }.percent() == 99.99
  expect Count { covered: 7, total: 7 }.percent() == 100
  expect Count {}.percent() is none
}
