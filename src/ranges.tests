fn gaps(pairs: [(Line, Line)]) -> Gaps {
  Gaps(pairs.map(((start, count)) => Range { start, count }))
}

test "inserting lines moves those below, and leaves those above" {
  (deleted, inserted) = (gaps([]), gaps([(3, 2)]))
  expect [1, 2, 3, 4].map(line => follow(line, deleted, inserted)) == [1, 2, 5, 6]
  expect [2, 3, 4, 5].map(line => follow(line, inserted, deleted)) == [2, none, none, 3]
}

test "ranges that touch act as one" {
  expect follow(1, gaps([]), gaps([(1, 1), (2, 3), (5, 1)])) == 6
}

test "ranges that overlap or are out of order are refused" {
  expect Ranges.of([Range { start: 1, count: 3 }, Range { start: 3, count: 1 }]) is none
  expect Ranges.of([Range { start: 9, count: 1 }, Range { start: 3, count: 1 }]) is none
}

type Keystroke = keep | delete | insert

test "agrees with editing a file line by line" (script: List<Keystroke>) {
  var deleted = List<Range>(), inserted = List<Range>(), kept = List<(Int, Int)>()
  var old_line = 1, new_line = 1
  for step in script {
    match step {
      :keep => kept.push((old_line, new_line))
      :delete => add_line(edit deleted, old_line)
      :insert => add_line(edit inserted, new_line)
    }

    if step != :insert { old_line += 1 }
    if step != :delete { new_line += 1 }
  }

  (from, to) = (Gaps(deleted), Gaps(inserted))
  for line in 1..old_line {
    expect follow(line, from, to) == kept.first_where(it => it.0 == line)?.1
  }

  for line in 1..new_line {
    expect follow(line, to, from) == kept.first_where(it => it.1 == line)?.0
  }
}

fn add_line(edit ranges: List<Range>, line: Line) {
  if edit ranges.last() is some(last) and last.end() == line {
    last.count += 1
  } else {
    ranges.push(Range { start: line, count: 1 })
  }
}
