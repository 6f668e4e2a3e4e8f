import ./coverage { Count }

fn lines(covered: Int, total: Int) -> Tally { Tally { lines: Count { covered, total } } }

const tree: List<FileTally> = [
  FileTally { path: "src/tiny.c", tally: lines(1, 1) },
  FileTally { path: "src/db/big.c", tally: lines(9, 90) },
  FileTally { path: "src/db/deep/x.c", tally: lines(0, 9) },
  FileTally { path: "src2/other.c", tally: lines(5, 5) },
]

test "a large file weighs more than a small one" {
  expect tally_within(tree, "src").lines.percent() == 10
  expect tally_within(tree, "") == lines(15, 105)
  expect tally_within(tree, "sr") == Tally {}
}

test "a folder lists what's directly inside it" {
  expect children(tree, "src") == Map.of_pairs([
    (Child { path: "src/tiny.c", is_folder: false }, lines(1, 1)),
    (Child { path: "src/db", is_folder: true }, lines(9, 99)),
  ])

  expect children(tree, "").keys().map(child => child.path) == ["src", "src2"]
  expect children(tree, "src/tiny.c").is_empty()
}
