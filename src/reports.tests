test "a line or a branch that's listed twice counts once" {
  report = FileReport {
    path: "a.c",
    covered: [2, 1, 2],
    uncovered: [2, 3, 3],
    branches: [
      BranchReport { line: 2, index: 0, taken: true },
      BranchReport { line: 2, index: 0, taken: false },
    ],
  }

  expect report.coverage().lines == Map.of_pairs([(1, true), (2, true), (3, false)])
  expect report.coverage().branches == Map.of_pairs([((2, 0), true)])
}

test "a file that's listed twice is merged" {
  first = FileReport { path: "a.c", covered: [1], uncovered: [2] }
  second = FileReport { path: "a.c", covered: [2], uncovered: [1, 3] }
  files = Report { files: [first, second] }.by_path()
  expect files.size == 1
    and files.get("a.c")?.lines == Map.of_pairs([(1, true), (2, true), (3, false)])
}
