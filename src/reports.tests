test "a line or a branch that's listed twice counts once" {
  report = FileReport {
    path: "a.c",
    covered: [2, 1, 2],
    uncovered: [2, 3, 3],
    branches: [
      BranchReport { line: 2, index: 0, taken: true },
      BranchReport { line: 2, index: 0, taken: false },
    ],
  }

  expect report.coverage().lines == Map.of_pairs([(1, true), (2, true), (3, false)])
  expect report.coverage().branches == Map.of_pairs([((2, 0), true)])
}
