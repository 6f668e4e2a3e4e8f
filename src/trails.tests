import json

fn diffs_of(texts: [Str]) -> List<Diff> { texts.map(text => json.decode<Diff>(text)) }

test "a line is followed through edits and a rename, and back" {
  diffs = diffs_of([
    `[{"path":"a","inserted":[{"start":1,"count":10}]}]`,
    `[{"path":"other"}]`,
    `[{"path":"b","status":"renamed","from":"a","deleted":[{"start":9,"count":3}]}]`,
  ])

  forward = Journey(diffs, :forward).trail("a") else panic("it was only renamed")
  expect forward.path == "b" and forward.follow(1) is none and forward.follow(2) == 9

  back = Journey(diffs, :back).trail("b") else panic("it was only renamed")
  expect back.path == "a" and back.follow(8) is none and back.follow(9) == 2
  expect changed_files(diffs).sorted() == ["b", "other"]
}

test "two files that swap names keep their own lines" {
  diffs = diffs_of([
    `[{"path":"a","status":"renamed","from":"b"},{"path":"b","status":"renamed","from":"a"}]`,
  ])
  journey = Journey(diffs, each(Direction.all))
  expect journey.trail("a")?.path == "b" and journey.trail("b")?.path == "a"
  expect journey.trail("untouched")?.path == "untouched"
}

test "a new file has no link to an old one with the same name" {
  diffs = diffs_of(
    each<List<Str>>(
      [`[{"path":"a","status":"deleted"}]`, `[{"path":"a","status":"added"}]`],
      [`[{"path":"a","status":"added"},{"path":"a","status":"deleted"}]`],
      [`[{"path":"a","status":"added"}]`],
    )
  )

  expect Journey(diffs, each(Direction.all)).trail("a") is none
  expect changed_files(diffs) == ["a"]
}

test "a rename overwrites the file that had that name" {
  diffs = diffs_of([`[{"path":"a","status":"renamed","from":"b"}]`])
  expect Journey(diffs, :forward).trail("a") is none
  expect Journey(diffs, :back).trail("a")?.path == "b"
}
