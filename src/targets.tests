import ./coverage { Tally }

fn passes(targets: Str, covered: Int, total: Int, lost_lines: Int = 0) -> Bool {
  count = Count { covered, total }
  files = [FileTally { path: "src/a.c", tally: Tally { lines: count } }]
  json.decode<Targets>(targets).apply(files, count, lost_lines, []).all_passed()
}

test "a target is met exactly, and a near miss isn't rounded up" {
  targets = each(`{"folders":[{"path":"src","lines":80}]}`, `{"changed_lines":80}`)
  expect passes(targets, 4, 5)
  expect not passes(targets, 799_999, 1_000_000)
}

test "a commit may change no code, and a folder may have no branches" {
  expect passes(`{"changed_lines":100}`, 0, 0)
  expect passes(`{"folders":[{"path":"","branches":100}]}`, 0, 5)
}

test "a folder with no measured lines fails" {
  expect not passes(`{"folders":[{"path":"scr","lines":1}]}`, 5, 5)
  expect not passes(`{"folders":[{"path":"","branches":1}]}`, 0, 0)
}

test "lost lines are limited only if a maintainer says so" {
  expect passes(`{}`, 0, 5, lost_lines: 3)
  expect passes(`{"max_lost_lines":3}`, 0, 5, lost_lines: 3)
  expect not passes(`{"max_lost_lines":2}`, 0, 5, lost_lines: 3)
}

test "a file is code if one entry has both its folder and its exact ending" {
  targets = json.decode<Targets>(
    `{"must_measure":[{"path":"src","ending":".c"},{"path":"web/app.js","ending":"s"}]}`
  )
  expect targets.is_code(each("src/a.c", "src/deep/a.c", "src/.c", "web/app.js"))
  expect not targets.is_code(
    each("srcx/a.c", "src/A.C", "src/a.cc", "src/a.c/b", "src/a.js", "a.c")
  )
}
