fn is_valid(changes: Str) -> Bool { json.try_decode<Diff>(changes) is not none }

test "two files may swap names, and a file may be replaced" {
  expect is_valid(
    `[{"path":"a","status":"renamed","from":"b"},{"path":"b","status":"renamed","from":"a"}]`
  )
  expect is_valid(`[{"path":"a","status":"deleted"},{"path":"a","status":"added"}]`)
}

test "a diff that contradicts itself is refused" {
  expect not is_valid(
    each(
      `[{"path":"a"},{"path":"a"}]`,
      `[{"path":"a"},{"path":"b","status":"renamed","from":"a"}]`,
      `[{"path":"a","status":"added"},{"path":"a","status":"renamed","from":"b"}]`,
      `[{"path":"a","status":"renamed"}]`,
      `[{"path":"a","from":"b"}]`,
      `[{"path":"a","inserted":[{"start":0,"count":1}]}]`,
    )
  )
}

test "a rename changes both paths" {
  expect changed_paths([FileChange { path: "b", status: :renamed, from: "a" }]) == ["b", "a"]
}
