const nested: Layout = Layout {
  components: [
    Component {
      name: "api",
      folder: "src/api",
      jobs: ["unit"],
      watches: ["test/api", "deps.lock"],
    },
    Component { name: "core", folder: "src", jobs: ["unit"] },
  ],
}

test "a file belongs to the deepest component that holds it" {
  expect nested.owner("src/api/a.c") == 0
  expect nested.owner("src/api2/a.c") == 1
  expect nested.owner("docs/a.md") is none
}

test "a change touches the file's owner, and the components that watch it" {
  expect nested.touched_by(["src/api/a.c"]) == [true, false]
  expect nested.touched_by(["src/a.c", "docs/a.md"]) == [false, true]
  expect nested.touched_by([each("test/api/t.c", "deps.lock")]) == [true, false]
  expect nested.touched_by([]) == [false, false]
}

test "an ending spares only the component that lists it, in its folder and where it watches" {
  var layout = copy nested
  layout.components[0].unaffected_by = [".md", "/LICENSE"]
  layout.components[1].watches = ["src/api/docs"]
  expect layout.touched_by([
    each("src/api/a.md", "src/api/.md", "src/api/LICENSE", "test/api/a.md"),
  ]) == [false, false]
  expect layout.touched_by([each("src/a.md", "src/api/docs/a.md")]) == [false, true]
  expect layout.touched_by([each("src/api/a.MD", "src/api/a.md/b", "src/api/md"), "src/api/a.md"])
    == [true, false]
}

test "a layout that's ambiguous, or that could never be measured, is refused" {
  components = each(
    `{"name":"a","folder":"x","jobs":[]}`,
    `{"name":"a","folder":"x/","jobs":["j"]}`,
    `{"name":"a","folder":"x","jobs":["j"]},{"name":"a","folder":"y","jobs":["j"]}`,
    `{"name":"a","folder":"x","jobs":["j"]},{"name":"b","folder":"x","jobs":["j"]}`,
  )

  expect json.try_decode<Layout>("\{\"components\":[{components}]}") is none
}
