import server/scenarios
import ./scenes { deleted, file, Posted, with_server }
import ./teams { new_shop }

test "a folder adds up measured and carried files alike" with scenarios {
  with_server(() => {
    shop = new_shop("ann")
    shop.push("c1", Posted {}, [file("api/gone.c", "+"), file("web/w.js", "+--")])
    shop.push("c2", Posted { parent: "c1", changes: [deleted("api/gone.c")] }, [
      file("api/db/q.c", "+---"),
      file("api/db.c", "+"),
      file("api/db/r.c", "-"),
    ])

    top = shop.read("c2/folder")
    expect top.json_at("coverage.lines") == `{"covered":3,"total":9,"percent":33.33}`
    expect top.json_at("coverage.branches") == `{"covered":0,"total":0,"percent":null}`
    expect top.json_at("coverage") == shop.read("c2").json_at("coverage")
    expect top.text_at("children.1.path") == "web"

    db = shop.read("c2/folder?path=api/db")
    expect db.int_at("coverage.lines.total") == 5 and db.int_at("children.size") == 2
    expect shop.read("c2/file?path=web/w.js").json_at("uncovered") == "[2,3]"
    expect shop.read("c2/file?path=api/gone.c").status() == 404
    expect shop.read("c2/folder?path=api/").status() == 400
  })
}

test "a file shows its merged lines and branches, and says what's still to come" with scenarios {
  with_server(() => {
    shop = new_shop("ann")
    _ = shop.post("c1", Posted {})
    for (job, marks, index) in [("unit", "..+-", 1), ("e2e", "+.--", 0)] {
      var report = file("api/a.c", marks)
      report.branches.push(BranchReport { line: 3, index: u32(index), taken: job == "unit" })
      _ = shop.report("c1", job, [report])
    }

    shown = shop.read("c1/file?path=api/a.c")
    expect shown.json_at("covered") == "[1,3]" and shown.json_at("uncovered") == "[4]"
    expect shown.json_at("branches")
      == `[{"line":3,"index":0,"taken":false},{"line":3,"index":1,"taken":true}]`
    expect shown.json_at("missing_jobs") == `["ui"]`
  })
}
