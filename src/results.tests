import server/scenarios
import ./scenes { edited, file, Posted, with_quota, with_server }
import ./teams { new_shop, new_two_job_team }

test "jobs are merged as they report" with scenarios {
  with_server(() => {
    shop = new_shop("ann")
    _ = shop.post("c1", Posted {})
    expect shop.report("c1", "unit", [file("api/a.c", "++--")]).json_at("missing_jobs")
      == `["e2e","ui"]`
    _ = shop.report("c1", "e2e", [
      file("api/a.c", "+-+-"),
      file("web/w.js", "+-"),
      file("web/w.js", "-+"),
    ])
    expect shop.read("c1").int_at("coverage.lines.covered") == 5
    expect shop.read("c1").int_at("coverage.lines.total") == 6
    expect shop.read("c1").int_at("components.0.coverage.lines.covered") == 3
  })
}

test "a job counts only toward measured components that list it" with scenarios {
  with_server(() => {
    shop = new_shop("ann")
    shop.push("c1", Posted {}, [file("api/a.c", "+"), file("web/w.js", "+--")])
    _ = shop.post("c2", Posted { parent: "c1", changes: [edited("api/a.c")] })
    expect shop.report("c2", "ui", []).text_at("error") == "job_not_expected"

    files = [file("api/a.c", "+"), file("web/w.js", "+++"), file("vendor/v.c", "+")]
    for job in ["unit", "e2e"] {
      expect shop.report("c2", job, files).int_at("ignored_files") == 2
    }

    expect shop.read("c2").text_at("components.1.carried_from") == "c1"
    expect shop.read("c2").json_at("coverage") == shop.read("c1").json_at("coverage")
  })
}

// The quota has room for only one of the two reports.
test "a report with a file that's too large is refused whole, and costs nothing" with scenarios {
  set_time_limit(120s)
  with_quota(4, () => {
    team = new_two_job_team()
    _ = team.post("c2", Posted { parent: "c1", changes: [edited("api/a.c")] })
    small = file("api/a.c", "+++-")
    refusal = team.report("c2", "unit", [small, file("api/big.c", "+".repeat(500_001))])
    expect refusal.status() == 413 and refusal.text_at("error") == "file_too_large"
    expect team.read("c2").json_at("missing_jobs") == `["unit"]`
    expect team.read("c2/file?path=api/a.c").status() == 404

    expect team.report("c2", "unit", [small, file("api/big.c", "+".repeat(500_000))]).status()
      == 201
    expect team.read("c2").int_at("coverage.lines.total") == 500_005
  })
}
