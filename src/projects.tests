import tasks
import server/scenarios { anonymous }
import ./scenes { new_team, sign_up, with_server }
import ./teams { new_two_job_team }

test "someone who is signed in can create a project" with scenarios {
  with_server(() => {
    ann = sign_up("ann")
    expect ann.post("/projects", `{"name":"shop"}`).text_at("name") == "shop"
    expect ann.post("/projects", `{"name":" "}`).status() == 400
    expect anonymous().post("/projects", `{"name":"shop"}`).status() == 401
  })
}

test "projects come in pages" with scenarios {
  with_server(() => {
    ann = sign_up("ann")
    for name in ["a", "b"] {
      _ = ann.post("/projects", json.object().put("name", name).finish())
    }

    first = ann.get("/projects?limit=1")
    second = ann.get("/projects?limit=1&from={first.text_at("next")}")
    expect [first, second].all(page => page.int_at("projects.size") == 1)
    expect [first, second].map(page => page.text_at("projects.0.name")).sorted() == ["a", "b"]
    expect not second.body.contains(`"next"`)
  })
}

test "a page of projects or of commits has a limit of 1 to 200" with scenarios {
  with_server(() => {
    team = new_two_job_team()
    for (limit, status) in [(0, 400), (1, 200), (200, 200), (201, 400)] {
      expect team.maintainer.get("/projects?limit={limit}").status() == status
      expect team.maintainer.get("{team.url}/commits?limit={limit}").status() == status
    }
  })
}

test "a developer reads a project only while they belong to it, and can't manage it"
    with scenarios {
  with_server(() => {
    (team, bo) = (new_team("ann"), sign_up("bo"))
    members = "{team.url}/members"
    expect bo.get(members).status() == 404
    expect team.set_member("nobody", "developer").text_at("error") == "unknown_account"

    id = team.set_member("bo", "developer").text_at("id")
    expect bo.get(members).int_at("members.size") == 2
    expect bo.get("/projects").text_at("projects.0.role") == "developer"
    expect bo.post(members, `{"name":"bo","role":"maintainer"}`).status() == 403
    expect bo.delete("{members}/{id}").status() == 403

    expect team.maintainer.delete("{members}/{id}").status() == 204
    expect bo.get(members).status() == 404
    expect bo.get("/projects").int_at("projects.size") == 0
  })
}

test "when both maintainers step down at once, one stays" with scenarios {
  with_server(() => {
    (team, bo) = (new_team("ann"), sign_up("bo"))
    expect team.set_member("bo", "maintainer").status() == 200
    statuses = simulate(only: [], () => tasks.map_index(2, i => {
      if i == 0 { return team.set_member("ann", "developer").status() }
      bo.post("{team.url}/members", `{"name":"bo","role":"developer"}`).status()
    }))

    expect statuses.sorted() == [200, 409]
  })
}

test "a maintainer lists the components" with scenarios {
  with_server(() => {
    team = new_team("ann")
    url = "{team.url}/components"
    layout = `{"components":[{"name":"api","folder":"api","jobs":["unit"],"watches":[]}]}`
    expect team.configure("components", layout).status() == 200
    expect team.configure("components", layout.replace(`"unit"`, "")).status() == 400
    expect team.runner.get(url).body == layout.replace("[]", `[],"unaffected_by":[]`)
  })
}

test "a component is unaffected by up to 20 endings, each of 1 to 64 bytes" with scenarios {
  with_server(() => {
    team = new_team("ann")
    url = "{team.url}/components"
    layout = `
      {"components": [
        {"name": "api", "folder": "api", "jobs": ["unit"], "unaffected_by": ENDINGS},
        {"name": "web", "folder": "web", "jobs": ["ui"]}
      ]}
      `
    saved = team.configure("components", layout.replace("ENDINGS", `[".md",".png"]`))
    expect saved.json_at("components.0.unaffected_by") == `[".md",".png"]`
    expect saved.json_at("components.1.unaffected_by") == "[]"

    longest = List.filled_by(21, i => "{"ü".repeat(31)}{i.zero_pad(2)}")
    for bad in [`[""]`, "[\"{longest[0]}c\"]", json.encode(longest), `".md"`, "[1]", "null"] {
      expect team.configure("components", layout.replace("ENDINGS", bad)).status() == 400
      expect team.runner.get(url).body == saved.body
    }

    twenty = json.encode(copy longest[..20])
    expect team.configure("components", layout.replace("ENDINGS", twenty)).status() == 200
    expect team.runner.get(url).json_at("components.0.unaffected_by") == twenty
  })
}

test "a job whose name couldn't be in its report's URL is refused" with scenarios {
  with_server(() => {
    team = new_team("ann")
    for job in ["./gradlew test", "..\\test.bat", "cd a;..", ".", "unit\r", "\u{fffd}"] {
      expect team.set_only_job(job).status() == 400
    }

    for job in ["go test ./...", "test (linux/arm64, 3.12)", ".net", "100% #1?", "ü"] {
      expect team.set_only_job(job).status() == 200
    }
  })
}

test "a maintainer sets the targets" with scenarios {
  with_server(() => {
    team = new_team("ann")
    expect team.configure("targets", `{"changed_lines":87.5}`).status() == 200
    for bad in [`{"changed_lines":100.01}`, `{"max_lost_lines":-1}`, `{"changed":90}`] {
      expect team.configure("targets", bad).status() == 400
    }

    expect team.runner.get("{team.url}/targets").body
      == `{"folders":[],"changed_lines":87.50,"must_measure":[]}`
  })
}

test "must_measure has up to 500 entries, each with a folder and an ending of 1 to 64 bytes"
    with scenarios {
  with_server(() => {
    team = new_team("ann")
    longest = json.object().put("path", "src").put("ending", "ü".repeat(32)).finish()
    for (entries, status) in [
      (List.filled_by(500, _ => copy longest).join(","), 200),
      (List.filled_by(501, _ => copy longest).join(","), 400),
      (longest.replace("ü\"", "üc\""), 400),
    ] {
      expect team.configure("targets", "\{\"must_measure\":[{entries}]}").status() == status
    }

    for bad in [
      `[{"path":"src","ending":""}]`,
      `[{"path":"src/","ending":".c"}]`,
      `[{"path":"src"}]`,
      `[{"ending":".c"}]`,
      `[".c"]`,
      `null`,
    ] {
      expect team.configure("targets", "\{\"must_measure\":{bad}}").status() == 400
    }

    expect team.runner.get("{team.url}/targets").int_at("must_measure.size") == 500
  })
}
