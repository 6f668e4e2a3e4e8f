import tasks
import server/scenarios
import ./scenes { edited, file, is_refused, Posted, with_quota }
import ./teams { api_without_docs, new_shop, new_strict_team, web }

test "a project stops at its quota, and others go on" with scenarios {
  with_quota(1, () => {
    (shop, other) = (new_shop("ann"), new_shop("bo"))
    large = List.filled_by(600, i => file("api/{"a".repeat(1_000)}{i}", "+"))
    for team in [shop, other] {
      _ = team.post("c1", Posted {})
      expect team.report("c1", "unit", large).status() == 201
    }

    expect shop.report("c1", "e2e", large).text_at("error") == "over_quota"
    expect shop.report("c1", "unit", large).status() == 200
    expect shop.read("c1").json_at("missing_jobs") == `["e2e","ui"]`

    changes = large.map(it => edited(it.path))
    expect shop.post("c2", Posted { changes }).text_at("error") == "over_quota"
    expect shop.read("c2").status() == 404
  })
}

const no_files = `{"files":[]}`

test "a project may upload exactly its quota" with scenarios {
  with_quota(1, () => {
    team = new_strict_team([api_without_docs, web])
    pages = List.filled_by(13_500, i => "\{\"path\":\"docs/page{i}.md\"}")
    body = "\{\"changes\":[{pages.join(",")}]}"
    expect body.size == 380_403
    expect team.upload("a", body).status() == 201
    expect team.upload("a", body).status() == 200
    expect team.upload("b", body).status() == 201
    expect is_refused(team.upload("c", body), "over_quota")

    expect is_refused(team.upload("a/jobs/unit", no_files.pad_end(239_195)), "over_quota")
    expect team.upload("a/jobs/unit", no_files.pad_end(239_194)).status() == 201
    expect team.upload("a/jobs/unit", no_files.pad_end(239_194)).status() == 200
    expect is_refused(team.upload("a/jobs/ui", no_files), "over_quota")

    scenarios.kill()
    scenarios.start(["PROJECT_QUOTA_MB=1"])
    expect is_refused(team.upload("a/jobs/ui", no_files), "over_quota")
  })
}

// Ways to write a list's item, whose sizes differ from what the server would write.
table Spelling | change: Str                      | report: Str {
  short        | `{"path":"api/a.c"}`             | `{"path":"api/a.c","covered":[1],"uncovered":[]}`
  full         | `{"path":"api/a.c","from":null}` | `{"path":"api/a.c","covered":[],"uncovered":[],"branches":[]}`
  escaped      | `{"path":"api\/\u00e9"}`         | `{"path":"api\/\u00e9","covered":[],"uncovered":[1]}`
  accented     | `{"path":"api/é"}`               | `{"path":"api/é","covered":[],"uncovered":[1]}`
}

type Slot = a | b | c
type Errand = commit | with_ref | report | unexpected_report

// With few commits, many of these are repeats, new refs or refusals.
data Sent { slot: Slot, errand: Errand, spelling: Spelling, spaces: u8 }

fn Sent.path_and_body(self) -> (Text, Text) {
  (id, change, files) = (@slot.name, @spelling.change, "\{\"files\":[{@spelling.report}]}")
  (path, body) = match @errand {
    :commit => ("{id}", "\{\"changes\":[{change}]}")
    :with_ref => ("{id}", "\{\"ref\":\"main\",\"changes\":[{change}]}")
    :report => ("{id}/jobs/unit", files)
    :unexpected_report => ("{id}/jobs/lint", files)
  }

  (path, body + " ".repeat(@spaces))
}

test "what's left of the quota is just what the accepted uploads didn't use" (uploads: [Sent; 20])
    with scenarios {
  with_quota(1, () => {
    team = new_strict_team([api_without_docs, web])
    var left = 1_000_000
    for upload in uploads {
      (path, body) = upload.path_and_body()
      reply = team.upload(path, body)
      expect not is_refused(reply, "over_quota")
      if reply.status() == 201 { left -= body.size }
    }

    // Either of these fits, but not both.
    last = `{"changes":[]}`
    expect is_refused(team.upload("last", last.pad_end(left + 1)), "over_quota")
    replies =
      simulate(only: [], () => tasks.map_index(2, i => team.upload("last{i}", last.pad_end(left))))
    expect replies.count(it => it.status() == 201) == 1
      and replies.count(it => is_refused(it, "over_quota")) == 1
  })
}
