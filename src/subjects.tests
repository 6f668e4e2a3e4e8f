import server/scenarios
import ./scenes { file, inserted, Posted, Team, with_server }
import ./teams { new_handbook_team, readme_edit }

// In pull request 1, p1 adds an untested line, and p2 mends a typo.
fn new_team_with_failing_pull() -> Team {
  team = new_handbook_team()
  changes = [inserted("api/a.c", 1, start: 5)]
  team.push("p1", Posted { parent: "c1", changes }, [file("api/a.c", "+++--")])
  team.push("p2", Posted { parent: "p1", changes: [readme_edit] })
  expect team.set_pull("1", "p2").status() == 201
  team
}

test "an empty or misspelled base is refused, and so is any for a pull request" with scenarios {
  with_server(() => {
    team = new_team_with_failing_pull()
    expect team.read("p2/verdict").text_at("status") == "passed"
    expect team.read("p2/verdict?base=c1").text_at("status") == "failed"
    expect team.read_pull("1/verdict").text_at("status") == "failed"
    for view in ["verdict", "changes"] {
      for query in ["base=", "base", "bsae=c1", "base=c1&x=1"] {
        expect team.read("p2/{view}?{query}").status() == 400
      }

      for query in ["base=c1", "base="] {
        expect team.read_pull("1/{view}?{query}").status() == 400
      }
    }
  })
}

test "routes that compare nothing ignore a parameter that they don't know" with scenarios {
  with_server(() => {
    team = new_team_with_failing_pull()
    for path in ["commits", "commits/p2", "commits/p2/folder", "pulls/1"] {
      expect team.maintainer.get("{team.url}/{path}?base=&x=1").body
        == team.maintainer.get("{team.url}/{path}").body
    }
  })
}

// What a script may put in a query, by design or by a slip, and the base that it asks for.
table Parameter | text: Str   | base: Str? {
  ancestor      | "base=c1"   | "c1"
  parent        | "base=p1"   | "p1"
  escaped       | "b%61se=c1" | "c1"
  empty         | "base="     | none
  blank         | "base=%20"  | none
  bare          | "base"      | none
  misspelled    | "bsae=c1"   | none
  capital       | "Base=c1"   | none
  listed        | "base[]=c1" | none
  doubled_mark  | "?base=c1"  | none
  escaped_sign  | "base%3Dc1" | none
  no_name       | "=c1"       | none
  only_value    | "c1"        | none
  bad_escape    | "%zz=c1"    | none
  other_empty   | "x="        | none
}

test "a comparison is against the base that its reader asked for, or is refused" with scenarios {
  with_server(() => {
    team = new_team_with_failing_pull()
    choices = Parameter.all.map(it => some(it)) + [none]
    for pair in choices.flat_map(first => choices.map(second => [first, second])) {
      query = pair.map(it => it?.text else "").join("&")
      asked = pair.filter_map(it => it)
      for view in ["verdict", "changes"] {
        of_commit = if asked is [only] { only.base } else if asked.is_empty() { "p1" } else { none }
        check_base(team.read("p2/{view}?{query}"), of_commit)
        check_base(team.read_pull("1/{view}?{query}"), if asked.is_empty() { "c1" } else { none })
      }
    }
  })
}

// The reply is a comparison with this base, or a refusal if there's none.
fn check_base(reply: scenarios.Reply, base: Str?) {
  expect reply.status() == if base is none { 400 } else { 200 }
  if base is some(id) { expect reply.text_at("base") == id }
}
