// The plainest reasons to measure a component. The others are in endings.tests, renames.tests and
// merges.tests.
import server/scenarios { Reply }
import ./components { Component }
import ./scenes { edited, Merged, Posted, Team, with_server }
import ./teams { new_shop, readme_edit, shop_components }

// The commits whose results the shop's api and web have, or none for one that's measured.
fn sources(plan: Reply) -> List<Text?> {
  List.filled_by(plan.int_at("components.size"), at => {
    is_carried = plan.json_at("components.{at}").contains("carried_from")
    if is_carried { plan.text_at("components.{at}.carried_from") } else { none }
  })
}

// Posts a first commit, whose api finishes while its web waits for the job ui.
fn push_all_but_ui(shop: Team, id: Str) {
  expect shop.post(id, Posted {}).status() == 201
  for job in ["unit", "e2e"] { expect shop.report(id, job, []).status() == 201 }
}

test "a first commit expects every job, once" with scenarios {
  with_server(() => {
    expect new_shop("ann").post("a", Posted {}).json_at("missing_jobs") == `["unit","e2e","ui"]`
  })
}

test "an untouched component is carried from the commit that measured it" with scenarios {
  with_server(() => {
    shop = new_shop("ann")
    shop.push("a", Posted {})
    shop.push("b", Posted { parent: "a", changes: [edited("api/a.c")] })
    expect shop.read("b").json_at("expected_jobs") == `["unit","e2e"]`

    third = shop.post("c", Posted { parent: "b", changes: [readme_edit] })
    expect sources(third) == ["b", "a"] and third.json_at("missing_jobs") == "[]"
  })
}

test "a runner can ask for an untouched component to be measured" with scenarios {
  with_server(() => {
    shop = new_shop("ann")
    shop.push("a", Posted {})
    expect shop.post("b", Posted { parent: "a", rerun: ["web"] }).json_at("expected_jobs")
      == `["ui","e2e"]`
  })
}

test "partial results aren't carried" with scenarios {
  with_server(() => {
    shop = new_shop("ann")
    push_all_but_ui(shop, "a")
    expect sources(shop.post("b", Posted { parent: "a" })) == ["a", none]
  })
}

test "nothing is carried across a change of layout" with scenarios {
  with_server(() => {
    shop = new_shop("ann")
    shop.push("a", Posted {})
    shop.set_components(
      shop_components + [Component { name: "db", folder: "api/db", jobs: ["db"] }]
    )
    expect sources(shop.post("b", Posted { parent: "a" })) == [none, none, none]
  })
}

// A parent's id, and the diff from it.
type Link = (Text, List<FileChange>)

fn merge_of(first: Link, second: Link, rerun: [Text] = []) -> Posted {
  Posted {
    parent: first.0,
    changes: first.1,
    merged: Merged { parent: second.0, changes: second.1 },
    rerun,
  }
}

test "a merge measures what either parent is waiting for" with scenarios {
  with_server(() => {
    shop = new_shop("ann")
    push_all_but_ui(shop, "b")
    shop.push("a", Posted {})
    expect sources(shop.post("x", merge_of(("a", []), ("b", [])))) == ["a", none]
    expect sources(shop.post("y", merge_of(("b", []), ("a", [])))) == ["a", none]
  })
}

test "a component is carried from the earlier results only if the later ones don't fit"
    with scenarios {
  with_server(() => {
    shop = new_shop("ann")
    shop.push("b", Posted {})
    _ = shop.post("waiting", Posted {})
    for job in ["ui", "e2e"] { expect shop.report("waiting", job, []).status() == 201 }
    shop.set_components(shop_components.reversed())
    shop.push("reversed", Posted {})
    shop.set_components(shop_components)
    shop.push("a", Posted {})

    later: Link = ("a", [edited("api/a.c")])
    expect sources(shop.post("x", merge_of(later, ("b", [])))) == ["b", "a"]
    expect sources(shop.post("swapped", merge_of(("b", []), later))) == ["b", "a"]
    expect sources(shop.post("rerun", merge_of(later, ("b", []), ["api"]))) == [none, "a"]

    unfit = each<Link>(("b", [edited("api/b.c")]), ("waiting", []), ("reversed", []))
    expect sources(shop.post("unfit", merge_of(later, unfit))) == [none, "a"]
  })
}
