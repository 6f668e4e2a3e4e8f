import server/scenarios { Reply }
import ./scenes { file, new_shop, with_server }

fn ids(page: Reply) -> List<Text> {
  List.filled_by(page.int_at("commits.size"), at => page.text_at("commits.{at}.id"))
}

test "history is newest first, in pages, for the project or for one ref" with scenarios {
  with_server(() => {
    shop = new_shop("ann")
    shop.measure("m", `{"ref":"main","changes":[]}`, [file("api/a.c", "+-")])
    shop.measure("z", `{"ref":"main2","parent":"m","changes":[]}`, [])
    shop.measure("a", `{"ref":"main","parent":"m","changes":[{"path":"api/t.c"}]}`, [
      file("api/a.c", "++"),
    ])

    url = "{shop.url}/commits"
    first = shop.maintainer.get("{url}?limit=2")
    expect ids(first) == ["a", "z"]
    expect ids(shop.maintainer.get("{url}?from={first.text_at("next")}")) == ["m"]

    on_main = shop.maintainer.get("{url}?ref=main")
    expect ids(on_main) == ["a", "m"]
    expect on_main.json_at("commits.0.coverage.lines.percent") == "100.00"
    expect on_main.json_at("commits.1.coverage.lines.percent") == "50.00"
  })
}
