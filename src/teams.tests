// Projects that the tests of routes start from.
import ./components { Component }
import ./diff { FileChange }
import ./reports { FileReport }
import ./scenes { edited, file, inserted, Merged, new_team, Posted, Team }

pub const api: Component = Component { name: "api", folder: "api", jobs: ["unit"] }
pub const web: Component = Component { name: "web", folder: "web", jobs: ["ui"] }

pub const shop_components: List<Component> = [
  Component { ..api, jobs: ["unit", "e2e"] },
  Component { ..web, jobs: ["ui", "e2e"] },
]

// A project with no targets and no commits, whose two components share the job e2e.
pub fn new_shop(name: Str) -> Team {
  team = new_team(name)
  team.set_components(shop_components)
  team
}

// A project with no commits, which allows no untested change and no lost line. All of those below
// start as this one.
pub fn new_strict_team(components: [Component]) -> Team {
  team = new_team("ann")
  team.set_components(components)
  team.set_targets(`{"changed_lines":100,"max_lost_lines":0}`)
  team
}

// The whole repository is one component. c1, on main, covers three of the four lines of src/a.c.
pub fn new_one_job_team() -> Team {
  team = new_strict_team([Component { name: "all", folder: "", jobs: ["unit"] }])
  team.push("c1", Posted { ref: "main" }, [file("src/a.c", "+++-")])
  team
}

pub const api_insertion: FileChange = inserted("api/a.c", 2)
pub const web_insertion: FileChange = inserted("web/w.js", 1)
pub const readme_edit: FileChange = edited("README.md")

// It has these commits:
//
//     m1 -- m2         main, where m2 adds an untested line to web
//       \-- p1 -- p2   pr/7, where p1 adds one to api and loses another, and p2 mends a typo
pub fn new_forked_team(m2_reports: Bool = true) -> Team {
  team = new_strict_team([api, web])
  team.push("m1", Posted { ref: "main" }, [file("api/a.c", "+++"), file("web/w.js", "+")])
  team.push("p1", Posted { parent: "m1", ref: "pr/7", changes: [api_insertion] }, [
    file("api/a.c", "+-++-"),
  ])
  team.push("p2", Posted { parent: "p1", ref: "pr/7", changes: [readme_edit] })
  expect team.post("m2", Posted { parent: "m1", ref: "main", changes: [web_insertion] }).status()
    == 201
  if m2_reports {
    expect team.report("m2", "ui", [file("web/w.js", "-+")]).status() == 201
  }

  team
}

// In that project, the commit that merges main into pr/7.
pub const merge_of_main: Posted = Posted {
  parent: "p2",
  changes: [web_insertion],
  merged: Merged { parent: "m2", changes: [api_insertion, readme_edit] },
}

pub const api_without_docs: Component = Component { ..api, unaffected_by: [".md"] }

// Only api is unaffected by documents. c1, on main, covers all but the last line of api/a.c.
pub fn new_two_job_team(more_components: [Component] = [], more_files: [FileReport] = []) -> Team {
  team = new_strict_team([api_without_docs, web] + more_components)
  team.push(
    "c1",
    Posted { ref: "main" },
    [file("api/a.c", "+++-"), file("web/w.js", "+")] + more_files,
  )
  team
}

// The same, but web's job also runs the examples in its handbook, web/h.md.
pub fn new_handbook_team() -> Team { new_two_job_team(more_files: [file("web/h.md", "++")]) }

pub const watching_api: Component = Component {
  ..api,
  watches: ["test"],
  unaffected_by: [".md", ".png"],
}

pub const watching_web: Component = Component { ..web, watches: ["api/docs"] }

// Each component watches a place outside its folder. c1, on main, is all covered.
pub fn new_watching_team(components: [Component] = [watching_api, watching_web]) -> Team {
  team = new_strict_team(components)
  team.push("c1", Posted { ref: "main" }, [file("api/a.c", "+++"), file("web/w.js", "+")])
  team
}

// The same, but the job unit also runs the examples in api/guide.md, which has results in c2.
pub fn new_team_with_examples() -> Team {
  team = new_watching_team()
  team.push("c2", Posted { parent: "c1", rerun: ["api"] }, with_guide("++-"))
  team
}

pub fn with_guide(marks: Str) -> List<FileReport> {
  [file("api/a.c", "+++"), file("api/guide.md", marks)]
}
