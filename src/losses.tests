// Histories in which no test ever changes, so no line may count as lost. Unlike the model
// repository, these know nothing of when a component is carried.
import server/scenarios
import ./components { Component }
import ./diff { FileChange }
import ./reports { FileReport }
import ./scenes { added, deleted, file, Merged, Posted, renamed, Team, with_server }
import ./teams { api_without_docs, new_strict_team, web }

// Where a story's one file may be. Wherever that is, the jobs cover both of its lines.
table Spot     | path: Str {
  api_document | "api/a.md"
  api_other    | "api/b.md"
  api_code     | "api/a.c"
  web_document | "web/a.md"
  outside      | "docs/a.md"
}

// A late commit's jobs report after the merge has been posted.
data Step { spot: Spot?, reruns: Bool, is_late: Bool, has_other_components: Bool }

// A fork, its two children, and their merge.
data Story { steps: [Step; 4] }

const parents_of: List<List<Size>> = [[], [0], [0], [1, 2]]

fn Story.changes(self, from: Size, to: Size) -> List<FileChange> {
  match (@steps[from].spot, @steps[to].spot) {
    (some(was), some(now)) if was != now => [renamed(was.path, now.path)]
    (none, some(now)) => [added(now.path)]
    (some(was), none) => [deleted(was.path)]
    else => []
  }
}

fn Story.post(self, team: Team, name: Str, at: Size) {
  (step, parents) = (@steps[at], parents_of[at])
  var components: List<Component> = [api_without_docs, web]
  if step.has_other_components { components[0].unaffected_by = [".md", ".png"] }
  team.set_components(components)

  var posted = Posted { rerun: if step.reruns { ["api"] } else { [] } }
  if parents.get(0) is some(first) {
    posted = Posted { ..posted, parent: "{name}-{first}", changes: @changes(first, at) }
  }

  if parents.get(1) is some(second) {
    posted.merged = Merged { parent: "{name}-{second}", changes: @changes(second, at) }
  }

  expect team.post("{name}-{at}", posted).status() == 201
}

fn Story.run_jobs(self, team: Team, name: Str, at: Size) {
  files: List<FileReport> = if @steps[at].spot is some(spot) { [file(spot.path, "++")] } else { [] }
  shown = team.read("{name}-{at}")
  for job in 0..shown.int_at("missing_jobs.size") {
    expect team.report("{name}-{at}", shown.text_at("missing_jobs.{job}"), files).status() == 201
  }
}

test "a line that keeps its tests is never lost" (stories: [Story; 40]) with scenarios {
  set_time_limit(120s)
  with_server(() => {
    team = new_strict_team([api_without_docs, web])
    for number, story in stories {
      name = "s{number}"
      for at, step in story.steps {
        story.post(team, name, at)
        if not step.is_late { story.run_jobs(team, name, at) }
      }

      for at in 0..4 { story.run_jobs(team, name, at) }
      for (base, head) in [(0, 1), (0, 2), (0, 3), (1, 3), (2, 3)] {
        expect team.read("{name}-{head}/changes?base={name}-{base}").int_at("lost_lines") == 0
      }
    }
  })
}
