# Test Coverage History

An HTTP service that merges line and branch coverage from parallel test jobs, and tracks it across commits. It tells newly untested code, and lines that lost their tests, from lines that merely moved. NOTES.md has the rules that must always hold, and the finer ones.

## Running it
    stet build
    tmp/main

It listens on `HOST`:`PORT` (127.0.0.1:8080), and keeps its data in the folder `DATA` (data). `PROJECT_QUOTA_MB` (100000) is how much one project may upload in all, in millions of bytes. A new commit or report costs exactly the bytes of its body as sent, and gets 409 `over_quota` if that would take the project past its quota. Repeats, refusals and new refs cost nothing.

Run it where only people who trust each other can reach it. Anyone who can reach it may sign up, and it isn't built to withstand a hostile account.

## A tour
This is a shell session. A maintainer creates a project, lists its components, sets targets and makes a key for CI.

```sh
S=http://127.0.0.1:8080
field() { python3 -c "import json, sys; print(json.load(sys.stdin)['$1'])"; }

TOKEN=$(curl -s $S/join --json '{"name": "ann", "password": "a long password"}' | field token)
ann() { curl -s -H "Authorization: Bearer $TOKEN" "$@"; echo; }
P=$S/projects/$(ann $S/projects --json '{"name": "shop"}' | field id)

ann -X PUT $P/components --json '{"components": [
  {"name": "api", "folder": "api", "jobs": ["unit", "e2e"], "watches": ["test/api"],
    "unaffected_by": [".md", ".png"]},
  {"name": "web", "folder": "web", "jobs": ["ui"]}]}'
ann -X PUT $P/targets --json '{"folders": [{"path": "api", "lines": 60}],
  "changed_lines": 80, "max_lost_lines": 0,
  "must_measure": [{"path": "api", "ending": ".py"}, {"path": "web", "ending": ".js"}]}'

KEY=$(ann $P/keys --json '{"label": "CI"}' | field key)
ci() { curl -s -H "Authorization: Bearer $KEY" -X PUT "$@"; echo; }
```

CI posts a commit, and the reply's `expected_jobs` says what to run. Each job then reports.

```sh
ci $P/commits/c1 --json '{"ref": "main", "changes": []}'
ci $P/commits/c1/jobs/unit --json '{"files": [{"path": "api/cart.py", "covered": [1, 2], "uncovered": [3],
  "branches": [{"line": 2, "index": 0, "taken": true}, {"line": 2, "index": 1, "taken": false}]}]}'
ci $P/commits/c1/jobs/e2e --json '{"files": [{"path": "api/cart.py", "covered": [1, 3], "uncovered": [2]}]}'
ci $P/commits/c1/jobs/ui --json '{"files": [{"path": "web/app.js", "covered": [1], "uncovered": [2]}]}'
```

The next commit inserts two lines at the top of a file. It doesn't touch web, which is carried forward.

```sh
ci $P/commits/c2 --json '{"parent": "c1", "ref": "main",
  "changes": [{"path": "api/cart.py", "inserted": [{"start": 1, "count": 2}]}]}'
ci $P/commits/c2/jobs/unit --json '{"files": [{"path": "api/cart.py", "covered": [1, 3, 4], "uncovered": [2, 5]}]}'
ann $P/commits/c2/verdict  # pending, since e2e hasn't reported
ci $P/commits/c2/jobs/e2e --json '{"files": []}'

ann $P/commits/c2/changes  # Line 2 is new and untested. Line 5, which was line 3, lost its test.
ann $P/commits/c2/verdict  # failed
ann "$P/commits/c2/folder?path=api"
ann "$P/commits?ref=main"
```

A typo in api's README needs no job, since api is `unaffected_by` files that end in `.md`.

```sh
ci $P/commits/d1 --json '{"parent": "c2", "changes": [{"path": "api/README.md"}]}'
ann $P/commits/d1/verdict  # passed, with api carried from c2
```

Many tools leave out a file that no test loads, so it has no lines to miss a target with. `must_measure` catches it, and lets the notes beside it through.

```sh
ci $P/commits/c3 --json '{"parent": "c2", "ref": "pr/1", "changes": [
  {"path": "web/refund.js", "status": "added"}, {"path": "web/NOTES.md", "status": "added"}]}'
ci $P/commits/c3/jobs/ui --json '{"files": [{"path": "web/app.js", "covered": [1], "uncovered": [2]}]}'
ann $P/commits/c3/verdict  # failed, with web/refund.js in unmeasured_files
```

`must_measure` reaches neither a file that's outside every component, nor one that's reported with no lines.

A commit's verdict looks only at its parent. A pull request's covers everything since it forked from its target, so a second push doesn't hide the first.

```sh
NEW='{"path": "web/app.js", "inserted": [{"start": 3, "count": 1}]}'
ci $P/commits/p1 --json '{"parent": "c2", "ref": "pr/7", "changes": ['"$NEW"']}'
ci $P/commits/p1/jobs/ui --json '{"files": [{"path": "web/app.js", "covered": [1], "uncovered": [2, 3]}]}'
ci $P/pulls/7 --json '{"head": "p1", "into": "main"}'  # Its base is c2.

TYPO='{"path": "README.md"}'
ci $P/commits/p2 --json '{"parent": "p1", "ref": "pr/7", "changes": ['"$TYPO"']}'
ci $P/pulls/7 --json '{"head": "p2", "into": "main"}'
ann $P/commits/p2/verdict  # passed
ann $P/pulls/7/verdict     # failed, for line 3 of web/app.js
```

Main then gains an untested line of its own, and is merged into the pull request. The merge is posted with the diff from each parent. It needs no job, since api is carried from c4 and web from p1.

```sh
MAIN='{"path": "api/cart.py", "inserted": [{"start": 6, "count": 1}]}'
ci $P/commits/c4 --json '{"parent": "c2", "ref": "main", "changes": ['"$MAIN"']}'
ci $P/commits/c4/jobs/unit --json '{"files": [{"path": "api/cart.py", "covered": [1, 2, 3, 4, 5], "uncovered": [6]}]}'
ci $P/commits/c4/jobs/e2e --json '{"files": []}'

ci $P/commits/p3 --json '{"parent": "p2", "ref": "pr/7", "changes": ['"$MAIN"'],
  "merged": {"parent": "c4", "changes": ['"$NEW, $TYPO"']}}'
ci $P/pulls/7 --json '{"head": "p3", "into": "main"}'  # Its base is now c4.
ann $P/pulls/7/changes  # Line 3 of web/app.js is still untested, and main's line isn't counted.
```

## Routes
`POST /join` and `POST /login` take a `name` and a `password`, and give a `token`. `POST /logout` ends it. `POST /projects` creates a project, and `GET /projects` lists yours. The rest are under `/projects/ID`.

| Route | Who | What it does |
|-|-|-|
| `GET` | all | The project's name, and your role |
| `GET /members` | people | Lists its people |
| `POST /members`, `DELETE /members/ID` | maintainers | Gives `name` the `role` of maintainer or developer, or removes someone |
| `POST /keys`, `GET /keys`, `DELETE /keys/ID` | maintainers | Manages runners' keys. Ten minutes after logging in, making one takes your `password` |
| `GET`, `PUT /components` | all read, maintainers set | Each has a `name`, a `folder` ("" is the top), its `jobs`, other places that it `watches`, and the file endings that it's `unaffected_by` |
| `GET`, `PUT /targets` | all read, maintainers set | Percentages for `folders` (`path`, `lines`, `branches`) and `changed_lines`, `max_lost_lines`, and which changed files a job `must_measure` (`path`, and an `ending` of 1 to 64 bytes) |
| `PUT /commits/C` | runners | Posts a commit's `changes`, with an optional `parent`, `merged`, `ref`, and components to `rerun` though untouched |
| `PUT /commits/C/jobs/JOB` | runners | Posts a job's report. Write a slash in its name as %2F |
| `GET /commits?ref=`, `GET /commits/C` | all | Totals and missing jobs, newest first. Pass a page's `next` as `from`, and its size as `limit` |
| `GET /commits/C/folder?path=` | all | A folder's figures, and those of what's directly inside it |
| `GET /commits/C/file?path=` | all | A file's merged lines and branches |
| `GET /commits/C/changes?base=` | all | Coverage of changed lines, and lost lines, since the parent or the ancestor `base` |
| `GET /commits/C/verdict?base=` | all | `pending` with the jobs that it's `waiting_for`, or `passed` or `failed` with its `checks` |
| `PUT /pulls/N` | runners | Sets a pull request's `head`, and the ref that it goes `into`. N is spelled like a commit's id |
| `GET /pulls/N` | all | Its `id`, `head`, `into` and `base` |
| `GET /pulls/N/changes`, `GET /pulls/N/verdict` | all | The head's changes or verdict against that base, with `head` added |

Leave `base` out to compare a commit with its parent. A commit's changes and verdict get 400 for an empty `base`, or for any other query parameter. A pull request's get 400 for any parameter.

A component's `unaffected_by` has up to 20 endings of 1 to 64 bytes, which match exactly, so `.md` doesn't match `NOTES.MD`. It's empty if it's left out. Adding, editing or deleting a file with one of them doesn't touch that component, whether the file is in its folder or in a place that it watches, and in either of a merge's diffs.
- Each of a renamed file's two names is judged by itself, and each component goes by its own list. But a commit measures a component if either diff renames a file into it, from a path that it doesn't own, to a name that it's unaffected by. That holds whether or not the file has results.
- The component is then carried on the usual conditions, and `rerun` still has it measured.
- The file still counts as changed for `unmeasured_files` and `must_measure`.
- Changing a list is a change to the components, so the next commit measures all of them.
- A file that either parent has results for touches the component that owns it, whatever its ending, since those results would no longer fit it. That holds even if it was reported with no lines. So list only endings that your jobs don't report on.

A merge's post has `merged`, with its second `parent` and the `changes` from that, and the commit then shows `merged_parent`. Ancestors are reached through either. A comparison follows the diffs along the shortest way to its base, and takes the first parent where equally short ways part.

A merge can carry a component from either parent, on the same conditions. If both could give it, it carries the later results, going by the first posts of the commits that measured them. Carried results, even the later ones, may still miss a change that nothing watches, such as a test that the other side gained, whose lines then show as lost. The remedy is to post the merge with `rerun`. If a parent with the same components is still waiting for a component, the merge measures it, even where the other parent could give it.

Carried results may also lack a file that a job reports on though its ending is listed. Say that a document is added with no job, main then reruns its component and covers it, and a pull request edits it and merges main. Only the older results fit that merge, so the document's lines show as lost. The remedy is `rerun` here too.

A commit is *on* a ref if it has that ref, or is an ancestor of one that does. When a pull request gets a new head or target, its base becomes the fork point: of the head's ancestors that are on the target, the one whose first post came last. Sending the saved head and target again keeps the saved base, even after a merge. Otherwise the first of these that applies gets 409, and changes nothing:
- `unknown_head`: the head hasn't been posted.
- `stale_head`: it was first posted before the saved head, and the body doesn't have `"force": true`.
- `already_merged`: it's on the target.
- `no_fork_point`: there's none, or it's more than 1,000 steps from the head.

A pull request that has been merged still takes a new head. Its base is then the new fork point, so it's judged on the later work alone, and may pass where it had failed. With the same head, the last target that's sent stands, even if a slow pipeline sent it.

After a fast-forward merge, post the same commit with its new `ref`. It gets 200, and no job has to report again. A commit's `refs` lists them in the order that they came, and its `ref` stays as first posted. It's in each of their histories, placed by when it was first posted. It has up to 20 refs, and one more gets 409 `too_many_refs`.

A change has a `path` and a `status`, which is `modified` (the default), `added`, `deleted`, or `renamed` with a `from`. Its `deleted` ranges count lines in the old file and its `inserted` ranges in the new one, from 1, as the hunks of `git diff -U0` do. List them in order, and leave out empty ones.

Send each name plainly. By default git prints `api/café.c` as `"api/caf\303\251.c"`, and a commit gets 400 if a `path` or `from` in either diff begins and ends with a double quote. `git diff -z --name-status` prints every name plainly. The headers of `git diff -U0` don't heed `-z`, and `git -c core.quotePath=false` still quotes a name there if it has a double quote, a backslash or a control character. Any other misspelled path, such as `b/api/a.c` or `api\a.c`, is taken for a different file, so the real one's change may go unmeasured.

Have runners list a file's `uncovered` lines as well as its `covered` ones, since a line that isn't listed counts toward no percentage. A covered line that the reports now leave out is lost, if no commit since the base inserted or deleted a line in its file. So changing a tool or a build flag can show losses once. In an edited file, a missing line is taken to have stopped being code, so a loss there goes unnoticed unless the line is listed as uncovered.

Paths use `/`, on Windows too. A report with a backslash in any path is refused whole with 400, and its job is still expected. So a file with a backslash in its name can't be measured, though a diff may name it.

A refusal is JSON with an `error` code and a `message`. When many large reports arrive at once, some may get 503, so have runners retry, which is always safe. `GET /healthz` says that the server is up.

## What's proved, and what's tested
The proofs take the word of Stet's store and sign-in, and of the diffs and reports that runners post. Most are about requests that succeed, so they don't rule out a panic, or a good request being refused.

Proved of every route, including any that's added later:
- Only a project's runner writes its results and pull requests, and only its maintainer changes its settings or people. A handler can read a project's settings, diffs, coverage and pull requests' heads and bases only if its caller belongs to it.
- A project's keys are made, listed or revoked only after the caller has been let in as its maintainer.
- A new commit has the project's components and no reports. It carries a component only from a parent whose results for it are final, and only if the diff from that parent doesn't touch it. A carried component has that parent's counts, and the others start empty.
- A component is never carried while a parent with the same components is waiting for it, or if either diff renames a file into it from outside, to a name that it's unaffected by.
- Whatever endings a component lists, it's never carried from a parent that has results for one of its changed files.
- A saved commit changes only by taking in reports from the jobs that it expects, or by gaining a ref that's new to it, up to 20. Gaining a ref leaves its reports and counts as they were. It keeps its refs, its place in history, its parents, its diffs, its components and every report. A component's counts change only when one of its own jobs reports, so a finished or a carried one's never do.
- No saved file is removed, loses a line or a branch, or has a covered one become uncovered.
- A pull request is never removed, and its base changes only along with its head or its target.

Proved of the functions that the routes call, for every input:
- A report counts toward just those files whose component lists that job and isn't carried. A line or a branch is covered exactly when one of those jobs covered it, and it's counted once. The order of the jobs, or a repeat, makes no difference.
- A file belongs to the deepest component that holds it. A component is carried forward exactly when the commit doesn't ask to rerun it, no parent with the same components is still waiting for it, no renamed file has it measured, and a parent has the same components, final results for it, and a diff that doesn't touch it. If both parents do, it has the later results. Looking up when those were posted is only tested.
- A changed file touches just the components that own or watch it, apart from any that lists its ending in `unaffected_by`. But it always touches its owner if a parent has results for it when the commit is posted, or is still waiting for a job that may report it. That each of a merge's diffs is checked against both parents' results is only tested.
- A folder's counts are the sums of the files in it, given the list of files. A commit's are the sums of its components', and a percentage is rounded down.
- A comparison uses the saved commit, the ancestor that was asked for, and the diffs along a shortest way between them, in order. A way is found exactly when there's one of up to 1,000 steps. Files are followed through those diffs' renames, additions and deletions.
- A pull request's comparison has every diff on a way from its saved base to its saved head.
- A pull request's new base is an ancestor of its head, at most 1,000 steps back. Sending the same head and target keeps its base, and without `force` its head never becomes one that was posted earlier.
- Through any number of commits, a kept line ends up where the deletions and insertions push it. Kept lines stay in order, and retracing the same edits gives the same line.
- The figures for changed lines count exactly the reported lines that were added or edited since the base.
- The lost lines are exactly those that were covered at the base, haven't been deleted or edited since, and are now untested. A line is untested if it's reported as uncovered, if it's left out of a file that wasn't edited, or if its file isn't reported at all. So in an unedited file, each line that was covered is either still covered or lost. There are two exceptions:
  - A file loses nothing if it's now outside every component, or if it was deleted, even if a later commit added it back.
  - A component isn't searched for losses if both commits have its results from the same run, unless the way between them has a merge and changes one of its files. That this hides no loss is only tested.
- The unmeasured files are exactly the changed ones that are in a component, and have no saved results there.
- Inserting any number of blocks, in any number of commits, loses nothing if the old lines are tested as before.
- A verdict is pending exactly while the commit or its base lacks an expected report. After that it passes exactly when the project's current targets are met, for folders, changed lines, lost lines and unmeasured files. So it never passes with an unmeasured file that matches `must_measure`.
- The access check gives a stranger the same refusal whatever is saved, even if there's no such project.

Checked on every write, and not proved: a file changes only along with a report that its component was waiting for, so finished files never change, and adding a ref changes none. A component's counts move by just as much as its files'. A project keeps a maintainer, and stays within its limits on people and keys.

Only tested:
- That each route passes its request to those functions and sends their answer, including a commit's `rerun`, the figures shown beside a verdict, the list of untested lines, and the order and contents of the list in the `unmeasured_files` check.
- That a query which misspells `base`, or leaves it empty, is refused.
- That a new base is on the target and is the latest such ancestor, and which refusal a pull request gets. The search is compared with a slow one on generated graphs of commits.
- Which of two equally short ways a comparison takes, on the same graphs, and that it notices a merge on the way.
- That a post which differs only in its ref is recognized, that each history lists the right commits, and that a verdict reads the same after a new ref.
- That a file counts once, whichever separators a job writes in its path.
- That a diff is refused if it has a name that git has quoted.
- That the quota is charged just the bytes that were sent.
- That any job that a maintainer can list can report.
- Fetching the files for a folder's view. The prover doesn't know which rows have a prefix.
- That renames never make a lost line count twice, and that following a file back retraces the way forward. It's proved that comparing one file lists no line twice.
- That no line is lost while its tests stay the same, in generated forks and merges with renames, late reports and changes of components (src/losses.tests).
- The whole service, against a model repository (src/model.tests). That has generated edits, lines and files that reports leave out, branches, targets, nested and watching components, endings that they're unaffected by, changes of components, forks, merges, a pull request and late jobs.
- That an accepted report, ref or pull request survives crashes and a bad disk, and that uploads and reads may race.
- That no route leaks one team's data to another, and that an outsider's replies are the same whether or not a project exists. No proof keeps a project's commit ids, pull requests' ids, refs, file names or people from a stranger, or says that a route makes the access check before any other. How long a reply takes isn't compared.
- The largest commits and the longest pull requests, on the built server (test/largest.py, and slow/longest-files.sh by hand).
