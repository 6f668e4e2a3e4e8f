# Test Coverage History

This is an HTTP service for a team whose tests run in many separate jobs, each of which sees only part of the code. Your CI system tells it what each commit changed, and which lines and branches each job exercised. The service merges those reports, and follows each line from one commit to the next. So it can tell new untested code, and lines that lost their tests, from lines that merely moved. It then passes or fails each commit and pull request against the targets that you set.

## From a new project to a verdict
Build the server and start it.

    stet build
    tmp/main

Run the rest in another shell, with curl 7.82 or later and Python 3. First, Ann signs up and creates a project. She lists one *component*, which is a folder of code and the jobs that test it. She sets two targets, and makes a key for the *runner*, which is the script in CI that posts results.

```sh
S=http://127.0.0.1:8080
field() { python3 -c "import json, sys; print(json.load(sys.stdin)['$1'])"; }
TOKEN=$(curl -s $S/join --json '{"name": "ann", "password": "a long password"}' | field token)
ann() { curl -s -H "Authorization: Bearer $TOKEN" "$@"; echo; }
P=$S/projects/$(ann $S/projects --json '{"name": "shop"}' | field id)

ann -X PUT $P/components --json '{"components": [{"name": "api", "folder": "api", "jobs": ["unit", "e2e"]}]}'
ann -X PUT $P/targets --json '{"changed_lines": 80, "max_lost_lines": 0}'
KEY=$(ann $P/keys --json '{"label": "CI"}' | field key)
ci() { curl -s -H "Authorization: Bearer $KEY" -X PUT "$@"; echo; }
```

The runner posts a commit, and a report from each job. Between them, the jobs cover both lines of a file. The second commit inserts two lines above those, and only one of the new lines is tested.

```sh
ci $P/commits/c1 --json '{"ref": "main", "changes": []}'
ci $P/commits/c1/jobs/unit --json '{"files": [{"path": "api/cart.py", "covered": [1], "uncovered": [2]}]}'
ci $P/commits/c1/jobs/e2e --json '{"files": [{"path": "api/cart.py", "covered": [2], "uncovered": [1]}]}'

ci $P/commits/c2 --json '{"parent": "c1", "changes": [{"path": "api/cart.py", "inserted": [{"start": 1, "count": 2}]}]}'
ci $P/commits/c2/jobs/unit --json '{"files": [{"path": "api/cart.py", "covered": [1, 3], "uncovered": [2, 4]}]}'
ci $P/commits/c2/jobs/e2e --json '{"files": [{"path": "api/cart.py", "covered": [4], "uncovered": [1, 2, 3]}]}'

ann $P/commits/c2/verdict
```

The commit fails, since only half of its changed lines are covered. The two lines that moved down aren't counted as lost. Here is the answer, with line breaks added.

```json
{"status":"failed","base":"c1","waiting_for":[],"checks":{"lines":[],"branches":[],
  "changed_lines":{"target":80.00,"actual":{"covered":1,"total":2,"percent":50.00},"passed":false},
  "lost_lines":{"target":0,"actual":0,"passed":true}}}
```

## Running the server
The server listens on `HOST` and `PORT`, which are 127.0.0.1 and 8080 by default. It keeps its data in the folder that `DATA` names, or else in data/. `GET /healthz` says that it's up.

Run it where only people who trust each other can reach it. Anyone who can reach it may sign up, and it isn't built to withstand a hostile account.

`PROJECT_QUOTA_MB` is how much one project may upload in all, in millions of bytes, and is 100000 by default. A new commit or report costs exactly the bytes of its body as sent, and gets 409 `over_quota` if that would take the project past its quota. Repeats, refusals and new refs cost nothing.

## Using it
`POST /join` and `POST /login` take a `name` and a `password`, and give a `token`. `POST /logout` ends it. `POST /projects` creates a project, and `GET /projects` lists yours. All of the routes below are under `/projects/ID`.

A project's people are its *maintainers*, who manage it, and its *developers*, who only read. Both kinds, and its runners, may use any `GET` unless it says otherwise. A refusal is JSON with an `error` code and a `message`. NOTES.md has the finer rules, and the limits on sizes.

### Setting up a project
| Route | What it does |
|-|-|
| `GET` | Shows the project's name, and your role. |
| `GET /members` | Lists its people. A runner can't use it. |
| `POST /members`, `DELETE /members/ID` | Lets a maintainer give `name` the `role` of maintainer or developer, or remove someone. |
| `POST /keys`, `GET /keys`, `DELETE /keys/ID` | Lets a maintainer manage the runners' keys. Ten minutes after logging in, making one takes your `password`. |
| `GET /components`, `PUT /components` | Shows the components, or lets a maintainer set them. |
| `GET /targets`, `PUT /targets` | Shows the targets, or lets a maintainer set them. |

Each component has a `name`, a `folder` ("" is the top) and its `jobs`. A file belongs to the component with the deepest folder that holds it, and a file outside every component isn't counted.

There are four kinds of target, and you may leave out any of them.
- `folders` lists a `path` with the percentages of its `lines` and `branches` that have to be covered.
- `changed_lines` is the percentage of a commit's new and edited lines that have to be covered.
- `max_lost_lines` is how many lines may be *lost*, which means that they were covered before and no longer are.
- `must_measure` lists a `path` with an `ending` of 1 to 64 bytes, such as `{"path": "api", "ending": ".py"}`. A commit fails if it changes such a file and no job reports it. Set this if your tool leaves out files that no test loads, since those have no lines to miss a target with. It reaches neither a file that's outside every component, nor one that's reported with no lines.

### Posting commits and reports
| Route | What it does |
|-|-|
| `PUT /commits/C` | Lets a runner post a commit's `changes`, with an optional `parent` and a `ref`, which is its branch. The reply's `expected_jobs` says what to run. |
| `PUT /commits/C/jobs/JOB` | Lets a runner post a job's report. Write a slash in the job's name as %2F. |

Post a commit after its parents. When many large reports arrive at once, some may get 503, so have runners retry, which is always safe.

A change has a `path` and a `status`, which is `modified` (the default), `added`, `deleted`, or `renamed` with a `from`. Its `deleted` ranges count lines in the old file and its `inserted` ranges in the new one, from 1, as the hunks of `git diff -U0` do. List them in order, and leave out empty ones.

Send each name plainly. By default git prints `api/café.c` as `"api/caf\303\251.c"`, and a commit gets 400 if any `path` or `from` begins and ends with a double quote. `git diff -z --name-status` prints every name plainly. The headers of `git diff -U0` don't heed `-z`, and `git -c core.quotePath=false` still quotes a name there if it has a double quote, a backslash or a control character. Any other misspelled path, such as `b/api/a.c` or `api\a.c`, is taken for a different file, so the real one's change may go unnoticed.

A report lists `files`, each with its `path` and its `covered` and `uncovered` lines. A file may also have `branches`, such as `{"line": 2, "index": 0, "taken": true}`. List all of the uncovered lines, since a line that isn't listed counts toward no percentage.

Paths use `/`, on Windows too. A report with a backslash in any path is refused whole with 400, and its job is still expected. So a file with a backslash in its name can't be reported, though a diff may name it.

### Running only the jobs that a commit needs
A commit *measures* a component when it expects new reports from that component's jobs. Otherwise the component is *carried*: the commit shares its parent's results, and shows whose they are in `carried_from`. A commit measures a component in each of these cases.
- It has no parent, or the list of components differs in any way from its parent's.
- Its diff *touches* the component, by changing a file that the component owns, or one in a place that it `watches`. List a component's tests and libraries there.
- Its parent is still waiting for one of the component's jobs.
- The runner names the component in the post's `rerun` list.

So that a typo in a README needs no job, a component can list the file endings that it's `unaffected_by`.

```json
{"name": "api", "folder": "api", "jobs": ["unit"], "watches": ["test/api"], "unaffected_by": [".md", ".png"]}
```

It may have up to 20 endings of 1 to 64 bytes. They match exactly, so `.md` doesn't match `NOTES.MD`. Adding, editing or deleting such a file doesn't touch that component, though it still counts as a changed file for `must_measure` and `unmeasured_files`. Each component goes by its own list, and each of a renamed file's two names is judged by itself. There are two exceptions.
- A file that a parent has results for touches the component that owns it, since those results would no longer fit it. That holds even if it was reported with no lines. So list only endings that your jobs don't report on.
- A component is measured if a file is renamed into it from a path that it doesn't own, whether or not the file has results.

### Reading coverage and verdicts
| Route | What it does |
|-|-|
| `GET /commits?ref=`, `GET /commits/C` | Shows totals and missing jobs, newest first. Pass a page's `next` as `from`, and its size as `limit`. |
| `GET /commits/C/folder?path=` | Shows a folder's figures, and those of what's directly inside it. |
| `GET /commits/C/file?path=` | Shows a file's merged lines and branches. |
| `GET /commits/C/changes?base=` | Shows the coverage of changed lines, the lost lines, and in `unmeasured_files` the changed files that no job reported. |
| `GET /commits/C/verdict?base=` | Says `pending` with the jobs that it's `waiting_for`, or `passed` or `failed` with its `checks`. |

The last two compare a commit with its parent, unless `base` names another ancestor. They get 400 for an empty `base`, or for any other query parameter.

### Judging a pull request
A commit's verdict looks only at its parent. A pull request's covers everything since it forked from its target, so a second push doesn't hide the first.

| Route | What it does |
|-|-|
| `PUT /pulls/N` | Lets a runner set a pull request's `head`, and the ref that it goes `into`. N is spelled like a commit's id. |
| `GET /pulls/N` | Shows its `id`, `head`, `into` and `base`. |
| `GET /pulls/N/changes`, `GET /pulls/N/verdict` | Shows the head's changes or verdict against that base, with `head` added. Any query parameter gets 400. |

To go on with the example, make c2 a pull request, and push a fix to the README on top of it.

```sh
ci $P/commits/c3 --json '{"parent": "c2", "changes": [{"path": "README.md"}]}'
ci $P/pulls/7 --json '{"head": "c3", "into": "main"}'
ann $P/commits/c3/verdict  # It passes with no job, since api is carried from c2.
ann $P/pulls/7/verdict     # It fails, for the untested line that c2 added.
```

A commit is *on* a ref if it has that ref, or is an ancestor of one that does. When a pull request gets a new head or target, its base becomes the fork point: of the head's ancestors that are on the target, the one whose first post came last. Sending the saved head and target again keeps the saved base, even after a merge. Otherwise the first of these that applies gets 409, and changes nothing.
- `unknown_head` means that the head hasn't been posted.
- `stale_head` means that it was first posted before the saved head, and the body doesn't have `"force": true`.
- `already_merged` means that it's on the target.
- `no_fork_point` means that there's none, or that it's more than 1,000 steps from the head.

A pull request that has been merged still takes a new head. Its base is then the new fork point, so it's judged on the later work alone, and may pass where it had failed. With the same head, the last target that's sent stands, even if a slow pipeline sent it.

### Posting a merge
Post a merge with the diff from each parent. `parent` and `changes` give the first, and `merged` gives the second, which the commit then shows as `merged_parent`.

```json
{"parent": "p2", "changes": [{"path": "api/cart.py"}], "merged": {"parent": "m5", "changes": [{"path": "web/app.js"}]}}
```

A merge can carry a component from either parent, if the diff from that parent doesn't touch it. So this one can carry api from m5 and web from p2. If both could give a component, it carries the later results, going by the first posts of the commits that measured them. It measures a component in spite of that if a parent with the same components is still waiting for it, or if either diff renames a file into it, to a name that it's unaffected by. A file that either parent has results for touches its owner in both diffs.

Ancestors are reached through either parent. A comparison follows the diffs along the shortest way to its base, and takes the first parent where equally short ways part.

After a fast-forward merge, post the same commit with its new `ref`. It gets 200, and no job has to report again. A commit's `refs` lists them in the order that they came, and its `ref` stays as first posted. It's in each of their histories, placed by when it was first posted. It has up to 20 refs, and one more gets 409 `too_many_refs`.

## Limits
A merge can show lines as lost that still have their tests, when the results that it carries are incomplete. That happens in two ways, and the remedy for both is to post the merge with `rerun`.
- Carried results miss a change that nothing watches, such as a test that the other side gained.
- Carried results may lack a file that a job reports on though its ending is listed in `unaffected_by`. Say that a document is added with no job, main then reruns its component and covers it, and a pull request edits it and merges main. Only the older results fit that merge, so the document's lines show as lost.

A covered line that the reports now leave out is lost, if no commit since the base inserted or deleted a line in its file. So changing a tool or a build flag can show losses once. In an edited file, a missing line is taken to have stopped being code, so a loss there goes unnoticed unless the line is listed as uncovered.

## What's proved, and what's tested
SPEC.md makes three promises. The first is that a line which several jobs exercise counts once, and that a folder's figures are sums of line counts. That's proved, though fetching the files for a folder's view is only tested. The second is that inserting code above a line never makes it count as lost. That's proved for any number of insertions and commits, so long as the commit's results cover the old lines as before. The third is that no verdict is given until every expected job has reported, and that's proved too.

A proof covers every input, while a test covers only those that it tries. The proofs take the word of Stet's store and sign-in, and of the diffs and reports that runners post. Most are about requests that succeed, so they don't rule out a panic, or a good request being refused.

### Proved of every route
These hold of any route that's added later, too.
- Only a project's runner writes its results and pull requests, and only its maintainer changes its settings or people. A handler can read a project's settings, diffs, coverage and pull requests' heads and bases only if its caller belongs to it.
- A project's keys are made, listed or revoked only after the caller has been let in as its maintainer.
- A new commit has the project's components and no reports. It carries a component only from a parent whose results for it are final, and only if the diff from that parent doesn't touch it. A carried component has that parent's counts, and the others start empty.
- A component is never carried while a parent with the same components is waiting for it, or if either diff renames a file into it from outside, to a name that it's unaffected by.
- Whatever endings a component lists, it's never carried from a parent that has results for one of its changed files.
- A saved commit changes only by taking in reports from the jobs that it expects, or by gaining a ref that's new to it, up to 20. Gaining a ref leaves its reports and counts as they were. It keeps its refs, its place in history, its parents, its diffs, its components and every report. A component's counts change only when one of its own jobs reports, so a finished or a carried one's never do.
- No saved file is removed, loses a line or a branch, or has a covered one become uncovered.
- A pull request is never removed, and its base changes only along with its head or its target.

### Proved of the functions that the routes call
- A report counts toward just those files whose component lists that job and isn't carried. A line or a branch is covered exactly when one of those jobs covered it, and it's counted once. The order of the jobs, or a repeat, makes no difference.
- A file belongs to the deepest component that holds it. A component is carried forward exactly when the commit doesn't ask to rerun it, no parent with the same components is still waiting for it, no renamed file has it measured, and a parent has the same components, final results for it, and a diff that doesn't touch it. If both parents do, it has the results that come later in the saved order of commits.
- A changed file touches just the components that own or watch it, apart from any that lists its ending in `unaffected_by`. But it always touches its owner if either parent has results for it when the commit is posted, or is still waiting for a job that may report it.
- A folder's counts are the sums of the files in it, given the list of files. A commit's are the sums of its components', and a percentage is rounded down.
- A comparison uses the saved commit, the ancestor that was asked for, and the diffs along a shortest way between them, in order. A way is found exactly when there's one of up to 1,000 steps. Files are followed through those diffs' renames, additions and deletions.
- A pull request's comparison has every diff on a way from its saved base to its saved head.
- A pull request's new base is an ancestor of its head, at most 1,000 steps back. Sending the same head and target keeps its base, and without `force` its head never becomes one that was posted earlier.
- Through any number of commits, a kept line ends up where the deletions and insertions push it. Kept lines stay in order, and retracing the same edits gives the same line.
- The figures for changed lines count exactly the reported lines that were added or edited since the base.
- The lost lines are exactly those that were covered at the base, haven't been deleted or edited since, and are now untested. A line is untested if it's reported as uncovered, if it's left out of a file that wasn't edited, or if its file isn't reported at all. So in an unedited file, each line that was covered is either still covered or lost. There are two exceptions:
  - A file loses nothing if it's now outside every component, or if it was deleted, even if a later commit added it back.
  - A component isn't searched for losses if both commits have its results from the same run, unless the way between them has a merge and changes one of its files. That this hides no loss is only tested.
- The unmeasured files are exactly the changed ones that are in a component, and have no saved results there.
- Inserting any number of blocks, in any number of commits, loses nothing if the old lines are tested as before.
- A verdict is pending exactly while the commit or its base lacks an expected report. After that it passes exactly when the project's current targets are met, for folders, changed lines, lost lines and unmeasured files. So it never passes with an unmeasured file that matches `must_measure`.
- The access check gives a stranger the same refusal whatever is saved, even if there's no such project.

### Checked on every write, and not proved
A file changes only along with a report that its component was waiting for, so finished files never change, and adding a ref changes none. A component's counts move by just as much as its files'. A project keeps a maintainer, and stays within its limits on people and keys.

### Only tested
Tests check each of these, and no proof does.
- That each route passes its request to those functions and sends their answer, including a commit's `rerun`, the figures shown beside a verdict, the list of untested lines, and the order and contents of the list in the `unmeasured_files` check.
- That a query which misspells `base`, or leaves it empty, is refused.
- That a new base is on the target and is the latest such ancestor, and which refusal a pull request gets. The search is compared with a slow one on generated graphs of commits.
- Which of two equally short ways a comparison takes, on the same graphs, and that it notices a merge on the way.
- That a post which differs only in its ref is recognized, that each history lists the right commits, and that a verdict reads the same after a new ref.
- That a file counts once, whichever separators a job writes in its path.
- That a diff is refused if it has a name that git has quoted.
- That the quota is charged just the bytes that were sent.
- That any job that a maintainer can list can report.
- Fetching the files for a folder's view. The prover doesn't know which rows have a prefix.
- That renames never make a lost line count twice, and that following a file back retraces the way forward. It's proved that comparing one file lists no line twice.
- That no line is lost while its tests stay the same, in generated forks and merges with renames, late reports and changes of components (src/losses.tests).
- The whole service, against a model repository (src/model.tests). That has generated edits, lines and files that reports leave out, branches, targets, nested and watching components, endings that they're unaffected by, changes of components, forks, merges, a pull request and late jobs.
- That an accepted report, ref or pull request survives crashes and a bad disk, and that uploads and reads may race.
- That no route leaks one team's data to another, and that an outsider's replies are the same whether or not a project exists. No proof keeps a project's commit ids, pull requests' ids, refs, file names or people from a stranger, or says that a route makes the access check before any other. How long a reply takes isn't compared.
- The largest commits and the longest pull requests, on the built server (test/largest.py, and slow/longest-files.sh by hand).
