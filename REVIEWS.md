# Reviews

## 2027-01-07, at 2aff262
**No bug found.** Some answers follow the written rules and could still hurt a user. They're listed below for the owner.

### What was tried
All of it ran on the built server.
- 5,400 generated commits against a separate model, in which each line has an identity. They had edits, renames, swapped names, merges, nested and watching components, endings, changes of components and jobs that never report. Every carried component and fork point agreed, as did 17,206 comparisons and verdicts.
- Cases from the `unaffected_by` ticket, including a project that the previous build saved.
- 2,782 odd job names, odd paths and refs, malformed settings, another project's page cursor, and a full quota.
- A project's routes as nobody, a stranger, a developer, a removed member, its runner and another project's runner.
- 32 posts of one commit at once, then 32 reports of 5.6 MB at once (13 s in all), and five kills during uploads. No accepted report was lost or counted twice.
- A pull request of 1,000 commits over 100,000 files and 5,000,000 lines (3.6 s for its verdict), and a commit of 100,000 documents in 450 components (0.9 s).

### For the owner to decide
Each of these was seen, and follows from README.md or NOTES.md. Unless it says otherwise, the targets are `changed_lines` 100 and `max_lost_lines` 0, `api` is unaffected by `.md`, and `c1` on `main` has lines 1 to 3 of `api/a.c` covered.

**A change passes with untested code**
1. *An edited file can lose all its coverage.* Insert a line in `api/a.c`, and report the file with no lines. It passes, with nothing lost or unmeasured. So does a pull request that inserts a line, deletes it in the next push, and then reports only line 1, though the file is as it was at the base. Should those lines be lost?
2. *A file that's deleted and restored loses nothing.* A pull request deletes `api/a.c`, adds it back in the next push, and reports 1 to 3 uncovered. They count as changed and not as lost, so it passes if `max_lost_lines` is the only target.
3. *A rename across a component's edge isn't judged.* Add `scratch/n.c` outside every component, rename it to `api/n.c` in the next commit, and report it all uncovered. Both commits pass, even with `must_measure` for `.c`. Renaming `api/a.c` to `lib/a.c`, where it's reported all uncovered, passes too.
4. *A new file with a listed ending escapes `changed_lines`.* Adding `api/g.md` expects no job and passes, with the file in `unmeasured_files`. The next commit that measures `api` reports its two lines uncovered, and passes as well.
5. *A commit stays on `main` after a force push drops it.* Post `p1` on `main` with an untested line, and then `m2`, another child of `c1`, on `main`. A pull request that brings `p1` back, with a README fix on top, has base `p1` and passes. Should a runner be able to take a ref away?

**A change is blamed for tests that it didn't lose**

6. *Merging main can fail a pull request that only edits a README.* `c1` also has line 4 uncovered. `m2`, on `main`, edits `e2e/t.py`, which nothing watches, asks to `rerun` `api`, and covers 1 to 4. Pull 1, from `c1`, edits only `README.md` and passes. It then merges `m2`. `api` is carried from `c1` by the first parent, so the pull request fails with line 4 lost. Should a merge carry the newer results when both parents offer some?
7. *A merge can be posted before a parent's report.* `d1`, on `main`, adds `api/g.md` and reruns `api`. A pull request merges `d1` before that job reports, and carries `api` from `c1`. `d1` then reports two covered lines in `api/g.md`, and the pull request fails for losing them.
8. *A renamed file's lines count as lost.* Renaming the measured `web/w.js` to `api/w.md` expects only `web`'s job, and fails for the line that moved. A report from `api`'s job gets 409, and so does posting the commit again with `rerun`. This is in NOTES.md's open question.

**A team gets stuck, or runs jobs that it didn't want**

9. *A job can't correct its report.* A job that crashes and posts `{"files": []}` fails the commit for good, since its second run gets 409 `report_differs`. The empty results are carried on. The next commit to measure `api` reports 2 and 3 uncovered, and passes with nothing lost.
10. *A canceled job on main holds up the pull requests that fork there.* They stay `pending` until that job reports or they get a new base. A pull request's verdict ignores `?base=`.
11. *A README that a job lists with no lines still runs the jobs.* If `c1` reported `api/README.md` with no lines, a typo there expects `unit`, though the ticket says that it shouldn't. It falls under NOTES.md's open question, but such a file has no line numbers to go stale.
12. *A large repository meets two limits early.* 500 components, each with a folder such as `packages/package-499`, one job, one watched place and two endings, take 72 KB and get 413. And a job that sees 10,001 files gets 400, and can't send them in two reports.

## 2027-01-07, second review, at 1a5a629
**One small bug, in the quota.** No figure or verdict broke the written rules, and no data was lost.

### Bug: a project is refused long before it has uploaded its quota
- **Input.** Start with `PROJECT_QUOTA_MB=1`. In a new project with a component and a key, send `PUT /commits/a` with `{"changes":[{"path":"docs/page0.md"},…,{"path":"docs/page13499.md"}]}`. With no spaces that's 380,403 bytes, and it's the project's first upload.
- **Right answer.** 201. README.md says that the setting "is how much one project may upload in all", and NOTES.md that "the quota counts what's uploaded and not what's stored".
- **What it did.** 409 `over_quota`, "this project has used up its quota".
- **How far it goes.** Small uploads add up the same way. Commits of 100 such paths were refused after 354,008 bytes in all, and commits of 100 files with one insertion each after 627,536. Reports of 100 files of 50 lines were refused after 921,935. It matters little at the default of 100,000 MB.

### What was tried
All of it ran on the built server, and was chosen to differ from the first review.
- This repository's 112 commits, posted from real `git diff -U0` hunks, with coverage that depends only on a line's text. Totals and changed lines matched git's, and none of the 6,216 pairs of commits lost a line.
- Data from the first release (8aea9e6), opened by today's build: reads, repeated posts, an old page cursor, a late report, a new ref and pull requests. The first release then refused the newer data, and left it whole.
- Each data file cut in half, with a bit flipped, and removed. The server refused to start, gave 500 for the damaged commit, or answered as before. Also data behind a link, and a second server on the same data, which didn't start.
- Reports that are cut short, doubled, gzipped, not UTF-8, or have a misspelled or repeated field. A key revoked during an upload, a reused idempotency key, 1,100 keys made and revoked, and two maintainers stepping down at once.
- Paging through the history of 500 components while commits arrive, 5,000 jobs on one commit, and folders whose names begin with one another's or have odd bytes.
- A pull request of 1,000 commits and 200,000 file changes, over 100,000 files with paths of about 130 bytes. Its verdict took 10 s, and eight at once took up to 29 s, close to the limit of 30. A file of 200,000 lines that's edited in each of 1,000 commits took 7 s.

### For the owner to decide
These go on from the first review's list, with the same targets and `c1`. Each was seen.

**A change passes that shouldn't**

13. *A diff with a misspelled path measures nothing.* Post an insertion in `api\a.c`, in `b/api/a.c`, or in `"api/caf\303\251.c"` with the quotes, which is how git prints `api/café.c` by default. Each is outside every component, so it expects no job and passes, even with `must_measure` for every `.c`. Should the reply count such files, as a report's does?
14. *An empty or misspelled `base` is ignored.* `p1` adds an untested line, and its child `p2` edits a README. `p2`'s verdict fails with `?base=c1`, but passes with `?bsae=c1`, or with `?base=`, as from an unset variable in CI. Only the reply's `base` shows that the parent was used.
15. *A branch can lose its test unnoticed.* A branch on an unedited, covered line goes from taken to not taken. `changes` shows nothing, and it passes unless a folder's `branches` target is missed.

**A change is blamed for what it didn't do**

16. *A pull request keeps a base that was set too early.* Its pipeline posts `m2` with no ref, since parents come first, then its merge of `m2`, and sets the head. Main's pipeline gives `m2` its ref a moment later. The base stays `c1`, even with `force`, so it fails for main's untested line. A new pull request with the same head has base `m2`, and passes. Should `force` find the base again?
17. *The next commit pays for a loss from elsewhere.* A maintainer drops the job `e2e`, which alone covered line 3. The next pull request edits only `README.md`, and fails for that line. Likewise, deleting a test that nothing watches passes, and the next commit to measure `api` fails.

**A team gets stuck, or someone keeps access**

18. *A push of two commits leaves its tip pending.* Many CI systems run jobs only for the tip. Both commits have to be posted, and if the first touches a component, the tip's verdict waits for jobs that never run. The reader has to know to name a `base`.
19. *A commit with 20 refs can't be fast-forwarded to main.* If CI posted it for 20 other branches first, posting it for `main` gets 409 `too_many_refs`.
20. *A removed maintainer can still read and post,* with any key that they made. Their session gets 404, but the key lists commits and posts new ones until someone revokes it.
21. *Two harmless reports are refused.* A job's retry that lists the same lines in another order gets 409 `report_differs`. And one line 0, which some tools give for an empty file, gets the whole report 400.
