# Notes

## Rules that must always hold
1. A line or a branch that several jobs exercise counts once, in whatever order they report.
2. A folder's figure comes from the summed counts of its files, and never from averaged percentages.
3. A line that lost its tests counts as lost, so while an unedited file is in a component, each of its covered lines stays covered or is lost. A line is never lost merely because it moved, its file was renamed or a parent reported late. All of this goes by the results that a commit has, and README.md says under Limits where those fall short.
4. No verdict is given until every expected job has reported. No commit passes with a target that it misses, or with a changed file that must be measured and wasn't.
5. Results are carried only from a parent whose results for that component are final, and whose diff doesn't touch it. A change to a file that a component owns or watches always touches it, unless the file has one of that component's own `unaffected_by` endings.
6. A saved commit changes only by taking in the reports that it expects, or by gaining refs. An accepted report is never lost, a finished component's results never change, and a new ref changes no result or verdict.
7. A comparison is made against the base that its reader asked for, or is refused.
8. A pull request is judged on everything since its base, however many pushes and merges that took. That base changes only when a runner gives a new head or target, and is then the head's latest ancestor that's on the target. So merging a failed pull request never makes it pass.
9. Only a project's people and runners see it. Only its runners post results and pull requests, and only its maintainers set targets.
10. A project is never refused for its quota while its accepted uploads and the new one fit in it.

## Other rules

### People and projects
- A maintainer adds people without asking them, and a developer can't leave unaided. Nothing deletes an account, a project, a commit or a pull request.
- A runner's key works until it's revoked, even if the maintainer who made it logs out or leaves.
- All projects share one writer, so one's large uploads delay the others'.

### Commits and reports
- A commit keeps the components that it was posted under.
- Posting the same commit or report again gets 200 and changes nothing. A different one gets 409, as does a report from a job that isn't expected. Spacing, the order of fields and defaults that are written out make no difference, but the order of a list does.
- A new commit gets 409 for the first of these that applies: `no_components`, `unknown_component`, `unknown_parent` and `over_quota`.
- A commit that was first posted with no ref never has a `ref`, though it gains `refs`.
- A quoted name or a backslash is refused even in a repeat of what an earlier release accepted. So such a commit can't gain a ref, and lines that were covered under such a path show as lost when their component is next measured.
- A job's name goes in a URL. So it's refused if it has a control character, if it's just U+FFFD, or if a part between `/`, `\` or `;` is `.` or `..`, as in `./gradlew test`.
- A job counts only toward measured components that list it. The reply says how many of its files were ignored.
- A line that a report lists as both covered and uncovered is covered.

### What's measured
- An untouched component isn't measured again when its callers change, unless it watches their folders. So a loss that's caused from outside shows only when it's next measured.
- A new file with one of its component's `unaffected_by` endings isn't measured until the component next is, even if a job would report it.
- A waiting parent that has other components doesn't keep a merge from carrying from the other one. But a file that it may yet report counts as one that it has results for.
- A merge measures a component if one diff renames a file within it to a name that it's unaffected by, that parent has results for the old name, and the other has none for the new one. Carrying would lose that file's lines.

### Comparisons and verdicts
- A comparison goes by the diffs on its way to the base, even in a component that was carried by another way. So carrying it gives the same answer as measuring it again with the same results.
- An edited line is a changed line, and is never lost. So is a line that was cut and pasted, and every line of a file that was deleted and added back. A rename alone isn't an edit.
- If a file is still in a component but no job reports it any more, all of its covered lines are lost.
- A changed file that no job reports doesn't count toward changed lines, since it may not be code. For `must_measure`, an ending has to match exactly, and a renamed file counts as changed.
- A commit with no parent, or one that's its own `base`, has no lost lines. The second has no changed lines either.
- A verdict waits for the base's jobs too. If the parent never finishes, a reader can name an older ancestor.
- While jobs are missing, totals, folders and files show what has come so far, beside `missing_jobs`. Changes get 409.
- A verdict is worked out when it's read, so new targets apply to old commits.
- A percentage is null if there's nothing to cover. That meets a target for changed lines or branches, but a folder with no measured lines fails its targets. With no targets, a finished commit passes.

### Sizes and times
- An upload has up to 8 MiB, and any other body 64 KiB. A report has up to 10,000 files, and each of a commit's diffs 100,000.
- A commit has up to 100,000 measured files and 5,000,000 lines and branches, of which one file has up to 500,000. A report that would go past those is refused whole, with 413.
- A project has up to 500 components, 1,000 watched places, 500 folder targets, 500 entries in `must_measure`, 100 keys, and 1,000 people and keys together. A person creates up to 100 projects.
- A page of commits or projects has a `limit` of 1 to 200, which is 50 if it's left out.
- A `base` is at most 1,000 steps back, by the shortest way. A read is stopped if it takes over 30 seconds or 1 GiB, which a comparison does at about 2,000,000 file changes.
- Setting a pull request is stopped after 10 seconds, and then changes nothing. The search goes forward from each of the head's ancestors, and ends at the nearest commit that has the target ref. So that takes about 1,000,000 descendants that lack the ref, or 60,000 in a project of 500 components.
