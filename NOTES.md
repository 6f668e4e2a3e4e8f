# Notes

## Open questions
- **Should a merge measure a component whose only fitting results lack a document that the other parent has measured?** Say that `api/n.md` is added with no job, main then reruns `api` and covers it, and a pull request edits it and merges main. Only the pull request's older results fit, so it's carried from those and loses the document's lines, unless it asks to `rerun`. The rules only have it measured if the file was renamed, or main is still waiting.

## Rules that must always hold
1. A line or a branch that several jobs exercise counts once, in whatever order they report.
2. A folder's figure comes from the summed counts of its files, and never from averaged percentages.
3. A line that merely moved never counts as lost coverage, and a line that lost its tests always does.
4. No verdict is given until every expected job has reported, and no commit passes a target that it misses.
5. Results are carried only from a parent whose results for that component are final, and whose diff doesn't touch it.
6. A report that was accepted is never lost. A commit changes only by taking in the reports that it expects or by gaining refs, and a finished component's results never change.
7. Only a project's people and runners see it. Only its runners post results and pull requests, and only its maintainers set targets.
8. No commit passes with a changed file that must be measured and wasn't.
9. A covered line in an unedited file never stops being covered without counting as lost, while the file is in a component.
10. Adding a ref never changes a commit's results or verdict.
11. A pull request is judged on everything since its base, however many pushes and merges that took. When it's set, that base is the latest ancestor of the head that's on the target.
12. A pull request's base changes only when a runner gives a new head or target. Merging a failed pull request never makes it pass.
13. A change to a file that has none of a component's `unaffected_by` endings touches it, if the file is its own or is in a place that it watches.
14. One component's `unaffected_by` never decides whether another is touched.
15. A comparison is made against the base that its reader asked for, or is refused.
16. A renamed file, or a parent's late report, never makes a line that kept its tests count as lost.
17. A project is never refused for its quota while its accepted uploads and the new one fit in it.

## Other rules
- The service is for people who trust each other, and needn't withstand a hostile account. All projects share one writer, so one's large uploads delay the others', and the quota counts what's uploaded and not what's stored.
- What an earlier release charged to a quota stays charged, though it may differ from the bytes that were sent.
- Anyone who can reach the service may sign up and create projects. A maintainer adds people without asking them, and a developer can't leave unaided. Nothing deletes an account, a project, a commit or a pull request.
- Maintainers list each component's jobs, and the service tells the runner which of them a commit needs. A runner can ask for more, but never for fewer.
- An untouched component isn't measured again when its callers change, unless it watches their folders. So a loss that's caused from outside shows only when it's next measured.
- A file belongs to the component with the deepest folder that holds it. A file outside every component isn't counted, and changing it touches only the components that watch it.
- A merge measures a component if one diff renames a file within it to a name that it's unaffected by, that parent has results for the old name, and the other has none for the new one. Carrying would lose that file's lines.
- A new file with one of its component's `unaffected_by` endings isn't measured until the component next is, even if a job would report it.
- A job's name goes in a URL. So it's refused if it has a control character, if it's just U+FFFD, or if a part between `/`, `\` or `;` is `.` or `..`, as in `./gradlew test`.
- A job counts only toward measured components that list it. The reply says how many of its files were ignored.
- A commit keeps the components that it was posted under. After any change to them, the next commit measures everything.
- A component that a parent is still waiting for isn't carried from it. If that parent has other components, a merge can still carry from the other one. But a file that the waiting parent may yet report counts as one that it has results for.
- Both parents have to be posted before their child.
- A comparison goes by the diffs on its way to the base, even in a component that was carried by another way. So carrying it gives the same answer as measuring it again with the same results.
- Posting the same commit or report again succeeds and changes nothing. A different one gets 409, as does a report from a job that isn't expected.
- A post that differs from the saved commit only in `ref` gets 200, and adds that ref if it's new. A commit that was first posted with no ref never has a `ref`, though it gains `refs`.
- A report with a backslash in any path gets 400, even if it repeats one that an earlier release accepted. Results that were saved under such a path stay readable, and their covered lines show as lost when their component is next measured.
- A commit with a quoted name gets 400, even if it repeats one that an earlier release accepted. So that one can't gain a ref, though it can still be read, judged and be a parent.
- A line that a report lists as both covered and uncovered is covered.
- An edited line is a changed line, and is never lost. So is a line that was cut and pasted, since a diff shows it as deleted and inserted.
- If a file is still in a component but no job reports it any more, all of its covered lines are lost. So is a covered line that's missing from a reported file, unless a commit since the base inserted or deleted a line in that file. Then it's taken to be no longer code. A rename alone isn't an edit.
- A changed file that no job reports is listed in `unmeasured_files`, and doesn't count toward changed lines, since it may not be code. It fails the verdict if it's within the `path` of an entry in `must_measure`, and ends with exactly that entry's `ending`. A renamed file counts as changed. A file that's outside every component, or that's reported with no lines, isn't unmeasured.
- A verdict waits for the base's jobs too. If the parent never finishes, a reader can name an older ancestor.
- A verdict is worked out when it's read, so new targets apply to old commits.
- While jobs are missing, totals, folders and files show what has come so far, beside `missing_jobs`. Changes get 409.
- A commit with no parent, or one that's its own `base`, has no lost lines. The second has no changed lines either.
- A percentage is null if there's nothing to cover. That meets a target for changed lines or branches, but a folder with no measured lines fails its targets. With no targets, a finished commit passes.
- A runner's key works until it's revoked, even if the maintainer who made it leaves.
- An upload has up to 8 MiB, and any other body 64 KiB. A report has up to 10,000 files, and each of a commit's diffs 100,000.
- A commit has up to 100,000 measured files and 5,000,000 lines and branches, of which one file has up to 500,000. A report that would go past those is refused whole.
- A project has up to 500 components, 1,000 watched places, 500 folder targets, 500 entries in `must_measure`, 100 keys, and 1,000 people and keys together. A person creates up to 100 projects.
- A `base` is at most 1,000 steps back, by the shortest way. A read is stopped if it takes over 30 seconds or 1 GiB, which a comparison does at about 2,000,000 file changes.
- Setting a pull request is stopped after 10 seconds, and then changes nothing. The search goes forward from each of the head's ancestors, and ends at the nearest commit that has the target ref. So that takes about 1,000,000 descendants that lack the ref, or 60,000 in a project of 500 components.
