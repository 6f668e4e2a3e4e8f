# Notes

## Open questions
SPEC.md is a short brief, so these were decided here. The owner may want another answer.

- **Should a new file that no test loads fail the verdict?** It doesn't. Many tools leave such a file out of their reports, and the service can't tell it from a README. So a commit that adds only untested files passes a target of 100% for changed lines, and only `changes` names them, in `unmeasured_files`. Maintainers could list which file endings are code instead. Until then, have the tool report every source file.
- **Is a line lost if its file is reported without it?** No, it's taken to have stopped being code, even if the commit didn't touch the file. So a runner that lists only the lines that it ran, with `uncovered` empty, always shows 100% and never loses a line. Counting such lines as lost would raise false alarms when a tool or a build flag changes.
- **Does the service have to withstand a hostile account?** It doesn't, though anyone may sign up. All projects share one writer, and a report rewrites each file that it names. In a commit at the size limit, a report of a few hundred bytes takes 1 to 3 seconds, and 24 at once from 8 projects held another team's upload for 15. The quota doesn't bound the disk either: each commit saves a copy of the components, which can be over 1,000 times what was uploaded. Closing sign-up would deal with both, as would charging each project for its time and its rows.
- **Can a commit be on two refs?** No. After a fast-forward merge, posting it again for main gets 409, and it stays out of main's history. A commit could keep a list of refs instead.
- **Is a backslash a separator?** No, it's part of a name, as in git. So a Windows job has to send `src/a.c`, or its `src\a.c` is ignored or counted as a second file. Paths with one could be refused instead.
- **Who says which jobs are expected?** Maintainers list each component's jobs, and the service tells the runner which of them a commit needs. A runner can ask for more, but never for fewer.
- **What if the parent never finishes?** Lost lines can't be known without the parent's results, so the verdict waits for its jobs too. A reader can name an older ancestor to compare with instead.
- **Do new targets apply to old commits?** Yes. A verdict is worked out when it's read, from the commit's fixed results and today's targets.
- **Should an untouched component be measured again when its callers change?** Not by default, so a loss that's caused from outside shows only when it's next measured. A component can watch other folders to prevent that.
- **Who may sign up, and what may be deleted?** Anyone who can reach the service may sign up and create projects. A maintainer adds people without asking them, and a developer can't leave unaided. Nothing deletes an account, a project or a commit.

## Rules that must always hold
1. A line or a branch that several jobs exercise counts once, in whatever order they report.
2. A folder's figure comes from the summed counts of its files, and never from averaged percentages.
3. A line that merely moved never counts as lost coverage, and a line that lost its tests always does.
4. No verdict is given until every expected job has reported, and no commit passes a target that it misses.
5. Results are carried forward only for a component that the commit didn't touch.
6. A report that was accepted is never lost. A commit changes only by taking in the reports that it expects, and a finished component's results never change.
7. Only a project's people and runners see it. Only its runners post results, and only its maintainers set targets.

## Other rules
- A file belongs to the component with the deepest folder that holds it. A file outside every component isn't counted, and changing it touches only the components that watch it.
- A job's name goes in a URL. So it's refused if it has a control character, if it's just U+FFFD, or if a part between `/`, `\` or `;` is `.` or `..`, as in `./gradlew test`.
- A job counts only toward measured components that list it. The reply says how many of its files were ignored.
- A commit keeps the components that it was posted under. After any change to them, the next commit measures everything.
- A component that the parent is still waiting for is measured again, and not carried.
- A parent has to be posted before its child. For a merge, post one parent and the diff from it.
- Posting the same commit or report again succeeds and changes nothing. A different one gets 409, as does a report from a job that isn't expected.
- A line that a report lists as both covered and uncovered is covered.
- An edited line is a changed line, and is never lost. So is a line that was cut and pasted, since a diff shows it as deleted and inserted.
- If a file is still in a component but no job reports it any more, all of its covered lines are lost. A line that's just missing from a reported file is no longer code, and isn't lost.
- A changed file that no job reports is listed in `unmeasured_files`, and doesn't count toward changed lines, since it may not be code.
- While jobs are missing, totals, folders and files show what has come so far, beside `missing_jobs`. Changes get 409.
- A commit with no parent, or one that's its own `base`, has no lost lines. The second has no changed lines either.
- A percentage is null if there's nothing to cover. That meets a target for changed lines or branches, but a folder with no measured lines fails its targets. With no targets, a finished commit passes.
- A runner's key works until it's revoked, even if the maintainer who made it leaves.
- An upload has up to 8 MiB, and any other body 64 KiB. A report has up to 10,000 files, and a diff 100,000.
- A commit has up to 100,000 measured files and 5,000,000 lines and branches, of which one file has up to 500,000. A report that would go past those is refused whole.
- A project has up to 500 components, 1,000 watched places, 500 folder targets, 100 keys, and 1,000 people and keys together. A person creates up to 100 projects.
- A `base` is at most 1,000 commits back. A read is stopped if it takes over 30 seconds or 1 GiB, which a comparison does at about 2,000,000 file changes.
