# Notes

## Open questions
SPEC.md is a short brief, so these were decided here. The owner may want another answer.

- **Who says which jobs are expected?** Maintainers list each component's jobs, and the service tells the runner which of them a commit needs. A runner can ask for more, but never for fewer.
- **What if the parent never finishes?** Lost lines can't be known without the parent's results, so the verdict waits for its jobs too. A reader can name an older ancestor to compare with instead.
- **Do new targets apply to old commits?** Yes. A verdict is worked out when it's read, from the commit's fixed results and today's targets.

## Rules that must always hold
1. A line or a branch that several jobs exercise counts once, in whatever order they report.
2. A folder's figure comes from the summed counts of its files, and never from averaged percentages.
3. A line that merely moved never counts as lost coverage, and a line that lost its tests always does.
4. No verdict is given until every expected job has reported, and no commit passes a target that it misses.
5. Results are carried forward only for a component that the commit didn't touch.
6. A report that was accepted is never lost, and a finished commit's results never change.
7. Only a project's people and runners see it. Only its runners post results, and only its maintainers set targets.
