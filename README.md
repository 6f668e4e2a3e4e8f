# Test Coverage History

An HTTP service that merges line coverage from parallel test jobs and tracks it across commits. SPEC.md describes it, and NOTES.md lists its rules.
