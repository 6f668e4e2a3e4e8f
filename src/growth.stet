// How saved results may change, for the store's rules. They only ever grow, a report at a time.
import ./commits { Commit }
import ./components { Name }
import ./state { Entry }

pub fn only_takes_reports(was: Entry, now: Entry) -> Bool {
  keeps_details(was, now)
    and keeps_reports(was.commit, now.commit)
    and keeps_counts(was.commit, now.commit)
}

// What the runner posted about the commit, and the components that it was posted under.
pub fn keeps_details(was: Entry, now: Entry) -> Bool {
  // A new field won't compile until it's listed here.
  Entry { commit, ref, sequence, posted_at, fingerprint } = now
  Commit { parent, layout, parts: _, reported: _ } = commit
  ref == was.ref
    and sequence == was.sequence
    and posted_at == was.posted_at
    and fingerprint == was.fingerprint
    and parent == was.commit.parent
    and layout == was.commit.layout
}

// No report is dropped or replaced, and a new one comes from a job that's expected.
pub fn keeps_reports(was: Commit, now: Commit) -> Bool {
  (every job, hash in was.reported { now.reported.get(job) == hash })
    and every job, _ in now.reported {
      was.reported.has(job) or (Name.of(job) is some(name) and was.expected_jobs().has(name))
    }
}

// A part only changes if it's measured here, and one of its own jobs reports in the same change.
pub fn keeps_counts(was: Commit, now: Commit) -> Bool {
  now.parts.size == was.parts.size and every at, part in now.parts {
    part == was.parts[at] or (part.carried_from is none and takes_report(was, now, at))
  }
}

fn takes_report(was: Commit, now: Commit, at: Int) -> Bool {
  0 <= at < was.parts.size
    and was.parts[at].carried_from is none
    and was.layout.components[at].jobs.any(
      job => now.reported.has(job) and not was.reported.has(job)
    )
}
