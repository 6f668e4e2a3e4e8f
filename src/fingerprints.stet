// Telling a retry from a different upload, however its JSON was spaced.
import codec
import json { Json }
import sha256
import ./posts { NewCommit }
import ./state { Entry }

// Fingerprints are saved, so the JSON that's written for a commit or a report mustn't change.
pub fn of<T: Json>(upload: T) -> Text { codec.hex(sha256.sha256(json.encode(upload))) }

// Whether a post with this fingerprint is the entry's first one again, apart from its ref. A
// fingerprint covers the ref.
pub fn is_repeat(new: NewCommit, fingerprint: Str, entry: Entry) -> Bool {
  if new.ref == entry.ref { return fingerprint == entry.fingerprint }
  of(NewCommit { ..new, ref: entry.ref }) == entry.fingerprint
}
