// Options that the routes of several modules share.
import server/http

// Routes under these options accept a runner's key, as well as a person's session.
pub const open_to_runners: http.Options = http.Options { caller_kinds: ["_", "team_key"] }

// For reads that may go through all of a commit's files. A reply that may be large has to be
// encoded inside `database.read`, since only that work may go past the CPU limit.
pub const long_reads: http.Options = http.Options {
  ..open_to_runners,
  cpu: 1s,
  slow: :cut,
  memory: 1 << 30,
}
