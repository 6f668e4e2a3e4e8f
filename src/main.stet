// A service that merges line coverage from parallel test jobs, and tracks it across commits.
// NOTES.md lists what must always hold.

import cores
import settings
import system
import server/api_keys
import server/auth
import server/config
import server/http
import server/members
import server/private_rows
import server/saved_state
import server/saved_state_disk
import ./access
import ./accounts
import ./browsing
import ./history
import ./projects
import ./pulls
import ./quotas
import ./reviewing
import ./runners
import ./state { database }
import ./uploads

// A project's rows can only be read by way of the caller's seat in it, or by the store's rules.
claim never uses private_rows.read_as except [access.admit, access.admit_writer, state.State.rules]

// Keys aren't `Private`, and even the library's refusals tell something about them. So only these
// handlers reach them, and each claims that it first lets the caller in as a maintainer.
claim never uses api_keys.create except [runners.create]
claim never uses api_keys.add except [api_keys.create]
claim never uses api_keys.list except [runners.list]
claim never uses api_keys.revoke except [runners.revoke, api_keys.create]
claim never uses api_keys.revoke_team_keys

fn add_routes(edit router: http.Router<Text>) {
  accounts.add_routes(edit router)
  projects.add_routes(edit router)
  runners.add_routes(edit router)
  uploads.add_routes(edit router)
  history.add_routes(edit router)
  browsing.add_routes(edit router)
  pulls.add_routes(edit router)
  reviewing.add_routes(edit router)
  router.health("/healthz", () => true)
}

fn sign_in(request: http.SignInRequest) -> auth.SignIn<Text> {
  members.identify_caller(request, database.members())
}

// HOSTS lists the names that the server answers to, and DATA is the folder for its data.
fn main() {
  system.private_file_modes()  // so that this machine's other users can't read what it saves
  host = settings.host("HOST") else "127.0.0.1"
  port = settings.port("PORT") else 8080
  quota_mb = settings.int("PROJECT_QUOTA_MB", min: 1, max: 1 << 40) else 100_000
  quota = quotas.Quota { bytes: quota_mb * 1_000_000 }

  http_config = http.Config { max_body: 65_536, logged_params: ["project", "commit", "pull"] }

  // Check the settings first, since opening the data may upgrade it, and that can't be undone.
  http_config.validate(host)
  with saved_state.Store = saved_state_disk.open(database), settings.Given = settings.give(quota) {
    // Up to four cores serve requests. They share what's provided above, and each has its own
    // copy of anything that's created inside this call.
    cores.each(config.core_count(port), _ => {
      http.serve(
        host,
        port,
        http_config,
        sign_in,
        http.coded_errors,
        add_routes,
        store: database.upkeep(),
      )
    })
  }
}
