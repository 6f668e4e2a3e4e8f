// The routes that runners post to.
import codec
import error
import json { Json }
import sha256
import server/http { Request, Response, SignedIn }
import server/private_rows { Private }
import server/verbs { Verbs }
import ./access
import ./commits { CommitId, Parent }
import ./components { Name }
import ./diff { Diff }
import ./history
import ./runners
import ./state { Changes, database, Entry }

const large_uploads: http.Options = http.Options {
  ..runners.open_to_runners,
  max_body: 8 << 20,
  cpu: 2s,
}

pub fn add_routes(edit router: http.Router<Text>) {
  router.with(large_uploads, group => {
    group.write("PUT /projects/:project/commits/:commit", add_commit)
  })
}

// Tells a retry from a different upload, however its JSON was spaced.
fn fingerprint<T: Json>(upload: T) -> Text { codec.hex(sha256.sha256(json.encode(upload))) }

data NewCommit is Json { parent: CommitId? = none, changes: Diff, rerun: List<Name> = [] }

// Each of a pipeline's jobs may post the commit, so a repeat succeeds and changes nothing.
fn add_commit(
  caller: SignedIn<Text>,
  request: Request,
  project: Str,
  commit: CommitId,
  new: NewCommit,
) -> Response {
  posted = request.compute(() => fingerprint(new))
  database.write(request, caller, (state, tx) => {
    viewer = access.admit(state, tx.user_id, project, :post_results)
    if viewer.find_entry(state, commit) is some(entry) {
      if entry.fingerprint != posted {
        fail error.conflict("that commit was posted with other details", code: "commit_differs")
      }

      return http.json_of(200, history.view_of(commit, entry))
    }

    layout = viewer.project(state).layout
    if layout.components.is_empty() {
      fail error.conflict("a maintainer has to list the components first", code: "no_components")
    }

    if not new.rerun.all(name => layout.components.any(component => component.name == name)) {
      fail error.conflict("rerun names a component that doesn't exist", code: "unknown_component")
    }

    var parent: Parent? = none
    if new.parent is some(id) {
      earlier = viewer.find_entry(state, id)
        else fail error.conflict("the parent has to be posted first", code: "unknown_parent")
      parent = Parent { id, commit: earlier.commit }
    }

    entry = Entry {
      commit: commits.plan(layout, parent, diff.changed_paths(new.changes), new.rerun),
      posted_at: tx.now,
      fingerprint: posted,
    }

    state.commits.insert((project, commit), Private(project, entry))
    state.diffs.insert((project, commit), Private(project, Changes { files: new.changes }))
    http.json_of(201, history.view_of(commit, entry))
  })
}
