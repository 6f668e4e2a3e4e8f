// What a project's uploads cost it.
import error
import server/http
import ./state { State }

// How many bytes one project may upload in all.
pub data Quota { bytes: Int }

// An upload costs the bytes of its body as sent. If the change then fails, the charge is undone.
pub fn charge(edit state: State, project: Str, body: http.Body, quota: Quota) {
  total = (state.uploaded.get(project) else 0) + body.bytes.size
  if total > quota.bytes {
    fail error.conflict("this project has used up its quota", code: "over_quota")
  }

  state.uploaded.put(project, total)
}
