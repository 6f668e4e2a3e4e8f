// The routes for projects, their settings and their people.
import error
import json { Json }
import server/http { Created, Reply, Request, Response, SignedIn }
import server/private_rows { Private }
import server/verbs { Verbs }
import ./access
import ./components { Layout }
import ./route_options
import ./state { database, Project, ProjectName, Role, State }
import ./targets { Targets }

pub fn add_routes(edit router: http.Router<Text>) {
  router.write("POST /projects", create)
  router.read("GET /projects", list)
  router.with(route_options.open_to_runners, group => {
    group.read("GET /projects/:project", show)
    group.read("GET /projects/:project/components", show_layout)
    group.read("GET /projects/:project/targets", show_targets)
  })

  router.write("PUT /projects/:project/components", set_layout)
  router.write("PUT /projects/:project/targets", set_targets)
  router.read("GET /projects/:project/members", list_members)
  router.write("POST /projects/:project/members", set_member)
  router.write("DELETE /projects/:project/members/:member", remove_member)
}

data NewProject is Json { name: ProjectName }
data ProjectView is Json { id: Text, name: Text, role: Role }

fn create(caller: SignedIn<Text>, request: Request, new: NewProject) -> Response {
  database.write(request, caller, (state, tx) => {
    id = tx.new_id()
    state.projects.insert(id, Private(id, Project { name: new.name, founder: tx.user_id }))
    state.seats.put((id, tx.user_id), :maintainer)
    Created(ProjectView { id, name: new.name, role: :maintainer }).respond()
  })
}

fn show(caller: SignedIn<Text>, request: Request, project: Str) -> ProjectView {
  database.read(request, state => view_of(state, caller, project))
}

fn view_of(state: State, caller: SignedIn<Text>, id: Str) -> ProjectView {
  viewer = access.admit(state, caller, id, :view)
  ProjectView { id, name: viewer.project(state).name, role: viewer.role }
}

pub type PageSize = Int where 1 <= it <= 200
data Paging is http.Query { from: Text = "", limit: PageSize = 50 }
data ProjectList is Json { projects: List<ProjectView>, next: Text? }

fn list(caller: SignedIn<Text>, request: Request, paging: Paging) -> ProjectList {
  database.read(request, state => {
    seats = state.seats.all_with_key(it => it.user, caller.id)
    page = seats.page(paging.from, paging.limit, ((id, _), _) => view_of(state, caller, id))
    ProjectList { projects: page.items, next: page.next }
  })
}

fn show_layout(caller: SignedIn<Text>, request: Request, project: Str) -> Layout {
  database.read(request, state => access.admit(state, caller, project, :view).project(state).layout)
}

fn set_layout(caller: SignedIn<Text>, request: Request, project: Str, layout: Layout) -> Response {
  if not layout.components.all(component => component.jobs.all(components.fits_in_url)) {
    fail error.bad_request(
      "a job's name goes in a URL, so it has to be readable, with no . or .. part",
      code: "bad_job_name",
    )
  }

  database.write(request, caller, (state, tx) => {
    current = access.admit_writer(state, tx, project, :manage).project(state)
    state.projects.put(project, Private(project, Project { ..current, layout }))
    http.json_of(200, layout)
  })
}

fn show_targets(caller: SignedIn<Text>, request: Request, project: Str) -> Targets {
  database.read(
    request,
    state => access.admit(state, caller, project, :view).project(state).targets,
  )
}

fn set_targets(
  caller: SignedIn<Text>,
  request: Request,
  project: Str,
  targets: Targets,
) -> Response {
  database.write(request, caller, (state, tx) => {
    current = access.admit_writer(state, tx, project, :manage).project(state)
    state.projects.put(project, Private(project, Project { ..current, targets }))
    http.json_of(200, targets)
  })
}

data MemberView is Json { id: Text, name: Text, role: Role }
data MemberList is Json { members: List<MemberView> }

fn list_members(caller: SignedIn<Text>, request: Request, project: Str) -> MemberList {
  seats = database.read(request, state => {
    viewer = access.admit(state, caller, project, :view)
    state.seats.all().under(viewer.project_id()).to_list().filter(((_, role)) => role != :runner)
  })

  accounts = database.members()
  MemberList {
    members: seats.map((((_, id), role)) => {
      MemberView { id, name: accounts.get(id)?.name else panic("accounts are never removed"), role }
    }),
  }
}

data NewMember is Json { name: Text, role: Role }
  where role != :runner, "a person is a maintainer or a developer"

// Adds someone to the project, or changes their role.
fn set_member(caller: SignedIn<Text>, request: Request, project: Str, new: NewMember) -> Response {
  database.write(request, caller, (state, tx) => {
    _ = access.admit_writer(state, tx, project, :manage)
    account = tx.members.by_name(new.name)
      else fail error.conflict("nobody has that name", code: "unknown_account")
    state.seats.put((project, account.id), new.role)
    tx.withhold_stored_responses(account.id)
    http.json_of(200, MemberView { id: account.id, name: account.name, role: new.role })
  })
}

fn remove_member(caller: SignedIn<Text>, request: Request, project: Str, member: Str) -> Response {
  database.write(request, caller, (state, tx) => {
    _ = access.admit_writer(state, tx, project, :manage)
    if error.found(state.seats.get((project, member))) is :runner { fail error.not_found() }
    state.seats.remove((project, member))
    tx.withhold_stored_responses(member)
    http.empty(204)
  })
}
