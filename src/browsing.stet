// The routes that show one commit's coverage, by folder and by file.
import error
import json { Json }
import server/http { Request, Response, SignedIn }
import server/verbs { Verbs }
import ./access
import ./commits { CommitId }
import ./coverage { Figures }
import ./folders
import ./paths { FilePath, Folder }
import ./reports { BranchReport }
import ./route_options
import ./state { database }

pub fn add_routes(edit router: http.Router<Text>) {
  router.with(route_options.long_reads, group => {
    group.read("GET /projects/:project/commits/:commit/folder", show_folder)
    group.read("GET /projects/:project/commits/:commit/file", show_file)
  })
}

data WhichFolder is http.Query { path: Folder = "" }
data ChildView is Json { path: Text, is_folder: Bool, coverage: Figures }

// Until `missing_jobs` is empty, the figures are only those reported so far.
data FolderView is Json {
  path: Text,
  missing_jobs: List<Text>,
  coverage: Figures,
  children: List<ChildView>,
}

fn show_folder(
  caller: SignedIn<Text>,
  request: Request,
  project: Str,
  commit: CommitId,
  which: WhichFolder,
) -> Response {
  database.read(request, state => {
    viewer = access.admit(state, caller, project, :view)
    found = viewer.entry(state, commit).commit
    files = viewer.file_tallies_with_prefix(state, commit, found, which.path)
    var children = folders.children(files, which.path).map((child, tally) => {
      ChildView { path: child.path, is_folder: child.is_folder, coverage: tally.figures() }
    })

    children.sort_by(child => child.path[..])
    http.json_of(200, FolderView {
      path: which.path,
      missing_jobs: found.missing_jobs(),
      coverage: folders.tally_within(files, which.path).figures(),
      children,
    })
  })
}

data WhichFile is http.Query { path: FilePath }

data FileView is Json {
  path: Text,
  missing_jobs: List<Text>,
  coverage: Figures,
  covered: List<Int>,
  uncovered: List<Int>,
  branches: List<BranchReport>,
}

fn show_file(
  caller: SignedIn<Text>,
  request: Request,
  project: Str,
  commit: CommitId,
  which: WhichFile,
) -> Response {
  database.read(request, state => {
    viewer = access.admit(state, caller, project, :view)
    found = viewer.entry(state, commit).commit
    file = error.found(viewer.file_in(state, commit, found, which.path))
    branches =
      file.branches.map(((line, index), taken) => BranchReport { line, index: u32(index), taken })
    http.json_of(200, FileView {
      path: which.path,
      missing_jobs: found.missing_jobs(),
      coverage: file.tally().figures(),
      covered: file.lines_where(is_hit: true),
      uncovered: file.lines_where(is_hit: false),
      branches: branches.sorted_by(branch => (branch.line, branch.index)),
    })
  })
}
