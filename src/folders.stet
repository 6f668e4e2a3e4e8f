// Adding files up into folders.
import ./coverage { Tally }
import ./paths

pub data FileTally { path: Text, tally: Tally }

// `tally` is the sum of the files that are `chosen`, count by count.
pub spec fn is_sum_of(tally: Tally, files: [FileTally], chosen: fn(FileTally) -> Bool) -> Bool {
  tally.lines.covered == files.sum(file => if chosen(file) { file.tally.lines.covered } else { 0 })
    and tally.lines.total
      == files.sum(file => if chosen(file) { file.tally.lines.total } else { 0 })
    and tally.branches.covered
      == files.sum(file => if chosen(file) { file.tally.branches.covered } else { 0 })
    and tally.branches.total
      == files.sum(file => if chosen(file) { file.tally.branches.total } else { 0 })
}

pub fn tally_within(files: [FileTally], folder: Str) -> Tally {
  claim is_sum_of(result, files, file => paths.is_within(file.path, folder))

  var sum = Tally {}
  for file in files {
    if paths.is_within(file.path, folder) { sum = sum.plus(file.tally) }
  }

  sum
}

// Something that's directly inside a folder.
pub data Child { path: Text, is_folder: Bool }

// The child of `folder` that is this file or holds it, or none if the file is elsewhere.
fn child_holding(path: Str, folder: Str) -> Child? {
  claim (result is none) == (path == folder or not paths.is_within(path, folder))
  claim if result is some(child) {
    paths.is_within(path, child.path) and child.is_folder == (path != child.path)
  }

  claim if result is some(child) {
    paths.is_within(child.path, folder)
      and folder.size <= child.path.size
      and every at in folder.size + 1..child.path.size { child.path[at] != '/' }
  }

  if path == folder or not paths.is_within(path, folder) { return none }
  start = if folder.is_empty() { 0 } else { folder.size + 1 }
  (name, rest) = path[start..].cut('/')
  Child { path: path[..start + name.size], is_folder: rest is not none }
}

pub fn children(files: [FileTally], folder: Str) -> Map<Child, Tally> {
  claim every child: Child {
    is_sum_of(
      result.get(child) else Tally {},
      files,
      file => child_holding(file.path, folder) == child,
    )
  }

  var sums = Map<Child, Tally>()
  for file in files {
    child = child_holding(file.path, folder) else continue
    sums[child] = (sums.get(child) else Tally {}).plus(file.tally)
  }

  sums
}
