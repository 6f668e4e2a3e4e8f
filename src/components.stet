// How a repository is divided into components, and which jobs test each one.
import json { Json }
import ./paths { Ending, FilePath, Folder }

pub const max_components = 500

// The name of a component or a job.
pub type Name = Text where 1 <= it.size <= 200

const url_separators = ascii_set(`/\;`)

// A job reports to a URL that ends in its name, and the server refuses some however they're
// escaped. This isn't a part of `Name`, since older layouts that break it still have to be read.
pub fn fits_in_url(job: Name) -> Bool {
  not job.has_controls()
    and job != "\u{fffd}"
    and job.split_in(url_separators).all(part => part != "." and part != "..")
}

// A component owns the files in its folder, apart from those in a deeper component's. A change in
// one of the places that it `watches`, such as its tests or a library, touches it too. A
// file with an ending that it's `unaffected_by` doesn't, in either place.
pub data Component is Json {
  name: Name,
  folder: Folder,
  jobs: List<Name>,
  watches: List<Folder> = [],
  unaffected_by: List<Ending> = [],
}
  where not jobs.is_empty(), "needs at least one job",
    unaffected_by.size <= 20, "has more than 20 endings in unaffected_by"

pub data Layout is Json { components: List<Component> }
  where components.size <= max_components, "has more than 500 components",
    components.sum(it => it.watches.size) <= 1_000, "watches more than 1,000 places",
    paths.are_distinct(components.map(it => it.name)), "has two components with the same name",
    paths.are_distinct(components.map(it => it.folder)), "has two components with the same folder"

// The position of the component that owns a file, if any does.
pub fn Layout.owner(self, path: Str) -> Size? {
  claim if result is some(at) {
    at < @components.size and paths.is_within(path, @components[at].folder)
  }

  claim every other in @components {
    if paths.is_within(path, other.folder) {
      result is some(at) and other.folder.size <= @components[at].folder.size
    }
  }

  var deepest: Size? = none
  for at, component in @components {
    if not paths.is_within(path, component.folder) { continue }
    if deepest is some(best) and @components[best].folder.size >= component.folder.size { continue }
    deepest = at
  }

  deepest
}

// Whether a change to this file touches the component at this position, going by its name alone. A
// file that has results overrules this, and touches its owner whatever its ending (planning.stet).
pub spec fn Layout.is_touched(self, at: Size, path: Str) -> Bool {
  @components.get(at) is some(component)
    and (@owner(path) == at or component.is_watching(path))
    and not component.is_unaffected_by(path)
}

// For each component, whether a change to these files touches it.
pub fn Layout.touched_by(self, changed: [FilePath]) -> List<Bool> {
  claim result.size == @components.size
  claim every at in 0..@components.size {
    result[at] == any path in changed { @is_touched(at, path) }
  }

  var touched = List.filled(@components.size, false)
  for path in changed {
    owner = @owner(path)
    for at, component in @components {
      if not touched[at]
          and (owner == at or component.is_watching(path))
          and not component.is_unaffected_by(path) {
        touched[at] = true
      }
    }
  }

  touched
}

// For each component, whether it owns any of these files.
pub fn Layout.owners_of(self, files: [FilePath]) -> List<Bool> {
  claim result.size == @components.size
  claim every at, is_owner in result {
    is_owner == any path in files { @owner(path) == at }
  }

  var owners = List.filled(@components.size, false)
  for path in files {
    if @owner(path) is some(at) { owners[at] = true }
  }

  owners
}

// Those of these files whose owner is unaffected by them.
pub fn Layout.ignored_by_owners(self, files: [FilePath]) -> List<FilePath> {
  claim every path: FilePath {
    result.has(path)
      == (files.has(path) and @owner(path) is some(at) and @components[at].is_unaffected_by(path))
  }

  if @components.all(it => it.unaffected_by.is_empty()) { return [] }
  files.filter(path => @owner(path) is some(at) and @components[at].is_unaffected_by(path))
}

pub fn Component.is_watching(self, path: Str) -> Bool {
  claim result == any place in @watches { paths.is_within(path, place) }

  @watches.any(folder => paths.is_within(path, folder))
}

pub fn Component.is_unaffected_by(self, path: Str) -> Bool {
  claim result
    == any ending in @unaffected_by { path.bytes.last_items(ending.size) == ending.bytes }

  @unaffected_by.any(ending => path.ends_with(ending))
}
