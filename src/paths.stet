// Paths inside a repository. Each has one spelling, so that two jobs can't name a file differently.

pub type FilePath = Text
  where is_path(it), "must be a path such as src/app.c, with no empty, . or .. part"

// A backslash is part of a name in git, but a separator on Windows, where it would give a file a
// second spelling. This isn't a part of `FilePath`, since diffs and older results may have one.
pub type ReportedPath = Text
  where not it.has('\\'), "has a backslash, so use / between folders",
    is_path(it), "must be a path such as src/app.c, with no empty, . or .. part"

// The top of the repository is "".
pub type Folder = Text
  where it.is_empty() or is_path(it), "must be empty, or a path such as src/api"

// How a file's name ends, such as ".md".
pub type Ending = Text where 1 <= it.size <= 64

fn is_path(text: Str) -> Bool {
  text.size <= 1_024 and text.split('/').all(part => part != "" and part != "." and part != "..")
}

pub fn are_distinct(texts: [Text]) -> Bool { Set.of(texts).size == texts.size }

// Whether `path` is `folder` itself or lies below it.
pub fn is_within(path: Str, folder: Str) -> Bool {
  claim result
    == (folder == "" or path == folder or (folder.bytes + ['/']).is_prefix_of(path.bytes))

  folder.is_empty()
    or (path.starts_with(folder) and (path.size == folder.size or path[folder.size] == '/'))
}

expect is_within("src/api/a.c", each("", "src", "src/api", "src/api/a.c"))
expect not is_within("src/api/a.c", each("sr", "src/ap", "api", "src/api/a.c/x"))
expect FilePath.of(each("a", "src/.hidden", "ü/a b.c")) is not none
expect FilePath.of(each("", "/a", "a/", "a//b", "./a", "a/../b")) is none
