// The open folders that make up a run's tree.
//
// The rest of the program knows a name by its path in the report. With one folder, that's its path
// below the folder. With several, it starts with the folder's prefix.
import cli
import io

// `name` is what a pattern can match the folder itself by, and `label` is what a summary calls it.
pub data Top { folder: io.Folder, prefix: Text, name: Text?, label: Text }

// The path of the folder itself.
pub fn Top.path(self) -> Str { @prefix.trim_suffix("/") }

pub type Tops { pub readonly all: List<Top>, pub readonly prefixes: Prefixes }

// Tells which top a path is in. It holds no open folder, so it can be copied.
pub type Prefixes { indexes: Map<Text, Size> }

// Two of the folders are the same, or one lies inside the other.
pub data Overlap { outer: Text, inner: Text }

pub Overlap is Shown {
  fn text(self) -> LogLine { "the folders {@outer} and {@inner} overlap" }
}

// Opens the folders that the user named. Fails if one can't be opened, or if two overlap.
pub fn Tops.open(names: [cli.File], is_dry_run: Bool) -> Tops {
  var named = List<(Text, io.Folder)>()
  for name in names {
    path = name.path()
    folder = if is_dry_run { io.Folder.open_to_read(path) } else { io.Folder.open_to_edit(path) }
    named.push((name.text(), folder))
  }

  if names.size > 1 { refuse_overlap(names) }
  Tops.of(named)
}

// Real paths see through symbolic links and `..`. The scan finds an overlap that a mount makes.
fn refuse_overlap(names: [cli.File]) {
  // With a slash at the end, a folder's contents sort right after it, and ahead of any neighbor.
  sorted =
    names.map(name => ("{io.real_path(name.path()).trim_suffix("/")}/", copy name.text())).sorted()

  for index in 1..sorted.size {
    ((outer_path, outer), (inner_path, inner)) = (sorted[index - 1], sorted[index])
    if inner_path.starts_with(outer_path) { fail Overlap { outer, inner } }
  }
}

// Each of `named` is a folder's name as it was typed, and that folder.
pub fn Tops.of(take named: List<(Text, io.Folder)>) -> Tops {
  is_alone = named.size == 1
  var all = List<Top>(), indexes = Map<Text, Size>()
  for (name, folder) in take named {
    prefix = if is_alone { "" } else { "{without_trailing_slashes(name)}/" }
    indexes[prefix] = all.size
    all.push(Top { folder, prefix, name: own_name(name), label: label_of(name) })
  }

  Tops { all, prefixes: Prefixes { indexes } }
}

fn without_trailing_slashes(name: Str) -> Str {
  var rest = name
  while rest.strip_suffix("/") is some(shorter) { rest = shorter }
  rest
}

// The last part of a folder's path as it was typed. The root, `.` and `..` have no name.
fn own_name(typed: Str) -> Text? {
  path = without_trailing_slashes(typed)
  last = path.cut_last('/').1 else path
  if last is "" | "." | ".." { none } else { last }
}

fn label_of(typed: Str) -> Text {
  path = without_trailing_slashes(typed)
  if path == "" { "/" } else { path }
}

// The path of the folder that holds the name at `path`.
pub fn folder_of(path: Str) -> Text { path[..path.find_last('/') else 0] }

// Returns the top that `path` is in, and the rest of the path, which is empty for the top itself.
pub fn Tops.locate(self, path: Str) -> (read Top, Str) {
  index = @prefixes.index_of(path)
  (@all[index], path[@all[index].path().size..].trim_prefix("/"))
}

// Returns the index in `Tops.all` of the top that `path` is in.
//
// One prefix can start with another, as `a/../b/` does with `a/`. The longer is the right one,
// since the scan of `a` can only come to that path if the two overlap.
pub fn Prefixes.index_of(self, path: Str) -> Size {
  if @indexes.size == 1 { return 0 }

  var start = path
  loop {
    if @indexes.get("{start}/") is some(index) { return index }
    start = start[..start.find_last('/') else panic("a path starts with its folder's prefix")]
  }
}
