// The open folders that make up a run's tree.
//
// The rest of the program knows a name by its path in the report. With one folder, that's its path
// below the folder. With several, it starts with the folder's prefix.
import io

pub data Top { folder: io.Folder, prefix: Text }

// The path of the folder itself.
pub fn Top.path(self) -> Str { @prefix.trim_suffix("/") }

pub type Tops { pub readonly all: List<Top>, by_prefix: Map<Text, Size> }

// Each of `named` is a folder's name as it was typed, and that folder.
pub fn Tops.of(take named: List<(Text, io.Folder)>) -> Tops {
  is_alone = named.size == 1
  var all = List<Top>(), by_prefix = Map<Text, Size>()
  for (name, folder) in take named {
    prefix = if is_alone { "" } else { "{without_trailing_slashes(name)}/" }
    by_prefix[prefix] = all.size
    all.push(Top { folder, prefix })
  }

  Tops { all, by_prefix }
}

fn without_trailing_slashes(name: Str) -> Str {
  var rest = name
  while rest.strip_suffix("/") is some(shorter) { rest = shorter }
  rest
}

// Returns the top that `path` is in, and the rest of the path, which is empty for the top itself.
//
// One prefix can start with another, as `a/../b/` does with `a/`. The longer is the right one,
// since the scan of `a` can only come to that path if the two overlap.
pub fn Tops.locate(self, path: Str) -> (read Top, Str) {
  if @all is [only] { return (only, path) }

  var start = path
  loop {
    if @by_prefix.get("{start}/") is some(index) {
      return (@all[index], path[start.size..].trim_prefix("/"))
    }

    start = start[..start.find_last('/') else panic("a path starts with its folder's prefix")]
  }
}
