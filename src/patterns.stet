// The patterns of --exclude.
import glob

// `parts` has a wildcard for each name in a path, or just one if the pattern has no slash.
pub type Pattern { pub readonly text: Text, parts: List<Text> }

pub Pattern is Shown, FromText {
  misfit = "can't be empty"

  fn text(self) -> Text { @text }

  fn read(text: Str) -> Pattern? {
    if text == "" { return none }

    // A backslash is special to glob, but not here.
    Pattern { text, parts: text.trim_chars("/").split('/').map(part => part.replace("\\", "\\\\")) }
  }
}

pub fn Pattern.has_slash(self) -> Bool { @text.has('/') }

// `path` is from the top folder that it's in.
pub fn Pattern.matches(self, path: Str) -> Bool {
  if not @has_slash() {
    return glob.matches_wildcard(@parts[0], path.cut_last('/').1 else path)
  }

  if path.count("/") + 1 != @parts.size { return false }
  for index, name in path.split('/') {
    if not glob.matches_wildcard(@parts[index], name) { return false }
  }

  true
}
