// The patterns of --exclude.
import glob
import system

// `parts` has a wildcard for each name in a path, or just one if the pattern has no slash.
pub type Pattern { pub readonly text: Text, parts: List<Text> }

pub Pattern is Shown, FromText {
  misfit = "can't be empty"

  fn text(self) -> Text { @text }

  fn read(text: Str) -> Pattern? {
    if text == "" { return none }

    // A backslash is special to glob, but not here.
    Pattern { text, parts: text.trim_chars("/").split('/').map(part => part.replace("\\", "\\\\")) }
  }
}

fn Pattern.has_slash(self) -> Bool { @text.has('/') }

// `path` is from the top folder that it's in.
pub fn Pattern.matches(self, path: Str) -> Bool {
  if not @has_slash() {
    return glob.matches_wildcard(@parts[0], path.cut_last('/').1 else path)
  }

  if path.count("/") + 1 != @parts.size { return false }
  for index, name in path.split('/') {
    if not glob.matches_wildcard(@parts[index], name) { return false }
  }

  true
}

// A pattern with a slash matched nothing. It may be a typo, which would expose what it was meant
// for.
pub data Unmatched { pattern: Text }

pub Unmatched is Shown {
  fn text(self) -> LogLine {
    "--exclude {system.unquoted_line(@pattern)} matches nothing that the scan met"
  }
}

// What some patterns have matched so far in a scan.
pub type Exclusions {
  patterns: List<(Pattern, Bool)> = [],  // each with whether it has matched
  pub readonly count: Int = 0,
}

pub fn Exclusions.new(patterns: [Pattern]) -> Exclusions {
  Exclusions { patterns: patterns.map(pattern => (copy pattern, false)) }
}

// Returns whether `path` is excluded, and if so counts it.
pub fn Exclusions.meet(edit self, path: Str) -> Bool {
  var is_excluded = false
  for edit entry in @patterns {
    if entry.0.matches(path) {
      entry.1 = true
      is_excluded = true
    }
  }

  if is_excluded { @count += 1 }
  is_excluded
}

// The same for a top folder's own name, which only a pattern without a slash can match.
pub fn Exclusions.meet_top(edit self, name: Str) -> Bool {
  is_excluded = @patterns.any(((pattern, _)) => not pattern.has_slash() and pattern.matches(name))
  if is_excluded { @count += 1 }
  is_excluded
}

pub fn Exclusions.refuse_unmatched(self) {
  for (pattern, has_matched) in @patterns {
    if pattern.has_slash() and not has_matched { fail Unmatched { pattern: pattern.text } }
  }
}
